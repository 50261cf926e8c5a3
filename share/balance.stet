// What a household is owed and has left. The server works this out, and the page draws it.
import ./beef { Class }
import ./weights { Pounds }

// One household's account in one class. `traded` is what trades have brought, less what they've
// cost.
pub data Balance { class: Class, share: Pounds = 0, traded: Pounds = 0, taken: Pounds = 0 }

pub fn Balance.owed(self) -> Pounds { @share + @traded }

// This is below zero if the household is over its share.
pub fn Balance.left(self) -> Pounds { @owed() - @taken }

// How far over its share the household would be after taking this much. Zero means that it fits.
pub fn Balance.excess(self, weight: Pounds) -> Pounds {
  claim result.units == max(@taken.units + weight.units - @share.units - @traded.units, 0)

  max(weight - @left(), 0)
}
