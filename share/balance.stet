// What a household is owed and has left. The server works this out, and the page draws it.
import ./beef { Class }
import ./weights { Pounds }

// One household's account in one class. `traded` is what trades have brought, less what they've
// cost.
pub data Balance { class: Class, share: Pounds = 0, traded: Pounds = 0, taken: Pounds = 0 }

pub fn Balance.owed(self) -> Pounds { @share + @traded }

// This is below zero if the household is over its share.
pub fn Balance.left(self) -> Pounds { @owed() - @taken }

// How far over its share the household would be after taking this much. Zero means that it fits.
pub fn Balance.excess(self, weight: Pounds) -> Pounds {
  claim result.units == max(@taken.units + weight.units - @share.units - @traded.units, 0)

  excess_over(@left(), weight)
}

pub fn excess_over(left: Pounds, weight: Pounds) -> Pounds { max(weight - left, 0) }

// How far over a package would put a household, in its class and in its total.
pub data Excess { in_class: Pounds, in_total: Pounds }

pub fn Excess.new(balance: Balance, total_left: Pounds, weight: Pounds) -> Excess {
  claim result.in_class == balance.excess(weight)
  claim result.in_total.units == max(weight.units - total_left.units, 0)
  claim result.fits() == (weight <= balance.left() and weight <= total_left)

  Excess { in_class: balance.excess(weight), in_total: excess_over(total_left, weight) }
}

pub fn Excess.fits(self) -> Bool { @in_class == 0 and @in_total == 0 }

pub fn Excess.largest(self) -> Pounds { max(@in_class, @in_total) }
