// An order's arithmetic. No balance is ever saved. Each is worked out from the packages and the
// trades, so it can't drift away from them.
part fairness

import ../share/balance { Balance }
import ../share/beef { Class, Portion }
import ../share/weights { Pounds }
import ./records { Household, HouseholdId, Households, Package, Trade, TradeStatus }

pub data Ledger { households: Households, packages: List<Package>, trades: List<Trade> = [] }

pub fn Ledger.balance(self, household_id: HouseholdId, class: Class) -> Balance {
  claim result.traded.units == traded(self, household_id, class)
  claim result.owed().units == owed(self, household_id, class)
  claim result.left().units == left(self, household_id, class)

  Balance {
    class,
    share: @share(household_id, class),
    traded: @trades.sum(trade => weight_gained(trade, household_id, class)),
    taken: @packages.sum(package => weight_taken(package, household_id, class)),
  }
}

// Being over in a class counts as less than nothing.
pub fn Ledger.total_left(self, household_id: HouseholdId) -> Pounds {
  claim result.units == left_in_all(self, household_id)

  Class.all.sum(class => @balance(household_id, class).left())
}

// The weight of a class, whether it's been taken or not.
pub fn Ledger.total(self, class: Class) -> Pounds {
  claim result.units
    == @packages.filter(it => it.label.class == class).sum(it => it.label.weight.units)

  @packages.sum(package => weight_in(package, class))
}

// The weight of a class that nobody has taken.
pub fn Ledger.in_freezer(self, class: Class) -> Pounds {
  claim result.units == taken_by(self, none, class)

  @packages.sum(package => weight_taken(package, none, class))
}

// What the households that are over in a class are over by, added up.
pub fn Ledger.shortage(self, class: Class) -> Pounds {
  claim result.units == @households.sum(it => max(-left(self, it.id, class), 0))

  @households.sum(household => @balance(household.id, class).excess(0))
}

// Whether every take and every agreed trade is by households that are in the order.
pub fn Ledger.is_whole(self) -> Bool {
  @packages.all(package => if package.taken is some(taken) {
    @has(taken.household_id)
  } else {
    true
  }) and @trades.all(trade => trade.status != :accepted or (@has(trade.from) and @has(trade.to)))
}

fn Ledger.has(self, household_id: HouseholdId) -> Bool {
  @households.any(household => household.id == household_id)
}

// Removing such a household would leave weight that nobody accounts for.
pub fn Ledger.involves(self, household_id: HouseholdId) -> Bool {
  @packages.any(package => package.taken?.household_id == household_id)
    or @trades.any(
      trade => trade.status is :offered | :accepted
        and (trade.from == household_id or trade.to == household_id)
    )
}

fn Ledger.share(self, household_id: HouseholdId, class: Class) -> Pounds {
  position = @households.find_where(household => household.id == household_id) else return 0
  @shares(class)[position]
}

// The shares are in the same order as the households.
fn Ledger.shares(self, class: Class) -> List<Pounds> {
  parts = @households.map(household => Int(household.parts))
  @total(class).split_by_weights(parts) else panic("every household has at least one part")
}

fn weight_in(package: Package, class: Class) -> Pounds {
  if package.label.class == class { package.label.weight } else { 0 }
}

fn weight_taken(package: Package, household_id: HouseholdId?, class: Class) -> Pounds {
  if package.taken?.household_id == household_id { weight_in(package, class) } else { 0 }
}

// What one side of a trade gains, the other loses.
fn weight_gained(trade: Trade, household_id: HouseholdId, class: Class) -> Pounds {
  if trade.status != :accepted { return 0 }

  gain = portion_in(trade.gets, class) - portion_in(trade.gives, class)
  if household_id == trade.from { gain } else if household_id == trade.to { -gain } else { 0 }
}

fn portion_in(portion: Portion, class: Class) -> Pounds {
  if portion.class == class { portion.weight } else { 0 }
}
