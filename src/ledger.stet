// An order's arithmetic. No balance is ever saved. Each is worked out from the packages and the
// trades, so it can't drift away from them.
part fairness

import ../share/balance { Balance }
import ../share/beef { Class, Portion }
import ../share/class_list
import ../share/weights { Pounds, Weight }
import ./records { Household, HouseholdId, Households, Order, Package, Trade, TradeStatus }

// A package, by the class that it counts in.
pub data Entry { class: Class, weight: Weight, taker: HouseholdId? }

pub data Ledger {
  households: Households,
  classes: List<Class>,
  packages: List<Entry>,
  trades: List<Trade>,
}

pub fn Ledger.new(order: Order, packages: [Package], take trades: List<Trade>) -> Ledger {
  claim result.is_drawn_from(order, packages, old trades)

  sorter = order.classes.sorter()
  Ledger {
    households: order.households,
    classes: order.classes.all(),
    packages: packages.map(package => Entry {
      class: sorter.class_of(package.label),
      weight: package.label.weight,
      taker: package.taken?.household_id,
    }),
    trades,
  }
}

// Whether this has each of the order's packages once, and its trades.
pub spec fn Ledger.is_drawn_from(self, order: Order, packages: [Package], trades: [Trade]) -> Bool {
  opaque

  @households == order.households
    and @classes == order.classes.all()
    and @trades == trades
    and @packages.size == packages.size
    and every at in 0..packages.size {
      @packages[at].class == order.classes.sorter().class_of(packages[at].label)
        and @packages[at].weight == packages[at].label.weight
        and @packages[at].taker == packages[at].taken?.household_id
    }
}

pub fn Ledger.balance(self, household_id: HouseholdId, class: Class) -> Balance {
  claim result.traded.units == traded(self, household_id, class)
  claim result.owed().units == owed(self, household_id, class)
  claim result.left().units == left(self, household_id, class)

  Balance {
    class,
    share: @share(household_id, class),
    traded: @trades.sum(trade => weight_gained(trade, household_id, class)),
    taken: @packages.sum(package => weight_taken(package, household_id, class)),
  }
}

// Being over in a class counts as less than nothing.
pub fn Ledger.total_left(self, household_id: HouseholdId) -> Pounds {
  claim result.units == left_in_all(self, household_id)

  @classes.sum(class => @balance(household_id, class).left())
}

// The weight of a class, whether it's been taken or not.
pub fn Ledger.total(self, class: Class) -> Pounds {
  claim result.units == @packages.filter(it => it.class == class).sum(it => it.weight.units)

  @packages.sum(package => weight_in(package, class))
}

// The weight of a class that nobody has taken.
pub fn Ledger.in_freezer(self, class: Class) -> Pounds {
  claim result.units == taken_by(self, none, class)

  @packages.sum(package => weight_taken(package, none, class))
}

// What the households that are over in a class are over by, added up.
pub fn Ledger.shortage(self, class: Class) -> Pounds {
  claim result.units == @households.sum(it => max(-left(self, it.id, class), 0))

  @households.sum(household => @balance(household.id, class).excess(0))
}

// Whether every take and every agreed trade is by households that are in the order.
pub fn Ledger.is_whole(self) -> Bool {
  @packages.all(package => if package.taker is some(taker) { @has(taker) } else { true })
    and @trades.all(trade => trade.status != :accepted or (@has(trade.from) and @has(trade.to)))
}

// Whether each package counts in just one of the classes.
pub spec fn Ledger.is_sorted(self) -> Bool {
  every package in @packages { @classes.count(class => class == package.class) == 1 }
}

fn Ledger.has(self, household_id: HouseholdId) -> Bool {
  @households.any(household => household.id == household_id)
}

// Removing such a household would leave weight that nobody accounts for.
pub fn Ledger.involves(self, household_id: HouseholdId) -> Bool {
  @packages.any(package => package.taker == household_id)
    or @trades.any(
      trade => trade.status is :offered | :accepted
        and (trade.from == household_id or trade.to == household_id)
    )
}

fn Ledger.share(self, household_id: HouseholdId, class: Class) -> Pounds {
  position = @households.find_where(household => household.id == household_id) else return 0
  @shares(class)[position]
}

// The shares are in the same order as the households.
fn Ledger.shares(self, class: Class) -> List<Pounds> {
  parts = @households.map(household => Int(household.parts))
  @total(class).split_by_weights(parts) else panic("every household has at least one part")
}

fn weight_in(package: Entry, class: Class) -> Pounds {
  if package.class == class { package.weight } else { 0 }
}

fn weight_taken(package: Entry, household_id: HouseholdId?, class: Class) -> Pounds {
  if package.taker == household_id { weight_in(package, class) } else { 0 }
}

// What one side of a trade gains, the other loses.
fn weight_gained(trade: Trade, household_id: HouseholdId, class: Class) -> Pounds {
  if trade.status != :accepted { return 0 }

  gain = portion_in(trade.gets, class) - portion_in(trade.gives, class)
  if household_id == trade.from { gain } else if household_id == trade.to { -gain } else { 0 }
}

fn portion_in(portion: Portion, class: Class) -> Pounds {
  if portion.class == class { portion.weight } else { 0 }
}
