// What a balance means, and proofs that it's fair for any households, packages and trades. None of
// this is run. Its weights are in hundredths of a pound.
part of ledger

spec fn owed(ledger: Ledger, household_id: HouseholdId, class: Class) -> Int {
  ledger.share(household_id, class).units + traded(ledger, household_id, class)
}

spec fn left(ledger: Ledger, household_id: HouseholdId, class: Class) -> Int {
  owed(ledger, household_id, class) - taken_by(ledger, household_id, class)
}

spec fn left_in_all(ledger: Ledger, household_id: HouseholdId) -> Int {
  ledger.classes.sum(class => left(ledger, household_id, class))
}

spec fn traded(ledger: Ledger, household_id: HouseholdId, class: Class) -> Int {
  ledger.trades.sum(trade => moved(trade, household_id, class))
}

spec fn moved(trade: Trade, household_id: HouseholdId, class: Class) -> Int {
  if trade.status == :accepted { promised(trade, household_id, class) } else { 0 }
}

// A trade's terms, as the four entries that they call for. This shares no code with the ledger.
spec fn promised(trade: Trade, household_id: HouseholdId, class: Class) -> Int {
  if household_id == trade.from and class == trade.gives.class { return -trade.gives.weight.units }
  if household_id == trade.to and class == trade.gives.class { return trade.gives.weight.units }
  if household_id == trade.from and class == trade.gets.class { return trade.gets.weight.units }
  if household_id == trade.to and class == trade.gets.class { return -trade.gets.weight.units }
  0
}

// With no household, this is what's still in the freezer.
spec fn taken_by(ledger: Ledger, household_id: HouseholdId?, class: Class) -> Int {
  ledger.packages.sum(package => counted(package, household_id, class))
}

spec fn counted(package: Entry, household_id: HouseholdId?, class: Class) -> Int {
  is_counted = package.taker == household_id and package.class == class
  if is_counted { package.weight.units } else { 0 }
}

// Accepting an offer moves just what it promised, and so nothing for a third household or in a
// third class. Any other answer moves nothing.
pub proof fn a_trade_moves_exactly_its_terms(
  before: Ledger,
  after: Ledger,
  position: Int,
  answer: TradeStatus,
  settled_after: Int,
  household_id: HouseholdId,
  class: Class,
) {
  require 0 <= position < before.trades.size

  spec offer = before.trades[position]

  require offer.status == :offered
  require after.households == before.households and after.packages == before.packages
  require after.trades
    == before.trades.with_item_at(position, Trade { ..offer, status: answer, settled_after })

  claim left(after, household_id, class) - left(before, household_id, class)
    == if answer == :accepted { promised(offer, household_id, class) } else { 0 }
}

// However many trades there are, the households are owed exactly the weight that the class has.
pub proof fn trades_never_change_the_total(ledger: Ledger, class: Class) {
  require ledger.is_whole()
  claim ledger.households.sum(it => owed(ledger, it.id, class)) == ledger.total(class).units

  owed_in_two_parts(ledger, ledger.households, class)
  shares_add_up(ledger, class)
  trades_cancel_out(ledger, class)
}

// Nobody is promised beef that isn't there, unless other households are over by as much.
pub proof fn what_is_left_is_in_the_freezer(ledger: Ledger, class: Class) {
  require ledger.is_whole()
  claim ledger.households.sum(it => left(ledger, it.id, class)) == taken_by(ledger, none, class)

  trades_never_change_the_total(ledger, class)
  takes_add_up(ledger, class)
}

// Whatever its classes are, an order's ledger counts each package in exactly one of them.
pub proof fn every_ledger_is_sorted(order: Order, packages: [Package], trades: List<Trade>) {
  claim if Ledger(order, packages, trades) returns ledger { ledger.is_sorted() }

  prove every package in packages {
    order.classes.all().count(it => it == order.classes.sorter().class_of(package.label)) == 1
  } by {
    class_list.a_package_counts_in_one_class(order.classes, package.label)
  }
}

// A household that isn't over its total has carried off no more beef than it's owed, whatever the
// classes were.
pub proof fn a_total_counts_every_package(ledger: Ledger, household_id: HouseholdId) {
  require ledger.is_sorted()

  spec carried_off =
    ledger.packages.sum(it => if it.taker == household_id { it.weight.units } else { 0 })

  claim left_in_all(ledger, household_id)
    == ledger.classes.sum(class => owed(ledger, household_id, class)) - carried_off

  sum_by_rows_or_columns(
    ledger.classes,
    ledger.packages,
    (class, package) => counted(package, household_id, class),
    class => taken_by(ledger, household_id, class),
    package => if package.taker == household_id { package.weight.units } else { 0 },
  )
}

// The shortage that an offer warns of is just what the households are owed and can't have.
pub proof fn a_shortage_is_what_is_missing(ledger: Ledger, class: Class) {
  require ledger.is_whole()
  claim ledger.households.sum(it => max(left(ledger, it.id, class), 0))
    == ledger.in_freezer(class).units + ledger.shortage(class).units

  what_is_left_is_in_the_freezer(ledger, class)
}

// A share is less than a hundredth of a pound from the household's exact fraction of the class.
pub proof fn shares_follow_the_parts(ledger: Ledger, class: Class, position: Int) {
  require 0 <= position < ledger.households.size

  spec household = ledger.households[position]
  spec all_parts = ledger.households.sum(it => it.parts)
  spec share = ledger.share(household.id, class).units
  spec total = ledger.total(class).units
  claim (share - 1) * all_parts < total * household.parts < (share + 1) * all_parts
}

// ## Lemmas

proof fn owed_in_two_parts(ledger: Ledger, households: [Household], class: Class) {
  claim households.sum(it => owed(ledger, it.id, class))
    == households.sum(it => ledger.share(it.id, class).units)
      + households.sum(it => traded(ledger, it.id, class))

  if households.size > 0 {
    owed_in_two_parts(ledger, households[..households.size - 1], class)
  }
}

proof fn shares_add_up(ledger: Ledger, class: Class) {
  claim ledger.households.sum(it => ledger.share(it.id, class).units) == ledger.total(class).units
}

proof fn trades_cancel_out(ledger: Ledger, class: Class) {
  require ledger.is_whole()
  claim ledger.households.sum(it => traded(ledger, it.id, class)) == 0

  prove every trade in ledger.trades {
    ledger.households.sum(it => moved(trade, it.id, class)) == 0
  } by {
    one_trade(ledger.households, trade, class)
  }

  sum_by_rows_or_columns(
    ledger.households,
    ledger.trades,
    (household, trade) => moved(trade, household.id, class),
    household => traded(ledger, household.id, class),
    _ => 0,
  )
}

proof fn one_trade(households: [Household], trade: Trade, class: Class) {
  claim households.sum(it => moved(trade, it.id, class))
    == households.count(it => it.id == trade.from) * moved(trade, trade.from, class)
      + households.count(it => it.id == trade.to) * moved(trade, trade.to, class)
}

proof fn takes_add_up(ledger: Ledger, class: Class) {
  require ledger.is_whole()
  claim ledger.households.sum(it => taken_by(ledger, it.id, class))
    == ledger.packages.sum(it => weight_in(it, class).units - counted(it, none, class))

  prove every package in ledger.packages {
    ledger.households.sum(it => counted(package, it.id, class))
      == weight_in(package, class).units - counted(package, none, class)
  } by {
    one_package(ledger.households, package, class)
  }

  sum_by_rows_or_columns(
    ledger.households,
    ledger.packages,
    (household, package) => counted(package, household.id, class),
    household => taken_by(ledger, household.id, class),
    package => weight_in(package, class).units - counted(package, none, class),
  )
}

proof fn one_package(households: [Household], package: Entry, class: Class) {
  claim households.sum(it => counted(package, it.id, class))
    == if package.taker is some(taker) {
      households.count(it => it.id == taker) * weight_in(package, class).units
    } else {
      0
    }
}
