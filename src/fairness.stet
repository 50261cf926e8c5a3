// What a balance means, and proofs that it's fair for any households, packages and trades. None of
// this is run. Its weights are in hundredths of a pound.
part of ledger

spec fn owed(ledger: Ledger, household_id: HouseholdId, class: Class) -> Int {
  ledger.share(household_id, class).units + traded(ledger, household_id, class)
}

spec fn left(ledger: Ledger, household_id: HouseholdId, class: Class) -> Int {
  owed(ledger, household_id, class) - taken_by(ledger, household_id, class)
}

spec fn traded(ledger: Ledger, household_id: HouseholdId, class: Class) -> Int {
  ledger.trades.sum(trade => weight_gained(trade, household_id, class).units)
}

// With no household, this is what's still in the freezer.
spec fn taken_by(ledger: Ledger, household_id: HouseholdId?, class: Class) -> Int {
  ledger.packages.sum(package => counted(package, household_id, class))
}

spec fn counted(package: Package, household_id: HouseholdId?, class: Class) -> Int {
  is_counted = package.taken?.household_id == household_id and package.label.class == class
  if is_counted { package.label.weight.units } else { 0 }
}

// However many trades there are, the households are owed exactly the weight that the class has.
pub proof fn trades_never_change_the_total(ledger: Ledger, class: Class) {
  require ledger.is_whole()
  claim ledger.households.sum(it => owed(ledger, it.id, class)) == ledger.total(class).units

  owed_in_two_parts(ledger, ledger.households, class)
  shares_add_up(ledger, class)
  trades_cancel_out(ledger, class)
}

// Nobody is promised beef that isn't there, unless other households are over by as much.
pub proof fn what_is_left_is_in_the_freezer(ledger: Ledger, class: Class) {
  require ledger.is_whole()
  claim ledger.households.sum(it => left(ledger, it.id, class)) == taken_by(ledger, none, class)

  trades_never_change_the_total(ledger, class)
  takes_add_up(ledger, class)
}

// A share is less than a hundredth of a pound from the household's exact fraction of the class.
pub proof fn shares_follow_the_parts(ledger: Ledger, class: Class, position: Int) {
  require 0 <= position < ledger.households.size

  spec household = ledger.households[position]
  spec all_parts = ledger.households.sum(it => it.parts)
  spec share = ledger.share(household.id, class).units
  spec total = ledger.total(class).units
  claim (share - 1) * all_parts < total * household.parts < (share + 1) * all_parts
}

// ## Lemmas

proof fn owed_in_two_parts(ledger: Ledger, households: [Household], class: Class) {
  claim households.sum(it => owed(ledger, it.id, class))
    == households.sum(it => ledger.share(it.id, class).units)
      + households.sum(it => traded(ledger, it.id, class))

  if households.size > 0 {
    owed_in_two_parts(ledger, households[..households.size - 1], class)
  }
}

proof fn shares_add_up(ledger: Ledger, class: Class) {
  claim ledger.households.sum(it => ledger.share(it.id, class).units) == ledger.total(class).units
}

proof fn trades_cancel_out(ledger: Ledger, class: Class) {
  require ledger.is_whole()
  claim ledger.households.sum(it => traded(ledger, it.id, class)) == 0

  prove every trade in ledger.trades {
    ledger.households.sum(it => weight_gained(trade, it.id, class).units) == 0
  } by {
    one_trade(ledger.households, trade, class)
  }

  sum_by_rows_or_columns(
    ledger.households,
    ledger.trades,
    (household, trade) => weight_gained(trade, household.id, class).units,
    household => traded(ledger, household.id, class),
    _ => 0,
  )
}

proof fn one_trade(households: [Household], trade: Trade, class: Class) {
  claim households.sum(it => weight_gained(trade, it.id, class).units)
    == households.count(it => it.id == trade.from) * weight_gained(trade, trade.from, class).units
      + households.count(it => it.id == trade.to) * weight_gained(trade, trade.to, class).units
}

proof fn takes_add_up(ledger: Ledger, class: Class) {
  require ledger.is_whole()
  claim ledger.households.sum(it => taken_by(ledger, it.id, class))
    == ledger.packages.sum(it => weight_in(it, class).units - counted(it, none, class))

  prove every package in ledger.packages {
    ledger.households.sum(it => counted(package, it.id, class))
      == weight_in(package, class).units - counted(package, none, class)
  } by {
    one_package(ledger.households, package, class)
  }

  sum_by_rows_or_columns(
    ledger.households,
    ledger.packages,
    (household, package) => counted(package, household.id, class),
    household => taken_by(ledger, household.id, class),
    package => weight_in(package, class).units - counted(package, none, class),
  )
}

proof fn one_package(households: [Household], package: Package, class: Class) {
  claim households.sum(it => counted(package, it.id, class))
    == if package.taken is some(taken) {
      households.count(it => it.id == taken.household_id) * weight_in(package, class).units
    } else {
      0
    }
}
