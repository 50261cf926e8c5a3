// A change of classes and a renaming both move packages from one class to another. Neither may take
// so much out of a class that a household has traded away more of it than its share.
import calls
import ../share/class_list { Classes }
import ../share/weights { lb }
import ./ledger { Ledger }
import ./rules

// Refuses a change that lowers what any household is owed in a class to less than nothing. One may
// be there already, if beef that it traded away has spoiled, and then it can't be lowered further.
pub fn check_something_owed(classes: Classes, before: Ledger, after: Ledger) {
  claim succeeds == rules.leaves_something_owed(before, after)

  for household in after.households {
    for class in after.classes {
      owed = after.balance(household.id, class).owed()
      if owed < 0 and owed < before.balance(household.id, class).owed() {
        fail calls.invalid(
          "{household.name} would be owed {lb(-owed)} less than nothing in {classes.noun(class)}, because of what they've traded away."
        )
      }
    }
  }
}
