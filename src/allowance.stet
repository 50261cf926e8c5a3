// How much one person can save in a day. Anyone can make an account, and every order shares the
// server's memory.
import error
import time
import server/store
import ./state { State }

// This is enough to list the largest order and take all of it.
const changes_a_day = 5_000

pub data Spent { day: time.Date, changes: Int }

pub type Spending = store.Table<Text, Spent, store.Unsaved>

// A change counts once, or once for each of its packages.
pub fn cost(before: State, after: State) -> Int {
  // Whatever can pile up in an order comes with a line of activity.
  if after.events.size() <= before.events.size() { return 0 }

  var packages_changed = 0
  _ = after.packages.all_changes(before.packages, (_, _, _) => {
    packages_changed += 1
    true
  })

  max(packages_changed, 1)
}

pub fn spend(edit spending: Spending, user_id: Str, now: Moment, changes: Int) {
  if changes == 0 { return }

  day = time.date(now)
  earlier = if spending.get(user_id) is some(it) and it.day == day { it.changes } else { 0 }
  if earlier + changes > changes_a_day {
    fail error.conflict("That would be over 5,000 changes in a day. Try again tomorrow.")
  }

  spending.put(user_id, Spent { day, changes: earlier + changes })
}
