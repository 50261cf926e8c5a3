// How much one person can save in a day. Anyone can make an account, and every order shares the
// server's memory.
import error
import time
import ./state { State }

// This is enough to list the largest order and take all of it.
const changes_a_day = 5_000

pub data Spent { day: time.Date, changes: Int }

// Adds a change to what its author has spent today, or fails if that would be too much.
pub fn spend(before: State, edit after: State, user_id: Str, now: Moment) {
  // Whatever can pile up in an order comes with a line of activity.
  if after.events.size() <= before.events.size() { return }

  day = time.date(now)
  earlier = if before.spent.get(user_id) is some(spent) and spent.day == day {
    spent.changes
  } else {
    0
  }

  changes = earlier + max(packages_changed(before, after), 1)
  if changes > changes_a_day {
    fail error.conflict("That would be over 5,000 changes in a day. Try again tomorrow.")
  }

  after.spent.put(user_id, Spent { day, changes })
}

fn packages_changed(before: State, after: State) -> Int {
  var count = 0
  _ = after.packages.all_changes(before.packages, (_, _, _) => {
    count += 1
    true
  })

  count
}
