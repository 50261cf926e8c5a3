// What each rule in `State.rules` tests. These look people and rows up for themselves, and not
// through access.stet, so that a mistake there can't also weaken a rule.
import ./state { State }

// The data before and after one change, and who made it.
pub data Change { before: read State, after: read State, user_id: Text }

// Whoever starts an order is its organizer.
fn Change.is_by_organizer(self, order_id: Str) -> Bool {
  is_new = not @before.orders.has(order_id)
  is_new or @before.members.get((order_id, @user_id))?.is_organizer == true
}

pub fn Change.organizer_runs_order(self) -> Bool {
  @after.orders.all_changes(@before.orders, (order_id, _, _) => @is_by_organizer(order_id))
}

pub fn Change.organizer_admits(self) -> Bool {
  @after.members.all_changes(@before.members, (key, _, _) => @is_by_organizer(key.0))
}
