// These tests break each rule in `State.rules` on purpose. The mutations never do, so nothing else
// would notice if a rule were weakened or removed.
import ./fixtures { lees, okafors, parks }

// Ann organizes the order "fall", and Bo is in it.
fn sample() -> State {
  var db = State {}
  db.orders.put("fall", Private("fall", Order {
    name: "Fall steer",
    households: [okafors, lees, parks],
  }))

  db.members.put(("fall", "ann"), Member { household_id: okafors.id, is_organizer: true })
  db.members.put(("fall", "bo"), Member { household_id: lees.id })
  db.events.put(("fall", "1"), event_by("ann"))
  db
}

fn event_by(actor_id: Str) -> Private<Event> {
  Private("fall", Event { at: Moment.epoch(), actor_id, topic: :order, text: "did something" })
}

// Returns the name of the first rule that stops this user from making this edit to the sample.
fn broken_rule(user_id: Str, role: Int = 0, make_edit: fn(edit State)) -> Text? {
  before = sample()
  var after = copy before, tx = saved_state.fake_tx(user_id, Moment.epoch(), role)
  make_edit(edit after)
  saved_state.run_rules(before, after, edit tx)
  tx.broken_rule.map(rule => "{rule.text()}")
}

test "only staff can set someone else's name" {
  expect broken_rule("ann", db => db.names.put("ann", "Ann")) is none
  expect broken_rule("bo", db => db.names.put("ann", "Ann")) is not none
  expect broken_rule("bo", Role.staff.rank(), db => db.names.put("ann", "Ann")) is none
}

test "only an organizer renames an order" {
  renamed = Private("fall", Order { name: "Mine", households: [okafors, lees, parks] })
  expect broken_rule("ann", db => db.orders.put("fall", renamed)) is none
  expect broken_rule(each("bo", "mal"), db => db.orders.put("fall", renamed))
    == "only an organizer runs an order"
}

test "nobody makes themselves an organizer" {
  user_id = each("bo", "mal")
  expect broken_rule(user_id, db => db.members.put(("fall", user_id), Member {
    household_id: okafors.id,
    is_organizer: true,
  })) == "only an organizer decides who is in"
}

test "a line of the activity is added under its author's name, and then never changes" {
  rule = "the activity is never rewritten"
  expect broken_rule("bo", db => db.events.put(("fall", "2"), event_by("bo"))) is none
  expect broken_rule("bo", db => db.events.put(("fall", "2"), event_by("ann"))) == rule
  expect broken_rule("bo", db => db.events.put(("fall", "1"), event_by("bo"))) == rule
  expect broken_rule("ann", db => db.events.remove(("fall", "1"))) == rule
}
