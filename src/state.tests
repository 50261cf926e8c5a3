// These tests break each rule in `State.rules` on purpose. The mutations never do, so nothing else
// would notice if a rule were weakened or removed.
import ../share/beef { ClassId, Label, Portion }
import ../share/class_list { Classes, OwnClass, OwnClasses }
import ../share/cut_names { Cut }
import ../share/weights { Weight }
import ./fixtures { lees, okafors, parks }
import ./records { Household, RequestStatus, Take, TradeStatus }

const now = Moment.epoch() + 24h
const fall = Order { name: "Fall steer", households: [okafors, lees, parks], last_number: 9 }
const nobody = Household { id: HouseholdId(99), name: "Nobody" }

// Ann Okafor organizes the order "fall", and Bo Lee and Cy Park are in it. The Parks' link has just
// expired. There are four one-pound steaks, and the Parks have taken their one.
fn sample() -> State {
  var db = State {}
  put_order(edit db, fall)
  db.members.put(("fall", "ann"), Member { household_id: okafors.id, is_organizer: true })
  db.members.put(("fall", "bo"), Member { household_id: lees.id })
  db.members.put(("fall", "cy"), Member { household_id: parks.id })
  db.invitations.put(("fall", lees.id), Invitation { code_hash: [1; 32], expires: now + 1h })
  db.invitations.put(("fall", parks.id), Invitation { code_hash: [2; 32], expires: now })
  for number in 1..=4 { put_package(edit db, ribeye(number)) }
  put_package(edit db, Package {
    number: 9,
    label: Label { cut: "Patties", class: :ground, weight: 8 },
  })

  mark_taken(edit db, 4, parks, "cy", at: now - 59m)
  put_request(edit db, request("waiting"))
  put_request(edit db, request("declined", :declined))
  put_trade(edit db, offer("open", "bo"))
  put_trade(edit db, offer("also open", "bo"))
  put_trade(edit db, offer("by a mover", "cy"))
  put_trade(edit db, halves())
  for trade in oversized() + lopsided() { put_trade(edit db, trade) }
  put_trade(edit db, offer("declined", "bo", status: :declined))
  db.events.put(("fall", "1"), event_by("ann"))
  db
}

fn put_order(edit db: State, order: Order) { db.orders.put("fall", Private("fall", order)) }

fn ribeye(number: Int) -> Package {
  Package { number, label: Label { cut: "Ribeye", class: :steak, weight: 1 } }
}

fn put_package(edit db: State, package: Package) {
  db.packages.put(("fall", package.number), Private("fall", package))
}

fn mark_taken(
  edit db: State,
  number: Int,
  household: Household,
  person_id: Str,
  at: Moment = now,
  approver_id: Text? = none,
) {
  taken = Take { household_id: household.id, person_id, at, approver_id }
  put_package(edit db, Package { ..ribeye(number), taken })
}

// The Lees offer all of their steak for all of the Parks' ground beef.
fn offer(id: Str, person_id: Str, status: TradeStatus = :offered) -> Trade {
  (gives, gets) = (Portion { class: :steak, weight: 1 }, Portion { class: :ground, weight: 2 })
  Trade { id, from: lees.id, to: parks.id, gives, gets, person_id, note: "", at: now, status }
}

fn oversized() -> List<Trade> {
  [
    Trade { ..offer("too much steak", "bo"), gives: Portion { class: :steak, weight: 1.01 } },
    Trade { ..offer("too much ground", "bo"), gets: Portion { class: :ground, weight: 2.01 } },
  ]
}

// Half of the Lees' steak, for half of the Parks' ground beef.
fn halves() -> Trade {
  (gives, gets) = (Portion { class: :steak, weight: 0.5 }, Portion { class: :ground, weight: 1 })
  Trade { ..offer("halves", "bo"), gives, gets }
}

fn lopsided() -> List<Trade> {
  [
    Trade { ..halves(), id: "more steak", gives: Portion { class: :steak, weight: 0.51 } },
    Trade { ..halves(), id: "more ground", gets: Portion { class: :ground, weight: 1.01 } },
  ]
}

// The sample's activity has one line, which is what an answer comes after.
fn put_trade(edit db: State, trade: Trade, answered_after: Int = 1) {
  settled_after = if trade.status == :offered { 0 } else { answered_after }
  db.trades.put(("fall", trade.id), Private("fall", Trade { ..trade, settled_after }))
}

// Cy asks for a second steak for the Parks.
fn request(id: Str, status: RequestStatus = :waiting) -> Request {
  Request {
    id,
    item: ribeye(3).item(),
    household_id: parks.id,
    person_id: "cy",
    note: "",
    at: now,
    status,
  }
}

fn put_request(edit db: State, saved: Request, answered_after: Int = 1) {
  settled_after = if saved.status == :waiting { 0 } else { answered_after }
  db.requests.put(("fall", saved.id), Private("fall", Request { ..saved, settled_after }))
}

// Ann approves Cy's request for #3, and records this take.
fn approve_as(edit db: State, number: Int, household: Household, person_id: Str) {
  put_request(edit db, request("waiting", :approved))
  mark_taken(edit db, number, household, person_id, approver_id: "ann")
}

fn event_by(actor_id: Str, at: Moment = now) -> Private<Event> {
  Private("fall", Event { at, actor_id, topic: :order, text: "did something" })
}

// Returns the name of the first rule that stops this user from making this edit to the sample.
// The edit comes with a new line in the activity, as a mutation's does.
fn broken_rule(user_id: Str, role: Int = 0, at: Moment = now, make_edit: fn(edit State)) -> Text? {
  broken_rule_in(sample(), user_id, role, at, make_edit)
}

fn broken_rule_in(
  before: State,
  user_id: Str,
  role: Int = 0,
  at: Moment = now,
  make_edit: fn(edit State),
) -> Text? {
  broken_rule_by(saved_state.fake_tx(user_id, at, role), before, make_edit)
}

fn broken_rule_by(take tx: saved_state.Tx, before: State, make_edit: fn(edit State)) -> Text? {
  var after = copy before
  after.events.put(("fall", "new"), event_by(tx.user_id, tx.now))
  make_edit(edit after)
  saved_state.run_rules(before, after, edit tx)
  tx.broken_rule.map(rule => "{rule.text()}")
}

test "only staff can set someone else's name" {
  expect broken_rule("ann", db => db.names.put("ann", "Ann")) is none
  expect broken_rule("bo", db => db.names.put("ann", "Ann")) is not none
  expect broken_rule("bo", Role.staff.rank(), db => db.names.put("ann", "Ann")) is none
}

test "only an organizer renames an order" {
  renamed = Private("fall", Order { ..fall, name: "Mine" })
  expect broken_rule("ann", db => db.orders.put("fall", renamed)) is none
  expect broken_rule(each("bo", "mal"), db => db.orders.put("fall", renamed))
    == "only an organizer runs an order"
}

test "only its last member deletes an order" {
  expect broken_rule("ann", db => db.orders.remove("fall"))
    == "only its last member deletes an order"
}

test "an order's activity is deleted with it" {
  var before = State {}
  found_order(edit before, is_organizer: true)
  before.events.put(("fall", "1"), event_by("ann"))
  (is_erased, broken) = each<(Bool, Text?)>((true, none), (false, "a deleted order leaves nothing"))
  expect broken_rule_in(before, "ann", db => {
    db.orders.remove("fall")
    db.members.remove(("fall", "ann"))
    db.events.remove(("fall", "new"))
    if is_erased { db.events.remove(("fall", "1")) }
  }) == broken
}

test "nobody makes themselves an organizer" {
  user_id = each("bo", "mal")
  expect broken_rule(user_id, db => db.members.put(("fall", user_id), Member {
    household_id: okafors.id,
    is_organizer: true,
  })) == "only an organizer decides who is in"
}

test "someone joins only a household whose link is still good, and only an organizer makes links" {
  rule = "only an organizer decides who is in"
  as_lee = Member { household_id: lees.id }
  expect broken_rule("di", db => db.members.put(("fall", "di"), as_lee)) is none
  expect broken_rule("di", db => db.members.put(("fall", "ed"), as_lee)) == rule

  uninvited = each(
    Member { household_id: okafors.id },
    Member { household_id: parks.id },
    Member { household_id: lees.id, is_organizer: true },
  )
  expect broken_rule("di", db => db.members.put(("fall", "di"), uninvited)) == rule

  link = Invitation { code_hash: [3; 32], expires: now + 1h }
  expect broken_rule("bo", db => db.invitations.put(("fall", parks.id), link)) == rule
}

test "an organizer can't add someone, or move anyone to another household" {
  rule = "people join only by invitation"
  as_lee = Member { household_id: lees.id }
  expect broken_rule("ann", db => db.members.put(("fall", each("di", "cy")), as_lee)) == rule
  expect broken_rule("ann", db => db.members.put(("fall", "ann"), Member {
    ..as_lee,
    is_organizer: true,
  })) == rule

  with_a_conscript = broken_rule_in(State {}, "ann", db => {
    found_order(edit db, is_organizer: true)
    db.members.put(("fall", "bo"), as_lee)
  })

  expect with_a_conscript == rule
}

fn found_order(edit db: State, is_organizer: Bool) {
  put_order(edit db, fall)
  db.members.put(("fall", "ann"), Member { household_id: okafors.id, is_organizer })
}

fn end_links(edit db: State) { _ = db.invitations.remove_range(:under("fall")) }

test "an order starts with an organizer, and keeps one" {
  rule = "an order keeps an organizer"
  expect broken_rule_in(State {}, "ann", db => found_order(edit db, is_organizer: true)) is none
  expect broken_rule_in(State {}, "ann", db => found_order(edit db, is_organizer: false)) == rule
  expect broken_rule_in(State {}, "ann", db => put_order(edit db, fall)) == rule

  expect broken_rule("ann", db => db.members.remove(("fall", "ann"))) == rule
  expect broken_rule("ann", db => db.members.put(("fall", "ann"), Member {
    household_id: okafors.id,
  })) == rule
}

test "a link lasts 14 days at most, and ends when anyone is demoted or removed" {
  rule = "links expire, and end with anyone's place"
  (lifetime, broken) = each<(Duration, Text?)>((336h, none), (336h + 1s, rule))
  link = Invitation { code_hash: [3; 32], expires: now + lifetime, maker_id: "ann" }
  expect broken_rule("ann", db => db.invitations.put(("fall", parks.id), link)) == broken

  var before = sample()
  before.members.put(("fall", "bo"), Member { household_id: lees.id, is_organizer: true })
  demoted = Member { household_id: lees.id }
  expect broken_rule_in(before, "ann", db => db.members.put(("fall", "bo"), demoted)) == rule
  expect broken_rule("ann", db => db.members.remove(("fall", "cy"))) == rule
  expect broken_rule("ann", db => {
    db.members.remove(("fall", "cy"))
    end_links(edit db)
  }) is none
}

test "a link names whoever made it" {
  rule = "a link names its maker"
  (maker_id, broken) = each<(Text?, Text?)>(("ann", none), ("bo", rule), (none, rule))
  link = Invitation { code_hash: [3; 32], expires: now + 1h, maker_id }
  expect broken_rule("ann", db => db.invitations.put(("fall", parks.id), link)) == broken
}

test "nobody joins or is promoted in secret" {
  (user_id, person_id, is_organizer) = each(("di", "di", false), ("ann", "bo", true))
  expect broken_rule(user_id, db => {
    db.members.put(("fall", person_id), Member { household_id: lees.id, is_organizer })
    db.events.remove(("fall", "new"))
  }) == "every change is in the activity"
}

test "only an organizer lists packages, and not in secret" {
  expect broken_rule("ann", db => {
    put_order(edit db, Order { ..fall, last_number: 10 })
    put_package(edit db, ribeye(10))
  }) is none

  expect broken_rule("bo", db => put_package(edit db, ribeye(5)))
    == "only an organizer lists packages"
  expect broken_rule("bo", db => db.packages.remove(("fall", 1)))
    == "only an organizer lists packages"

  in_secret = broken_rule("ann", db => {
    db.packages.remove(("fall", 1))
    db.events.remove(("fall", "new"))
  })

  expect in_secret == "every change is in the activity"
}

test "a package is taken only once" {
  rule = "a package is taken only once"
  expect broken_rule("ann", db => mark_taken(edit db, 4, okafors, "ann")) == rule
  expect broken_rule("ann", db => db.packages.remove(("fall", 4))) == rule

  var heavier = rules.open("fall", sample().packages.get(("fall", 4))) else panic("it's listed")
  heavier.label.weight = 2
  expect broken_rule("ann", db => put_package(edit db, heavier)) == rule
}

test "a take fits, or an organizer approves" {
  rule = "a take fits, or an organizer approves"
  expect broken_rule("bo", db => mark_taken(edit db, 1, lees, "bo")) is none
  expect broken_rule("bo", db => {
    for number in 1..=2 { mark_taken(edit db, number, lees, "bo") }
  }) == rule

  taker = each("ann", "cy")
  expect broken_rule(taker, db => mark_taken(edit db, 1, parks, taker)) == rule
  expect broken_rule("ann", db => approve_as(edit db, 3, parks, "cy")) is none

  forged = each("ann", "cy")
  expect broken_rule("cy", db => mark_taken(edit db, 1, parks, "cy", approver_id: forged)) == rule
}

// The household has taken the order's only roast, of which its share is a quarter.
fn over_in_roast(household: Household, weight: Weight) -> State {
  var db = sample()
  put_package(edit db, Package {
    number: 8,
    label: Label { cut: "Chuck roast", class: :roast, weight },
    taken: Take { household_id: household.id, person_id: "ann", at: now },
  })

  db
}

test "a take fits the household's total too, or an organizer approves" {
  // The Lees are 2.00 or 2.01 lb over in roast, and have 3 lb left in other classes.
  (roast, broken) =
    each<(Weight, Text?)>((2.67, none), (2.68, "a take fits, or an organizer approves"))
  taker = each("ann", "bo")
  expect broken_rule_in(
    over_in_roast(lees, roast),
    taker,
    db => mark_taken(edit db, 1, lees, taker),
  ) == broken
  expect broken_rule_in(over_in_roast(parks, 4), "ann", db => approve_as(edit db, 3, parks, "cy"))
    is none
}

test "a member takes only for their household" {
  expect broken_rule("ann", db => mark_taken(edit db, 1, lees, "ann")) is none
  outsider = each("cy", "mal")
  expect broken_rule(outsider, db => mark_taken(edit db, 1, lees, outsider))
    == "a member takes only for their household"
}

test "a household puts back only its own package, and only within an hour" {
  rule = "a household puts back within an hour"
  expect broken_rule("cy", db => put_package(edit db, ribeye(4))) is none
  expect broken_rule("bo", db => put_package(edit db, ribeye(4))) == rule
  expect broken_rule("cy", at: now + 1m, db => put_package(edit db, ribeye(4))) == rule
  expect broken_rule("bo", db => mark_taken(edit db, 1, lees, "bo", at: now + 24h)) == rule
  expect broken_rule("ann", at: now + 1m, db => put_package(edit db, ribeye(4))) is none
}

test "a number is never used again" {
  rule = "a number is never used again"
  expect broken_rule("ann", db => put_package(edit db, ribeye(5))) == rule

  var before = sample()
  before.packages.remove(("fall", 9))
  expect broken_rule_in(before, "ann", db => put_package(edit db, ribeye(9))) == rule
  expect broken_rule_in(before, "ann", db => put_order(edit db, Order { ..fall, last_number: 8 }))
    == rule
  expect broken_rule("ann", db => put_package(edit db, ribeye(10)))
    == "packages belong to their order"
}

test "a take names whoever recorded it, or whoever asked for it" {
  rule = "a take names its taker"
  expect broken_rule(each("ann", "bo"), db => mark_taken(edit db, 1, lees, "cy")) == rule
  expect broken_rule("ann", db => mark_taken(edit db, 3, parks, "cy", approver_id: "ann")) == rule
  expect broken_rule("ann", db => approve_as(edit db, 3, parks, "bo")) == rule
  expect broken_rule("ann", db => approve_as(edit db, 3, lees, "cy")) == rule
  expect broken_rule("ann", db => approve_as(edit db, 2, parks, "cy")) == rule

  var approved_once = sample()
  put_request(edit approved_once, request("waiting", :approved))
  expect broken_rule_in(approved_once, "ann", db => approve_as(edit db, 3, parks, "cy")) == rule
}

test "only an organizer answers a request" {
  rule = "only an organizer answers a request"
  expect broken_rule("ann", db => put_request(edit db, request("waiting", :declined))) is none
  expect broken_rule("ann", db => approve_as(edit db, 3, parks, "cy")) is none
  expect broken_rule(
    "cy",
    db => put_request(edit db, request("waiting", each(:approved, :declined))),
  ) == rule
}

test "a request is made, in their own name, and withdrawn by its household or an organizer" {
  rule = "a member asks only for their household"
  (user_id, broken) = each<(Text, Text?)>(("cy", none), ("ann", none), ("bo", rule), ("mal", rule))
  expect broken_rule(user_id, db => put_request(edit db, Request {
    ..request("new"),
    person_id: user_id,
  })) == broken

  expect broken_rule(user_id, db => put_request(edit db, request("waiting", :withdrawn))) == broken
  expect broken_rule("ann", db => put_request(edit db, request("new"))) == rule
  expect broken_rule("cy", db => put_request(edit db, request("new", :withdrawn))) == rule
}

test "a request and its answer are final" {
  rule = "a request and its answer are final"
  swapped = Request { ..request("waiting"), item: ribeye(1).item() }
  expect broken_rule("cy", db => put_request(edit db, swapped)) == rule
  expect broken_rule("ann", db => db.requests.remove(("fall", "declined"))) == rule
  for status in RequestStatus.all.filter(it => it != :declined) {
    expect broken_rule("ann", db => put_request(edit db, request("declined", status))) == rule
  }
}

test "a request is approved only with its take, and lapses only if its package changes" {
  rule = "a request follows its package"
  expect broken_rule("ann", db => put_request(edit db, request("waiting", :approved))) == rule

  (number, broken) = each<(Int, Text?)>((3, none), (2, rule))
  expect broken_rule("bo", db => {
    mark_taken(edit db, number, lees, "bo")
    put_request(edit db, request("waiting", :lapsed))
  }) == broken
}

test "an approval takes only the package that the organizer was shown" {
  bigger = Package { number: 3, label: Label { cut: "Ribeye", class: :steak, weight: 4 } }
  var before = sample()
  put_package(edit before, bigger)

  taken = Take { household_id: parks.id, person_id: "cy", at: now, approver_id: "ann" }
  expect broken_rule_in(before, "ann", db => {
    put_request(edit db, request("waiting", :approved))
    put_package(edit db, Package { ..bigger, taken })
  }) == "a request follows its package"
}

test "only the household that was asked declines an offer, and only the one that made it withdraws it" {
  rule = "only its own sides end an offer"
  (declined, withdrawn) = (offer("open", "bo", :declined), offer("open", "bo", :withdrawn))
  expect broken_rule("cy", db => put_trade(edit db, declined)) is none
  expect broken_rule(each("ann", "bo"), db => put_trade(edit db, declined)) == rule
  expect broken_rule("bo", db => put_trade(edit db, withdrawn)) is none
  expect broken_rule(each("ann", "cy"), db => put_trade(edit db, withdrawn)) == rule
}

test "a trade needs both households, and two people" {
  rule = "a trade needs both households"
  expect broken_rule("bo", db => put_trade(edit db, offer("new", "bo"))) is none
  expect broken_rule("cy", db => put_trade(edit db, offer("open", "bo", status: :accepted))) is none

  outsider = each("ann", "cy")
  expect broken_rule(outsider, db => put_trade(edit db, offer("new", outsider))) == rule
  expect broken_rule("bo", db => put_trade(edit db, offer("new", "bo", status: :accepted))) == rule
  expect broken_rule(
    each("ann", "bo"),
    db => put_trade(edit db, offer("open", "bo", status: :accepted)),
  ) == rule
  expect broken_rule("cy", db => put_trade(edit db, offer("by a mover", "cy", status: :accepted)))
    == rule
}

test "an offer or a request takes effect only while its author could still make it" {
  rule = "a person's say ends with their place"
  (place, if_accepted, if_approved) = each<(Member?, Text?, Text?)>(
    (Member { household_id: lees.id }, none, none),
    (none, rule, rule),
    (Member { household_id: parks.id }, rule, rule),
    (Member { household_id: okafors.id, is_organizer: true }, rule, none),
  )

  asked = Request { ..request("by di"), household_id: lees.id, person_id: "di" }
  var before = sample()
  put_request(edit before, asked)
  put_trade(edit before, offer("by di", "di"))
  if place is some(member) { before.members.put(("fall", "di"), member) }

  expect broken_rule_in(before, "cy", db => put_trade(edit db, offer("by di", "di", :accepted)))
    == if_accepted
  expect broken_rule_in(before, "ann", db => {
    put_request(edit db, Request { ..asked, status: :approved })
    mark_taken(edit db, 3, lees, "di", approver_id: "ann")
  }) == if_approved
}

// Returns the user's Tx, and the id of another account that it knows of.
fn tx_knowing_di(user_id: Str, is_disabled: Bool) -> (saved_state.Tx, Text) {
  var tx = saved_state.fake_tx(user_id, now)
  di = members.add_account(edit tx, "di@example.com", members.no_password(), database).to_member()
  if is_disabled {
    members.disable(edit tx, di.id, members.allowed_by_app(), database)
  }

  (tx, di.id)
}

test "a disabled account's offer can't be accepted, but can be declined" {
  (is_disabled, answer, broken) = each<(Bool, TradeStatus, Text?)>(
    (false, :accepted, none),
    (true, :accepted, "a disabled account has no say"),
    (true, :declined, none),
  )

  (tx, di) = tx_knowing_di("cy", is_disabled)
  var before = sample()
  before.members.put(("fall", di), Member { household_id: lees.id })
  put_trade(edit before, offer("by di", di))
  expect broken_rule_by(tx, before, db => put_trade(edit db, offer("by di", di, answer))) == broken
}

test "a disabled account's request can't be approved" {
  (is_disabled, broken) =
    each<(Bool, Text?)>((false, none), (true, "a disabled account has no say"))
  (tx, di) = tx_knowing_di("ann", is_disabled)
  asked = Request { ..request("by di"), person_id: di }
  var before = sample()
  before.members.put(("fall", di), Member { household_id: parks.id })
  put_request(edit before, asked)
  expect broken_rule_by(tx, before, db => {
    put_request(edit db, Request { ..asked, status: :approved })
    mark_taken(edit db, 3, parks, di, approver_id: "ann")
  }) == broken
}

test "a disabled account's link lets nobody in" {
  (is_disabled, broken) =
    each<(Bool, Text?)>((false, none), (true, "a disabled account has no say"))
  (tx, di) = tx_knowing_di("ed", is_disabled)
  var before = sample()
  link = Invitation { code_hash: [1; 32], expires: now + 1h, maker_id: di }
  before.invitations.put(("fall", lees.id), link)
  as_lee = Member { household_id: lees.id }
  expect broken_rule_by(tx, before, db => db.members.put(("fall", "ed"), as_lee)) == broken
}

test "a trade's terms and answer are final" {
  rule = "a trade's terms and answer are final"
  cheaper = Trade { ..offer("open", "bo"), gives: Portion { class: :steak, weight: 0.5 } }
  expect broken_rule("bo", db => put_trade(edit db, cheaper)) == rule
  expect broken_rule("cy", db => put_trade(edit db, offer("declined", "bo", status: :accepted)))
    == rule
  expect broken_rule("ann", db => db.trades.remove(("fall", "declined"))) == rule
}

test "an answer keeps its true place among the others" {
  answered_after = each(0, 2)
  expect broken_rule(
    "ann",
    db => put_request(edit db, request("waiting", :declined), answered_after),
  ) == "a request and its answer are final"
  expect broken_rule("cy", db => put_trade(edit db, offer("open", "bo", :declined), answered_after))
    == "a trade's terms and answer are final"
}

test "an answer can't change what was asked for or offered" {
  swapped = Request { ..request("waiting", :declined), item: ribeye(1).item() }
  expect broken_rule("ann", db => put_request(edit db, swapped))
    == "a request and its answer are final"
  expect broken_rule("cy", db => put_trade(edit db, Trade {
    ..halves(),
    id: "open",
    status: :accepted,
  })) == "a trade's terms and answer are final"
}

test "neither side trades what it hasn't got" {
  for trade in oversized() {
    expect broken_rule("cy", db => put_trade(edit db, Trade { ..trade, status: :accepted }))
      == "nobody trades what they haven't got"
  }
}

test "one change can't spend the same pound in two trades" {
  both_accepted = broken_rule("cy", db => {
    for id in ["open", "also open"] { put_trade(edit db, offer(id, "bo", status: :accepted)) }
  })

  expect both_accepted == "no trade leaves a giver over their share"

  // Each of these overdraws only one of the two sides.
  for second in lopsided() {
    expect broken_rule("cy", db => put_trade(edit db, Trade { ..second, status: :accepted }))
      is none
    expect broken_rule("cy", db => {
      put_trade(edit db, Trade { ..halves(), status: :accepted })
      put_trade(edit db, Trade { ..second, status: :accepted })
    }) == "no trade leaves a giver over their share"
  }
}

test "the weight that a trade costs either side fits its total" {
  rule = "what a trade costs fits the total"
  (household, roast, ground, broken) = each<(Household, Weight, Weight, Text?)>(
    (parks, 1.33, 2, none),  // They have 1.00 lb left in total, and give 2 lb for 1 lb.
    (parks, 1.34, 2, rule),
    (lees, 3.99, 0.99, none),  // They have 0.01 lb left in total, and give 1 lb for 0.99 lb.
    (lees, 4, 0.99, rule),
    (lees, 8, 1, none),  // Each is over its total, but loses no weight.
    (lees, 8, 1.01, none),
    (parks, 8, 1, none),
  )

  trade = Trade { ..offer("new", "bo"), gets: Portion { class: :ground, weight: ground } }
  var before = over_in_roast(household, roast)
  put_trade(edit before, trade)
  expect broken_rule_in(before, "cy", db => put_trade(edit db, Trade {
    ..trade,
    status: :accepted,
  })) == broken
}

test "no trade leaves either side with more to take than the freezer holds" {
  rule = "no trade is for beef that's gone"

  // The Okafors have taken the other three steaks, and so the one that the Lees are owed.
  var no_steak = sample()
  for number in 1..=3 { mark_taken(edit no_steak, number, okafors, "ann") }
  expect broken_rule_in(no_steak, "cy", db => put_trade(edit db, offer("open", "bo", :accepted)))
    == rule

  // The trade would leave the Lees with 4 lb of ground beef, and the Okafors took the rest of 8 lb.
  (remaining, broken) = each<(Weight, Text?)>((4, none), (3.99, rule))
  patties = Label { cut: "Patties", class: :ground, weight: remaining }
  var before = sample()
  put_package(edit before, Package { number: 9, label: patties })
  put_package(edit before, Package {
    number: 8,
    label: Label { ..patties, weight: 8 - remaining },
    taken: Take { household_id: okafors.id, person_id: "ann", at: now },
  })

  expect broken_rule_in(before, "cy", db => put_trade(edit db, offer("open", "bo", :accepted)))
    == broken
}

test "a line of the activity is added under its author's name, and then never changes" {
  rule = "the activity is never rewritten"
  expect broken_rule("bo", db => db.events.put(("fall", "2"), event_by("bo"))) is none
  expect broken_rule("bo", db => db.events.put(("fall", "2"), event_by("ann"))) == rule
  expect broken_rule("bo", db => db.events.put(("fall", "1"), event_by("bo"))) == rule
  expect broken_rule("ann", db => db.events.remove(("fall", "1"))) == rule
  expect broken_rule("bo", db => db.events.put(("fall", "2"), event_by("bo", now - 1s))) == rule
}

test "a stranger can't add a line to the activity" {
  expect broken_rule("mal", _ => {}) == "only its members act in an order"
}

// ## Classes

fn class_for(id: Int, cut: Cut) -> OwnClass {
  OwnClass { id: ClassId(id), name: "Class {id}", cuts: [cut], color: 1 }
}

fn put_classes(edit db: State, own: OwnClasses, outdated_offers: List<Text> = []) {
  put_order(edit db, Order { ..fall, classes: Classes { own }, outdated_offers })
}

// Each of these is for steak.
fn open_offers() -> List<Text> {
  open_all(sample().trades, private_rows.read_as("fall"))
    .filter(it => it.status == :offered)
    .map(it => it.id)
}

test "only an organizer changes the classes, and no two name one cut" {
  (user_id, cut, broken) = each<(Text, Cut, Text?)>(
    ("ann", "Liver", none),
    ("bo", "Liver", "only an organizer runs an order"),
    ("ann", " TONGUE", "no two classes name one cut"),
  )

  expect broken_rule(user_id, db => put_classes(edit db, [
    class_for(1, "Tongue"),
    class_for(2, cut),
  ])) == broken
}

test "a take fits the class that its package counts in" {
  var before = sample()
  put_classes(edit before, [class_for(1, "Filet")])
  filet = Package { number: 5, label: Label { cut: "Filet", class: :steak, weight: 1 } }
  put_package(edit before, filet)
  taken = Take { household_id: lees.id, person_id: "bo", at: now }
  expect broken_rule_in(before, "bo", db => put_package(edit db, Package { ..filet, taken }))
    == "a take fits, or an organizer approves"
  expect broken_rule_in(before, "bo", db => mark_taken(edit db, 1, lees, "bo")) is none
}

test "a change of classes alters no package, request or trade" {
  row = each("package", "request", "trade")
  expect broken_rule("ann", db => {
    put_classes(edit db, [class_for(1, "Tongue")])
    match row {
      "package" => put_package(edit db, ribeye(4))
      "request" => put_request(edit db, request("waiting", :declined))
      else => put_trade(edit db, Trade { ..offer("new", "ann"), from: okafors.id })
    }
  }) == "a change of classes alters no take or trade"
}

test "no change of classes lowers what a household is owed to less than nothing" {
  // The Lees have traded away 1.01 lb of steak, which is more than their share.
  var before = sample()
  put_trade(edit before, Trade { ..oversized()[0], id: "agreed", status: :accepted })
  expect broken_rule_in(before, "ann", db => put_classes(edit db, [class_for(1, "Tongue")])) is none
  expect broken_rule_in(
    before,
    "ann",
    db => put_classes(edit db, [class_for(1, "Ribeye")], open_offers()),
  ) == "no change of classes leaves less than nothing owed"
}

test "an offer is outdated when packages move in one of its classes, and stays so" {
  rule = "an offer is outdated once its packages move"
  moving = class_for(1, each("Ribeye", "Patties"))
  expect broken_rule("ann", db => put_classes(edit db, [moving], open_offers())) is none
  expect broken_rule("ann", db => put_classes(edit db, [moving], open_offers()[1..])) == rule
  expect broken_rule("ann", db => put_classes(edit db, [class_for(1, "Tongue")])) is none

  var before = sample()
  put_classes(edit before, [], ["open"])
  expect broken_rule_in(before, "ann", db => put_classes(edit db, [])) == rule
}

test "an outdated offer can be declined, but not accepted" {
  (answer, broken) = each<(TradeStatus, Text?)>(
    (:declined, none),
    (:accepted, "an outdated offer is never accepted"),
  )
  var before = sample()
  put_classes(edit before, [], ["open"])
  expect broken_rule_in(before, "cy", db => put_trade(edit db, offer("open", "bo", answer)))
    == broken
}

// ## Invariants

test "an open offer or an agreed trade names only classes that are in the order" {
  gives = Portion { class: :own(ClassId(1)), weight: 1 }
  expect broken_rule("bo", db => put_trade(edit db, Trade { ..offer("new", "bo"), gives }))
    == "trades belong to their order"

  status = each(TradeStatus.all)
  var before = sample()
  put_classes(edit before, [class_for(1, "Tongue")])
  put_trade(edit before, Trade { ..offer("old", "bo", status), gives })
  expect broken_rule_in(before, "ann", db => put_classes(edit db, []))
    == if status is :offered | :accepted { "an order keeps what its rows refer to" } else { none }
}

test "nothing is saved for a household that isn't in the order" {
  link = Invitation { code_hash: [3; 32], expires: now + 1h, maker_id: "ann" }
  expect broken_rule("ann", db => db.invitations.put(("fall", nobody.id), link))
    == "members and links belong to their order"

  asked = Request { ..request("new"), household_id: nobody.id, person_id: "ann" }
  expect broken_rule("ann", db => put_request(edit db, asked)) == "requests belong to their order"
  expect broken_rule("bo", db => put_trade(edit db, Trade { ..offer("new", "bo"), to: nobody.id }))
    == "trades belong to their order"

  var with_strays = sample()
  with_strays.invitations.put(("fall", nobody.id), link)
  put_request(edit with_strays, asked)
  expect broken_rule_in(with_strays, "ann", db => {
    put_request(edit db, Request { ..asked, status: :approved })
    mark_taken(edit db, 3, nobody, "ann", approver_id: "ann")
  }) == "packages belong to their order"

  stray = Member { household_id: nobody.id }
  expect broken_rule_in(with_strays, "di", db => db.members.put(("fall", "di"), stray))
    == "members and links belong to their order"
}

test "a release starts only on orders that each have an organizer" {
  var saved = sample()
  is_organizer = each(true, false)
  saved.orders.put("spring", Private("spring", fall))
  saved.members.put(("spring", "bo"), Member { household_id: lees.id, is_organizer })
  expect integrity.new_orders_have_organizers(State {}, saved) == is_organizer
}

type Tie = member | link | package | request | offer_made | offer_received | agreed_trade

fn tie_to(edit db: State, household: Household, tie: Tie) {
  id = household.id
  match tie {
    :member => db.members.put(("fall", "di"), Member { household_id: id })
    :link => db.invitations.put(("fall", id), Invitation { code_hash: [3; 32], expires: now })
    :package => mark_taken(edit db, 1, household, "di")
    :request => put_request(edit db, Request { ..request("tie"), household_id: id })
    :offer_made => put_trade(edit db, Trade { ..offer("tie", "di"), from: id })
    :offer_received => put_trade(edit db, Trade { ..offer("tie", "bo"), to: id })
    :agreed_trade => put_trade(edit db, Trade { ..offer("tie", "bo", status: :accepted), to: id })
  }
}

test "a household is removed only if nothing that still counts refers to it" {
  var before = sample()
  put_order(edit before, Order { ..fall, households: [okafors, lees, parks, nobody] })
  put_request(edit before, Request { ..request("old", :declined), household_id: nobody.id })
  put_trade(edit before, Trade { ..offer("old", "bo", status: :withdrawn), to: nobody.id })
  expect broken_rule_in(before, "ann", db => put_order(edit db, fall)) is none

  for tie in Tie.all {
    var tied = copy before
    tie_to(edit tied, nobody, tie)
    expect broken_rule_in(tied, "ann", db => put_order(edit db, fall))
      == "an order keeps what its rows refer to"
  }
}

test "a deleted order's links, packages, requests and trades go with it" {
  var before = State {}
  found_order(edit before, is_organizer: true)
  tie = each(Tie.link, :package, :request, :agreed_trade)
  tie_to(edit before, okafors, tie)
  rule = if tie == :link {
    "links expire, and end with anyone's place"
  } else {
    "an order keeps what its rows refer to"
  }

  expect broken_rule_in(before, "ann", db => {
    db.orders.remove("fall")
    db.members.remove(("fall", "ann"))
    db.events.remove(("fall", "new"))
  }) == rule
}

test "a package keeps its number, and a request or a trade its id" {
  expect broken_rule("ann", db => db.packages.put(("fall", 1), Private("fall", ribeye(2))))
    == "packages belong to their order"
  expect broken_rule("cy", db => db.requests.put(("fall", "a"), Private("fall", request("b"))))
    == "requests belong to their order"
  expect broken_rule("bo", db => db.trades.put(("fall", "a"), Private("fall", offer("b", "bo"))))
    == "trades belong to their order"
}
