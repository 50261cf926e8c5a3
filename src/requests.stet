// Asking an organizer for a package that doesn't fit.
import calls { Seen }
import server/backend { Tx, User }
import server/members { Members }
import server/private_rows { Private }
import ../share/balance { Excess }
import ../share/beef { Class, Item }
import ../share/class_list { Sorter }
import ../share/overs
import ../share/weights { Pounds }
import ./access { Viewer }
import ./account
import ./activity
import ./integrity
import ./ledger { Ledger }
import ./packages
import ./records { HouseholdId, Note, Package, Request, RequestStatus, Take }
import ./state { database, State }

const max_waiting = 10
const max_settled_shown = 30

// What an organizer's answer depends on. `class` is the one that the package counts in, and
// `excess` is how far over its share the household would be.
pub data Question { id: Text, item: Item, class: Class, excess: Excess }

// `problem` says why a waiting request can't be approved.
pub data ListedRequest {
  question: Question,
  household_id: HouseholdId,
  household: Text,
  person: Text,
  note: Text,
  at: Moment,
  status: RequestStatus,
  problem: Text?,
}

fn Question.new(request: Request, sorter: Sorter, ledger: Ledger, total_left: Pounds) -> Question {
  label = request.item.label
  class = sorter.class_of(label)
  excess = Excess(ledger.balance(request.household_id, class), total_left, label.weight)
  Question { id: request.id, item: request.item, class, excess }
}

// A query that takes `db` can't read the accounts. A stranger is refused before `database.read`,
// which has failures of its own, so that privacy.stet can prove what they get.
export query list(user: User, call: backend.Request, order_id: Text) -> List<ListedRequest> {
  _ = access.member(database.state(), user, order_id)
  accounts = database.members()
  database.read(call, db => list_from(user, db, accounts, order_id))
}

// Gives those that are waiting and then the last few to be settled, each with the latest first.
pub fn list_from(user: User, db: State, accounts: Members, order_id: Str) -> List<ListedRequest> {
  viewer = access.member(db, user, order_id)
  (order, ledger) = (viewer.order(db), viewer.ledger(db))
  var in_order = viewer.requests(db).reversed()
  in_order.sort_by(it => (it.status != :waiting, -it.settled_after))
  in_order.truncate(in_order.count(it => it.status == :waiting) + max_settled_shown)

  // A total takes a balance for each class, so each household's is worked out once.
  askers = Set.of(in_order.map(it => it.household_id))
  totals = Map.of(askers.keys(), id => (id, ledger.total_left(id)))

  sorter = order.classes.sorter()
  var listed = List<ListedRequest>()
  for request in in_order {
    total_left = totals.get(request.household_id) else panic("each asker has a total")
    listed.push(ListedRequest {
      question: Question(request, sorter, ledger, total_left),
      household_id: request.household_id,
      household: order.name_of(request.household_id),
      person: account.name_of(db, request.person_id),
      note: request.note,
      at: request.at,
      status: request.status,
      problem: if request.status == :waiting {
        obstacle(db, accounts, viewer, request)
      } else {
        none
      },
    })
  }

  listed
}

export mutation ask(
  user: User,
  edit db: State,
  edit tx: Tx,
  order_id: Text,
  household_id: HouseholdId,
  item: Item,
  note: Note,
) {
  viewer = access.member(db, user, order_id)
  household = viewer.household_to_take_for(db, household_id)
  _ = packages.as_seen(db, viewer, item)

  theirs = waiting(db, viewer).filter(request => request.household_id == household_id)
  if theirs.any(request => request.item.number == item.number) {
    fail calls.invalid("There's already a request for {item.title()} from {household.name}.")
  }

  if theirs.size >= max_waiting {
    fail calls.invalid("A household can have {max_waiting} requests waiting. Withdraw one first.")
  }

  request = Request { id: tx.new_id(), item, household_id, person_id: user.id, note, at: tx.now }
  db.requests.insert((order_id, request.id), Private(order_id, request))
  text = "asked for {beef.describe([item])} for {household.name}"
  activity.record(edit db, edit tx, order_id, :requests, text)
}

// The package is the household's from this moment, so nobody can take it in between.
export mutation approve(
  user: User,
  edit db: State,
  edit tx: Tx,
  order_id: Text,
  seen: Seen<Question>,
) {
  viewer = access.organizer(db, user, order_id)
  request = still_waiting(db, viewer, seen.value.id)
  if obstacle(db, tx.members, viewer, request) is some(problem) { fail calls.invalid(problem) }

  question = question_now(db, viewer, request)
  seen.check_unchanged(question)

  household = viewer.household(db, request.household_id)
  package = packages.as_seen(db, viewer, request.item)
  taken = Take {
    household_id: household.id,
    person_id: request.person_id,
    at: tx.now,
    approver_id: user.id,
  }

  db.packages.put((order_id, request.item.number), Private(order_id, Package { ..package, taken }))

  // Every request for the package ends, and this one ends as approved.
  lapse(edit db, viewer, [request.item])
  settle(edit db, order_id, seen.value.id, request, :approved)

  var text = "approved {beef.describe([request.item])} for {household.name}"
  noun = viewer.order(db).classes.noun(question.class)
  if overs.for_approval(question.excess, noun) is some(over) { text.add(", {over}") }
  activity.record(edit db, edit tx, order_id, :requests, text)
}

fn question_now(db: State, viewer: Viewer, request: Request) -> Question {
  claim result.id == request.id and result.item == request.item

  (sorter, ledger) = (viewer.order(db).classes.sorter(), viewer.ledger(db))
  Question(request, sorter, ledger, ledger.total_left(request.household_id))
}

export mutation decline(user: User, edit db: State, edit tx: Tx, order_id: Text, id: Text) {
  viewer = access.organizer(db, user, order_id)
  request = still_waiting(db, viewer, id)
  settle(edit db, order_id, id, request, :declined)
  activity.record(edit db, edit tx, order_id, :requests, "declined {describe(db, viewer, request)}")
}

export mutation withdraw(user: User, edit db: State, edit tx: Tx, order_id: Text, id: Text) {
  viewer = access.member(db, user, order_id)
  request = still_waiting(db, viewer, id)
  _ = viewer.household_to_take_for(db, request.household_id)
  settle(edit db, order_id, id, request, :withdrawn)
  activity.record(edit db, edit tx, order_id, :requests, "withdrew {describe(db, viewer, request)}")
}

// Ends the requests for packages that have just been taken, changed or removed.
pub fn lapse(edit db: State, viewer: Viewer, items: [Item]) {
  claim only_lapses(viewer, items, old db, db)
  claim if integrity.has_valid_requests(old db) { succeeds }

  order_id = viewer.order_id()
  for (_, id) in db.requests.keys_in(:under(order_id)) {
    invariant only_lapses(viewer, items, old db, db)

    request = viewer.request(db, id)
    if request.status == :waiting and items.any(item => item.number == request.item.number) {
      prove identical(db.requests.row((order_id, id)), (old db.requests).row((order_id, id)))
      prove viewer.open((old db.requests).row((order_id, id))) == request
      settle(edit db, order_id, id, request, :lapsed)
    }
  }
}

pub spec fn only_lapses(viewer: Viewer, items: [Item], before: State, after: State) -> Bool {
  lines = before.events.count_in(:under(viewer.order_id()))
  viewer.changed_only(before.requests, after.requests, (_, old_request, new_request) => {
    old_request is some(was)
      and was.status == :waiting
      and items.any(item => item.number == was.item.number)
      and new_request is some(lapsed)
      and lapsed.settled_after == lines
      and lapsed == Request { ..was, status: :lapsed, settled_after: lapsed.settled_after }
  })
}

pub fn waiting(db: State, viewer: Viewer) -> List<Request> {
  viewer.requests(db).filter(request => request.status == :waiting)
}

fn still_waiting(db: State, viewer: Viewer, id: Str) -> Request {
  request = viewer.request(db, id)
  match request.status {
    :waiting => request
    :lapsed =>
      fail calls.invalid("{request.item.title()} has since been taken, changed or removed.")
    else => fail calls.invalid("That request has already been {request.status.name}.")
  }
}

fn obstacle(db: State, accounts: Members, viewer: Viewer, request: Request) -> Text? {
  author = account.name_of(db, request.person_id)
  if not viewer.author_may_still_ask(db, request) {
    household = viewer.order(db).name_of(request.household_id)
    return "This was asked for by {author}, who can no longer take for {household}."
  }

  if not access.is_disabled(accounts, request.person_id) { return none }
  "This was asked for by {author}, whose account is disabled."
}

fn settle(edit db: State, order_id: Str, id: Str, request: Request, status: RequestStatus) {
  settled = Request { ..request, status, settled_after: db.events.count_under(order_id) }
  db.requests.put((order_id, id), Private(order_id, settled))
}

fn describe(db: State, viewer: Viewer, request: Request) -> Text {
  "the request for {request.item.title()} from {viewer.order(db).name_of(request.household_id)}"
}
