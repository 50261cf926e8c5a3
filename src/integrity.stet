// How an order's rows have to agree with each other, whoever saved them. The proofs in
// fairness.stet rest on this, and so do some of the rules.
import server/private_rows { Private }
import ../share/class_list { Classes }
import ./records { HouseholdId, Member, Order, Package, Request, Trade }
import ./rules { open }
import ./state { State }

pub spec fn is_valid(db: State) -> Bool {
  has_valid_members(db)
    and has_valid_links(db)
    and has_valid_packages(db)
    and has_valid_requests(db)
    and has_valid_trades(db)
}

pub spec fn has_valid_members(db: State) -> Bool {
  every key: (Text, Text) { member_belongs(order_at(db, key.0), db.members.row(key)) }
}

pub spec fn has_valid_links(db: State) -> Bool {
  every key: (Text, HouseholdId) {
    db.invitations.row(key) is none or includes(order_at(db, key.0), key.1)
  }
}

pub spec fn has_valid_packages(db: State) -> Bool {
  every key: (Text, Int) {
    package_belongs(order_at(db, key.0), key, db.packages.row(key))
  }
}

pub spec fn has_valid_requests(db: State) -> Bool {
  every key: (Text, Text) {
    request_belongs(order_at(db, key.0), key, db.requests.row(key))
  }
}

pub spec fn has_valid_trades(db: State) -> Bool {
  every key: (Text, Text) { trade_belongs(order_at(db, key.0), key, db.trades.row(key)) }
}

// An order without one could never be corrected or deleted.
pub spec fn has_organizers(db: State) -> Bool {
  every order_id: Text {
    db.orders.row(order_id) is none
      or any user_id: Text { db.members.row((order_id, user_id))?.is_organizer == true }
  }
}

pub proof fn a_new_store_is_valid() { claim is_valid(State {}) and has_organizers(State {}) }

// This is the condition that fairness.stet's proofs ask for.
pub proof fn a_saved_ledger_is_whole(db: State, reader: private_rows.Reader) {
  require is_valid(db)
  claim if db.ledger(reader) returns ledger { ledger.is_whole() }
}

// The rules and the mutations both call `State.ledger`, so only this would notice a lost row.
pub proof fn a_ledger_has_its_orders_rows(db: State, reader: private_rows.Reader) {
  claim if db.ledger(reader) returns ledger {
    order_at(db, reader.owner) is some(order)
      and ledger.is_drawn_from(
        order,
        state.open_all(db.packages, reader),
        state.open_all(db.trades, reader),
      )
  }
}

// ## One row

fn order_at(db: State, order_id: Str) -> Order? { open(order_id, db.orders.get(order_id)) }

fn includes(order: Order?, household_id: HouseholdId) -> Bool {
  order is some(found) and found.households.any(household => household.id == household_id)
}

fn member_belongs(order: Order?, stored: Member?) -> Bool {
  member = stored else return true
  includes(order, member.household_id)
}

fn package_belongs(order: Order?, key: (Text, Int), stored: Private<Package>?) -> Bool {
  package = open(key.0, stored) else return stored is none
  if package.taken is some(taken) and not includes(order, taken.household_id) { return false }
  package.number == key.1 and order is some(found) and package.number <= found.last_number
}

fn request_belongs(order: Order?, key: (Text, Text), stored: Private<Request>?) -> Bool {
  request = open(key.0, stored) else return stored is none
  if request.status == :waiting and not includes(order, request.household_id) { return false }
  request.id == key.1 and order is not none
}

fn trade_belongs(order: Order?, key: (Text, Text), stored: Private<Trade>?) -> Bool {
  trade = open(key.0, stored) else return stored is none
  has_both = includes(order, trade.from) and includes(order, trade.to)
  if trade.status is :offered | :accepted and not (has_both and has_classes(order, trade)) {
    return false
  }

  trade.id == key.1 and order is not none
}

fn has_classes(order: Order?, trade: Trade) -> Bool {
  order is some(found)
    and found.classes.has(trade.gives.class)
    and found.classes.has(trade.gets.class)
}

// ## The guards in `State.invariants`

pub fn people_belong(before: State, after: State) -> Bool {
  after.members.all_changes(
    before.members,
    (key, _, row) => member_belongs(order_at(after, key.0), row),
  )
    and after.invitations.all_changes(
      before.invitations,
      (key, _, row) => row is none or includes(order_at(after, key.0), key.1),
    )
}

pub fn packages_belong(before: State, after: State) -> Bool {
  after.packages.all_changes(
    before.packages,
    (key, _, row) => package_belongs(order_at(after, key.0), key, row),
  )
}

pub fn requests_belong(before: State, after: State) -> Bool {
  after.requests.all_changes(
    before.requests,
    (key, _, row) => request_belongs(order_at(after, key.0), key, row),
  )
}

pub fn trades_belong(before: State, after: State) -> Bool {
  after.trades.all_changes(
    before.trades,
    (key, _, row) => trade_belongs(order_at(after, key.0), key, row),
  )
}

// `has_organizers` is proved of this build's changes, and this tests what another release saved.
pub fn new_orders_have_organizers(before: State, after: State) -> Bool {
  after.orders.all_changes(before.orders, (order_id, old_order, _) => {
    old_order is not none or after.members.all().under(order_id).values().any(it => it.is_organizer)
  })
}

// A row that's left alone can stop belonging too, if its order changes.
pub fn orders_keep_their_rows(before: State, after: State) -> Bool {
  after.orders.all_changes(before.orders, (order_id, _, _) => all_belong(after, order_id))
}

fn all_belong(db: State, order_id: Str) -> Bool {
  order = order_at(db, order_id)
  db.members.all().under(order_id).values().all(row => member_belongs(order, row))
    and db.invitations.all().under(order_id).keys().all(key => includes(order, key.1))
    and db.packages.all()
      .under(order_id)
      .to_list()
      .all(((key, row)) => package_belongs(order, key, row))
    and db.requests.all()
      .under(order_id)
      .to_list()
      .all(((key, row)) => request_belongs(order, key, row))
    and db.trades.all()
      .under(order_id)
      .to_list()
      .all(((key, row)) => trade_belongs(order, key, row))
}

// ## Removing a household

// Whether nothing refers to a household, apart perhaps from its link.
pub spec fn is_unused(db: State, order_id: Str, id: HouseholdId) -> Bool {
  has_nobody = every key: (Text, Text) {
    key.0 != order_id or db.members.row(key)?.household_id != id
  }

  took_nothing = every key: (Text, Int) {
    key.0 != order_id or open(key.0, db.packages.row(key))?.taken?.household_id != id
  }

  asks_nothing = every key: (Text, Text) {
    if key.0 == order_id and open(key.0, db.requests.row(key)) is some(request) {
      request.status != :waiting or request.household_id != id
    }
  }

  trades_nothing = every key: (Text, Text) {
    if key.0 == order_id and open(key.0, db.trades.row(key)) is some(trade) {
      trade.status is :declined | :withdrawn or (trade.from != id and trade.to != id)
    }
  }

  has_nobody and took_nothing and asks_nothing and trades_nothing
}

pub proof fn unused_households_can_go(before: State, after: State, order_id: Str) {
  require after.orders.differs_only_at(before.orders, order_id)
  require order_at(after, order_id)?.last_number == order_at(before, order_id)?.last_number
  require order_at(after, order_id)?.classes == order_at(before, order_id)?.classes
  require identical(after.members, before.members) and identical(after.packages, before.packages)
  require identical(after.requests, before.requests) and identical(after.trades, before.trades)
  require every id: HouseholdId {
    if includes(order_at(before, order_id), id) {
      includes(order_at(after, order_id), id) or is_unused(before, order_id, id)
    }
  }

  claim if has_valid_members(before) { has_valid_members(after) }
  claim if has_valid_packages(before) { has_valid_packages(after) }
  claim if has_valid_requests(before) { has_valid_requests(after) }
  claim if has_valid_trades(before) { has_valid_trades(after) }
}

// ## Removing a class

pub spec fn keeps_traded_classes(before: Classes, after: Classes, trades: [Trade]) -> Bool {
  opaque

  every trade in trades {
    if trade.status is :offered | :accepted
        and before.has(trade.gives.class)
        and before.has(trade.gets.class) {
      after.has(trade.gives.class) and after.has(trade.gets.class)
    }
  }
}

pub proof fn untraded_classes_can_go(before: State, after: State, order_id: Str, trades: [Trade]) {
  require after.orders.differs_only_at(before.orders, order_id)
    and identical(after.trades, before.trades)
  require every key: (Text, Text) {
    if key.0 == order_id and open(key.0, before.trades.row(key)) is some(trade) {
      any listed in trades { identical(listed, trade) }
    }
  }

  require order_at(before, order_id) is some(was)
    and order_at(after, order_id) is some(order)
    and identical(order.households, was.households)
    and keeps_traded_classes(was.classes, order.classes, trades)

  claim if has_valid_trades(before) { has_valid_trades(after) }
}
