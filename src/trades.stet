// One household offers some of one class for some of another, and the other household answers.
import calls
import server/backend { Tx, User }
import server/private_rows { Private }
import ../share/beef { Portion }
import ../share/weights { lb }
import ./access { Viewer }
import ./account
import ./activity
import ./ledger { Ledger }
import ./records { HouseholdId, Note, Order, Trade, TradeStatus }
import ./state { State }

const max_open = 10

// `problem` says why an offer can't be accepted as things stand.
pub data ListedTrade {
  key id: Text,
  from: Text,
  to: Text,
  gives: Portion,
  gets: Portion,
  person: Text,
  note: Text,
  at: Moment,
  status: TradeStatus,
  problem: Text?,
  may_answer: Bool,
  may_withdraw: Bool,
}

// Gives the newest first. Of the offers that came to nothing, it leaves out all but the latest few.
export query list(user: User, db: State, order_id: Text) -> List<ListedTrade> {
  viewer = access.member(db, user, order_id)
  (order, ledger) = (viewer.order(db), viewer.ledger(db))
  var listed = List<ListedTrade>()
  for trade in ledger.trades.reversed() {
    if trade.status is :declined | :withdrawn and listed.size >= 30 { continue }
    is_open = trade.status == :offered
    listed.push(ListedTrade {
      id: trade.id,
      from: order.name_of(trade.from),
      to: order.name_of(trade.to),
      gives: trade.gives,
      gets: trade.gets,
      person: account.name_of(db, trade.person_id),
      note: trade.note,
      at: trade.at,
      status: trade.status,
      problem: if is_open { obstacle(db, viewer, ledger, trade) } else { none },
      may_answer: is_open and viewer.may_answer(trade),
      may_withdraw: is_open and viewer.may_withdraw(trade),
    })
  }

  listed
}

// An offer is always from the user's own household, and is that household's agreement.
export mutation offer(
  user: User,
  edit db: State,
  edit tx: Tx,
  order_id: Text,
  to: HouseholdId,
  gives: Portion,
  gets: Portion,
  note: Note,
) {
  viewer = access.member(db, user, order_id)
  from = viewer.household_id
  if viewer.household(db, to).id == from {
    fail calls.invalid("Choose a household other than your own.", field: "to")
  }

  if gives.class == gets.class {
    fail calls.invalid("Trade one class for a different one.", field: "gets.class")
  }

  if open_offers(db, viewer).count(trade => trade.from == from) >= max_open {
    fail calls.invalid("A household can have {max_open} offers open. Withdraw one first.")
  }

  trade = Trade { id: tx.new_id(), from, to, gives, gets, person_id: user.id, note, at: tx.now }
  check_acceptable(db, viewer, trade)
  db.trades.insert((order_id, trade.id), Private(order_id, trade))
  activity.record(edit db, edit tx, order_id, :trades, describe(viewer.order(db), trade))
}

// An offer's terms never change, so its id is enough to say what's being agreed to.
export mutation accept(user: User, edit db: State, edit tx: Tx, order_id: Text, id: Text) {
  viewer = access.member(db, user, order_id)
  trade = viewer.trade_to_answer(db, id)
  if trade.status == :offered { check_acceptable(db, viewer, trade) }
  settle(edit db, edit tx, viewer, id, trade, :accepted)
  confirm_not_overdrawn(db, viewer, trade)
}

export mutation decline(user: User, edit db: State, edit tx: Tx, order_id: Text, id: Text) {
  viewer = access.member(db, user, order_id)
  trade = viewer.trade_to_answer(db, id)
  settle(edit db, edit tx, viewer, id, trade, :declined)
}

export mutation withdraw(user: User, edit db: State, edit tx: Tx, order_id: Text, id: Text) {
  viewer = access.member(db, user, order_id)
  trade = viewer.trade_to_withdraw(db, id)
  settle(edit db, edit tx, viewer, id, trade, :withdrawn)
}

pub fn open_offers(db: State, viewer: Viewer) -> List<Trade> {
  viewer.trades(db).filter(trade => trade.status == :offered)
}

fn settle(edit db: State, edit tx: Tx, viewer: Viewer, id: Str, trade: Trade, status: TradeStatus) {
  if trade.status != :offered {
    fail calls.invalid("That offer has already been {trade.status.name}.")
  }

  (order_id, settled) = (viewer.order_id(), Trade { ..trade, status })
  db.trades.put((order_id, id), Private(order_id, settled))
  activity.record(edit db, edit tx, order_id, :trades, describe(viewer.order(db), settled))
}

fn describe(order: Order, trade: Trade) -> Text {
  given = "{trade.gives.in_words()} from {order.name_of(trade.from)}"
  "{trade.status.name} a trade of {given} for {trade.gets.in_words()} from {order.name_of(trade.to)}"
}

// An offer holds nothing back, so this is tested again when it's accepted.
fn check_acceptable(db: State, viewer: Viewer, trade: Trade) {
  claim succeeds
    == (viewer.author_may_still_offer(db, trade)
      and trade.gives.weight <= viewer.ledger(db).balance(trade.from, trade.gives.class).left()
      and trade.gets.weight <= viewer.ledger(db).balance(trade.to, trade.gets.class).left())

  if obstacle(db, viewer, viewer.ledger(db), trade) is some(problem) { fail calls.invalid(problem) }
}

// `check_acceptable` has seen to this, but a proof can't follow a balance through a saved row.
fn confirm_not_overdrawn(db: State, viewer: Viewer, trade: Trade) {
  claim viewer.ledger(db).balance(trade.from, trade.gives.class).left() >= 0
  claim viewer.ledger(db).balance(trade.to, trade.gets.class).left() >= 0

  ledger = viewer.ledger(db)
  if ledger.balance(trade.from, trade.gives.class).left() < 0
      or ledger.balance(trade.to, trade.gets.class).left() < 0 {
    panic("a trade that was covered leaves neither side over")
  }
}

fn obstacle(db: State, viewer: Viewer, ledger: Ledger, trade: Trade) -> Text? {
  order = viewer.order(db)
  if not viewer.author_may_still_offer(db, trade) {
    author = account.name_of(db, trade.person_id)
    return "This was offered by {author}, who is no longer in {order.name_of(trade.from)}."
  }

  if lacks(order, ledger, trade.from, trade.gives) is some(problem) { return problem }
  lacks(order, ledger, trade.to, trade.gets)
}

fn lacks(order: Order, ledger: Ledger, giver: HouseholdId, portion: Portion) -> Text? {
  left = ledger.balance(giver, portion.class).left()
  if portion.weight <= left { return none }

  amount = if left > 0 { "only {lb(left)} of" } else { "no" }
  "There's {amount} {portion.class.noun} left for {order.name_of(giver)} to trade."
}
