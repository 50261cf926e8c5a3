// One household offers some of one class for some of another, and the other household answers.
import calls
import server/backend { Tx, User }
import server/members { Members }
import server/private_rows { Private }
import ../share/balance { excess_over }
import ../share/beef { Class, Portion }
import ../share/overs
import ../share/weights { Pounds, lb }
import ./access { Viewer }
import ./account
import ./activity
import ./integrity
import ./ledger { Ledger }
import ./records { HouseholdId, Note, Order, Trade, TradeStatus }
import ./state { database, State }

const max_open = 10
const max_fruitless_shown = 30

pub data Shortage { key class: Class, weight: Pounds }

// `problem` says why an offer can't be accepted as things stand. `shortages` has those of an open
// offer's classes that the freezer is short of.
pub data ListedTrade {
  key id: Text,
  from: Text,
  to: Text,
  gives: Portion,
  gets: Portion,
  person: Text,
  note: Text,
  at: Moment,
  status: TradeStatus,
  problem: Text?,
  shortages: List<Shortage>,
  may_answer: Bool,
  may_withdraw: Bool,
}

// A query that takes `db` can't read the accounts. A stranger is refused before `database.read`,
// which has failures of its own, so that privacy.stet can prove what they get.
export query list(user: User, call: backend.Request, order_id: Text) -> List<ListedTrade> {
  _ = access.member(database.state(), user, order_id)
  accounts = database.members()
  database.read(call, db => list_from(user, db, accounts, order_id))
}

// Gives the open offers and then those that are settled, each with the latest first. Of the offers
// that came to nothing, it leaves out all but the last few.
pub fn list_from(user: User, db: State, accounts: Members, order_id: Str) -> List<ListedTrade> {
  viewer = access.member(db, user, order_id)
  (order, ledger) = (viewer.order(db), viewer.ledger(db))
  shortages = shortages_for_offers(ledger)
  var in_order = ledger.trades.reversed()
  in_order.sort_by(it => (it.status != :offered, -it.settled_after))

  var listed = List<ListedTrade>(), fruitless = 0
  for trade in in_order {
    if trade.status is :declined | :withdrawn {
      fruitless += 1
      if fruitless > max_fruitless_shown { continue }
    }

    is_open = trade.status == :offered
    listed.push(ListedTrade {
      id: trade.id,
      from: order.name_of(trade.from),
      to: order.name_of(trade.to),
      gives: trade.gives,
      gets: trade.gets,
      person: account.name_of(db, trade.person_id),
      note: trade.note,
      at: trade.at,
      status: trade.status,
      problem: if is_open { obstacle(db, accounts, viewer, ledger, trade) } else { none },
      shortages: shortages.filter(it => is_open and trade.is_in(it.class)),
      may_answer: is_open and viewer.may_answer(trade),
      may_withdraw: is_open and viewer.may_withdraw(trade),
    })
  }

  listed
}

// Each is worked out once, since it takes every household's balance.
fn shortages_for_offers(ledger: Ledger) -> List<Shortage> {
  ledger.classes
    .filter(class => ledger.trades.any(it => it.status == :offered and it.is_in(class)))
    .map(class => Shortage { class, weight: ledger.shortage(class) })
    .filter(it => it.weight > 0)
}

// An offer is always from the user's own household, and is that household's agreement.
export mutation offer(
  user: User,
  edit db: State,
  edit tx: Tx,
  order_id: Text,
  to: HouseholdId,
  gives: Portion,
  gets: Portion,
  note: Note,
) {
  viewer = access.member(db, user, order_id)
  from = viewer.household_id
  if viewer.household(db, to).id == from {
    fail calls.invalid("Choose a household other than your own.", field: "to")
  }

  classes = viewer.order(db).classes
  if not classes.has(gives.class) or not classes.has(gets.class) {
    fail calls.not_found("That class is no longer in this order.")
  }

  if gives.class == gets.class {
    fail calls.invalid("Trade one class for a different one.", field: "gets.class")
  }

  if open_offers(db, viewer).count(trade => trade.from == from) >= max_open {
    fail calls.invalid("A household can have {max_open} offers open. Withdraw one first.")
  }

  trade = Trade { id: tx.new_id(), from, to, gives, gets, person_id: user.id, note, at: tx.now }
  check_acceptable(db, tx.members, viewer, trade)
  db.trades.insert((order_id, trade.id), Private(order_id, trade))
  prove if integrity.is_valid(old db) { integrity.has_valid_trades(db) }
  activity.record(edit db, edit tx, order_id, :trades, describe(viewer.order(db), trade))
}

// An offer's terms never change, so its id is enough to say what's being agreed to.
export mutation accept(user: User, edit db: State, edit tx: Tx, order_id: Text, id: Text) {
  viewer = access.member(db, user, order_id)
  trade = viewer.trade_to_answer(db, id)
  if trade.status == :offered { check_acceptable(db, tx.members, viewer, trade) }
  settle(edit db, edit tx, viewer, id, trade, :accepted)
  prove if integrity.is_valid(old db) { integrity.has_valid_trades(db) }
  prove db.trades.differs_only_at((old db).trades, (order_id, id))
  prove viewer.open(db.trades.row((order_id, id))) is some(agreed)
    and agreed.settled_after == (old db).events.count_in(:under(order_id))
    and agreed == Trade { ..trade, status: :accepted, settled_after: agreed.settled_after }
  confirm_outcome(db, viewer, trade)
}

export mutation decline(user: User, edit db: State, edit tx: Tx, order_id: Text, id: Text) {
  viewer = access.member(db, user, order_id)
  trade = viewer.trade_to_answer(db, id)
  settle(edit db, edit tx, viewer, id, trade, :declined)
}

export mutation withdraw(user: User, edit db: State, edit tx: Tx, order_id: Text, id: Text) {
  viewer = access.member(db, user, order_id)
  trade = viewer.trade_to_withdraw(db, id)
  settle(edit db, edit tx, viewer, id, trade, :withdrawn)
}

pub fn open_offers(db: State, viewer: Viewer) -> List<Trade> {
  viewer.trades(db).filter(trade => trade.status == :offered)
}

fn settle(edit db: State, edit tx: Tx, viewer: Viewer, id: Str, trade: Trade, status: TradeStatus) {
  if trade.status != :offered {
    fail calls.invalid("That offer has already been {trade.status.name}.")
  }

  order_id = viewer.order_id()
  settled = Trade { ..trade, status, settled_after: db.events.count_under(order_id) }
  db.trades.put((order_id, id), Private(order_id, settled))
  activity.record(edit db, edit tx, order_id, :trades, describe(viewer.order(db), settled))
}

fn describe(order: Order, trade: Trade) -> Text {
  given = "{order.classes.in_words(trade.gives)} from {order.name_of(trade.from)}"
  wanted = "{order.classes.in_words(trade.gets)} from {order.name_of(trade.to)}"
  "{trade.status.name} a trade of {given} for {wanted}"
}

// An offer holds nothing back, so this is tested again when it's accepted.
fn check_acceptable(db: State, accounts: Members, viewer: Viewer, trade: Trade) {
  claim succeeds
    == (not viewer.order(db).outdated_offers.has(trade.id)
      and viewer.author_may_still_offer(db, trade)
      and not access.is_disabled(accounts, trade.person_id)
      and may_swap(viewer.ledger(db), trade.from, trade.gives, trade.gets)
      and may_swap(viewer.ledger(db), trade.to, trade.gets, trade.gives))

  if obstacle(db, accounts, viewer, viewer.ledger(db), trade) is some(problem) {
    fail calls.invalid(problem)
  }
}

spec fn may_swap(ledger: Ledger, side: HouseholdId, gives: Portion, gets: Portion) -> Bool {
  opaque

  gives.weight <= ledger.balance(side, gives.class).left()
    and ledger.balance(side, gets.class).left().units + gets.weight.units
      <= ledger.in_freezer(gets.class).units
    and gives.weight.units - gets.weight.units <= max(ledger.total_left(side).units, 0)
}

// `check_acceptable` has seen to this, but a proof can't follow a balance through a saved row.
fn confirm_outcome(db: State, viewer: Viewer, trade: Trade) {
  claim ends_well(viewer.ledger(db), trade.from, trade.gives, trade.gets)
  claim ends_well(viewer.ledger(db), trade.to, trade.gets, trade.gives)

  ledger = viewer.ledger(db)
  if not ends_well(ledger, trade.from, trade.gives, trade.gets)
      or not ends_well(ledger, trade.to, trade.gets, trade.gives) {
    panic("a trade that was acceptable leaves both sides within the rules")
  }
}

fn ends_well(ledger: Ledger, side: HouseholdId, gave: Portion, got: Portion) -> Bool {
  ledger.balance(side, gave.class).left() >= 0
    and ledger.balance(side, got.class).left() <= ledger.in_freezer(got.class)
    and (gave.weight <= got.weight or ledger.total_left(side) >= 0)
}

fn obstacle(db: State, accounts: Members, viewer: Viewer, ledger: Ledger, trade: Trade) -> Text? {
  (order, author) = (viewer.order(db), account.name_of(db, trade.person_id))
  if order.outdated_offers.has(trade.id) {
    return "A change of classes has moved packages into or out of a class that this names, so it no longer means what it did."
  }

  if not viewer.author_may_still_offer(db, trade) {
    return "This was offered by {author}, who is no longer in {order.name_of(trade.from)}."
  }

  if access.is_disabled(accounts, trade.person_id) {
    return "This was offered by {author}, whose account is disabled."
  }

  if lacks(order, ledger, trade.from, trade.gives) is some(problem) { return problem }
  if lacks(order, ledger, trade.to, trade.gets) is some(problem) { return problem }
  if exceeds_freezer(order, ledger, trade.to, trade.gives) is some(problem) { return problem }
  if exceeds_freezer(order, ledger, trade.from, trade.gets) is some(problem) { return problem }
  exceeds_total(order, ledger, trade)
}

fn lacks(order: Order, ledger: Ledger, giver: HouseholdId, portion: Portion) -> Text? {
  left = ledger.balance(giver, portion.class).left()
  if portion.weight <= left { return none }

  amount = if left > 0 { "only {lb(left)} of" } else { "no" }
  "There's {amount} {order.classes.noun(portion.class)} left for {order.name_of(giver)} to trade."
}

fn exceeds_freezer(order: Order, ledger: Ledger, receiver: HouseholdId, portion: Portion) -> Text? {
  left = ledger.balance(receiver, portion.class).left() + portion.weight
  held = ledger.in_freezer(portion.class)
  if left <= held { return none }

  "The freezer holds {lb(held)} of {order.classes.noun(portion.class)}, but this would leave {order.name_of(receiver)} with {lb(left)} to take."
}

// Only the side that gives more pounds than it gets can be held back by its total.
fn exceeds_total(order: Order, ledger: Ledger, trade: Trade) -> Text? {
  difference = trade.gives.weight - trade.gets.weight
  if difference == 0 { return none }

  (payer, cost) = if difference > 0 { (trade.from, difference) } else { (trade.to, -difference) }
  over = excess_over(ledger.total_left(payer), cost)
  if over > 0 {
    "That would put {order.name_of(payer)} {overs.in_total(over)}."
  } else {
    none
  }
}
