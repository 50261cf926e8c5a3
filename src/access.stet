// Who may see and do what. An order's rows are private, so a query or a mutation can only read them
// through a Viewer, which only a member of that order can get.
import calls
import sha256
import server/backend { User }
import server/members { Members }
import server/private_rows { Private, Reader }
import server/store
import ./ledger { Ledger }
import ./records { Household, HouseholdId, Member, Order, Package, Request, Take, Trade }
import ./state { OrderTable, State }

pub check Viewer {
  reader: Reader,
  pub readonly user_id: Text,
  pub readonly household_id: HouseholdId,
  pub readonly is_organizer: Bool,
}

pub fn Viewer.order_id(self) -> Str { @reader.owner }

// A stranger gets the same answer whether or not the order exists.
pub fn member(db: State, user: User, order_id: Str) -> Viewer {
  claim succeeds == db.members.has((order_id, user.id))
  claim if succeeds { result.reader.owner == order_id }

  saved = db.members.get((order_id, user.id)) else fail refusal_for_strangers()
  Viewer {
    reader: private_rows.read_as(order_id),
    user_id: user.id,
    household_id: saved.household_id,
    is_organizer: saved.is_organizer,
  }
}

pub fn refusal_for_strangers() -> calls.CallError {
  calls.not_found("You aren't in this order. Ask its organizer for an invitation.")
}

pub fn organizer(db: State, user: User, order_id: Str) -> Viewer {
  viewer = member(db, user, order_id)
  if not viewer.is_organizer { fail calls.forbidden("Only an organizer can do that.") }
  viewer
}

// The ids of the orders that someone is in, newest first.
pub fn order_ids(db: State, user: User) -> List<Text> {
  db.members.all_with_key(it => it.user, user.id).reversed().map(row => row.key().0)
}

// Such a person keeps their place, but nothing that they offered, asked for or sent goes through.
pub fn is_disabled(accounts: Members, user_id: Str) -> Bool {
  accounts.get(user_id)?.disabled == true
}

// ## Invitations

// All that an invitation's code shows of its order.
pub data Invited { order_id: Text, order_name: Text, household: Household }

pub fn invitation(db: State, accounts: Members, code: Str, now: Moment) -> Invited {
  claim if succeeds {
    db.invitations.row((result.order_id, result.household.id)) is some(link)
      and link.code_hash == sha256.sha256(code)
      and now < link.expires
      and if link.maker_id is some(id) { accounts.get(id)?.disabled != true }
  }

  find_invitation(db, accounts, code, now) else fail calls.not_found(
    "That invitation has expired or been replaced. Ask the organizer for a new one."
  )
}

fn find_invitation(db: State, accounts: Members, code: Str, now: Moment) -> Invited? {
  ((order_id, household_id), invitation) =
    try db.invitations.find(it => it.code_hash, sha256.sha256(code))
  if now >= invitation.expires { return none }
  if invitation.maker_id is some(id) and is_disabled(accounts, id) { return none }

  order = try state.open(db.orders.get(order_id), private_rows.read_as(order_id))
  Invited { order_id, order_name: order.name, household: try order.household(household_id) }
}

// ## Rows

pub fn Viewer.open<T: Copy + Owned>(self, stored: Private<T>?) -> T? { state.open(stored, @reader) }

// Whether only this order's rows differ between two versions of a table, and each as `how` says. A
// loop that edits rows has this as its invariant, for the proofs of the rules.
pub spec fn Viewer.changed_only<K: store.SavedKey, T: Copy + Owned>(
  self,
  before: OrderTable<K, T>,
  after: OrderTable<K, T>,
  how: fn(K, T?, T?) -> Bool,
) -> Bool {
  every key: (Text, K) {
    identical(after.row(key), before.row(key))
      or (key.0 == @order_id()
        and (after.row(key) is none or after.row(key)?.owner == @order_id())
        and how(key.1, @open(before.row(key)), @open(after.row(key))))
  }
}

pub fn Viewer.order(self, db: State) -> Order {
  @open(db.orders.get(@order_id())) else panic("an order lasts as long as its members do")
}

pub fn Viewer.household(self, db: State, id: HouseholdId) -> Household {
  @order(db).household(id) else fail calls.not_found("That household is no longer in this order.")
}

// Each member, with their user id.
pub fn Viewer.members(self, db: State) -> List<(Text, Member)> {
  claim every id: Text {
    if db.members.row((@order_id(), id)) is some(member) {
      any listed in result { listed.1 == member }
    }
  }

  db.members.all().under(@order_id()).map(row => (row.key().1, row.value()))
}

// Nobody can demote or remove themselves, so an order always has an organizer.
pub fn Viewer.other_member(self, db: State, user_id: Str) -> Member {
  if user_id == @user_id {
    fail calls.forbidden("Ask another organizer to change your own place.")
  }

  db.members.get((@order_id(), user_id))
    else fail calls.not_found("They're no longer in this order.")
}

pub fn Viewer.packages(self, db: State) -> List<Package> { state.open_all(db.packages, @reader) }

pub fn Viewer.package(self, db: State, number: Int) -> Package {
  @open(db.packages.get((@order_id(), number)))
    else fail calls.not_found("#{number} is no longer on the list.")
}

pub fn Viewer.requests(self, db: State) -> List<Request> { state.open_all(db.requests, @reader) }

pub fn Viewer.request(self, db: State, id: Str) -> Request {
  @open(db.requests.get((@order_id(), id))) else fail calls.not_found("There's no such request.")
}

pub fn Viewer.trades(self, db: State) -> List<Trade> { state.open_all(db.trades, @reader) }

pub fn Viewer.ledger(self, db: State) -> Ledger { db.ledger(@reader) }

// ## Taking

pub fn Viewer.household_to_take_for(self, db: State, id: HouseholdId) -> Household {
  if id != @household_id and not @is_organizer {
    fail calls.forbidden("You can only do that for your own household.")
  }

  @household(db, id)
}

pub fn Viewer.author_may_still_ask(self, db: State, request: Request) -> Bool {
  asker = db.members.get((@order_id(), request.person_id)) else return false
  asker.household_id == request.household_id or asker.is_organizer
}

// An hour is enough to mend a slip, and too short to eat the steak and have the share back.
pub fn Viewer.put_back_refusal(self, taken: Take, now: Moment) -> Str? {
  put_back_rules(
    @is_organizer,
    is_ours: taken.household_id == @household_id,
    is_recent: now < taken.at + 1h,
  )
}

table put_back_rules(is_organizer: Bool, is_ours: Bool, is_recent: Bool) -> Str? {
  true  | _     | _     => none
  false | true  | true  => none
  false | true  | false => "That was taken over an hour ago, so ask the organizer to put it back."
  false | false | _     => "Another household took that, so you can't put it back."
}

// ## Trading
// Being an organizer counts for nothing here.

// Whoever made an offer can't answer it, even if they've since come back in the other household.
pub fn Viewer.may_answer(self, trade: Trade) -> Bool {
  trade.to == @household_id and trade.person_id != @user_id
}

pub fn Viewer.may_withdraw(self, trade: Trade) -> Bool { trade.from == @household_id }

pub fn Viewer.author_may_still_offer(self, db: State, trade: Trade) -> Bool {
  db.members.get((@order_id(), trade.person_id))?.household_id == trade.from
}

pub fn Viewer.trade_to_answer(self, db: State, id: Str) -> Trade {
  trade = @trade(db, id)
  if not @may_answer(trade) {
    fail calls.forbidden("Only the household that was asked can answer an offer.")
  }

  trade
}

pub fn Viewer.trade_to_withdraw(self, db: State, id: Str) -> Trade {
  trade = @trade(db, id)
  if not @may_withdraw(trade) {
    fail calls.forbidden("Only the household that made an offer can withdraw it.")
  }

  trade
}

fn Viewer.trade(self, db: State, id: Str) -> Trade {
  @open(db.trades.get((@order_id(), id))) else fail calls.not_found("There's no such offer.")
}
