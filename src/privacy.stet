// Proves that whatever a stranger asks of an order, they get one refusal, which doesn't depend on
// anything that's saved. Nothing calls this code.
import calls { CallError, Edit, Seen }
import server/backend { Now, Tx, User }
import server/saved_state { Database }
import ../share/beef { Item, Label, Portion, StandardClass }
import ../share/cut_names { Cut }
import ./access
import ./activity
import ./balances
import ./households { Shares }
import ./orders { Details }
import ./own_classes { ClassChange, Figures }
import ./packages { Selection }
import ./records { HouseholdId, Note }
import ./requests { Question }
import ./state { database, State }
import ./takes { Receipt }
import ./trades

// Each export that takes an order's id and the store, with its other arguments. Add a case for each
// new one. The two lists that fetch the store for themselves are here by the function that they
// hand it to, and have a claim of their own below.
pub type Call =
  | activity(before: Text?)
  | balances
  | people
  | summary
  | waiting
  | packages
  | requests
  | takes
  | trades
  | update_order(Edit<Details>)
  | delete_order
  | set_shares(Edit<Shares>)
  | set_organizer(person_id: Text, is_organizer: Bool)
  | remove_person(person_id: Text)
  | preview_classes(ClassChange)
  | save_classes(change: ClassChange, seen: Seen<List<Figures>>)
  | add_packages(cut: Text, class: StandardClass, weights: Text)
  | relabel(number: Int, change: Edit<Label>)
  | rename_cut(cut: Cut, new_name: Text)
  | remove_packages(Selection)
  | take_out(household_id: HouseholdId, items: Selection)
  | put_back(List<Receipt>)
  | ask(household_id: HouseholdId, item: Item, note: Note)
  | approve(Seen<Question>)
  | decline_request(id: Text)
  | withdraw_request(id: Text)
  | offer(to: HouseholdId, gives: Portion, gets: Portion, note: Note)
  | accept_offer(id: Text)
  | decline_offer(id: Text)
  | withdraw_offer(id: Text)

// The two stores needn't have anything in common, and the order needn't exist in either.
pub fn strangers_get_one_refusal(
  edit one: State,
  edit other: State,
  edit tx: Tx,
  user: User,
  now: Now,
  order_id: Text,
  call: Call,
) -> ProofOnly<Bool> fails nothing {
  claim result

  key = (order_id, user.id)
  if one.members.has(key) or other.members.has(key) { return proof_only(true) }

  first = refusal_of(edit one, edit tx, user, now, order_id, call)
  second = refusal_of(edit other, edit tx, user, now, order_id, call)
  proof_only(first == access.refusal_for_strangers() and identical(first, second))
}

// Each export that takes an order's id, and fetches the store for itself.
pub type FetchingCall = requests | trades

// This covers those exports from their first line, whatever the store and the accounts hold.
pub fn strangers_get_that_refusal_from_lists(
  user: User,
  request: backend.Request,
  order_id: Text,
  call: FetchingCall,
) -> CallError? {
  claim if every Database<State>.state(_) returned db { not db.members.has((order_id, user.id)) } {
    result == access.refusal_for_strangers()
  }

  fetch(user, request, order_id, call) catch failure {
    return match failure {
      CallError(refusal) => refusal
      else => none
    }
  }

  none
}

fn fetch(user: User, request: backend.Request, order_id: Text, call: FetchingCall) {
  match call {
    :requests => _ = requests.list(user, request, order_id)
    :trades => _ = trades.list(user, request, order_id)
  }
}

fn refusal_of(
  edit db: State,
  edit tx: Tx,
  user: User,
  now: Now,
  order_id: Text,
  call: Call,
) -> CallError? {
  make(edit db, edit tx, user, now, order_id, call) catch failure {
    return match failure {
      CallError(refusal) => refusal
      else => none
    }
  }

  none
}

fn make(edit db: State, edit tx: Tx, user: User, now: Now, order_id: Text, call: Call) {
  match call {
    :activity(before) => _ = activity.newest(user, db, order_id, before)
    :balances => _ = balances.everyone(user, db, order_id)
    :people => _ = households.people(user, db, order_id)
    :summary => _ = orders.summary(user, db, order_id)
    :waiting => _ = orders.waiting(user, db, order_id)
    :packages => _ = packages.list(user, db, order_id)
    :requests => _ = requests.list_from(user, db, tx.members, order_id)
    :takes => _ = takes.list(user, db, now, order_id)
    :trades => _ = trades.list_from(user, db, tx.members, order_id)
    :update_order(change) => _ = orders.update(user, edit db, edit tx, order_id, change)
    :delete_order => orders.delete(user, edit db, order_id)
    :set_shares(change) => _ = households.set_shares(user, edit db, edit tx, order_id, change)
    :set_organizer(id, is_organizer) =>
      households.set_organizer(user, edit db, edit tx, order_id, id, is_organizer)
    :remove_person(id) => households.remove_person(user, edit db, edit tx, order_id, id)
    :preview_classes(change) => _ = own_classes.preview(user, db, order_id, change)
    :save_classes(change, seen) => own_classes.save(user, edit db, edit tx, order_id, change, seen)
    :add_packages(cut, class, listed) =>
      _ = packages.add(user, edit db, edit tx, order_id, cut, class, listed)
    :relabel(number, change) =>
      _ = packages.relabel(user, edit db, edit tx, order_id, number, change)
    :rename_cut(cut, name) => packages.rename_cut(user, edit db, edit tx, order_id, cut, name)
    :remove_packages(items) => packages.remove(user, edit db, edit tx, order_id, items)
    :take_out(id, items) => _ = takes.take_out(user, edit db, edit tx, order_id, id, items)
    :put_back(receipts) => takes.put_back(user, edit db, edit tx, order_id, receipts)
    :ask(id, item, note) => requests.ask(user, edit db, edit tx, order_id, id, item, note)
    :approve(seen) => requests.approve(user, edit db, edit tx, order_id, seen)
    :decline_request(id) => requests.decline(user, edit db, edit tx, order_id, id)
    :withdraw_request(id) => requests.withdraw(user, edit db, edit tx, order_id, id)
    :offer(to, gives, gets, note) =>
      trades.offer(user, edit db, edit tx, order_id, to, gives, gets, note)
    :accept_offer(id) => trades.accept(user, edit db, edit tx, order_id, id)
    :decline_offer(id) => trades.decline(user, edit db, edit tx, order_id, id)
    :withdraw_offer(id) => trades.withdraw(user, edit db, edit tx, order_id, id)
  }
}
