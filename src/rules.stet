// What each rule in `State.rules` tests. These look people and rows up for themselves, and not
// through access.stet, so that a mistake there can't also weaken a rule.
import server/members { Members }
import server/private_rows { Private }
import server/store
import ../share/class_list { Classes }
import ./ledger { Ledger }
import ./records { HouseholdId, Member, Order, Package, Request, Take, Trade, labels_of }
import ./state { OrderTable, State }

// The data before and after one change, and who made it when.
pub data Change { before: read State, after: read State, user_id: Text, now: Moment }

// ## People

// Whoever starts an order is its organizer.
fn Change.is_by_organizer(self, order_id: Str) -> Bool {
  @starts(order_id) or @before.members.get((order_id, @user_id))?.is_organizer == true
}

fn Change.is_by_household(self, order_id: Str, household_id: HouseholdId) -> Bool {
  @before.members.get((order_id, @user_id))?.household_id == household_id
}

pub fn Change.organizer_runs_order(self) -> Bool {
  @after.orders.all_changes(@before.orders, (order_id, _, _) => @is_by_organizer(order_id))
}

pub fn Change.deletes_only_alone(self) -> Bool {
  @after.orders.all_changes(@before.orders, (order_id, _, _) => {
    not @deletes(order_id) or @before.members.count_under(order_id) == 1
  })
}

fn Change.starts(self, order_id: Str) -> Bool {
  @after.orders.has(order_id) and not @before.orders.has(order_id)
}

fn Change.deletes(self, order_id: Str) -> Bool {
  @before.orders.has(order_id) and not @after.orders.has(order_id)
}

// The invariants see to its other rows.
pub fn Change.deletes_the_activity_too(self) -> Bool {
  @after.orders.all_changes(@before.orders, (order_id, _, _) => {
    not @deletes(order_id) or @after.events.count_under(order_id) == 0
  })
}

pub fn Change.organizer_admits(self) -> Bool {
  @after.invitations.all_changes(@before.invitations, (key, _, _) => @is_by_organizer(key.0))
    and @after.members.all_changes(@before.members, (key, old_member, new_member) => {
      is_joining = key.1 == @user_id and old_member is none
      @is_by_organizer(key.0)
        or (is_joining and new_member is some(member) and @is_invited(key.0, member))
    })
}

// Not even an organizer can add someone else, or move them to another household.
pub fn Change.people_join_by_invitation(self) -> Bool {
  @after.members.all_changes(@before.members, (key, old_member, new_member) => {
    member = new_member else return true
    if old_member is some(was) { return member.household_id == was.household_id }

    key.1 == @user_id and (@starts(key.0) or @is_invited(key.0, member))
  })
}

// A rule can't see a link's code, only that the household has a link that's still good.
fn Change.is_invited(self, order_id: Str, member: Member) -> Bool {
  invitation = @before.invitations.get((order_id, member.household_id)) else return false
  @now < invitation.expires and not member.is_organizer
}

// Whoever starts an order, or takes an organizer's place away, is an organizer afterward.
pub fn Change.keeps_an_organizer(self) -> Bool {
  @all_orders(order_id => @ends_as_organizer(order_id))
    and @after.members.all_changes(@before.members, (key, old_member, _) => {
      old_member?.is_organizer != true or @deletes(key.0) or @ends_as_organizer(key.0)
    })
}

fn Change.ends_as_organizer(self, order_id: Str) -> Bool {
  @after.members.get((order_id, @user_id))?.is_organizer == true
}

pub fn Change.links_end_in_time(self) -> Bool {
  @after.invitations.all_changes(@before.invitations, (_, _, new_link) => {
    link = new_link else return true
    link.expires <= @now + 14 * 24h
  })
    and @after.members.all_changes(@before.members, (key, old_member, new_member) => {
      is_demoted = old_member?.is_organizer == true and new_member?.is_organizer == false
      not (new_member is none or is_demoted) or @after.invitations.count_under(key.0) == 0
    })
}

// An offer or a request can wait for months, and its author may have been removed meanwhile.
pub fn Change.authors_still_have_a_say(self) -> Bool {
  @all_rows(@before.trades, @after.trades, (order_id, _, new_trade) => {
    trade = new_trade else return true
    author = @before.members.get((order_id, trade.person_id))
    trade.status != :accepted or author?.household_id == trade.from
  })
    and @all_rows(@before.requests, @after.requests, (order_id, _, new_request) => {
      request = new_request else return true
      author = @before.members.get((order_id, request.person_id))
      request.status != :approved
        or author?.household_id == request.household_id
        or author?.is_organizer == true
    })
}

pub fn Change.links_name_their_maker(self) -> Bool {
  @after.invitations.all_changes(@before.invitations, (_, _, new_link) => {
    new_link is none or new_link?.maker_id == @user_id
  })
}

// Disabling an account leaves its places in orders, and whatever it has waiting there.
pub fn Change.disabled_have_no_say(self, accounts: Members) -> Bool {
  @all_rows(@before.trades, @after.trades, (_, _, new_trade) => {
    trade = new_trade else return true
    trade.status != :accepted or accounts.get(trade.person_id)?.disabled != true
  })
    and @all_rows(@before.requests, @after.requests, (_, _, new_request) => {
      request = new_request else return true
      request.status != :approved or accounts.get(request.person_id)?.disabled != true
    })
    and @after.members.all_changes(@before.members, (key, old_member, new_member) => {
      member = new_member else return true
      if old_member is not none or @starts(key.0) { return true }

      maker_id = @before.invitations.get((key.0, member.household_id))?.maker_id else return true
      accounts.get(maker_id)?.disabled != true
    })
}

// ## Packages

pub fn Change.organizer_keeps_list(self) -> Bool {
  @all_rows(@before.packages, @after.packages, (order_id, old_package, new_package) => {
    old_package?.label == new_package?.label or @is_by_organizer(order_id)
  })
}

// All that can happen to a taken package is that it's put back.
pub fn Change.takes_only_once(self) -> Bool {
  @all_rows(@before.packages, @after.packages, (_, old_package, new_package) => {
    old_package?.taken is none
      or (new_package?.taken is none and new_package?.label == old_package?.label)
  })
}

// This tests what's left afterward, so that packages which are taken together have to fit together.
// They share a take, so `all_new_values` reads the ledger once, and not for each package.
pub fn Change.takes_what_fits(self) -> Bool {
  @after.packages.all_new_values(@before.packages, charge_for, found => {
    (order_id, taken) = found else return true
    if taken.approver_id is some(approver_id) {
      return approver_id == @user_id and @is_by_organizer(order_id)
    }

    (ledger, sorter) = (ledger_of(@after, order_id), classes_of(@after, order_id).sorter())
    ledger.total_left(taken.household_id) >= 0
      and @after.packages.all_changes(@before.packages, (_, _, new_row) => {
        package = open(order_id, new_row) else return true
        package.taken != taken
          or ledger.balance(taken.household_id, sorter.class_of(package.label)).left() >= 0
      })
  })
}

fn charge_for(stored: Private<Package>) -> (Text, Take)? {
  package = try open(stored.owner, stored)
  (stored.owner, try package.taken)
}

pub fn Change.takes_for_own(self) -> Bool {
  @all_rows(@before.packages, @after.packages, (order_id, _, new_package) => {
    taken = new_package?.taken else return true
    @is_by_household(order_id, taken.household_id) or @is_by_organizer(order_id)
  })
}

// A take has to carry its true time, or the hour could be stretched.
pub fn Change.puts_back_in_time(self) -> Bool {
  @all_rows(@before.packages, @after.packages, (order_id, old_package, new_package) => {
    if new_package?.taken is some(new_take) { return new_take.at == @now }

    taken = old_package?.taken else return true
    is_in_time = @is_by_household(order_id, taken.household_id) and @now < taken.at + 1h
    is_in_time or @is_by_organizer(order_id)
  })
}

// A number is written on its package, so a second package mustn't get it.
pub fn Change.numbers_are_new(self) -> Bool {
  @all_orders(order_id => last_number(@before, order_id) <= last_number(@after, order_id))
    and @all_rows(@before.packages, @after.packages, (order_id, old_package, new_package) => {
      package = new_package else return true
      old_package is not none or package.number > last_number(@before, order_id)
    })
}

fn last_number(db: State, order_id: Str) -> Int {
  open(order_id, db.orders.get(order_id))?.last_number else 0
}

// A take names whoever recorded it, or if it was approved, whoever asked.
pub fn Change.takes_name_their_taker(self) -> Bool {
  @after.packages.all_changes(@before.packages, (key, _, new_row) => {
    taken = open(key.0, new_row)?.taken else return true
    if taken.approver_id is none { return taken.person_id == @user_id }

    @approves_request_for(key.0, key.1, taken)
  })
}

// ## Requests

fn Change.approves_request_for(self, order_id: Str, number: Int, taken: Take) -> Bool {
  claim result == any id: Text { @approves(order_id, id, number, taken) }

  @after.requests.keys_in(:under(order_id)).any(key => @approves(order_id, key.1, number, taken))
}

fn Change.approves(self, order_id: Str, id: Str, number: Int, taken: Take) -> Bool {
  request = open(order_id, @after.requests.get((order_id, id))) else return false
  request.status == :approved
    and request.item.number == number
    and is_for(request, taken)
    and open(order_id, @before.requests.get((order_id, id)))?.status == :waiting
}

fn is_for(request: Request, taken: Take) -> Bool {
  taken.household_id == request.household_id and taken.person_id == request.person_id
}

pub fn Change.asks_for_own(self) -> Bool {
  @all_rows(@before.requests, @after.requests, (order_id, old_request, new_request) => {
    request = new_request else return true
    is_theirs = @is_by_household(order_id, request.household_id) or @is_by_organizer(order_id)
    if old_request is none {
      return is_theirs and request.status == :waiting and request.person_id == @user_id
    }

    request.status != :withdrawn or is_theirs
  })
}

pub fn Change.requests_are_final(self) -> Bool {
  @all_rows(@before.requests, @after.requests, (order_id, old_request, new_request) => {
    asked = old_request else return true
    status = new_request?.status else return false
    settled_after = @before.events.count_under(order_id)
    asked.status == :waiting
      and status != :waiting
      and new_request == Request { ..asked, status, settled_after }
  })
}

// An approval takes the package there and then. A lapse needs a cause, or it would be a way to
// withdraw another household's request.
pub fn Change.requests_follow_their_package(self) -> Bool {
  @all_rows(@before.requests, @after.requests, (order_id, _, new_request) => {
    request = new_request else return true
    package = open(order_id, @after.packages.get((order_id, request.item.number)))
    match request.status {
      :approved => package?.taken is some(taken)
        and is_for(request, taken)
        and taken.approver_id == @user_id
        and package?.label == request.item.label
      :lapsed => package != open(order_id, @before.packages.get((order_id, request.item.number)))
      else => true
    }
  })
}

pub fn Change.organizer_answers(self) -> Bool {
  @all_rows(@before.requests, @after.requests, (order_id, _, new_request) => {
    is_answered = new_request?.status is some(:approved | :declined)
    not is_answered or @is_by_organizer(order_id)
  })
}

// ## Trades

// A trade begins as an offer from one household, and only someone else, in the other, accepts it.
pub fn Change.both_households_agree(self) -> Bool {
  @all_rows(@before.trades, @after.trades, (order_id, old_trade, new_trade) => {
    trade = new_trade else return true
    if old_trade is none {
      return trade.status == :offered
        and trade.person_id == @user_id
        and @is_by_household(order_id, trade.from)
    }

    trade.status != :accepted
      or (trade.person_id != @user_id and @is_by_household(order_id, trade.to))
  })
}

pub fn Change.only_its_sides_end_an_offer(self) -> Bool {
  @all_rows(@before.trades, @after.trades, (order_id, _, new_trade) => {
    trade = new_trade else return true
    match trade.status {
      :declined => @is_by_household(order_id, trade.to)
      :withdrawn => @is_by_household(order_id, trade.from)
      :offered | :accepted => true
    }
  })
}

pub fn Change.trades_are_final(self) -> Bool {
  @all_rows(@before.trades, @after.trades, (order_id, old_trade, new_trade) => {
    offer = old_trade else return true
    status = new_trade?.status else return false
    settled_after = @before.events.count_under(order_id)
    offer.status == :offered
      and status != :offered
      and new_trade == Trade { ..offer, status, settled_after }
  })
}

pub fn Change.trades_are_covered(self) -> Bool {
  @all_rows(@before.trades, @after.trades, (order_id, _, new_trade) => {
    trade = new_trade else return true
    if trade.status != :accepted { return true }

    ledger = ledger_of(@before, order_id)
    trade.gives.weight <= ledger.balance(trade.from, trade.gives.class).left()
      and trade.gets.weight <= ledger.balance(trade.to, trade.gets.class).left()
  })
}

// The rule above takes each trade by itself. This one tests what's left afterward, so that a pound
// can't be spent twice in one change.
pub fn Change.trades_leave_enough(self) -> Bool {
  @all_rows(@before.trades, @after.trades, (order_id, _, new_trade) => {
    trade = new_trade else return true
    if trade.status != :accepted { return true }

    ledger = ledger_of(@after, order_id)
    ledger.balance(trade.from, trade.gives.class).left() >= 0
      and ledger.balance(trade.to, trade.gets.class).left() >= 0
  })
}

// A side that gets as many pounds as it gives may already be over its total.
pub fn Change.trades_fit_the_total(self) -> Bool {
  @all_rows(@before.trades, @after.trades, (order_id, _, new_trade) => {
    trade = new_trade else return true
    if trade.status != :accepted or trade.gives.weight == trade.gets.weight { return true }

    payer = if trade.gives.weight > trade.gets.weight { trade.from } else { trade.to }
    ledger_of(@after, order_id).total_left(payer) >= 0
  })
}

// What a household is owed may be more than there is, if another has gone over its share.
pub fn Change.trades_are_in_the_freezer(self) -> Bool {
  @all_rows(@before.trades, @after.trades, (order_id, _, new_trade) => {
    trade = new_trade else return true
    if trade.status != :accepted { return true }

    ledger = ledger_of(@after, order_id)
    ledger.balance(trade.from, trade.gets.class).left() <= ledger.in_freezer(trade.gets.class)
      and ledger.balance(trade.to, trade.gives.class).left() <= ledger.in_freezer(trade.gives.class)
  })
}

// ## Classes

fn Change.changes_classes(self, order_id: Str) -> Bool {
  classes_of(@before, order_id) != classes_of(@after, order_id)
}

// Otherwise a package of that cut could count in either.
pub fn Change.classes_share_no_cut(self) -> Bool {
  @all_orders(order_id => {
    not @changes_classes(order_id) or classes_of(@after, order_id).are_apart()
  })
}

pub fn Change.classes_change_nothing_else(self) -> Bool {
  @all_orders(order_id => {
    if not @changes_classes(order_id) { return true }

    @after.packages.all_changes(@before.packages, (key, _, _) => key.0 != order_id)
      and @after.requests.all_changes(@before.requests, (key, _, _) => key.0 != order_id)
      and @after.trades.all_changes(@before.trades, (key, _, _) => key.0 != order_id)
  })
}

pub fn Change.classes_leave_something_owed(self) -> Bool {
  @all_orders(order_id => {
    @starts(order_id)
      or not @changes_classes(order_id)
      or leaves_something_owed(ledger_of(@before, order_id), ledger_of(@after, order_id))
  })
}

// A household may be owed less than nothing already, and then it mustn't be owed any less.
pub fn leaves_something_owed(before: Ledger, after: Ledger) -> Bool {
  after.households.all(household => after.classes.all(class => {
    after.balance(household.id, class).owed() >= min(before.balance(household.id, class).owed(), 0)
  }))
}

// An open offer becomes outdated when a change of classes moves a package in one of its own, and
// then stays so.
pub fn Change.moved_packages_outdate_offers(self) -> Bool {
  @all_orders(order_id => {
    was = open(order_id, @before.orders.get(order_id)) else return true
    order = open(order_id, @after.orders.get(order_id)) else return false
    if order.classes == was.classes and order.outdated_offers == was.outdated_offers { return true }

    reader = private_rows.read_as(order_id)
    outdates_offers(
      was,
      order,
      state.open_all(@after.packages, reader),
      state.open_all(@after.trades, reader),
    )
  })
}

pub fn outdates_offers(was: Order, order: Order, packages: [Package], trades: [Trade]) -> Bool {
  disturbed = was.classes.disturbed_by(order.classes, labels_of(packages))
  trades.all(trade => {
    is_outdated = was.outdated_offers.has(trade.id)
      or disturbed.has(trade.gives.class)
      or disturbed.has(trade.gets.class)
    trade.status != :offered or not is_outdated or order.outdated_offers.has(trade.id)
  })
}

pub fn Change.outdated_offers_are_not_accepted(self) -> Bool {
  @all_rows(@before.trades, @after.trades, (order_id, _, new_trade) => {
    trade = new_trade else return true
    trade.status != :accepted
      or open(order_id, @before.orders.get(order_id))?.outdated_offers.has(trade.id) == false
  })
}

// ## Activity

pub fn Change.is_in_activity(self) -> Bool {
  @all_orders(order_id => @adds_activity(order_id))
    and @after.members.all_changes(
      @before.members,
      (key, _, _) => @deletes(key.0) or @adds_activity(key.0),
    )
    and @all_rows(@before.packages, @after.packages, (order_id, _, _) => @adds_activity(order_id))
    and @all_rows(@before.requests, @after.requests, (order_id, _, _) => @adds_activity(order_id))
    and @all_rows(@before.trades, @after.trades, (order_id, _, _) => @adds_activity(order_id))
}

fn Change.adds_activity(self, order_id: Str) -> Bool {
  @after.events.count_under(order_id) > @before.events.count_under(order_id)
}

// A line can only be added, and only with its true author and time.
pub fn Change.activity_is_honest(self) -> Bool {
  @all_rows(@before.events, @after.events, (_, old_event, new_event) => {
    old_event is none and new_event?.actor_id == @user_id and new_event?.at == @now
  })
}

// Every change to an order's rows, apart from its links, adds a line. So this keeps strangers from
// making any.
pub fn Change.only_members_act(self) -> Bool {
  @all_rows(@before.events, @after.events, (order_id, _, _) => {
    @before.members.has((order_id, @user_id)) or @after.members.has((order_id, @user_id))
  })
}

// ## Finding what changed
// Deleting an order has rules of its own, so these two skip the rows that go with one.

inline fn Change.all_orders(self, rule: fn(Text) -> Bool) -> Bool {
  @after.orders.all_changes(
    @before.orders,
    (order_id, _, _) => @deletes(order_id) or rule(order_id),
  )
}

// Whether `rule` is true of each row that changed. It's given the order's id, and the row before
// and after, which is none if it wasn't there.
inline fn Change.all_rows<K: store.SavedKey, T: Copy + Owned + Equal>(
  self,
  before: OrderTable<K, T>,
  after: OrderTable<K, T>,
  rule: fn(Text, T?, T?) -> Bool,
) -> Bool {
  after.all_changes(before, (key, old_row, new_row) => {
    order_id = key.0
    if new_row is none and @deletes(order_id) { return true }

    is_under_its_order = new_row is none or new_row?.owner == order_id
    is_under_its_order and rule(order_id, open(order_id, old_row), open(order_id, new_row))
  })
}

pub fn open<T: Copy + Owned>(order_id: Str, stored: Private<T>?) -> T? {
  state.open(stored, private_rows.read_as(order_id))
}

fn classes_of(db: State, order_id: Str) -> Classes {
  open(order_id, db.orders.get(order_id))?.classes else Classes {}
}

pub fn ledger_of(db: State, order_id: Str) -> Ledger { db.ledger(private_rows.read_as(order_id)) }
