// What the server saves, and the rules that it follows. Rows are held in memory, and each change is
// synced to a log on disk before the reply is sent.
import server/members
import server/private_rows { Private, Reader }
import server/saved_state
import server/store
import ./allowance { Spent }
import ./integrity
import ./ledger { Ledger }
import ./records { Event, HouseholdId, Invitation, Member, Order, Package, Request, Trade }
import ./roles { Role }
import ./rules { Change }

// A form shows the message that follows each `where`.
pub type UserName = Text
  where not it.is_blank() and it.char_count() <= 100, "Enter a name of up to 100 characters."

// A row that's private belongs to its order, and access.stet opens it only for that order's
// members.
pub type State {
  // By user id. Show these to others, and not email addresses.
  pub names: store.Table<Text, UserName> = store.Table(),
  pub orders: store.Table<Text, Private<Order>> = store.Table(),

  // By order and user id.
  pub members: store.Table<(Text, Text), Member, store.InMemory, MemberIndexes> = store.Table(),

  // By order and household.
  pub invitations: store.Table<(Text, HouseholdId), Invitation, store.InMemory, InvitationIndexes> =
    store.Table(),

  // The key of each of these is the order's id, and then the row's own.
  pub packages: OrderTable<Int, Package> = store.Table(),
  pub requests: OrderTable<Text, Request> = store.Table(),
  pub trades: OrderTable<Text, Trade> = store.Table(),
  pub events: OrderTable<Text, Event> = store.Table(),

  // By user id. A restart forgets it.
  pub spent: store.Table<Text, Spent, store.Unsaved> = store.Table(),
}

pub type OrderTable<K: store.SavedKey, T: Copy + Owned> = store.Table<(Text, K), Private<T>>

pub data MemberIndexes { user: store.Index<Text> }

pub MemberIndexes is store.Indexes<(Text, Text), Member> {
  fn add_keys(edit self, key: (Text, Text), _member: Member) { @user.add(key.1) }
}

pub data InvitationIndexes { code_hash: store.Index<[u8; 32]> }

pub InvitationIndexes is store.Indexes<(Text, HouseholdId), Invitation> {
  fn add_keys(edit self, _key: (Text, HouseholdId), invitation: Invitation) {
    @code_hash.add_unique(invitation.code_hash)
  }
}

pub State is store.Tables

// Returns none if there's no such row, or if it belongs to another order than the reader's.
pub fn open<T: Copy + Owned>(stored: Private<T>?, reader: Reader) -> T? {
  row = try stored
  copy (try row.read(reader))
}

// All of the rows that the reader's order has in a table.
pub fn open_all<K: store.SavedKey, T: Copy + Owned>(
  table: OrderTable<K, T>,
  reader: Reader,
) -> List<T> {
  claim every row in result {
    any key: (Text, K) {
      key.0 == reader.owner and identical(open(table.row(key), reader), some(row))
    }
  }

  claim every key: (Text, K) {
    if key.0 == reader.owner and open(table.row(key), reader) is some(row) {
      any listed in result { identical(listed, row) }
    }
  }

  table.all().under(reader.owner).values().filter_map(stored => open(stored, reader))
}

pub fn State.ledger(self, reader: Reader) -> Ledger {
  order =
    open(@orders.get(reader.owner), reader) else panic("an order lasts as long as its rows do")
  Ledger(order, open_all(@packages, reader), open_all(@trades, reader))
}

pub const database = saved_state.Database<State>.new()

// Users sign in with an email address that they've shown is theirs. Their session is in a cookie.
pub const store_options: saved_state.Options = saved_state.Options {
  members: members.Options {
    token_transport: :cookie,
    names: :confirmed_emails,
    // So that an admin who leaves can be removed by another.
    top_role: Role.admin.rank(),
  },
}

pub State is saved_state.Stored {
  keeps_members = true
  keeps_jobs = true
  staff_role = Role.staff.rank()  // The lowest rank for an export that takes `Staff`.

  fn add_to_change(before: State, edit after: State, edit tx: saved_state.Tx) {
    changes = allowance.cost(before, after)
    allowance.spend(edit after.spent, tx.user_id, tx.now, changes)
  }

  // This runs after every change, and nothing is saved if a rule is broken. Each `proved require`
  // also shows that no mutation can break its rule. rules.stet says what each one tests.
  fn rules(before: State, after: State, edit tx: saved_state.Tx) {
    // A new table won't compile until it's listed here, as a reminder to give it a rule.
    State {
      names,
      orders: _,
      members: _,
      invitations: _,
      packages: _,
      requests: _,
      trades: _,
      events: _,
      spent: _,
    } = after

    change = Change { before, after, user_id: tx.user_id, now: tx.now }

    only_own_name = names.all_changes(before.names, (member_id, _, _) => member_id == tx.user_id)
    tx.guard_rule(
      "only staff can set someone else's name",
      only_own_name or tx.role >= Role.staff.rank(),
    )

    kept_order = tx.keeps_rule("only an organizer runs an order", change.organizer_runs_order())
    proved require kept_order

    kept_alone = tx.keeps_rule("only its last member deletes an order", change.deletes_only_alone())
    proved require kept_alone

    kept_gone = tx.keeps_rule("a deleted order leaves nothing", change.deletes_the_activity_too())
    proved require kept_gone

    kept_members = tx.keeps_rule("only an organizer decides who is in", change.organizer_admits())
    proved require kept_members

    kept_invited =
      tx.keeps_rule("people join only by invitation", change.people_join_by_invitation())
    proved require kept_invited

    kept_organizer = tx.keeps_rule("an order keeps an organizer", change.keeps_an_organizer())
    proved require kept_organizer

    kept_links =
      tx.keeps_rule("links expire, and end with anyone's place", change.links_end_in_time())
    proved require kept_links

    kept_maker = tx.keeps_rule("a link names its maker", change.links_name_their_maker())
    proved require kept_maker

    kept_list = tx.keeps_rule("only an organizer lists packages", change.organizer_keeps_list())
    proved require kept_list

    kept_numbers = tx.keeps_rule("a number is never used again", change.numbers_are_new())
    proved require kept_numbers

    kept_once = tx.keeps_rule("a package is taken only once", change.takes_only_once())
    proved require kept_once

    kept_fit = tx.keeps_rule("a take fits, or an organizer approves", change.takes_what_fits())
    proved require kept_fit

    kept_own = tx.keeps_rule("a member takes only for their household", change.takes_for_own())
    proved require kept_own

    kept_hour = tx.keeps_rule("a household puts back within an hour", change.puts_back_in_time())
    proved require kept_hour

    kept_taker = tx.keeps_rule("a take names its taker", change.takes_name_their_taker())
    proved require kept_taker

    kept_answer = tx.keeps_rule("only an organizer answers a request", change.organizer_answers())
    proved require kept_answer

    kept_asker = tx.keeps_rule("a member asks only for their household", change.asks_for_own())
    proved require kept_asker

    kept_settled = tx.keeps_rule("a request and its answer are final", change.requests_are_final())
    proved require kept_settled

    kept_outcome =
      tx.keeps_rule("a request follows its package", change.requests_follow_their_package())
    proved require kept_outcome

    kept_agreed = tx.keeps_rule("a trade needs both households", change.both_households_agree())
    proved require kept_agreed

    kept_say =
      tx.keeps_rule("a person's say ends with their place", change.authors_still_have_a_say())
    proved require kept_say

    has_no_say = change.disabled_have_no_say(tx.members)
    kept_disabled = tx.keeps_rule("a disabled account has no say", has_no_say)
    proved require kept_disabled

    kept_sides =
      tx.keeps_rule("only its own sides end an offer", change.only_its_sides_end_an_offer())
    proved require kept_sides

    kept_final = tx.keeps_rule("a trade's terms and answer are final", change.trades_are_final())
    proved require kept_final

    kept_covered = tx.keeps_rule("nobody trades what they haven't got", change.trades_are_covered())
    proved require kept_covered

    kept_enough =
      tx.keeps_rule("no trade leaves a giver over their share", change.trades_leave_enough())
    proved require kept_enough

    kept_total = tx.keeps_rule("what a trade costs fits the total", change.trades_fit_the_total())
    proved require kept_total

    kept_stock =
      tx.keeps_rule("no trade is for beef that's gone", change.trades_are_in_the_freezer())
    proved require kept_stock

    kept_apart = tx.keeps_rule("no two classes name one cut", change.classes_share_no_cut())
    proved require kept_apart

    kept_rows = tx.keeps_rule(
      "a change of classes alters no take or trade",
      change.classes_change_nothing_else(),
    )
    proved require kept_rows

    kept_owed = tx.keeps_rule(
      "no change of classes leaves less than nothing owed",
      change.classes_leave_something_owed(),
    )
    proved require kept_owed

    kept_outdated = tx.keeps_rule(
      "an offer is outdated once its packages move",
      change.moved_packages_outdate_offers(),
    )
    proved require kept_outdated

    kept_current = tx.keeps_rule(
      "an outdated offer is never accepted",
      change.outdated_offers_are_not_accepted(),
    )
    proved require kept_current

    kept_record = tx.keeps_rule("every change is in the activity", change.is_in_activity())
    proved require kept_record

    kept_activity = tx.keeps_rule("the activity is never rewritten", change.activity_is_honest())
    proved require kept_activity

    kept_inside = tx.keeps_rule("only its members act in an order", change.only_members_act())
    proved require kept_inside

    // No mutation relies on the guards below to keep the rows valid.
    if not tx.skips_proof {
      proved require if integrity.is_valid(before) { integrity.has_valid_members(after) }
      proved require if integrity.is_valid(before) { integrity.has_valid_links(after) }
      proved require if integrity.is_valid(before) { integrity.has_valid_packages(after) }
      proved require if integrity.is_valid(before) { integrity.has_valid_requests(after) }
      proved require if integrity.is_valid(before) { integrity.has_valid_trades(after) }
      proved require if integrity.has_organizers(before) { integrity.has_organizers(after) }
    }
  }

  // These run after every change too, and on all the rows that another release has saved.
  fn invariants(before: State, after: State, edit checks: saved_state.Checks) {
    checks.guard_rule(
      "members and links belong to their order",
      integrity.people_belong(before, after),
    )
    checks.guard_rule(
      "every order has an organizer",
      integrity.new_orders_have_organizers(before, after),
    )
    checks.guard_rule("packages belong to their order", integrity.packages_belong(before, after))
    checks.guard_rule("requests belong to their order", integrity.requests_belong(before, after))
    checks.guard_rule("trades belong to their order", integrity.trades_belong(before, after))
    checks.guard_rule(
      "an order keeps what its rows refer to",
      integrity.orders_keep_their_rows(before, after),
    )
  }
}
