// Renaming a cut on all of its packages at once. This is a part of packages.stet, and shares its
// imports. The page calls it as `Server.packages.rename_cut`.
part of packages

import unicode
import ../share/cut_names { is_same_cut, quote_cut }
import ./integrity
import ./owing
import ./rules

// Corrects every package of a cut, apart from those that have been taken, which can't be changed.
export mutation rename_cut(
  user: User,
  edit db: State,
  edit tx: Tx,
  order_id: Text,
  cut: Cut,
  new_name: Text,
) {
  claim if succeeds and single_spaced(new_name) returns name {
    is_renamed(old db, db, order_id, cut, name)
  }

  claim identical(db.packages, old db.packages)
    or leaves_something_owed(old db, db.packages, order_id)
  claim changes_only_names(old db, db, order_id, cut)
  claim identical(db.orders, old db.orders) and identical(db.trades, old db.trades)
  claim if fails and integrity.is_valid(old db) { identical(db, old db) }

  viewer = access.organizer(db, user, order_id)
  new_cut = check_cut(single_spaced(new_name), field: "new_name")
  check_any_are_left(viewer.packages(db), cut)

  numbers = numbers_to_rename(db, viewer, cut, new_cut)
  first = numbers.first() else return
  old_name = viewer.package(db, first).label.cut
  renamed = set_cut_or_refuse(edit db, viewer, numbers, new_cut)
  requests.lapse(edit db, viewer, renamed)
  text =
    "renamed the cut {quote_cut(old_name)} to {quote_cut(new_cut)} on {beef.numbers_of(renamed)}"
  activity.record(edit db, edit tx, order_id, :packages, text)

  // The rest is for the prover. The rules that a request follows its package, and that the activity
  // is never rewritten, need the last two.
  prove changes_only_names(old db, db, order_id, cut)
  prove every item in renamed { has_changed(viewer, item.number, old db, db) }
  prove lapses_only_for_changes(viewer, old db, db)
  prove only_adds_true_lines(viewer, tx.user_id, tx.now, old db, db)
}

// Refuses if no package of the cut is still in the freezer, and says why not.
fn check_any_are_left(packages: [Package], cut: Str) {
  if packages.any(it => it.taken is none and is_same_cut(it.label.cut, cut)) { return }
  if packages.any(it => is_same_cut(it.label.cut, cut)) {
    fail calls.invalid(
      "Every package that's still called {cut} has been taken, and keeps its name."
    )
  }

  fail calls.invalid("No package is called {cut} any more. Someone may have just renamed it.")
}

fn numbers_to_rename(db: State, viewer: Viewer, cut: Cut, new_cut: Cut) -> List<Int> {
  claim every number in result { needs_renaming(db, viewer, number, cut, new_cut) }
  claim every number in result {
    viewer.open(db.packages.row((viewer.order_id(), number))) is some(it)
      and unicode.name_key(it.label.cut) == unicode.name_key(cut)
  }

  claim every number: Int {
    if needs_renaming(db, viewer, number, cut, new_cut) { result.has(number) }
  }

  keys = db.packages.keys_in(:under(viewer.order_id()))
  prove every number: Int {
    db.packages.row((viewer.order_id(), number)) is none or keys.has((viewer.order_id(), number))
  }

  keys.map(key => key.1).filter(number => needs_renaming(db, viewer, number, cut, new_cut))
}

fn needs_renaming(db: State, viewer: Viewer, number: Int, cut: Cut, new_cut: Cut) -> Bool {
  package = viewer.open(db.packages.get((viewer.order_id(), number))) else return false
  package.taken is none and package.label.cut != new_cut and is_same_cut(package.label.cut, cut)
}

// This is `set_cut`, unless that would lower a household to being owed less than nothing. It's
// tried on a copy, so that a refusal has changed nothing.
fn set_cut_or_refuse(edit db: State, viewer: Viewer, numbers: [Int], cut: Cut) -> List<Item> {
  claim if succeeds {
    has_set_cut(viewer, numbers, cut, old db, db)
      and leaves_something_owed(old db, db.packages, viewer.order_id())
      and every item in result { numbers.has(item.number) }
  }

  claim if fails { identical(db, old db) }

  var trial = copy db
  renamed = set_cut(edit trial, viewer, numbers, cut)
  owing.check_something_owed(viewer.order(db).classes, viewer.ledger(db), viewer.ledger(trial))
  db.packages = trial.packages
  renamed
}

// Returns the packages as they now are.
fn set_cut(edit db: State, viewer: Viewer, numbers: [Int], cut: Cut) -> List<Item> {
  claim has_set_cut(viewer, numbers, cut, old db, db)
  claim every item in result { numbers.has(item.number) }

  order_id = viewer.order_id()
  var renamed = List<Item>()
  for done, number in numbers {
    invariant has_set_cut(viewer, numbers[..done], cut, old db, db)
    invariant every item in renamed { numbers.has(item.number) }

    package = viewer.open(db.packages.get((order_id, number))) else panic("it has just been found")
    label = Label { ..package.label, cut }
    db.packages.put((order_id, number), Private(order_id, Package { ..package, label }))
    renamed.push(Item { number, label })
  }

  renamed
}

// ## What the claims and the proof steps mean
// None of this is run.

// Whether each package of the cut that was in the freezer now has the name.
spec fn is_renamed(before: State, after: State, order_id: Str, cut: Str, name: Str) -> Bool {
  every number: Int {
    if rules.open(order_id, before.packages.row((order_id, number))) is some(was)
        and was.taken is none
        and unicode.name_key(was.label.cut) == unicode.name_key(cut) {
      rules.open(order_id, after.packages.row((order_id, number))) is some(now)
        and now.label.cut == name
    }
  }
}

// Whether every package of every order is as it was, apart from the names of this order's cut.
spec fn changes_only_names(before: State, after: State, order_id: Str, cut: Str) -> Bool {
  every key: (Text, Int) {
    identical(after.packages.row(key), before.packages.row(key))
      or (key.0 == order_id
        and rules.open(order_id, before.packages.row(key)) is some(was)
        and rules.open(order_id, after.packages.row(key)) is some(now)
        and unicode.name_key(was.label.cut) == unicode.name_key(cut)
        and now.number == was.number
        and now.label.weight == was.label.weight
        and now.label.class == was.label.class
        and now.taken == was.taken)
  }
}

// Whether saving these packages would lower no household to being owed less than nothing.
spec fn leaves_something_owed(
  db: State,
  packages: OrderTable<Int, Package>,
  order_id: Str,
) -> Bool {
  opaque

  next = State { ..db, packages }
  if rules.ledger_of(db, order_id) returns before
      and rules.ledger_of(next, order_id) returns after {
    if rules.leaves_something_owed(before, after) returns is_kept { is_kept }
  }
}

// Whether just these packages have changed, and only by getting this name.
spec fn has_set_cut(viewer: Viewer, numbers: [Int], cut: Cut, before: State, after: State) -> Bool {
  viewer.changed_only(before.packages, after.packages, (number, old_package, new_package) => {
    numbers.has(number)
      and old_package is some(was)
      and new_package == Package { ..was, label: Label { ..was.label, cut } }
  })
    and every number in numbers {
      viewer.open(after.packages.row((viewer.order_id(), number))) is some(it)
        and it.label.cut == cut
    }
}

spec fn has_changed(viewer: Viewer, number: Int, before: State, after: State) -> Bool {
  viewer.open(after.packages.row((viewer.order_id(), number)))
    != viewer.open(before.packages.row((viewer.order_id(), number)))
}

// Whether each request that's different has lapsed, and is for a package that has changed.
spec fn lapses_only_for_changes(viewer: Viewer, before: State, after: State) -> Bool {
  viewer.changed_only(before.requests, after.requests, (_, _, new_request) => {
    new_request is some(request)
      and request.status == :lapsed
      and has_changed(viewer, request.item.number, before, after)
  })
}

// Whether the activity has only gained lines, and each has this author and time.
spec fn only_adds_true_lines(
  viewer: Viewer,
  user_id: Str,
  now: Moment,
  before: State,
  after: State,
) -> Bool {
  viewer.changed_only(before.events, after.events, (_, old_event, new_event) => {
    old_event is none and new_event?.actor_id == user_id and new_event?.at == now
  })
}
