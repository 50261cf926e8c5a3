// The list of packages, which the organizer keeps.
import calls { Edit }
import unicode
import server/backend { Tx, User }
import server/private_rows { Private }
import ../share/beef { Item, Label, StandardClass, max_selection }
import ../share/class_list { Classes }
import ../share/cut_names {
  Cut, check_cut, is_same_cut, quote_cut, single_spaced, single_spaced_if_edited,
}
import ../share/weights { lb }
import ./access { Viewer }
import ./activity
import ./integrity
import ./own_classes
import ./records { Package }
import ./requests
import ./rules
import ./state { OrderTable, State }

// A steer is about 300 packages, and each screen reads them all.
const max_packages = 2_000

pub type Selection = List<Item>
  where 1 <= it.size <= max_selection, "Choose from 1 to 100 packages."

// The packages that are still in the freezer.
export query list(user: User, db: State, order_id: Text) -> List<Item> {
  everything = access.member(db, user, order_id).packages(db)
  everything.filter(package => package.taken is none).map(package => package.item())
}

// Adds a package for each weight that's listed, and returns them with their new numbers.
export mutation add(
  user: User,
  edit db: State,
  edit tx: Tx,
  order_id: Text,
  cut: Text,
  class: StandardClass,
  weight_list: Text,
) -> List<Item> {
  viewer = access.organizer(db, user, order_id)
  name = check_cut(single_spaced(cut), field: "cut")
  var order = viewer.order(db)
  listed = weights.read_list(weight_list) catch problem {
    fail calls.invalid(problem.message(), field: "weight_list")
  }

  if db.packages.count_under(order_id) + listed.size > max_packages {
    fail calls.invalid("An order can have up to {max_packages.with_commas()} packages.")
  }

  var added = List<Item>()
  spec last_used = order.last_number
  for weight in listed {
    invariant last_used <= order.last_number
    invariant viewer.changed_only(old db.packages, db.packages, (number, before, after) => {
      before is none
        and after?.number == number
        and after?.taken is none
        and last_used < number <= order.last_number
    })

    order.last_number += 1
    package = Package { number: order.last_number, label: Label { cut: name, class, weight } }
    db.packages.insert((order_id, package.number), Private(order_id, package))
    added.push(package.item())
  }

  db.orders.put(order_id, Private(order_id, order))
  activity.record(edit db, edit tx, order_id, :packages, "listed {beef.itemize(added)}")
  added
}

export mutation relabel(
  user: User,
  edit db: State,
  edit tx: Tx,
  order_id: Text,
  number: Int,
  change: Edit<Label>,
) -> Label {
  viewer = access.organizer(db, user, order_id)
  package = in_freezer(db, viewer, number)
  typed = change.over(package.label)
  label = Label {
    ..typed,
    cut: check_cut(single_spaced_if_edited(typed.cut, [package.label.cut]), field: "cut"),
  }

  if label == package.label { return label }

  db.packages.put((order_id, number), Private(order_id, Package { number, label }))
  requests.lapse(edit db, viewer, [Item { number, label }])
  classes = viewer.order(db).classes
  text = "changed #{number} from {spell_out(classes, package.label)} to {spell_out(classes, label)}"
  activity.record(edit db, edit tx, order_id, :packages, text)
  label
}

fn spell_out(classes: Classes, label: Label) -> Text {
  class = classes.sorter().class_of(label)
  listing = if class is :own(_) { ", listed as {label.class.noun}" } else { "" }
  "{label.cut} ({lb(label.weight)} of {classes.noun(class)}{listing})"
}

// Corrects every package of a cut, apart from those that have been taken, which can't be changed.
export mutation rename_cut(
  user: User,
  edit db: State,
  edit tx: Tx,
  order_id: Text,
  cut: Cut,
  new_name: Text,
) {
  claim if succeeds and single_spaced(new_name) returns name {
    is_renamed(old db, db, order_id, cut, name)
  }

  claim identical(db.packages, old db.packages) or is_fair(old db, db.packages, order_id)
  claim changes_only_names(old db, db, order_id, cut)
  claim identical(db.orders, old db.orders) and identical(db.trades, old db.trades)
  claim if fails and integrity.is_valid(old db) { identical(db, old db) }

  viewer = access.organizer(db, user, order_id)
  new_cut = check_cut(single_spaced(new_name), field: "new_name")
  check_in_freezer(viewer.packages(db), cut)

  numbers = numbers_to_rename(db, viewer, cut, new_cut)
  first = numbers.first() else return
  old_name = viewer.package(db, first).label.cut
  renamed = set_cut_if_fair(edit db, viewer, numbers, new_cut)
  prove changes_only_names(old db, db, order_id, cut)

  // A request may lapse only if its package has changed.
  prove every item in renamed {
    viewer.open(db.packages.row((order_id, item.number)))
      != viewer.open((old db.packages).row((order_id, item.number)))
  }

  requests.lapse(edit db, viewer, renamed)
  text =
    "renamed the cut {quote_cut(old_name)} to {quote_cut(new_cut)} on {beef.numbers_of(renamed)}"
  activity.record(edit db, edit tx, order_id, :packages, text)

  // The rules that a request follows its package, and that the activity is never rewritten, need
  // these spelled out.
  prove viewer.changed_only(old db.requests, db.requests, (_, _, after) => {
    after is some(request)
      and request.status == :lapsed
      and viewer.open(db.packages.row((order_id, request.item.number)))
        != viewer.open((old db.packages).row((order_id, request.item.number)))
  })

  prove viewer.changed_only(old db.events, db.events, (_, before, after) => {
    before is none and after?.actor_id == tx.user_id and after?.at == tx.now
  })
}

fn numbers_to_rename(db: State, viewer: Viewer, cut: Cut, new_cut: Cut) -> List<Int> {
  claim every number in result { needs_renaming(db, viewer, number, cut, new_cut) }
  claim every number in result {
    viewer.open(db.packages.row((viewer.order_id(), number))) is some(it)
      and unicode.name_key(it.label.cut) == unicode.name_key(cut)
  }

  claim every number: Int {
    if needs_renaming(db, viewer, number, cut, new_cut) { result.has(number) }
  }

  keys = db.packages.keys_in(:under(viewer.order_id()))
  prove every number: Int {
    db.packages.row((viewer.order_id(), number)) is none or keys.has((viewer.order_id(), number))
  }

  keys.map(key => key.1).filter(number => needs_renaming(db, viewer, number, cut, new_cut))
}

fn needs_renaming(db: State, viewer: Viewer, number: Int, cut: Cut, new_cut: Cut) -> Bool {
  package = viewer.open(db.packages.get((viewer.order_id(), number))) else return false
  package.taken is none and package.label.cut != new_cut and is_same_cut(package.label.cut, cut)
}

// It's tried on a copy, so that a refusal has changed nothing.
fn set_cut_if_fair(edit db: State, viewer: Viewer, numbers: [Int], cut: Cut) -> List<Item> {
  claim if succeeds {
    has_set_cut(viewer, numbers, cut, old db, db)
      and is_fair(old db, db.packages, viewer.order_id())
      and every item in result { numbers.has(item.number) }
  }

  claim if fails { identical(db, old db) }

  var trial = copy db
  renamed = set_cut(edit trial, viewer, numbers, cut)
  own_classes.check_owed(viewer.order(db).classes, viewer.ledger(db), viewer.ledger(trial))
  db.packages = trial.packages
  renamed
}

// Whether saving these packages would lower no household to being owed less than nothing.
spec fn is_fair(db: State, packages: OrderTable<Int, Package>, order_id: Str) -> Bool {
  opaque

  next = State { ..db, packages }
  if rules.ledger_of(db, order_id) returns before
      and rules.ledger_of(next, order_id) returns after {
    if rules.leaves_something_owed(before, after) returns is_kept { is_kept }
  }
}

// Returns the packages as they now are.
fn set_cut(edit db: State, viewer: Viewer, numbers: [Int], cut: Cut) -> List<Item> {
  claim has_set_cut(viewer, numbers, cut, old db, db)
  claim every item in result { numbers.has(item.number) }

  order_id = viewer.order_id()
  var renamed = List<Item>()
  for done, number in numbers {
    invariant has_set_cut(viewer, numbers[..done], cut, old db, db)
    invariant every item in renamed { numbers.has(item.number) }

    package = viewer.open(db.packages.get((order_id, number))) else panic("it has just been found")
    label = Label { ..package.label, cut }
    db.packages.put((order_id, number), Private(order_id, Package { ..package, label }))
    renamed.push(Item { number, label })
  }

  renamed
}

spec fn has_set_cut(viewer: Viewer, numbers: [Int], cut: Cut, before: State, after: State) -> Bool {
  viewer.changed_only(before.packages, after.packages, (number, old_package, new_package) => {
    numbers.has(number)
      and old_package is some(was)
      and new_package == Package { ..was, label: Label { ..was.label, cut } }
  })
    and every number in numbers {
      viewer.open(after.packages.row((viewer.order_id(), number))) is some(it)
        and it.label.cut == cut
    }
}

// Whether each package of the cut that was in the freezer now has the name.
spec fn is_renamed(before: State, after: State, order_id: Str, cut: Str, name: Str) -> Bool {
  every number: Int {
    if rules.open(order_id, before.packages.row((order_id, number))) is some(was)
        and was.taken is none
        and unicode.name_key(was.label.cut) == unicode.name_key(cut) {
      rules.open(order_id, after.packages.row((order_id, number))) is some(now)
        and now.label.cut == name
    }
  }
}

// Whether every package of every order is as it was, apart from the names of this order's cut.
spec fn changes_only_names(before: State, after: State, order_id: Str, cut: Str) -> Bool {
  every key: (Text, Int) {
    identical(after.packages.row(key), before.packages.row(key))
      or (key.0 == order_id
        and rules.open(order_id, before.packages.row(key)) is some(was)
        and rules.open(order_id, after.packages.row(key)) is some(now)
        and unicode.name_key(was.label.cut) == unicode.name_key(cut)
        and now.number == was.number
        and now.label.weight == was.label.weight
        and now.label.class == was.label.class
        and now.taken == was.taken)
  }
}

fn check_in_freezer(packages: [Package], cut: Str) {
  if packages.any(it => it.taken is none and is_same_cut(it.label.cut, cut)) { return }
  if packages.any(it => is_same_cut(it.label.cut, cut)) {
    fail calls.invalid(
      "Every package that's still called {cut} has been taken, and keeps its name."
    )
  }

  fail calls.invalid("No package is called {cut} any more. Someone may have just renamed it.")
}

export mutation remove(user: User, edit db: State, edit tx: Tx, order_id: Text, items: Selection) {
  viewer = access.organizer(db, user, order_id)
  for done, item in items {
    invariant every earlier in items[..done] {
      viewer.open((old db.packages).row((order_id, earlier.number))) is not none
        and db.packages.row((order_id, earlier.number)) is none
    }

    invariant viewer.changed_only(old db.packages, db.packages, (_, before, after) => {
      before?.taken is none and after is none
    })

    _ = as_seen(db, viewer, item)
    db.packages.remove((order_id, item.number))
  }

  requests.lapse(edit db, viewer, items)
  activity.record(edit db, edit tx, order_id, :packages, "removed {beef.itemize(items)}")
}

// Returns the package that someone chose, unless its label has changed since their screen showed
// it.
pub fn as_seen(db: State, viewer: Viewer, item: Item) -> Package {
  package = in_freezer(db, viewer, item.number)
  if package.label != item.label {
    label = spell_out(viewer.order(db).classes, package.label)
    fail calls.invalid("#{item.number} has just been changed to {label}. Check it, and try again.")
  }

  package
}

fn in_freezer(db: State, viewer: Viewer, number: Int) -> Package {
  package = viewer.package(db, number)
  if package.taken is some(taken) {
    household = viewer.order(db).name_of(taken.household_id)
    fail calls.invalid("{package.item().title()} has already been taken by {household}.")
  }

  package
}
