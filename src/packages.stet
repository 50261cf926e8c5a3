// The list of packages, which the organizer keeps.
part renaming

import calls { Edit }
import server/backend { Tx, User }
import server/private_rows { Private }
import ../share/beef { Item, Label, StandardClass, max_selection }
import ../share/class_list { Classes }
import ../share/cut_names { Cut, check_cut, single_spaced, single_spaced_if_edited }
import ../share/weights { lb }
import ./access { Viewer }
import ./activity
import ./records { Package }
import ./requests
import ./state { OrderTable, State }

// A steer is about 300 packages, and each screen reads them all.
const max_packages = 2_000

pub type Selection = List<Item>
  where 1 <= it.size <= max_selection, "Choose from 1 to 100 packages."

// The packages that are still in the freezer.
export query list(user: User, db: State, order_id: Text) -> List<Item> {
  everything = access.member(db, user, order_id).packages(db)
  everything.filter(package => package.taken is none).map(package => package.item())
}

// Adds a package for each weight that's listed, and returns them with their new numbers.
export mutation add(
  user: User,
  edit db: State,
  edit tx: Tx,
  order_id: Text,
  cut: Text,
  class: StandardClass,
  weight_list: Text,
) -> List<Item> {
  viewer = access.organizer(db, user, order_id)
  name = check_cut(single_spaced(cut), field: "cut")
  var order = viewer.order(db)
  listed = weights.read_list(weight_list) catch problem {
    fail calls.invalid(problem.message(), field: "weight_list")
  }

  if db.packages.count_under(order_id) + listed.size > max_packages {
    fail calls.invalid("An order can have up to {max_packages.with_commas()} packages.")
  }

  var added = List<Item>()
  spec last_used = order.last_number
  for weight in listed {
    invariant last_used <= order.last_number
    invariant viewer.changed_only(old db.packages, db.packages, (number, before, after) => {
      before is none
        and after?.number == number
        and after?.taken is none
        and last_used < number <= order.last_number
    })

    order.last_number += 1
    package = Package { number: order.last_number, label: Label { cut: name, class, weight } }
    db.packages.insert((order_id, package.number), Private(order_id, package))
    added.push(package.item())
  }

  db.orders.put(order_id, Private(order_id, order))
  activity.record(edit db, edit tx, order_id, :packages, "listed {beef.itemize(added)}")
  added
}

export mutation relabel(
  user: User,
  edit db: State,
  edit tx: Tx,
  order_id: Text,
  number: Int,
  change: Edit<Label>,
) -> Label {
  viewer = access.organizer(db, user, order_id)
  package = untaken_package(db, viewer, number)
  typed = change.over(package.label)
  label = Label {
    ..typed,
    cut: check_cut(single_spaced_if_edited(typed.cut, [package.label.cut]), field: "cut"),
  }

  if label == package.label { return label }

  db.packages.put((order_id, number), Private(order_id, Package { number, label }))
  requests.lapse(edit db, viewer, [Item { number, label }])
  classes = viewer.order(db).classes
  text = "changed #{number} from {spell_out(classes, package.label)} to {spell_out(classes, label)}"
  activity.record(edit db, edit tx, order_id, :packages, text)
  label
}

fn spell_out(classes: Classes, label: Label) -> Text {
  class = classes.sorter().class_of(label)
  listing = if class is :own(_) { ", listed as {label.class.noun}" } else { "" }
  "{label.cut} ({lb(label.weight)} of {classes.noun(class)}{listing})"
}

export mutation remove(user: User, edit db: State, edit tx: Tx, order_id: Text, items: Selection) {
  viewer = access.organizer(db, user, order_id)
  for done, item in items {
    invariant every earlier in items[..done] {
      viewer.open((old db.packages).row((order_id, earlier.number))) is not none
        and db.packages.row((order_id, earlier.number)) is none
    }

    invariant viewer.changed_only(old db.packages, db.packages, (_, before, after) => {
      before?.taken is none and after is none
    })

    _ = as_seen(db, viewer, item)
    db.packages.remove((order_id, item.number))
  }

  requests.lapse(edit db, viewer, items)
  activity.record(edit db, edit tx, order_id, :packages, "removed {beef.itemize(items)}")
}

// Returns the package that someone chose, unless its label has changed since their screen showed
// it.
pub fn as_seen(db: State, viewer: Viewer, item: Item) -> Package {
  package = untaken_package(db, viewer, item.number)
  if package.label != item.label {
    label = spell_out(viewer.order(db).classes, package.label)
    fail calls.invalid("#{item.number} has just been changed to {label}. Check it, and try again.")
  }

  package
}

fn untaken_package(db: State, viewer: Viewer, number: Int) -> Package {
  package = viewer.package(db, number)
  if package.taken is some(taken) {
    household = viewer.order(db).name_of(taken.household_id)
    fail calls.invalid("{package.item().title()} has already been taken by {household}.")
  }

  package
}
