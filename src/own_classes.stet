// The classes that an order adds for the cuts that it prizes. A change is saved in the order's own
// row, and touches no package, since the ledger works out what each one counts in.
import calls { Seen }
import unicode
import server/backend { Tx, User }
import server/private_rows { Private }
import ../share/beef { Class, ClassId, StandardClass }
import ../share/class_list {
  Classes, Color, Cuts, FormerClass, OwnClass, OwnClasses, OwnName, max_cuts, max_own,
}
import ../share/cut_names { Cut, cut_key, quote_cuts, single_spaced_if_edited }
import ../share/weights { Pounds }
import ./access
import ./activity
import ./integrity
import ./ledger { Ledger }
import ./owing
import ./records { HouseholdId, Order, Package, Trade, labels_of }
import ./rules
import ./state { State }

// A class as the organizer typed it.
pub data Definition { name: Text, cuts: List<Text> }

// `was` is the class as their screen showed it.
pub type ClassChange =
  | add(Definition)
  | update(was: OwnClass, now: Definition)
  | remove(was: OwnClass)

// What each household would have left in one class. That's one of the six, or else the one that's
// being changed, since no cut can come from another of the order's own.
pub data Figures { class: StandardClass?, left: List<Left> }
pub data Left { key household_id: HouseholdId, weight: Pounds }

// Gives the classes whose figures would change, or refuses as saving would.
export query preview(user: User, db: State, order_id: Text, change: ClassChange) -> List<Figures> {
  viewer = access.organizer(db, user, order_id)
  plan(viewer.order(db), viewer.packages(db), viewer.trades(db), change).figures
}

export mutation save(
  user: User,
  edit db: State,
  edit tx: Tx,
  order_id: Text,
  change: ClassChange,
  seen: Seen<List<Figures>>,
) {
  viewer = access.organizer(db, user, order_id)
  was = viewer.order(db)
  Plan { order, figures, news } = plan(was, viewer.packages(db), viewer.trades(db), change)
  seen.check_unchanged(figures, "The figures have changed. Check the new ones, and save again.")
  if order.classes == was.classes { return }

  spec saved = order
  db.orders.put(order_id, Private(order_id, order))
  prove identical(rules.open(order_id, db.orders.row(order_id)), some(saved))
  prove identical(rules.open(order_id, (old db).orders.row(order_id)), some(was))
  prove if integrity.has_valid_trades(old db) { integrity.has_valid_trades(db) } by {
    integrity.untraded_classes_can_go(old db, db, order_id, viewer.trades(old db))
  }

  prove if viewer.ledger(old db) returns before and viewer.ledger(db) returns after {
    if rules.leaves_something_owed(before, after) returns is_kept { is_kept }
  }

  activity.record(edit db, edit tx, order_id, :classes, news)
}

// The order as a change would leave it. `news` is its line in the activity.
data Plan { order: Order, figures: List<Figures>, news: Text }

fn plan(order: Order, packages: [Package], trades: List<Trade>, change: ClassChange) -> Plan {
  claim if succeeds {
    identical(result.order.households, order.households)
      and result.order.last_number == order.last_number
      and result.order.classes.are_apart()
      and integrity.keeps_traded_classes(order.classes, result.order.classes, trades)
      and rules.leaves_something_owed(
        Ledger(order, packages, trades),
        Ledger(result.order, packages, trades),
      )
      and rules.outdates_offers(order, result.order, packages, trades)
  }

  (classes, news) = apply(order.classes, change, trades)
  if not classes.are_apart() { panic("a cut that another class names has been refused") }

  disturbed = order.classes.disturbed_by(classes, labels_of(packages))
  next = Order { ..order, classes, outdated_offers: outdated_offers(order, disturbed, trades) }
  (before, after) = (Ledger(order, packages, trades), Ledger(next, packages, trades))
  owing.check_something_owed(classes, before, after)
  Plan { order: next, figures: changed_figures(before, after), news }
}

fn outdated_offers(order: Order, disturbed: Set<Class>, trades: [Trade]) -> List<Text> {
  claim every trade in trades {
    if trade.status == :offered and is_outdated(trade, order, disturbed) { result.has(trade.id) }
  }

  trades
    .filter(trade => trade.status == :offered and is_outdated(trade, order, disturbed))
    .map(trade => trade.id)
}

fn is_outdated(trade: Trade, order: Order, disturbed: Set<Class>) -> Bool {
  order.outdated_offers.has(trade.id)
    or disturbed.has(trade.gives.class)
    or disturbed.has(trade.gets.class)
}

fn changed_figures(before: Ledger, after: Ledger) -> List<Figures> {
  // The longer list has the class that's being added or removed.
  classes = if before.classes.size > after.classes.size { before.classes } else { after.classes }
  classes
    .filter(
      class => after.households.any(
        it => after.balance(it.id, class) != before.balance(it.id, class)
      )
    )
    .map(class => Figures {
      class: class.standard(),
      left: after.households.map(it => Left {
        household_id: it.id,
        weight: after.balance(it.id, class).left(),
      }),
    })
}

// ## The list of classes

// Returns the classes as the change leaves them, and its line in the activity.
fn apply(classes: Classes, change: ClassChange, trades: [Trade]) -> (Classes, Text) {
  claim if succeeds { integrity.keeps_traded_classes(classes, result.0, trades) }

  var own: List<OwnClass> = copy classes.own
  var former = copy classes.former, last_id = classes.last_id
  news = match change {
    :add(typed) => {
      if own.size >= max_own {
        fail calls.invalid("An order can have up to {max_own} classes of its own.")
      }

      last_id += 1
      (name, cuts) = tidy(typed)
      check_free(own, name, cuts)
      own.push(OwnClass { id: ClassId(last_id), name, cuts, color: free_color(own) })
      "added the class {name}, for {quote_cuts(cuts)}"
    }
    :update(was, now) => {
      position = position_of(own, was)
      (name, cuts) = tidy(now, began_with: was.cuts)
      check_free(own.filter(other => other.id != was.id), name, cuts)
      own[position] = OwnClass { ..was, name, cuts }
      describe_update(was, own[position])
    }
    :remove(was) => {
      _ = own.remove(position_of(own, was))
      naming = trades.filter(trade => trade.is_in(:own(was.id)))
      if naming.any(trade => trade.status is :offered | :accepted) {
        fail calls.invalid(
          "{was.name} can't be removed while an open offer or an agreed trade names it."
        )
      }

      if not naming.is_empty() { former.push(FormerClass { id: was.id, name: was.name }) }
      "removed the class {was.name}"
    }
  }

  (Classes { own: OwnClasses.of(own) else panic("each class has a new id"), former, last_id }, news)
}

// Another organizer may have changed the class since this one's screen showed it.
fn position_of(own: [OwnClass], shown: OwnClass) -> Int {
  position = own.find_where(it => it.id == shown.id)
    else fail calls.not_found("{shown.name} has been removed.")
  if own[position] != shown {
    fail calls.invalid("{shown.name} has just been changed. Close this, check it, and try again.")
  }

  position
}

fn tidy(typed: Definition, began_with: [Cut] = []) -> (OwnName, Cuts) {
  name = OwnName.of(unicode.trim(typed.name))
    else fail calls.invalid("Enter a name of up to 20 characters.", field: "name")

  var cuts = List<Cut>(), keys = Set<Text>()
  for entered in typed.cuts {
    cut = Cut.of(single_spaced_if_edited(entered, began_with))
      else fail calls.invalid("Name each cut, in up to 40 characters.", field: "cuts")
    if keys.add(cut_key(cut)) { cuts.push(cut) }
  }

  (name, Cuts.of(cuts) else fail calls.invalid("Choose from 1 to {max_cuts} cuts.", field: "cuts"))
}

fn check_free(others: [OwnClass], name: Str, cuts: [Cut]) {
  standard_names = StandardClass.all.flat_map(it => [Text(it.title), Text(it.noun)])
  for used in standard_names + others.map(it => Text(it.name)) {
    if unicode.name_key(used) == unicode.name_key(name) {
      fail calls.invalid("There's already a class called {used}.", field: "name")
    }
  }

  for cut in cuts {
    if others.first_where(other => other.names_cut(cut)) is some(other) {
      fail calls.invalid("{cut} is already in {other.name}.", field: "cuts")
    }
  }
}

fn free_color(own: [OwnClass]) -> Color {
  for color in 1..=max_own {
    if not own.any(it => it.color == color) { return color }
  }

  panic("there's a color for each class")
}

fn describe_update(was: OwnClass, now: OwnClass) -> Text {
  var changes = List<Text>()
  if now.name != was.name { changes.push("renamed the class {was.name} to {now.name}") }
  if now.cuts != was.cuts {
    (from, to) = (quote_cuts(was.cuts), quote_cuts(now.cuts))
    changes.push("changed the cuts of {now.name} from {from} to {to}")
  }

  changes.join(", and ")
}
