// Starting, editing and deleting an order, and listing the ones that someone is in.
import calls { Edit }
import server/backend { Tx, User }
import server/private_rows { Private }
import ../share/class_list { Classes }
import ../share/weights { Pounds }
import ./access
import ./activity
import ./records { Household, HouseholdId, Households, Member, Name, Note, Order }
import ./requests
import ./state { State }
import ./trades

pub data ListedOrder { key id: Text, name: Text, household: Text, left: Pounds, is_organizer: Bool }
pub data Details { name: Name, directions: Note = "" }

// What every screen of an order needs to know. The last three fields are about the user.
pub data Summary {
  id: Text,
  details: Details,
  households: Households,
  classes: Classes,
  user_id: Text,
  household_id: HouseholdId,
  is_organizer: Bool,
}

fn Details.new(order: Order) -> Details {
  Details { name: order.name, directions: order.directions }
}

export query mine(user: User, db: State) -> List<ListedOrder> {
  access.order_ids(db, user).map(id => {
    viewer = access.member(db, user, id)
    (order, ledger) = (viewer.order(db), viewer.ledger(db))
    ListedOrder {
      id,
      name: order.name,
      household: order.name_of(viewer.household_id),
      left: ledger.total_left(viewer.household_id),
      is_organizer: viewer.is_organizer,
    }
  })
}

export query summary(user: User, db: State, order_id: Text) -> Summary {
  viewer = access.member(db, user, order_id)
  order = viewer.order(db)
  Summary {
    id: order_id,
    details: Details(order),
    households: order.households,
    classes: order.classes,
    user_id: user.id,
    household_id: viewer.household_id,
    is_organizer: viewer.is_organizer,
  }
}

// How many things are waiting for this user's answer.
pub data Waiting { requests: Int, trades: Int }

export query waiting(user: User, db: State, order_id: Text) -> Waiting {
  viewer = access.member(db, user, order_id)
  Waiting {
    requests: if viewer.is_organizer { requests.waiting(db, viewer).size } else { 0 },
    trades: trades.open_offers(db, viewer).count(trade => viewer.may_answer(trade)),
  }
}

export mutation start(
  user: User,
  edit db: State,
  edit tx: Tx,
  name: Name,
  household_name: Name,
) -> Text {
  order_id = tx.new_id()
  household = Household { id: HouseholdId(1), name: household_name }

  // allow(slow-guard): the test that no two households share an id has just one to look at.
  db.orders.insert(order_id, Private(order_id, Order { name, households: [household] }))
  db.members.insert((order_id, user.id), Member { household_id: household.id, is_organizer: true })
  activity.record(edit db, edit tx, order_id, :order, "started {name}")
  order_id
}

export mutation update(
  user: User,
  edit db: State,
  edit tx: Tx,
  order_id: Text,
  change: Edit<Details>,
) -> Details {
  var order = access.organizer(db, user, order_id).order(db)
  details = change.over(Details(order))
  if details == Details(order) { return details }

  order.name = details.name
  order.directions = details.directions
  db.orders.put(order_id, Private(order_id, order))
  activity.record(edit db, edit tx, order_id, :order, "changed the details of {details.name}")
  details
}

export mutation delete(user: User, edit db: State, order_id: Text) {
  order = access.organizer(db, user, order_id).order(db)
  if db.members.count_under(order_id) != 1 {
    fail calls.invalid("Others are still in {order.name}. Remove them under Households first.")
  }

  db.orders.remove(order_id)
  _ = db.members.remove_range(:under(order_id))
  _ = db.invitations.remove_range(:under(order_id))
  _ = db.packages.remove_range(:under(order_id))
  _ = db.requests.remove_range(:under(order_id))
  _ = db.trades.remove_range(:under(order_id))
  _ = db.events.remove_range(:under(order_id))
}
