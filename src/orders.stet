// Starting an order, and listing the ones that someone is in.
import server/backend { Tx, User }
import server/private_rows { Private }
import ./access
import ./records { Member, Name, Order }
import ./state { State }

pub data ListedOrder { key id: Text, name: Text, is_organizer: Bool }

export query mine(user: User, db: State) -> List<ListedOrder> {
  access.order_ids(db, user).map(id => {
    viewer = access.member(db, user, id)
    ListedOrder { id, name: viewer.order(db).name, is_organizer: viewer.is_organizer }
  })
}

export mutation start(user: User, edit db: State, edit tx: Tx, name: Name) -> Text {
  order_id = tx.new_id()
  db.orders.insert(order_id, Private(order_id, Order { name }))
  db.members.insert((order_id, user.id), Member { is_organizer: true })
  order_id
}
