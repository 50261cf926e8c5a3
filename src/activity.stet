// What has happened in an order. Every member can read it, which is their check on its organizers.
import server/backend { Tx, User }
import server/private_rows { Private }
import ./access
import ./account
import ./records { Event, Topic }
import ./state { State }

pub data ListedEvent { key id: Text, at: Moment, actor: Text, topic: Topic, text: Text }

// `next` is what to pass as `before` for the following page, if there is one.
pub data EventPage { events: List<ListedEvent>, next: Text? }

const page_size = 40

// `text` follows the person's name, as in "took #12".
pub fn record(edit db: State, edit tx: Tx, order_id: Str, topic: Topic, text: Str) {
  event = Event { at: tx.now, actor_id: tx.user_id, topic, text }
  db.events.insert((order_id, tx.new_id()), Private(order_id, event))
}

export query newest(user: User, db: State, order_id: Text, before: Text?) -> EventPage {
  viewer = access.member(db, user, order_id)
  newest_first = db.events.all().under(order_id).reversed()
  page = newest_first.page(before else "", page_size, (key, stored) => {
    Event { at, actor_id, topic, text } = try viewer.open(stored)
    some(ListedEvent { id: key.1, at, actor: account.name_of(db, actor_id), topic, text })
  })

  EventPage { events: page.items, next: page.next }
}
