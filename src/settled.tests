// Which requests and offers are listed, and in what order, once there are too many to show.
import calls { Seen }
import server/backend
import server/private_rows { Private }
import server/saved_state
import server/scenarios { kill, start }
import ../share/beef { Item, Label, Portion }
import ./fixtures { Steer, house_b, house_c, in_thirds, pounds }
import ./main { play }
import ./records { Member, Order, Request, Trade }
import ./requests
import ./state { State }
import ./takes
import ./trades

with scenarios

// Five are kept waiting. Each turn ends one of them, and makes another.
type Position = Int where 0 <= it <= 4
data Turn<Ending> { position: Position, ending: Ending }

type RequestEnding = approved | declined | withdrawn | lapsed
type OfferEnding = accepted | declined | withdrawn

// One that can be asked for, since no request for it is waiting.
fn unasked_number(steer: Steer) -> Int {
  statuses = steer.request_statuses()
  [4, 5, 6, 7, 8].first_where(number => not statuses.has((number, :waiting)))
    else panic("four at most are waiting")
}

// Whatever is taken is put back, so that it can be asked for again.
fn end_request(steer: Steer, request_id: Text, ending: RequestEnding) {
  Steer { id, ann, bo, cy } = steer
  question = ann.send(Server.requests.list(id))
      .map(it => it.question)
      .first_where(it => it.id == request_id)
    else panic("a waiting request is always listed")
  match ending {
    :approved => steer.approve(question)
    :declined => ann.send(Server.requests.decline(id, request_id))
    :withdrawn => bo.send(Server.requests.withdraw(id, request_id))
    :lapsed => _ = steer.take_for(cy, house_c, [question.item.number])
  }

  taken = ann.send(Server.takes.list(id))
  ann.send(Server.takes.put_back(id, taken.map(it => takes.Receipt {
    number: it.item.number,
    at: it.at,
  })))
}

test "every waiting request is listed, and then the 30 that were settled last" (
  turns: [Turn<RequestEnding>; 36],
) {
  set_time_limit(5m)
  play(() => {
    steer = in_thirds()
    var waiting = List.filled_by(5, _ => steer.ask_for(steer.bo, house_b, unasked_number(steer)).id)
    var settled = List<Text>()
    for turn in turns {
      settled.insert(0, waiting.remove(turn.position))
      end_request(steer, settled[0], turn.ending)
      waiting.push(steer.ask_for(steer.bo, house_b, unasked_number(steer)).id)
    }

    kill()
    start([])
    expect steer.cy.send(Server.requests.list(steer.id)).map(it => it.question.id)
      == waiting.reversed() + settled[..30]
  })
}

test "every open offer and agreed trade is listed, and the 30 others that were settled last" (
  turns: [Turn<OfferEnding>; 70],
) {
  set_time_limit(5m)
  play(() => {
    steer = in_thirds()
    (steak, ground) = (pounds(0.01, :steak), pounds(0.01, :ground))
    var open = List.filled_by(5, _ => steer.bo_offers(house_c, steak, ground))
    var settled = List<Text>(), came_to_nothing = List<Text>()
    for turn in turns {
      id = open.remove(turn.position)
      match turn.ending {
        :accepted => steer.cy.send(Server.trades.accept(steer.id, id))
        :declined => steer.cy.send(Server.trades.decline(steer.id, id))
        :withdrawn => steer.bo.send(Server.trades.withdraw(steer.id, id))
      }

      settled.insert(0, id)
      if turn.ending != :accepted { came_to_nothing.push(id) }
      open.push(steer.bo_offers(house_c, steak, ground))
    }

    too_old = came_to_nothing[..max(came_to_nothing.size - 30, 0)]
    expect steer.cy.send(Server.trades.list(steer.id)).map(it => it.id)
      == open.reversed() + settled.filter(id => not too_old.has(id))
  })
}

test "what an earlier release settled comes last, by when it was made" {
  var db = State {}
  db.orders.put("fall", Private("fall", Order { name: "Fall", households: [house_b, house_c] }))
  db.members.put(("fall", "bo"), Member { household_id: house_b.id })

  (steak, ground) = (pounds(1, :steak), pounds(1, :ground))
  item = Item { number: 1, label: Label { cut: "Sirloin", class: :steak, weight: 4 } }
  (from, to, at) = (house_b.id, house_c.id, Moment.epoch())
  for (id, settled_after) in [("a", 9), ("b", 0), ("c", 8), ("d", 0)] {
    request = Request { id, item, household_id: from, person_id: "bo", note: "", at }
    trade = Trade { id, from, to, gives: steak, gets: ground, person_id: "bo", note: "", at }
    db.requests.put(("fall", id), Private("fall", Request {
      ..request,
      status: :declined,
      settled_after,
    }))

    db.trades.put(("fall", id), Private("fall", Trade {
      ..trade,
      status: :declined,
      settled_after,
    }))
  }

  (bo, tx) = (backend.fake_user("bo"), saved_state.fake_tx("bo", at))
  expect requests.list_from(bo, db, tx.members, "fall").map(it => it.question.id)
    == ["a", "c", "d", "b"]
  expect trades.list_from(bo, db, tx.members, "fall").map(it => it.id) == ["a", "c", "d", "b"]
}
