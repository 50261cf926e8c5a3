import server/scenarios { TestClient, wait }
import ./account { joined }
import ./fixtures { Steer, id_of, lees, okafors, parks, pounds, set_shares, stocked }
import ./households
import ./main { play }
import ./orders
import ./packages
import ./requests
import ./takes { Receipt }
import ./trades

with scenarios

const refusal = "That would be over 5,000 changes in a day. Try again tomorrow."

fn list_patties(organizer: TestClient, order_id: Str, count: Int) {
  for done in 0..count by 500 {
    batch = "{min(500, count - done)}x1"
    _ = organizer.send(Server.packages.add(order_id, "Patties", :ground, batch))
  }
}

fn start_with(organizer: TestClient, count: Int) -> Text {
  order_id = organizer.send(Server.orders.start("A herd", "Ours"))
  list_patties(organizer, order_id, count)
  order_id
}

test "someone who fills order after order is stopped for the day, and nobody else is" {
  set_time_limit(3m)
  play(() => {
    (steer, mal) = (stocked(), joined("mal"))
    for _ in 1..=2 { _ = start_with(mal, 2_000) }
    expect start_with(mal, 2_000) fails e and e.message == refusal
    _ = steer.take_for(steer.bo, lees, [1])

    wait(24h)
    _ = start_with(mal, 2_000)
  })
}

test "one person can list and take the largest order in a day, but every kind of change runs out" {
  set_time_limit(3m)
  play(() => {
    steer = stocked()  // Ann starts it, sets its shares and lists 12 packages.
    Steer { id, ann, .. } = steer
    herd = start_with(ann, 2_000)
    var receipts = List<Receipt>()
    for bag in ann.send(Server.packages.list(herd)).chunks(100) {
      receipts.append(ann.send(Server.takes.take_out(herd, okafors.id, copy bag)))
    }

    left = 5_000 - 14 - 1 - 2_000 - 2_000
    expect ann.send(Server.takes.put_back(herd, copy receipts[..left + 1])) fails e
      and e.message == refusal
    ann.send(Server.takes.put_back(herd, copy receipts[..left]))

    replies = [
      ann.post_call(Server.orders.start("Another", "Okafors")),
      ann.post_call(Server.households.set_organizer(id, id_of(ann, id, "bo"), true)),
      ann.post_call(Server.packages.add(id, "Liver", :bones, "1")),
      ann.post_call(Server.packages.rename_cut(id, "Porterhouse", "T-bone")),
      ann.post_call(Server.packages.remove(id, steer.items([1]))),
      ann.post_call(Server.takes.take_out(id, okafors.id, steer.items([1]))),
      ann.post_call(Server.requests.ask(id, okafors.id, steer.item(6), "")),
      ann.post_call(Server.trades.offer(id, lees.id, pounds(1, :steak), pounds(1, :ground), "")),
    ]
    expect replies.all(reply => reply.contains(refusal))
    expect steer.correct(1, weight: 2) fails e and e.message == refusal
    expect set_shares(ann, id, [parks, lees, okafors]) fails e and e.message == refusal

    // She can still delete an order, but that earns nothing back.
    ann.send(Server.orders.delete(herd))
    expect start_with(ann, 0) fails e and e.message == refusal
  })
}
