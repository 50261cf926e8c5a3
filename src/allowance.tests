import server/scenarios { TestClient, wait }
import ./account { joined }
import ./fixtures { lees, stocked }
import ./main { play }
import ./orders
import ./packages

with scenarios

const refusal = "That would be over 5,000 changes in a day. Try again tomorrow."

fn list_patties(organizer: TestClient, order_id: Str, count: Int) {
  for done in 0..count by 500 {
    batch = "{min(500, count - done)}x1"
    _ = organizer.send(Server.packages.add(order_id, "Patties", :ground, batch))
  }
}

fn start_with(organizer: TestClient, count: Int) -> Text {
  order_id = organizer.send(Server.orders.start("A herd", "Ours"))
  list_patties(organizer, order_id, count)
  order_id
}

test "someone who fills order after order is stopped for the day, and nobody else is" {
  set_time_limit(3m)
  play(() => {
    (steer, mal) = (stocked(), joined("mal"))
    for _ in 1..=2 { _ = start_with(mal, 2_000) }
    expect start_with(mal, 2_000) fails e and e.message == refusal
    _ = steer.take_for(steer.bo, lees, [1])

    wait(24h)
    _ = start_with(mal, 2_000)
  })
}
