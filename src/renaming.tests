// Renaming a cut on all of its packages. fixtures.tests has the packages and the shares.
import tasks
import server/scenarios { kill, start }
import ../share/beef { Class, Item, Label, Portion }
import ./activity
import ./fixtures { Steer, house_b, house_c, prime, with_prized_cuts }
import ./households { id_of }
import ./main { play }
import ./orders
import ./packages
import ./records { RequestStatus }
import ./requests
import ./takes
import ./trades
import ./account { joined }

with scenarios

// #1–3 are "Ribye", so each household has 1 lb left in Prime, which this also returns, and 8 lb in
// steak.
fn with_a_slip() -> (Steer, Class) {
  steer = with_prized_cuts(ribeye: "Ribye")
  class = steer.add_class(prime)
  expect steer.left_in(class) == [1, 1, 1] and steer.left_in(:steak) == [8, 8, 8]
  (steer, class)
}

fn cuts_of(steer: Steer, numbers: [Int]) -> List<Text> {
  steer.items(numbers).map(it => Text(it.label.cut))
}

fn count_lines(steer: Steer) -> Int {
  steer.ann.send(Server.activity.newest(steer.id, none)).events.size
}

fn request_statuses(steer: Steer) -> List<(Int, RequestStatus)> {
  steer.ann.send(Server.requests.list(steer.id))
    .map(it => (it.question.item.number, it.status))
    .sorted_by(it => it.0)
}

fn promote_bo(steer: Steer) {
  steer.ann.send(Server.households.set_organizer(steer.id, id_of(steer.ann, steer.id, "bo"), true))
}

test "a cut is matched whole, in spite of capitals and spaces, whatever it's listed under" {
  play(() => {
    (steer, class) = with_a_slip()
    _ = steer.ann.send(Server.packages.add(steer.id, each("RIBYE", " ribye\u{a0}"), :roast, "3"))
    cap = steer.ann.send(Server.packages.add(steer.id, "Ribye cap", :steak, "3"))
    steer.rename("Ribye", " Ribeye ")
    kill()
    start([])

    expect steer.latest_event() == "ann renamed the cut Ribye to Ribeye on #1–3, #34"
    expect cuts_of(steer, [1, 2, 3]) == ["Ribeye", "Ribeye", "Ribeye"]
    expect steer.item(34).label == Label { cut: "Ribeye", class: :roast, weight: 3 }
    expect steer.items([35]) == cap
    expect steer.left_in(class) == [4, 4, 4]
    expect steer.left_in(:steak) == [7, 7, 7] and steer.left_in(:roast) == [0, 0, 0]
  })
}

test "a cut can join another, and no class's cuts change" {
  play(() => {
    (steer, class) = with_a_slip()
    steer.rename("Filet", "Round steak")
    expect steer.own_class("Prime").cuts == ["Ribeye", "Filet"]
    expect steer.left_in(class) == [0, 0, 0] and steer.left_in(:steak) == [9, 9, 9]

    steer.rename("Round steak", "Top round")
    expect steer.latest_event() == "ann renamed the cut Round steak to Top round on #4–15"
    expect steer.bo.send(Server.packages.list(steer.id)).count(it => it.label.cut == "Top round")
      == 12
  })
}

test "requests for the renamed packages lapse, while other requests and offers stand" {
  play(() => {
    (steer, _) = with_a_slip()
    steer.bo.send(Server.requests.ask(steer.id, house_b.id, steer.item(1), ""))
    steer.cy.send(Server.requests.ask(steer.id, house_c.id, steer.item(4), ""))
    offer =
      steer.offer_to_c(Portion { class: :steak, weight: 1 }, Portion { class: :ground, weight: 1 })
    steer.rename("Ribye", "Ribeye")
    expect request_statuses(steer) == [(1, :lapsed), (4, :waiting)]

    steer.cy.send(Server.trades.accept(steer.id, offer))
    expect steer.left_in(:steak) == [6, 5, 7]
  })
}

test "a member is refused, and so is a name that's blank or too long" {
  play(() => {
    (steer, _) = with_a_slip()
    (stock, lines) = (steer.ann.send(Server.packages.list(steer.id)), count_lines(steer))
    expect steer.bo.send(Server.packages.rename_cut(steer.id, "Ribye", "Ribeye")) fails e
      and e.message == "Only an organizer can do that."
    for name in ["", "  ", "\u{a0}\u{feff}", "é".repeat(41)] {
      expect steer.rename("Ribye", name) fails e
        and e.message == "Name the cut, in up to 40 characters."
    }

    expect steer.ann.send(Server.packages.list(steer.id)) == stock and count_lines(steer) == lines

    // The spaces aren't saved, so they don't count.
    steer.rename("Ribye", " {"é".repeat(40)} ")
    expect cuts_of(steer, [1]) == ["é".repeat(40)]
  })
}

test "a package that has exactly the new name is left alone" {
  play(() => {
    (steer, class) = with_a_slip()
    steer.cy.send(Server.requests.ask(steer.id, house_c.id, steer.item(4), ""))
    lines = count_lines(steer)
    steer.rename("Filet", "Filet")
    expect count_lines(steer) == lines and request_statuses(steer) == [(4, :waiting)]

    steer.rename("Filet", "FILET")
    expect steer.latest_event() == "ann renamed the cut Filet to FILET on #4–6"
    expect cuts_of(steer, [4, 5, 6]) == ["FILET", "FILET", "FILET"]
    expect request_statuses(steer) == [(4, :lapsed)]
    expect steer.left_in(class) == [1, 1, 1] and steer.left_in(:steak) == [8, 8, 8]

    _ = steer.ann.send(Server.packages.add(steer.id, "filet", :steak, "1"))
    steer.cy.send(Server.requests.ask(steer.id, house_c.id, steer.item(5), ""))
    steer.rename("FILET", "FILET")
    expect steer.latest_event() == "ann renamed the cut filet to FILET on #34"
    expect request_statuses(steer) == [(4, :lapsed), (5, :waiting)]
  })
}

test "a package that has been taken keeps its name and its class, until it's put back" {
  play(() => {
    (steer, class) = with_a_slip()
    taken = steer.items([2])
    receipts = steer.take_for(steer.bo, house_b, [2])
    steer.rename("Ribye", "Ribeye")
    expect steer.latest_event() == "ann renamed the cut Ribye to Ribeye on #1, #3"
    expect steer.cy.send(Server.takes.list(steer.id)).map(it => it.item) == taken
    expect steer.left_in(class) == [2.34, 2.33, 2.33]
      and steer.left_in(:steak) == [6.67, 4.67, 6.66]
    expect steer.rename("Ribye", "Ribeye") fails e
      and e.message == "Every package that's still called Ribye has been taken, and keeps its name."

    steer.bo.send(Server.takes.put_back(steer.id, receipts))
    steer.rename("Ribye", "Ribeye")
    expect steer.latest_event() == "ann renamed the cut Ribye to Ribeye on #2"
  })
}

test "of two organizers who rename a cut at once, one is refused" {
  play(() => {
    (steer, _) = with_a_slip()
    promote_bo(steer)
    (rivals, lines) =
      ([(copy steer.ann, "Ribeye"), (copy steer.bo, "Rib steak")], count_lines(steer))
    simulate(only: [], () => {
      replies = tasks.map_index(
        2,
        i => rivals[i].0.post_call(Server.packages.rename_cut(steer.id, "Ribye", rivals[i].1)),
      )

      winner = replies.find_where(it => it.status() == 200) else panic("both were refused")
      expect replies[1 - winner].contains("No package is called Ribye any more.")
      expect cuts_of(steer, [1, 2, 3]).all(cut => cut == rivals[winner].1)
      expect count_lines(steer) == lines + 1
    })
  })
}

test "a package that's taken during a renaming is either taken or renamed" {
  play(() => {
    (steer, _) = with_a_slip()
    seen = steer.items([2])
    simulate(only: [], () => {
      replies = tasks.map_index(2, i => if i == 0 {
        steer.ann.post_call(Server.packages.rename_cut(steer.id, "Ribye", "Ribeye"))
      } else {
        steer.bo.post_call(Server.takes.take_out(steer.id, house_b.id, seen))
      })

      taken = steer.cy.send(Server.takes.list(steer.id)).map(it => it.item)
      expect cuts_of(steer, [1, 3]) == ["Ribeye", "Ribeye"]
      if replies[1].status() == 200 {
        expect taken == seen
      } else {
        expect replies[1].contains("#2 has just been changed to Ribeye")
        expect taken.is_empty() and cuts_of(steer, [2]) == ["Ribeye"]
      }
    })
  })
}

test "2,000 packages are renamed in one go, and each counts toward the day's changes" {
  set_time_limit(3m)
  play(() => {
    ann = joined("ann")
    id = ann.send(Server.orders.start("A herd", "A"))
    for _ in 1..=4 {
      _ = ann.send(Server.packages.add(id, "Grund beef", :ground, "500x1"))
    }

    earlier = ann.send(Server.activity.newest(id, none)).events
    ann.send(Server.packages.rename_cut(id, "Grund beef", "Ground beef"))

    item = ann.send(Server.packages.list(id))[0]
    ann.send(Server.requests.ask(id, fixtures.house_a.id, item, ""))
    expect ann.send(Server.packages.rename_cut(id, "Ground beef", "Mince")) fails e
      and e.message == "That would be over 5,000 changes in a day. Try again tomorrow."
    expect ann.send(Server.packages.list(id)).count(it => it.label.cut == "Ground beef") == 2_000
    expect ann.send(Server.requests.list(id)).map(it => it.status) == [:waiting]

    events = ann.send(Server.activity.newest(id, none)).events
    expect events[0].topic == :requests and events[2..] == earlier
    expect events[1].text == "renamed the cut Grund beef to Ground beef on #1–2000"
  })
}
