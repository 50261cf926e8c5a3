import calls { Edit, Seen }
import server/scenarios { Reply, TestClient }
import server/two_worlds
import ../share/beef { Item, Label, Portion }
import ./account { signed_in }
import ./fixtures { Steer, admit, lees, okafors, parks, prime, remove_person, set_shares, stocked }
import ./households { Shares }
import ./main { play }
import ./own_classes { Definition }
import ./records { Household }
import ./takes { Receipt }

with scenarios

const steak = Portion { class: :steak, weight: 1 }
const ground = Portion { class: :ground, weight: 2 }

// This changes every count that there is: of packages, takes, and requests and trades both open and
// settled.
fn have_a_busy_day(steer: Steer) -> Reply {
  Steer { id, ann, bo, cy } = steer
  for to in [okafors.id, parks.id] { bo.send(Server.trades.offer(id, to, steak, ground, "swap")) }
  cy.send(Server.trades.accept(id, cy.send(Server.trades.list(id))[0].id))
  _ = steer.take_for(bo, lees, [1, 7])

  for item in steer.items([3, 4]) { bo.send(Server.requests.ask(id, lees.id, item, "birthday")) }
  ann.send(Server.requests.approve(id, Seen.of(ann.send(Server.requests.list(id))[0].question)))

  steer.correct(2, weight: 1.25)
  steer.rename("Ribeye", "Rib steak")
  ann.send(Server.packages.remove(id, steer.items([5])))
  set_shares(ann, id, [okafors, Household { ..lees, parts: 5 }, parks])
  _ = steer.add_class(Definition { name: "Roasts", cuts: ["Chuck roast"] })
  ann.post_call(Server.packages.add(id, "Oxtail", :bones, "2x1"))
}

// Mal was once in Ann's order, and now runs one with the same households and first packages.
fn former_member(steer: Steer) -> (TestClient, Text) {
  mal = admit(steer.ann, steer.id, lees, "mal")
  remove_person(steer.ann, steer.id, "mal")
  id = mal.send(Server.orders.start("Spring steer", "Okafors"))
  set_shares(mal, id, [okafors, lees, parks])
  _ = mal.send(Server.packages.add(id, "Ribeye", :steak, "1 1.5 2"))
  _ = mal.send(Server.packages.add(id, "Ground beef", :ground, "6x2"))
  (mal, id)
}

// two_worlds can't make up arguments that agree with each other, so these writes are spelled out.
fn probe(outsider: TestClient, id: Str, ribeye: Item) {
  shares = Shares { households: [okafors, lees, parks] }
  _ = [
    outsider.post_call(Server.households.set_shares(id, Edit.of(shares, shares))),
    outsider.post_call(Server.packages.relabel(id, 1, Edit.of(ribeye.label, ribeye.label))),
    outsider.post_call(Server.packages.add(id, "Liver", :bones, "1")),
    outsider.post_call(Server.trades.offer(id, lees.id, steak, ground, "")),
    outsider.post_call(Server.requests.ask(id, lees.id, ribeye, "")),
    outsider.post_call(Server.takes.put_back(id, [Receipt { number: 1, at: Moment.epoch() }])),
    outsider.post_call(Server.takes.take_out(id, lees.id, [ribeye])),
    outsider.post_call(Server.packages.remove(id, [ribeye])),
    outsider.post_call(Server.packages.rename_cut(id, "Ribeye", "Delmonico")),
    outsider.post_call(Server.own_classes.preview(id, :add(prime))),
    outsider.post_call(Server.own_classes.save(id, :add(prime), Seen.of([]))),
  ]
}

// This plays a scene twice, with and without a day of changes to Ann's order, and
// fails if any route then sends an outsider something different.
test "neither a former member nor the site's admin can tell what goes on in an order" {
  set_time_limit(10m)
  two_worlds.run(play, worlds => {
    steer = stocked()
    ((mal, own_id), admin, ribeye) = (former_member(steer), signed_in("admin"), steer.item(1))
    _ = worlds.secretly(
      owner: steer.ann,
      outsiders: [copy mal, copy admin],
      () => have_a_busy_day(steer),
    )
    probe(mal, steer.id, ribeye)
    probe(admin, steer.id, ribeye)
    probe(mal, own_id, ribeye)
    for request in mal.send(Server.requests.list(own_id)) {
      _ = mal.post_call(Server.requests.decline(own_id, request.question.id))
    }
  })
}

test "members aren't sent each other's email addresses" {
  play(() => {
    steer = stocked()
    _ = have_a_busy_day(steer)
    for member in [copy steer.ann, copy steer.cy] {
      replies = [
        member.post_call(Server.orders.mine()),
        member.post_call(Server.orders.summary(steer.id)),
        member.post_call(Server.households.people(steer.id)),
        member.post_call(Server.balances.everyone(steer.id)),
        member.post_call(Server.takes.list(steer.id)),
        member.post_call(Server.requests.list(steer.id)),
        member.post_call(Server.trades.list(steer.id)),
        member.post_call(Server.activity.newest(steer.id, none)),
      ]
      expect replies.all(reply => reply.status() == 200 and not reply.contains("example.com"))
    }
  })
}
