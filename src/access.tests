import calls { Edit, Seen }
import server/access_test { Customer }
import server/scenarios { TestClient, anonymous }
import server/two_worlds
import ../share/beef { Portion }
import ./account { joined, signed_in }
import ./fixtures { Steer, admit, id_of, lees, okafors, parks, set_shares, stocked }
import ./households
import ./main { play }
import ./orders { Details }
import ./own_classes { Definition }
import ./packages
import ./people { invited }
import ./requests
import ./takes
import ./trades

// These two fail if a user can see or change what's another's, or use what their role may not. They
// find each export by itself. They're apart because the first has staff disable people, which would
// sign the second's organizer out.
const account_routes = "/_calls/account/* /_calls/people/* /_calls/reset/*"

test "each route for accounts keeps users apart" with scenarios {
  set_time_limit(5m)
  access_test.run(play, set_up_users, [
    :shared("/_calls/account/join"),
    :shared("/_calls/reset/*"),
    :untested("/_calls/* except {account_routes}"),
  ])
}

test "every other route keeps orders apart" with scenarios {
  set_time_limit(5m)
  access_test.run(play, set_up_households, [
    :shared_input("/_calls/invitations/*", "code"),  // A link works for whoever has it.
    :untested(account_routes),
  ])
}

// The tests above let a `:shared` route send anything. This one plays a scene twice, changing only
// a secret, and fails if any route then sends an outsider something different.
test "only staff can tell what a member's email address is" with scenarios {
  set_time_limit(5m)
  two_worlds.run(play, worlds => {
    (admin, (bo, _)) = (signed_in("admin"), invited("bo"))
    _ = worlds.secretly_either(
      owner: admin,
      outsiders: [bo, anonymous()],
      () => admin.post_call(Server.people.invite("Ann", "ann@example.com", :member)),
      () => admin.post_call(Server.people.invite("Ann", "amy@example.com", :member)),
    )
  })
}

test "neither a stranger nor the site's admin can tell where an order's freezer is" with scenarios {
  set_time_limit(5m)
  two_worlds.run(play, worlds => {
    steer = stocked()
    (mal, saved) = (joined("mal"), Details { name: "Fall steer" })
    _ = worlds.secretly_either(
      owner: steer.ann,
      outsiders: [mal, signed_in("admin"), anonymous()],
      () => steer.ann.post_call(Server.orders.update(steer.id, Edit.of(saved, Details {
        ..saved,
        directions: "barn",
      }))),
      () => steer.ann.post_call(Server.orders.update(steer.id, Edit.of(saved, Details {
        ..saved,
        directions: "shed",
      }))),
    )
  })
}

// List what a lower role may use after `except`, so that a route that's added later is refused too.
const only_for_admins = """
  /_calls/people/* except /_calls/people/list /_calls/people/invite /_calls/people/withdraw
  /_calls/people/set_disabled
  """

const only_for_organizers = """
  /_calls/orders/update /_calls/orders/delete /_calls/invitations/create /_calls/households/*
  /_calls/own_classes/* /_calls/packages/* /_calls/requests/* except /_calls/households/people
  /_calls/packages/list /_calls/requests/list /_calls/requests/ask /_calls/requests/withdraw
  """

// This is called for each of two users, on one server. If the test can't make an export work, it
// prints a line to add here, and a release waits for that.
fn set_up_users(name: Str) -> Customer {
  (user, signed_out, admin) = (joined(name), joined("old-{name}"), signed_in("admin"))
  expect signed_out.post("/_calls/sign_out", "").status() == 204
  ((clerk, _), (leaver, leaver_id)) =
    (invited("clerk-{name}", :staff), invited("left-{name}", :staff))
  Customer {
    people: [user],
    staff: [copy admin, copy clerk],  // They may see every user's account.
    staff_only: ["/_calls/people/*"],
    refused: [(signed_out, "/_calls/account/my_name"), (clerk, only_for_admins)],
    leavers: [(leaver, admin.new_call(Server.people.set_disabled(leaver_id, true)))],
  }
}

fn set_up_households(name: Str) -> Customer {
  steer = set_up_order(joined(name), name)
  leaver = admit(steer.ann, steer.id, lees, "left-{name}")
  leaver_id = id_of(steer.ann, steer.id, "left-{name}")
  use_everything(steer, name)
  Customer {
    people: [copy steer.ann, copy steer.bo],
    refused: [(copy steer.bo, only_for_organizers)],
    leavers: [(leaver, steer.ann.new_call(Server.households.remove_person(steer.id, leaver_id)))],
  }
}

// Every text has the customer's name in it, which is how the test recognizes a leak.
fn set_up_order(organizer: TestClient, name: Str) -> Steer {
  id = organizer.send(Server.orders.start("{name}'s steer", "{name}'s house"))
  set_shares(organizer, id, [okafors, lees, parks].map(it => Household {
    ..it,
    name: "{name} {it.name}",
  }))

  (bo, cy) = (admit(organizer, id, lees, "bo-{name}"), admit(organizer, id, parks, "cy-{name}"))
  _ = organizer.send(Server.packages.add(id, "{name} steak", :steak, "8x1"))
  _ = organizer.send(Server.packages.add(id, "{name} patties", :ground, "8x1"))
  Steer { id, ann: organizer, bo, cy }
}

// Leaves a take, a request and offers both ways, so that each route has something to work on.
fn use_everything(steer: Steer, name: Str) {
  Steer { id, ann, bo, .. } = steer
  steer.correct(1, weight: 1.5)
  steer.rename("{name} patties", "{name} burgers")
  ann.send(Server.packages.remove(id, steer.items([16])))
  bo.send(Server.takes.put_back(id, steer.take_for(bo, lees, [9])))
  _ = steer.take_for(bo, lees, [2])
  bo.send(Server.requests.ask(id, lees.id, steer.item(3), "{name} asks"))

  (steak, ground) =
    (Portion { class: :steak, weight: 0.1 }, Portion { class: :ground, weight: 0.2 })
  bo.send(Server.trades.offer(id, okafors.id, steak, ground, "{name} offers in vain"))
  ann.send(Server.trades.decline(id, ann.send(Server.trades.list(id))[0].id))
  bo.send(Server.trades.offer(id, okafors.id, steak, ground, "{name} offers"))
  ann.send(Server.trades.offer(id, lees.id, steak, ground, "{name} offers too"))

  // A preview has only numbers, so the weight is different for each customer.
  _ = ann.send(Server.packages.add(id, "{name} tongue", :bones, "{name.size}.37"))
  _ = steer.add_class(Definition { name: "{name}'s best", cuts: ["{name} tongue", "{name} cheek"] })
  _ = ann.send(Server.own_classes.preview(id, :remove(steer.own_class("{name}'s best"))))
}
