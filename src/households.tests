import tasks
import test_tabs { css }
import server/scenarios { TestClient }
import ./fixtures {
  Steer, admit, id_of, lees, okafors, parks, pounds, prime, start_order, stocked, with_prized_cuts,
}
import ./main { play }
import ./orders { Details }
import ./invitations
import ./trades

with scenarios

test "an organizer adds a household, and sees each share before saving" with test_tabs {
  play(() => {
    (ann, id) = start_order()
    tab = ann.open_tab("/orders/{id}/households")
    expect tab.texts(css(".household .figure")) == ["50%", "25%", "25%"]

    tab.click("Set the shares")
    tab.click("Remove household 3")
    tab.click("Add a household")
    tab.type("Name of household 3", "Grandma")
    tab.type("Parts for household 3", "0")
    tab.click("Save")
    expect tab.is_visible("Enter a whole number from 1 to 100,000.")

    tab.type("Parts for household 3", "3")
    expect tab.texts(css("output")) == ["33.3%", "16.7%", "50%"]
    tab.click("Save")
    expect tab.texts(css(".household h2")) == ["Okafors", "Lees", "Grandma"]
    expect tab.texts(css(".household hgroup p")) == ["2 of 6 parts", "1 of 6 parts", "3 of 6 parts"]
    expect tab.texts(css(".household .figure")) == ["33.3%", "16.7%", "50%"]
  })
}

test "shares are refused if they drop someone, repeat a name, or began from an old screen" {
  play(() => {
    (ann, id) = start_order()
    saved = Shares { households: [okafors, lees, parks] }

    without_ann = Edit.of(saved, Shares { households: [lees, parks] })
    expect ann.send(Server.households.set_shares(id, without_ann)) fails e
      and e.message == "Okafors can't be removed while anyone is in it."

    twins =
      Edit.of(saved, Shares { households: [okafors, lees, Household { ..parks, name: "LEES " }] })
    expect ann.send(Server.households.set_shares(id, twins)) fails e
      and e.message == "Give each household a different name."

    stale = Edit.of(Shares { households: [okafors] }, Shares { households: [okafors, lees] })
    expect ann.send(Server.households.set_shares(id, stale)) fails e
      and e.code == "changed_elsewhere"
  })
}

test "a household that has taken something can't be removed, even with nobody in it" {
  play(() => {
    steer = stocked()
    _ = steer.take_for(steer.cy, parks, [1])
    fixtures.remove_person(steer.ann, steer.id, "cy")
    expect fixtures.set_shares(steer.ann, steer.id, [okafors, lees]) fails e
      and e.message.starts_with("Parks can't be removed, since it has taken")
  })
}

test "a household can't be removed while a request or an offer waits, and then it can" {
  play(() => {
    steer = stocked()
    Steer { id, ann, bo, cy } = steer
    offer = steer.bo_offers(parks, pounds(1, :steak), pounds(1, :ground))
    request = steer.ask_for(cy, parks, 4)
    fixtures.remove_person(ann, id, "cy")

    expect fixtures.set_shares(ann, id, [okafors, lees]) fails e
      and e.message.ends_with("or is in a trade.")
    bo.send(Server.trades.withdraw(id, offer))
    expect fixtures.set_shares(ann, id, [okafors, lees]) fails e
      and e.message == "Parks can't be removed while it has a request waiting."
    ann.send(Server.requests.decline(id, request.id))

    fixtures.set_shares(ann, id, [okafors, lees])
    expect bo.send(Server.trades.list(id))[0].to == "a former household"
  })
}

test "an organizer hands the job to someone else, who then removes them" with test_tabs {
  play(() => {
    (ann, id) = start_order()
    bo = admit(ann, id, lees, "bo")
    kept_code = ann.send(Server.invitations.create(id, parks.id))

    anns_tab = ann.open_tab("/orders/{id}/households")
    anns_tab.click("Manage bo")
    anns_tab.click("Make an organizer")

    bos_tab = bo.open_tab("/orders/{id}/households")
    bos_tab.click("Manage ann")
    bos_tab.click("Remove from the order")
    bos_tab.click("Remove")
    expect bos_tab.texts(css(".people .name")) == ["bo"]
    expect ann.send(Server.orders.summary(id)) fails e and e.kind is :not_found
    expect ann.send(Server.invitations.accept(kept_code)) fails e and e.kind is :not_found
  })
}

test "promoting, demoting, removing and new shares are each in the activity" with test_tabs {
  play(() => {
    steer = with_prized_cuts()
    _ = steer.add_class(prime)
    tab = steer.ann.open_tab("/orders/{steer.id}/households")
    for choice in ["Make an organizer", "Make an ordinary member"] {
      tab.click("Manage bo")
      tab.click(choice)
    }

    tab.click("Manage cy")
    tab.click("Remove from the order")
    tab.click("Remove")
    expect tab.has_text(css(".household[aria-label=C]"), "Nobody has joined yet.")

    tab.click("Set the shares")
    tab.type("Parts for household 1", "2")
    tab.click("Save")
    tab.click("Activity")
    expect tab.texts(css(".events p"))[..4] == [
      "ann set the shares, in parts: A 2, B 1, C 1",
      "ann removed cy from the order",
      "ann made bo an ordinary member",
      "ann made bo an organizer",
    ]

    expect steer.left_in(:own(steer.own_class("Prime").id)) == [4.5, 2.25, 2.25]
  })
}

test "a member isn't offered an organizer's buttons, and is refused their calls" with test_tabs {
  play(() => {
    (ann, id) = start_order()
    bo = admit(ann, id, lees, "bo")
    expect bo.open_tab("/orders/{id}/households").count(css("main button")) == 0
    expect not bo.open_tab("/orders/{id}").is_visible("Edit the order")

    greedy = Shares { households: [okafors, Household { ..lees, parts: 9 }, parks] }
    shares = Edit.of(Shares { households: [okafors, lees, parks] }, greedy)
    details = Edit.of(Details { name: "Fall steer" }, Details { name: "Mine" })
    replies = [
      bo.post_call(Server.households.set_shares(id, shares)),
      bo.post_call(Server.orders.update(id, details)),
      bo.post_call(Server.households.set_organizer(id, id_of(bo, id, "bo"), true)),
      bo.post_call(Server.households.remove_person(id, id_of(bo, id, "ann"))),
    ]
    expect replies.all(reply => reply.contains("Only an organizer can do that."))
  })
}

test "an organizer's links end when they're demoted" {
  play(() => {
    (ann, id) = start_order()
    bo = admit(ann, id, lees, "bo")
    fixtures.set_organizer(ann, id, "bo", is_organizer: true)
    code = bo.send(Server.invitations.create(id, parks.id))
    fixtures.set_organizer(ann, id, "bo", is_organizer: false)
    expect bo.send(Server.invitations.preview(code)) fails e and e.kind is :not_found
  })
}

test "if two organizers demote each other at once, one of them is left" {
  play(() => {
    (ann, id) = start_order()
    bo = admit(ann, id, lees, "bo")
    fixtures.set_organizer(ann, id, "bo", is_organizer: true)
    expect fixtures.remove_person(ann, id, "ann") fails e
      and e.message == "Ask another organizer to change your own place."

    rivals = [(copy ann, id_of(ann, id, "bo")), (copy bo, id_of(ann, id, "ann"))]
    _ = tasks.map_index(
      2,
      i => rivals[i].0.post_call(Server.households.set_organizer(id, rivals[i].1, false)),
    )
    expect ann.send(Server.households.people(id)).count(person => person.is_organizer) == 1
  })
}
