import tasks
import test_tabs { css }
import server/scenarios { TestClient, wait }
import ./fixtures {
  Steer, admit, house_a, house_b, house_c, in_thirds, lees, okafors, parks, pounds, remove_person,
  stocked, with_steak_gone,
}
import ./invitations
import ./main { play }
import ./records { Household }
import ./takes { Receipt }

with scenarios

const steak = pounds(1.5, :steak)
const ground = pounds(3, :ground)

test "an offer moves nothing until it's accepted, and then a bigger steak fits" {
  play(() => {
    steer = stocked()
    id = steer.bo_offers(parks, steak, ground)
    expect steer.left_in(:steak) == [4, 2, 2]

    steer.cy.send(Server.trades.accept(steer.id, id))
    expect steer.left_in(:steak) == [4, 0.5, 3.5] and steer.left_in(:ground) == [6, 6, 0]
    expect steer.latest_event()
      == "cy accepted a trade of 1.50 lb of steak from Lees for 3.00 lb of ground beef from Parks"

    _ = steer.take_for(steer.cy, parks, [4])
    expect steer.take_for(steer.bo, lees, [1]) fails e and e.message.contains("0.50 lb over")
  })
}

test "only the household that was asked can answer, and not even an organizer can for them" {
  play(() => {
    steer = stocked()
    id = steer.bo_offers(parks, steak, ground)
    for person in [copy steer.ann, copy steer.bo, admit(steer.ann, steer.id, lees, "di")] {
      expect person.send(Server.trades.accept(steer.id, id)) fails e and e.kind is :forbidden
      expect person.send(Server.trades.decline(steer.id, id)) fails e and e.kind is :forbidden
    }

    expect steer.ann.send(Server.trades.withdraw(steer.id, id)) fails e and e.kind is :forbidden
  })
}

test "an offer has to be to someone else, between two classes, and for what both have" {
  play(() => {
    steer = stocked()
    (to, gives, refusal) = each(
      (lees.id, steak, "Choose a household other than your own."),
      (HouseholdId(99), steak, "That household is no longer in this order."),
      (parks.id, ground, "Trade one class for a different one."),
      (parks.id, pounds(2.01, :steak), "There's only 2.00 lb of steak left for Lees to trade."),
    )
    expect steer.bo.send(Server.trades.offer(steer.id, to, gives, ground, "")) fails e
      and e.message == refusal
  })
}

test "an offer can't be accepted once either side has taken what it would give" {
  play(() => {
    steer = stocked()
    id = steer.bo_offers(parks, steak, ground)
    (household, number, refusal) = each(
      (lees, 3, "There's no steak left for Lees to trade."),
      (parks, 7, "There's only 1.00 lb of ground beef left for Parks to trade."),
    )
    _ = steer.take_for(steer.ann, household, [number])
    expect steer.cy.send(Server.trades.accept(steer.id, id)) fails e and e.message == refusal
  })
}

test "steak that's offered to two households, who accept at once, goes to one" {
  play(() => {
    steer = stocked()
    simulate(only: [], () => {
      rivals = [
        (copy steer.ann, steer.bo_offers(okafors, steak, ground)),
        (copy steer.cy, steer.bo_offers(parks, steak, ground)),
      ]
      replies =
        tasks.map_index(2, i => rivals[i].0.post_call(Server.trades.accept(steer.id, rivals[i].1)))
      expect replies.count(reply => reply.status() == 200) == 1
      expect steer.left_in(:steak)[1] == 0.5 and steer.left_in(:steak).sum() == 8
    })
  })
}

test "whichever comes first of withdrawing and accepting is final" {
  play(() => {
    steer = stocked()
    (first, second) = (steer.bo_offers(parks, steak, ground), steer.bo_offers(parks, steak, ground))
    steer.bo.send(Server.trades.withdraw(steer.id, first))
    expect steer.cy.send(Server.trades.accept(steer.id, first)) fails e
      and e.message == "That offer has already been withdrawn."

    steer.cy.send(Server.trades.accept(steer.id, second))
    too_late = "That offer has already been accepted."
    expect steer.bo.send(Server.trades.withdraw(steer.id, second)) fails e and e.message == too_late
    expect steer.cy.send(Server.trades.accept(steer.id, second)) fails e and e.message == too_late
  })
}

test "someone who comes back in the other household can't accept their own offer" {
  play(() => {
    steer = stocked()
    id = steer.bo_offers(parks, steak, ground)
    remove_person(steer.ann, steer.id, "bo")
    steer.bo.send(
      Server.invitations.accept(steer.ann.send(Server.invitations.create(steer.id, parks.id)))
    )
    expect steer.bo.send(Server.trades.accept(steer.id, id)) fails e and e.kind is :forbidden
  })
}

test "an offer can't be accepted once whoever made it has been removed" {
  play(() => {
    steer = stocked()
    crumb = pounds(0.01, :ground)
    mal = admit(steer.ann, steer.id, lees, "mal")
    mal.send(Server.trades.offer(steer.id, parks.id, steak, crumb, ""))
    remove_person(steer.ann, steer.id, "mal")

    refusal = "This was offered by mal, who is no longer in Lees."
    listed = copy steer.cy.send(Server.trades.list(steer.id))[0]
    expect steer.cy.send(Server.trades.accept(steer.id, listed.id)) fails e and e.message == refusal
    expect listed.problem == refusal and steer.left_in(:steak) == [4, 2, 2]
    steer.bo.send(Server.trades.withdraw(steer.id, listed.id))
  })
}

test "a household can have ten offers open" {
  play(() => {
    steer = stocked()
    for _ in 1..=10 { _ = steer.bo_offers(parks, steak, ground) }
    expect steer.bo_offers(okafors, steak, ground) fails e
      and e.message.contains("Withdraw one first.")
  })
}

test "steak that's gone can't be offered or asked for" {
  play(() => {
    steer = with_steak_gone()
    expect steer.bo_offers(house_c, pounds(4, :steak), pounds(4, :ground)) fails e
      and e.message
        == "The freezer holds 0.00 lb of steak, but this would leave C with 4.00 lb to take."

    (pound, crumb) = (pounds(1, :ground), pounds(0.01, :steak))
    expect steer.cy.send(Server.trades.offer(steer.id, house_b.id, pound, crumb, "")) fails e
      and e.message
        == "The freezer holds 0.00 lb of steak, but this would leave C with 0.01 lb to take."
  })
}

test "a household that's over can trade back to zero, but not go over its total" {
  play(() => {
    steer = with_steak_gone()
    expect steer.bo_offers(house_a, pounds(3.99, :steak), pounds(6, :ground)) fails e
      and e.message == "That would put A 0.01 lb over their total."

    steer.ann.send(
      Server.trades.accept(
        steer.id,
        steer.bo_offers(house_a, pounds(4, :steak), pounds(6, :ground)),
      )
    )
    expect steer.left_in(:steak) == [0, 0, 0] and steer.left_in(:ground) == [0, 12, 6]
  })
}

test "the weight that a trade costs has to fit the total when it's accepted, too" {
  play(() => {
    steer = with_steak_gone()
    (costly, even) = (
      steer.bo_offers(house_a, pounds(1, :steak), pounds(3, :ground)),
      steer.bo_offers(house_a, pounds(1, :steak), pounds(1, :ground)),
    )
    for number in 4..=6 { steer.approve_for(house_a, number) }
    expect steer.ann.send(Server.trades.accept(steer.id, costly)) fails e
      and e.message == "That would put A 3.00 lb over their total."

    // A is 1 lb over in total, which doesn't stop a trade that costs it no weight.
    steer.ann.send(Server.trades.accept(steer.id, even))
    expect steer.left_in(:steak) == [-3, 3, 0] and steer.left_in(:ground) == [2, 7, 6]
  })
}

// ## Through the page

test "one household offers, the other accepts, and both see their new balances" with test_tabs {
  play(() => {
    steer = stocked()
    bos = steer.bo.open_tab("/orders/{steer.id}/trades")
    bos.click("Offer a trade")
    bos.type("Trade with", "Okafors")
    bos.type("We give", "Steak")
    bos.type("Pounds we give", "2.5")
    bos.type("We get", "Ground")
    bos.type("Pounds we get", "4")
    expect bos.texts(css(".portion small")) == ["Lees: 2.00 lb left", "Okafors: 6.00 lb left"]
    bos.click("Send the offer")
    expect bos.is_visible("There's only 2.00 lb of steak left for Lees to trade.")

    bos.type("Pounds we give", "1.25")
    bos.click("Send the offer")
    expect bos.texts(css(".trade-side")) == ["You give 1.25 lb Steak", "You get 4.00 lb Ground"]
    expect bos.texts(css(".proposal button")) == ["Withdraw"] and bos.count(css("nav .count")) == 0

    anns = steer.ann.open_tab("/orders/{steer.id}")
    anns.click("1 trade is waiting for your answer.")
    expect anns.texts(css(".trade-side")) == ["You get 1.25 lb Steak", "You give 4.00 lb Ground"]
    anns.click("Accept")
    expect anns.has_text(
      css("dialog"),
      "You give 4.00 lb of ground beef, and get 1.25 lb of steak.",
    )
    anns.click("Make the trade")
    expect anns.texts(css(".settled li"))
      == ["1.25 lb of steak for 4.00 lb of ground beef Offered by Lees to Okafors accepted"]

    anns.click("Share")
    expect anns.texts(css(".balance .figure")) == ["5.25 lb left", "3.01 lb left", "2.00 lb left"]
    expect anns.texts(css(".beef-steak .sums")) == ["Share 4.00 lb Traded +1.25 lb Taken 0.00 lb"]
    expect anns.attribute(css(".beef-ground .gauge div"), "style")?.contains("100%") == true

    bos.visit("/orders/{steer.id}")
    expect bos.texts(css(".beef-steak .sums")) == ["Share 2.00 lb Traded -1.25 lb Taken 0.00 lb"]
    expect bos.is_visible("You've taken 0.00 lb of your 9.25 lb.")
  })
}

test "an offer that can no longer be met says so, and a third household only watches"
    with test_tabs {
  play(() => {
    steer = stocked()
    _ = steer.bo_offers(parks, steak, ground)
    _ = steer.take_for(steer.bo, lees, [1])

    anns = steer.ann.open_tab("/orders/{steer.id}/trades")
    expect anns.texts(css(".trade-side"))
      == ["From Lees 1.50 lb Steak", "From Parks 3.00 lb Ground"]
    expect anns.count(css(".proposal button")) == 0

    cys = steer.cy.open_tab("/orders/{steer.id}/trades")
    expect cys.is_visible("There's only 1.00 lb of steak left for Lees to trade.")
    expect cys.is_disabled("Accept")
    cys.click("Decline")
    expect cys.texts(css(".outcome")) == ["declined"] and steer.left_in(:ground) == [6, 3, 3]
  })
}

test "an offer can't be accepted while its steak is gone, and can once that's put back"
    with test_tabs {
  play(() => {
    steer = in_thirds()
    _ = steer.take_for(steer.ann, house_a, [1])
    _ = steer.take_for(steer.cy, house_c, [3])
    id = steer.bo_offers(house_c, pounds(4, :steak), pounds(4, :ground))
    steer.approve_for(house_a, 2)

    refusal = "The freezer holds 0.00 lb of steak, but this would leave C with 4.00 lb to take."
    cys = steer.cy.open_tab("/orders/{steer.id}/trades")
    expect cys.texts(css(".proposal .alert")) == [refusal, "The freezer is 4.00 lb short of steak."]
    expect cys.is_disabled("Accept") and cys.is_enabled("Decline")
    expect steer.cy.send(Server.trades.accept(steer.id, id)) fails e and e.message == refusal

    at = steer.ann.send(Server.takes.list(steer.id))[1].at
    steer.ann.send(Server.takes.put_back(steer.id, [Receipt { number: 2, at }]))
    wait(5s)
    expect cys.count(css(".proposal .alert")) == 0
    cys.click("Accept")
    cys.click("Make the trade")
    expect steer.left_in(:steak) == [0, 0, 4]
  })
}

test "a household can trade for all that the freezer holds, and is told that it's short"
    with test_tabs {
  play(() => {
    steer = in_thirds(steaks: "4 6 2")
    steer.approve_for(house_a, 2)
    expect steer.bo_offers(house_c, pounds(2.01, :steak), pounds(1, :ground)) fails e
      and e.message
        == "The freezer holds 6.00 lb of steak, but this would leave C with 6.01 lb to take."

    _ = steer.bo_offers(house_c, pounds(2, :steak), pounds(1, :ground))
    cys = steer.cy.open_tab("/orders/{steer.id}/trades")
    expect cys.texts(css(".proposal .alert")) == ["The freezer is 2.00 lb short of steak."]
    cys.click("Accept")
    cys.click("Make the trade")
    expect steer.left_in(:steak) == [-2, 2, 6]
  })
}

test "an offer that's declined after 30 newer ones were withdrawn is listed first" with test_tabs {
  play(() => {
    steer = in_thirds()
    oldest = steer.bo_offers(house_c, steak, ground)
    for _ in 1..=30 {
      steer.bo.send(Server.trades.withdraw(steer.id, steer.bo_offers(house_a, steak, ground)))
    }

    steer.cy.send(Server.trades.decline(steer.id, oldest))
    expect steer.bo.open_tab("/orders/{steer.id}/trades").texts(css(".settled .outcome"))
      == ["declined"] + List<Text>.filled(29, "withdrawn")
  })
}
