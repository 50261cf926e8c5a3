import test_tabs { css }
import server/scenarios { TestClient, becomes_true, wait }
import ./fixtures {
  Steer, house_a, house_b, house_c, in_thirds, lees, parks, prime, remove_person, stocked,
  with_prized_cuts, with_steak_gone,
}
import ./main { play }
import ./takes

with scenarios

test "approving gives the package to one household, and ends the other's request for it" {
  play(() => {
    steer = stocked()
    (bos, cys) = (steer.ask_for(steer.bo, lees, 4), steer.ask_for(steer.cy, parks, 4))
    expect steer.taken_numbers() == []

    steer.approve(bos)
    expect steer.latest_event()
      == "ann approved #4 Porterhouse (3.50 lb) for Lees, 1.50 lb over their share"
    expect steer.taken_numbers() == [4]
      and steer.request_statuses() == [(4, :lapsed), (4, :approved)]
    expect steer.approve(cys) fails e
      and e.message == "#4 Porterhouse has since been taken, changed or removed."
  })
}

test "a household that's over in steak can take no more of it, but still gets ground beef that fits" {
  play(() => {
    steer = stocked()
    steer.approve(steer.ask_for(steer.bo, lees, 4))
    expect steer.take_for(steer.bo, lees, [1]) fails e and e.message.contains("2.50 lb over")
    _ = steer.take_for(steer.bo, lees, [7])
  })
}

test "an organizer doesn't approve a larger excess than the one they were shown" {
  play(() => {
    steer = stocked()
    seen = steer.ask_for(steer.bo, lees, 4)
    _ = steer.take_for(steer.bo, lees, [3])
    expect steer.approve(seen) fails e and e.code == "changed_elsewhere"
  })
}

test "an organizer doesn't approve more over the total than they were shown" {
  play(() => {
    steer = stocked()
    seen = steer.ask_for(steer.bo, lees, 4)
    _ = steer.take_for(steer.bo, lees, [7])
    steer.approve_for(lees, 5)
    expect steer.approve(seen) fails e and e.code == "changed_elsewhere"
  })
}

test "a member can't answer a request, ask twice, or act for another household" {
  play(() => {
    steer = stocked()
    question = steer.ask_for(steer.bo, lees, 4)
    expect steer.ask_for(steer.bo, lees, 4) fails e and e.message.contains("already a request")

    replies = [
      steer.bo.post_call(Server.requests.approve(steer.id, Seen.of(question))),
      steer.cy.post_call(Server.requests.decline(steer.id, question.id)),
      steer.cy.post_call(Server.requests.withdraw(steer.id, question.id)),
      steer.cy.post_call(Server.requests.ask(steer.id, lees.id, steer.item(5), "")),
    ]
    expect replies.all(reply => reply.status() == 403)
  })
}

test "a request that has been withdrawn can't be approved" {
  play(() => {
    steer = stocked()
    question = steer.ask_for(steer.bo, lees, 4)
    steer.bo.send(Server.requests.withdraw(steer.id, question.id))
    expect steer.approve(question) fails e
      and e.message == "That request has already been withdrawn."
  })
}

test "a request lapses when its package is taken, corrected or removed" {
  play(() => {
    steer = stocked()
    for number in 3..=6 { _ = steer.ask_for(steer.bo, lees, number) }
    _ = steer.take_for(steer.cy, parks, [3])
    steer.correct(4, weight: 3)
    steer.ann.send(Server.packages.remove(steer.id, steer.items([5])))
    expect steer.request_statuses() == [(6, :waiting), (5, :lapsed), (4, :lapsed), (3, :lapsed)]
  })
}

test "a household can have ten requests waiting" {
  play(() => {
    steer = stocked()
    for number in 1..=10 { _ = steer.ask_for(steer.bo, lees, number) }
    expect steer.ask_for(steer.bo, lees, 11) fails e and e.message.contains("Withdraw one first.")
    _ = steer.ask_for(steer.cy, parks, 11)
  })
}

// ## Through the page

test "a member asks, the organizer is shown that and approves, and the package is theirs"
    with test_tabs {
  play(() => {
    steer = stocked()
    desk = steer.ann.open_tab("/orders/{steer.id}")
    phone = steer.bo.open_tab("/orders/{steer.id}/freezer")
    phone.click("Ask for #4 Porterhouse")
    phone.type("Note, if you like", "For our anniversary")
    phone.click("Send the request")
    expect phone.is_visible("Asked") and not phone.is_visible("Ask for #4 Porterhouse")
    expect steer.cy.open_tab("/orders/{steer.id}/freezer").is_visible("Ask for #4 Porterhouse")

    expect becomes_true(5s, () => desk.texts(css("nav .count")) == ["1"])
    expect phone.count(css("nav .count")) == 0
    wait(1s)
    desk.click("1 request is waiting for your answer.")
    expect desk.is_visible("For our anniversary")
      and desk.is_visible("This would put them 1.50 lb over in steak.")
    desk.click("Approve #4 Porterhouse for Lees")
    expect desk.texts(css(".settled .badge")) == ["Approved"] and desk.count(css("nav .count")) == 0

    // Being over in steak doesn't stop a basket of something else that fits the total.
    wait(1s)
    phone.click("Select #7 Ground beef")
    expect phone.is_enabled("Take it")

    phone.click("Taken")
    expect phone.is_visible("bo, approved by ann")
  })
}

test "a package that fits its class but not the total can be asked for and approved"
    with test_tabs {
  play(() => {
    steer = with_steak_gone()
    _ = steer.take_for(steer.ann, house_a, [4, 5])
    _ = steer.ask_for(steer.ann, house_a, 7)
    desk = steer.ann.open_tab("/orders/{steer.id}/requests")
    expect desk.texts(css(".proposal .alert")) == ["This would put them 1.00 lb over their total."]

    desk.click("Approve #7 Ground beef for A")
    expect steer.latest_event()
      == "ann approved #7 Ground beef (1.00 lb) for A, 1.00 lb over their total"
    desk.visit("/orders/{steer.id}")
    expect desk.texts(css("h1")) == ["1.00 lb over"]
    expect desk.texts(css(".balance .figure")) == ["4.00 lb over", "3.00 lb left"]
  })
}

test "a request that's over in both its class and the total gives both" with test_tabs {
  play(() => {
    steer = stocked()
    steer.approve_for(lees, 4)
    _ = steer.ask_for(steer.bo, lees, 6)
    over = "2.01 lb over in roast, and 0.51 lb over their total"
    desk = steer.ann.open_tab("/orders/{steer.id}/requests")
    expect desk.texts(css(".proposal .alert")) == ["This would put them {over}."]

    desk.click("Approve #6 Chuck roast for Lees")
    expect steer.latest_event() == "ann approved #6 Chuck roast (3.51 lb) for Lees, {over}"
  })
}

test "the asker can withdraw, the organizer can decline, and others only watch" with test_tabs {
  play(() => {
    steer = stocked()
    for number in [4, 5] { _ = steer.ask_for(steer.bo, lees, number) }
    screen = "/orders/{steer.id}/requests"
    expect steer.cy.open_tab(screen).count(css("main button")) == 0

    phone = steer.bo.open_tab(screen)
    expect phone.texts(css("main button")) == ["Withdraw", "Withdraw"]
    phone.click("Withdraw #4 Porterhouse for Lees")
    steer.ann.open_tab(screen).click("Decline #5 Chuck roast for Lees")
    expect becomes_true(5s, () => phone.texts(css(".settled .badge")) == ["Declined", "Withdrawn"])
    expect steer.taken_numbers() == []

    phone.visit("/orders/{steer.id}/freezer")
    expect phone.is_visible("Ask for #4 Porterhouse") and not phone.is_visible("Asked")
  })
}

test "a request can't be approved once whoever made it has been removed" with test_tabs {
  play(() => {
    steer = stocked()
    question = steer.ask_for(steer.bo, lees, 4)
    remove_person(steer.ann, steer.id, "bo")

    refusal = "This was asked for by bo, who can no longer take for Lees."
    expect steer.approve(question) fails e and e.message == refusal

    desk = steer.ann.open_tab("/orders/{steer.id}/requests")
    expect desk.is_visible(refusal) and desk.is_disabled("Approve #4 Porterhouse for Lees")
    desk.click("Decline #4 Porterhouse for Lees")
    expect steer.request_statuses() == [(4, :declined)]
  })
}

test "a request that's declined after 30 newer ones were settled is listed first" with test_tabs {
  play(() => {
    steer = in_thirds()
    oldest = steer.ask_for(steer.bo, house_b, 1)
    for _ in 1..=30 {
      steer.cy.send(Server.requests.withdraw(steer.id, steer.ask_for(steer.cy, house_c, 2).id))
    }

    steer.ann.send(Server.requests.decline(steer.id, oldest.id))
    expect steer.bo.open_tab("/orders/{steer.id}/requests").texts(css(".settled li"))
      == ["#1 Sirloin (4.00 lb) For B Declined"]
        + List<Text>.filled(29, "#2 Sirloin (4.00 lb) For C Withdrawn")
  })
}

test "a request that has come to fit says so, and is approved with nothing about being over"
    with test_tabs {
  play(() => {
    steer = with_prized_cuts()
    class = steer.add_class(prime)
    screen = "/orders/{steer.id}/requests"
    receipts = steer.take_for(steer.bo, house_b, [1])
    _ = steer.ask_for(steer.bo, house_b, 2)
    expect steer.bo.open_tab(screen).texts(css(".proposal .alert"))
      == ["This would put them 1.00 lb over in Prime."]

    steer.bo.send(Server.takes.put_back(steer.id, receipts))
    desk = steer.ann.open_tab(screen)
    expect desk.texts(css(".proposal .alert")) == ["This now fits their share."]
    desk.click("Approve #2 Ribeye for B")
    expect steer.latest_event() == "ann approved #2 Ribeye (2.00 lb) for B"
    expect steer.left_in(class) == [3, 1, 3]
  })
}

test "a request that's withdrawn, declined or overtaken says how it ended" with test_tabs {
  play(() => {
    steer = with_prized_cuts()
    _ = steer.add_class(prime)
    Steer { id, ann, bo, cy } = steer
    _ = steer.take_for(bo, house_b, [1])
    bo.send(Server.requests.withdraw(id, steer.ask_for(bo, house_b, 2).id))
    expect steer.latest_event() == "bo withdrew the request for #2 Ribeye from B"
    ann.send(Server.requests.decline(id, steer.ask_for(bo, house_b, 2).id))
    expect steer.latest_event() == "ann declined the request for #2 Ribeye from B"

    _ = steer.ask_for(bo, house_b, 2)
    _ = steer.take_for(cy, house_c, [2])
    phone = bo.open_tab("/orders/{id}/requests")
    expect phone.is_visible("Settled lately")
    expect phone.texts(css(".settled .badge")) == ["Gone or changed", "Declined", "Withdrawn"]
  })
}
