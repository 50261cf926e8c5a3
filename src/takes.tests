import calls { Edit }
import tasks
import test_tabs { css }
import server/scenarios { becomes_true, kill, start, wait }
import ../share/beef { Label, Portion }
import ./fixtures {
  Steer, house_a, house_b, lees, okafors, parks, pounds, prime, set_organizer, set_shares, stocked,
  with_prized_cuts, with_steak_gone,
}
import ./main { play }
import ./trades

with scenarios

test "a household can take exactly its share of a class, and not a hundredth more" {
  play(() => {
    steer = stocked()
    steer.correct(1, weight: 0.99)
    steer.correct(3, weight: 2.01)
    expect steer.take_for(steer.bo, lees, [3]) fails e
      and e.message.starts_with("That would put Lees 0.01 lb over in steak.")

    steer.correct(1, weight: 1)
    steer.correct(3, weight: 2)
    _ = steer.take_for(steer.bo, lees, [3])
    expect steer.latest_event() == "bo took #3 Ribeye (2.00 lb) for Lees"
  })
}

test "packages that fit one by one, but not together, are all left in the freezer" {
  play(() => {
    steer = stocked()
    expect steer.take_for(steer.bo, lees, [7, 1, 2]) fails e
      and e.message.contains("0.50 lb over in steak")
    expect steer.take_for(steer.bo, lees, [1, 1]) fails e and e.kind is :invalid
    expect steer.taken_numbers() == []
  })
}

test "a household that's over in steak gets only as much ground beef as fits its total" {
  play(() => {
    steer = with_steak_gone()
    refusal =
      "That would put A 1.00 lb over their total. Take less, trade for more, or ask the organizer."
    expect steer.take_for(steer.ann, house_a, [4, 5, 6]) fails e and e.message == refusal
    expect steer.taken_numbers() == [1, 2, 3]

    _ = steer.take_for(steer.ann, house_a, [4, 5])
    expect steer.take_for(steer.ann, house_a, [6]) fails e and e.message == refusal
  })
}

test "a take and a trade at once can't both spend the same total" {
  play(() => {
    steer = with_steak_gone()
    offer = steer.bo_offers(house_a, pounds(1, :steak), pounds(3, :ground))
    items = steer.items([4])
    simulate(only: [], () => {
      replies = tasks.map_index(2, i => if i == 0 {
        steer.ann.post_call(Server.trades.accept(steer.id, offer))
      } else {
        steer.ann.post_call(Server.takes.take_out(steer.id, house_a.id, items))
      })

      expect replies.count(reply => reply.status() == 200) == 1
      expect replies.count(reply => reply.contains("1.00 lb over their total")) == 1
    })
  })
}

test "of three households that reach for one package at once, one gets it" {
  play(() => {
    steer = stocked()
    simulate(only: [], () => {
      rivals = [(copy steer.ann, okafors.id), (copy steer.bo, lees.id), (copy steer.cy, parks.id)]
      ribeye = steer.items([1])
      replies = tasks.map_index(
        3,
        i => rivals[i].0.post_call(Server.takes.take_out(steer.id, rivals[i].1, ribeye)),
      )
      expect replies.count(reply => reply.status() == 200) == 1
      expect replies.count(reply => reply.contains("#1 Ribeye has already been taken by")) == 2
    })
  })
}

test "two takes at once can't both spend the same share" {
  play(() => {
    steer = stocked()
    simulate(only: [], () => {
      takers = [(copy steer.ann, steer.items([1])), (copy steer.bo, steer.items([2]))]
      _ = tasks.map_index(
        2,
        i => takers[i].0.post_call(Server.takes.take_out(steer.id, lees.id, takers[i].1)),
      )
      expect steer.taken_numbers().size == 1
    })
  })
}

test "only an organizer takes for another household, and it still has to fit" {
  play(() => {
    steer = stocked()
    expect steer.take_for(steer.bo, parks, [1]) fails e and e.kind is :forbidden
    expect steer.take_for(steer.ann, parks, [4]) fails e and e.message.contains("1.50 lb over")
    _ = steer.take_for(steer.ann, parks, [1])
  })
}

test "a package that has been taken can't be corrected or removed" {
  play(() => {
    steer = stocked()
    item = steer.item(1)
    _ = steer.take_for(steer.bo, lees, [1])
    refusal = "#1 Ribeye has already been taken by Lees."
    lighter = Edit.of(item.label, Label { ..item.label, weight: 0.5 })
    expect steer.ann.send(Server.packages.relabel(steer.id, 1, lighter)) fails e
      and e.message == refusal
    expect steer.ann.send(Server.packages.remove(steer.id, [item])) fails e and e.message == refusal
  })
}

test "a household has an hour to put its package back, and then it takes an organizer" {
  play(() => {
    steer = stocked()
    [ribeye, ground] = steer.take_for(steer.bo, lees, [1, 7]) else panic("there are two")
    expect steer.cy.send(Server.takes.put_back(steer.id, [ribeye])) fails e and e.kind is :forbidden

    wait(59m)
    steer.bo.send(Server.takes.put_back(steer.id, [ribeye]))
    wait(1m)
    expect steer.bo.send(Server.takes.put_back(steer.id, [ground])) fails e
      and e.message == "That was taken over an hour ago, so ask the organizer to put it back."
    steer.ann.send(Server.takes.put_back(steer.id, [ground]))
    expect steer.taken_numbers() == []
  })
}

test "an old screen can't put back a newer take" {
  play(() => {
    steer = stocked()
    receipts = steer.take_for(steer.bo, lees, [1])
    steer.bo.send(Server.takes.put_back(steer.id, receipts))
    _ = steer.take_for(steer.cy, parks, [1])
    expect steer.ann.send(Server.takes.put_back(steer.id, receipts)) fails e
      and e.message == "#1 was already put back, and has been taken again."
  })
}

test "a take is saved once, through a crash, a failing disk and a restart" {
  play(() => {
    steer = stocked()
    same_call = steer.bo.with_header("idempotency-key", "first-take")
    taking = Server.takes.take_out(steer.id, lees.id, steer.items([1, 7]))
    _ = simulate(() => same_call.post_call(taking))
    _ = same_call.send(taking)
    kill()
    start([])
    _ = same_call.send(taking)
    expect steer.taken_numbers() == [1, 7]
  })
}

// ## Through the page

test "a member follows a link to the steaks that fit, takes one, and undoes that" with test_tabs {
  play(() => {
    steer = stocked()
    tab = steer.bo.open_tab("/orders/{steer.id}")
    tab.click("3 to choose from")
    expect tab.texts(css(".package")) == ["#1 Ribeye", "#2 Ribeye", "#3 Ribeye"]

    tab.click("Take #1 Ribeye")
    expect tab.is_visible("Took #1 Ribeye (1.00 lb) for Lees.") and tab.count(css(".package")) == 0
    tab.click("Undo")
    expect tab.count(css(".package")) == 3 and steer.taken_numbers() == []
  })
}

test "someone who leaves while Undo is offered isn't told that their take may be lost"
    with test_tabs {
  play(() => {
    steer = stocked()
    tab = steer.bo.open_tab("/orders/{steer.id}/freezer")
    tab.click("Take #1 Ribeye")
    expect tab.is_visible("Undo")
    tab.reload()
    expect tab.browser_messages().is_empty()
      and not tab.screen().contains("may not have been saved")
  })
}

test "the freezer shows what's left in each class, and a press narrows the list to it"
    with test_tabs {
  play(() => {
    steer = stocked()
    _ = steer.take_for(steer.bo, lees, [2])
    tab = steer.bo.open_tab("/orders/{steer.id}/freezer")
    expect tab.texts(css(".class-chips strong")) == ["0.50 lb left", "1.50 lb left", "3.00 lb left"]

    tab.click(css(".class-chips .beef-steak", showing: "left"))
    tab.click(css(".class-chips .beef-roast", showing: "left"))
    expect tab.texts(css(".package")) == ["#5 Chuck roast", "#6 Chuck roast"]
    tab.click(css(".class-chips .beef-roast", showing: "left"))
    expect tab.count(css(".package")) == 11
  })
}

test "each package says whether it fits, for whichever household an organizer picks"
    with test_tabs {
  play(() => {
    steer = stocked()
    _ = steer.take_for(steer.cy, parks, [1])
    tab = steer.ann.open_tab("/orders/{steer.id}/freezer?filter=class:steak,class:roast")
    expect tab.texts(css(".fit")) == ["Fits", "Fits", "Fits", "Fits", "0.50 lb over"]

    tab.type("Taking for", "Parks")
    expect tab.texts(css(".fit"))
      == ["0.50 lb over", "1.00 lb over", "2.50 lb over", "1.00 lb over", "2.01 lb over"]
    expect not tab.is_visible("Take #2 Ribeye")

    tab.type("Taking for", "Lees")
    tab.click("Take #2 Ribeye")
    expect steer.latest_event() == "ann took #2 Ribeye (1.50 lb) for Lees"
  })
}

test "an organizer who is demoted while taking for others is shown their own share" with test_tabs {
  play(() => {
    steer = stocked()
    set_organizer(steer.ann, steer.id, "bo", is_organizer: true)
    tab = steer.bo.open_tab("/orders/{steer.id}/freezer")
    tab.type("Taking for", "Okafors")
    set_organizer(steer.ann, steer.id, "bo", is_organizer: false)
    wait(5s)
    expect tab.texts(css(".class-chips strong")) == ["2.00 lb left", "1.50 lb left", "3.00 lb left"]

    tab.click("Take #1 Ribeye")
    expect steer.latest_event() == "bo took #1 Ribeye (1.00 lb) for Lees"
  })
}

test "a freezer that's left open shows what a newly opened one would" with test_tabs {
  play(() => {
    steer = stocked()
    gran = Household { id: HouseholdId(4), name: "Gran", parts: 3 }
    set_shares(steer.ann, steer.id, [okafors, lees, parks, gran])
    set_organizer(steer.ann, steer.id, "bo", is_organizer: true)
    _ = steer.ask_for(steer.bo, lees, 4)

    (address, choice) = ("/orders/{steer.id}/freezer", each("Lees", "Okafors", "Gran"))
    left_open = steer.bo.open_tab(address)
    left_open.type("Taking for", choice)

    still_organizes = each(true, false)
    remaining = each<List<Household>>([okafors, lees, parks], [gran, okafors, lees, parks])
    set_organizer(steer.ann, steer.id, "bo", is_organizer: still_organizes)
    set_shares(steer.ann, steer.id, remaining)
    wait(5s)

    fresh = steer.bo.open_tab(address)
    if still_organizes and remaining.any(it => it.name == choice) {
      fresh.type("Taking for", choice)
    }

    expect left_open.screen() == fresh.screen()
    if still_organizes {
      expect left_open.value("Taking for") == fresh.value("Taking for")
    }
  })
}

test "ticked packages are added up, and are taken once whatever the network does" with test_tabs {
  play(() => {
    steer = stocked()
    tab = steer.bo.open_tab("/orders/{steer.id}/freezer")
    for title in ["#1 Ribeye", "#2 Ribeye", "#7 Ground beef"] { tab.click("Select {title}") }
    expect tab.is_visible("3 packages (4.50 lb): Ribeye #1–2, Ground beef #7")
      and tab.is_visible("That's 0.50 lb over in steak.")
    expect tab.is_disabled("Take these")

    tab.click("Select #1 Ribeye")
    tab.set_network(each(:ok, :lost_request(1), :lost_reply(1)))
    tab.click("Take these")
    wait(45s)
    expect steer.taken_numbers() == [2, 7]
    expect tab.is_visible("10 packages, 22.51 lb")
      and not tab.screen().contains("already been taken")
  })
}

test "the freezer's ticks, badges, filter and buttons all go by the total too" with test_tabs {
  play(() => {
    steer = with_steak_gone()
    tab = steer.ann.open_tab("/orders/{steer.id}/freezer?filter=fit:fits")
    for number in 4..=6 { tab.click("Select #{number} Ground beef") }
    expect tab.is_visible("That's 1.00 lb over the total for A.") and tab.is_disabled("Take these")

    tab.click("Select #6 Ground beef")
    tab.click("Take these")
    expect steer.taken_numbers() == [1, 2, 3, 4, 5] and tab.count(css(".package")) == 0

    tab.visit("/orders/{steer.id}/freezer?filter=fit:over")
    expect tab.texts(css(".fit")) == List.filled(16, "1.00 lb over total")
    expect not tab.is_visible("Take #6 Ground beef")
    tab.click("Ask for #7 Ground beef")
    expect tab.has_text(css("dialog"), "This would put A 1.00 lb over their total.")
    tab.click("Send the request")
    expect tab.is_visible("Asked")

    tab.resize(390, 800)
    expect tab.texts(css(".facts .warning")) == List.filled(16, "· 1.00 over total")
  })
}

test "a package that's over in both its class and the total shows the larger" with test_tabs {
  play(() => {
    steer = stocked()
    for number in [4, 5] { steer.approve_for(lees, number) }

    // The Lees are over by 1.50 lb in steak and 1.00 lb in roast, with 0.50 lb left in total.
    tab = steer.bo.open_tab("/orders/{steer.id}/freezer")
    expect tab.texts(css(".fit"))[..5]
      == ["2.50 lb over", "3.00 lb over", "3.50 lb over", "4.51 lb over", "1.50 lb over total"]
    for number in 7..=8 { tab.click("Select #{number} Ground beef") }
    expect tab.is_visible(
      "That's 1.00 lb over in ground beef, and 3.50 lb over the total for Lees."
    )
  })
}

test "the ticked packages' bar gives every excess, while a refusal gives only the first"
    with test_tabs {
  play(() => {
    steer = with_prized_cuts()
    _ = steer.add_class(prime)
    tab = steer.bo.open_tab("/orders/{steer.id}/freezer")
    for item in steer.items([1, 2, 7, 8, 9, 10]) { tab.click("Select {item.title()}") }
    expect tab.is_visible("That's 2.00 lb over in steak, and 1.00 lb over in Prime.")

    for number in 16..=19 { tab.click("Select #{number} Ground beef") }
    expect tab.is_visible(
      "That's 2.00 lb over in steak, and 1.00 lb over in Prime, and 1.00 lb over the total for B."
    )
    expect tab.is_disabled("Take these")
    expect steer.take_for(steer.bo, house_b, [1, 2, 7, 8, 9, 10, 16, 17, 18, 19]) fails e
      and e.message
        == "That would put B 2.00 lb over in steak. Take less, trade for more, or ask the organizer."
  })
}

test "ticks last from one search to the next, as someone looks up what's in their bag"
    with test_tabs {
  play(() => {
    steer = stocked()
    tab = steer.bo.open_tab("/orders/{steer.id}/freezer")
    tab.type("Search", "ribeye")
    tab.click("Select #2 Ribeye")
    tab.type("Search", "#11")
    wait(1s)
    expect tab.texts(css(".package")) == ["#11 Ground beef"]
    tab.click("Select #11 Ground beef")
    tab.click("Take these")
    expect steer.taken_numbers() == [2, 11] and tab.count(css(".basket")) == 0
  })
}

test "someone who ticks 101 packages is told the limit, and can take 100" with test_tabs {
  set_time_limit(3m)
  play(() => {
    steer = stocked()
    steer.list("Shank", :stew, "101x0.1 50")
    tab = steer.ann.open_tab("/orders/{steer.id}/freezer?filter=class:stew")
    for count in 1..=101 {
      tab.click("Select #{12 + count} Shank")
      if count % 25 == 0 { tab.click("Next page") }
    }

    expect tab.is_disabled("Take these") and tab.is_disabled("Remove from list")
    expect tab.is_visible("Tick up to 100 packages at a time.")

    tab.click("Select #113 Shank")
    tab.click("Take these")
    expect steer.taken_numbers().size == 100
  })
}

test "of two people who both see a package as free, the slower is told who has it" with test_tabs {
  play(() => {
    steer = stocked()
    tab = steer.cy.open_tab("/orders/{steer.id}/freezer")
    tab.set_network(:late_request(2s))
    tab.click("Take #1 Ribeye")
    _ = steer.take_for(steer.bo, lees, [1])
    expect becomes_true(10s, () => tab.is_visible("#1 Ribeye has already been taken by Lees."))
  })
}

test "everyone sees who took what, and can put back only their own" with test_tabs {
  play(() => {
    steer = stocked()
    _ = steer.take_for(steer.bo, lees, [2])
    _ = steer.take_for(steer.ann, parks, [7])
    tab = steer.bo.open_tab("/orders/{steer.id}/freezer")
    tab.click("Taken")
    expect tab.texts(css("tbody tr")) == [
      "#7 Ground beef Ground 2.00 lb Parks ann Mar 1, 2027",
      "#2 Ribeye Steak 1.50 lb Lees bo Mar 1, 2027 Put back",
    ]

    tab.click("Put back #2 Ribeye")
    tab.click("Put it back")
    expect steer.taken_numbers() == [7]
  })
}
