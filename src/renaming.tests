// Renaming a cut on all of its packages. fixtures.tests has the packages and the shares.
import tasks
import test_tabs { BrowserTab, css }
import server/scenarios { TestClient, kill, start, wait }
import ../share/beef { Class, Item, Label, Portion, TradedWeight }
import ./activity
import ./balances
import ./fixtures { Steer, house_b, house_c, pounds, prime, set_organizer, with_prized_cuts }
import ./main { play }
import ./orders
import ./own_classes { Definition }
import ./packages
import ./requests
import ./takes
import ./trades
import ./account { joined }

with scenarios

// #1–3 are "Ribye", so each household has 1 lb left in Prime, which this also returns, and 8 lb in
// steak.
fn with_a_slip() -> (Steer, Class) {
  steer = with_prized_cuts(ribeye: "Ribye")
  class = steer.add_class(prime)
  expect steer.left_in(class) == [1, 1, 1] and steer.left_in(:steak) == [8, 8, 8]
  (steer, class)
}

fn cuts_of(steer: Steer, numbers: [Int]) -> List<Text> {
  steer.items(numbers).map(it => Text(it.label.cut))
}

fn count_lines(steer: Steer) -> Int {
  steer.ann.send(Server.activity.newest(steer.id, none)).events.size
}

test "a cut is matched whole, in spite of capitals and spaces, whatever it's listed under" {
  play(() => {
    (steer, class) = with_a_slip()
    steer.list(each("RIBYE", " ribye\u{a0}"), :roast, "3")
    cap = steer.ann.send(Server.packages.add(steer.id, "Ribye cap", :steak, "3"))
    steer.rename("Ribye", " Ribeye ")
    kill()
    start([])

    expect steer.latest_event() == "ann renamed the cut “Ribye” to “Ribeye” on #1–3, #34"
    expect cuts_of(steer, [1, 2, 3]) == ["Ribeye", "Ribeye", "Ribeye"]
    expect steer.item(34).label == Label { cut: "Ribeye", class: :roast, weight: 3 }
    expect steer.items([35]) == cap
    expect steer.left_in(class) == [4, 4, 4]
    expect steer.left_in(:steak) == [7, 7, 7] and steer.left_in(:roast) == [0, 0, 0]
  })
}

test "a cut can join another, and no class's cuts change" {
  play(() => {
    (steer, class) = with_a_slip()
    steer.rename("Filet", "Round steak")
    expect steer.own_class("Prime").cuts == ["Ribeye", "Filet"]
    expect steer.left_in(class) == [0, 0, 0] and steer.left_in(:steak) == [9, 9, 9]

    steer.rename("Round steak", "Top round")
    expect steer.latest_event() == "ann renamed the cut “Round steak” to “Top round” on #4–15"
    expect steer.bo.send(Server.packages.list(steer.id)).count(it => it.label.cut == "Top round")
      == 12
  })
}

test "requests for the renamed packages lapse, while other requests and offers stand" {
  play(() => {
    (steer, _) = with_a_slip()
    _ = steer.ask_for(steer.bo, house_b, 1)
    _ = steer.ask_for(steer.cy, house_c, 4)
    offer = steer.bo_offers(house_c, pounds(1, :steak), pounds(1, :ground))
    steer.rename("Ribye", "Ribeye")
    expect steer.request_statuses() == [(4, :waiting), (1, :lapsed)]

    steer.cy.send(Server.trades.accept(steer.id, offer))
    expect steer.left_in(:steak) == [6, 5, 7]
  })
}

test "a member is refused, and so is a name that's blank or too long" {
  play(() => {
    (steer, _) = with_a_slip()
    (stock, lines) = (steer.ann.send(Server.packages.list(steer.id)), count_lines(steer))
    expect steer.bo.send(Server.packages.rename_cut(steer.id, "Ribye", "Ribeye")) fails e
      and e.message == "Only an organizer can do that."
    for name in ["", "  ", "\u{a0}\u{feff}", "é".repeat(41)] {
      expect steer.rename("Ribye", name) fails e
        and e.message == "Name the cut, in up to 40 characters."
    }

    expect steer.ann.send(Server.packages.list(steer.id)) == stock and count_lines(steer) == lines

    // The spaces aren't saved, so they don't count.
    steer.rename("Ribye", " {"é".repeat(40)} ")
    expect cuts_of(steer, [1]) == ["é".repeat(40)]
  })
}

test "a package that has exactly the new name is left alone" {
  play(() => {
    (steer, class) = with_a_slip()
    _ = steer.ask_for(steer.cy, house_c, 4)
    lines = count_lines(steer)
    steer.rename("Filet", "Filet")
    expect count_lines(steer) == lines and steer.request_statuses() == [(4, :waiting)]

    steer.rename("Filet", "FILET")
    expect steer.latest_event() == "ann renamed the cut “Filet” to “FILET” on #4–6"
    expect cuts_of(steer, [4, 5, 6]) == ["FILET", "FILET", "FILET"]
    expect steer.request_statuses() == [(4, :lapsed)]
    expect steer.left_in(class) == [1, 1, 1] and steer.left_in(:steak) == [8, 8, 8]

    steer.list("filet", :steak, "1")
    _ = steer.ask_for(steer.cy, house_c, 5)
    steer.rename("FILET", "FILET")
    expect steer.latest_event() == "ann renamed the cut “filet” to “FILET” on #34"
    expect steer.request_statuses() == [(5, :waiting), (4, :lapsed)]
  })
}

test "a package that has been taken keeps its name and its class, until it's put back" {
  play(() => {
    (steer, class) = with_a_slip()
    taken = steer.items([2])
    receipts = steer.take_for(steer.bo, house_b, [2])
    steer.rename("Ribye", "Ribeye")
    expect steer.latest_event() == "ann renamed the cut “Ribye” to “Ribeye” on #1, #3"
    expect steer.cy.send(Server.takes.list(steer.id)).map(it => it.item) == taken
    expect steer.left_in(class) == [2.34, 2.33, 2.33]
      and steer.left_in(:steak) == [6.67, 4.67, 6.66]
    expect steer.rename("Ribye", "Ribeye") fails e
      and e.message == "Every package that's still called Ribye has been taken, and keeps its name."

    steer.bo.send(Server.takes.put_back(steer.id, receipts))
    steer.rename("Ribye", "Ribeye")
    expect steer.latest_event() == "ann renamed the cut “Ribye” to “Ribeye” on #2"
  })
}

test "of two organizers who rename a cut at once, one is refused" {
  play(() => {
    (steer, _) = with_a_slip()
    set_organizer(steer.ann, steer.id, "bo", is_organizer: true)
    (rivals, lines) =
      ([(copy steer.ann, "Ribeye"), (copy steer.bo, "Rib steak")], count_lines(steer))
    simulate(only: [], () => {
      replies = tasks.map_index(
        2,
        i => rivals[i].0.post_call(Server.packages.rename_cut(steer.id, "Ribye", rivals[i].1)),
      )

      winner = replies.find_where(it => it.status() == 200) else panic("both were refused")
      expect replies[1 - winner].contains("No package is called Ribye any more.")
      expect cuts_of(steer, [1, 2, 3]).all(cut => cut == rivals[winner].1)
      expect count_lines(steer) == lines + 1
    })
  })
}

test "a package that's taken during a renaming is either taken or renamed" {
  play(() => {
    (steer, _) = with_a_slip()
    seen = steer.items([2])
    simulate(only: [], () => {
      replies = tasks.map_index(2, i => if i == 0 {
        steer.ann.post_call(Server.packages.rename_cut(steer.id, "Ribye", "Ribeye"))
      } else {
        steer.bo.post_call(Server.takes.take_out(steer.id, house_b.id, seen))
      })

      taken = steer.cy.send(Server.takes.list(steer.id)).map(it => it.item)
      expect cuts_of(steer, [1, 3]) == ["Ribeye", "Ribeye"]
      if replies[1].status() == 200 {
        expect taken == seen
      } else {
        expect replies[1].contains("#2 has just been changed to Ribeye")
        expect taken.is_empty() and cuts_of(steer, [2]) == ["Ribeye"]
      }
    })
  })
}

test "2,000 packages are renamed in one go, and each counts toward the day's changes" {
  set_time_limit(3m)
  play(() => {
    ann = joined("ann")
    id = ann.send(Server.orders.start("A herd", "A"))
    for _ in 1..=4 {
      _ = ann.send(Server.packages.add(id, "Grund beef", :ground, "500x1"))
    }

    earlier = ann.send(Server.activity.newest(id, none)).events
    ann.send(Server.packages.rename_cut(id, "Grund beef", "Ground beef"))

    item = ann.send(Server.packages.list(id))[0]
    ann.send(Server.requests.ask(id, fixtures.house_a.id, item, ""))
    expect ann.send(Server.packages.rename_cut(id, "Ground beef", "Mince")) fails e
      and e.message == "That would be over 5,000 changes in a day. Try again tomorrow."
    expect ann.send(Server.packages.list(id)).count(it => it.label.cut == "Ground beef") == 2_000
    expect ann.send(Server.requests.list(id)).map(it => it.status) == [:waiting]

    events = ann.send(Server.activity.newest(id, none)).events
    expect events[0].topic == :requests and events[2..] == earlier
    expect events[1].text == "renamed the cut “Grund beef” to “Ground beef” on #1–2000"
  })
}

// ## What's been traded away

test "a cut can't leave a class that a household has traded away, until the class has its new name" {
  play(() => {
    steer = with_prized_cuts()
    class = steer.add_class(prime)
    steer.bo_trades_with_cy(pounds(3, class), pounds(6, :ground))
    (figures, lines) = (steer.ann.send(Server.balances.everyone(steer.id)), count_lines(steer))
    expect steer.rename("Ribeye", "Rib eye") fails e
      and e.message
        == "B would be owed 2.00 lb less than nothing in Prime, because of what they've traded away."
    expect cuts_of(steer, [1, 2, 3]) == ["Ribeye", "Ribeye", "Ribeye"]
    expect count_lines(steer) == lines and steer.left_in(class) == [3, 0, 6]

    wider = Definition { ..prime, cuts: ["Ribeye", "Filet", "Rib eye"] }
    steer.change_classes(:update(steer.own_class("Prime"), wider))
    steer.rename("Ribeye", "Rib eye")
    expect cuts_of(steer, [1, 2, 3]) == ["Rib eye", "Rib eye", "Rib eye"]
    expect steer.ann.send(Server.balances.everyone(steer.id)) == figures
  })
}

test "nor can a cut leave a standard class that has been traded away" {
  play(() => {
    (steer, _) = with_a_slip()
    steer.bo_trades_with_cy(pounds(7, :steak), pounds(6, :ground))
    expect steer.rename("Ribye", "Ribeye") fails e
      and e.message.starts_with("B would be owed 1.00 lb less than nothing in steak")
  })
}

// ## Through the page

fn open_form(tab: BrowserTab, package: Str) {
  tab.click("Manage {package}")
  tab.click("Rename this cut")
}

fn preview(tab: BrowserTab) -> List<Text> { tab.texts(css(".renaming p")) }

test "on a phone, an organizer sees how many packages will change, and where they'll count"
    with test_tabs {
  set_time_limit(3m)
  play(() => {
    (steer, class) = with_a_slip()
    lines = count_lines(steer)
    tab = steer.ann.open_tab("/orders/{steer.id}/freezer")
    tab.resize(360, 740)
    open_form(tab, "#2 Ribye")
    tab.type("New name", "Ribeye")
    expect preview(tab)
      == ["3 packages will change.", "3 packages will leave steak and count in Prime."]
    expect not tab.overflows_horizontally(css("html, dialog[open]"))

    tab.click("Save")
    expect tab.count(css("dialog[open]")) == 0
    expect tab.texts(css(".package"))[..3] == ["#1 Ribeye", "#2 Ribeye", "#3 Ribeye"]
    expect steer.items([1, 2, 3])
      .all(it => it.label == Label { cut: "Ribeye", class: :steak, weight: 2 })
    expect steer.left_in(class) == [3, 3, 3] and steer.left_in(:steak) == [6, 6, 6]
    expect count_lines(steer) == lines + 1

    tab.visit("/orders/{steer.id}/activity")
    expect tab.texts(css(".events p"))[0] == "ann renamed the cut “Ribye” to “Ribeye” on #1–3"
  })
}

test "the form counts just the packages that will change, and says what's wrong" with test_tabs {
  play(() => {
    (steer, _) = with_a_slip()
    steer.list("FILET", :roast, "3")
    steer.list("Filet tips", :stew, "3")
    tab = steer.ann.open_tab("/orders/{steer.id}/freezer")
    open_form(tab, "#4 Filet")
    expect tab.value("New name") == "Filet"
    expect preview(tab) == ["1 package will change. It will count in Prime."]
    tab.type("New name", " FILET ")
    expect preview(tab) == ["3 packages will change. They'll count in Prime."]
    tab.type("New name", "Tenderloin")
    expect preview(tab) == [
      "4 packages will change.",
      "3 packages will leave Prime and count in steak.",
      "1 package will leave Prime and count in roast.",
    ]

    for name in [" ", "x".repeat(41)] {
      tab.type("New name", name)
      tab.click("Save")
      expect preview(tab).is_empty()
      expect tab.texts(css(".field-error")) == ["Name the cut, in up to 40 characters."]
    }

    // What was typed for one cut isn't offered for the next.
    tab.click("Cancel")
    lines = count_lines(steer)
    open_form(tab, "#1 Ribye")
    expect tab.value("New name") == "Ribye" and preview(tab) == ["0 packages will change."]
    tab.click("Save")
    expect tab.count(css("dialog[open]")) == 0 and count_lines(steer) == lines
  })
}

test "a cut can move from one of the order's own classes to another" with test_tabs {
  play(() => {
    steer = with_prized_cuts()
    class = steer.add_class(prime)
    thin = steer.add_class(Definition { name: "Thin", cuts: ["Flank"] })
    tab = steer.ann.open_tab("/orders/{steer.id}/freezer")
    open_form(tab, "#4 Filet")
    tab.type("New name", "flank")
    expect preview(tab)
      == ["3 packages will change.", "3 packages will leave Prime and count in Thin."]

    tab.click("Save")
    expect steer.latest_event() == "ann renamed the cut “Filet” to “flank” on #4–6"
    expect steer.left_in(class) == [2, 2, 2] and steer.left_in(thin) == [1, 1, 1]
    expect steer.left_in(:steak) == [6, 6, 6]
  })
}

test "the form says that taken packages keep their name, even the one that it was opened on"
    with test_tabs {
  play(() => {
    (steer, _) = with_a_slip()
    _ = steer.take_for(steer.bo, house_b, [3, 7])
    tab = steer.ann.open_tab("/orders/{steer.id}/freezer")
    open_form(tab, "#1 Ribye")
    tab.type("New name", "Rib steak")
    expect preview(tab)
      == ["2 packages will change.", "1 package has been taken, so it keeps its name."]

    _ = steer.take_for(steer.cy, house_c, [1])
    wait(3s)
    expect preview(tab)
      == ["1 package will change.", "2 packages have been taken, so they keep their name."]
    tab.click("Save")
    expect steer.latest_event() == "ann renamed the cut “Ribye” to “Rib steak” on #2"
  })
}

test "a member isn't shown the way to rename a cut" with test_tabs {
  play(() => {
    (steer, _) = with_a_slip()
    tab = steer.bo.open_tab("/orders/{steer.id}/freezer")
    expect tab.is_visible("Take #1 Ribye") and not tab.is_visible("Manage #1 Ribye")
    expect not tab.screen().contains("Rename this cut")
  })
}

test "a form stays for its cut, and is refused once another organizer has renamed that"
    with test_tabs {
  play(() => {
    (steer, _) = with_a_slip()
    set_organizer(steer.ann, steer.id, "bo", is_organizer: true)
    anns_tab = steer.ann.open_tab("/orders/{steer.id}/freezer")
    bos_tab = steer.bo.open_tab("/orders/{steer.id}/freezer")

    // With this search, his row goes once it's renamed.
    if each(false, true) {
      bos_tab.type(css("input[type=search]"), "Ribye")
      wait(1s)
    }

    open_form(anns_tab, "#1 Ribye")
    open_form(bos_tab, "#1 Ribye")
    if each(false, true) { bos_tab.set_network(:offline) }
    anns_tab.type("New name", "Ribeye")
    anns_tab.click("Save")
    wait(3s)

    bos_tab.set_network(:ok)
    bos_tab.type("New name", "Rib steak")
    bos_tab.click("Save")
    expect bos_tab.texts(css("dialog[open] h2")) == ["Rename Ribye"]
    expect bos_tab.texts(css(".form-error"))
      == ["No package is called Ribye any more. Someone may have just renamed it."]
    expect cuts_of(steer, [1, 2, 3]) == ["Ribeye", "Ribeye", "Ribeye"]
  })
}

test "a renaming whose reply is lost is saved once, and isn't then refused" with test_tabs {
  play(() => {
    (steer, _) = with_a_slip()
    lines = count_lines(steer)
    tab = steer.ann.open_tab("/orders/{steer.id}/freezer")
    open_form(tab, "#1 Ribye")
    tab.type("New name", "Ribeye")
    tab.set_network(:lost_reply(1))
    tab.click("Save")
    wait(1m)
    expect tab.count(css("dialog[open]")) == 0 and count_lines(steer) == lines + 1
  })
}

test "the form names the class that packages will leave, and one may be owed exactly nothing"
    with test_tabs {
  play(() => {
    steer = with_prized_cuts()
    class = steer.add_class(prime)
    steer.bo_trades_with_cy(pounds(1, class), pounds(2, :ground))
    tab = steer.ann.open_tab("/orders/{steer.id}/freezer")
    open_form(tab, "#1 Ribeye")
    tab.type("New name", "Rib eye")
    expect preview(tab)
      == ["3 packages will change.", "3 packages will leave Prime and count in steak."]
    tab.click("Save")
    expect steer.left_in(class) == [1, 0, 2] and steer.left_in(:steak) == [8, 8, 8]

    // A correction isn't held to the rule, and then stops only a renaming that makes it worse.
    steer.correct(4, weight: 0.7)
    expect steer.left_in(class) == [0.9, -0.1, 1.9]
    steer.rename("Round steak", "Top round")
    expect cuts_of(steer, [7]) == ["Top round"]

    open_form(tab, "#4 Filet")
    tab.type("New name", "Tenderloin")
    tab.click("Save")
    expect tab.has_text(css(".form-error"), "B would be owed 1.00 lb less than nothing in Prime")
  })
}
