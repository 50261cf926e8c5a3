import test_tabs { BrowserTab, css }
import server/scenarios { becomes_true }
import ./fixtures { prime, start_order, stocked, with_prized_cuts }
import ./main { play }

with scenarios

test "packages are numbered in order, and a number is never used again" {
  play(() => {
    steer = stocked()
    steer.ann.send(Server.packages.remove(steer.id, steer.items([11, 12])))
    added = steer.ann.send(Server.packages.add(steer.id, "Liver", :bones, "2x1.5 .75"))
    expect added.map(item => (item.number, "{item.label.weight}"))
      == [(13, "1.50"), (14, "1.50"), (15, "0.75")]
    expect steer.latest_event() == "ann listed 3 packages (3.75 lb): Liver #13–15"
  })
}

test "a batch with one bad weight adds nothing" {
  play(() => {
    steer = stocked()
    expect steer.ann.send(Server.packages.add(steer.id, "Liver", :bones, "1.1 125")) fails e
      and e.message.starts_with("“125” isn't a weight")
    expect steer.bo.send(Server.packages.list(steer.id)).size == 12
  })
}

test "only an organizer changes the list" {
  play(() => {
    steer = stocked()
    label = steer.item(1).label
    replies = [
      steer.bo.post_call(Server.packages.add(steer.id, "Liver", :bones, "1")),
      steer.bo.post_call(Server.packages.relabel(steer.id, 1, Edit.of(label, Label {
        ..label,
        class: :ground,
      }))),
      steer.bo.post_call(Server.packages.remove(steer.id, steer.items([1]))),
    ]
    expect replies.all(reply => reply.contains("Only an organizer can do that."))
  })
}

test "a package isn't removed from a screen that shows its old label" {
  play(() => {
    steer = stocked()
    seen = steer.items([1, 2])
    steer.correct(2, weight: 1.75)
    expect steer.ann.send(Server.packages.remove(steer.id, seen)) fails e
      and e.message
        == "#2 has just been changed to Ribeye (1.75 lb of steak). Check it, and try again."
    expect steer.bo.send(Server.packages.list(steer.id)).size == 12
  })
}

// ## Through the page

test "an organizer lists a delivery, and a well-known cut picks its own class" with test_tabs {
  play(() => {
    (ann, id) = start_order()
    tab = ann.open_tab("/orders/{id}/freezer")
    expect tab.is_visible("There's nothing in the freezer.")

    tab.click("Add packages")
    tab.type("Cut", "Brisket")
    expect tab.value("Counts as") == "ribs"
    tab.type("Weight of each, in pounds", "4,5")
    tab.click("Add")
    expect tab.has_text(css(".field-error"), "“4,5” isn't a weight")

    tab.type("Weight of each, in pounds", "4.5 2x3.1")
    expect tab.is_visible("That's 3 packages, 10.70 lb in all.")
    tab.click("Add")
    expect tab.has_text(css(".alert"), "Added 3 packages (10.70 lb): Brisket #1–3.")
    expect tab.value("Cut") == "" and tab.value("Counts as") == "" and tab.is_focused("Cut")

    tab.click("Done")
    expect tab.is_visible("3 packages, 10.70 lb")
    expect tab.count(css("tbody tr", showing: "3.10 lb")) == 2
  })
}

fn open_add_form() -> BrowserTab {
  (ann, id) = start_order()
  tab = ann.open_tab("/orders/{id}/freezer")
  tab.click("Add packages")
  tab
}

test "flanken ribs don't count as steak for having begun with Flank" with test_tabs {
  play(() => {
    tab = open_add_form()
    tab.type("Cut", "Flanken ribs")
    expect tab.value("Counts as") == ""
  })
}

table TypedCut      | text: Str           | usual_class: Str {
  blank             | ""                  | ""
  sirloin           | "Sirloin"           | "steak"
  sirloin_tip       | "Sirloin tip"       | ""
  sirloin_tip_roast | "Sirloin tip roast" | "roast"
  liver             | "liver "            | "bones"
}

test "the class is the one that the organizer chose, or else that of the name as it now stands"
    with test_tabs {
  set_time_limit(3m)
  play(() => {
    tab = open_add_form()
    tab.type("Cut", TypedCut.all[each(0..TypedCut.all.size)].text)
    chosen = each<StandardClass?>(none, :ground)
    if chosen is some(class) { tab.type("Counts as", class.name) }

    for cut in each<List<TypedCut>>(copy TypedCut.all, TypedCut.all.reversed()) {
      tab.type("Cut", cut.text)
      expect tab.value("Counts as") == (chosen?.name else cut.usual_class)
    }
  })
}

test "an organizer corrects one label, and removes another package" with test_tabs {
  play(() => {
    steer = stocked()
    tab = steer.ann.open_tab("/orders/{steer.id}/freezer")
    tab.click("Manage #5 Chuck roast")
    tab.click("Correct the label")
    tab.type("Counts as", "stew")
    tab.type("Weight in pounds", "2.05")
    tab.click("Save")
    expect steer.latest_event()
      == "ann changed #5 from Chuck roast (2.50 lb of roast) to Chuck roast (2.05 lb of stew meat)"

    tab.click("Manage #1 Ribeye")
    tab.click("Remove from the list")
    tab.click("Remove")
    expect tab.is_visible("11 packages, 24.56 lb")

    members_tab = steer.bo.open_tab("/orders/{steer.id}/freezer")
    expect not members_tab.is_visible("Add packages")
      and not members_tab.is_visible("Manage #2 Ribeye")
  })
}

test "ticked packages are removed together, and an old screen can't then take one" with test_tabs {
  play(() => {
    steer = with_prized_cuts()
    _ = steer.add_class(prime)
    bos_tab = steer.bo.open_tab("/orders/{steer.id}/freezer")
    bos_tab.set_network(:offline)

    tab = steer.ann.open_tab("/orders/{steer.id}/freezer")
    for number in 16..=18 { tab.click("Select #{number} Ground beef") }
    tab.click("Select #7 Round steak")
    tab.click("Remove from list")
    expect tab.is_visible("Remove 4 packages (5.00 lb)?")
    tab.click("Remove")
    expect steer.latest_event()
      == "ann removed 4 packages (5.00 lb): Round steak #7, Ground beef #16–18"
    expect steer.left_in(:steak) == [5.34, 5.33, 5.33] and steer.left_in(:ground) == [5, 5, 5]

    // His screen would catch up as soon as he was online, so he presses first.
    bos_tab.click("Take #16 Ground beef")
    bos_tab.set_network(:ok)
    expect becomes_true(10s, () => bos_tab.is_visible("#16 is no longer on the list."))
    expect steer.taken_numbers() == []
  })
}
