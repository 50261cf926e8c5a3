// Whatever people have typed, every screen and dialog has to fit a phone.
import calls { Edit }
import test_tabs { BoundingBox, BrowserTab, css }
import server/scenarios { wait }
import ../share/beef { StandardClass }
import ./account { joined, signed_in }
import ./fixtures {
  Steer, admit, house_b, house_c, open_on_phone, pounds, prime, set_shares, with_prized_cuts,
}
import ./invitations
import ./main { play }
import ./orders { Details }
import ./own_classes { Definition }
import ./packages
import ./records { Household, HouseholdId }
import ./requests
import ./trades

with scenarios
with test_tabs

data Screen { width: Int, height: Int }

const usual_phone = Screen { width: 390, height: 800 }  // as `open_on_phone` has it
const small_phone = Screen { width: 360, height: 740 }

fn Screen.holds(self, box: BoundingBox) -> Bool {
  box.x >= 0.0
    and box.x + box.width <= F64(@width) + 0.5
    and box.y >= 0.0
    and box.y + box.height <= F64(@height) + 0.5
}

// Nothing scrolls sideways, spills out of its box or is cut off, and what floats is all in view.
fn expect_to_fit(tab: BrowserTab, screen: Screen = usual_phone, apart_from: Str? = none) {
  boxes = "html, dialog[open], .card, .toast, .chip, .class-chips, .trade-side, .floating-panel"
  texts = "h1, h2, p, q, li, td, small, label, button, .button, .floating-panel *"
  for selector in "{boxes}, {texts}".split_text(", ") {
    target =
      css(if apart_from is some(exempt) { "{selector}:not({exempt})" } else { Text(selector) })
    if tab.is_visible(target) { expect not tab.overflows_horizontally(target) }
  }

  floating = css("header nav, dialog[open], .toast, .basket, .floating-panel")
  if tab.is_visible(floating) {
    expect tab.bounding_boxes(floating).all(box => screen.holds(box))
  }
}

test "links in the directions and in notes can be read in full" {
  set_time_limit(3m)
  map = "https://www.google.com/maps/place/12+Maple+St/@40.7127753,-74.0059728,17z"
  recipe = "https://www.example.com/recipes/2027/reverse_seared_ribeye_with_garlic_butter"
  play(() => {
    steer = with_prized_cuts()
    (id, ann, bo) = (copy steer.id, copy steer.ann, copy steer.bo)
    _ = steer.add_class(prime)
    details = Details { name: "Fall steer" }
    _ = ann.send(Server.orders.update(id, Edit.of(details, Details { ..details, directions: map })))
    bo.send(Server.trades.offer(id, house_c.id, pounds(1, :steak), pounds(1, :ground), recipe))
    _ = steer.take_for(bo, house_b, [1])
    bo.send(Server.requests.ask(id, house_b.id, steer.item(2), recipe))

    tab = open_on_phone(ann, "/orders/{id}")
    expect tab.is_visible(map)
    expect_to_fit(tab)
    tab.tap("Edit the order")
    expect_to_fit(tab)

    cys_tab = open_on_phone(steer.cy, "/orders/{id}/activity", phone: "cy's phone")
    expect_to_fit(cys_tab)
    for screen in ["requests", "trades"] {
      cys_tab.visit("/orders/{id}/{screen}")
      expect cys_tab.is_visible(css("q", showing: recipe))
      expect_to_fit(cys_tab)
    }

    cys_tab.tap("Accept")
    expect_to_fit(cys_tab)
    expect usual_phone.holds(cys_tab.bounding_box("Make the trade"))
  })
}

// ## Every name and note at its longest

// This has nowhere to break, and is as wide as its length allows.
fn wide(ending: Str, length: Int) -> Text { ending.pad_start(length, fill: 'W') }

fn home(number: Int) -> Household {
  Household { id: HouseholdId(number), name: wide("{number}", 60) }
}

// Ann has an offer and a request to answer, and one of each has been settled. #1–6 are of one cut,
// which is in a class, and #7–12 of another. Bo has taken #1 and #2, and is over.
fn with_the_longest_names() -> Steer {
  ann = joined(wide("a", 60))
  id = ann.send(Server.orders.start("Fall steer", "A"))
  longest = Details { name: wide("o", 60), directions: wide("d", 300) }
  _ = ann.send(Server.orders.update(id, Edit.of(Details { name: "Fall steer" }, longest)))
  set_shares(ann, id, [home(1), home(2), home(3)])
  (bo, cy) = (admit(ann, id, home(2), wide("b", 60)), admit(ann, id, home(3), wide("c", 60)))
  _ = ann.send(Server.packages.add(id, wide("x", 40), :steak, "1 3 1 1 1 5"))
  _ = ann.send(Server.packages.add(id, wide("y", 40), :ground, "6x2"))
  _ = ann.send(Server.packages.add(id, wide("z", 40), :steak, "3x1"))

  steer = Steer { id, ann, bo, cy }
  class = steer.add_class(Definition { name: wide("p", 20), cuts: [wide("x", 40)] })
  (prized, ground) = (pounds(1, class), pounds(1, :ground))
  steer.bo_trades_with_cy(prized, ground)
  _ = steer.take_for(steer.bo, home(2), [1])
  steer.approve_for(home(2), 2)
  steer.cy.send(Server.trades.offer(steer.id, home(1).id, prized, ground, wide("n", 300)))
  steer.bo.send(Server.requests.ask(steer.id, home(2).id, steer.item(3), wide("n", 300)))
  steer
}

fn press_each(tab: BrowserTab, buttons: [Text]) {
  for button in buttons {
    tab.tap(button)
    expect_to_fit(tab)
  }
}

test "every screen of an order fits, and so does each of its dialogs" {
  set_time_limit(5m)
  package = "#3 {wide("x", 40)}"
  (screen, buttons) = each<(Text, List<Text>)>(
    ("", ["Edit the order", "Delete this order"]),
    ("/freezer", ["Take {package}", "Select #4 {wide("x", 40)}", "Undo", "Remove from list"]),
    ("/freezer", ["Ask for #6 {wide("x", 40)}"]),
    ("/freezer", ["Manage {package}", "Correct the label"]),
    ("/freezer?tab=taken", ["Put back #1 {wide("x", 40)}"]),
    ("/freezer?tab=taken", [css("button", showing: "Household")]),
    ("/trades", ["Accept"]),
    ("/requests", ["Approve {package} for {home(2).name}"]),
    ("/households", ["Set the shares"]),
    ("/households", ["Invite someone to {home(2).name}"]),
    ("/households", ["Manage {wide("b", 60)}", "Remove from the order"]),
    ("/classes", ["Remove {wide("p", 20)}"]),
    ("/activity", []),
  )

  play(() => {
    steer = with_the_longest_names()
    tab = open_on_phone(steer.ann, "/orders/{steer.id}{screen}")
    expect_to_fit(tab)
    press_each(tab, buttons)
  })
}

test "a form fits with the longest names in its hints, lists and messages" {
  set_time_limit(5m)
  play(() => {
    steer = with_the_longest_names()
    tab = open_on_phone(steer.ann, "/orders/{steer.id}/freezer")
    tab.tap("Add packages")
    tab.type("Cut", wide("x", 40))
    tab.type("Listed under", "steak")
    for weights in [wide("1", 40), "1"] {
      tab.type("Weight of each, in pounds", weights)
      press_each(tab, ["Add"])
    }

    press_each(tab, ["Done", "Manage #3 {wide("x", 40)}", "Rename this cut"])
    tab.type("New name", wide("z", 40))
    expect_to_fit(tab)

    tab.visit("/orders/{steer.id}/classes")
    tab.tap("Change {wide("p", 20)}")
    tab.type("Cuts", wide("z", 40))
    expect_to_fit(tab)
    tab.press("enter")
    expect_to_fit(tab)
    press_each(tab, ["See the figures"])

    tab.visit("/orders/{steer.id}/trades")
    tab.tap("Offer a trade")
    tab.type("Trade with", home(2).name)
    for (verb, class) in [("give", "Ground"), ("get", "Steak")] {
      tab.type("We {verb}", class)
      tab.type("Pounds we {verb}", "9")
    }

    press_each(tab, ["Send the offer"])
    expect tab.is_visible(css(".form-error, .field-error"))
  })
}

test "the screens outside an order fit too" {
  set_time_limit(5m)
  play(() => {
    steer = with_the_longest_names()
    code = steer.ann.send(Server.invitations.create(steer.id, home(2).id))
    (person, address) = each(
      (copy steer.ann, "/"),
      (copy steer.ann, "/join#{code}"),
      (joined("di"), "/join#{code}"),
      (signed_in("admin"), "/people"),
    )

    tab = open_on_phone(person, address)
    expect tab.has_text(css("main"), "WWW")
    expect_to_fit(tab)
  })
}

test "so do the messages that list a dozen packages with the longest names" {
  set_time_limit(5m)
  play(() => {
    steer = with_the_longest_names()
    steer.list(wide("s", 40), :stew, "24x0.1 50")
    tab = open_on_phone(steer.ann, "/orders/{steer.id}/freezer?filter=class:stew")
    for number in 16..40 by 2 {
      tab.tap("Select #{number} {wide("s", 40)}")
      wait(1s)
    }

    expect_to_fit(tab)
    tab.tap("Take these")
    wait(3s)
    press_each(tab, ["Undo"])
    expect tab.has_text(css(".toast"), "Put back 12 packages")
  })
}

// ## Sixteen classes

// Each class has a package of 30 lb. Half of the names have nowhere to break.
fn with_sixteen_classes() -> Steer {
  steer = with_prized_cuts()
  for standard in StandardClass.all { steer.list("Plain cut", standard, "30") }

  for n in 0..10 {
    name = if n % 2 == 0 { wide("{n}", 20) } else { "Sunday best steaks {n}" }
    _ = steer.add_class(Definition { name, cuts: ["Cut {n}"] })
    steer.list("Cut {n}", :steak, "30")
  }

  steer
}

test "with sixteen classes and long names, nothing spills out on a phone" {
  set_time_limit(3m)
  play(() => {
    steer = with_sixteen_classes()
    (unbroken, wordy) = (wide("0", 20), "Sunday best steaks 1")
    tab = steer.bo.open_tab("/orders/{steer.id}")
    tab.resize(small_phone.width, small_phone.height)
    expect tab.count(css(".balance")) == 16

    // At this width, "Bones & organs" runs into its card's padding, though not out of the card.
    expect_to_fit(tab, small_phone, apart_from: ".beef-bones h2")

    tab.visit("/orders/{steer.id}/freezer")
    expect tab.count(css(".class-chips button")) == 16
    tab.click(css(".class-chips .class-name", text: unbroken))
    expect tab.texts(css(".facts .class-name")) == [unbroken]
    expect_to_fit(tab, small_phone)

    tab.visit("/orders/{steer.id}/trades")
    tab.click("Offer a trade")
    tab.type("Trade with", "C")
    for (verb, name) in [("give", unbroken), ("get", wordy)] {
      tab.type("We {verb}", name)
      tab.type("Pounds we {verb}", "1")
    }

    expect_to_fit(tab, small_phone)
    tab.click("Send the offer")
    expect tab.texts(css(".trade-side .class-name")) == [unbroken, wordy]
    expect_to_fit(tab, small_phone)

    anns_tab = steer.ann.open_tab("/orders/{steer.id}/classes")
    anns_tab.resize(small_phone.width, small_phone.height)
    anns_tab.click("Remove {wide("2", 20)}")
    expect anns_tab.is_visible("Remove the class")
    expect_to_fit(anns_tab, small_phone)
  })
}
