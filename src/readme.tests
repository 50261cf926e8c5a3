// The example in README.md, step by step. Change the two together.
import test_tabs { BrowserTab, css, open_tab }
import server/scenarios { wait }
import ./account { join_by_form }
import ./main { play }

with scenarios
with test_tabs

fn start_the_order() -> BrowserTab {
  ann = open_tab("/")
  join_by_form(ann, "ann")
  ann.type("Name of the order", "Fall steer")
  ann.type("Your household", "Okafors")
  ann.click("Start the order")
  ann
}

fn set_the_shares(ann: BrowserTab) {
  ann.click("Set the shares")
  ann.type("Parts for household 1", "3")
  ann.click("Add a household")
  ann.type("Name of household 2", "Lees")
  expect ann.value("Parts for household 2") == "1"
  ann.click("Save")
  expect ann.texts(css(".household .figure")) == ["75%", "25%"]
}

fn list_the_packages(ann: BrowserTab) {
  ann.click("Freezer")
  ann.click("Add packages")
  for (cut, weights) in [("Ribeye", "1.5 1.5 2 3"), ("Ground beef", "12x1")] {
    ann.type("Cut", cut)
    ann.type("Weight of each, in pounds", weights)
    ann.click("Add")
    wait(1s)
  }

  ann.click("Done")
  expect ann.is_visible("16 packages, 20.00 lb")
}

fn invite_bo(ann: BrowserTab) -> BrowserTab {
  ann.click("Households")
  expect ann.texts(css("[aria-label=Lees] footer button")) == ["New invitation link"]
  ann.click("Invite someone to Lees")
  ann.click("Copy the link")
  ann.click("Done")
  link = ann.copied() else panic("nothing was copied")

  bo = open_tab("/join#{link.cut_text("/join#").1 else ""}", browser: "private window")
  join_by_form(bo, "bo")
  bo.click("Join Lees")
  expect bo.texts(css("h1")) == ["5.00 lb left"]
  expect bo.texts(css(".balance h2")) == ["Steak", "Ground"]
  expect bo.texts(css(".balance .figure")) == ["2.00 lb left", "3.00 lb left"]
  bo
}

fn take_a_ribeye(bo: BrowserTab) {
  bo.click("Freezer")
  bo.click("Take #1 Ribeye")
  expect bo.is_visible("Took #1 Ribeye (1.50 lb) for Lees.")
  expect bo.texts(css(".class-chips strong"))[0] == "0.50 lb left"
  expect bo.texts(css(".fit"))[0] == "1.00 lb over" and bo.is_visible("Ask for #2 Ribeye")
}

fn trade_for_another(ann: BrowserTab, bo: BrowserTab) {
  bo.click("Trades")
  bo.click("Offer a trade")
  bo.type("Trade with", "Okafors")
  for (verb, class, weight) in [("give", "Ground", "2"), ("get", "Steak", "1")] {
    bo.type("We {verb}", class)
    bo.type("Pounds we {verb}", weight)
  }

  bo.click("Send the offer")
  ann.click(css("nav a", showing: "Trades"))
  ann.click("Accept")
  ann.click("Make the trade")
  ann.click("Share")
  expect ann.texts(css(".standings tr")) == [
    "Household Steak Ground In all",
    "Okafors 5.00 lb 11.00 lb 16.00 lb",
    "Lees 1.50 lb 1.00 lb 2.50 lb",
  ]

  bo.click("Freezer")
  expect bo.is_visible("Take #2 Ribeye")
}

test "the README's example goes as it says" {
  play(() => {
    ann = start_the_order()
    set_the_shares(ann)
    list_the_packages(ann)
    bo = invite_bo(ann)
    take_a_ribeye(bo)
    trade_for_another(ann, bo)
  })
}
