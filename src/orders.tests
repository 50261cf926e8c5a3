import test_tabs { css, open_tab }
import server/scenarios
import ./account { join_by_form, joined }
import ./main { play }

with scenarios

test "someone joins and starts an order, which nobody else is shown" with test_tabs {
  play(() => {
    tab = open_tab("/")
    join_by_form(tab, "ann")
    tab.type("Name of the order", "Fall steer")
    tab.type("Your household", "Okafors")
    tab.click("Start the order")
    expect tab.title() == "Households · Fall steer"

    stranger = joined("mal").open_tab(tab.address())
    expect stranger.is_visible("You aren't in this order. Ask its organizer for an invitation.")
    stranger.click("Go to your orders")
    expect stranger.count(css(".order")) == 0

    tab.visit("/")
    expect tab.texts(css(".order h2")) == ["Fall steer"]
    tab.click("Your account")
    tab.click("Sign out")
    expect tab.is_visible("Sign in") and not tab.is_visible("Fall steer")
  })
}

test "an organizer renames the order, and says where its freezer is" with test_tabs {
  play(() => {
    ann = joined("ann")
    tab = ann.open_tab("/orders/{ann.send(Server.orders.start("Fall steer", "Okafors"))}")
    tab.click("Edit the order")
    tab.type("Name of the order", " ")
    tab.click("Save")
    expect tab.is_visible("Enter a name of up to 60 characters.")

    tab.type("Name of the order", "Big Red")
    tab.type("Where the freezer is", "In the barn")
    tab.click("Save")
    expect tab.texts(css(".brand")) == ["Big Red"] and tab.is_visible("In the barn")
    tab.click("Activity")
    expect tab.texts(css(".events p"))
      == ["ann changed the details of Big Red", "ann started Fall steer"]
  })
}
