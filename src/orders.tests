import test_tabs { css, open_tab }
import server/scenarios { wait }
import ./account { join_by_form, joined }
import ./fixtures { lees, stocked }
import ./households
import ./main { play }

with scenarios

test "someone joins and starts an order, which nobody else is shown" with test_tabs {
  play(() => {
    tab = open_tab("/")
    join_by_form(tab, "ann")
    tab.type("Name of the order", "Fall steer")
    tab.type("Your household", "Okafors")
    tab.click("Start the order")
    expect tab.title() == "Households · Fall steer"

    stranger = joined("mal").open_tab(tab.address())
    expect stranger.is_visible("You aren't in this order. Ask its organizer for an invitation.")
    stranger.click("Go to your orders")
    expect stranger.count(css(".order")) == 0

    tab.visit("/")
    expect tab.texts(css(".order h2")) == ["Fall steer"]
    tab.click("Your account")
    tab.click("Sign out")
    expect tab.is_visible("Sign in") and not tab.is_visible("Fall steer")
  })
}

test "an organizer renames the order, and says where its freezer is" with test_tabs {
  play(() => {
    ann = joined("ann")
    tab = ann.open_tab("/orders/{ann.send(Server.orders.start("Fall steer", "Okafors"))}")
    tab.click("Edit the order")
    tab.type("Name of the order", " ")
    tab.click("Save")
    expect tab.is_visible("Enter a name of up to 60 characters.")

    tab.type("Name of the order", "Big Red")
    tab.type("Where the freezer is", "In the barn")
    tab.click("Save")
    expect tab.texts(css(".brand")) == ["Big Red"] and tab.is_visible("In the barn")
    tab.click("Activity")
    expect tab.texts(css(".events p"))
      == ["ann changed the details of Big Red", "ann started Fall steer"]
  })
}

test "someone's orders are listed newest first, each with what their household has left"
    with test_tabs {
  play(() => {
    steer = stocked()
    _ = steer.take_for(steer.bo, lees, [2])
    _ = steer.bo.send(Server.orders.start("Spring steer", "Bo and Di"))
    expect steer.bo.open_tab("/").texts(css(".order p"))
      == ["Bo and Di · 0.00 lb left", "Lees · 5.00 lb left"]
  })
}

test "an order is deleted only once its organizer is alone in it" with test_tabs {
  play(() => {
    steer = stocked()
    _ = steer.take_for(steer.bo, lees, [2])
    expect steer.bo.send(Server.orders.delete(steer.id)) fails e and e.kind is :forbidden

    tab = steer.ann.open_tab("/orders/{steer.id}")
    tab.click("Edit the order")
    tab.click("Delete this order")
    tab.click("Delete")
    expect tab.is_visible("Others are still in Fall steer. Remove them under Households first.")

    for person in steer.ann.send(Server.households.people(steer.id)) {
      if not person.is_organizer {
        steer.ann.send(Server.households.remove_person(steer.id, person.id))
      }
    }

    wait(1s)
    tab.click("Delete this order")
    tab.click("Delete")
    expect tab.address() == "/" and tab.count(css(".order")) == 0
  })
}
