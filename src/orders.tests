import test_tabs { css, open_tab }
import server/scenarios
import ./account { join_by_form, joined }
import ./main { play }

with scenarios

test "someone joins and starts an order, which nobody else is shown" with test_tabs {
  play(() => {
    tab = open_tab("/")
    join_by_form(tab, "ann")
    tab.type("Name of the order", "Fall steer")
    tab.click("Start the order")
    expect tab.texts(css("li h2")) == ["Fall steer"]
    expect joined("bo").send(Server.orders.mine()).is_empty()

    open_tab("/").click("Sign out")
    expect tab.is_visible("Sign in") and not tab.is_visible("Fall steer")
  })
}
