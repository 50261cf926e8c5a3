import calls { Edit }
import test_tabs { css }
import server/scenarios
import ./account { joined }
import ./main { play }
import ./orders { Details }

test "the older page starts where the newest one ends" with scenarios, test_tabs {
  play(() => {
    ann = joined("ann")
    id = ann.send(Server.orders.start("Steer 0", "Okafors"))
    for number in 1..=41 {
      change = Edit.of(Details { name: "Steer {number - 1}" }, Details { name: "Steer {number}" })
      _ = ann.send(Server.orders.update(id, change))
    }

    tab = ann.open_tab("/orders/{id}/activity")
    first_page = tab.texts(css(".events p"))
    expect first_page.size == 40 and first_page[39] == "ann changed the details of Steer 2"
    tab.click("Older")
    expect tab.texts(css(".events p"))
      == ["ann changed the details of Steer 1", "ann started Steer 0"]
  })
}
