import test_tabs { css }
import server/scenarios
import ./fixtures { lees, okafors, parks, start_order }
import ./main { play }

with scenarios

test "an organizer adds a household, and sees each share before saving" with test_tabs {
  play(() => {
    (ann, id) = start_order()
    tab = ann.open_tab("/orders/{id}/households")
    expect tab.texts(css(".household .figure")) == ["50%", "25%", "25%"]

    tab.click("Set the shares")
    tab.click("Remove household 3")
    tab.click("Add a household")
    tab.type("Name of household 3", "Grandma")
    tab.type("Parts for household 3", "0")
    tab.click("Save")
    expect tab.is_visible("Enter a whole number from 1 to 100,000.")

    tab.type("Parts for household 3", "3")
    expect tab.texts(css("output")) == ["33.3%", "16.7%", "50%"]
    tab.click("Save")
    expect tab.texts(css(".household h2")) == ["Okafors", "Lees", "Grandma"]
    expect tab.texts(css(".household hgroup p")) == ["2 of 6 parts", "1 of 6 parts", "3 of 6 parts"]
    expect tab.texts(css(".household .figure")) == ["33.3%", "16.7%", "50%"]
  })
}

test "shares are refused if they drop someone, repeat a name, or began from an old screen" {
  play(() => {
    (ann, id) = start_order()
    saved = Shares { households: [okafors, lees, parks] }

    without_ann = Edit.of(saved, Shares { households: [lees, parks] })
    expect ann.send(Server.households.set_shares(id, without_ann)) fails e
      and e.message == "Okafors can't be removed while anyone is in it."

    twins =
      Edit.of(saved, Shares { households: [okafors, lees, Household { ..parks, name: "LEES " }] })
    expect ann.send(Server.households.set_shares(id, twins)) fails e
      and e.message == "Give each household a different name."

    stale = Edit.of(Shares { households: [okafors] }, Shares { households: [okafors, lees] })
    expect ann.send(Server.households.set_shares(id, stale)) fails e
      and e.code == "changed_elsewhere"
  })
}
