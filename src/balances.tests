// fixtures.tests has the packages and the shares.
import test_tabs { css }
import server/scenarios { becomes_true }
import ./fixtures {
  admit, house_a, lees, okafors, parks, set_shares, start_order, stocked, with_steak_gone,
}
import ./main { play }
import ./records { Household }

with scenarios

test "a household sees what it has left in each class, and how many packages would fit"
    with test_tabs {
  play(() => {
    steer = stocked()
    _ = steer.take_for(steer.ann, okafors, [1, 5])
    _ = steer.take_for(steer.cy, parks, [7])

    tab = steer.ann.open_tab("/orders/{steer.id}")
    expect tab.is_visible("9.51 lb left")
      and tab.is_visible("You've taken 3.50 lb of your 13.01 lb.")
    expect tab.texts(css(".balance h2")) == ["Steak", "Roast", "Ground"]
    expect tab.texts(css(".balance .figure")) == ["3.00 lb left", "0.51 lb left", "6.00 lb left"]
    expect tab.texts(css(".beef-roast .sums")) == ["Share 3.01 lb Taken 2.50 lb"]
    expect tab.attribute(css(".beef-steak .gauge div"), "style")?.contains("75%") == true
    expect tab.texts(css(".fitting")) == ["2 to choose from", "Nothing fits", "5 to choose from"]

    // Three quarters of the steak's 76 units are filled, and all 140 of the ground beef's.
    levels =
      ["steak", "ground", "ribs"].map(name => tab.attribute(css(".beef-{name} .level"), "height"))
    expect levels == ["57", "140", "0"]

    cys_tab = steer.cy.open_tab("/orders/{steer.id}")
    expect cys_tab.texts(css(".balance .figure"))
      == ["2.00 lb left", "1.50 lb left", "1.00 lb left"]
    expect cys_tab.texts(css(".beef-steak .fitting")) == ["2 to choose from"]
  })
}

test "a household is told when being over in one class holds back the others" with test_tabs {
  play(() => {
    steer = with_steak_gone()
    cause = "You're 4.00 lb over in steak, which counts against your total."
    tab = steer.ann.open_tab("/orders/{steer.id}")
    expect tab.texts(css(".fitting")) == ["None in the freezer", "18 to choose from"]
    expect tab.texts(css(".held-back"))
      == ["{cause} So although you have 6.00 lb left in other classes, only 2.00 lb of that fits."]

    _ = steer.take_for(steer.ann, house_a, [4, 5])
    tab.reload()
    expect tab.texts(css(".balance .figure")) == ["4.00 lb over", "4.00 lb left"]
    expect tab.texts(css(".fitting")) == ["None in the freezer", "Nothing fits"]
    expect tab.texts(css(".held-back"))
      == ["{cause} So although you have 4.00 lb left in other classes, nothing fits."]

    // Nothing is held back from a household that isn't over, or that has nothing else left.
    expect steer.bo.open_tab("/orders/{steer.id}").count(css(".held-back")) == 0
    for number in 6..=9 { steer.approve_for(house_a, number) }
    tab.reload()
    expect tab.count(css(".held-back")) == 0
  })
}

test "everyone's balances follow a change of shares, which can leave a household over"
    with test_tabs {
  play(() => {
    steer = stocked()
    _ = steer.take_for(steer.bo, lees, [3])
    tab = steer.bo.open_tab("/orders/{steer.id}")

    set_shares(steer.ann, steer.id, [Household { ..okafors, parts: 6 }, lees, parks])
    expect becomes_true(5s, () => tab.texts(css(".beef-steak .figure")) == ["1.00 lb over"])
    expect tab.texts(css(".standings tbody tr")) == [
      "Okafors 6.00 lb 4.51 lb 9.00 lb 19.51 lb",
      "Lees 1.00 lb over 0.75 lb 1.50 lb 1.25 lb",
      "Parks 1.00 lb 0.75 lb 1.50 lb 3.25 lb",
    ]
  })
}

test "before any packages are listed, each person is told what comes next" with test_tabs {
  play(() => {
    (ann, id) = start_order()
    expect ann.open_tab("/orders/{id}").is_visible("list the packages")
    expect admit(ann, id, lees, "bo")
      .open_tab("/orders/{id}")
      .has_text(css(".empty"), "once the organizer has listed")
  })
}
