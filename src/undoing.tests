// The Undo that's offered after a take. fixtures.tests has the packages and the shares.
import test_tabs { BrowserTab, css }
import server/scenarios { wait }
import ./fixtures { Steer, open_on_phone, prime, with_prized_cuts }
import ./main { play }

with scenarios
with test_tabs

fn bo_at_the_freezer() -> (Steer, BrowserTab) {
  steer = with_prized_cuts()
  _ = steer.add_class(prime)
  (steer, open_on_phone(steer.bo, "/orders/{steer.id}/freezer"))
}

fn tick(tab: BrowserTab, numbers: [Int]) {
  for number in numbers { tab.tap("Select #{number} Ground beef") }
}

// A point of the screen, whatever is drawn there.
data Spot { x: F64, y: F64 }

fn middle_of(tab: BrowserTab, target: Str) -> Spot {
  box = tab.bounding_box(target)
  Spot { x: box.x + box.width / 2.0, y: box.y + box.height / 2.0 }
}

fn tap_at(tab: BrowserTab, spot: Spot) {
  page = tab.bounding_box(css("html"))
  tab.finger_down(css("html"), spot.x - page.x, spot.y - page.y)
  tab.finger_up()
}

test "a second tap on Take these leaves both packages taken" {
  play(() => {
    (steer, tab) = bo_at_the_freezer()
    tick(tab, [16, 17])
    spot = middle_of(tab, "Take these")
    tap_at(tab, spot)
    wait(each(500ms, 1.2s))
    tap_at(tab, spot)
    expect steer.latest_event() == "bo took 2 packages (2.00 lb): Ground beef #16–17 for B"
    expect steer.taken_numbers() == [16, 17]
  })
}

test "Take these is in full view while Undo is offered, and Undo says what it put back" {
  play(() => {
    (steer, tab) = bo_at_the_freezer()
    tab.tap("Take #16 Ground beef")
    tick(tab, [17, 18])
    expect tab.is_visible("Undo")
    expect not tab.bounding_box(css(".toast")).overlaps(tab.bounding_box("Take these"))

    tab.tap("Take these")
    expect steer.left_in(:ground) == [6, 3, 6]
    wait(3s)
    tab.tap("Undo")
    expect tab.is_visible("Put back 2 packages (2.00 lb): Ground beef #17–18.")
    expect steer.left_in(:ground) == [6, 5, 6]
  })
}
