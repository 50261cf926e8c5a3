// The Undo that's offered after a take. fixtures.tests has the packages and the shares.
import test_tabs { BrowserTab, css }
import server/scenarios { wait }
import ./fixtures { Steer, open_on_phone, prime, with_prized_cuts }
import ./main { play }

with scenarios
with test_tabs

fn bo_at_the_freezer() -> (Steer, BrowserTab) {
  steer = with_prized_cuts()
  _ = steer.add_class(prime)
  (steer, open_on_phone(steer.bo, "/orders/{steer.id}/freezer"))
}

fn tick(tab: BrowserTab, numbers: [Int]) {
  for number in numbers { tab.tap("Select #{number} Ground beef") }
}

// A point of the screen, whatever is drawn there.
data Spot { x: F64, y: F64 }

fn middle_of(tab: BrowserTab, target: Str) -> Spot {
  box = tab.bounding_box(target)
  Spot { x: box.x + box.width / 2.0, y: box.y + box.height / 2.0 }
}

fn tap_at(tab: BrowserTab, spot: Spot) {
  page = tab.bounding_box(css("html"))
  tab.finger_down(css("html"), spot.x - page.x, spot.y - page.y)
  tab.finger_up()
}

test "a second tap on Take these leaves both packages taken" {
  play(() => {
    (steer, tab) = bo_at_the_freezer()
    tick(tab, [16, 17])
    spot = middle_of(tab, "Take these")
    tap_at(tab, spot)
    wait(each(500ms, 1.2s))
    tap_at(tab, spot)
    expect steer.latest_event() == "bo took 2 packages (2.00 lb): Ground beef #16–17 for B"
    expect steer.taken_numbers() == [16, 17]
  })
}

test "Take these is in full view while Undo is offered, and Undo says what it put back" {
  play(() => {
    (steer, tab) = bo_at_the_freezer()
    tab.tap("Take #16 Ground beef")
    tick(tab, [17, 18])
    expect tab.is_visible("Undo")
    expect not tab.bounding_box(css(".toast")).overlaps(tab.bounding_box("Take these"))

    tab.tap("Take these")
    expect steer.left_in(:ground) == [6, 3, 6]
    wait(3s)
    tab.tap("Undo")
    expect tab.is_visible("Put back 2 packages (2.00 lb): Ground beef #17–18.")
    expect steer.left_in(:ground) == [6, 5, 6]
  })
}

// After each of these, an Undo may come to be where the finger is.
table Press  | button: Str            | ticked: List<Int> | taken: List<Int> {
  own_button | "Take #17 Ground beef" | []                | [17]
  take_it    | "Take it"              | [17]              | [17]
  take_these | "Take these"           | [17, 18]          | [17, 18]
  clear      | "Clear"                | [17]              | []
}

test "for a second and a half, no tap on the same spot undoes anything, and then Undo works" {
  set_time_limit(5m)
  play(() => {
    (steer, tab) = bo_at_the_freezer()
    press = each(Press.all)
    tab.tap("Take #16 Ground beef")
    if press == :own_button {
      undo = middle_of(tab, "Undo")
      tab.tap("Dismiss")
      tab.scroll_by(css("html"), 0.0, middle_of(tab, press.button).y - undo.y)
    }

    tick(tab, press.ticked)
    wait(1s)
    box = tab.bounding_box(press.button)
    spot = Spot { x: box.x + box.width * each(0.1, 0.5, 0.9), y: box.y + box.height / 2.0 }
    began = scenarios.now()
    tap_at(tab, spot)
    for later in [500, 1_000, 1_500] {
      wait(Duration.from_ms(began + later - scenarios.now()))
      tap_at(tab, spot)
      expect steer.taken_numbers() == [16] + press.taken
    }

    wait(1.5s)
    tab.tap("Undo")
    expect steer.taken_numbers().size == if press == :clear { 0 } else { 1 }
  })
}

test "Undo works at once by the keyboard, or from another spot" {
  play(() => {
    (steer, tab) = bo_at_the_freezer()
    tab.tap("Take #1 Ribeye")
    tab.tap("Undo")
    expect tab.is_visible("Put back #1 Ribeye (2.00 lb).")

    tab.press_in("Take #4 Filet", "enter")
    tab.press_in("Undo", "enter")
    expect steer.latest_event() == "bo put back #4 Filet (1.00 lb)"
  })
}

test "Undo says so if an organizer has already put the package back" {
  play(() => {
    (steer, tab) = bo_at_the_freezer()
    tab.tap("Take #16 Ground beef")
    desk = steer.ann.open_tab("/orders/{steer.id}/freezer")
    desk.click("Taken")
    desk.click("Put back #16 Ground beef")
    desk.click("Put it back")

    wait(3s)
    tab.tap("Undo")
    expect tab.is_visible("#16 is already back in the freezer.")
    expect steer.latest_event() == "ann put back #16 Ground beef (1.00 lb)"
    expect steer.left_in(:ground) == [6, 6, 6]
  })
}

test "no toast covers a button for the ticked packages, whatever the screen and the list" {
  set_time_limit(5m)
  play(() => {
    (steer, _) = bo_at_the_freezer()
    tab = open_on_phone(steer.ann, "/orders/{steer.id}/freezer", phone: "ann's phone")
    (width, height) = each((390, 800), (320, 568), (800, 390), (1280, 800))
    tab.resize(width, height)
    if each(false, true) {
      tab.type("Search", "Filet")
      wait(1s)
    }

    tab.tap("Take #4 Filet")
    tab.tap("Select #5 Filet")
    for distance in [-9_999.0, 9_999.0] {
      tab.scroll_by(css(".basket"), 0.0, distance)
      toast = tab.bounding_box(css(".toast"))
      expect not tab.bounding_boxes(css(".basket button")).any(button => button.overlaps(toast))
    }
  })
}
