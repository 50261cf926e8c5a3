// Whatever people have typed, every screen and dialog has to fit a phone.
import calls { Edit }
import test_tabs { BoundingBox, BrowserTab, css }
import server/scenarios
import ../share/beef { Portion }
import ./fixtures { house_b, house_c, open_on_phone, prime, with_prized_cuts }
import ./main { play }
import ./orders { Details }
import ./requests
import ./trades

with scenarios
with test_tabs

fn is_on_screen(box: BoundingBox) -> Bool {
  box.x >= 0.0 and box.x + box.width <= 390.5 and box.y >= 0.0 and box.y + box.height <= 800.5
}

// Nothing scrolls sideways, spills out of its box or is cut off, and what floats is all in view.
fn expect_to_fit(tab: BrowserTab) {
  boxes = "html, dialog[open], .card, .toast, .chip, .trade-side, [role=listbox], [role=option]"
  texts = "h1, h2, p, q, li, td, small, button, .button"
  for selector in "{boxes}, {texts}".split_text(", ") {
    if tab.is_visible(css(selector)) { expect not tab.overflows_horizontally(css(selector)) }
  }

  floating = css("header nav, dialog[open], .toast, .basket button, [role=listbox]")
  if tab.is_visible(floating) {
    expect tab.bounding_boxes(floating).all(box => is_on_screen(box))
  }
}

test "links in the directions and in notes can be read in full" {
  set_time_limit(3m)
  map = "https://www.google.com/maps/place/12+Maple+St/@40.7127753,-74.0059728,17z"
  recipe = "https://www.example.com/recipes/2027/reverse_seared_ribeye_with_garlic_butter"
  play(() => {
    steer = with_prized_cuts()
    (id, ann, bo) = (copy steer.id, copy steer.ann, copy steer.bo)
    _ = steer.add_class(prime)
    details = Details { name: "Fall steer" }
    _ = ann.send(Server.orders.update(id, Edit.of(details, Details { ..details, directions: map })))
    (steak, ground) = (Portion { class: :steak, weight: 1 }, Portion { class: :ground, weight: 1 })
    bo.send(Server.trades.offer(id, house_c.id, steak, ground, recipe))
    _ = steer.take_for(bo, house_b, [1])
    bo.send(Server.requests.ask(id, house_b.id, steer.item(2), recipe))

    tab = open_on_phone(ann, "/orders/{id}")
    expect tab.is_visible(map)
    expect_to_fit(tab)
    tab.tap("Edit the order")
    expect_to_fit(tab)

    cys_tab = open_on_phone(steer.cy, "/orders/{id}/activity", phone: "cy's phone")
    expect_to_fit(cys_tab)
    for screen in ["requests", "trades"] {
      cys_tab.visit("/orders/{id}/{screen}")
      expect cys_tab.is_visible(css("q", showing: recipe))
      expect_to_fit(cys_tab)
    }

    cys_tab.tap("Accept")
    expect_to_fit(cys_tab)
    expect is_on_screen(cys_tab.bounding_box("Make the trade"))
  })
}
