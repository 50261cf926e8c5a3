// The spaces inside a cut's name, and between weights. fixtures.tests has the packages.
import calls { Edit, Seen }
import test_tabs { css }
import server/backend
import server/private_rows { Private }
import server/saved_state
import server/scenarios
import ../share/beef { Class, ClassId, Label }
import ../share/class_list { Classes, OwnClass }
import ../share/weights { Pounds }
import ./balances
import ./fixtures { house_a, house_b, house_c, with_prized_cuts }
import ./main { play }
import ./orders
import ./own_classes { ClassChange, Definition }
import ./packages
import ./records { Member, Order, Package }
import ./state { State }

with scenarios

test "packages count in their class, whatever spaces were typed in its cut or in theirs"
    with test_tabs {
  (in_class, on_packages) = each(
    ("Filet mignon", "Filet  mignon"),
    ("Filet mignon", "Filet\u{a0}mignon"),
    ("Filet  mignon", "Filet mignon"),
  )

  play(() => {
    steer = with_prized_cuts()
    steer.rename("Filet", "Filet mignon")
    class = steer.add_class(Definition { name: "Prime", cuts: ["Ribeye", in_class] })
    tab = steer.ann.open_tab("/orders/{steer.id}/freezer")
    tab.click("Add packages")
    tab.type("Cut", on_packages)
    expect tab.texts(css(".counts-in")) == ["It will count in Prime"]
    expect tab.value("Listed under") == "steak"

    tab.type("Weight of each, in pounds", "1\u{a0}1\u{a0}1")
    expect tab.is_visible("That's 3 packages, 3.00 lb in all.")
    tab.click("Add")
    expect steer.items([34, 35, 36]).all(it => it.label.cut == "Filet mignon")
    expect steer.left_in(class) == [4, 4, 4] and steer.left_in(:steak) == [6, 6, 6]
  })
}

// ## Any spaces

table Space       | text: Str {
  ordinary        | " "
  tab             | "\t"
  line_feed       | "\n"
  carriage_return | "\r"
  no_break        | "\u{a0}"
  narrow_no_break | "\u{202f}"
  zero_no_break   | "\u{feff}"
  thin            | "\u{2009}"
  ideographic     | "\u{3000}"
  line_separator  | "\u{2028}"
}

type Gap = List<Space> where 1 <= it.size <= 3
data Spacing { before: Gap?, first: Gap, second: Gap, after: Gap? }

fn Spacing.around(self, one: Str, two: Str, three: Str) -> Text {
  "{spaces(@before)}{one}{spaces(@first)}{two}{spaces(@second)}{three}{spaces(@after)}"
}

fn spaces(gap: Gap?) -> Text { gap?.map(it => Text(it.text)).join("") else "" }

test "however a cut is entered, it's saved with one space between its words" (
  spacings: [Spacing; 6],
) {
  set_time_limit(3m)
  typed = spacings.map(it => it.around("New", "York", "strip"))
  play(() => {
    steer = with_prized_cuts()
    (id, ann) = (copy steer.id, copy steer.ann)
    class = steer.add_class(Definition { name: "Prime", cuts: [typed[0], "New York strip"] })
    expect steer.own_class("Prime").cuts == ["New York strip"]
    steer.change_classes(:update(steer.own_class("Prime"), Definition {
      name: "Prime",
      cuts: ["Tongue", typed[1]],
    }))

    expect steer.own_class("Prime").cuts == ["Tongue", "New York strip"]

    steer.rename("Filet", typed[2])
    _ = ann.send(Server.packages.add(id, typed[3], :steak, spacings[4].around("1", "1,", "2")))
    steer.correct(7, cut: typed[5])
    expect steer.items([4, 5, 6, 7, 34, 35, 36]).all(it => it.label.cut == "New York strip")
    expect steer.left_in(class) == [3, 3, 3]
  })
}

test "each form goes by the name as it will be saved, even at the longest" with test_tabs {
  set_time_limit(3m)
  saved = "Filet mignon from the end nearer the rib"
  typed = saved.replace(" ", each("  ", "\u{a0}", " \u{2009}"))
  play(() => {
    steer = with_prized_cuts()
    tab = steer.ann.open_tab("/orders/{steer.id}/classes")
    tab.click("Add a class")
    tab.type("Name of the class", "Prime")
    for (cut, key) in [(typed, "enter"), (typed, "tab"), (Text(saved), "tab")] {
      tab.type("Cuts", cut)
      tab.press(key)
    }

    tab.click("See the figures")
    expect tab.is_visible("Prime will be for “{saved}”.")
    tab.click("Save")

    tab.click("Freezer")
    tab.click("Add packages")
    tab.type("Cut", typed)
    tab.type("Listed under", "steak")
    expect tab.texts(css(".counts-in")) == ["It will count in Prime"]
    tab.type("Weight of each, in pounds", "1")
    tab.click("Add")
    tab.click("Done")

    tab.click("Manage #7 Round steak")
    tab.click("Correct the label")
    tab.type("Name of the cut", typed)
    expect tab.texts(css(".counts-in")) == ["It will count in Prime"]
    if each(false, true) { tab.click("Save") } else { tab.press("enter") }

    tab.click("Manage #4 Filet")
    tab.click("Rename this cut")
    tab.type("New name", typed)
    expect tab.is_visible("3 packages will leave steak and count in Prime.")
    tab.click("Save")
    expect steer.items([4, 7, 34]).all(it => it.label.cut == saved)
    expect steer.left_in(:own(steer.own_class("Prime").id)) == [2, 2, 2]
  })
}

// ## What an earlier release saved

const prime_id = ClassId(1)
const two_spaces = "Filet  mignon"

// #1–3 are Ribeye, #4–6 Filet mignon, #7–15 Round steak, and #16–18 Filet mignon with two spaces.
fn saved_earlier(prime_cut: Str) -> State {
  var db = State {}
  own = OwnClass { id: prime_id, name: "Prime", cuts: ["Ribeye", prime_cut], color: 1 }
  db.orders.put("fall", Private("fall", Order {
    name: "Fall",
    households: [house_a, house_b, house_c],
    last_number: 18,
    classes: Classes { own: [own], last_id: 1 },
  }))

  db.members.put(("fall", "ann"), Member { household_id: house_a.id, is_organizer: true })
  for number in 1..=18 {
    label = match number {
      1..=3 => Label { cut: "Ribeye", class: :steak, weight: 2 }
      4..=6 => Label { cut: "Filet mignon", class: :steak, weight: 1 }
      7..=15 => Label { cut: "Round steak", class: :steak, weight: 2 }
      else => Label { cut: two_spaces, class: :steak, weight: 1 }
    }

    db.packages.put(("fall", number), Private("fall", Package { number, label }))
  }

  db
}

// What each household has left in steak, and then in Prime.
fn figures(db: State) -> List<List<Pounds>> {
  classes: List<Class> = [:steak, :own(prime_id)]
  everyone = balances.everyone(backend.fake_user("ann"), db, "fall")
  classes.map(class => {
    everyone.flat_map(it => it.balances).filter(it => it.class == class).map(it => it.left())
  })
}

test "packages that were saved with two spaces count as they did, until they're renamed" {
  var db = saved_earlier("Filet mignon"), tx = saved_state.fake_tx("ann", Moment.epoch())
  ann = backend.fake_user("ann")
  expect figures(db) == [[7, 7, 7], [3, 3, 3]]

  // Correcting a weight doesn't enter the name again.
  label = Label { cut: two_spaces, class: :steak, weight: 1 }
  heavier = Label { ..label, weight: 4 }
  expect packages.relabel(ann, edit db, edit tx, "fall", 16, Edit.of(label, heavier)) == heavier
  expect figures(db) == [[8, 8, 8], [3, 3, 3]]
  _ = packages.relabel(ann, edit db, edit tx, "fall", 16, Edit.of(heavier, label))

  packages.rename_cut(ann, edit db, edit tx, "fall", two_spaces, each("Filet mignon", two_spaces))
  expect packages.list(ann, db, "fall").count(it => it.label.cut == "Filet mignon") == 6
  expect figures(db) == [[6, 6, 6], [4, 4, 4]]
}

test "a class keeps a cut that was saved with two spaces, when something else in it is changed" {
  var db = saved_earlier(two_spaces), tx = saved_state.fake_tx("ann", Moment.epoch())
  ann = backend.fake_user("ann")
  was = copy orders.summary(ann, db, "fall").classes.own[0]
  now = Definition { name: "Best", cuts: ["Ribeye", two_spaces, "Tongue"] }
  own_classes.save(ann, edit db, edit tx, "fall", ClassChange.update(was, now), Seen.of([]))
  expect orders.summary(ann, db, "fall").classes.own[0].cuts == ["Ribeye", two_spaces, "Tongue"]
  expect figures(db) == [[7, 7, 7], [3, 3, 3]]
}
