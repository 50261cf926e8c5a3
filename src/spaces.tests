// The spaces inside a cut's name, and between weights. fixtures.tests has the packages.
import test_tabs { css }
import server/scenarios
import ./fixtures { with_prized_cuts }
import ./main { play }
import ./own_classes { Definition }

with scenarios

test "packages count in their class, whatever spaces were typed in its cut or in theirs"
    with test_tabs {
  (in_class, on_packages) = each(
    ("Filet mignon", "Filet  mignon"),
    ("Filet mignon", "Filet\u{a0}mignon"),
    ("Filet  mignon", "Filet mignon"),
  )

  play(() => {
    steer = with_prized_cuts()
    steer.rename("Filet", "Filet mignon")
    class = steer.add_class(Definition { name: "Prime", cuts: ["Ribeye", in_class] })
    tab = steer.ann.open_tab("/orders/{steer.id}/freezer")
    tab.click("Add packages")
    tab.type("Cut", on_packages)
    expect tab.texts(css(".counts-in")) == ["It will count in Prime"]
    expect tab.value("Listed under") == "steak"

    tab.type("Weight of each, in pounds", "1\u{a0}1\u{a0}1")
    expect tab.is_visible("That's 3 packages, 3.00 lb in all.")
    tab.click("Add")
    expect steer.items([34, 35, 36]).all(it => it.label.cut == "Filet mignon")
    expect steer.left_in(class) == [4, 4, 4] and steer.left_in(:steak) == [6, 6, 6]
  })
}
