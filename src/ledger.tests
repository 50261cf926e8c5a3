import ../share/beef { ClassId, Label, StandardClass }
import ../share/class_list { Classes, OwnClass }
import ../share/weights { Weight }
import ./fixtures { lees, okafors, parks }
import ./records { Take }

fn package_of(class: StandardClass, weight: Weight, taker: HouseholdId? = none) -> Package {
  taken = taker.map(household_id => Take { household_id, person_id: "someone", at: Moment.epoch() })
  Package { number: 1, label: Label { cut: "Some cut", class, weight }, taken }
}

const fall = Order { name: "Fall steer", households: [okafors, lees, parks] }

fn left_in(ledger: Ledger, class: Class) -> List<Pounds> {
  ledger.households.map(household => ledger.balance(household.id, class).left())
}

test "each class is split by itself, and a take counts only against its own class" {
  packages = [
    package_of(:steak, 1.5, taker: lees.id),
    package_of(:steak, 2.5),
    package_of(:ground, 10),
  ]
  ledger = Ledger(fall, packages, [])
  expect left_in(ledger, :steak) == [2, -0.5, 1]
  expect left_in(ledger, :ground) == [5, 2.5, 2.5]
  expect left_in(ledger, :roast) == [0, 0, 0]
}

test "a spare hundredth goes to whoever rounding cost the most, or else to the first of them" {
  ledger = Ledger(fall, [package_of(:steak, 1.02)], [])
  expect left_in(ledger, :steak) == [0.51, 0.26, 0.25]
}

test "a shortage adds up those that are over, and isn't offset by those with some left" {
  packages = [
    package_of(:steak, 2.5, taker: lees.id),
    package_of(:steak, 3.25, taker: parks.id),
    package_of(:steak, 2.25),
    package_of(:ground, 10),
  ]
  ledger = Ledger(fall, packages, [])
  expect ledger.shortage(:steak) == 1.75 and ledger.in_freezer(:steak) == 2.25
  expect ledger.shortage(:ground) == 0 and ledger.in_freezer(:ground) == 10
}

test "only an agreed trade moves anything, and only between its two households" {
  (gives, gets) = (Portion { class: :steak, weight: 0.75 }, Portion { class: :ground, weight: 2 })
  (from, to, at) = (lees.id, parks.id, Moment.epoch())
  trades = TradeStatus.all.map(status => {
    Trade { id: status.name, from, to, gives, gets, person_id: "bo", note: "", at, status }
  })

  packages = [package_of(:steak, 4), package_of(:roast, 8), package_of(:ground, 12)]
  ledger = Ledger(fall, packages, trades)
  expect left_in(ledger, :steak) == [2, 0.25, 1.75]
  expect left_in(ledger, :roast) == [4, 2, 2]
  expect left_in(ledger, :ground) == [6, 5, 1]
}

test "a package whose cut a class names counts in that class alone, taken or not" {
  prime = OwnClass { id: ClassId(1), name: "Prime", cuts: ["Ribeye"], color: 1 }
  var packages = [package_of(:steak, 3, taker: lees.id), package_of(:roast, 1)].map(it => Package {
    ..it,
    label: Label { ..it.label, cut: "ribeye" },
  })

  packages.push(package_of(:steak, 8))
  ledger = Ledger(Order { ..fall, classes: Classes { own: [prime] } }, packages, [])
  expect left_in(ledger, :own(prime.id)) == [2, -2, 1] and ledger.in_freezer(:own(prime.id)) == 1
  expect left_in(ledger, :steak) == [4, 2, 2] and left_in(ledger, :roast) == [0, 0, 0]
  expect ledger.total_left(lees.id) == 0
}
