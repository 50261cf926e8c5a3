import ../share/beef { Label }
import ../share/weights { Weight }
import ./fixtures { lees, okafors, parks }
import ./records { Take }

fn package_of(class: Class, weight: Weight, taker: HouseholdId? = none) -> Package {
  taken = taker.map(household_id => Take { household_id, person_id: "someone", at: Moment.epoch() })
  Package { number: 1, label: Label { cut: "Some cut", class, weight }, taken }
}

fn left_in(ledger: Ledger, class: Class) -> List<Pounds> {
  ledger.households.map(household => ledger.balance(household.id, class).left())
}

test "each class is split by itself, and a take counts only against its own class" {
  packages = [
    package_of(:steak, 1.5, taker: lees.id),
    package_of(:steak, 2.5),
    package_of(:ground, 10),
  ]
  ledger = Ledger { households: [okafors, lees, parks], packages }
  expect left_in(ledger, :steak) == [2, -0.5, 1]
  expect left_in(ledger, :ground) == [5, 2.5, 2.5]
  expect left_in(ledger, :roast) == [0, 0, 0]
}

test "a spare hundredth goes to whoever rounding cost the most, or else to the first of them" {
  ledger = Ledger { households: [okafors, lees, parks], packages: [package_of(:steak, 1.02)] }
  expect left_in(ledger, :steak) == [0.51, 0.26, 0.25]
}
