// Taking packages out of the freezer, and putting them back.
import calls
import server/backend { Now, Tx, User }
import server/private_rows { Private }
import ../share/beef { Item }
import ../share/overs
import ./access { Viewer }
import ./account
import ./activity
import ./packages { Selection }
import ./records { Household, HouseholdId, Package, Take }
import ./requests
import ./state { State }

// This names one take. It has the time, so that a late Undo can't put back a later take.
pub data Receipt { number: Int, at: Moment }

pub data ListedTake {
  item: Item,
  at: Moment,
  household: Text,
  person: Text,
  approver: Text?,
  may_put_back: Bool,
}

export query list(user: User, db: State, now: Now, order_id: Text) -> List<ListedTake> {
  viewer = access.member(db, user, order_id)
  order = viewer.order(db)
  viewer.packages(db).filter_map(package => package.taken.map(taken => ListedTake {
    item: package.item(),
    at: taken.at,
    household: order.name_of(taken.household_id),
    person: account.name_of(db, taken.person_id),
    approver: taken.approver_id.map(id => account.name_of(db, id)),
    may_put_back: viewer.put_back_refusal(taken, now) is none,
  }))
}

// Takes all of the packages, or none of them.
export mutation take_out(
  user: User,
  edit db: State,
  edit tx: Tx,
  order_id: Text,
  household_id: HouseholdId,
  items: Selection,
) -> List<Receipt> {
  viewer = access.member(db, user, order_id)
  household = viewer.household_to_take_for(db, household_id)
  taken = Take { household_id, person_id: user.id, at: tx.now }
  for done, item in items {
    invariant every earlier in items[..done] {
      viewer.open((old db.packages).row((order_id, earlier.number)))?.taken is none
        and viewer.open(db.packages.row((order_id, earlier.number)))?.taken is not none
    }

    invariant viewer.changed_only(old db.packages, db.packages, (_, before, after) => {
      before is some(was)
        and was.taken is none
        and after == Package { ..was, taken }
        and items.any(it => it.label == was.label)
    })

    package = packages.as_seen(db, viewer, item)
    db.packages.put((order_id, item.number), Private(order_id, Package { ..package, taken }))
  }

  check_within_share(db, viewer, household, items)
  requests.lapse(edit db, viewer, items)
  text = "took {beef.itemize(items)} for {household.name}"
  activity.record(edit db, edit tx, order_id, :takes, text)
  items.map(item => Receipt { number: item.number, at: taken.at })
}

// This runs once the packages are marked as taken, and its refusal undoes that. Being over in some
// other class counts only against the total.
fn check_within_share(db: State, viewer: Viewer, household: Household, items: [Item]) {
  spec sorter = viewer.order(db).classes.sorter()
  claim succeeds
    == (viewer.ledger(db).total_left(household.id) >= 0 and every item in items {
      viewer.ledger(db).balance(household.id, sorter.class_of(item.label)).left() >= 0
    })

  (classes, ledger) = (viewer.order(db).classes, viewer.ledger(db))
  for class in classes.counting(items.map(item => item.label)) {
    left = ledger.balance(household.id, class).left()
    if left < 0 {
      fail too_much(household, overs.in_class(-left, classes.noun(class)))
    }
  }

  total = ledger.total_left(household.id)
  if total < 0 { fail too_much(household, overs.in_total(-total)) }
}

fn too_much(household: Household, over: Str) -> calls.CallError {
  calls.invalid(
    "That would put {household.name} {over}. Take less, trade for more, or ask the organizer."
  )
}

export mutation put_back(
  user: User,
  edit db: State,
  edit tx: Tx,
  order_id: Text,
  receipts: List<Receipt>,
) {
  viewer = access.member(db, user, order_id)
  if receipts.is_empty() { return }

  var returned = List<Item>()
  for receipt in receipts {
    invariant viewer.changed_only(old db.packages, db.packages, (_, before, after) => {
      before is some(was)
        and was.taken is some(undone)
        and viewer.put_back_refusal(undone, tx.now) is none
        and after == Package { ..was, taken: none }
    })

    package = Package { ..to_put_back(db, viewer, receipt, tx.now), taken: none }
    db.packages.put((order_id, receipt.number), Private(order_id, package))
    returned.push(package.item())
  }

  activity.record(edit db, edit tx, order_id, :takes, "put back {beef.itemize(returned)}")
}

fn to_put_back(db: State, viewer: Viewer, receipt: Receipt, now: Moment) -> Package {
  number = receipt.number
  package = viewer.package(db, number)
  taken = package.taken else fail calls.invalid("#{number} is already back in the freezer.")
  if taken.at != receipt.at {
    fail calls.invalid("#{number} was already put back, and has been taken again.")
  }

  if viewer.put_back_refusal(taken, now) is some(reason) { fail calls.forbidden(reason) }
  package
}
