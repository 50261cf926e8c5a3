// The households in an order, each one's share, and the people in them.
import calls { Edit }
import unicode
import server/backend { Tx, User }
import server/private_rows { Private }
import ./access { Viewer }
import ./account
import ./activity
import ./integrity
import ./records { Household, HouseholdId, Households, Member }
import ./requests
import ./state { State }

pub data Shares { households: Households }

pub data Person { key id: Text, name: Text, household_id: HouseholdId, is_organizer: Bool }

export query people(user: User, db: State, order_id: Text) -> List<Person> {
  access.member(db, user, order_id).members(db).map(((id, member)) => Person {
    id,
    name: account.name_of(db, id),
    household_id: member.household_id,
    is_organizer: member.is_organizer,
  })
}

// All the shares are saved together, since each one only has a meaning beside the others.
export mutation set_shares(
  user: User,
  edit db: State,
  edit tx: Tx,
  order_id: Text,
  change: Edit<Shares>,
) -> Shares {
  viewer = access.organizer(db, user, order_id)
  var order = viewer.order(db)
  shares = change.over(Shares { households: order.households })
  if shares.households == order.households { return shares }

  names = Set.of(shares.households.map(household => unicode.name_key(household.name)))
  if names.size < shares.households.size {
    fail calls.invalid("Give each household a different name.")
  }

  for done, household in order.households {
    invariant every earlier in order.households[..done] {
      shares.households.any(kept => kept.id == earlier.id)
        or (integrity.is_unused(old db, order_id, earlier.id)
          and db.invitations.row((order_id, earlier.id)) is none)
    }

    if shares.households.any(kept => kept.id == household.id) { continue }
    check_removable(db, viewer, household)
    db.invitations.remove((order_id, household.id))
  }

  order.households = shares.households
  db.orders.put(order_id, Private(order_id, order))
  proof integrity.unused_households_can_go(old db, db, order_id)

  listed = order.households.map(it => "{it.name} {it.parts}").join(", ")
  activity.record(edit db, edit tx, order_id, :households, "set the shares, in parts: {listed}")
  shares
}

fn check_removable(db: State, viewer: Viewer, household: Household) {
  claim if succeeds { integrity.is_unused(db, viewer.order_id(), household.id) }

  if viewer.members(db).any(((_, member)) => member.household_id == household.id) {
    fail calls.invalid("{household.name} can't be removed while anyone is in it.")
  }

  if viewer.ledger(db).involves(household.id) {
    fail calls.invalid(
      "{household.name} can't be removed, since it has taken packages or is in a trade."
    )
  }

  if requests.waiting(db, viewer).any(request => request.household_id == household.id) {
    fail calls.invalid("{household.name} can't be removed while it has a request waiting.")
  }
}

export mutation set_organizer(
  user: User,
  edit db: State,
  edit tx: Tx,
  order_id: Text,
  person_id: Text,
  is_organizer: Bool,
) {
  member = access.organizer(db, user, order_id).other_member(db, person_id)
  if member.is_organizer == is_organizer { return }

  db.members.put((order_id, person_id), Member { ..member, is_organizer })
  if not is_organizer { cancel_links(edit db, order_id) }

  name = account.name_of(db, person_id)
  role = if is_organizer { "an organizer" } else { "an ordinary member" }
  activity.record(edit db, edit tx, order_id, :households, "made {name} {role}")
}

// What they took stays with their household.
export mutation remove_person(
  user: User,
  edit db: State,
  edit tx: Tx,
  order_id: Text,
  person_id: Text,
) {
  _ = access.organizer(db, user, order_id).other_member(db, person_id)
  db.members.remove((order_id, person_id))
  cancel_links(edit db, order_id)

  name = account.name_of(db, person_id)
  activity.record(edit db, edit tx, order_id, :households, "removed {name} from the order")
}

// Someone who loses their place may have kept a link that would let them back in.
fn cancel_links(edit db: State, order_id: Str) { _ = db.invitations.remove_range(:under(order_id)) }
