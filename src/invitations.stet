// Joining an order, by a link that its organizer makes for one household.
import calls
import sha256
import client/new_token { NewToken }
import server/auth
import server/backend { After, Now, Request, ShownOnce, Tx, User }
import ./access
import ./activity
import ./records { HouseholdId, Invitation, Member }
import ./state { database, State }

const lifetime = 14 * 24h

pub data Preview { order_id: Text, order: Text, household: Text, is_member: Bool }

// Returns the link's code, of which only the hash is saved. It replaces the household's last one.
export mutation create(
  _user: User,
  order_id: Text,
  household_id: HouseholdId,
) -> After<NewLink, ShownOnce> {
  After(NewLink { order_id, household_id, code: auth.new_token() })
}

data NewLink { order_id: Text, household_id: HouseholdId, code: NewToken }

NewLink is backend.Change {
  fn save(self, user: User, edit db: State, edit tx: Tx) -> ShownOnce {
    household = access.organizer(db, user, @order_id).household(db, @household_id)
    invitation = Invitation { code_hash: @code.hash, expires: tx.now + lifetime, maker_id: user.id }
    db.invitations.put((@order_id, household.id), invitation)
    backend.show_once(@code)
  }
}

export query preview(user: User, request: Request, now: Now, code: Text) -> Preview {
  accounts = database.members()
  database.read(request, db => {
    invited = access.invitation(db, accounts, code, now)
    Preview {
      order_id: invited.order_id,
      order: invited.order_name,
      household: invited.household.name,
      is_member: access.order_ids(db, user).has(invited.order_id),
    }
  })
}

export mutation accept(user: User, edit db: State, edit tx: Tx, code: Text) {
  // The rules can't see the code, so this says that it has to be that household's.
  claim every key: (Text, Text) {
    if succeeds and (old db).members.row(key) is none and db.members.row(key) is some(member) {
      db.invitations.row((key.0, member.household_id))?.code_hash == sha256.sha256(code)
    }
  }

  access.Invited { order_id, household, .. } = access.invitation(db, tx.members, code, tx.now)

  // Otherwise a link that's passed around would let someone move to another household.
  if db.members.has((order_id, user.id)) { fail calls.invalid("You're already in this order.") }

  db.members.insert((order_id, user.id), Member { household_id: household.id })
  activity.record(edit db, edit tx, order_id, :households, "joined {household.name}")
}
