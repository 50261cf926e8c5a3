// The order that most scenes begin with.
import calls { Edit }
import server/scenarios { TestClient }
import ./account { joined }
import ./households { Shares }
import ./invitations
import ./orders
import ./records { Household, HouseholdId }

pub const okafors: Household = Household { id: HouseholdId(1), name: "Okafors", parts: 2 }
pub const lees: Household = Household { id: HouseholdId(2), name: "Lees", parts: 1 }
pub const parks: Household = Household { id: HouseholdId(3), name: "Parks", parts: 1 }

// Ann Okafor starts an order, with half for her household and a quarter each for the Lees and the
// Parks. Returns her and the order's id.
pub fn start_order() -> (TestClient, Text) {
  ann = joined("ann")
  id = ann.send(Server.orders.start("Fall steer", "Okafors"))
  set_shares(ann, id, [okafors, lees, parks])
  (ann, id)
}

pub fn set_shares(organizer: TestClient, id: Str, households: List<Household>) {
  saved = Shares { households: organizer.send(Server.orders.summary(id)).households }
  _ = organizer.send(Server.households.set_shares(id, Edit.of(saved, Shares { households })))
}

// Someone makes an account, and joins a household by the organizer's link.
pub fn admit(organizer: TestClient, id: Str, household: Household, name: Str) -> TestClient {
  newcomer = joined(name)
  code = organizer.send(Server.invitations.create(id, household.id))
  newcomer.send(Server.invitations.accept(code))
  newcomer
}
