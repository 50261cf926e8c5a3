// The order that most scenes begin with.
import calls { Edit }
import server/scenarios { TestClient }
import ./account { joined }
import ./households { Shares }
import ./orders
import ./records { Household, HouseholdId }

pub const okafors: Household = Household { id: HouseholdId(1), name: "Okafors", parts: 2 }
pub const lees: Household = Household { id: HouseholdId(2), name: "Lees", parts: 1 }
pub const parks: Household = Household { id: HouseholdId(3), name: "Parks", parts: 1 }

// Ann Okafor starts an order, with half for her household and a quarter each for the Lees and the
// Parks. Returns her and the order's id.
pub fn start_order() -> (TestClient, Text) {
  ann = joined("ann")
  id = ann.send(Server.orders.start("Fall steer", "Okafors"))
  alone = Shares { households: ann.send(Server.orders.summary(id)).households }
  _ = ann.send(Server.households.set_shares(id, Edit.of(alone, Shares {
    households: [okafors, lees, parks],
  })))

  (ann, id)
}
