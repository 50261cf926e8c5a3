// What each household has left. Every member sees everyone's, so that they can tell it's fair.
import server/backend { User }
import ../share/balance { Balance }
import ./access
import ./records { HouseholdId }
import ./state { State }

// Each household has a balance for every class, in the classes' order.
pub data Standing { key id: HouseholdId, name: Text, balances: List<Balance> }

export query everyone(user: User, db: State, order_id: Text) -> List<Standing> {
  ledger = access.member(db, user, order_id).ledger(db)
  ledger.households.map(household => Standing {
    id: household.id,
    name: household.name,
    balances: ledger.classes.map(class => ledger.balance(household.id, class)),
  })
}
