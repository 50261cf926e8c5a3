// Reading and drawing households' balances.
import fields
import extra/data_table { column }
import ../../share/balance { Balance, Excess }
import ../../share/beef { Class }
import ../../share/class_list { Classes }
import ../../share/weights { Pounds, lb }
import ../../src/balances { Standing }
import ../../src/records { HouseholdId }
import ./classes { Stocked }
import ./numbered_columns { columns_for, item_for }

// A household that has just been removed has nothing.
pub fn standing_of(everyone: [Standing], id: HouseholdId) -> Standing {
  everyone.first_where(it => it.id == id) else Standing { id, name: "", balances: [] }
}

pub fn balance_in(standing: Standing, class: Class) -> Balance {
  standing.balances.first_where(it => it.class == class) else Balance { class }
}

pub fn total_left(standing: Standing) -> Pounds { standing.balances.sum(it => it.left()) }

pub fn excess_of(package: Stocked, taker: Standing) -> Excess {
  Excess(balance_in(taker, package.class), total_left(taker), package.item.label.weight)
}

// An order needn't have every class.
pub fn classes_in_use(everyone: [Standing]) -> List<Class> {
  balances = everyone.first()?.balances else return []
  balances
    .map(it => it.class)
    .filter(class => everyone.any(standing => balance_in(standing, class) != Balance { class }))
}

pub fn left_or_over(left: Pounds) -> Text {
  if left < 0 { "{lb(-left)} over" } else { "{lb(left)} left" }
}

// How much of what the household is owed is still to take, from 0 to 100.
pub fn percent_left(balance: Balance) -> Int {
  if balance.left() <= 0 { 0 } else { (balance.left().units * 100).ceil_div(balance.owed().units) }
}

data Row { position: Int, name: Text, total: Pounds }

Row is fields.Fields

pub view StandingsTable(classes: Classes, everyone: List<Standing>) {
  live rows = List.filled_by(everyone.size, position => Row {
    position,
    name: everyone[position].name,
    total: total_left(everyone[position]),
  })

  live in_use = classes_in_use(everyone)
  live class_columns = columns_for(@in_use.map(class => classes.title(class)))
  live columns = [column("name", "Household")] + @class_columns + [column("total", "In all")]
  live table = data_table.table(@rows, row => row.name, @columns)

  <data_table.Table table={@table} label="What everyone has left" class="standings pin-first">
    view cell(row, field) {
      standing = everyone.get(row.position) else return
      if item_for(field, @in_use) is some(class) {
        <Amount left={balance_in(standing, class).left()}/>
      } else if field == "total" {
        <strong><Amount left={row.total}/></strong>
      } else {
        "{row.name}"
      }
    }
  </data_table.Table>
}

pub view Amount(left: Pounds) {
  if left < 0 { <span class="danger">"{lb(-left)} over"</span> } else { "{lb(left)}" }
}
