// A row of buttons that show what a household has left in each class, and filter a table by it.
import extra/data_table { Query }
import ../../share/beef { Class }
import ../../share/class_list { Classes }
import ../../src/balances { Standing }
import ./classes { ClassName, slot_of }
import ./standings { balance_in, left_or_over }

pub view ClassChips(classes: Classes, choices: [Class], standing: Standing, edit filter: Text) {
  live query = Query { filter: @filter }

  <div class="class-chips" role="group" aria-label="Left for {standing.name}">
    for class in choices key class {
      slot = slot_of(classes, class)
      is_chosen = @query.filter_values("class") == [slot.name]
      <button
        class="plain beef-{slot.name}"
        aria-pressed={is_chosen}
        on.click={
          @filter = @query.with_filter_value("class", if is_chosen { "" } else { slot.name }).filter
        }
      >
        <ClassName of={class} classes={classes}/>
        <strong>{left_or_over(balance_in(standing, class).left())}</strong>
      </button>
    }
  </div>
}
