// A row of buttons that show what a household has left in each class, and filter a table by it.
import extra/data_table { Query }
import ../../share/beef { Class }
import ../../src/balances { Standing }
import ./classes { ClassName }
import ./standings { balance_in, left_or_over }

pub view ClassChips(choices: [Class], standing: Standing, edit filter: Text) {
  live query = Query { filter: @filter }

  <div class="class-chips" role="group" aria-label="Left for {standing.name}">
    for class in choices {
      is_chosen = @query.filter_values("class") == [class.name]
      <button
        class="plain beef-{class.name}"
        aria-pressed={is_chosen}
        on.click={
          @filter =
            @query.with_filter_value("class", if is_chosen { "" } else { class.name }).filter
        }
      >
        <ClassName of={class}/>
        <strong>{left_or_over(balance_in(standing, class).left())}</strong>
      </button>
    }
  </div>
}
