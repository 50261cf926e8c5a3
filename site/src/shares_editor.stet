// The organizer's form for all of the households and their shares.
import editing { Draft }
import icons { Icon }
import locale
import ../../src/households { Shares }
import ../../src/orders { Summary }
import ../../src/records { Household, HouseholdId }
import ./forms { FormButtons, FormDialog }

pub fn percent(parts: Int, all_parts: Int) -> Text {
  locale.percent(F64(parts) / F64(all_parts), max_decimals: 1)
}

pub view SharesEditor(order: Summary, on.close) {
  var draft = Draft.of(Shares { households: order.households })
  live all_parts = @draft.households.sum(household => household.parts.value() else 0)

  fn add_household() {
    edit household = @draft.households.add()
    household.id.set(HouseholdId(Random.below(1 << 50)))
  }

  <FormDialog title="Everyone's share" on.close={on.close()}>
    <p class="muted">
      "Count in any parts you like. For a half and two quarters, enter 2, 1 and 1, or the dollars that each paid."
    </p>
    <form
      edits={edit @draft}
      key={order.id}
      on.submit={
        await Server.households.set_shares(order.id, form)
        on.close()
      }
    >
      <div class="stack shares">
        <div class="share muted" aria-hidden="true">
          <small>"Household"</small><small>"Parts"</small>
        </div>
        for i, _ in @draft.households {
          <ShareFields
            position={i + 1}
            household={edit @draft.households[i]}
            all_parts={@all_parts}
            on.remove={_ = @draft.households.remove(i)}
          />
        }
      </div>
      <div>
        <button type="button" on.click={add_household()}>
          <Icon name={icons.plus}/>"Add a household"
        </button>
      </div>
      <FormButtons submit="Save" on.cancel={on.close()}/>
    </form>
  </FormDialog>
}

view ShareFields(position: Int, edit household: Draft<Household>, all_parts: Int, on.remove) {
  <div class="share">
    <div>
      <input aria-label="Name of household {position}" value={edit @household.name} required/>
    </div>
    <div>
      <input
        aria-label="Parts for household {position}"
        inputmode="numeric"
        value={edit @household.parts}
        required
      />
    </div>
    <output>
      if @household.parts.value() is some(parts) { {percent(parts, all_parts)} }
    </output>
    <button
      type="button"
      class="ghost icon"
      aria-label="Remove household {position}"
      on.click={on.remove()}
    >
      <Icon name={icons.x}/>
    </button>
  </div>
}
