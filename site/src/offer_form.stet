// The form that offers another household a trade.
import ../../share/beef { Class }
import ../../src/balances { Standing }
import ../../src/records { HouseholdId }
import ../../src/trades
import ./classes { ClassOptions }
import ./forms { Field, FormButtons, FormDialog }
import ./standings { balance_in, classes_in_use, left_or_over }

pub view OfferForm(order_id: Text, ours: Standing, everyone: List<Standing>, on.close) {
  var partner_id: HouseholdId? = none
  live partner = everyone.first_where(it => it.id == @partner_id)
  live choices = classes_in_use(everyone)

  <FormDialog title="Offer a trade" on.close={on.close()}>
    <form
      on.submit={
        // allow(unchecked-edit): an offer is always new, and its fields start out blank.
        await Server.trades.offer(order_id, form)
        on.close()
      }
    >
      <label>
        "Trade with"
        <select name="to" value={edit @partner_id} required>
          <option value="">"Choose a household"</option>
          for other in everyone if other.id != ours.id {
            <option value={other.id}>{other.name}</option>
          }
        </select>
      </label>
      <PortionFields name="gives" verb="give" giver={copy ours} choices={@choices}/>
      <PortionFields name="gets" verb="get" giver={@partner} choices={@choices}/>
      <Field label="Note, if you like" name="note" autocomplete="off"/>
      <FormButtons submit="Send the offer" on.cancel={on.close()}/>
    </form>
  </FormDialog>
}

view PortionFields(name: Literal, verb: Str, giver: Standing?, choices: [Class]) {
  var chosen: Class? = none

  <div class="portion">
    <div class="field">
      <label>
        "We {verb}"
        <select name="{name}.class" value={edit @chosen} required>
          <option value="">"Choose a class"</option>
          <ClassOptions choices={choices}/>
        </select>
      </label>
      if giver is some(household) and @chosen is some(class) {
        <small class="muted">
          "{household.name}: {left_or_over(balance_in(household, class).left())}"
        </small>
      }
    </div>
    <Field
      label="Pounds we {verb}"
      name="{name}.weight"
      inputmode="decimal"
      required
      autocomplete="off"
    />
  </div>
}
