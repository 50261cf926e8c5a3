// The form that offers another household a trade.
import calls
import ../../share/beef { Class, Portion, TradedWeight }
import ../../share/class_list { Classes }
import ../../src/balances { Standing }
import ../../src/records { HouseholdId, Note }
import ../../src/trades
import ./classes { ClassOptions, chosen_class }
import ./forms { Field, FormButtons, FormDialog }
import ./standings { balance_in, classes_in_use, left_or_over }

// `class` is the value of one of the `ClassOptions`.
data TypedPortion { class: Text, weight: TradedWeight }

fn read(typed: TypedPortion, choices: [Class]) -> Portion {
  class = chosen_class(typed.class, choices) else fail calls.invalid("Choose a class.")
  Portion { class, weight: typed.weight }
}

pub view OfferForm(
  order_id: Text,
  classes: Classes,
  ours: Standing,
  everyone: List<Standing>,
  on.close,
) {
  var partner_id: HouseholdId? = none
  live partner = everyone.first_where(it => it.id == @partner_id)
  live choices = classes_in_use(everyone)

  fn send(to: HouseholdId, gives: TypedPortion, gets: TypedPortion, note: Note) {
    await Server.trades.offer(order_id, to, read(gives, @choices), read(gets, @choices), note)
    await on.close()
  }

  <FormDialog title="Offer a trade" on.close={on.close()}>
    <form
      on.submit={
        // allow(unchecked-edit): an offer is always new, and its fields start out blank.
        await send(form)
      }
    >
      <label>
        "Trade with"
        <select name="to" value={edit @partner_id} required>
          <option value="">"Choose a household"</option>
          for other in everyone if other.id != ours.id {
            <option value={other.id}>{other.name}</option>
          }
        </select>
      </label>
      <PortionFields
        name="gives"
        verb="give"
        giver={copy ours}
        classes={classes}
        choices={@choices}
      />
      <PortionFields name="gets" verb="get" giver={@partner} classes={classes} choices={@choices}/>
      <Field label="Note, if you like" name="note" autocomplete="off"/>
      <FormButtons submit="Send the offer" on.cancel={on.close()}/>
    </form>
  </FormDialog>
}

view PortionFields(name: Literal, verb: Str, giver: Standing?, classes: Classes, choices: [Class]) {
  var chosen = ""

  <div class="portion">
    <div class="field">
      <label>
        "We {verb}"
        <select name="{name}.class" value={edit @chosen} required>
          <option value="">"Choose a class"</option>
          <ClassOptions classes={classes} choices={choices}/>
        </select>
      </label>
      if giver is some(household) and chosen_class(@chosen, choices) is some(class) {
        <small class="muted">
          "{household.name}: {left_or_over(balance_in(household, class).left())}"
        </small>
      }
    </div>
    <Field
      label="Pounds we {verb}"
      name="{name}.weight"
      inputmode="decimal"
      required
      autocomplete="off"
    />
  </div>
}
