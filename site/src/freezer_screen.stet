// The packages in the freezer, and those that have been taken.
import icons { Icon }
import widgets/tabs
import ../../share/weights { lb }
import ../../src/balances
import ../../src/orders
import ../../src/packages
import ../../src/records { Household, HouseholdId }
import ../../src/requests
import ./class_chips { ClassChips }
import ./classes { classify }
import ./layout { OrderLayout }
import ./package_forms { AddPackages }
import ./shelf { Shelf }
import ./standings { classes_in_use, standing_of }
import ./taken_table { TakenTable }

table Tab | title: Str {
  stock   | "In the freezer"
  taken   | "Taken"
}

// The filter is in the address, so that a link can lead to the steaks that fit.
view FreezerScreen(
  order_id: Text,
  edit tab: Tab = :stock,
  edit filter: Text = "",
) at "/orders/{order_id}/freezer" in OrderLayout {
  live order = await Server.orders.summary(order_id)
  live stock = await Server.packages.list(order_id)
  live everyone = await Server.balances.everyone(order_id)
  live all_requests = await Server.requests.list(order_id)
  live weight = @stock.sum(item => item.label.weight)
  var chosen_id = @order.household_id
  var is_adding = false

  // While the screen is open, its user may be demoted, or the chosen household removed.
  live is_choice_valid = @order.is_organizer and @order.households.any(it => it.id == @chosen_id)
  live taker_id = if @is_choice_valid { @chosen_id } else { @order.household_id }
  live taker = standing_of(@everyone, @taker_id)
  live asked = @all_requests
    .filter(request => request.status == :waiting and request.household_id == @taker_id)
    .map(request => request.question.item.number)

  <title>"Freezer · {@order.details.name}"</title>
  <header>
    <hgroup>
      <h1>"Freezer"</h1>
      <p>"{@stock.size.with_noun("package", "packages")}, {lb(@weight)}"</p>
    </hgroup>
    if @order.is_organizer {
      <div class="row tools">
        if @tab == :stock {
          <TakerChoice
            households={@order.households}
            taker_id={@taker_id}
            on.choose={@chosen_id = value}
          />
        }
        <button on.click={@is_adding = true}><Icon name={icons.plus}/>"Add packages"</button>
      </div>
    }
  </header>
  <tabs.Tabs
    id="packages"
    aria-label="Packages"
    items={Tab.all}
    selected={@tab}
    on.select={@tab = value}
  >
    view label(choice) { {choice.title} }
  </tabs.Tabs>
  <tabs.Panel id="packages">
    if @tab == :taken {
      <TakenTable order_id={order_id} classes={@order.classes}/>
    } else {
      <ClassChips
        classes={@order.classes}
        choices={classes_in_use(@everyone)}
        standing={@taker}
        filter={edit @filter}
      />
      <Shelf
        order={@order}
        stock={classify(@order.classes, @stock)}
        taker={@taker}
        asked={@asked}
        filter={edit @filter}
      />
    }
  </tabs.Panel>
  if @is_adding {
    <AddPackages order_id={order_id} classes={@order.classes} on.close={@is_adding = false}/>
  }
}

view TakerChoice(households: [Household], taker_id: HouseholdId, on.choose: HouseholdId) {
  <label>
    <small class="muted">"Taking for"</small>
    <select value={taker_id} on.change={on.choose(value)}>
      for household in households { <option value={household.id}>{household.name}</option> }
    </select>
  </label>
}
