// Who is in an order, and what share each household has.
import avatar { Avatar }
import icons { Icon }
import widgets/dialog
import widgets/menus
import ../../src/households { Person }
import ../../src/orders { Summary }
import ../../src/records { Household }
import ./invite_dialog { InviteButton }
import ./layout { OrderLayout }
import ./shares_editor { SharesEditor, percent }

view HouseholdsScreen(order_id: Text) at "/orders/{order_id}/households" in OrderLayout {
  live order = await Server.orders.summary(order_id)
  live people = await Server.households.people(order_id)
  var is_editing = false

  <title>"Households · {@order.details.name}"</title>
  <header>
    <hgroup>
      <h1>"Households"</h1>
      <p>"Each gets its share of every class, from the steaks to the soup bones."</p>
    </hgroup>
    if @order.is_organizer {
      <button class="primary" on.click={@is_editing = true}>"Set the shares"</button>
    }
  </header>
  <div class="cards">
    for household in @order.households {
      <HouseholdCard
        order={@order}
        household={household}
        people={@people.filter(person => person.household_id == household.id)}
      />
    }
  </div>
  if @order.households.size == 1 {
    <p class="empty">"Yours is the only household so far. Set the shares to add the others."</p>
  }
  if @is_editing {
    <SharesEditor order={@order} on.close={@is_editing = false}/>
  }
}

view HouseholdCard(order: Summary, household: Household, people: [Person]) {
  live all_parts = order.households.sum(it => it.parts)

  <article class="card household" aria-label={household.name}>
    <header>
      <hgroup>
        <h2>{household.name}</h2>
        <p>"{household.parts} of {@all_parts.with_noun("part", "parts")}"</p>
      </hgroup>
      <strong class="figure">{percent(household.parts, @all_parts)}</strong>
    </header>
    if people.is_empty() { <p class="muted">"Nobody has joined yet."</p> }
    <ul class="people">
      for person in people { <PersonRow order={order} person={person}/> }
    </ul>
    if order.is_organizer {
      <footer><InviteButton order_id={order.id} household={household}/></footer>
    }
  </article>
}

view PersonRow(order: Summary, person: Person) {
  <li>
    <Avatar name={person.name}/>
    <span class="name">{person.name}</span>
    if person.is_organizer { <span class="badge">"Organizer"</span> }
    if order.is_organizer and person.id != order.user_id {
      <PersonMenu order_id={order.id} person={person}/>
    }
  </li>
}

view PersonMenu(order_id: Text, person: Person) {
  action remove() {
    skip if running

    detail = "What they took stays with their household. Every invitation link to this order will stop working."
    if await dialog.confirm(
      "Remove {person.name}?",
      detail,
      accept: "Remove",
      is_destructive: true,
    ) {
      await Server.households.remove_person(order_id, person.id)
    }
  }

  <menus.Menu aria-label="Manage {person.name}" class="ghost icon small">
    view label() { <Icon name={icons.ellipsis}/> }
    <menus.MenuItem
      on.click={await Server.households.set_organizer(order_id, person.id, not person.is_organizer)}
    >
      if person.is_organizer { "Make an ordinary member" } else { "Make an organizer" }
    </menus.MenuItem>
    <menus.MenuItem on.click={remove()}>"Remove from the order"</menus.MenuItem>
  </menus.Menu>
}
