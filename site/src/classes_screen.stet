// The classes that an order has added for the cuts that it prizes.
import icons { Icon }
import ../../share/class_list { OwnClass, max_own }
import ../../src/orders { Summary }
import ./class_forms { ClassEditor, ClassRemoval }
import ./classes { ClassName }
import ./layout { OrderLayout }

// Each has the class as it was when its form was opened.
type Form = adding | changing(OwnClass) | removing(OwnClass)

view ClassesScreen(order_id: Text) at "/orders/{order_id}/classes" in OrderLayout {
  live order = await Server.orders.summary(order_id)
  live is_full = @order.classes.own.size >= max_own
  var open_form: Form? = none

  <title>"Classes · {@order.details.name}"</title>
  <header>
    <hgroup>
      <h1>"Classes"</h1>
      <p>
        "A prized cut can have a class of its own, so that every household gets its share of it."
      </p>
    </hgroup>
    if @order.is_organizer {
      <button class="primary" disabled={@is_full} on.click={@open_form = :adding}>
        <Icon name={icons.plus}/>"Add a class"
      </button>
    }
  </header>
  if @order.classes.own.is_empty() {
    <p class="empty">
      "This order has only the standard six, so filet counts the same as round steak."
    </p>
  } else {
    <div class="cards">
      for class in @order.classes.own {
        <ClassCard order={@order} own={class} on.open={@open_form = value}/>
      }
    </div>
    <p class="muted">
      "Any other cut counts in the standard class that it's listed under."
      if @is_full { " An order can have up to {max_own} classes of its own." }
    </p>
  }
  if @open_form is some(open) {
    match open {
      :adding => <ClassEditor key={0} order={@order} was={none} on.close={@open_form = none}/>
      :changing(was) => <ClassEditor
        key={was.id}
        order={@order}
        was={was}
        on.close={@open_form = none}
      />
      :removing(was) => <ClassRemoval order={@order} was={was} on.close={@open_form = none}/>
    }
  }
}

view ClassCard(order: Summary, own: OwnClass, on.open: Form) {
  <article class="card own-class" aria-label={own.name}>
    <h2><ClassName of={:own(own.id)} classes={order.classes}/></h2>
    <ul class="cuts">
      for cut in own.cuts { <li class="badge">{cut}</li> }
    </ul>
    if order.is_organizer {
      <footer class="row">
        <button aria-label="Change {own.name}" on.click={on.open(:changing(own))}>"Change"</button>
        <button class="ghost" aria-label="Remove {own.name}" on.click={on.open(:removing(own))}>
          "Remove"
        </button>
      </footer>
    }
  </article>
}
