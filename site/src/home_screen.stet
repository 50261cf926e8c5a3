// The first screen lists the orders that someone is in, and lets them start another.
import icons { Icon }
import router
import ../../src/orders { ListedOrder }
import ./forms { Field }
import ./layout { AccountLayout }
import ./standings { left_or_over }

view HomeScreen() at "/" in AccountLayout {
  live my_orders = await Server.orders.mine()

  <h1>"Your orders"</h1>
  if @my_orders.is_empty() {
    <p class="empty">
      "You aren't in an order yet. If someone else bought the beef, ask them for your household's invitation link."
    </p>
  }
  <div class="stack">
    for order in @my_orders { <OrderCard order={order}/> }
  </div>
  <section>
    <hgroup>
      <h2>"Start an order"</h2>
      <p>"You'll be its organizer, who enters the shares and lists the packages."</p>
    </hgroup>
    <NewOrderForm/>
  </section>
}

view OrderCard(order: ListedOrder) {
  <a class="card order" href="/orders/{order.id}" aria-label="Open {order.name}">
    <hgroup>
      <h2>{order.name}</h2>
      <p>"{order.household} · {left_or_over(order.left)}"</p>
    </hgroup>
    if order.is_organizer { <span class="badge">"Organizer"</span> }
    <Icon name={icons.chevron_right}/>
  </a>
}

view NewOrderForm() {
  <form
    on.submit={
      order_id = await Server.orders.start(form)
      router.push("/orders/{order_id}/households")
    }
  >
    <Field label="Name of the order" name="name" required placeholder="Fall steer"/>
    <Field label="Your household" name="household_name" required placeholder="The Okafors"/>
    <footer><button class="primary">"Start the order"</button></footer>
  </form>
}
