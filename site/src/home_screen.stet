// The first screen lists the orders that someone is in, and lets them start another.
import ../../src/orders
import ./layout { Field, Layout }

view HomeScreen() at "/" in Layout {
  live my_orders = await Server.orders.mine()

  <header>
    <h1>"Your orders"</h1>
    <button on.click={Server.sign_out("/")}>"Sign out"</button>
  </header>
  <ul class="list">
    for order in @my_orders { <li><h2>{order.name}</h2></li> }
  </ul>
  <form
    class="card"
    on.submit={
      _ = await Server.orders.start(form)
      form.reset()
    }
  >
    <Field label="Name of the order" name="name" required/>
    <button class="primary">"Start the order"</button>
  </form>
}
