// An order's first screen.
import icons { Icon }
import ../../src/orders
import ./layout { OrderLayout }
import ./order_editor { OrderEditor }

view ShareScreen(order_id: Text) at "/orders/{order_id}" in OrderLayout {
  live order = await Server.orders.summary(order_id)
  var is_editing = false

  <title>"Our share · {@order.details.name}"</title>
  <header>
    <h1>"Our share"</h1>
    if @order.is_organizer {
      <button class="ghost" on.click={@is_editing = true}>
        <Icon name={icons.pencil}/>"Edit the order"
      </button>
    }
  </header>
  if not @order.details.directions.is_blank() {
    <p class="directions"><Icon name={icons.map_pin}/>{@order.details.directions}</p>
  }
  if @is_editing {
    <OrderEditor order_id={order_id} details={@order.details} on.close={@is_editing = false}/>
  }
}
