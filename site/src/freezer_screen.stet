// The packages in the freezer.
import icons { Icon }
import ../../src/orders
import ../../src/packages
import ../../share/weights { lb }
import ./layout { OrderLayout }
import ./package_forms { AddPackages }
import ./shelf { Shelf }

view FreezerScreen(order_id: Text) at "/orders/{order_id}/freezer" in OrderLayout {
  live order = await Server.orders.summary(order_id)
  live stock = await Server.packages.list(order_id)
  live weight = @stock.sum(item => item.label.weight)
  var is_adding = false

  <title>"Freezer · {@order.details.name}"</title>
  <header>
    <hgroup>
      <h1>"Freezer"</h1>
      <p>"{@stock.size.with_noun("package", "packages")}, {lb(@weight)}"</p>
    </hgroup>
    if @order.is_organizer {
      <button on.click={@is_adding = true}><Icon name={icons.plus}/>"Add packages"</button>
    }
  </header>
  <Shelf order={@order} stock={@stock}/>
  if @is_adding {
    <AddPackages order_id={order_id} on.close={@is_adding = false}/>
  }
}
