// The table of packages that are still in the freezer.
import fields
import icons { Icon }
import extra/data_table { DataTable, column }
import widgets/dialog
import widgets/menus
import ../../share/beef { Class, Item }
import ../../share/weights { Pounds, lb }
import ../../src/orders { Summary }
import ../../src/packages
import ./classes { ClassName }
import ./package_forms { PackageEditor }

// The table sorts and filters by these fields.
data Row { title: Text, number: Int, cut: Text, class: Class, weight: Pounds }

Row is fields.Fields

pub view Shelf(order: Summary, stock: List<Item>) {
  live by_number = Map.of(stock, item => (item.number, item))
  live rows = stock.map(to_row)
  live columns = [
    column("title", "Package"),
    column("class", "Class", options: Class.all.map(class => data_table.FilterOption {
      value: class.name,
      label: class.title,
    })),
    column("weight", "Weight"),
    data_table.actions_column("Actions"),
  ]
  live table = data_table.table(@rows, row => "{row.number}", @columns)

  <DataTable table={@table} label="Packages in the freezer" empty="There's nothing in the freezer.">
    view cell(row, field) {
      item = @by_number.get(row.number) else return
      match field {
        "title" => "{row.title}"
        "class" => <ClassName of={row.class}/>
        "weight" => "{lb(row.weight)}"
        else => if order.is_organizer { <PackageMenu order_id={order.id} item={item}/> }
      }
    }
  </DataTable>
}

fn to_row(item: Item) -> Row {
  Row {
    title: item.title(),
    number: item.number,
    cut: item.label.cut,
    class: item.label.class,
    weight: item.label.weight,
  }
}

view PackageMenu(order_id: Text, item: Item) {
  var is_editing = false

  <menus.Menu aria-label="Manage {item.title()}" class="ghost icon small">
    view label() { <Icon name={icons.ellipsis}/> }
    <menus.MenuItem on.click={@is_editing = true}>"Correct the label"</menus.MenuItem>
    <menus.MenuItem on.click={remove(order_id, [item])}>"Remove from the list"</menus.MenuItem>
  </menus.Menu>
  if @is_editing {
    <PackageEditor order_id={order_id} item={item} on.close={@is_editing = false}/>
  }
}

action remove(order_id: Text, items: List<Item>) {
  skip if running

  detail = "This is for what was listed by mistake, or has spoiled. Every household's share shrinks to match."
  if await dialog.confirm(
    "Remove {beef.describe(items)}?",
    detail,
    accept: "Remove",
    is_destructive: true,
  ) {
    await Server.packages.remove(order_id, copy items)
  }
}
