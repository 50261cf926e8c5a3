// The table of packages that are still in the freezer.
must only panic explicitly

import fields
import icons { Icon }
import extra/data_table { DataTable, FilterOption, Query, column }
import widgets/dialog
import widgets/menus
import ../../share/balance { Excess }
import ../../share/beef { Class, Item }
import ../../share/weights { Pounds, lb }
import ../../src/balances { Standing }
import ../../src/orders { Summary }
import ../../src/packages { Selection }
import ./ask_dialog { AskDialog }
import ./classes { ClassName, class_column }
import ./package_forms { PackageEditor }
import ./standings { excess_of }
import ./taking { Basket, TakeButton }

type Fit = fits | over

// The table sorts and filters by these fields.
data Row { number: Int, title: Text, class: Class, weight: Pounds, fit: Fit }

Row is fields.Fields

fn to_row(item: Item, taker: Standing) -> Row {
  fit: Fit = if excess_of(item, taker).fits() { :fits } else { :over }
  Row {
    number: item.number,
    title: item.title(),
    class: item.label.class,
    weight: item.label.weight,
    fit,
  }
}

const fit_options = [
  FilterOption { value: "fits", label: "Fits the share" },
  FilterOption { value: "over", label: "Over the share" },
]

// `taker` is the household that a package would be taken for, and `asked` has the numbers of those
// that it has asked for.
pub view Shelf(
  order: Summary,
  stock: List<Item>,
  taker: Standing,
  asked: List<Int>,
  edit filter: Text,
) {
  var query = Query {}
  var asking_for: Int? = none
  live by_number = Map.of(stock, item => (item.number, item))
  live rows = stock.map(item => to_row(item, taker))
  live columns = [
    column("title", "Package"),
    class_column(cell_class: "wide-only"),
    column("weight", "Weight", cell_class: "wide-only"),
    column("fit", "Fit", options: fit_options, cell_class: "wide-only"),
    data_table.actions_column("Actions", width: 120),
  ]
  live table = data_table.table(
    @rows,
    row => "{row.number}",
    @columns,
    Query { ..@query, filter: @filter },
    on.query: (@query, @filter) = (value, value.filter),
  )

  // The table's own selection ends at each search, and people search for one package after another.
  var ticks = Set<Int>()
  live ticked = stock.filter(item => @ticks.has(item.number))

  fn set_tick(number: Int, is_ticked: Bool) {
    if is_ticked { _ = @ticks.add(number) } else { _ = @ticks.swap_remove(number) }
  }

  <DataTable table={@table} label="Packages in the freezer" empty="There's nothing in the freezer.">
    view cell(row, field) {
      item = @by_number.get(row.number) else return
      match field {
        "title" => <PackageName
          item={item}
          excess={excess_of(item, taker)}
          is_ticked={@ticks.has(item.number)}
          on.tick={set_tick(item.number, value)}
        />
        "class" => <ClassName of={row.class}/>
        "weight" => "{lb(row.weight)}"
        "fit" => <FitBadge excess={excess_of(item, taker)}/>
        else => <RowButtons
          order={order}
          taker={taker}
          item={item}
          is_asked={asked.has(item.number)}
          on.ask={@asking_for = item.number}
        />
      }
    }
  </DataTable>
  if not @ticked.is_empty() {
    <Basket order_id={order.id} taker={taker} items={@ticked} on.clear={@ticks = Set()}>
      if order.is_organizer {
        <RemoveButton order_id={order.id} selection={Selection.of(@ticked)}/>
      }
    </Basket>
  }
  if @asking_for is some(number) and @by_number.get(number) is some(item) {
    <AskDialog order_id={order.id} taker={taker} item={item} on.close={@asking_for = none}/>
  }
}

// A phone has no room for the other columns, so there they're summed up under the name.
view PackageName(item: Item, excess: Excess, is_ticked: Bool, on.tick: Bool) {
  <label>
    <input
      type="checkbox"
      aria-label="Select {item.title()}"
      checked={is_ticked}
      on.change={on.tick(checked)}
    />
    <span>
      <span class="package"><span class="muted">"#{item.number}"</span>" {item.label.cut}"</span>
      <small class="facts narrow-only">
        <ClassName of={item.label.class}/>" · {lb(item.label.weight)}"
        if not excess.fits() {
          <span class="warning">" · {excess.largest()} {over_what(excess)}"</span>
        }
      </small>
    </span>
  </label>
}

view FitBadge(excess: Excess) {
  if excess.fits() {
    <span class="fit badge success">"Fits"</span>
  } else {
    <span class="fit badge warning">"{lb(excess.largest())} {over_what(excess)}"</span>
  }
}

// A row has room for only the larger of the two excesses.
fn over_what(excess: Excess) -> Str {
  if excess.in_total > excess.in_class { "over total" } else { "over" }
}

view RowButtons(order: Summary, taker: Standing, item: Item, is_asked: Bool, on.ask) {
  <div class="buttons">
    if excess_of(item, taker).fits() {
      <TakeButton order_id={order.id} taker={taker} item={item}/>
    } else if is_asked {
      <a href="/orders/{order.id}/requests">"Asked"</a>
    } else {
      <button class="small ghost" aria-label="Ask for {item.title()}" on.click={on.ask()}>
        "Ask"
      </button>
    }
    if order.is_organizer { <PackageMenu order_id={order.id} item={item}/> }
  </div>
}

view PackageMenu(order_id: Text, item: Item) {
  var is_editing = false

  <menus.Menu aria-label="Manage {item.title()}" class="ghost icon small">
    view label() { <Icon name={icons.ellipsis}/> }
    <menus.MenuItem on.click={@is_editing = true}>"Correct the label"</menus.MenuItem>
    <menus.MenuItem on.click={remove(order_id, [item])}>"Remove from the list"</menus.MenuItem>
  </menus.Menu>
  if @is_editing {
    <PackageEditor order_id={order_id} item={item} on.close={@is_editing = false}/>
  }
}

view RemoveButton(order_id: Text, selection: Selection?) {
  <button
    disabled={selection is none}
    on.click={if selection is some(items) { remove(order_id, items) }}
  >
    "Remove from list"
  </button>
}

action remove(order_id: Text, items: Selection) {
  skip if running

  detail = "This is for what was listed by mistake, or has spoiled. Every household's share shrinks to match."
  if await dialog.confirm(
    "Remove {beef.describe(items)}?",
    detail,
    accept: "Remove",
    is_destructive: true,
  ) {
    await Server.packages.remove(order_id, copy items)
  }
}
