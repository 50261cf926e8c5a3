// The table of packages that are still in the freezer.
must only panic explicitly

import fields
import icons { Icon }
import extra/data_table { DataTable, FilterOption, Query, column }
import widgets/dialog
import widgets/menus
import ../../share/balance { Excess }
import ../../share/beef { Item }
import ../../share/class_list { Classes }
import ../../share/cut_names { Cut }
import ../../share/weights { Pounds, lb }
import ../../src/balances { Standing }
import ../../src/orders { Summary }
import ../../src/packages { Selection }
import ./ask_dialog { AskDialog }
import ./classes { ClassName, Slot, Stocked, class_column, slot_of }
import ./package_forms { CutRenamer, PackageEditor }
import ./standings { excess_of }
import ./taking { Basket, TakeButton }

type Fit = fits | over

// The table sorts and filters by these fields.
data Row { number: Int, title: Text, class: Slot, weight: Pounds, fit: Fit }

Row is fields.Fields

fn to_row(package: Stocked, classes: Classes, taker: Standing) -> Row {
  item = package.item
  fit: Fit = if excess_of(package, taker).fits() { :fits } else { :over }
  Row {
    number: item.number,
    title: item.title(),
    class: slot_of(classes, package.class),
    weight: item.label.weight,
    fit,
  }
}

const fit_options = [
  FilterOption { value: "fits", label: "Fits the share" },
  FilterOption { value: "over", label: "Over the share" },
]

// `taker` is the household that a package would be taken for, and `asked` has the numbers of those
// that it has asked for.
pub view Shelf(
  order: Summary,
  stock: List<Stocked>,
  taker: Standing,
  asked: List<Int>,
  edit filter: Text,
) {
  var query = Query {}
  var asking_for: Int? = none

  // This is a cut and not a package, so the form still means the same if its row changes or goes.
  var renaming: Cut? = none
  live by_number = Map.of(stock, package => (package.item.number, package))
  live rows = stock.map(package => to_row(package, order.classes, taker))
  live columns = [
    column("title", "Package"),
    class_column(order.classes, cell_class: "wide-only"),
    column("weight", "Weight", cell_class: "wide-only"),
    column("fit", "Fit", options: fit_options, cell_class: "wide-only"),
    data_table.actions_column("Actions", width: 120),
  ]
  live table = data_table.table(
    @rows,
    row => "{row.number}",
    @columns,
    Query { ..@query, filter: @filter },
    on.query: (@query, @filter) = (value, value.filter),
  )

  // The table's own selection ends at each search, and people search for one package after another.
  var ticks = Set<Int>()
  live ticked = stock.filter(package => @ticks.has(package.item.number))

  fn set_tick(number: Int, is_ticked: Bool) {
    if is_ticked { _ = @ticks.add(number) } else { _ = @ticks.swap_remove(number) }
  }

  <DataTable table={@table} label="Packages in the freezer" empty="There's nothing in the freezer.">
    view cell(row, field) {
      package = @by_number.get(row.number) else return
      item = package.item
      match field {
        "title" => <PackageName
          package={package}
          classes={order.classes}
          excess={excess_of(package, taker)}
          is_ticked={@ticks.has(item.number)}
          on.tick={set_tick(item.number, value)}
        />
        "class" => <ClassName of={package.class} classes={order.classes}/>
        "weight" => "{lb(row.weight)}"
        "fit" => <FitBadge excess={excess_of(package, taker)}/>
        else => <RowButtons
          order={order}
          taker={taker}
          package={package}
          is_asked={asked.has(item.number)}
          on.ask={@asking_for = item.number}
          on.rename={@renaming = item.label.cut}
        />
      }
    }
  </DataTable>
  if not @ticked.is_empty() {
    <Basket
      order_id={order.id}
      classes={order.classes}
      taker={taker}
      ticked={@ticked}
      on.clear={@ticks = Set()}
    >
      if order.is_organizer {
        <RemoveButton order_id={order.id} selection={Selection.of(@ticked.map(it => it.item))}/>
      }
    </Basket>
  }
  if @asking_for is some(number) and @by_number.get(number) is some(package) {
    <AskDialog
      order_id={order.id}
      classes={order.classes}
      taker={taker}
      package={package}
      on.close={@asking_for = none}
    />
  }
  if order.is_organizer and @renaming is some(cut) {
    <CutRenamer
      order_id={order.id}
      classes={order.classes}
      stock={stock}
      cut={cut}
      on.close={@renaming = none}
    />
  }
}

// A phone has no room for the other columns, so there they're summed up under the name.
view PackageName(
  package: Stocked,
  classes: Classes,
  excess: Excess,
  is_ticked: Bool,
  on.tick: Bool,
) {
  <label>
    <input
      type="checkbox"
      aria-label="Select {package.item.title()}"
      checked={is_ticked}
      on.change={on.tick(checked)}
    />
    <span>
      <span class="package">
        <span class="muted">"#{package.item.number}"</span>" {package.item.label.cut}"
      </span>
      <small class="facts narrow-only">
        <ClassName of={package.class} classes={classes}/>" · {lb(package.item.label.weight)}"
        if not excess.fits() {
          <span class="warning">" · {excess.largest()} {over_what(excess)}"</span>
        }
      </small>
    </span>
  </label>
}

view FitBadge(excess: Excess) {
  if excess.fits() {
    <span class="fit badge success">"Fits"</span>
  } else {
    <span class="fit badge warning">"{lb(excess.largest())} {over_what(excess)}"</span>
  }
}

// A row has room for only the larger of the two excesses.
fn over_what(excess: Excess) -> Str {
  if excess.in_total > excess.in_class { "over total" } else { "over" }
}

view RowButtons(
  order: Summary,
  taker: Standing,
  package: Stocked,
  is_asked: Bool,
  on.ask,
  on.rename,
) {
  <div class="buttons">
    item = package.item
    if excess_of(package, taker).fits() {
      <TakeButton order_id={order.id} taker={taker} item={item}/>
    } else if is_asked {
      <a href="/orders/{order.id}/requests">"Asked"</a>
    } else {
      <button class="small ghost" aria-label="Ask for {item.title()}" on.click={on.ask()}>
        "Ask"
      </button>
    }
    if order.is_organizer {
      <PackageMenu order_id={order.id} classes={order.classes} item={item} on.rename={on.rename()}/>
    }
  </div>
}

view PackageMenu(order_id: Text, classes: Classes, item: Item, on.rename) {
  var is_editing = false

  <menus.Menu aria-label="Manage {item.title()}" class="ghost icon small">
    view label() { <Icon name={icons.ellipsis}/> }
    <menus.MenuItem on.click={@is_editing = true}>"Correct the label"</menus.MenuItem>
    <menus.MenuItem on.click={on.rename()}>"Rename this cut"</menus.MenuItem>
    <menus.MenuItem on.click={remove(order_id, [item])}>"Remove from the list"</menus.MenuItem>
  </menus.Menu>
  if @is_editing {
    <PackageEditor
      order_id={order_id}
      classes={classes}
      item={item}
      on.close={@is_editing = false}
    />
  }
}

view RemoveButton(order_id: Text, selection: Selection?) {
  <button
    disabled={selection is none}
    on.click={if selection is some(items) { remove(order_id, items) }}
  >
    "Remove from list"
  </button>
}

action remove(order_id: Text, items: Selection) {
  skip if running

  detail = "This is for what was listed by mistake, or has spoiled. Every household's share shrinks to match."
  if await dialog.confirm(
    "Remove {beef.describe(items)}?",
    detail,
    accept: "Remove",
    is_destructive: true,
  ) {
    await Server.packages.remove(order_id, copy items)
  }
}
