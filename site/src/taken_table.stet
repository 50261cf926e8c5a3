// The table of packages that have left the freezer.
import fields
import locale
import extra/data_table { DataTable, column }
import widgets/dialog
import ../../share/beef { Class }
import ../../share/class_list { Classes, Sorter }
import ../../share/weights { Pounds, lb }
import ../../src/takes { ListedTake, Receipt }
import ./classes { ClassName, Slot, class_column, slot_of }

data Row {
  number: Int,
  title: Text,
  counts_in: Class,
  class: Slot,  // The table sorts and filters by this.
  weight: Pounds,
  household: Text,
  person: Text,
  at: Moment,
  may_put_back: Bool,
}

Row is fields.Fields

fn to_row(taken: ListedTake, classes: Classes, sorter: Sorter) -> Row {
  ListedTake { item, at, household, person, approver, may_put_back } = taken
  approval = if approver is some(name) { ", approved by {name}" } else { "" }
  counts_in = sorter.class_of(item.label)
  Row {
    number: item.number,
    title: item.title(),
    counts_in,
    class: slot_of(classes, counts_in),
    weight: item.label.weight,
    household,
    person: "{person}{approval}",
    at,
    may_put_back,
  }
}

pub view TakenTable(order_id: Text, classes: Classes) {
  live taken = Server.takes.list(order_id)
  live sorter = classes.sorter()
  live rows = @taken?.map(it => to_row(it, classes, @sorter))
  live columns = [
    column("title", "Package"),
    class_column(classes),
    column("weight", "Weight"),
    column("household", "Household", filter: true),
    column("person", "Taken by", cell_class: "wrap"),
    column("at", "When"),
    data_table.actions_column("Actions", width: 110),
  ]
  live table = data_table.table(@rows, row => "{row.number}", @columns, default_sort: "-at")

  if @taken.failure is some(failure) {
    <p class="alert danger">{failure.message}</p>
  } else {
    <DataTable
      table={@table}
      label="Packages that have been taken"
      empty="Nothing has been taken yet."
    >
      view cell(row, field) {
        match field {
          "class" => <ClassName of={row.counts_in} classes={classes}/>
          "weight" => "{lb(row.weight)}"
          "at" => "{locale.moment_date(row.at)}"
          "actions" => if row.may_put_back { <PutBackButton order_id={order_id} row={row}/> }
          else => "{@table.cell_text(row, field)}"
        }
      }
    </DataTable>
  }
}

view PutBackButton(order_id: Text, row: Row) {
  <button
    class="small"
    aria-label="Put back {row.title}"
    on.click={
      receipt = Receipt { number: row.number, at: row.at }
      detail =
        "It will no longer count against {row.household}, and anyone will be able to take it."
      if await dialog.confirm(
        "Is {row.title} back in the freezer?",
        detail,
        accept: "Put it back",
      ) {
        await Server.takes.put_back(order_id, [receipt])
      }
    }
  >
    "Put back"
  </button>
}
