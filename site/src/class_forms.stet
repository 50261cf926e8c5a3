// The organizer's forms for adding, changing and removing a class. Each ends with the figures that
// it would leave.
import calls
import fields
import extra/data_table { column }
import ../../share/class_list { OwnClass }
import ../../share/cut_names { quote_cuts }
import ../../src/orders { Summary }
import ../../src/own_classes { ClassChange, Definition, Figures }
import ../../src/records { HouseholdId }
import ./cuts_field { CutsField, entered_cuts }
import ./forms { Field, FormButtons, FormDialog }
import ./numbered_columns { columns_for, item_for }
import ./standings { Amount }

// `was` is none for a new class.
pub view ClassEditor(order: Summary, was: OwnClass?, on.close) {
  var typed_name: Text = was?.name else ""
  var proposed: ClassChange? = none
  live cuts = entered_cuts(was)

  fn propose(name: Text) {
    @cuts.finish_typing()
    typed = Definition { name, cuts: @cuts.chosen }
    change: ClassChange = if was is some(class) { :update(class, typed) } else { :add(typed) }

    // This refuses it at the field that's wrong.
    _ = await Server.own_classes.preview(order.id, change)
    @proposed = change
  }

  <FormDialog
    title={if was is some(class) { "Change {class.name}" } else { "Add a class" }}
    on.close={on.close()}
  >
    if @proposed is some(change) {
      <p>"{@typed_name.trim()} will be for {quote_cuts(@cuts.chosen)}."</p>
      <Review
        order={order}
        change={change}
        name={@typed_name}
        on.back={@proposed = none}
        on.saved={on.close()}
      />
    } else {
      <form on.submit={await propose(form)}>
        <Field
          label="Name of the class"
          name="name"
          value={edit @typed_name}
          placeholder="Prime"
          autocomplete="off"
        />
        <CutsField order={order} was={was} cuts={@cuts}/>

        // If a press took the focus, the new chip would move the button from under it.
        <FormButtons
          submit="See the figures"
          on.cancel={on.close()}
          on.mousedown={event.prevent_default()}
        />
      </form>
    }
  </FormDialog>
}

pub view ClassRemoval(order: Summary, was: OwnClass, on.close) {
  <FormDialog title="Remove {was.name}?" on.close={on.close()}>
    <p>"Its packages will count in the classes that they're listed under."</p>
    <Review
      order={order}
      change={:remove(copy was)}
      name={was.name}
      on.back={on.close()}
      on.saved={on.close()}
    />
  </FormDialog>
}

// `name` is that of the class that's being changed.
view Review(order: Summary, change: ClassChange, name: Str, on.back, on.saved) {
  live preview = Server.own_classes.preview(order.id, change)

  if @preview.failure is none and @preview is some(figures) {
    <Decision
      order={order}
      change={change}
      name={name}
      figures={figures}
      on.back={on.back()}
      on.saved={on.saved()}
    />
  } else {
    if @preview.failure is some(failure) {
      <p class="alert danger" role="alert">{failure.message}</p>
    }
    <div><button on.click={on.back()}>"Back"</button></div>
  }
}

view Decision(
  order: Summary,
  change: ClassChange,
  name: Str,
  figures: List<Figures>,
  on.back,
  on.saved,
) {
  live decision = calls.deciding_on(figures)

  <form
    on.submit={
      await Server.own_classes.save(order.id, change, @decision.seen)
      await on.saved()
    }
  >
    if figures.is_empty() {
      <p>"No household's figures will change."</p>
    } else {
      <p>"Each household would have this much left."</p>
      <FiguresTable order={order} name={name} figures={figures}/>
    }
    <footer>
      <button type="button" on.click={on.back()}>"Back"</button>
      <button class="primary">
        if change is :remove(_) { "Remove the class" } else { "Save" }
      </button>
    </footer>
  </form>
}

data Row { id: HouseholdId, name: Text }

Row is fields.Fields

view FiguresTable(order: Summary, name: Str, figures: List<Figures>) {
  live rows = order.households.map(household => Row { id: household.id, name: household.name })
  live class_columns = columns_for(figures.map(it => Text(it.class?.title else name)))
  live columns = [column("name", "Household", sortable: false)] + @class_columns
  live table = data_table.table(@rows, row => "{row.id}", @columns)

  <data_table.Table table={@table} label="What each household would have left" class="figures">
    view cell(row, field) {
      if item_for(field, figures) is some(in_class) {
        left = in_class.left.first_where(it => it.household_id == row.id) else return
        <Amount left={left.weight}/>
      } else {
        "{row.name}"
      }
    }
  </data_table.Table>
}
