// The organizer's forms for adding, changing and removing a class. Each ends with the figures that
// it would leave.
import calls
import fields
import text_search
import unicode
import extra/data_table { column }
import widgets/combobox { MultiSelect, Option }
import ../../share/class_list { OwnClass }
import ../../share/cut_names { cut_key, is_same_cut, quote_cuts, single_spaced }
import ../../src/orders { Summary }
import ../../src/own_classes { ClassChange, Definition, Figures }
import ../../src/packages
import ../../src/records { HouseholdId }
import ../../src/takes
import ./forms { Field, FormButtons, FormDialog }
import ./standings { Amount }

// `was` is none for a new class.
pub view ClassEditor(order: Summary, was: OwnClass?, on.close) {
  var typed_name: Text = was?.name else ""
  var chosen = was?.cuts.map(cut => Option { value: cut, label: cut }) else []
  var proposed: ClassChange? = none
  var typed_cut = ""
  var times_emptied = 0  // Only a new key empties the field for cuts.

  // A cut counts though Enter wasn't pressed after it.
  fn choose_typed_cut() {
    cut = single_spaced(@typed_cut)
    if cut.is_empty() { return }

    if not @chosen.any(it => is_same_cut(it.value, cut)) {
      @chosen.push(Option { value: cut, label: cut })
    }

    @typed_cut = ""
    @times_emptied += 1
  }

  fn propose(name: Text) {
    choose_typed_cut()
    typed = Definition { name, cuts: @chosen.map(it => it.value) }
    change: ClassChange = if was is some(class) { :update(class, typed) } else { :add(typed) }

    // This refuses it at the field that's wrong.
    _ = await Server.own_classes.preview(order.id, change)
    @proposed = change
  }

  <FormDialog
    title={if was is some(class) { "Change {class.name}" } else { "Add a class" }}
    on.close={on.close()}
  >
    if @proposed is some(change) {
      <p>"{@typed_name.trim()} will be for {quote_cuts(@chosen.map(it => it.label))}."</p>
      <Review
        order={order}
        change={change}
        name={@typed_name}
        on.back={@proposed = none}
        on.saved={on.close()}
      />
    } else {
      <form on.submit={await propose(form)}>
        <Field
          label="Name of the class"
          name="name"
          value={edit @typed_name}
          placeholder="Prime"
          autocomplete="off"
        />
        <CutsField
          key={@times_emptied}
          order={order}
          was={was}
          chosen={edit @chosen}
          typed={edit @typed_cut}
          on.leave={choose_typed_cut()}
        />

        // If a press took the focus, the new chip would move the button from under it.
        <FormButtons
          submit="See the figures"
          on.cancel={on.close()}
          on.mousedown={event.prevent_default()}
        />
      </form>
    }
  </FormDialog>
}

view CutsField(
  order: Summary,
  was: OwnClass?,
  edit chosen: List<Option>,
  edit typed: Text,
  on.leave,
) {
  live stock = Server.packages.list(order.id)
  live taken = Server.takes.list(order.id)
  live listed = distinct_cuts(
    (@stock?.map(it => Text(it.label.cut)) else [])
      + (@taken?.map(it => Text(it.item.label.cut)) else [])
  )
  live sorter = order.classes.sorter()
  live enterable = distinct_cuts(@listed.map(cut => single_spaced(cut)))
  live free = @enterable.filter(cut => if @sorter.own_class_for(cut) is some(:own(id)) {
    id == was?.id
  } else {
    true
  })

  live options =
    suggestions(@free, single_spaced(@typed)).map(cut => Option { value: cut, label: cut })

  <div class="field">
    <label for="cuts">"Cuts"</label>

    // `allows_custom` would end a cut at a comma, so what's typed is offered as an option.
    <MultiSelect
      id="cuts"
      name="cuts"
      chosen={@chosen}
      options={@options}
      on.search={@typed = value}
      on.change={@chosen = value}
      on.blur={on.leave()}
    >
      view row(cut) {
        {cut.label}
        if not @listed.any(it => is_same_cut(it, cut.value)) {
          <small class="end muted">"Not listed yet"</small>
        }
      }
    </MultiSelect>
    <small class="muted">"Pick from this order's cuts, or type one that isn't listed yet."</small>
  </div>
}

// Enter picks the first, so that's what was typed, and not a longer cut that has it.
fn suggestions(cuts: [Text], typed: Str) -> List<Text> {
  var found = cuts.filter(cut => text_search.contains(cut, typed) and not is_same_cut(cut, typed))
  if not typed.is_empty() {
    found.insert(0, cuts.first_where(cut => is_same_cut(cut, typed)) else typed)
  }

  found
}

fn distinct_cuts(cuts: [Text]) -> List<Text> {
  by_key = Map.of(cuts, cut => (cut_key(cut), Text(unicode.trim(cut))))
  by_key.keys().sorted().filter_map(key => by_key.get(key).map(cut => Text(cut)))
}

pub view ClassRemoval(order: Summary, was: OwnClass, on.close) {
  <FormDialog title="Remove {was.name}?" on.close={on.close()}>
    <p>"Its packages will count in the classes that they're listed under."</p>
    <Review
      order={order}
      change={:remove(copy was)}
      name={was.name}
      on.back={on.close()}
      on.saved={on.close()}
    />
  </FormDialog>
}

// `name` is that of the class that's being changed.
view Review(order: Summary, change: ClassChange, name: Str, on.back, on.saved) {
  live preview = Server.own_classes.preview(order.id, change)

  if @preview.failure is none and @preview is some(figures) {
    <Decision
      order={order}
      change={change}
      name={name}
      figures={figures}
      on.back={on.back()}
      on.saved={on.saved()}
    />
  } else {
    if @preview.failure is some(failure) {
      <p class="alert danger" role="alert">{failure.message}</p>
    }
    <div><button on.click={on.back()}>"Back"</button></div>
  }
}

view Decision(
  order: Summary,
  change: ClassChange,
  name: Str,
  figures: List<Figures>,
  on.back,
  on.saved,
) {
  live decision = calls.deciding_on(figures)

  <form
    on.submit={
      await Server.own_classes.save(order.id, change, @decision.seen)
      await on.saved()
    }
  >
    if figures.is_empty() {
      <p>"No household's figures will change."</p>
    } else {
      <p>"Each household would have this much left."</p>
      <FiguresTable order={order} name={name} figures={figures}/>
    }
    <footer>
      <button type="button" on.click={on.back()}>"Back"</button>
      <button class="primary">
        if change is :remove(_) { "Remove the class" } else { "Save" }
      </button>
    </footer>
  </form>
}

data Row { id: HouseholdId, name: Text }

Row is fields.Fields

view FiguresTable(order: Summary, name: Str, figures: List<Figures>) {
  live rows = order.households.map(household => Row { id: household.id, name: household.name })

  // Such a column's field is its position among the figures.
  live class_columns = List.filled_by(figures.size, at => {
    column("{at}", figures[at].class?.title else name, numeric: true, has_data: false)
  })

  live columns = [column("name", "Household", sortable: false)] + @class_columns
  live table = data_table.table(@rows, row => "{row.id}", @columns)

  <data_table.Table table={@table} label="What each household would have left" class="figures">
    view cell(row, field) {
      if field.to_int() is some(at) {
        left = figures.get(at)?.left.first_where(it => it.household_id == row.id) else return
        <Amount left={left.weight}/>
      } else {
        "{row.name}"
      }
    }
  </data_table.Table>
}
