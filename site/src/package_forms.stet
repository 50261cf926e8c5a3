// The organizer's forms for adding packages, correcting one and renaming a cut.
import editing { Draft }
import widgets/combobox { Combobox }
import ../../share/beef { Class, Item, Label, StandardClass }
import ../../share/class_list { Classes, Sorter }
import ../../share/cut_names { Cut, is_same_cut, single_spaced, single_spaced_if_edited }
import ../../share/weights { lb }
import ../../src/packages
import ../../src/takes
import ./classes { ClassName, StandardOptions, Stocked }
import ./cuts
import ./forms { Field, FormButtons, FormDialog }

// This stays open after each cut, since a whole delivery is listed in one sitting.
pub view AddPackages(order_id: Text, classes: Classes, on.close) {
  var typed_cut = ""
  var chosen_class: StandardClass? = none
  var typed_weights = ""
  var added = List<Item>()
  live cut_name = single_spaced(@typed_cut)
  live shown_class = if @chosen_class is none { cuts.class_of(@cut_name) } else { @chosen_class }
  live sorter = classes.sorter()

  action add(cut: Text, class: StandardClass, weight_list: Text) {
    skip if running

    @added = await Server.packages.add(order_id, cut, class, weight_list)
    (@typed_cut, @chosen_class, @typed_weights) = ("", none, "")
    Window.focus("cut")
  }

  <FormDialog title="Add packages" on.close={on.close()}>
    <form on.submit={add(form)}>
      <div class="field">
        <label for="cut">"Cut"</label>
        <Combobox
          id="cut"
          name="cut"
          text={@typed_cut}
          options={cuts.matching(@cut_name)}
          placeholder="Ribeye"
          on.input={@typed_cut = value}
          on.pick={@typed_cut = value.name}
        >
          view row(cut) {
            {cut.name} <small class="end">
              <ClassName
                of={@sorter.own_class_for(cut.name) else cut.class.class}
                classes={classes}
              />
            </small>
          }
        </Combobox>
      </div>
      <ClassField classes={classes} cut={@cut_name} listed={@shown_class}>
        <select name="class" value={@shown_class} on.change={@chosen_class = value} required>
          <option value="">"Choose a class"</option>
          <StandardOptions/>
        </select>
      </ClassField>
      <Field
        label="Weight of each, in pounds"
        name="weight_list"
        value={edit @typed_weights}
        hint={weights_hint(@typed_weights)}
        placeholder="1.25  1.4  0.95"
        autocomplete="off"
      />
      <div role="status">
        if not @added.is_empty() {
          <p class="alert success">
            "Added {beef.itemize(@added)}. Mark each package with its number."
          </p>
        }
      </div>
      <footer>
        <button type="button" on.click={on.close()}>"Done"</button>
        <button class="primary">"Add"</button>
      </footer>
    </form>
  </FormDialog>
}

// `children` is the select for one of the six. In an order with classes of its own, that may not be
// where the package counts.
view ClassField(classes: Classes, cut: Str, listed: StandardClass?, children: view()) {
  live sorter = classes.sorter()
  live class = if @sorter.own_class_for(cut) is some(own) { some(own) } else { listed?.class }

  <div class="field">
    <label>
      if classes.own.is_empty() { "Counts as" } else { "Listed under" }
      children()
    </label>
    if not classes.own.is_empty() and @class is some(counted) {
      <small class="counts-in" role="status">
        "It will count in " <ClassName of={counted} classes={classes}/>
      </small>
    }
  </div>
}

fn weights_hint(typed: Str) -> Text {
  listed = weights.read_list(typed) catch _ {
    return "Put spaces between them. For twenty packages of a pound, write 20x1."
  }

  "That's {listed.size.with_noun("package", "packages")}, {lb(listed.sum())} in all."
}

pub view PackageEditor(order_id: Text, classes: Classes, item: Item, on.close) {
  var draft = Draft.of(item.label)
  live cut_name = single_spaced_if_edited(@draft.cut.text(), [item.label.cut])

  <FormDialog title="Correct #{item.number}" on.close={on.close()}>
    <form
      edits={edit @draft}
      key={item.number}
      on.submit={
        await Server.packages.relabel(order_id, item.number, form)
        on.close()
      }
    >
      // The draft would count spaces that aren't saved toward the name's length.
      <Field
        label="Name of the cut"
        value={edit @draft.cut}
        required
        on.change={if Cut.of(@cut_name) is some(cut) { @draft.cut.set(cut) }}
      />
      <ClassField classes={classes} cut={@cut_name} listed={@draft.class.value()}>
        <select value={edit @draft.class}><StandardOptions/></select>
      </ClassField>
      <Field label="Weight in pounds" inputmode="decimal" value={edit @draft.weight} required/>
      <FormButtons submit="Save" on.cancel={on.close()}/>
    </form>
  </FormDialog>
}

data Move { from: Class, to: Class }

// Packages of one cut may be listed under different classes, so they needn't all move alike.
fn count_moves(sorter: Sorter, labels: [Label], new_cut: Cut) -> Map<Move, Int> {
  var moves = Map<Move, Int>()
  for label in labels {
    (from, to) = (sorter.class_of(label), sorter.class_of(Label { ..label, cut: new_cut }))
    if from != to { moves.get_or_insert(Move { from, to }, 0) += 1 }
  }

  moves
}

pub view CutRenamer(order_id: Text, classes: Classes, stock: List<Stocked>, cut: Cut, on.close) {
  var typed: Text = cut
  live labels = stock.map(it => it.item.label).filter(label => is_same_cut(label.cut, cut))
  live taken = Server.takes.list(order_id)
  live taken_count = @taken?.count(it => is_same_cut(it.item.label.cut, cut)) else 0
  live sorter = classes.sorter()

  <FormDialog title="Rename {cut}" on.close={on.close()}>
    <form
      key={cut}
      on.submit={
        await Server.packages.rename_cut(order_id, cut, form)
        on.close()
      }
    >
      <Field label="New name" name="new_name" value={edit @typed} autocomplete="off"/>
      <div class="renaming" role="status">
        if Cut.of(single_spaced(@typed)) is some(new_cut) {
          changing = @labels.count(label => label.cut != new_cut)
          moves = count_moves(@sorter, @labels, new_cut)
          <p>
            "{changing.with_noun("package", "packages")} will change."
            if changing > 0 and moves.is_empty() and @sorter.own_class_for(new_cut) is some(class) {
              if changing == 1 { " It will count in " } else { " They'll count in " }
              <ClassName of={class} classes={classes}/>"."
            }
          </p>
          for move, count in moves {
            <p>
              "{count.with_noun("package", "packages")} will leave {classes.noun(move.from)} and count in {classes.noun(move.to)}."
            </p>
          }
        }
        if @taken_count == 1 {
          <p class="muted">"1 package has been taken, so it keeps its name."</p>
        } else if @taken_count > 1 {
          <p class="muted">"{@taken_count} packages have been taken, so they keep their name."</p>
        }
      </div>
      <FormButtons submit="Save" on.cancel={on.close()}/>
    </form>
  </FormDialog>
}
