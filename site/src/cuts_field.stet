// The field in which an organizer enters a class's cuts.
import text_search
import unicode
import widgets/combobox { MultiSelect, Option }
import ../../share/class_list { Classes, OwnClass }
import ../../share/cut_names { cut_key, is_same_cut, single_spaced }
import ../../src/orders { Summary }
import ../../src/packages
import ../../src/takes

// What's in the field. Its form keeps this, since the field isn't drawn while the figures are.
pub helper entered_cuts(was: OwnClass?) {
  pub var chosen: List<Text> = was?.cuts.map(cut => Text(cut)) else []
  pub var typed = ""         // This is the cut that's being typed, single-spaced.
  pub var times_emptied = 0  // Only a new key empties a MultiSelect's text.

  pub fn choose(cuts: List<Text>) { @chosen = cuts }

  pub fn set_typed(text: Str) { @typed = single_spaced(text) }

  // A cut counts though Enter wasn't pressed after it.
  pub fn finish_typing() {
    if @typed.is_empty() { return }

    if not @chosen.any(cut => is_same_cut(cut, @typed)) { @chosen.push(@typed) }
    @typed = ""
    @times_emptied += 1
  }
}

// `was` is the class that's being changed, or none for a new one.
pub view CutsField(order: Summary, was: OwnClass?, cuts: entered_cuts) {
  live stock = Server.packages.list(order.id)
  live taken = Server.takes.list(order.id)

  // The cuts of the order's packages, whether or not they've been taken.
  live listed = distinct_cuts(
    (@stock?.map(it => Text(it.label.cut)) else [])
      + (@taken?.map(it => Text(it.item.label.cut)) else [])
  )

  live available = available_cuts(@listed, order.classes, was)

  <div class="field" key={cuts.times_emptied}>
    <label for="cuts">"Cuts"</label>

    // `allows_custom` would end a cut at a comma, so what's typed is offered as an option.
    <MultiSelect
      id="cuts"
      name="cuts"
      chosen={to_options(cuts.chosen)}
      options={to_options(suggestions(@available, cuts.typed))}
      on.search={cuts.set_typed(value)}
      on.change={cuts.choose(value.map(option => option.value))}
      on.blur={cuts.finish_typing()}
    >
      view row(option) {
        {option.value}
        if not @listed.any(cut => is_same_cut(cut, option.value)) {
          <small class="end muted">"Not listed yet"</small>
        }
      }
    </MultiSelect>
    <small class="muted">"Pick from this order's cuts, or type one that isn't listed yet."</small>
  </div>
}

fn to_options(cuts: [Text]) -> List<Option> { cuts.map(cut => Option { value: cut, label: cut }) }

// The listed cuts that no other class names, as they'd be saved if they were entered now.
fn available_cuts(listed: [Text], classes: Classes, was: OwnClass?) -> List<Text> {
  sorter = classes.sorter()
  distinct_cuts(listed.map(cut => single_spaced(cut))).filter(cut => {
    if sorter.own_class_for(cut) is some(:own(id)) { id == was?.id } else { true }
  })
}

// The available cuts that match what's typed. Enter picks the first, so that's what was typed, and
// not a longer cut that has it.
fn suggestions(available: [Text], typed: Str) -> List<Text> {
  var found =
    available.filter(cut => text_search.contains(cut, typed) and not is_same_cut(cut, typed))
  if not typed.is_empty() {
    found.insert(0, available.first_where(cut => is_same_cut(cut, typed)) else typed)
  }

  found
}

// One spelling of each cut, in alphabetical order.
fn distinct_cuts(cuts: [Text]) -> List<Text> {
  by_key = Map.of(cuts, cut => (cut_key(cut), Text(unicode.trim(cut))))
  by_key.keys().sorted().filter_map(key => by_key.get(key).map(cut => Text(cut)))
}
