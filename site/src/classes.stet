// How a class is shown and chosen. The screens pass a `Class` around, and come here where a style,
// a table or a select needs a plain name for one.
import extra/data_table { Column, FilterOption }
import ../../share/beef { Class, Item, StandardClass }
import ../../share/class_list { Classes }

// A package in the freezer, with the class that it counts in.
pub data Stocked { item: Item, class: Class }

pub fn classify(classes: Classes, items: [Item]) -> List<Stocked> {
  sorter = classes.sorter()
  items.map(item => Stocked { item, class: sorter.class_of(item.label) })
}

pub view ClassName(of: Class, classes: Classes) {
  <span class="class-name beef-{slot_of(classes, of).name}">{classes.title(of)}</span>
}

// ## In a style or a table

// A class's place among the sixteen, which is how style.css gives it a color, and how a table
// sorts and filters by it. A removed class's slot goes to a later one, so don't work out a class
// from its slot.
pub type Slot =
  | steak
  | roast
  | ribs
  | stew
  | ground
  | bones
  | own1
  | own2
  | own3
  | own4
  | own5
  | own6
  | own7
  | own8
  | own9
  | own10
  | former

pub fn slot_of(classes: Classes, class: Class) -> Slot {
  name = if class.standard() is some(standard) {
    Text(standard.name)
  } else {
    "own{classes.find(class)?.color else return :former}"
  }

  Slot.from_name(name) else panic("each standard class and each color has a slot")
}

// A table's column for a Slot that's called `class`, with its filter.
pub fn class_column(classes: Classes, cell_class: HtmlName? = none) -> Column {
  options = classes.all()
    .map(class => FilterOption { value: slot_of(classes, class).name, label: classes.title(class) })

  data_table.column("class", "Class", options: options, cell_class: cell_class)
}

// ## In a select

pub view StandardOptions() {
  for choice in StandardClass.all { <option value={choice.name}>{choice.title}</option> }
}

pub view ClassOptions(classes: Classes, choices: [Class]) {
  for choice in choices key choice {
    <option value={option_value(choice)}>{classes.title(choice)}</option>
  }
}

// The class that a select of `ClassOptions` has, if it's still one of the choices.
pub fn chosen_class(value: Str, choices: [Class]) -> Class? {
  choices.first_where(class => option_value(class) == value)
}

// This has the class's id and not its slot, so a form that's left open can't come to mean another.
fn option_value(class: Class) -> Text {
  if class is :own(id) {
    "own-{id}"
  } else {
    class.standard()?.name else panic("it's one of the six")
  }
}
