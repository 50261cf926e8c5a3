// How a class is shown and chosen. style.css gives each its color.
import extra/data_table { Column, FilterOption }
import ../../share/beef { Class, Item, StandardClass }
import ../../share/class_list { Classes }

// A class's place among the sixteen, which is how a style and a table's filter name it.
pub type Slot =
  | steak
  | roast
  | ribs
  | stew
  | ground
  | bones
  | own1
  | own2
  | own3
  | own4
  | own5
  | own6
  | own7
  | own8
  | own9
  | own10
  | former

pub fn slot_of(classes: Classes, class: Class) -> Slot {
  name = if class.standard() is some(standard) {
    Text(standard.name)
  } else {
    "own{classes.find(class)?.color else return :former}"
  }

  Slot.from_name(name) else panic("each standard class and each color has a slot")
}

// A package in the freezer, with the class that it counts in.
pub data Stocked { item: Item, class: Class }

pub fn sort_stock(classes: Classes, items: [Item]) -> List<Stocked> {
  sorter = classes.sorter()
  items.map(item => Stocked { item, class: sorter.class_of(item.label) })
}

pub view ClassName(of: Class, classes: Classes) {
  <span class="class-name beef-{slot_of(classes, of).name}">{classes.title(of)}</span>
}

pub view StandardOptions() {
  for choice in StandardClass.all { <option value={choice.name}>{choice.title}</option> }
}

// A table's column for a Slot that's called `class`, with its filter.
pub fn class_column(classes: Classes, cell_class: HtmlName? = none) -> Column {
  options = classes.all()
    .map(class => FilterOption { value: slot_of(classes, class).name, label: classes.title(class) })

  data_table.column("class", "Class", options: options, cell_class: cell_class)
}
