// How a class is shown and chosen. style.css gives each its color.
import extra/data_table { Column, FilterOption }
import ../../share/beef { Class }

pub view ClassName(of: Class) { <span class="class-name beef-{of.name}">{of.title}</span> }

pub view ClassOptions(choices: [Class] = Class.all) {
  for choice in choices { <option value={choice.name}>{choice.title}</option> }
}

// A table's column for a field called `class`, with its filter.
pub fn class_column(cell_class: HtmlName? = none) -> Column {
  options = Class.all.map(class => FilterOption { value: class.name, label: class.title })
  data_table.column("class", "Class", options: options, cell_class: cell_class)
}
