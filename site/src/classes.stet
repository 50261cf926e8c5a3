// How a class is shown and chosen. style.css gives each its color.
import ../../share/beef { Class }

pub view ClassName(of: Class) { <span class="class-name beef-{of.name}">{of.title}</span> }

pub view ClassOptions(choices: [Class] = Class.all) {
  for choice in choices { <option value={choice.name}>{choice.title}</option> }
}
