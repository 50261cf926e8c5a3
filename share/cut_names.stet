// A cut's name: how long it may be, how its spaces are saved, when two are the same cut, and how
// it's quoted.
import calls
import json
import unicode

pub type Cut = Text
  where not it.is_blank() and it.char_count() <= 40, "Name the cut, in up to 40 characters."

// A `where` can't take its message from a constant, so this gets it by reading a blank Cut.
const cut_message: Text = json.decode<Cut>(`""`) catch refusal { "{refusal.reason}" }

// Refuses a name with the message that a form would give.
pub fn check_cut(name: Str, field: Str) -> Cut {
  Cut.of(name) else fail calls.invalid(cut_message, field: field)
}

// ## Spacing

// What's saved for a name that has been entered. Tabs, line breaks and no-break spaces all count.
pub fn single_spaced(typed: Str) -> Text { unicode.words(typed).join(" ") }

// The same for a form that began with these names, which an earlier release may have saved with any
// spaces. One that's sent back untouched hasn't been entered, and respacing it could move packages.
pub fn single_spaced_if_edited(typed: Str, began_with: [Cut]) -> Text {
  if began_with.any(cut => cut == typed) { Text(typed) } else { single_spaced(typed) }
}

// ## Comparing

// Names of the same cut have the same key. It ignores capitals, and spaces at either end.
pub fn cut_key(name: Str) -> Text { unicode.name_key(name) }

pub fn is_same_cut(one: Str, other: Str) -> Bool { cut_key(one) == cut_key(other) }

// ## Quoting

// A name's own curly quotes are made straight, so that none can be taken for its end.
pub fn quote_cut(cut: Str) -> Text { "“{cut.replace("“", `"`).replace("”", `"`)}”" }

// Gives “Filet”, “Ribeye, bone-in”.
pub fn quote_cuts(cuts: [Text]) -> Text { cuts.map(cut => quote_cut(cut)).join(", ") }
