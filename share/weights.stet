// Weights, and how people type them.
import unicode

pub type Pounds = Decimal(2)

// The upper limit catches 125 typed for 1.25.
pub type Weight = Pounds where 0.01 <= it <= 50, "Enter a weight from 0.01 to 50 lb."

pub const max_batch = 500

pub type ListProblem = empty | too_many | unreadable(Text)

pub fn ListProblem.message(self) -> Text {
  match self {
    :empty => "Enter at least one weight."
    :too_many => "Add up to {max_batch} packages at a time."
    :unreadable(word) =>
      "“{word}” isn't a weight from 0.01 to 50 lb. Put spaces between weights, as in 1.25 0.9."
  }
}

pub fn lb(amount: Pounds) -> Text { "{amount} lb" }

// Reads a list such as "1.25, .9 20x1", in which the last entry is twenty packages of a pound. A
// comma needs a space after it, since "1,5" may mean one weight or two.
pub fn read_list(text: Str) -> List<Weight> fails ListProblem {
  var found = List<Weight>()
  for entry in entries(text) {
    (count, weight) = read_entry(entry) else fail ListProblem.unreadable(entry.first_bytes(20))
    if count > max_batch - found.size { fail ListProblem.too_many }
    found.grow_by(count, weight)
  }

  if found.is_empty() { fail ListProblem.empty }
  found
}

// Splits the text at its spaces, apart from those around a times sign.
fn entries(text: Str) -> List<Text> {
  spaced = unicode.words(text.lower_ascii().replace("×", "x")).join(" ")
  spaced.replace(" x", "x").replace("x ", "x").words().list().map(word => Text(word))
}

fn read_entry(entry: Str) -> (Int, Weight)? {
  (first, second) = (entry.strip_suffix(",") else entry).cut('x')
  weight = second else return (1, try read_weight(first))
  count = try first.to_int()
  if count < 1 { return none }
  (count, try read_weight(weight))
}

fn read_weight(text: Str) -> Weight? {
  leading_zero = if text.starts_with(".") { "0" } else { "" }
  Weight.of(try Pounds.read("{leading_zero}{text}"))
}
