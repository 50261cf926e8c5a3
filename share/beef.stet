// The classes that beef is shared by, and what a package's label says.
import ./weights { Pounds, Weight }

// `noun` is for the middle of a sentence.
pub table Class | title: Str       | noun: Str {
  steak         | "Steak"          | "steak"
  roast         | "Roast"          | "roast"
  ribs          | "Ribs & brisket" | "ribs and brisket"
  stew          | "Stew"           | "stew meat"
  ground        | "Ground"         | "ground beef"
  bones         | "Bones & organs" | "bones and organs"
}

pub type Cut = Text
  where not it.is_blank() and it.char_count() <= 40, "Name the cut, in up to 40 characters."

pub data Label { cut: Cut, class: Class, weight: Weight }

pub type TradedWeight = Pounds where 0.01 <= it <= 9_999, "Enter a weight from 0.01 to 9,999 lb."

// One side of a trade.
pub data Portion { class: Class, weight: TradedWeight }

pub fn Portion.in_words(self) -> Text { "{weights.lb(@weight)} of {@class.noun}" }

// A package as people know it, by its label and the number that's written on it.
pub data Item { key number: Int, label: Label }

pub fn Item.title(self) -> Text { "#{@number} {@label.cut}" }

// How many packages can be taken or removed at once.
pub const max_selection = 100

// Gives "#4 Ribeye (1.25 lb)" for one package, and "3 packages (4.10 lb)" for several.
pub fn describe(items: [Item]) -> Text {
  what = if items is [only] { only.title() } else { "{items.size} packages" }
  "{what} ({weights.lb(items.sum(item => item.label.weight))})"
}

// The same, followed for several by their cuts and numbers, as in "Ribeye #1, Ground beef #7–9".
pub fn itemize(items: [Item]) -> Text {
  if items.size == 1 { return describe(items) }

  listed = runs_of(items).map(run => {
    ending = if run.last > run.first { "–{run.last}" } else { "" }
    "{run.cut} #{run.first}{ending}"
  })

  "{describe(items)}: {listed.join(", ")}"
}

// Packages of one cut whose numbers follow each other.
data Run { cut: Text, first: Int, last: Int }

fn runs_of(items: [Item]) -> List<Run> {
  var runs = List<Run>()
  for item in items.sorted_by(it => it.number) {
    if runs.last() is some(run) and run.cut == item.label.cut and run.last + 1 == item.number {
      runs[runs.size - 1].last = item.number
    } else {
      runs.push(Run { cut: item.label.cut, first: item.number, last: item.number })
    }
  }

  runs
}
