// The classes that beef is shared by, what a package's label says, and how packages are described.
import ./cut_names { Cut }
import ./weights { Pounds, Weight }

pub type ClassId = distinct Int

// What a package counts in, and what's shared and traded. An order's `Classes` has their names.
pub type Class = steak | roast | ribs | stew | ground | bones | own(ClassId)

// The six that every order has. `noun` is for the middle of a sentence.
pub table StandardClass | title: Str       | noun: Str          | class: Class {
  steak                 | "Steak"          | "steak"            | :steak
  roast                 | "Roast"          | "roast"            | :roast
  ribs                  | "Ribs & brisket" | "ribs and brisket" | :ribs
  stew                  | "Stew"           | "stew meat"        | :stew
  ground                | "Ground"         | "ground beef"      | :ground
  bones                 | "Bones & organs" | "bones and organs" | :bones
}

// This is none for one of an order's own.
pub fn Class.standard(self) -> StandardClass? {
  StandardClass.all.first_where(standard => standard.class == self)
}

// `class` is what it's listed under. A `Sorter` says what it counts in.
pub data Label { cut: Cut, class: StandardClass, weight: Weight }

pub type TradedWeight = Pounds where 0.01 <= it <= 9_999, "Enter a weight from 0.01 to 9,999 lb."

// One side of a trade.
pub data Portion { class: Class, weight: TradedWeight }

// A package as people know it, by its label and the number that's written on it.
pub data Item { key number: Int, label: Label }

pub fn Item.title(self) -> Text { "#{@number} {@label.cut}" }

// How many packages can be taken or removed at once.
pub const max_selection = 100

// Gives "#4 Ribeye (1.25 lb)" for one package, and "3 packages (4.10 lb)" for several.
pub fn describe(items: [Item]) -> Text {
  what = if items is [only] { only.title() } else { "{items.size} packages" }
  "{what} ({weights.lb(items.sum(item => item.label.weight))})"
}

// The same, followed for several by their cuts and numbers, as in "Ribeye #1, Ground beef #7–9".
pub fn itemize(items: [Item]) -> Text {
  if items.size == 1 { return describe(items) }

  listed = runs_of(items).map(run => "{run.cut} {run.numbers()}")
  "{describe(items)}: {listed.join(", ")}"
}

// Gives "#1–3, #34" for packages of one cut.
pub fn numbers_of(items: [Item]) -> Text { runs_of(items).map(run => run.numbers()).join(", ") }

// Packages of one cut whose numbers follow each other.
data Run { cut: Text, first: Int, last: Int }

fn Run.numbers(self) -> Text {
  if @last > @first { "#{@first}–{@last}" } else { "#{@first}" }
}

fn runs_of(items: [Item]) -> List<Run> {
  var runs = List<Run>()
  for item in items.sorted_by(it => it.number) {
    if runs.last() is some(run) and run.cut == item.label.cut and run.last + 1 == item.number {
      runs[runs.size - 1].last = item.number
    } else {
      runs.push(Run { cut: item.label.cut, first: item.number, last: item.number })
    }
  }

  runs
}
