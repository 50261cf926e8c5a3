const prime = OwnClass { id: ClassId(7), name: "Prime", cuts: ["Ribeye", "Entrecôte"], color: 1 }
const odd_bits = OwnClass { id: ClassId(9), name: "Odd bits", cuts: ["Tongue"], color: 2 }
const both = Classes { own: [prime, odd_bits] }

fn class_of(cut: Cut) -> Class {
  both.sorter().class_of(Label { cut, class: :roast, weight: 1 })
}

test "a cut is compared whole, ignoring capitals and spaces at either end" {
  expect class_of(each("Ribeye", "RIBEYE", " ribeye\u{a0}", "ENTRECÔTE")) == :own(prime.id)
  expect class_of("tongue") == :own(odd_bits.id)
  expect class_of(each("Ribeye cap", "Rib eye", "Rib", "Prime")) == :roast
}

test "an order's own classes come after the six, and go by their names as they were typed" {
  expect both.all().map(class => both.title(class)).join(", ")
    == "Steak, Roast, Ribs & brisket, Stew, Ground, Bones & organs, Prime, Odd bits"
  expect both.in_words(Portion { class: :own(prime.id), weight: 1 }) == "1.00 lb of Prime"
  expect both.in_words(Portion { class: :stew, weight: 1 }) == "1.00 lb of stew meat"
}
