fn steak(number: Int, cut: Cut) -> Item {
  Item { number, label: Label { cut, class: :steak, weight: 1.25 } }
}

expect itemize([steak(4, "Ribeye")]) == "#4 Ribeye (1.25 lb)"

expect itemize([steak(5, "Flank"), steak(2, "Ribeye"), steak(1, "Ribeye"), steak(4, "Ribeye")])
  == "4 packages (5.00 lb): Ribeye #1–2, Ribeye #4, Flank #5"

expect numbers_of([34, 2, 1, 3].map(number => steak(number, "Ribeye"))) == "#1–3, #34"
