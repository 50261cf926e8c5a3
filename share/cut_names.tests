test "a name that's blank or too long is refused with Cut's own message" {
  expect check_cut(each("", " ", "é".repeat(41)), field: "cut") fails e
    and e.message == "Name the cut, in up to 40 characters."
}

expect check_cut("é".repeat(40), field: "cut") == "é".repeat(40)

expect single_spaced_if_edited("Filet  mignon", began_with: ["Filet  mignon"]) == "Filet  mignon"
expect single_spaced_if_edited("Filet  mignon", began_with: ["Filet"]) == "Filet mignon"

expect is_same_cut(" RIBEYE", "ribeye") and not is_same_cut("Rib eye", "Ribeye")
