test "an approval is worded as its request was, unless the package fits the total" {
  both = "1.50 lb over in steak, and 0.50 lb over their total"
  (excess, request, approval) = each<(Excess, Text, Text)>(
    (Excess { in_class: 1.5, in_total: 0 }, "1.50 lb over in steak", "1.50 lb over their share"),
    (Excess { in_class: 0, in_total: 0.5 }, "0.50 lb over their total", "0.50 lb over their total"),
    (Excess { in_class: 1.5, in_total: 0.5 }, both, both),
  )

  expect for_request(excess, "steak") == request and for_approval(excess, "steak") == approval
}

expect for_approval(Excess { in_class: 0, in_total: 0 }, "steak") is none

expect for_ticked([], 0, "B") is none

expect for_ticked([OverClass { noun: "Prime", weight: 2 }], 1, "B")
  == "2.00 lb over in Prime, and 1.00 lb over the total for B"
