test "a ranking goes by rate and not by size, and keeps ties in order" {
  items = [
    ("nothing", Totals {}),
    ("fee", Totals { earned: 0.01 }),
    ("large", Totals { earned: 6000, worked: 6000 }),
    ("unpaid", Totals { worked: 60 }),
    ("nothing again", Totals {}),
    ("small", Totals { earned: 100, worked: 60 }),
    ("tied", Totals { earned: 60, worked: 60 }),
    ("larger fee", Totals { earned: 5000 }),
  ]

  expect rank(items, item => figures(item.1, 100)).map(item => item.0)
    == ["fee", "larger fee", "small", "large", "tied", "unpaid", "nothing", "nothing again"]
}
