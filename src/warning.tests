fn message(kind: Kind, measured: Int, limit: Int) -> Text? {
  Warning.if_crossed(kind, measured, limit)?.message()
}

test "each kind of warning states its measurement and its limit" {
  expect message(:shrinkage, 0, 700) == "Shrinkage: measured 0 bytes, below the limit of 700."
  expect message(:low_variety, 3, 45)
    == "Wholesale change: measured 3% byte variety, below the limit of 45."
  expect message(:high_variety, 100, 69)
    == "Wholesale change: measured 100% byte variety, above the limit of 69."
  expect message(:few_shared, 2, 49)
    == "Wholesale change: measured 2% shared blocks, below the limit of 49."
  expect message(:sameness, 0, 4)
    == "Unexpected sameness: measured 0 changed block groups, below the limit of 4."
  expect message(:damaged, 1, 0)
    == "The archive can't be opened: measured 1 damaged archive, above the limit of 0."
  expect message(:empty_files, 3, 2) == "Empty files: measured 3, above the limit of 2."
  expect message(:missed, 2, 1) == "Missed nights: measured 2, above the limit of 1."
}

test "a measurement that's just on its limit is fine" {
  expect message(each(Kind.all), 50, 50) is none
}
