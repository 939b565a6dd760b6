test "a station is entered once" {
  var logbook = Logbook()
  expect logbook.enter("K1ABC") and logbook.enter("K1ABC/P")
  expect not logbook.enter("K1ABC")
}

test "a region is new until a station in it is logged" {
  var logbook = Logbook()
  logbook.locate("K1ABC", "FN42")
  logbook.locate("W1XYZ", "FN42")
  expect logbook.is_in_new_region("W1XYZ")
  expect logbook.enter("K1ABC")
  expect not logbook.is_in_new_region("W1XYZ")
}

test "neither a region from an earlier log nor an unknown one is new" {
  var logbook = Logbook()
  logbook.add_worked_region("FN42")
  logbook.locate("K1ABC", "FN42")
  expect not logbook.is_in_new_region(each("K1ABC", "W1XYZ"))
}
