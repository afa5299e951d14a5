test "a section is current for 180 days, and a train type for 365" {
  expect is_current(:section, 1000, 1180) and not is_current(:section, 1000, 1181)
  expect is_current(:train_type, 1000, 1365) and not is_current(:train_type, 1000, 1366)
  expect not is_current(each(Subject.all), none, 1000)
}

test "a use renews only what's current" {
  expect after_use(:section, 1000, 1180) == 1180
  expect after_use(:section, 1000, 990) == 1000
  expect after_use(:section, 1000, 1181) is none
  expect after_use(:section, none, 1000) is none
}

test "a section and a train type may share a code" {
  var known = Knowledge {}
  known.record(:section, "X", 1000)
  expect known.knows(:section, "X", 1000) and not known.knows(:train_type, "X", 1000)
}
