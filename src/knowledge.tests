test "a section is current for its period, and a train type for 365" {
  days: LapseDays = each(30, 180, 730)
  expect is_current(:section(days), 1000, 1000 + days)
  expect not is_current(:section(days), 1000, 1001 + days)
  expect is_current(:train_type, 1000, 1365) and not is_current(:train_type, 1000, 1366)
  expect not is_current(each(Period.section(days), Period.train_type), none, 1000)
}

test "a use renews only what's current" {
  expect after_use(:section(180), 1000, 1180) == 1180
  expect after_use(:section(180), 1000, 990) == 1000
  expect after_use(:section(180), 1000, 1181) is none
  expect after_use(:section(90), 1000, 1091) is none
    and after_use(:section(365), 1000, 1181) == 1181
  expect after_use(:section(180), none, 1000) is none
}

test "a section and a train type may share a code" {
  var known = Knowledge {}
  known.record(:section(180), "X", 1000)
  expect known.knows(:section, "X", 1000) and not known.knows(:train_type, "X", 1000)
}
