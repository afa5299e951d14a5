test "a time is a whole minute, with its offset from UTC" {
  expect Time.read("2027-03-01T10:30:00+01:00").map(it => it.text()) == "2027-03-01T09:30:00Z"
  expect Time.read(each("2027-03-01T10:30:01Z", "2027-03-01T10:30:00", "1969-12-31T23:59:00Z"))
    is none
}

test "a time reads back" (written: Time) { expect Time.read(written.text()) == written }
