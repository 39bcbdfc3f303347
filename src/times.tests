test "a time has to exist, and be a whole minute in UTC" {
  expect Time.read(each("0000-01-01T00:00Z", "2028-02-29T12:30Z", "9999-12-31T23:59Z")) is not none
  expect Time.read(each("2027-02-29T06:00Z", "2027-01-07T24:00Z", "2027-01-07T06:60Z")) is none
  expect Time.read(each("", "Z", "2027-01-07Z", "2027-01-07T06:00", "2027-01-07T06:00:30Z")) is none
}
