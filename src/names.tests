test "a reference begins with a letter and has a digit" {
  expect parse_reference(each("A1", "NW-0101/27", "A1B")) is not none
  expect parse_reference(each("", "101", "09/27", "RWY", "A1/", "A1.2", "É1", "#A1")) is none
}
