test "every total reads back from its field" {
  for total in 0..=999 { expect parse_total(field_text(total)) == total }
}

expect parse_total(" 040 ") == 40 and field_text(none) == ""

test "nothing else is a total" {
  expect parse_total(
    each("", " ", "-1", "1000", "40.5", "4e1", "4 0", "ten", "99999999999999999999")
  ) is none
}
