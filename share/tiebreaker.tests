test "every total reads back from its field" {
  for total in 0..=999 { expect parse_total(field_text(total)) == total }
}

expect parse_total(" 040 ") == 40 and field_text(none) == ""

test "nothing else is a total" {
  expect parse_total(
    each("", " ", "-1", "1000", "40.5", "4e1", "4 0", "ten", "99999999999999999999")
  ) is none
}

test "a guess is nearest as far as halfway to each of its neighbors" {
  guesses: [Total] = [40, 50, 61]
  expect guesses.map(guess => all_totals.where_nearest(guess, guesses).describe())
    == ["at most 45", "from 45 to 55", "at least 56"]
}

expect all_totals.where_nearest(41, [40, 41, 42]).describe() == "exactly 41"
expect all_totals.where_nearest(0, [0, 1]).describe() == "exactly 0"
expect all_totals.where_nearest(999, [998, 999]).describe() == "exactly 999"
expect all_totals.where_nearest(40, [40, 40]) == all_totals
expect all_totals.where_nearest_alone(40, [40, 40]).is_empty()
expect all_totals.where_nearest_alone(50, [40, 50, 61]) == Totals { low: 46, high: 55 }

test "the ranges hold just the totals that trying each would give" (
  guess: Total,
  others: [Total; 3],
) {
  guesses = [guess, others[0], others[1], others[2]].sorted()
  nearest = all_totals.where_nearest(guess, guesses)
  alone = all_totals.where_nearest_alone(guess, guesses)
  for total in 0..=999 {
    expect nearest.has(total) == others.all(other => (other - total).abs() >= (guess - total).abs())
    expect alone.has(total) == others.all(other => (other - total).abs() > (guess - total).abs())
  }
}
