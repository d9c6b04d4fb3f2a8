test "a date has to be on the calendar, with a year that a card can hold" {
  expect Date.checked(none, 2, 29) == Date { month: 2, day: 29 }
  expect Date.checked(2024, 2, 29) is not none
  expect Date.checked(2023, 2, 29) is none
  expect Date.checked(none, 2, 30) is none
  expect Date.checked(none, each(0, 13), 1) is none
  expect Date.checked(each(-1, 10_000), 1, 1) is none
}

test "each month is shown by its own name" {
  names = List.filled_by(12, at => "{Date { month: at + 1, day: 1 }}".replace("1 ", ""))
  expect names.join(" ")
    == "January February March April May June July August September October November December"
}
