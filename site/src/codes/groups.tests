test "a day of the month is taken to be near the shift's date" {
  date = time.Date { year: 2026, month: 12, day: 31 }
  expect read_time("3106", date) == 360 and read_time("3124", date) == 1440
  expect read_time("010230", date) == 1590 and read_time("302350", date) == -10
  expect ["1506", "3125", "312401", "310660", "31"].all(digits => read_time(digits, date) is none)
}

test "a phenomenon is no condition that's scored, and NIL and CNL stand in place of those" {
  expect ["24008KT", "0300", "BKN003", "NIL", "CNL"].all(word => states_conditions(word))
  expect ["FZFG", "05/04", "EGXX"].filter(word => states_conditions(word)) == []
}

test "phenomena are only compound if they can come together" {
  expect ["FZFG", "-SHRA", "RESN", "RA", "SAVC", "SHXX"].filter(
    word => is_compound_phenomenon(word)
  ) == ["FZFG", "-SHRA", "RESN"]
}
