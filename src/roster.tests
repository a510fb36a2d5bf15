test "a surname is shared whatever its case, accents, apostrophes and particles" {
  (first, second) = each(
    ("Lopez", "LÓPEZ"),
    ("López", "Lo\u{301}pez"),
    ("O'Neil", "O’Neil"),
    ("de la Cruz", "Cruz"),
  )
  var roster = Roster()
  roster.add(0, first)
  roster.add(0, first)
  roster.add(1, "Kim")
  expect roster.is_sole_bearer(0, first) and not roster.is_sole_bearer(1, first)

  roster.add(2, second)
  expect not roster.is_sole_bearer(0, first) and not roster.is_sole_bearer(2, second)
  expect roster.bearers_of(first) == Bearers { first: 0, second: 2 }
}
