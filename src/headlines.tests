import ./helpers { shortened, starter_sheet, styled }

test "speech and headlines don't introduce anyone, and aren't shortened" {
  expect shortened(`Dr. Ann Ray quits|"Ann Ray is gone."|Ann Ray said so.|"Ann Ray is."|By Ann Ray`)
    == "Dr. Ann Ray quits|“Ann Ray is gone.”|Ann Ray said so.|“Ann Ray is.”|By Ann Ray"
}

test "a headline that ends in a double mark isn't a first mention" {
  story = "Ann Ray, a junior, plays the lead."
  expect shortened("Ann Ray shines in \"Hamlet\"|{story} Ann Ray said so.")
    == "Ann Ray shines in “Hamlet”|{story} Ray said so."
  expect styled(
    "surname only: William Shakespeare = Shakespeare",
    `Club stages William Shakespeare's "Hamlet"`,
  ) == "Club stages William Shakespeare’s “Hamlet”"
}

test "a headline with a quoted exclamation mark is a sentence, and so a first mention" {
  text = `Ann Ray shines in "Oklahoma!"|Ann Ray, a junior, sings.`
  expect styled(starter_sheet, text) == "Ann Ray shines in “Oklahoma!”|Ray, a junior, sings."
  expect styled(starter_sheet, "{text} Ann Ray left.", "stet: Ann Ray, a junior")
    == "Ann Ray shines in “Oklahoma!”|Ann Ray, a junior, sings. Ray left."
}

test "whatever marks end a paragraph, it's a first mention only if it has a sentence" {
  (open, close) = each(("\"", "\""), ("“", "”"), ("'", "'"), ("‘", "’"), ("«", "»"), ("“‘", "’”"))
  for words in ["Hamlet", "Cats", "1984", "E.T.", "Monsters, Inc.", "Me, Myself and Us"] {
    expect shortened("Ann Ray shines in {open}{words}{close}|Ann Ray said so. Ann Ray left.")
      .ends_with("|Ann Ray said so. Ray left.")
  }

  expect shortened("Ann Ray says {open}no{close}|Ann Ray left.").ends_with("|Ann Ray left.")
  for words in ["We won.", "Who won?", "We won!"] {
    expect shortened("Ann Ray said, {open}{words}{close}|Ann Ray left.").ends_with("|Ray left.")
  }

  expect shortened(`Ann Ray said, "We left at 5 p.m."|Ann Ray left.`).ends_with("|Ray left.")
}
