import ./helpers { correct_all, queries_in, styled }

test "extra spaces go, apart from indents and those in speech" {
  expect styled("single spaces: yes", "  One ,  two .  \"A  b ,\"  c\t\td .5 . . .  \n  e")
    == "  One, two. “A  b ,” c\t\td .5 . . .  \n  e"
}

test "dashes are spaced or closed, as the sheet says" {
  text = `a--b  --  c—d — "e--f"--g`
  expect styled("dashes: spaced\nsingle spaces: yes", text) == "a — b — c — d — “e--f” — g"
  expect styled("dashes: closed\nsingle spaces: yes", text) == "a—b—c—d—“e--f”—g"
  expect styled("", text) == "a--b  --  c—d — “e--f”--g"
}

test "a line break, a rule and a flag aren't taken into a dash" {
  expect styled("dashes: spaced", "a--\nb\n-- c\n----\nuse --help")
    == "a —\nb\n— c\n----\nuse --help"
}

test "a list that may break the rule for serial commas is queried" {
  text = "Tea, green figs and jam. Tea, figs, or jam. It rained all day, and we left."
  expect styled("serial comma: yes", text) == text.replace("figs and", "figs [?]and")
  expect styled("serial comma: no", text) == text.replace("or jam", "[?]or jam")
}

test "a comma or a period after a closing mark is queried" {
  expect styled("commas inside quotes: yes", `"Go", I said, "now."`) == "“Go”[?], I said, “now.”"
}

test "a possessive ends a word as a letter does" {
  expect styled("single spaces: yes", "It's Jo's ; not Al's .") == "It’s Jo’s; not Al’s."
  expect styled("commas inside quotes: yes", `"Jo's", I said.`) == "“Jo’s”[?], I said."
}

test "the rules for spaces and commas can be switched off" {
  text = `We saw  two "cats", then left .`
  expect styled("single spaces: no\ncommas inside quotes: no", text)
    == "We saw  two “cats”, then left ."

  corrected = correct_all([text])[0]
  expect corrected.text == "We saw two “cats”, then left."
  expect queries_in(corrected) == ["punctuation: ,"]
}
