import ./helpers { introduced, shortened, styled }

test "a first mention that lacks what the style asks for is queried" {
  expect introduced(`Supt. Ray left. "Go," Kim said. Officials said so.`)
    == "[?]Supt. Ray left. “Go,” [?]Kim said. Officials said so."
  expect introduced(`Bo Kim came.|"Go," Kim said.`) == "Bo Kim came.|“Go,” Kim said."
  expect styled("first mention: title and full name", "Bo Kim said Dr. Al Ray likes New York.")
    == "[?]Bo Kim said Dr. Al Ray likes New York."
  expect styled("", "Dr. Ray left.") == "Dr. Ray left."
}

test "a surname that could mean two people is queried" {
  expect introduced("Ann Ray said hi. Ray left.|Bo Ray came. Ray left.")
    == "Ann Ray said hi. Ray left.|Bo Ray came. [?]Ray left."
  expect introduced("Dr. Ann Ray met Dr. Bo Ray and Prof. Cy Ray. Dr. Ray met Prof. Ray.")
    == "Dr. Ann Ray met Dr. Bo Ray and Prof. Cy Ray. [?]Dr. Ray met Prof. Ray."
  expect introduced("Bo Ray said hi. Mrs. Ray left.") == "Bo Ray said hi. [?]Mrs. Ray left."
  expect introduced("Dick Van Dyke said hi. Van Dyke left. Van Dyke came.")
    == "Dick Van Dyke said hi. Van Dyke left. Van Dyke came."
}

test "what may not be a person isn't shortened, and is queried once" {
  expect shortened("Red Rock won. Red Rock lost. Red Rock won.")
    == "Red Rock won. [?]Red Rock lost. Red Rock won."

  text = each(
    "City Hall said no. City Hall said yes.",
    "The Blue Jays said no. The Blue Jays said yes.",
    "He said Los Altos is big. A man in Los Altos said so.",
  )
  expect shortened(text) == text
}

test "a repeated name that ends in Church or Friday is queried, and an answer settles it" {
  surname = each("Church", "Friday")
  start = "Ann {surname} said so."
  expect shortened("{start} Ann {surname} left.") == "{start} [?]Ann {surname} left."
  expect styled(
    "later mention: surname",
    "{start} Ann {surname} left.",
    "person: Ann {surname} = {surname}",
  ) == "{start} {surname} left."
}

test "a day after a known surname or a place, and a plain institution, get no query" {
  text = each(
    "Ann Ray said so. We met Ray Friday. We left Ray Friday.",
    "We play in Boston Friday. We stay in Boston Friday.",
    "Boston University said no. Boston University said yes.",
    "Student Council said no. Student Council said yes.",
    "We met at Grace Church. We sang at Grace Church.",
  )
  expect shortened(text) == text
}

test "a name that ends in a weekday gets its one query clear of stet" {
  start = "Ann Friday said so. Ann Friday sat."
  expect styled("later mention: surname", "{start} Ann Friday left.", "stet: Friday sat")
    == "{start} [?]Ann Friday left."
}

test "a known name after a sentence's first word is shortened, or else queried" {
  expect shortened("Ann Ray said hi. Neither Ann Ray nor I won. Luckily Ann Ray left.")
    == "Ann Ray said hi. Neither Ray nor I won. [?]Luckily Ann Ray left."
}
