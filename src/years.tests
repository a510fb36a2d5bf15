import ./helpers { styled }

fn years_in(text: Str) -> Text {
  tokens.read(text).tokens.filter(token => token.kind is :year).map(token => token.text).join(" ")
}

test years_in {
  "Li He, '27, met Al Ray Jr., '28; and Kim, '29." => "27 28 29"
  "By Karen Liu, '27\nStaff Writer, with Kim, '29" => "27 29"
  `"Who is Liu, '27?" and "Kim, '29"`              => "27 29"
  "the Classes of '27, '28 and '29"                => "27 28 29"
  "the class of '27's gift"                        => "27"
  "'26–'27 was dry, as in '08 or '09."             => "26 27 08 09"
  "He said, '20, maybe 30, came.'"                 => ""
  "However, '20, maybe 30, came.'"                 => ""
  "He said on Monday, '20, maybe 30, came.'"       => ""
  "He told Liu, '20 came.'"                        => ""
  "He told Liu, '20\ncame.'"                       => ""
  "He told Liu, '20... 30 came.'"                  => ""
  `He told Liu, '20 "fans" came.'`                 => ""
  "He said, '20 and '21 were hard.'"               => ""
  "To Liu, '27, '20 came.'"                        => "27"
  "from '20 miles' to '30 miles' ('20 more')"      => ""
  "He is 5'10-'11."                                => ""
}

fn corrected(text: Str) -> Text { styled("spell out below: 100\nlater mention: surname", text) }

test "a year in another form goes by the word before it" {
  expect corrected("Liu '27 has had 3 since '08.|We saw 4.")
    == "Liu ’27 has had three since ’08.|We saw four."
  expect corrected("In the '08 vote, 3 won.|We saw 4.") == "In the ‘08 vote, 3 won.|[?]We saw 4."
  expect corrected("He spoke of '20 men and 3 cats' today.")
    == "He spoke of ’20 men and 3 cats[?]’ today."
}

test "speech that starts just like a year is held by a mark that can only be its end" {
  expect corrected("He told Liu, '20, not 3, came.'") == "He told Liu, ’20, not 3, came.[?]’"
  expect corrected("He told Liu, '20, not 3, came' today.")
    == "He told Liu, ’20, not 3, came[?]’ today."
}

test "a year follows a surname that looks like a common word, or starts in lower case" {
  name = each("J.K. He, '27,", "Li\nHe, '27,", "Omar al-Hassan '27")
  expect corrected("{name} has 3.|We saw 4.") == "{name.replace("'", "’")} has three.|We saw four."
}

test "a year may start a sentence" {
  expect corrected("'26-'27 had 3 wins.") == "’26-’27 had three wins."
}

test "an age or a description counts after a class year" {
  name = each("Ann Ray, ’27", "Ann Ray (’27)")
  description = each("19", "a junior", "who ran")
  expect corrected("{name}, {description}, won. Ann Ray left.")
    == "{name}, {description}, won. Ray left."
}

test "a class year doesn't hide that two people share a surname" {
  john = each("John, ’27,", "John (’27)")
  expect corrected("We met {john} and Ann Ray. Then Ann Ray said no.")
    == "We met {john} and Ann Ray. Then [?]Ann Ray said no."
}
