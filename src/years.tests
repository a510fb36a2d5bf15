import random
import ./draws { pick }
import ./helpers { in_house_style, styled }

fn years_in(text: Str) -> Text {
  tokens.read(text).tokens.filter(token => token.kind is :year).map(token => token.text).join(" ")
}

test years_in {
  "Li He, '27, met Al Ray Jr., '28; and Kim, '29." => "27 28 29"
  "By Karen Liu, '27\nStaff Writer, with Kim, '29" => "27 29"
  `"Who is Liu, '27?" and "Kim, '29"`              => "27 29"
  "the Classes of '27, '28 and '29"                => "27 28 29"
  "the class of '27's gift"                        => "27"
  "'26–'27 was dry, as in '08 or '09."             => "26 27 08 09"
  "He said, '20, maybe 30, came.'"                 => ""
  "However, '20, maybe 30, came.'"                 => ""
  "He said on Monday, '20, maybe 30, came.'"       => ""
  "He told Liu, '20 came.'"                        => ""
  "He told Liu, '20\ncame.'"                       => ""
  "He told Liu, '20... 30 came.'"                  => ""
  `He told Liu, '20 "fans" came.'`                 => ""
  "He said, '20 and '21 were hard.'"               => ""
  "To Liu, '27, '20 came.'"                        => "27"
  "from '20 miles' to '30 miles' ('20 more')"      => ""
  "He is 5'10-'11."                                => ""
}

fn corrected(text: Str) -> Text { styled("spell out below: 100\nlater mention: surname", text) }

test "a year in another form goes by the word before it" {
  expect corrected("Liu '27 has had 3 since '08.|We saw 4.")
    == "Liu ’27 has had three since ’08.|We saw four."
  expect corrected("In the '08 vote, 3 won.|We saw 4.") == "In the ‘08 vote, 3 won.|[?]We saw 4."
  expect corrected("He spoke of '20 men and 3 cats' today.")
    == "He spoke of ’20 men and 3 cats[?]’ today."
}

test "speech that starts just like a year is held by a mark that can only be its end" {
  expect corrected("He told Liu, '20, not 3, came.'") == "He told Liu, ’20, not 3, came.[?]’"
  expect corrected("He told Liu, '20, not 3, came' today.")
    == "He told Liu, ’20, not 3, came[?]’ today."
}

test "a year follows a surname that looks like a common word, or starts in lower case" {
  name = each("J.K. He, '27,", "Li\nHe, '27,", "Omar al-Hassan '27")
  expect corrected("{name} has 3.|We saw 4.") == "{name.replace("'", "’")} has three.|We saw four."
}

test "a year may start a sentence" {
  expect corrected("'26-'27 had 3 wins.") == "’26-’27 had three wins."
}

test "an age or a description counts after a class year" {
  name = each("Ann Ray, ’27", "Ann Ray (’27)")
  description = each("19", "a junior", "who ran")
  expect corrected("{name}, {description}, won. Ann Ray left.")
    == "{name}, {description}, won. Ray left."
}

test "a class year doesn't hide that two people share a surname" {
  john = each("John, ’27,", "John (’27)")
  expect corrected("We met {john} and Ann Ray. Then Ann Ray said no.")
    == "We met {john} and Ann Ray. Then [?]Ann Ray said no."
}

test "a class year doesn't stop the corrections" {
  expect in_house_style(`Karen Liu, '27, has 3 cats.|"Hi," she said.|The advisor left with 4 dogs.`)
    == "Karen Liu, ’27, has three cats.|“Hi,” she said.|The adviser left with four dogs."
  expect in_house_style(
    "It ran from '08 to '12 and cost 3 jobs. Bo Kim ('29) played 4 games in the '26-'27 season."
  )
    == "It ran from ’08 to ’12 and cost three jobs. Bo Kim (’29) played four games in the ’26-’27 season."
  expect in_house_style("Karen Liu, ‘27, has 3 cats.|The Class of '27 and '28 raised 4 flags.")
    == "Karen Liu, ‘27, has three cats.|The Class of ’27 and ’28 raised four flags."
}

test "a year in speech gets an apostrophe" {
  expect in_house_style(`"I was here from '08 to '12 and paid five per cent," the advisor said.`)
    == "“I was here from ’08 to ’12 and paid five per cent,” the adviser said."
}

test "speech that starts with a number runs across paragraphs" {
  expect in_house_style("He said, '20 people saw 3 cats.|'They saw 4 dogs.' The advisor left.")
    == "He said, ‘20 people saw 3 cats.|‘They saw 4 dogs.’ The adviser left."
}

// Each way of writing a year, and what the sentence says without it.
const class_years: [(Str, Str)] = [(", '27,", ""), (" ('29)", "")]

const seasons: [(Str, Str)] = [
  ("from '08 to '12", "from then to now"),
  ("the Class of '27 and '28", "the Class of old and new"),
  ("the '26-'27 season", "the last season"),
]

// NAME stands for a name with a class year, and WHEN for one of the seasons.
const sentences_with_years: [Str] = [
  "NAME has 3 cats.",
  "NAME said the advisor left.",
  "NAME fed the kids' 3 cats, runnin' with a 6' pole.",
  "We met NAME and Ann Ray on 3 days.",
  "Then Ann Ray said no to Karen Liu and to Bo Kim.",
  "We recall WHEN, 3 of us.",
  "We won WHEN 3 times, with twelve aides.",
  "\"I recall WHEN and 3 cats,\" the advisor said.",
  "\"I recall WHEN\" was on 4 flags.",
  "'I told NAME of 3 cats in WHEN' was on 4 flags.",
  "He said, '20 people saw 3 cats.|'They recall WHEN.' The advisor left.",
  "'20 came,' NAME told 4 aides.",
]

test "an article gets the same corrections and queries as it would without its years" (seed: u64) {
  var rng = random.new(seed), dated = "", undated = ""
  mark = pick(edit rng, ["'", "‘", "’"])
  for _ in 0..=rng.below(6) {
    sentence = pick(edit rng, sentences_with_years) + pick(edit rng, [" ", "\n", "|"])
    name = pick(edit rng, ["Karen Liu", "Bo Kim", "Li He", "Omar al-Hassan", "Al Day Jr.", "John"])
    (year, _) = pick(edit rng, class_years)
    (season, timeless) = pick(edit rng, seasons)
    dated.add(
      sentence
        .replace("NAME", name + year.replace("'", mark))
        .replace("WHEN", season.replace("'", mark))
    )
    undated.add(sentence.replace("NAME", name).replace("WHEN", timeless))
  }

  // A straight mark comes back as an apostrophe, and a curly one as it was typed.
  var corrected = in_house_style(dated)
  for (year, without) in class_years + seasons {
    corrected = corrected.replace(year.replace("'", if mark == "'" { "’" } else { mark }), without)
  }

  expect corrected == in_house_style(undated)
}
