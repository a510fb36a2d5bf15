import ./helpers { mistake_in }

fn sheet_mistake(text: Str) -> Text { mistake_in(() => check_revision(text)) }

test sheet_mistake {
  "person: Al \u{a0} Vo = \u{a0}"            => "1: expected A = B"
  "# A comment\r\n\n spell :\ta = b, c d\nspell: a = e" => "none"
  "\nspell a = b"                            => "2: expected a rule's name and a colon"
  "spel: a = b"                              => "1: there's no rule called spel"
  "spell: a"                                 => "1: expected A = B"
  "query: a ="                               => "1: expected A = B"
  "spell: a = b,,c"                          => "1: a phrase is empty"
  "spell: \"a\" = b"                         => "1: a phrase can't have a quotation mark"
  "spell: dell'arte = dell'Arte"             => "none"
  "spell: a = x.edu?q=o'neil"                => "none"
  "spell: a › b = a > b"                     => "none"
  "spell: a = b\nspell: c = b"               => "2: another rule is already about b"
  "spell: a = b\nspell: b = c"               => "2: another rule is already about b"
  "spell: a = b\u{1b}"                       => "1: it has a control character"
  "spell out below: 101"                     => "1: expected a number from 0 to 100"
  "spell out below: 10\nspell out below: 10" => "2: an earlier line has already set this"
  "figures after: room page"                 => "1: expected single words, with commas between them"
  "title: Dr. = Doctor\ntitle: Doctor"       => "2: another rule is already about Doctor"
  "person: Ann Ray = Ra"                     => "1: Ra isn't part of Ann Ray"
  "surname only: Albert Einstein = Bohr"     => "1: Bohr isn't part of Albert Einstein"
  "surname only: Albert Einstein"            => "1: expected A = B"
  "first mention: surname"                   => "1: expected full name, or title and full name"
  "later mention: nickname"                  => "1: expected surname, or title and surname"
  "dashes: long"                             => "1: expected spaced or closed"
  "serial comma: maybe"                      => "1: expected yes or no"
}

expect sheet_mistake("spell: a = {"b".repeat(490)}") == "1: it's over 500 bytes"

test "a surname only rule can be repeated but not contradicted, whichever line comes first" {
  (other, agrees) = each(
    ("surname only: AL = Al", true),
    ("person: AL = Al", true),
    ("not a person: AL Hall, Al", true),
    ("surname only: AL = Vo", false),
    ("person: AL = Vo", false),
    ("not a person: Elm, AL", false),
  )
  (first, second) = each(("surname only: AL = Al", other), (other, "surname only: AL = Al"))
  expect sheet_mistake(
    "{first.replace("AL", "Al O'Day Vo")}\n\n{second.replace("AL", "Al  O’Day Vo")}"
  ) == if agrees { "none" } else { "3: another rule is already about Al  O’Day Vo" }
}

test "of several names that one line contradicts, one under surname only is reported first" {
  (rule, reported) = each(("person", "Al Vo"), ("surname only", "Bo Kim"))
  text = "person: Al Vo = Vo\n{rule}: Bo Kim = Kim\nnot a person: Al Vo, Bo Kim"
  expect sheet_mistake(text) == "3: another rule is already about {reported}"
}
