import ./helpers { correct_all, mistake_in, new_article, queries_in, starter_sheet, styled }

fn answered(answers: Str, submitted: Str) -> Text { styled(starter_sheet, submitted, answers) }

// ## Reading answers

fn answer_mistake(text: Str) -> Text {
  mistake_in(() => { _ = parse(text) })
}

test answer_mistake {
  "# A comment\r\n\n title :\tDean of Students" => "none"
  "\ntitle Quarterback"                         => "2: expected a rule's name and a colon"
  "spell out below: 2"                          => "1: there's no answer called spell out below"
  "surname only: Ann Ray = Ray"                 => "1: there's no answer called surname only"
  "title: Supt. = Superintendent"               => "1: only the sheet can set a title's style"
  "title: Supt. ="                              => "1: only the sheet can set a title's style"
  "title:"                                      => "1: a phrase is empty"
  "title: Dean\u{1b}"                           => "1: it has a control character"
  "person: Ann Ray"                             => "1: expected A = B"
  "person: Ann Ray = Ra"                        => "1: Ra isn't part of Ann Ray"
  "stet: 1, 2, = 3: go\nstet: 1, 2, = 3: go\ntitle: Go\nstet: Go" => "none"
  "relative: Ken"                               => "1: expected A = B"
  "relative: = Ito"                             => "1: a phrase is empty"
  "relative: Ken = “Ito”"                       => "1: a phrase can't have a quotation mark"
  "relative: Ken = de la Cruz\nrelative: Ken = de  la Cruz\ntitle: Ken" => "none"
  "relative: Ken = Ito\nrelative: Ken = Vo"     => "2: an earlier answer disagrees about Ken"
  "relative: Ken = Ito\nperson: Ken = Ken"      => "2: an earlier answer disagrees about Ken"
  "stet:"                                       => "1: a phrase is empty"
  "stet: the kids' toys"                        => "1: a phrase can't have a quotation mark"
  "not a person: Oak Ridge,,Elm"                => "1: a phrase is empty"
  "not a person: \"Oak Ridge\""                 => "1: a phrase can't have a quotation mark"
}

expect answer_mistake("title: {"A".repeat(493)}") == "none"
expect answer_mistake("title: {"A".repeat(494)}") == "1: it's over 500 bytes"

test "two answers about one phrase have to agree, however it's spaced or its apostrophe is typed" {
  lines = ["person: AL = O'Day", "person: AL = Al", "not a person: Elm, AL", "title: AL"]
  (first, second) = (each(lines), each(lines))
  (earlier, later) = (first.replace("AL", "Al O'Day"), second.replace("AL", "Al  O'Day"))
  expect answer_mistake("{earlier}\n\n{later.replace("'", "’")}")
    == if first == second { "none" } else { "3: an earlier answer disagrees about Al  O’Day" }
}

// ## People and titles

test "answers make titles and people known, and say what isn't a person" {
  answers = """
    title: Quarterback
    title: Dean of Students
    person: Ana Garcia Lopez = Garcia Lopez
    not a person: Texas Tech
    """
  start = "Quarterback Marcus Webb scored. Dean of Students Karen Liu said so. "
    + "Ana Garcia Lopez left. Texas Tech said no."
  expect answered(
    answers,
    "{start} Marcus Webb met Karen Liu. Ana Garcia Lopez knows that Texas Tech won.",
  ) == "{start} Webb met Liu. Garcia Lopez knows that Texas Tech won."
}

// Each of these changes how `names` is corrected.
const listings: [Str] = [
  "person: Wen Jiabao = Wen",
  "person: Ann Church = Church",
  "person: Al O'Day = O'Day",
  "not a person: Texas Tech, Doctor Who",
  "title: Supt.",
  "title: Quarterback",
]

const names =
  "Wen Jiabao said hi to Professor Ann Church and Al O’Day.|Texas Tech said Doctor Who won. "
    + "We met Supt. Bo Kim and Quarterback Cy Vo.|Wen\nJiabao met Ann Church, Al O'Day, Bo Kim, Cy Vo, Texas Tech."

test "an answer means what it does on the sheet" {
  lines = "{each(listings)}\n{each(listings)}"
  expect answered(lines, names) == styled(starter_sheet + lines, names)
  expect answered(lines, names) != styled(starter_sheet, names)
}

test "the sheet outranks an answer about a phrase that it lists in any way" {
  rules = starter_sheet + each(
    "person: Oak Ridge = Oak",
    "surname only: Oak Ridge = Oak",
    "not a person: Elm, Oak Ridge",
    "title: Oak Ridge",
    "title: Gen. Mgr. = Oak Ridge",
  )
  answer = each("person: Oak Ridge = Ridge", "not a person: Oak  Ridge", "title: Oak Ridge")
  text = "Oak Ridge said hi. Oak Ridge left. We met Oak Ridge Al Vo. Al Vo left."
  expect styled(rules, text, answer) == styled(rules, text)
}

test "a title's spacing in an answer sets no style" {
  text = "We met Dean of Students Karen Liu."
  expect answered("title: Dean  of\tStudents", text) == text
}

test "an answered abbreviation is kept with the title after it" {
  text = "Ann Ray said so. Vis. Prof. Ann Ray left."
  corrected = correct_all([text], "title: Vis.")[0]
  expect corrected.text == text and queries_in(corrected) == ["names: Prof. Ann Ray"]
}

// ## Unused phrases

fn unused(answers: Str, submitted: Str) -> Text {
  var article = new_article(starter_sheet, answers)
  for paragraph in submitted.split('|') { _ = article.correct(paragraph, is_last: false) }
  article.unused_phrases().join("|")
}

// An answer of each kind about Al O'Day.
const about_al: [Str] = [
  "person: Al O'Day = O'Day",
  "not a person: Al O'Day",
  "title: Al O'Day",
  "stet: Al O'Day",
  "relative: Al O'Day = Ito",
]

test "a phrase appears if its whole words are anywhere in one paragraph" {
  answer = each(about_al)
  for text in [
    "Al O'Day won",
    "“Hi, Al O’Day.”",
    "Hi.|> Al\r\n O'Day's cat.|Bye.",
    "Dr. Cy Al O'Day Jr.",
  ] {
    expect unused(answer, text) == ""
  }

  for text in ["", "Al O'Days", "Hal O'Day", "AL O'DAY", "Al|O'Day", "Al, O'Day", "Al O'Day-Vo"] {
    expect unused(answer, text) == "Al O'Day"
  }
}

test "phrases that overlap all appear" {
  expect unused(
    "not a person: Elm Oak Ridge, Elm, Elm Oak, Oak Ridge Park, Oak",
    "Elm Oak Ridge Park",
  ) == ""
}

test "an ignored phrase is unused even if it appears, but a title that only English knows isn't ignored" {
  answers = "title: Professor\ntitle: Coach\nnot a person: White House\nperson: New York = York"
  expect unused(answers, "Professor Al Vo met Coach Kim at the White House in New York.")
    == "Professor|White House|New York"
}

test "each unused phrase is given once, as it was first written, in the answers' order" {
  expect unused("not a person: Zed  O’Day, Elm\ntitle: Amir\nnot a person: Zed O'Day", "Elm")
    == "Zed  O’Day|Amir"
}

// ## Speech

test "the period of an answered title doesn't hide the mark that starts speech" {
  first = each("20", "Tis", "90s", "We")
  text = "I asked the Supt. '{first} saw 3 cats.|'They saw 4 dogs.' I left."
  expect answered("title: Supt.", text) == styled(starter_sheet, text)
  expect answered("title: Supt.", text).contains("saw 3 cats")
}

// ## Stet

test "a stet phrase is left as typed, and the copy around it is corrected" {
  expect answered(
    "stet: Doctor Who\nstet: alumni\nstet: Photo by Ann Ray",
    "Ann Ray said she saw Doctor Who 3 times with alumni. Ann Ray left. Photo by Ann Ray.",
  ) == "Ann Ray said she saw Doctor Who three times with alumni. Ray left. Photo by Ann Ray."
}

test "a stet phrase is still curled, and its names still share surnames" {
  expect answered(
    "stet: Bo Ray's 3 cats",
    "Ann Ray said hi. We fed Bo Ray's 3 cats and saw 2 dogs. Ann Ray left.",
  ) == "Ann Ray said hi. We fed Bo Ray’s 3 cats and saw two dogs. [?]Ann Ray left."
}

test "a change that overlaps a stet phrase isn't made, but a smaller one that's clear of it is" {
  expect answered(
    "stet: {each("Ann Ray", "Ann", "Ray")}",
    "Professor Ann Ray said hi. Professor Ann Ray has 3 labs.",
  ) == "Prof. Ann Ray said hi. Prof. Ann Ray has three labs."
  expect answered("stet: so --", "It's so --  so.") == "It’s so -- so."
  expect answered("stet: so", "It's so--so  , Al.") == "It’s so — so, Al."
}

test "a respelling that overlaps a stet phrase gives way to a shorter one" {
  rules = "spell: homepage = web home page\nspell: Web = web\nspell: leaf = page"
  text = "See the web home page now."
  expect styled(rules, text, "stet: now") == "See the homepage now."
  expect styled(rules, text, "stet: home") == "See the Web home leaf now."
  expect styled(rules, text, "stet: the web") == "See the web home leaf now."
  expect styled(rules, text, "stet: page now") == "See the Web home page now."
}

test "a name's one query isn't spent on a stet phrase" {
  expect answered("stet: by Al Vo", "We saw Al Vo. Photo by Al Vo. We met Al Vo. We fed Al Vo.")
    == "We saw Al Vo. Photo by Al Vo. We met [?]Al Vo. We fed Al Vo."
}

test "a query is dropped if any of it overlaps a stet phrase, unless it's about a quotation mark" {
  text = "Ann Ray said hi to Bo Ray. Ann Ray left."
  expect answered("stet: {each("Ray left", ". Ann")}", text) == text
  expect answered("stet: left", text) == "Ann Ray said hi to Bo Ray. [?]Ann Ray left."
  expect answered("stet: Hi alumni", "\"Go.|Hi alumni.\"") == "“Go.|[?]Hi alumni.”"
}

test "a stet phrase is kept wherever it appears, however it's spaced, and even if it overlaps another" {
  expect answered(
    "stet: 3 cats, 2 dogs",
    "We saw 3  cats,\n2 dogs.|We fed 3 cats, 2 dogs and  3 cats.",
  ) == "We saw 3  cats,\n2 dogs.|We fed 3 cats, 2 dogs and three cats."
  expect answered("stet: okay okay", "It's okay okay okay, okay.") == "It’s okay okay okay, OK."
  expect answered("stet: my advisor\nstet: my\nperson: my advisor Al = Al", "See my advisor Al.")
    == "See my advisor Al."
}

test "a stet phrase covers an initial that ends a sentence" {
  text = "We took 3 friends to see Doctor X."
  expect answered("stet: Doctor X", text) == "We took three friends to see Doctor X."
  expect unused("stet: Doctor X", text) == ""
}

test "a stet phrase is kept at the end of a sentence as in the middle, whatever its last word" {
  word = each("Who X É I J.K X’s Jr Inc St Supt U.S anti-U.S Ph.D No".words().list())
  rules = "{starter_sheet}title: Supt."
  for ending in [" there.", ".", ". He left.", ".\nHe left.", "...", ".)", ".’s cat.", "?"] {
    text = "I met Doctor Al {word}{ending}"
    expect styled(rules, text) != text
    expect styled(rules, text, "stet: Doctor Al {word}") == text
    expect unused("stet: Doctor Al {word}", text) == ""
  }
}

test "only one period, after a stet phrase's last word, is passed over" {
  (phrase, text) = each(
    ("Doctor X", "I met Doctor X.Y."),
    ("Doctor X", "I met Doctor Xu."),
    ("Doctor X Ray", "I met Doctor X. Ray."),
    ("Doctor X.", "I met Doctor X there."),
  )
  expect answered("stet: {phrase}", text) == styled(starter_sheet, text)
  expect unused("stet: {phrase}", text) == phrase
}

test "no other answer passes over the period of an initial" {
  answer = each(
    "person: Doctor X = X",
    "not a person: Doctor X",
    "title: Doctor X",
    "relative: Doctor X = Ito",
  )
  text = "I met Doctor X."
  expect answered(answer, text) == "I met [?]Dr. X."
  expect unused(answer, text) == "Doctor X"
  expect unused("{answer}\nstet: Doctor X.", text) == "Doctor X"
  expect unused("{answer}\nstet: Doctor X.\nstet: Doctor X", text) == ""
}

test "a number beside a stet phrase is styled as usual" {
  expect answered("stet: per cent", "Up five per cent, or up 5 per cent.")
    == "Up 5 per cent, or up 5 per cent."
}

test "a phrase is unused once, whichever of its answers was ignored or missing" {
  expect unused(
    "stet: New  York\nstet: Elm\nstet: Oak\nperson: New York = York\ntitle: Elm",
    "New York, Oak",
  ) == "New  York|Elm"
}

// ## Relatives

fn questions(answers: Str, submitted: Str) -> List<Text> {
  var article = new_article(starter_sheet, answers)
  article.correct(submitted, is_last: true).queries.map(query => query.question)
}

test "an answered relative shares just the surname that was given" {
  start = "Mei Tanaka said she works with her husband, Ken."
  text = "{start} Mei Tanaka left. Tanaka drove."
  expect answered("relative: Ken = Ito", text) == "{start} Tanaka left. Tanaka drove."
  expect answered("relative: Ken = Tanaka", text) == "{start} [?]Mei Tanaka left. [?]Tanaka drove."
  expect questions("relative: Ken = Tanaka", text).all(question => question.contains("Ken Tanaka"))
}

test "another relative still counts" {
  start = "Mei Tanaka said she works with her husband Ken and her sister Jo."
  expect answered("relative: Ken = Ito", "{start} Mei Tanaka left.")
    == "{start} [?]Mei Tanaka left."
  expect questions("relative: Ken = Ito", "{start} Mei Tanaka left.")[0].contains("Jo")
}

// KEN is the relative, and nothing here is changed.
const relative_sentences: [Str] = [
  "She met her son KEN.",
  "“I met her sons, KEN and Al Vo.”",
  "She met her son KEN and her son Bo.",
  "She met her son, KEN, who won.",
  "“My son KEN’s here,” she said.",
  "A prize for her son\nKEN",
  "Cousin KEN said hi. Cousin KEN left.",
]

test "an answered relative has the effect on later names that their full name has in speech" {
  surname = each("Ito", "Tanaka", "de la Cruz", "Garcia Lopez", "Vo")
  start = "Mei Tanaka said hi."
  for sentence in relative_sentences {
    // An answer adds nothing to the copy, so a given name that's plainly a person's is queried.
    shown = sentence.replace("KEN, who", "[?]KEN, who").replace("KEN", "Lee")
    for later in [
      "Mei Tanaka",
      "Al Vo",
      "Cy Ito",
      "Cy Garcia",
      "Cy Cruz",
      "Cy Lee",
      "Lee {surname}",
    ] {
      rest = "|It rained.|Mr. {surname} came. {later} said hi. {later} left. We saw {surname}."
      typed = sentence.replace("KEN", "Lee")
      spoken = "> {sentence.replace("Cousin", "My cousin").replace("KEN", "Lee {surname}")}"
      expected = styled(starter_sheet, "{start}|{spoken}{rest}").split('|').list()[3]
      expect answered("relative: Lee = {surname}", "{start}|{typed}{rest}")
        == "{start}|{shown}|It rained.|{expected}"
    }
  }
}

test "an answered relative is known to be a person by the words around their given name" {
  end = "We saw Ken Ito. We met Ken Ito."
  expect answered("relative: Ken = Ito", "“My son Ken said so.” {end}").ends_with("We met Ito.")
  expect answered("relative: Ken = Ito", "“I saw my son Ken.” {end}")
    .ends_with("We met [?]Ken Ito.")
}

test "an answer does nothing where its name isn't a relative" {
  start = each(
    "We met Ken.",
    "We met her uncle Ken.",
    "We met her son Ken Vo.",
    "Al Ken met his son, Ken.",
  )
  expect answered("relative: Ken = Ito", "{start} Cy Ito said hi. Cy Ito left.")
    == "{start} Cy Ito said hi. Ito left."
}

test "an answered relative shares their surname even if that full name is listed as no person's" {
  text = "Bo Taylor said he met his sister Ann."
  expect styled(
    "{starter_sheet}not a person: Ann Taylor",
    "{text} Bo Taylor left.",
    "relative: Ann = Taylor",
  ) == "{text} [?]Bo Taylor left."
}

test "a word that may be the rest of an answered relative's name is still shared" {
  expect answered("relative: Ken = Ito", "Li He said she saw her son Ken\nHe there. Li He left.")
    .ends_with("[?]Li He left.")
}

test "an answered relative's given name is still queried as a first mention" {
  expect answered("relative: Ken = Ito", "Then her son Ken said hi.")
    == "Then her son [?]Ken said hi."
}

test "stet withdraws the query on an answered relative, who still shares their surname" {
  answers = "relative: Ken = Ito\nstet: Ken"
  text = "Then her son Ken said hi. Cy Ito said so. Cy Ito left."
  corrected = correct_all([text], answers)[0]
  expect corrected.text == text and queries_in(corrected) == ["names: Cy Ito"]
  expect answered(answers, text).ends_with("[?]Cy Ito left.")
  expect unused(answers, text) == ""
}
