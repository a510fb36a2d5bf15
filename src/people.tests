import random
import ./draws { pick }
import ./english
import ./helpers { correct_all, introduced, name_rules, shortened, starter_sheet, styled }

test "a surname isn't respelled, even at the start of a sentence" {
  expect introduced("Grey days. Jo Grey said hi.") == "[?]Grey days. Jo [?]Grey said hi."
  expect introduced("Jo Grey said hi.|Grey left.") == "Jo [?]Grey said hi.|[?]Grey left."
  expect introduced("Jo Grey won.|Grey left.") == "Jo [?]Grey won.|[?]Grey left."
}

test "anyone who may share a surname stops it from being used" {
  other = each(
    "Bo Ray came.",
    "BO RAY WINS",
    "Bo Ráy came.",
    "Bo\nRay came.",
    `"Bo Ray came."`,
    "Bo de la Ray came.",
    "Bo Ray Cruz came.",
    "Ann T. Ray came.",
    "Ann Ray Jr. came.",
    "Mrs. Ann Ray came.",
    "Mr. Ray came.",
    "An Ray came.",
    `Robert "Bo" Ray came.`,
    "Bo and Ann Ray came.",
    "Bo and Dr. Ann Ray came.",
    "Mr. and Dr. Ray came.",
  )
  expect shortened("Dr. Ann Ray said hi.|{other}|Ann Ray left.").ends_with("|[?]Ann Ray left.")
}

test "a stranger whose name is broken up or run together stops a surname from being used" {
  (ours, other) = each(
    ("Cruz", "Bo dela Cruz came."),
    ("Ray", `Bo "the Kid" Ray came.`),
    ("Ray", `"I saw [Bo] Ray."`),
    ("Ray", "Mary Jo and Ann Ray came."),
    ("Ray", "We met Ann Ray, III."),
    ("Sen", "We met Bo Sen."),
  )
  expect shortened("Ann {ours} said hi.|{other}|Ann {ours} left.").ends_with("|[?]Ann {ours} left.")
}

test "the sheet settles who is a person, and what their surname is" {
  rules = "later mention: surname\nperson: Xi Jinping = Xi\nnot a person: Goldman Sachs"
  expect styled(rules, "Xi Jinping came. Xi Jinping left. Bo Xi came. Xi Jinping left.")
    == "Xi Jinping came. Xi left. Bo Xi came. [?]Xi Jinping left."
  expect styled(rules, "Goldman Sachs said no. Goldman Sachs said yes.")
    == "Goldman Sachs said no. Goldman Sachs said yes."
}

test "the sheet's word on a name holds even if it starts with a title, or with its surname" {
  rules = """
    later mention: surname
    title: Dr. = Dr
    title: Rep. = Representative
    person: Xi Jinping = Xi
    not a person: Dr Pepper, Dean Witter Reynolds
    """
  text = "We drank Dr Pepper. Dean Witter Reynolds said no. Dean Witter Reynolds said yes."
  expect styled(rules, text) == text
  expect styled(rules, "Xi Jinping came. Xi Mingze came. Xi Jinping left.")
    == "Xi Jinping came. Xi Mingze came. [?]Xi Jinping left."
  expect styled(rules, "The Representative Assembly met.") == "The [?]Representative Assembly met."
}

const listed_names: [Str] = [
  "Red Rock",
  "Dean Rock",
  "Professor Rock",
  "Dr. Red Rock",
  "Supt. Red de la Rock",
  "Judge Dean Rock",
  "Red Dean Rock",
]

test "what the sheet says isn't a person is never changed, and shares nobody's surname" {
  name = each(listed_names)
  rules = name_rules + "later mention: surname\nnot a person: {name}"
  text = "{name} said no. We saw {name} there. Ann Rock said so."
  expect styled(rules, "{text} Ann Rock left.") == "{text} Rock left."
}

test "a person on the sheet gets the surname that it gives, until anyone else may share it" {
  name = each(listed_names)
  words = name.words().list()
  is_first = each(false, true) and words[0] == "Red"
  surname = if is_first { words[0] } else { words[words.size - 1] }
  stranger = if is_first { "{surname} Mingze" } else { "Bo {surname}" }
  rules = name_rules + "later mention: surname\nperson: {name} = {surname}"
  expect styled(
    rules,
    "We saw {name} go. We saw {name} go. We saw {stranger} go. So did {name} go.",
  ).replace("[?]", "")
    == "We saw {name} go. We saw {surname} go. We saw {stranger} go. So did {name} go."
}

test "a person on the sheet is treated like any other, whatever their surname" {
  style = each("surname", "title and surname")
  rules = "{name_rules}first mention: full name\nlater mention: {style}\nperson: Ann LAST = LAST"
  text = each(
    "Professor Ann LAST came. Professor LAST left. We saw professor Ann LAST. Ann LAST sat.",
    "Professor LAST came. Ann LAST left. Ann LAST sat.",
    "Ann LAST came.|We saw Professor LAST.",
  )
  for word in english.institution_words {
    // The period of Inc. may end a sentence, and Officer is a title.
    if word.ends_with(".") or english.titles.has(word) { continue }
    expect styled(rules.replace("LAST", word), text.replace("LAST", word))
      == styled(rules.replace("LAST", "Ray"), text.replace("LAST", "Ray")).replace("Ray", word)
  }
}

test "the sheet's word on one person doesn't settle another name" {
  rules = "{name_rules}person: Ann Church = Church"
  name = each("Bo Church", "Ann Church Library", "Assembly")
  expect styled(rules, "Professor {name} came.") == "[?]Professor {name} came."
}

test "a surname that's also a title is still seen to be shared" {
  other = each("Bo Dean came.", "Bo Dean Jr. came.", "Bo Dean\nAl Kim")
  expect shortened("Ann Dean said hi.|{other}|Ann Dean left.").ends_with("|[?]Ann Dean left.")
}

test "a description after a name shows that it's a person's" {
  description = each("a junior", "a chemistry major", "who sings")
  expect shortened("Al Vo, {description}, won. Al Vo left.").ends_with("won. Vo left.")
  expect shortened("Al Vo, a major employer, won. Al Vo left.").ends_with("[?]Al Vo left.")
}

test "an ending on someone's own name, or a hyphenated surname, doesn't stop the shortening" {
  other = each("The Ann Ray-led team won.", `"Ann Ray'll win."`, "ANN RAY'S", "Bo Ray-Cruz came.")
  expect shortened("Ann Ray said hi.|{other}|Ann Ray left.").ends_with("|Ray left.")
}

test "someone's own name, or a capital that's only near their surname, isn't a stranger" {
  other = each(
    `"I saw [Ann] Ray."`,
    `Ann "the Hawk" Ray won.`,
    "The pro-Ann Ray camp won.",
    `"I saw Bo," Ray said.`,
    `We told Bo "go," Ray said.`,
    "We saw Bo. Ray left.",
    "On Monday Ray left.",
    "Then *Ray* left.",
    "We saw Bo Kim and Ann Ray.",
    "We saw then-President Ann Ray.",
  )
  expect shortened("Ann Ray said hi.|{other}|Ann Ray left.").ends_with("|Ray left.")
}

// The spellings on each line count as one surname.
const families: [[Str; 3]] = [
  ["Ray", "Ray", "Ráy"],
  ["Lopez", "López", "Lo\u{301}pez"],
  ["Cruz", "de la Cruz", "De La Cruz"],
  ["O'Neil", "O’Neil", "O'neil"],
  ["Dyke", "Van Dyke", "van Dyke"],
  ["Hassan", "al-Hassan", "al Hassan"],
  ["Angelo", "d'Angelo", "D’Angelo"],
  ["Sørensen", "Sorensen", "Sørensen"],
  ["Dean", "Dean", "Dean"],
  ["He", "He", "Hé"],
  ["Reyes", "dela Reyes", "delos Reyes"],
  ["Boom", "ten Boom", "Ten Boom"],
  ["DeVos", "deVos", "Devos"],
  ["Vo-Li", "Vo\u{2010}Li", "Vo\u{2011}Li"],
  ["Sen", "Sen", "Sén"],
]

const given_names: [Str] = ["Bo", "José", "Mary-Jo", "J.K.", "An"]

// Each brings in someone who has the surname LAST, and isn't Ann.
const strangers: [Str] = [
  "FIRST LAST came.",
  "We saw FIRST T. LAST leave.",
  "We saw FIRST Lee LAST leave.",
  "We saw FIRST LAST Park leave.",
  "We saw FIRST LAST, Jr., leave.",
  "We saw FIRST \"Big Red\" LAST leave.",
  "We saw FIRST\nLAST leave.",
  "We saw FIRST LAST's cat.",
  "We saw the FIRST LAST-led team.",
  "\"I bet FIRST LAST'll win.\"",
  "> We saw FIRST LAST leave.",
  "We saw *FIRST LAST* (yes).",
  "We saw FIRST LAST, '27, leave.",
  "We saw FIRST LAST ('27) leave.",
  "We saw FIRST LAST '27 leave.",
  "We saw FIRST and Ann LAST leave.",
  "We saw FIRST, '27, and Ann LAST leave.",
  "We saw FIRST '27 and Ann LAST leave.",
  "We saw FIRST or Ann LAST leave.",
  "We saw FIRST's and Ann LAST's cats.",
  "We saw FIRST T. and Ann LAST leave.",
  "We saw FIRST Beth and Ann LAST leave.",
  "We saw Ann LAST, III, leave.",
  "We saw FIRST LAST.",
  "We saw FIRST LAST. Cy Kim left.",
  "We saw FIRST LAST.Then we left.",
  "We saw FIRST LAST1 leave.",
  "We saw the FIRST LAST-co-led team.",
  "We saw the FIRST LAST-Cy Kim ticket.",
  "We saw the anti-FIRST LAST camp.",
  "We saw Mr. LAST leave.",
  "By FIRST LAST",
  "FIRST LAST Wins Again",
  "Fans Cheer FIRST LAST's Big Day",
]

// What may come between a given name and a surname, and after the surname.
const interruptions: [(Str, Str)] = [
  (" \"the Kid\" ", ""),
  (" “Big Bad Wolf” ", ""),
  (" 'the Kid' ", ""),
  (" (née Park) ", ""),
  (" [", "]"),
  ("] ", ""),
  (" *", "*"),
  ("** **", "**"),
  (" _", "_"),
  (" \u{200b}", ""),
  ("\u{200e} ", ""),
]

test "a stranger stops a name from being shortened, exactly when they share its surname" {
  interrupted = interruptions.map(((between, after)) => "We saw FIRST{between}LAST{after} leave.")
  stranger = each(strangers.map(text => Text(text)) + interrupted)
  (given, is_shouted) = (each(given_names), each(false, true))
  for index, family in families {
    for ours in family {
      short = ours.replace("'", "’")
      for theirs in family[..] + [families[(index + 1) % families.size][0]] {
        var other = stranger.replace("FIRST", given).replace("LAST", theirs)
        if is_shouted { other = unicode.upper(other) }

        last = shortened("Dr. Ann {ours} said hi.|{other}|Then Ann {ours} left.").cut_last('|').1
        expected = if family.has(theirs) { "[?]Ann {short}" } else { short }
        expect "{other} {last else ""}" == "{other} Then {expected} left."
      }
    }
  }
}

// `family` is an index in `families`, and so is `middle_family` for a middle name that's a surname.
data Figure { name: Text, surname: Text, family: Size, middle_family: Size?, can_be_short: Bool }

// They're drawn from three families, so that they often share one.
fn draw_figure(edit rng: random.Rng, first_family: Size) -> Figure {
  family = (first_family + rng.below(3)) % families.size
  (drawn, surname) = (pick(edit rng, given_names), families[family][rng.below(3)])

  // "J.K. He" reads just as "D.C. He" does, so it's never shortened. The test above covers it.
  given = if drawn == "J.K." and surname == "He" { "Li" } else { drawn }
  plain = Figure {
    name: "{given} {surname}",
    surname,
    family,
    middle_family: none,
    can_be_short: true,
  }

  match rng.below(6) {
    0 => Figure { ..plain, name: "{given} T. {surname}" }
    1 => Figure { ..plain, name: "{given} Lopez {surname}", middle_family: 1, can_be_short: false }
    2 => Figure { ..plain, name: "{given} {surname} Jr.", can_be_short: false }
    else => plain
  }
}

// NAME stands for the name. A setting may show that it's a person's, and may be the writer's prose.
table Setting | text: Str                             | is_evidence: Bool | is_prose: Bool {
  speaker     | "Then NAME said no. "                 | true              | true
  classmate   | "Then NAME, ’27, said no. "           | true              | true
  described   | "We like NAME (’29), a junior, too. " | true              | true
  passing     | "We saw NAME leave. "                 | false             | true
  owner       | "We fed NAME’s cat. "                 | false             | true
  quoted      | "“We saw NAME leave.” "               | false             | false
  quoted_on   | "“We left.|“Then NAME said no.” "     | true              | false
  headline    | "|A prize for NAME today|"            | false             | false
  byline      | "|By NAME, ’27|"                      | false             | false
}

test "across an article, a later mention is shortened or else queried, as a plain model says" (
  seed: u64,
) {
  var rng = random.new(seed), typed = "", expected = ""
  first_family = rng.below(families.size)
  cast = List.filled_by(4, _ => draw_figure(edit rng, first_family))

  var bearers = Set<(Size, Text)>(), known = Set<Text>(), mentions = Map<Text, Int>()
  for _ in 0..=rng.below(12) {
    (figure, setting) = (pick(edit rng, cast), pick(edit rng, Setting.all))
    name = figure.name.replace("'", "’")
    who = unicode.lower(name)
    bearers.add((figure.family, who))
    if figure.middle_family is some(family) { bearers.add((family, who)) }
    if setting.is_evidence { known.add(who) }
    if setting.is_prose { mentions.increment(who) }

    count = if setting.is_prose { mentions.get(who) else 0 } else { 0 }
    is_shared = bearers.any(((family, other)) => family == figure.family and other != who)
    written: Text = if count <= 1 {
      name
    } else if not known.has(who) {
      if count == 2 and figure.middle_family is none { "[?]{name}" } else { name }
    } else if is_shared or not figure.can_be_short {
      "[?]{name}"
    } else {
      figure.surname.replace("'", "’")
    }

    typed.add(setting.text.replace("NAME", figure.name))
    expected.add(setting.text.replace("NAME", written))
  }

  expect shortened(typed) == expected
}

test "a namesake is left whole, and shares the surname" {
  text = "Ann Ray said hi. The list has another Ann Ray, a junior."
  expect styled(starter_sheet, "{text} Ann Ray left.") == "{text} [?]Ann Ray left."
  expect correct_all(["{text} Ann Ray left."])[0].queries[0].question.contains("another Ann Ray")
}

// Each is evidence of a person, after their name.
const namesake_evidence: [Str] = [
  " said no.",
  ", ’27, said no.",
  ", 19, won.",
  ", who sings, won.",
  ", a junior, won.",
  " (’29), a chemistry major, won.",
]

test "a namesake is left whole and stops the surname, however the name first came up" {
  name = each("Ann Ray", "Dr. Ann Ray", "Ana de la Ray")
  first = each(Setting.all).text.replace("NAME", name)
  (lead, close) = each(("Another ", ""), ("We met another\n", ""), ("“Then another ", "”"))
  for words in namesake_evidence {
    namesake = "{lead}{name}{words}{close}"
    article = shortened("{first}|{namesake}|{namesake}|{name} said hi.|{name} left. Ray left.")
    expect article.starts_with("{first}|{namesake}|{namesake}|")
    expect article.ends_with("{name} said hi.|[?]{name} left. [?]Ray left.")
  }
}

test "“another” makes no namesake without evidence after the name, or of a new name" {
  title = each("", "Dr. ")
  expect shortened("{title}Ann Ray said hi. We saw another {title}Ann Ray goal. Ann Ray left.")
    .ends_with(if title.is_empty() { "another Ray goal. Ray left." } else { "goal. Ray left." })
  expect shortened("We met another {title}Ann Ray, a junior. Ann Ray left.")
    == "We met another {title}Ann Ray, a junior. Ray left."
}

test "a namesake's title is their own" {
  text = "Ann Ray said hi. We met another Dr. Ann Ray, a junior. Dr. Ray left."
  expect shortened(text) == text
}

test "a surname that has come up in any way is never respelled" {
  first = each(
    Setting.all.map(setting => setting.text.replace("NAME", "FIRST LAST"))
      + strangers.map(text => Text(text))
  )
  later =
    each("Grey left.", "Grey's cat left.", "We saw Grey.", "Why? Grey left.", "Grey, 19, left.")
  article = "{first.replace("FIRST", "Jo").replace("LAST", "Grey")}|{later}"
  expect not introduced(article).contains("Gray")
}

test "a repeated name whose surname is also another kind of word is queried once" {
  surname = each("Church Bank Press Council Daily Monday Friday Sunday".words().list())
  for given in ["Ann", "Ann T.", "Coach Ann"] {
    name = "{given} {surname}"
    for setting in Setting.all {
      (first, second) = (setting.text.replace("NAME", name), "We fed {name}’s cat. ")
      queried = "We fed [?]{name}’s cat. "
      expect shortened("{first}{second}{second}")
        == if setting.is_prose { "{first}{queried}{second}" } else { "{first}{second}{queried}" }
    }
  }
}
