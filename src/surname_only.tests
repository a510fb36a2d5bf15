// Tests of the `surname only` rule.
import ./helpers { starter_sheet, styled }

const famous = """
  surname only: William Shakespeare = Shakespeare
  surname only: Albert Einstein = Einstein
  surname only: Ludwig van Beethoven = Beethoven
  surname only: Mao Zedong = Mao
  """

fn with_famous(text: Str, answers: Str = "") -> Text {
  styled(starter_sheet + famous, text, answers)
}

// Tries each way to set the rules for mentions, or to leave them out.
fn each_famous_sheet() -> Text {
  first = each("", "first mention: full name", "first mention: title and full name")
  later = each("", "later mention: surname", "later mention: title and surname")
  "{first}\n{later}\n{famous}"
}

// ## The full name

test "the full name becomes the surname from the first mention on" {
  expect with_famous(
    "The club read 3 plays by William Shakespeare. William Shakespeare's sonnets come next."
  ) == "The club read three plays by Shakespeare. Shakespeare’s sonnets come next."
  expect with_famous(
    "Professor Albert Einstein admired Ludwig van Beethoven. Mao Zedong wrote poems. "
      + "Ann Ray said so. Ann Ray left."
  ) == "Einstein admired Beethoven. Mao wrote poems. Ann Ray said so. Ray left."
  expect styled(each_famous_sheet(), "Albert Einstein said so. Albert\nEinstein left.")
    == "Einstein said so. Einstein left."
}

test "a title is kept only under “title and surname”" {
  rules = """
    title: Prof. = Professor
    first mention: title and full name
    later mention: title and surname
    surname only: Albert Einstein = Einstein
    """
  expect styled(rules, "Professor Ann Ray said that Albert Einstein was right. Ann Ray left.")
    == "Prof. Ann Ray said that Einstein was right. Prof. Ray left."
  expect styled(rules, "We quoted Professor Albert Einstein.") == "We quoted Prof. Einstein."
  expect styled(rules, "Professor Albert Einstein came. Albert Einstein left.")
    == "Prof. Einstein came. Prof. Einstein left."
  expect styled(famous, "We wrote to Professor Albert Einstein.") == "We wrote to Einstein."
}

test "headlines, bylines and speech keep the full name" {
  first = each(
    "William Shakespeare returns to campus",
    "By William Shakespeare",
    "“William Shakespeare is back.”",
  )
  expect with_famous("{first}|The club will stage William Shakespeare in May.")
    == "{first}|The club will stage Shakespeare in May."
}

test "a longer name is left as it is" {
  text = each("We met at the William Shakespeare Theater.", "We saw Hans Albert Einstein go.")
  expect with_famous(text) == text

  name = each("Albert Einstein College of Medicine", "Albert Einstein’s Bagels")
  expect with_famous("We saw {name}. Albert Einstein left.", "not a person: {name}")
    == "We saw {name}. Einstein left."
  expect with_famous("Albert Einstein left.", "not a person: Albert") == "Einstein left."
}

test "a listed name after a sentence's first word is queried, whether or not it has come up" {
  rules = each_famous_sheet()
  for name in [
    "Physicist Albert Einstein",
    "Playwright William Shakespeare",
    "Chairman Mao Zedong",
  ] {
    expect styled(rules, "{name} said so. {name} left.") == "[?]{name} said so. [?]{name} left."
    for text in ["{name} wins", "“{name} said so.”", "We saw {name} go.", "{name} Hall is shut."] {
      expect styled(rules, text) == text
    }

    expect styled(rules, "{name} is shut.", "not a person: {name}") == "{name} is shut."
  }
}

test "a person rule settles that a sentence's first word is part of the name" {
  text = "Hans Albert Einstein said so."
  expect with_famous(text, "person: Hans Albert Einstein = Einstein") == text
}

test "a name whose surname may be shared is left whole with a query, under any sheet" {
  start = each(
    "We saw Bob Einstein. ",
    "We saw Elsa and ",
    "“Mrs. Einstein came.” ",
    "By Bob Einstein|",
    "We saw her son Hans with ",
    "“Albert Einstein met another Albert Einstein, a junior.” ",
  )
  expect styled(each_famous_sheet(), "{start}Albert Einstein too.")
    == "{start}[?]Albert Einstein too."
}

test "a namesake is left whole" {
  expect with_famous("Albert Einstein met another Albert Einstein, a junior. Albert Einstein left.")
    == "Einstein met another Albert Einstein, a junior. [?]Albert Einstein left."
}

test "a short form that wouldn't read well, or may name a husband for his wife, is queried" {
  text = each("We won the [?]Albert Einstein prize.", "We met [?]Mrs. Albert Einstein.")
  expect styled(each_famous_sheet(), text.replace("[?]", "")) == text
}

test "a title isn't dropped after a word that may describe it, as on anyone's later mention" {
  start = each("We met former", "We met famed", "We quoted")
  expect with_famous("{start} Dean Albert Einstein.") == "{start} [?]Dean Albert Einstein."
  expect with_famous("Dean Al Vo came. {start} Dean Al Vo.").ends_with("{start} [?]Dean Al Vo.")
}

test "stet keeps the full name" {
  expect with_famous("We read Albert Einstein. Albert Einstein left.", "stet: read Albert")
    == "We read Albert Einstein. Einstein left."
}

// ## The surname alone

test "the surname is enough for a first mention, with or without a title" {
  expect with_famous("Professor Einstein said so.") == "Prof. Einstein said so."

  rules = each_famous_sheet()
  for earlier in [
    "",
    "Albert Einstein wins|",
    "Dr. Albert Einstein wins|",
    "“Dr. Einstein won.” ",
    "Einstein wins|",
  ] {
    for first in ["Einstein said so.", "Then Einstein said so.", "Dr. Einstein said so."] {
      expect styled(rules, earlier + first) == earlier + first
    }
  }
}

test "after the surname, the next mention is a later one" {
  expect with_famous("Dr. Einstein said so. Dr. Einstein left. Albert Einstein sat.")
    == "Dr. Einstein said so. Einstein left. [?]Albert Einstein sat."
  expect with_famous("Dr. Mao wins|Dr. Mao said so. Dr. Mao left. Mao Zedong sat.")
    == "Dr. Mao wins|Dr. Mao said so. Mao left. [?]Mao Zedong sat."
  expect styled("later mention: title and surname\n{famous}", "Dr. Mao came. Mao left.")
    == "Dr. Mao came. [?]Mao left."
}

test "someone who has come up by their surname shares it" {
  start =
    each("Einstein was right.", "Dr. Einstein was right.", "“Einstein was right.”", "Einstein wins")
  expect with_famous("{start}|Bob Einstein said so. Bob Einstein left. Einstein sat.")
    == "{start}|Bob Einstein said so. [?]Bob Einstein left. [?]Einstein sat."
}

test "a listed person who hasn't come up shares nobody's surname" {
  start =
    each("Bob Einstein said so. Einstein sat.", "Bob “the Kid” Einstein sat. Bob Einstein said so.")
  expect with_famous("{start} Bob Einstein left.") == "{start} Einstein left."
}

test "a titled surname that may be someone else's is queried" {
  start = each("Bob Einstein said so.", "Einstein said so.", "Dean Einstein wins")
  expect with_famous("{start}|Dr. Einstein left.") == "{start}|[?]Dr. Einstein left."
}

test "a teacher isn't taken for Shakespeare" {
  rules = each_famous_sheet()
  expect styled(rules, "Ms. Shakespeare said her class will read William Shakespeare.")
    == "Ms. Shakespeare said her class will read [?]William Shakespeare."
  expect with_famous("Professor Shakespeare said so.") == "Prof. Shakespeare said so."
}

test "a full name stays whole after a titled surname, wherever that is and whatever came first" {
  rules = each_famous_sheet() + "\nsurname only: Dick Van Dyke = Van Dyke"
  (name, surname) =
    each(("Albert Einstein", "Einstein"), ("Mao Zedong", "Mao"), ("Dick Van Dyke", "Van Dyke"))
  for start in ["", "NAME wins|", "LAST wins|", "“NAME won.” "] {
    for place in Place.all {
      for title in ["Ms.", "Dr.", "Coach", "Mrs."] {
        earlier = start.replace("NAME", name).replace("LAST", surname)
          + place.text.replace("NAME", "{title} {surname}")
        for later in [Text(name), "{title} {name}"] {
          expect styled(rules, "{earlier}{later} left. {later} sat.")
            == "{earlier}[?]{later} left. [?]{later} sat."
        }
      }
    }
  }
}

test "a titled surname is the listed person once the full name has had that title" {
  expect with_famous("Dr. Albert Einstein wins|Dr. Einstein said so. Albert Einstein sat.")
    == "Dr. Albert Einstein wins|Dr. Einstein said so. Einstein sat."

  // A title isn't matched to a surname that comes first, so that one is still queried.
  expect with_famous("Dr. Mao Zedong wins|Dr. Mao said so. Mao Zedong sat.")
    == "Dr. Mao Zedong wins|Dr. Mao said so. [?]Mao Zedong sat."
}

test "a Mrs. needs no full name, but isn't taken for the listed person" {
  expect with_famous("Mrs. Einstein said so. Mrs. Einstein sat. Albert Einstein left.")
    == "Mrs. Einstein said so. Mrs. Einstein sat. [?]Albert Einstein left."
}

test "a relative with a famous surname for a given name is still a relative" {
  start = "We saw her son Mao.|It rained.|Ann Ray said she saw her son Mao."
  expect with_famous("{start} Ann Ray left.") == "{start} [?]Ann Ray left."
  expect with_famous("Mao won. It pleased his mother, Mao said. Mao Zedong left.")
    .ends_with("said. Mao left.")
}

test "a relative who has come up or been answered isn't taken for the listed person" {
  text = "Mao cooks.|It rained.|Ann Ray said she saw her son Mao. Ann Ray left."
  expect with_famous("We saw her son Mao. {text}").ends_with("[?]Ann Ray left.")
  expect with_famous(text, "relative: Mao = Ray").ends_with("[?]Ann Ray left.")
}

test "a listed surname may be a given name in a couple, but not beside another listed person" {
  expect with_famous("Mao and Ann Ray said so. Ann Ray left.").ends_with("[?]Ann Ray left.")
  expect with_famous("We like Mao and Albert Einstein.") == "We like Mao and Einstein."
}

test "a surname that two listed people have isn't taken for either" {
  rules = "{starter_sheet}surname only: Marie Curie = Curie\nsurname only: Pierre Curie = Curie"
  name = each("Marie Curie", "Pierre Curie")
  expect styled(rules, "Then Curie said so. {name} left.") == "Then Curie said so. [?]{name} left."
  expect styled(rules, "{name} said so. Curie sat. {name} left.")
    == "Curie said so. Curie sat. Curie left."
  expect styled(rules, "Marie Curie met Pierre Curie.") == "Curie met [?]Pierre Curie."
}

test "a surname of any shape is enough, at the start of a sentence or inside one" {
  surname =
    each("van Gogh", "Van Dyke", "de la Cruz", "García Márquez", "O’Neill", "al-Hassan", "Church")
  rules = "{starter_sheet}surname only: Bo {surname} = {surname}"
  first = each(
    "{tokens.capitalized(surname)} said so.",
    "Then {surname} said so.",
    "Dr. {surname} said so.",
  )
  start = "{first} {tokens.capitalized(surname)} said no. Then {surname} said yes."
  last: Text = if first.starts_with("Dr.") { "[?]Bo {surname}" } else { surname }
  expect styled(rules, "{start} We saw Bo {surname}.") == "{start} We saw {last}."
}

test "a full name that ends in a listed surname, or in part of one, is someone else's" {
  rules = "{starter_sheet}{famous}\nsurname only: Gabriel García Márquez = García Márquez"
  expect styled(rules, "Van Einstein said so. Albert Einstein left.")
    .ends_with("[?]Albert Einstein left.")
  expect styled(rules, "Bo Marquez said he read Garcia Marquez. Bo Marquez left.")
    .ends_with("[?]Bo Marquez left.")
}

// ## Across an article

// Only Albert Einstein and Mao Zedong are listed.
table Who | full_name: Str    | surname: Str | is_listed: Bool {
  albert  | "Albert Einstein" | "Einstein"   | true
  bob     | "Bob Einstein"    | "Einstein"   | false
  mao     | "Mao Zedong"      | "Mao"        | true
  amy     | "Amy Mao"         | "Mao"        | false
  ann     | "Ann Ray"         | "Ray"        | false
}

// Each shows that NAME is a person's.
table Place | text: Str {
  prose     | "Then NAME said no. "
  speech    | "“Then NAME said no.” "
  headline  | "|What NAME said today|"
}

data Appearance { who: Who, place: Place, is_in_full: Bool }

test "names are shortened or queried as a plain model says" (
  appearances: List<Appearance>,
  has_rules: Bool,
) {
  var typed = "", expected = "", seen = Set<Who>(), introduced = Set<Who>()
  for Appearance { who, place, is_in_full } in appearances {
    bearers = seen.count(other => other.surname == who.surname)
    listed = Who.all.first_where(other => other.is_listed and other.surname == who.surname)
    name = if is_in_full { who.full_name } else { who.surname }
    var written: Text = name
    if is_in_full {
      seen.add(who)
      is_shared = seen.any(other => other != who and other.surname == who.surname)
      if place is :prose and (who.is_listed or (has_rules and introduced.has(who))) {
        written = if is_shared { "[?]{name}" } else { who.surname }
      }

      if place is :prose { introduced.add(who) }
    } else if bearers == 0 and listed is some(person) {
      seen.add(person)
    } else if bearers != 1 and place is :prose and has_rules {
      written = "[?]{name}"
    }

    typed.add(place.text.replace("NAME", name))
    expected.add(place.text.replace("NAME", written))
  }

  expect (if has_rules { with_famous(typed) } else { styled(famous, typed) }) == expected
}
