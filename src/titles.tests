// Tests of how a title is styled, and of when it can't be dropped from a name.
import ./helpers { introduced, starter_sheet, styled }

// Expects the text to come back as it is, with a query at each [?].
fn expect_only_queries(text: Str, rules: Str = starter_sheet) {
  expect styled(rules, text.replace("[?]", "")) == text
}

test "a title takes its preferred form before a name, outside speech" {
  expect introduced(`Ask professor Ann Ray, a professor. "Professor Ray is in," he said.`)
    == "Ask Prof. Ann Ray, a professor. “Professor Ray is in,” he said."
}

test "a mention whose title is queried stays as typed, until the sheet says that it's a person" {
  text = "Professor Ann Church said hi. Professor Church left."
  expect styled(starter_sheet, text) == "[?]Professor Ann Church said hi. [?]Professor Church left."
  expect styled("{starter_sheet}person: Ann Church = Church", text)
    == "Prof. Ann Church said hi. Church left."
}

test "a title that ends a line isn't deleted" {
  text = each(
    "These are the new officers.\nBo Kim, [?]Treasurer\nAnn Ray, Secretary",
    "Running for [?]President\nAnn Ray began in May.",
  )
  expect_only_queries("Ann Ray said so.|{text}")
}

// Tries each rule that shortens Ann Ray's name.
fn each_shortening_sheet() -> Text {
  rule = each("later mention: surname", "later mention: title and surname")
  "title: Gov. = Governor\ntitle: Vice President\n{rule}\n{each("", "surname only: Ann Ray = Ray")}"
}

test "no rule for names changes a line on account of the name on the next" {
  rules = each_shortening_sheet()
  for title in ["Treasurer", "Dr.", "Governor", "Vice President"] {
    for line_end in ["\n", "\r\n", " \n\t"] {
      for name in ["Ann Ray", "Ray"] {
        list = "Bo Kim, {title}{line_end}{name} spoke."
        later = styled(rules, "{title} Ann Ray said so.|{list}").cut('|').1 else panic("it has two")
        expect later.replace("[?]", "") == list
        if name == "Ann Ray" { expect later.contains("[?]{title}") }
      }
    }
  }
}

test "a title that ends a line isn't given to a later mention, until the copy confirms it" {
  rules = "later mention: title and surname"
  start = "Bo Kim, Treasurer\nAnn Ray spoke."
  expect_only_queries("{start} [?]Ann Ray left.", rules)
  expect styled(rules, "{start} Treasurer Ann Ray sat. Ann Ray left.")
    == "{start} Treasurer Ray sat. Treasurer Ray left."
  expect styled(rules, "Treasurer Ann Ray sat. {start} Ann Ray left.")
    .ends_with(" Treasurer Ray left.")
  expect styled(starter_sheet, "{start} Ann Ray left.") == "{start} Ray left."
}

test "a line break anywhere else doesn't stop a name from being shortened" {
  name = each("with\nCoach Ann Ray", "with Coach Ann\nRay")
  expect styled(starter_sheet, "Ann Ray said so. We spoke {name}.").replace("\n", " ")
    == "Ann Ray said so. We spoke with Ray."
}

test "half of a title isn't left on a surname" {
  text = each(
    "Asst. [?]Prof. Ann Ray left.",
    "We met Calif. [?]Gov. Ann Ray today.",
    "Secretary/[?]Treasurer Ann Ray left.",
    "We met Class of 2027 [?]President Ann Ray.",
    "We met women’s [?]Coach Ann Ray.",
    "We met past [?]President Ann Ray.",
  )
  expect_only_queries("Ann Ray said so. {text}")
}

// Each may be the first half of the title that follows it.
const first_halves: [Str] = [
  "former ", "Asst. ", "asst. ", "ASSOC. ", "Asst.\n", "Ret. ", "Maj. ", "Lt. ", "Atty. ",
  "Calif. ", "Ill. ", "Mass. ", "N.Y. ", "W.Va. ", "U.S. ", "Secretary/", "player / ", "Secretary–",
  "Secretary and ", "Secretary & ", "2027 ", "2026-27 ", "44th ", "Class of ’27 ", "our first ",
  "the next ", "the then ", "women’s ", "girls’ ", "Texas’ ", "the U.S.’s ", "today’s ", "1999’s ",
  "“Hamlet” ", "past ", "Past ", "immediate past ", "women’s **", "*former* ",
]

// After each of these, a title stands by itself.
const lead_ins: [Str] = [
  "",
  "We spoke with ",
  "Then ",
  "At first ",
  "In 2027, ",
  "It was 2027. ",
  "He fell ill. ",
  "That’s in the past. ",
  "It was the women’s. ",
  "It’s ",
  "“Go,” ",
  "“Go.” ",
  "‘Go,’ said ",
  "(",
  "It rained — ",
  "We and ",
  "We told her that ",
  "We spoke with **",
  "The list\n* ",
]

test "a title is dropped exactly when the words before it aren't part of it" {
  rules = starter_sheet + each("", "surname only: Ann Ray = Ray")
  title = each("Coach", "Prof.", "Vice President")
  start = "{title} Ann Ray said so.|"
  for name in ["{title} Ann Ray", "{title} Ray"] {
    for half in first_halves {
      // "Secretary and Coach Ray" reads as a couple, whose shared surname keeps the title already.
      is_couple = name == "{title} Ray" and half is "Secretary and " | "Secretary & "
      query = if is_couple { "" } else { "[?]" }
      expect styled(rules, "{start}We met {half}{name}.").ends_with("|We met {half}{query}{name}.")
    }

    for lead in lead_ins {
      expect styled(rules, "{start}{lead}{name} left.").ends_with("|{lead}Ray left.")
    }
  }
}
