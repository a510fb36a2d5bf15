import random
import ./article { Corrected }
import ./draws { pick }
import ./helpers { correct_all, in_house_style, queries_in, starter_sheet, styled }

fn numbered(text: Str) -> Text {
  styled("spell out below: 10\nfigures after: room, No.\nfigures before: percent, p.m.", text)
}

test "numbers below the threshold are words, and the rest are figures" {
  expect numbered("We saw 9 cats, nine rats, 10 dogs and ten hens.")
    == "We saw nine cats, nine rats, 10 dogs and 10 hens."
  expect numbered("In 2019, 3 came 2nd (4 fell) of twenty-one.")
    == "In 2019, three came second (four fell) of 21."
  expect numbered("Only 3 came, up five percent.") == "Only three came, up 5 percent."
}

test "the sheet sets the threshold, and without one nothing changes" {
  expect styled("spell out below: 100", "all 99 of 100") == "all ninety-nine of 100"
  expect styled("spell out below: 0", "all two, and no one") == "all 2, and no [?]one"
  expect styled("", "3 of twelve") == "3 of twelve"
}

test "a sentence doesn't start with a figure, unless it's a year" {
  expect numbered("12 came. 2020 was bad. Twelve left. 250 stayed. 5% slept.")
    == "Twelve came. 2020 was bad. Twelve left. [?]250 stayed. [?]5% slept."
  expect numbered("It ended at 5 p.m. 3 stayed.") == "It ended at 5 p.m. [?]3 stayed."
}

test "some numbers are always figures" {
  text = each(
    "It cost $5, or 5% of 3.5, at -2 by 7:30.",
    "A 3-2 win for the No. 1 team, in Room 4 at 5 p.m. on May 3.",
    "It rose 3 to 5 percent.",
    "Ann, 9, is a 9-year-old, agent 007.",
    "1. Eggs\n2) Milk, then (3) tea",
    "The Big Ten",
  )
  expect numbered(text) == text
}

test "a figure isn't spelled out after an abbreviation or a brand, or beside a currency" {
  expect numbered("We met on Jul. 4 in Rm. 12 there.") == "We met on Jul. [?]4 in Rm. 12 there."
  expect numbered("Her iPhone 6 cost 5 € at a rate of .5 then.")
    == "Her iPhone [?]6 cost 5 € at a rate of .5 then."
  expect numbered("She had 3 $5 bills.") == "She had three $5 bills."
}

test "a figure in a date, a price, a reference or a name is never rewritten" {
  months = "Jan. Feb. Mar. Apr. May Jun. Jul. Aug. Sep. Sept. Oct. Nov. Dec."
  labels = "Fig. fig. Ch. Sec. Art. Apt. Rm. Ste. Rte. Hwy. Bldg. Nos. Prop. Ep. ext. est. ca. pg."
  names = "Apollo iPhone iOS eBay macOS"
  signs = "$ £ € ¥ ¢ ₹ ₩ ₽ ₪ ₱"

  var phrases = "{months} {labels} {names} {signs}".words().map(word => Text("{word} N"))
  phrases.append("{names} {signs}".words().map(word => Text("N {word}")))
  for figure in ["1", "4", "9", "12", "31"] {
    for phrase in phrases {
      text = "We saw {phrase.replace("N ", "{figure} ").replace(" N", " {figure}")} there."
      expect numbered(text).replace("[?]", "") == text
    }
  }
}

test "a number that may be a score, a range or part of something larger is queried" {
  expect numbered("We won 3 to 2.") == "We won [?]3 to [?]2."
  expect numbered("Apollo 8 passed 5 Main Street.") == "Apollo [?]8 passed [?]5 Main Street."
  expect numbered("It took twelve and a half days.") == "It took [?]twelve and a half days."
  expect numbered("It took 3 1/2 days.") == "It took [?]3 1/2 days."
  expect numbered("a hundred and ten men, twenty thousand hens")
    == "a hundred and [?]ten men, [?]twenty thousand hens"
}

test "a number's word is queried between two proper nouns, where it may be part of a name" {
  expect numbered("We met Corrie ten Boom and ten Danes.")
    == "We met Corrie [?]ten Boom and 10 Danes."
}

test "a figure that may be a time is queried" {
  expect numbered("The game begins at 7 on Friday.") == "The game begins at [?]7 on Friday."
  expect numbered("She taught at 3 schools.") == "She taught at three schools."
}

test "after “at”, a figure is queried before a day or its sentence's end, and a count is spelled" {
  (hour, start) = (each(1..=12), each("We met at", "At", "We met (at"))
  rules = "spell out below: 100\nfigures before: p.m.\nspell: Friday = fri"
  times = [
    " on the dot.", " Monday.", " Sunday night.", ".", "?", "!", "...", ").", ".)",
    ". We won.", "", "\n", "\nThe team won.",
  ]
  for rest in times {
    expect styled(rules, "{start} {hour}{rest}") == "{start} [?]{hour}{rest}"
  }

  for rest in [" schools.", "\nschools.", " of them.", " online schools."] {
    expect styled(rules, "{start} {hour}{rest}") == "{start} {number_words.cardinal(hour)}{rest}"
  }

  expect styled(rules, "{start} {hour} fri.") == "{start} [?]{hour} Friday."
  for rest in [" p.m.", "…"] {
    expect styled(rules, "{start} {hour}{rest}") == "{start} {hour}{rest}"
  }
}

test "what wouldn't be spelled out, or can't be a time, gets no query after “at”" {
  expect numbered("We met at 10. We left at 7:30. He stopped at 3rd. We saw 3 on Friday.")
    == "We met at 10. We left at 7:30. He stopped at third. We saw three on Friday."

  // At the start of a line, "7." is kept as a list label is.
  expect numbered("We met at\n7. We left at\n8 on Friday.")
    == "We met at\n7. We left at\n[?]8 on Friday."
}

test "a number's word before “am I” is left alone, with a query" {
  expect styled(starter_sheet, "Which one am I? At 5 am I woke. He left at five am.")
    == "Which [?]one am I? At 5 am I woke. He left at 5 am."
}

test "any number is kept as it was typed before “am I”, and is a figure in a plain time" {
  threshold = each(0, 10, 100)
  rules = "spell out below: {threshold}\nfigures before: am, a.m., pm"
  for value in 0..=99 {
    word = number_words.cardinal(value)
    for rest in ["am I?", "am I.", "am I, then?", "am\nI to pick?", "am I woke.", "am i?"] {
      expect styled(rules, "At {word} {rest}") == "At [?]{word} {rest}"
      expect styled(rules, "At {value} {rest}") == "At {value} {rest}"
      expect styled(rules, "{value} {rest}") == "[?]{value} {rest}"
    }

    for rest in ["am.", "am, I woke.", "am. I woke.", "am I’m up.", "am Ivy woke.", "pm I woke."] {
      expect styled(rules, "At {word} {rest}") == "At {value} {rest}"
    }
  }
}

test "“am” is read as the sheet spells it, so that both spellings get one style" {
  rules = "spell out below: 10\nfigures before: a.m.\nspell: a.m. = am"
  expect styled(rules, "At five {each("am", "a.m.")} I woke.") == "At 5 a.m. I woke."
}

test "numbers in speech are neither changed nor queried" {
  expect numbered(`"I had 3, then twelve, and won 3 to 2," said 1 fan.`)
    == "“I had 3, then twelve, and won 3 to 2,” said one fan."
}

fn listed(corrected: Corrected) -> List<Text> {
  corrected.changes.map(change => "{change.at} {change.rule.name} {change.was} > {change.now}")
}

test "a number is a figure before a word that's respelled as one that takes figures" {
  [fees, rents] = correct_all([
    "Fees rose 5 per cent.",
    "Rents rose five per cent. Pay rose 3 to 5 per cent.",
  ])[..] else panic("there are two paragraphs")
  expect fees.text == "Fees rose 5 percent." and fees.queries.is_empty()
  expect listed(fees) == ["12 spelling per cent > percent"]
  expect rents.text == "Rents rose 5 percent. Pay rose 3 to 5 percent." and rents.queries.is_empty()
  expect listed(rents)
    == ["11 numbers five > 5", "13 spelling per cent > percent", "38 spelling per cent > percent"]
}

test "a figure is kept before “Per Cent”" {
  expect in_house_style("Tuition rose 5 Per Cent this year.")
    == "Tuition rose 5 Per Cent this year."
}

test "a number's neighbor has a capital only if the sheet spells it with one" {
  expect in_house_style("We saw 3 okay films.") == "We saw [?]3 OK films."
  expect queries_in(correct_all(["We saw 3 okay films."])[0]) == ["numbers: 3"]
  expect in_house_style("We read 3 Web site pages.") == "We read three website pages."
}

test "the editors' own spellings count for figures" {
  rules = """
    spell out below: 10
    spell: p.m. = pm
    spell: page = pg
    figures before: p.m.
    figures after: page
    """
  expect styled(rules, "We met at 7 pm on pg 3 with 2 aides.")
    == "We met at 7 p.m. on page 3 with two aides."
}

// Each is the sheet's spelling, and one that it corrects. Among them are units, labels, a link in a
// range, a month and a proper noun.
const spelling_pairs: [(Str, Str)] = [
  ("percent", "per cent"),
  ("per mille", "permille"),
  ("p.m.", "pm"),
  ("km/h", "kph"),
  ("o'clock", "oclock"),
  ("page", "pg"),
  ("Vol.", "volume"),
  ("through", "thru"),
  ("Sept.", "sept"),
  ("website", "Web site"),
]

test "a number gets the same style, whichever way the words beside it were spelled" (seed: u64) {
  var rng = random.new(seed), rules: List<Text> = ["spell out below: 10"]
  for (preferred, variant) in spelling_pairs {
    rules.push("spell: {preferred} = {variant}")
    for list in ["figures before", "figures after"] {
      word = [preferred, variant][rng.below(2)]
      if rng.below(3) == 0 and not word.has(' ') { rules.push("{list}: {word}") }
    }
  }

  rng.shuffle(edit rules)
  sheet = rules.join("\n")
  for _ in 0..20 {
    var right = "We saw", wrong = "We saw"
    for _ in 0..=rng.below(3) {
      number = ["3", "5", "12", "2nd", "five", "twelve", "3 to 5", "cats"][rng.below(8)]
      (preferred, variant) = pick(edit rng, spelling_pairs)

      // After "p.m.", a figure may start a sentence, which is a rule of its own.
      ending = if preferred == "p.m." or rng.below(3) == 0 { " there," } else { "" }
      right.add(" {number} {preferred}{ending}")
      wrong.add(" {number} {variant}{ending}")
    }

    expect styled(sheet, "{wrong} 4 times.") == styled(sheet, "{right} 4 times.")
  }
}

fn respelled(text: Str) -> Text {
  rules = """
    spell out below: 10
    figures before: percent, kph, permille, p.m., ft.
    figures after: pg, No., Fig.
    spell: % = percent
    spell: km/h = kph
    spell: per mille = permille
    spell: p.m. = pm
    spell: page = pg, pg., pg no
    spell: No. = number
    spell: through = thru
    spell: Title IX = Title 9
    """
  styled(rules, text)
}

test "a listed word counts in either spelling, however many tokens it has" {
  expect respelled("It rose five percent, five permille or 5 per mille, and 5 per day.")
    == "It rose 5 %, 5 per mille or 5 per mille, and five per day."
  expect respelled("Go at 3 thru 5 kph or five km/h, for 4 ft. or so.")
    == "Go at 3 through 5 km/h or 5 km/h, for 4 ft. or so."
  expect respelled("See pg 3, then page 4, then pg\nno 5 and Fig. 6 on it.")
    == "See page 3, then page 4, then page 5 and Fig. 6 on it."
}

test "a word counts even if its spelling is only queried" {
  expect respelled("See Pg 3 or pg. 4 on it.") == "See [?]Pg 3 or [?]pg. 4 on it."
}

test "a respelling doesn't move the start of a sentence" {
  expect respelled("5 kph is slow. We left at 7 pm. 3 got a number. 2 stayed.")
    == "Five km/h is slow. We left at 7 p.m. Three got a No. Two stayed."
}

test "a number inside a respelled phrase doesn't affect the others" {
  expect respelled("The Title 9 office had 3 aides.") == "The [?]Title IX office had three aides."
}

test "a word for figures counts in either spelling, whatever its capitals" {
  (preferred, variant) = each(spelling_pairs.filter(pair => pair.1 == pair.1.lower_ascii()))
  listed = each([preferred, variant].filter(word => not word.has(' ')))
  (list, sentence) = each(("before", "We saw 5 WORD there."), ("after", "We saw WORD 5 there."))
  rules = "spell out below: 10\nspell: {preferred} = {variant}, per zag\nfigures {list}: {listed}"
  for word in [preferred, variant, "per zag"] {
    titled = word.words().map(part => tokens.capitalized(part)).join(" ")
    for typed in [Text(word), tokens.capitalized(word), titled, word.upper_ascii()] {
      expect styled(rules, sentence.replace("WORD", typed)).contains(" 5 ")
    }
  }
}

test "a spelling that's corrected only in capitals doesn't count for figures without them" {
  rules = "spell out below: 10\nspell: inches = IN\nfigures before: inches"
  expect styled(rules, "We saw 3 in all, of 3 IN each.") == "We saw three in all, of 3 inches each."
}
