import random
import ./draws { pick }
import ./helpers { correct_all, new_article, starter_sheet, styled }

const rules = "later mention: surname\nperson: Xi Jinping = Xi\nnot a person: Google"

const kin: [Str] = [
  "brother", "sister", "twin", "husband", "wife", "mother", "father", "son", "daughter", "cousin",
  "brothers", "sisters", "twins", "husbands", "wives", "mothers", "fathers", "sons", "daughters",
  "cousins",
]

test "a relative stops a name from being shortened, with a query that names them" {
  text = "Ann Ray said she runs the truck with her brother, Bo."
  expect styled(starter_sheet, "{text} Ann Ray drives.") == "{text} [?]Ann Ray drives."
  expect correct_all(["{text} Ann Ray drives."])[0].queries[0].question.contains("Bo")
}

test "a relative counts in speech, and a lone surname gets no query for one" {
  expect styled(starter_sheet, `"My sister Jo cooks," Ann Ray said.|Ann Ray drives. Ray is 20.`)
    == "“My sister Jo cooks,” Ann Ray said.|[?]Ann Ray drives. Ray is 20."
}

test "neither a surname that has come up nor a full name is a relative" {
  start = "Ann Ray said hi. She learned it from her mother, Ray said."
  cooks = "cooks with her cousin, Bo Kim, on Fridays."
  expect styled(starter_sheet, "{start} Ann Ray {cooks} Ann Ray drives.")
    == "{start} Ray {cooks} Ray drives."
}

test "a relative doesn't affect someone who was named two paragraphs before" {
  start = "Coach Dana Reed said hi.|It rained.|Ann Ray said she plays with her twin Jo."
  expect styled(starter_sheet, "{start}|Dana Reed left, and Ann Ray stayed.")
    == "{start}|Reed left, and [?]Ann Ray stayed."
}

// Whether Ann Ray is queried after this paragraph. If she isn't, she has to be shortened.
fn stops_ray(paragraph: Str) -> Bool {
  article = styled(rules, "Ann Ray said hi.|{paragraph}|Ann Ray left.")
  expect article.ends_with("|[?]Ann Ray left.") or article.ends_with("|Ray left.")
  article.ends_with("|[?]Ann Ray left.")
}

test "a name of one word is a relative after each word for one, in any setting" {
  word = each(kin)
  for link in [" ", ", ", "\n", ",\n"] {
    for name in ["Bo", "Mary-Jo", "J.J.", "Dean", "May", "Éva"] {
      expect stops_ray("She cooks with her {word}{link}{name} there.")
      expect stops_ray("“My {word}{link}{name}’s here,” she said.")
      expect stops_ray("> My {word}{link}{name}, 19, cooks.")
      expect stops_ray("A prize for her {word}{link}{name}")

      first = word[..1].upper_ascii() + word[1..]
      expect stops_ray("{first}{link}{name} cooks.")
      expect stops_ray("She said, “{first}{link}{name} cooks.”")
    }
  }
}

test "nothing else is a relative" {
  expect not stops_ray(
    each(
      "She saw her uncle Bo.",
      "She saw her brother Bo Kim.",
      "She saw her brother, Dr. Kim.",
      "She saw her brother. Bo left.",
      "She saw her brother and Bo.",
      "She saw her brother's Bo.",
      "She saw her brother Monday.",
      "She saw her brother, I think.",
      "She called her mother, Google says.",
      "She saw the Twin Cities.",
      "She saw the Minnesota Twins, Bo says.",
    )
  )
}

test "a surname that has come up isn't a relative, but another part of a name is" {
  surname =
    each("Bo Kim won.", "Dr. Kim won.", "Bo Kim Jr. won.", "Bo (the Kid) Kim won.", "BO KIM")
  expect not stops_ray("{surname}|It was her mother, Kim said.|We saw Ray.")
  expect not stops_ray("Xi Jinping came. It was his mother, Xi said.")

  other = each("Jo Kim won.", "Mary Jo Kim said hi.", "Al and Sister Jo Win Big", "Cousin Jo won.")
  expect stops_ray("{other}|It rained.|It rained.|Ray cooks with her sister Jo.")
}

test "someone counts as named beside a relative, however their surname is written" {
  named = each(
    "Ann Ray came.",
    "Ray came.",
    "We saw Dr. Ray’s cat.",
    "“We saw Ann Ráy.”",
    "ANN RAY WINS",
    "We saw the Ray-led team.",
    "We saw the Ann Ray-led team.",
    "We saw Ann “the Hawk” Ray.",
    "It was her mother, Ray said.",
  )
  (before, after) = ("Dr. Ann Ray said hi.|It rained.|{named}", "|It rained.|Ann Ray left.")
  expect styled(rules, "{before}|We saw her son Bo.{after}").ends_with("|[?]Ann Ray left.")
  expect styled(rules, "Xi Jinping met his son Bo.|Xi Jinping left.")
    .ends_with("[?]Xi Jinping left.")
  expect styled(rules, "Ray met her son Bo.|It rained.|Ann Ray said hi. Ann Ray left.")
    .ends_with("[?]Ann Ray left.")
}

test "a surname counts even if a line break makes it look like a sentence's first word" {
  expect styled(rules, "Li He said hi.|It rained.|We saw Li\nHe with his son Bo.|Li He left.")
    .ends_with("|[?]Li He left.")
}

test "a relative's own name isn't a surname that they may share" {
  expect styled(rules, "We saw her son Lee. Al Lee said hi.|Al Lee left.")
    .ends_with("[?]Al Lee left.")
  expect styled(rules, "We saw her son Lee.|Al Lee said hi. Al Lee left.")
    .ends_with("hi. Lee left.")
}

test "a relative stops a title and surname too" {
  text = "Dr. Ann Ray met her son Bo."
  expect styled("later mention: title and surname", "{text} Ann Ray left. Dr. Ray sat.")
    == "{text} [?]Ann Ray left. Dr. Ray sat."
}

const cast: [(Str, Str)] = [("Ann", "Ray"), ("Dana", "Reed"), ("Ana", "de la Cruz"), ("Al", "Vo")]
const relatives: [Str] = ["Bo", "Jo", "Cy"]

// One sentence. Each person is an index in `cast`.
type Event = in_full(Size) | titled(Size) | surname(Size) | quoted(Size) | relative(Text) | nothing

fn draw_event(edit rng: random.Rng) -> Event {
  person = rng.below(cast.size)
  match rng.below(10) {
    0..=3 => :in_full(person)
    4 => :titled(person)
    5 => :surname(person)
    6 => :quoted(person)
    7 => :relative(pick(edit rng, relatives))
    else => :nothing
  }
}

fn names(events: [Event], person: Size) -> Bool {
  events.any(event => match event {
    :in_full(named) | :titled(named) | :surname(named) | :quoted(named) => named == person
    :relative(_) | :nothing => false
  })
}

test "across an article, a relative stops just the names that a plain model says" (seed: u64) {
  var rng = random.new(seed)
  var article = new_article(rules, "")
  for (given, surname) in cast {
    _ = article.correct("Dr. {given} {surname} said hi.", is_last: false)
  }

  // The relatives who may share each person's surname.
  var sharers = cast.map(_ => List<Text>()), previous: List<Event> = [:in_full(cast.size - 1)]
  for _ in 0..8 {
    events = List.filled_by(1 + rng.below(4), _ => draw_event(edit rng))
    var typed = "", expected = "", queried = List<(Text, List<Text>)>()
    for event in events {
      (words, shortens): (Text, Size?) = match event {
        :in_full(person) => ("{cast[person].0} {cast[person].1}", person)
        :titled(person) => ("Dr. {cast[person].1}", person)
        :surname(person) => (cast[person].1, none)
        :quoted(person) => ("“a {cast[person].0} {cast[person].1}”", none)
        :nothing => ("it", none)
        :relative(name) => {
          for person, edit found in sharers {
            if names(previous, person) or names(events, person) { found.push(name) }
          }

          ("her {pick(edit rng, kin)}{["", ","][rng.below(2)]} {name}", none)
        }
      }

      var written = copy words
      if shortens is some(person) {
        if sharers[person].is_empty() {
          written = cast[person].1
        } else {
          queried.push((words, sharers[person]))
        }
      }

      typed.add("We spoke to {words} there. ")
      expected.add("We spoke to {written} there. ")
    }

    corrected = article.correct(typed, is_last: false)
    expect corrected.text == expected
    expect corrected.queries.map(query => query.about) == queried.map(((about, _)) => about)
    for index, query in corrected.queries {
      expect queried[index].1.any(name => query.question.contains(name))
    }

    previous = events
  }
}
