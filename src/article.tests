// These tests build articles whose speech and people are known, and check the spec's three rules
// without any of the code that finds them.
import random
import ./answers
import ./drafts
import ./draws { pick }
import ./helpers { correct_all, in_house_style, new_article, starter_sheet, styled }

fn straightened(text: Str) -> Text {
  text.replace("“", "\"").replace("”", "\"").replace("‘", "'").replace("’", "'")
}

// The style would change each of these outside a quotation.
const off_style: [Str] = [
  "saw 3 cats",
  "saw twelve",
  "my advisor",
  "ask Professor Ann Ray",
  "so--so",
  "two  spaces",
]

// Each of these has a mark that could be mistaken for the start or the end of a quotation.
const tricky: [Str] = [
  "don't",
  "the kids' toys",
  "runnin' late",
  "the '90s",
  "rock 'n' roll",
  "get 'em",
  "a 12\" pie",
  "a 6' pole",
  "the U.S.'s",
  "x.edu/a",
  "from '08 to '12",
  "Al Day ('29)",
]

// Every phrase is different, so that looking for it can't find another.
fn phrase(edit rng: random.Rng, edit count: Int) -> Text {
  count += 1
  var words = "tag{count}"
  for _ in 0..=rng.below(3) {
    if rng.below(3) == 0 { words.add(" {pick(edit rng, tricky)}") }
    words.add("{pick(edit rng, [" ", "\n"])}{pick(edit rng, off_style)}")
  }

  words
}

// Ann Ray is written as she is after a first mention. Two numbers side by side are only queried.
fn as_narration(words: Str) -> Text {
  words
    .replace("3 cats", "three cats")
    .replace("twelve", "12")
    .replace("saw 12 two", "saw twelve two")
    .replace("saw 12\ntwo", "saw twelve\ntwo")
    .replace("advisor", "adviser")
    .replace("Professor Ann Ray", "Ray")
    .replace("--", " — ")
    .replace("  ", " ")
}

test "speech comes back as it was spoken, and the rest is corrected or has a query" (seed: u64) {
  var rng = random.new(seed), article = "", count = 0
  var speech = List<Text>(), narration = List<Text>()
  for _ in 0..=rng.below(5) {
    if rng.below(2) == 0 {
      words = phrase(edit rng, edit count)
      article.add("{words}{pick(edit rng, [", ", ". ", ": ", "—"])}")
      narration.push(words)
    }

    (open, close, inner) = [
      ("\"", "\"", "'yes'"),
      ("“", "”", "‘yes’"),
      ("'", "'", "\"yes\""),
      ("‘", "’", "“yes”"),
      ("\"", "”", "\"yes\""),
      ("'", "'", "'go'"),
    ][rng.below(6)]
    for part in 0..=rng.below(3) {
      var words = pick(edit rng, ["", "", "20 ", "20 to 30 "]) + phrase(edit rng, edit count)
      if rng.below(4) == 0 { words.add(" {inner} {phrase(edit rng, edit count)}") }
      article.add(if part == 0 { "{open}{words}" } else { ".\n\n{open}{words}" })
      speech.push(words)
    }

    article.add("{pick(edit rng, ["", ",", ".", "?", "—", "..."])}{close}")
    article.add(pick(edit rng, [" ", " Bo Kim said. ", ".\n\n"]))
  }

  paragraphs = article.split_text("\n\n").map(paragraph => Text(paragraph))
  results = correct_all(paragraphs)
  corrected = straightened(results.map(paragraph => paragraph.text).join("\n\n"))
  for words in speech { expect corrected.contains(straightened(words)) }

  for words in narration {
    place = paragraphs.find_where(text => text.contains(words)) else panic("it's in a paragraph")
    text = straightened(results[place].text).replace("Prof. Ann Ray", "Ray")
    is_held = results[place].queries.any(query => query.rule is :quotes)
    expect is_held or text.contains(as_narration(words))
  }
}

test "speech is kept however it's introduced, whatever it starts with and however far it runs" {
  lead = each("", "It rained. ", "He said, ", "He said: ", "He said ", "He said,", "Al said", "Al:")
  (open, close) = each(("\"", "\""), ("“", "”"), ("'", "'"), ("‘", "’"))
  first = each("We", "Tis", "Twas", "90s", "20", "[It]", "(It)", "...We", "$5", "*We*")

  // Nothing would show that a mark which may be an apostrophe runs on into an unmarked paragraph.
  is_elision = first is "Tis" | "Twas" | "90s"
  for rest in ["", ".|{open}They saw 4", if is_elision { "" } else { ".|They saw 4" }] {
    typed = "{lead}{open}{first} saw 3 cats and my advisor{rest},{close} and left."
    expect straightened(in_house_style(typed).replace("[?]", "")) == straightened(typed)
  }
}

test "copy outside speech comes back as the sheet says, with just the queries that it calls for" (
  seed: u64,
) {
  draft = drafts.draft(seed)
  expect styled(draft.sheet, draft.typed.replace("\n\n", "|")) == draft.styled.replace("\n\n", "|")
}

type Given = ann | bo
type Family = ray | kim | lopez
type Way = as_speaker | with_title | in_passing | in_speech

data Appearance { given: Given, family: Family, way: Way, ends_paragraph: Bool }

test "a name is shortened exactly when it's a known person's and nobody else shares the surname" (
  appearances: List<Appearance>,
) {
  var paragraphs: List<Text> = [""], expected = ""
  var seen = Set<(Text, Text)>(), introduced = Set<Text>(), known_people = Set<Text>()
  for appearance in appearances {
    given = tokens.capitalized(appearance.given.name)
    surname = tokens.capitalized(appearance.family.name)
    name = "{given} {surname}"
    (before, written, after): (Text, Text, Text) = match appearance.way {
      :as_speaker => ("Then ", name, " said no. ")
      :with_title => ("I went with ", "Dr. {name}", ". ")
      :in_passing => ("We saw ", name, " leave. ")
      :in_speech => ("“We saw ", name, " leave.” ")
    }

    seen.add((given, surname))
    if appearance.way is :as_speaker | :with_title { known_people.add(name) }
    is_shortened = appearance.way is not :in_speech
      and introduced.has(name)
      and known_people.has(name)
      and seen.count(other => other.1 == surname) == 1
    if appearance.way is not :in_speech { introduced.add(name) }

    paragraphs[paragraphs.size - 1].add("{before}{written}{after}")
    if appearance.ends_paragraph { paragraphs.push("") }
    expected.add("{before}{if is_shortened { surname } else { written }}{after}")
  }

  expect correct_all(paragraphs).map(paragraph => paragraph.text).join("") == expected
}

const scraps = "\"|'|“|”|‘|’|.|,|-|--|—|(|)|?|:|>|$|/|@|\n|\t|\r|\u{a0}|\u{301}|é|😀|x.edu|'s|n|"
  + "Ann|Ray|Bo|T.|Jr.|de|Van|Dr.|Professor|Mrs.|Vice-President|Junior|Ann Ray said|May|"
  + "and|the|said|3|12|2nd|twelve|percent|p.m.|advisor|Web site|alumni"

fn jumble(edit rng: random.Rng, pieces: [Str]) -> List<Text> {
  var paragraphs = List<Text>()
  for _ in 0..20 {
    var text = ""
    for _ in 0..rng.below(16) {
      text.add(pick(edit rng, pieces) + pick(edit rng, ["", " ", " ", "  "]))
    }

    paragraphs.push(text)
  }

  paragraphs
}

fn expect_undone(paragraphs: [Text], results: [Corrected]) {
  for index, corrected in results {
    var text = copy corrected.text
    for change in reverse corrected.changes {
      end = change.at + change.now.size
      expect text[change.at..end] == change.now and change.now != change.was
      text = "{text[..change.at]}{change.was}{text[end..]}"
    }

    expect text == paragraphs[index]
    expect corrected.queries.all(query => corrected.text.is_boundary(query.at))
  }
}

test "any jumble is corrected, its changes undo it, and its queries are in it" (seed: u64) {
  var rng = random.new(seed)
  paragraphs = jumble(edit rng, scraps.split('|').list())
  expect_undone(paragraphs, correct_all(paragraphs))
}

test "a jumble is corrected and undone, whichever of its words are under surname only" (seed: u64) {
  var rng = random.new(seed), rules: Text = starter_sheet
  paragraphs = jumble(edit rng, "{scraps}|her son Bo|Cousin Ann|Bo Ray|Ann Ray".split('|').list())
  for _ in 0..20 {
    name = pick_phrase(edit rng, paragraphs)
    if name.is_empty() { continue }
    line = "surname only: {name} = {pick(edit rng, name.words().list())}\n"
    _ = sheet.parse(rules + line) catch _ { continue }
    rules.add(line)
  }

  var article = new_article(rules, "")
  expect_undone(paragraphs, paragraphs.map(text => article.correct(text, is_last: false)))
}

// Returns a few words in a row, as they'd be written in an answer.
fn pick_phrase(edit rng: random.Rng, paragraphs: [Text]) -> Text {
  words = pick(edit rng, paragraphs).words().list()
  words[rng.below(words.size + 1)..].first_items(1 + rng.below(3)).join(" ")
}

// Returns the bytes of each place where a phrase's words are, with space around each of them.
fn places_of(phrase: Str, text: Str) -> List<(Size, Size)> {
  var spans = List<(Size, Size)>(), end: Size = 0
  for word in text.words() {
    start = end + (text[end..].find_bytes(word) else panic("it's in the text"))
    end = start + word.size
    spans.push((start, end))
  }

  var places = List<(Size, Size)>()
  for first, (start, _) in spans {
    words = spans[first..].first_items(phrase.words().count())
    if words.map(((from, to)) => text[from..to]).join(" ") == phrase {
      places.push((start, words[words.size - 1].1))
    }
  }

  places
}

test "whatever is answered about a jumble, its stet phrases are kept and its changes undo it" (
  seed: u64,
) {
  var rng = random.new(seed), lines = "", stet = List<Text>()
  paragraphs = jumble(edit rng, "{scraps}|her son Bo|Cousin Ann|Bo Ray|Ann Ray".split('|').list())
  for _ in 0..30 {
    (words, other) = (pick_phrase(edit rng, paragraphs), pick_phrase(edit rng, paragraphs))
    line = match rng.below(6) {
      0 => "person: {words} = {words.cut_last(' ').1 else words}\n"
      1 => "not a person: {words}\n"
      2 => "title: {words}\n"
      3 => "relative: {pick(edit rng, ["Bo", "Ann", words])} = {other}\n"
      else => "stet: {words}\n"
    }

    _ = answers.parse(lines + line) catch _ { continue }
    lines.add(line)
    if line.starts_with("stet") { stet.push(words) }
  }

  results = correct_all(paragraphs, lines)
  expect_undone(paragraphs, results)
  for index, corrected in results {
    for (start, end) in stet.flat_map(words => places_of(words, paragraphs[index])) {
      for change in corrected.changes {
        if change.from < end and start < change.from + change.was.size {
          expect straightened(change.now) == change.was
        }
      }
    }
  }

  // No answer bears on the marks.
  for index, plain in correct_all(paragraphs) {
    expect about_marks(results[index]) == about_marks(plain)
  }
}

fn about_marks(corrected: Corrected) -> List<Text> {
  corrected.queries.filter(query => query.rule is :quotes).map(query => query.question)
}

test "stet withdraws just the changes and queries that overlap it" (seed: u64) {
  draft = drafts.draft(seed)
  var rng = random.new(seed)

  // A tag that appears just once pins the phrase to one place.
  places = places_of("said there were", draft.typed)
  start = pick(edit rng, places).1 + 1
  (before, rest) = (draft.typed[..start], draft.typed[start..])
  marked = "tag {rest.words().list().first_items(1 + rng.below(6)).join(" ")}"
  _ = answers.parse("stet: {marked}") catch _ { return }  // It has a quotation mark.
  typed = "{before}tag {rest}"
  [(from, to)] = places_of(marked, typed)[..] else panic("the tag appears once")

  var plain = new_article(draft.sheet, ""), answered = new_article(draft.sheet, "stet: {marked}")
  (usual, kept) = (plain.correct(typed, is_last: true), answered.correct(typed, is_last: true))
  clear = usual.changes.filter(
    change => change.rule is :quotes or change.from >= to or change.from + change.was.size <= from
  )
  expect kept.changes.map(change => (change.from, change.now))
    == clear.map(change => (change.from, change.now))

  rewritten = changes.Rewritten { text: usual.text, changes: usual.changes }
  asked = usual.queries.filter(
    query => query.rule is :quotes
      or not rewritten.corrected_offset(from) <= query.at < rewritten.corrected_offset(to)
  )
  expect kept.queries.map(query => query.question) == asked.map(query => query.question)
}
