// The edition in force is parsed again for each article, so a sheet that could ever be saved has to
// stay readable. These tests say which sheets could be, without using the parser's own lists.
//
// If one fails, don't change it: someone's server has such a sheet, and would stop correcting copy.
// Add to them when a new kind of sheet is allowed.
import random
import ./helpers { styled }

// Whether a sheet with these rules, and one more, corrects copy.
fn corrects(rules: Str) -> Bool {
  styled("{rules}\nspell out below: 10", "He has 3 cats.") == "He has three cats."
}

// Each place in a rule where a phrase can be.
const places: [Str] = [
  "spell: PHRASE = zz",
  "spell: zz = PHRASE",
  "spell: zz = yy, PHRASE, xx",
  "query: PHRASE = Why?",
  "title: PHRASE",
  "title: PHRASE = Zz",
  "title: Zz = Yy, PHRASE",
  "person: PHRASE = PHRASE",
  "person: Zz PHRASE = Zz",
  "surname only: PHRASE = PHRASE",
  "surname only: Zz PHRASE = Zz",
  "not a person: Zz, PHRASE",
]

const word_places: [Str] = ["figures after: PHRASE", "figures before: zz, PHRASE"]

// Whether a phrase can have this anywhere.
fn is_allowed(char: Char) -> Bool {
  char is not '\u{0}'..='\u{1f}' | '\u{7f}'..='\u{9f}' | ',' | '='
    and char is not '"' | '“' | '”' | '„' | '«' | '»' | '「' | '」' | '\'' | '‘' | '’'
}

// These have all of Unicode's quotation marks, spaces and direction marks, and some of each script.
const blocks: [(u32, u32)] = [
  (0x0, 0x6ff),
  (0x1680, 0x169f),
  (0x2000, 0x20ff),
  (0x2700, 0x27ff),
  (0x2e00, 0x2e7f),
  (0x3000, 0x30ff),
  (0x4e00, 0x4e1f),
  (0xe000, 0xe01f),
  (0xfe00, 0xffff),
  (0x1f600, 0x1f67f),
]

test "a phrase can have any character but a control, a separator or one of eleven marks" {
  (first, last) = each(blocks)
  chars = List.filled_by(Int(last - first) + 1, index => Char(first + u32(index)))
  for group in chars.filter(char => is_allowed(char)).chunks(16) {
    apart = group.map(char => Text("{char} ")).join("")
    joined = group.map(char => Text("a{char}")).join("")
    for place in places {
      expect corrects(place.replace("PHRASE", "b {apart}{joined}b"))
    }

    if not joined.has(' ') {
      for place in word_places { expect corrects(place.replace("PHRASE", joined)) }
    }
  }

  for char in chars {
    if is_allowed(char) and not char.is_space() {
      expect corrects("spell: {char} = {char}a, b{char}\ntitle: {char}\nfigures after: {char}")
    }
  }
}

test "a phrase can have any character from the rest of Unicode too" {
  plane = each(0..=16)
  chars =
    List.filled_by(0x10000, index => Char.of(u32(plane * 0x10000 + index))).filter_map(char => char)
  for group in chars.filter(char => is_allowed(char)).chunks(96) {
    expect corrects("spell: a = {group.map(char => Text("{char} ")).join("")}b")
  }
}

const words: Str = """
  a Z the I said brother another Dr. J.K. Jr. Monday É e\u{301} 0 007 3.5 2nd twelve 7:30 9-year-old
  $5 % #tag @me km/h R&D x.edu/a https://x.edu/a?b a+b@x.edu -30- -- ... (a a) *a* \\ >
  o'clock O’Neil dell'Arte dell’Arte rock'n'roll Jo's Jo’s 1990's U.S.'s x.edu/o'neil
  dell'Arte@x.edu
  """

test "a phrase can be any kind of word, with an apostrophe inside it" {
  word = each(words.words().list())
  for place in places + word_places { expect corrects(place.replace("PHRASE", word)) }
  for place in places {
    expect corrects(place.replace("PHRASE", "{word}\t {word}  {word}"))
  }
}

test "a sheet can be laid out loosely, and can repeat or overlap itself" {
  expect corrects(
    each(
      "",
      "\u{feff}# A byte order mark",
      "\n \t\r\n\u{c}\n",
      "\t# \"Any\" \u{0}\u{1b} comment, of any size {"x".repeat(60_000)}",
      " \tspell \t: \ta\t=\tb\t,\tc \t\r\r",
      "spell:a=b,c",
      "spell: \u{a0}a\u{a0} = \u{3000}b\u{2028}",
      "spell: a, b = c",
      "spell: a = b=c, =",
      "spell: 1,000 = 1000",
      "query: a, b = \"Why\", 'or' «how»: a = b? # c",
      "title: Prof., emeritus = a=b",
      "not a person: a = b",
      "figures after: a=b, c\u{a0}d",
      "person: Ray, Jr. = Ray,",
      "person: Ana de la Cruz = de la",
      "person: bell hooks = hooks",
      "surname only: Ana de la Cruz = de la",

      // The same rule can come twice.
      "spell: a = b, b\nspell: a = b\nspell: a = c",
      "spell: a's = b\nspell: a’s = b",
      "query: a = Why?\nquery: a = Why?",
      "title: A = A, B\ntitle: A\ntitle: A = B",
      "person: A B = B\nperson: A B = B",
      "surname only: A B = B\nperson: A B = B\nsurname only: A B = B",
      "not a person: A, A\nnot a person: A",
      "figures after: a, a, A\nfigures after: a\nfigures before: a, a\nfigures before: a",

      // Phrases differ by their case, accents, hyphens, periods or spaces.
      "spell: ab = AB, Ab, áb, a\u{301}b, a-b, a\u{2010}b, a.b, a.b., ab., a b, ａb, a\u{ad}b",
      "spell: a/b = a / b, a /b, a/ b\nspell: a = a's, as",
      "spell: a = x\nspell: b = X\ntitle: A = y\ntitle: B = Y\nperson: C D = C\nperson: c d = d",

      // One phrase can be part of another, or be in rules of different kinds.
      "spell: a = a a, a b\nspell: a b c = b\nquery: b c = Why?",
      "spell: A = B\ntitle: B = A\nperson: A = A\nnot a person: A, B\nfigures after: A, B",
      "query: A B = Why?\ntitle: A\nperson: A B = B\nperson: C B = B\nperson: A B C = C",
      "surname only: A B = B\nsurname only: C B = B\ntitle: A B\nnot a person: B, A B C",
    )
  )
}

test "a rule can have 500 bytes, apart from the spaces around it, however they're used" {
  start = each("spell: a = ", "query: a = ", "title: ", "not a person: ", "figures before: ")
  filler = each("b", "b,", "b+", "é", "b.")
  size = 499 - start.size
  rule = "{start}{filler.repeat(size / filler.size)}{"c".repeat(size % filler.size + 1)}"
  expect rule.size == 500 and corrects("  {rule}  \r")
  expect corrects("spell: {"a ".repeat(240)}= b\nperson: {"A ".repeat(240)}B = B")
}

test "a sheet can have 256 KiB of any rule that can be repeated" {
  rule = each(
    "spell: aN = bN",
    "spell: a = bN",
    "query: aN = b",
    "title: AN.",
    "person: AN B = B",
    "surname only: AN B = B",
    "not a person: AN",
    "figures after: aN",
    "figures before: aN",
    "#",
  )
  var rules = "", count = 0
  while rules.size < 256 << 10 {
    rules.add("{rule.replace("N", "{count}")}\n")
    count += 1
  }

  expect corrects(rules)
}

test "each threshold can be set, with or without zeros before it" {
  for value in 0..=100 {
    expected: Str = if value > 3 { "He has three cats." } else { "He has 3 cats." }
    for zeros in ["", "0", "0".repeat(400)] {
      expect styled("spell out below: {zeros}{value}", "He has 3 cats.") == expected
    }
  }
}

// A sheet can have any one from each line.
const choices: [[Str]] = [
  ["first mention: full name", "first mention: title and full name"],
  ["later mention: surname", "later mention: title and surname"],
  ["dashes: spaced", "dashes: closed"],
  ["single spaces: yes", "single spaces: no"],
  ["serial comma: yes", "serial comma: no"],
  ["commas inside quotes: yes", "commas inside quotes: no"],
  ["spell: a = b", "spell: b = a"],
  ["query: c = Why?"],
  ["figures after: a", "figures after: b"],
  ["figures before: a", "figures before: b"],
  ["title: Dr.", "title: Dr. = Doctor"],
  ["person: Ann Ray = Ray", "person: Ann Ray = Ann"],
  ["not a person: Ann Ray"],
  ["surname only: Bo Kim = Kim"],
]

test "any rules can be left out, and the rest can be in any order" (seed: u64) {
  var rng = random.new(seed)
  for _ in 0..20 {
    var rules = List<Text>()
    for forms in choices {
      if rng.below(2) == 0 { rules.push(forms[rng.below(forms.size)]) }
    }

    threshold: Text = "spell out below: 10"
    has_threshold = rng.below(2) == 0
    if has_threshold { rules.push(threshold) }
    rng.shuffle(edit rules)
    expect styled(rules.join(["\n", "\r\n"][rng.below(2)]), "It's 3 cats.")
      == if has_threshold { "It’s three cats." } else { "It’s 3 cats." }
  }
}
