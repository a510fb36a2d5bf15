// The English words for the numbers below 100.

pub type Small = Int where 0 <= it <= 99

const below_twenty: List<Text> = """
  zero one two three four five six seven eight nine ten
  eleven twelve thirteen fourteen fifteen sixteen seventeen eighteen nineteen
  """.words()
  .map(word => Text(word))

const tens: List<Text> = [
  "twenty", "thirty", "forty", "fifty", "sixty", "seventy", "eighty", "ninety",
]

pub fn cardinal(number: Small) -> Text {
  if number < 20 { return below_twenty[number] }
  ten = tens[number / 10 - 2]
  if number % 10 == 0 { ten } else { "{ten}-{below_twenty[number % 10]}" }
}

pub fn ordinal(number: Small) -> Text {
  words = cardinal(number)
  for (ending, changed) in [
    ("one", "first"),
    ("two", "second"),
    ("three", "third"),
    ("five", "fifth"),
    ("eight", "eighth"),
    ("nine", "ninth"),
    ("twelve", "twelfth"),
    ("y", "ieth"),
  ] {
    if words.strip_suffix(ending) is some(stem) { return "{stem}{changed}" }
  }

  "{words}th"
}

const values: Map<Text, Small> = Map.of_pairs(List.filled_by(100, n => (cardinal(n), Small(n))))

pub fn value_of(word: Str) -> Small? { values.get(word) }

// Reads a figure such as 7 or 7th, and returns its value and its words.
pub fn spell_out(figure: Str) -> (Small, Text)? {
  digits = figure.trim_end_chars(ascii_set("stndrh"))
  value = try Small.of(try digits.parse_digits(10))
  if figure == "{value}" { return (value, cardinal(value)) }

  // A figure's suffix is the last two letters of its word.
  words = ordinal(value)
  if figure == "{value}{words.last_bytes(2)}" { (value, words) } else { none }
}
