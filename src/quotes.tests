import ./changes
import ./helpers { in_house_style }

// Shows the speech in the paragraphs, which | separates, as it is, and each other byte as _. A ? is
// added for each query.
fn speech(article: Str) -> Text {
  var open = Open {}, shown = List<Text>()
  for text in article.split('|') {
    Speech { is_spoken, open: left_open, suggestions } = scan(tokens.read(text), open)
    open = left_open
    bytes = List.filled_by(text.size, at => if is_spoken[at] { text.bytes[at] } else { '_' })
    shown.push(bytes.utf8_lossy() + "?".repeat(suggestions.queries.size))
  }

  shown.join("|")
}

test "quotations are found, whatever their marks" {
  expect speech(`A "b c," d "e." f`) == `__"b c,"___"e."__`
  expect speech(`A “b” c «d» e`) == `__“b”___«d»__`
  expect speech(`A 'b, I'm c,' d`) == `__'b, I'm c,'__`
  expect speech(`"A 'b' c" d 'e "f" g' h`) == `"A 'b' c"___'e "f" g'__`
  expect speech(`("A") b--"c--" d:"e"`) == `_"A"_____"c--"___"e"`
  expect speech("A\n> b c") == "__> b c"
}

test "less common marks make a quotation too, and it runs on" {
  (open, close) = each(
    ("‹", "›"),
    ("›", "‹"),
    ("『", "』"),
    ("‚", "‘"),
    ("\u{ff02}", "\u{ff02}"),
    ("\u{201f}", "”"),
  )
  expect speech("A {open}b.|{open}C.{close} d|e") == "__{open}b.|{open}C.{close}__|_"
}

// These are the ranges with the property Quotation_Mark in Unicode's PropList.txt, and then the
// ornamental marks, the double angle brackets and the backtick.
const mark_ranges: [(u32, u32)] = [
  (0x22, 0x22),
  (0x27, 0x27),
  (0xab, 0xab),
  (0xbb, 0xbb),
  (0x2018, 0x201f),
  (0x2039, 0x203a),
  (0x2e42, 0x2e42),
  (0x300c, 0x300f),
  (0x301d, 0x301f),
  (0xfe41, 0xfe44),
  (0xff02, 0xff02),
  (0xff07, 0xff07),
  (0xff62, 0xff63),
  (0x275b, 0x275e),
  (0x300a, 0x300b),
  (0x60, 0x60),
]

test "words between any two of the same quotation mark are speech" {
  (first, last) = each(mark_ranges)
  start = each("", "He said, ", "See x.edu/a")
  for code in first..=last {
    mark = Char.of(code) else panic("it's a character")
    expect speech("{start}{mark}We saw 3 cats,{mark} he said.").contains("We saw 3 cats,")
  }
}

test "what can't be seen doesn't hide the start of a quotation" {
  unseen = each("", "\u{feff}", "\u{200b}", "\u{200e}", "\u{200f}", "\u{2060}", " \u{200b}\u{200e}")
  mark = each("> ", "\"", "'")
  expect speech("{unseen}{mark}We saw 3.").ends_with("_".repeat(unseen.size) + "{mark}We saw 3.")
}

test "an apostrophe isn't a quotation" {
  expect speech(`kids' Jo's`) == `__________`
  expect speech(`the '90s, 'em`) == `_____________`
  expect speech(`a 'n' b U.S.'s 6'2`) == `__________________`

  text = each("the '70s, '80s", "Al Jr. '27 won", "’Tis so", "d'Angelo, Ja'Marr")
  expect speech(text) == "_".repeat(text.size)
}

test "a quotation runs across paragraphs" {
  expect speech(`A "b.|"C.|"D." e|f`) == `__"b.|"C.|"D."__|_`
  expect speech(`A 'b.|'C.' d|e`) == `__'b.|'C.'__|_`
  expect speech("\"A.\n\"B.\" c|d") == "\"A.\n\"B.\" c?|_"
  expect speech("\"A.\n\"B.\"|d") == "\"A.\n\"B.\"|_"
  expect speech(`'Go.|'Tis b.|'C.' d`) == `'Go.|'Tis b.|'C.'__`
  expect speech(`"A.||"B." c`) == `"A.||"B."__`
}

test "a quotation that runs on without marks is still speech, until a mark settles it" {
  expect speech(`"A.|B.|C." d|e`) == `"A.|B.?|C."__?|_`
  expect speech(`"A.|B "c" d|e|"F," g|h`) == `"A.|B "c" d??|e?|"F,"__|_`
}

test "text that might be speech is held, with a query" {
  expect speech(`A b," c|d`) == `A b," c?|_`
  expect speech(`A b,' c|d`) == `A b,' c?|_`
  expect speech(`A " b " c|d`) == `A " b " c??|_`
  expect speech(`A ”b” c|d`) == `A ”b” c?|_`
  expect speech(`"A "b" c" d`) == `"A "b" c"__?`
  expect speech(`A "b 12" c.|"D" e`) == `__"b 12" c.?|"D"__`
  expect speech(`A 'kids' b.|'C,' d`) == `__'kids' b.?|'C,'__`
  expect speech(`'A 'go' b.|'C,' d`) == `'A 'go' b.?|'C,'__`
  expect speech(`'cause of it' b`) == `'cause of it' b?`
  expect speech(`A 12" b`) == `_______?`
}

test "speech in a wire service's marks, or after a file's byte order mark, is left alone" {
  text = each(
    "He said, ``My advisor saw 3 cats.",
    "He said \u{275d}my advisor saw 3 cats\u{275e} today.",
    "\u{feff}> My advisor saw 3 cats.",
  )
  expect in_house_style(text).contains("advisor saw 3 cats")
}

test "speech whose opening mark looks like something else is left alone, with a query" {
  expect in_house_style("'Tis my advisor.|'I saw 3,' he said.")
    == "[?]’Tis my advisor.|‘I saw 3,’ he said."
  expect in_house_style("He said'I saw 3 cats' today.") == "He said[?]'I saw 3 cats[?]’ today."
  expect in_house_style(`He said,"[It] saw 3.|We saw 4," and left.`)
    == `He said,[?]"[It] saw 3.|[?]We saw 4,” and left.`
}

fn curled(text: Str) -> Text {
  Speech { is_spoken, suggestions, .. } = scan(tokens.read(text), Open {})
  changes.apply(text, is_spoken, suggestions.proposals).text
}

test curled {
  `"I don't," O'Neil's aide said.`            => `“I don’t,” O’Neil’s aide said.`
  `"'Go,' he said, 'now.'"`                   => `“‘Go,’ he said, ‘now.’”`
  `rock 'n' roll, the '90s, the class of '27` => `rock ’n’ roll, the ’90s, the class of ’27`
  `'20 came,' the kids' aide said`            => `‘20 came,’ the kids’ aide said`
  `He is 6'2" and saw "Apollo 13".`           => `He is 6'2" and saw “Apollo 13”.`
  "\u{feff}\"Hi\""                            => "\u{feff}“Hi”"
  `*"Hi"* ("...and")`                         => `*“Hi”* (“...and”)`
}
