// Finds the quotations in a paragraph, and curls its quotation marks and apostrophes.
//
// Marks are often ambiguous or missing. Wherever they are, this *holds* the text that might be
// speech, which protects it as if it were, and raises a query.
import ./english
import ./marks
import ./nests { Nest }
import ./suggestions { Suggestions }
import ./tokens { Paragraph, Token }

// How many quotations of each kind are still open at the end of a paragraph.
pub data Open { doubles: Size = 0, singles: Size = 0 }

pub fn Open.is_any(self) -> Bool { @doubles > 0 or @singles > 0 }

// What's on either side of a mark. An opening bracket counts as a gap on the left, and a comma or
// the like as one on the right. An attribution is what leads up to speech, outside any quotation.
type Left = gap | dash | attribution | text
type Right = gap | word | symbol

type Facing = opens | closes | unclear

table facing_between(left: Left, right: Right) -> Facing {
  :gap                  | :gap    => :unclear
  :gap                  | _       => :opens
  :dash                 | :word   => :opens
  :dash or :attribution | :symbol => :unclear
  :text or :attribution | :word   => :unclear
  _                     | _       => :closes
}

// The escapes are reversed, ornamental and East Asian marks. U+FF02 is a full-width ".
table double_shape(mark: Str) -> Facing? {
  "\"" or "\u{ff02}"                      => :unclear
  "“" or "„" or "«" or "「" or "\u{201f}" => :opens
  "\u{2e42}" or "\u{275d}" or "\u{300a}"  => :opens
  "\u{301d}" or "\u{fe41}" or "\u{ff62}"  => :opens
  "”" or "»" or "」" or "\u{275e}"        => :closes
  "\u{300b}" or "\u{301e}" or "\u{301f}"  => :closes
  "\u{fe42}" or "\u{ff63}"                => :closes
  else                                    => none
}

// Wire services open a quotation with backticks.
fn is_single_mark(text: Str) -> Bool {
  text is "'" | "‘" | "’" | "‚" | "‹" | "›" | "『" | "』" | "`"
    or text is "\u{201b}" | "\u{275b}" | "\u{275c}" | "\u{fe43}" | "\u{fe44}" | "\u{ff07}"
}

type Scanner {
  doubles: Nest,
  singles: Nest,            // Single marks inside double ones aren't counted.
  may_have_opened: Bool,    // An earlier single mark might be the start of a quotation.
  has_year: Bool = false,   // An earlier single mark, outside double ones, was a year's.
  elision: Int? = none,     // The first mark like the one in 'Tis, where speech may start.
  held_from: Size? = none,  // The paragraph is held from this offset to its end.
}

fn Scanner.is_open(self) -> Bool { @doubles.depth > 0 or @singles.depth > 0 }

fn Scanner.hold(edit self, from: Size) { @held_from = min(from, @held_from else from) }

// `is_spoken` says, for each byte, whether it's speech or is held. `open` is for the next
// paragraph.
pub data Speech { is_spoken: List<Bool>, open: Open, suggestions: Suggestions }

// ## What's certain
//
// Whatever the scanner makes of unclear marks, it has to agree with these. They're worded without
// its tables, so that a slip in those is caught.

// Between them, these two have each character that Unicode gives the property Quotation_Mark, its
// ornamental marks, double angle brackets and the backtick.
spec fn is_double_quote(text: Str) -> Bool {
  text is "\"" | "“" | "”" | "„" | "\u{201f}" | "\u{ff02}" | "«" | "»" | "「" | "」"
    or text is "\u{2e42}" | "\u{301d}" | "\u{301e}" | "\u{301f}" | "\u{fe41}" | "\u{fe42}"
    or text is "\u{ff62}" | "\u{ff63}" | "\u{275d}" | "\u{275e}" | "\u{300a}" | "\u{300b}"
}

spec fn is_single_quote(text: Str) -> Bool {
  text is "'" | "‘" | "’" | "‚" | "‹" | "›" | "『" | "』" | "`"
    or text is "\u{201b}" | "\u{fe43}" | "\u{fe44}" | "\u{ff07}" | "\u{275b}" | "\u{275c}"
}

// Whether it's a double mark with a space or the paragraph's start before it, and a word after.
spec fn plainly_opens(paragraph: Paragraph, index: Int) -> Bool {
  (mark, next) = (paragraph.at(index), paragraph.at(index + 1))
  is_double_quote(mark.text)
    and mark.gap is not :nothing
    and next.gap is :nothing
    and next.is_wordlike()
    and next.text is not "," | ";" | ":" | "!" | "?" | ")" | "]" | "}" | "."
}

spec fn may_lead_into_quotation(token: Token) -> Bool {
  token.is_wordlike() or token.text is "," | ":"
}

// The fewest double quotations that can be open after the first `count` tokens. A mark closes one
// at most, and none if it plainly opens. If it's also in the middle of a line, it opens one more.
spec fn fewest_doubles(paragraph: Paragraph, open: Open, count: Int) -> Int {
  if not 0 < count <= paragraph.tokens.size { return open.doubles }

  mark = paragraph.tokens[count - 1]
  earlier = fewest_doubles(paragraph, open, count - 1)
  if not is_double_quote(mark.text) { return earlier }
  if not plainly_opens(paragraph, count - 1) { return max(earlier - 1, 0) }
  if mark.gap is :space and may_lead_into_quotation(paragraph.at(count - 2)) {
    earlier + 1
  } else {
    max(earlier, 1)
  }
}

// Whether a single quotation was carried in, and the first `count` tokens have no single mark apart
// from one that starts the paragraph.
spec fn is_in_single(paragraph: Paragraph, open: Open, count: Int) -> Bool {
  if not 1 < count <= paragraph.tokens.size { return open.singles > 0 }
  not is_single_quote(paragraph.tokens[count - 1].text) and is_in_single(paragraph, open, count - 1)
}

spec fn is_in_quotation(paragraph: Paragraph, open: Open, count: Int) -> Bool {
  fewest_doubles(paragraph, open, count) > 0 or is_in_single(paragraph, open, count)
}

spec fn has_no_marks(words: [Token]) -> Bool {
  every word in words {
    not is_double_quote(word.text) and not is_single_quote(word.text) and word.text != ">"
  }
}

spec fn covers(is_spoken: [Bool], paragraph: Paragraph, index: Int) -> Bool {
  every at in 0..is_spoken.size {
    if paragraph.at(index - 1).end() <= at < paragraph.at(index).end() { is_spoken[at] }
  }
}

// ## Reading a paragraph

// `open` is what the paragraph before this one left open.
pub fn scan(paragraph: Paragraph, open: Open) -> Speech {
  claim result.is_spoken.size == paragraph.text.size

  // Where a quotation is certainly open, the next token is speech, and so is the space before it.
  claim every index in 0..paragraph.tokens.size {
    if is_in_quotation(paragraph, open, index) { covers(result.is_spoken, paragraph, index) }
  }

  // Each that's certainly open at the end runs on into the next paragraph.
  claim result.open.doubles >= fewest_doubles(paragraph, open, paragraph.tokens.size)
  claim if is_in_single(paragraph, open, paragraph.tokens.size) { result.open.singles > 0 }

  // Nothing is held in a paragraph that has no marks, unless a quotation was carried in.
  claim if not open.is_any() and has_no_marks(paragraph.tokens) {
    not result.is_spoken.has(true) and not result.open.is_any()
  }

  var is_spoken = List.filled(paragraph.text.size, false), suggestions = Suggestions {}
  if paragraph.tokens.is_empty() { return Speech { is_spoken, open, suggestions } }

  var scanner = resume(paragraph, open, edit suggestions), left = Left.gap
  for index, token in paragraph.tokens {
    invariant is_spoken.size == paragraph.text.size
    invariant if index == 0 { left is :gap }
    invariant every at in 0..scanner.doubles.repeats_end {
      not may_lead_into_quotation(paragraph.at(at))
    }

    invariant scanner.doubles.depth >= fewest_doubles(paragraph, open, index)
    invariant if is_in_single(paragraph, open, index) { scanner.singles.depth > 0 }
    invariant every done in 0..index {
      if is_in_quotation(paragraph, open, done) { covers(is_spoken, paragraph, done) }
    }

    invariant if not open.is_any() and has_no_marks(paragraph.tokens) {
      not is_spoken.has(true)
        and not scanner.is_open()
        and scanner.held_from is none
        and scanner.elision is none
    }

    if token.gap is not :nothing { left = :gap }
    was_open = scanner.is_open()
    if left is :text and not was_open and follows_attribution(paragraph, index) {
      left = :attribution
    }

    facing = facing_between(left, right_of(paragraph, index))
    var has_opened = false
    if double_shape(token.text) is some(shape) {
      has_opened = scanner.read_double(paragraph, index, facing, shape, edit suggestions)
    } else if is_single_mark(token.text) {
      has_opened = scanner.read_single(paragraph, index, facing, edit suggestions)
    } else if token.text == ">" and starts_line(paragraph, index) {
      scanner.hold(token.start)  // This is a block quotation.
    } else if token.kind is not :address {
      curl_apostrophes(token, edit suggestions)
    }

    if was_open or scanner.is_open() {
      start = if was_open { paragraph.at(index - 1).end() } else { token.start }
      for at in start..token.end() { is_spoken[at] = true }
    }

    left = match token.text {
      "(" | "[" | "\{" => :gap
      "-" | "–" | "—" | ":" | "/" | "=" => :dash
      else => if has_opened { :gap } else if token.is_markup() { left } else { :text }
    }
  }

  // Speech that runs on has no closing mark to give it away.
  if scanner.elision is some(index) and scanner.held_from != some(0) {
    question = "Does this mark open a quotation, or is it an apostrophe?"
    scanner.doubt_end(paragraph.at(index), question, edit suggestions)
  }

  for at in (scanner.held_from else is_spoken.size)..is_spoken.size { is_spoken[at] = true }

  left_open = Open { doubles: scanner.doubles.depth, singles: scanner.singles.depth }
  Speech { is_spoken, open: left_open, suggestions }
}

// Each quotation that runs on should have an opening mark at the start of each paragraph.
fn resume(paragraph: Paragraph, open: Open, edit suggestions: Suggestions) -> Scanner {
  claim result.doubles.depth == open.doubles and result.singles.depth == open.singles
  claim every at in 0..result.doubles.repeats_end { not may_lead_into_quotation(paragraph.at(at)) }

  var scanner = Scanner {
    doubles: Nest(open.doubles),
    singles: Nest(open.singles),
    may_have_opened: open.singles > 0,
  }

  var unmarked = open
  for index, token in paragraph.tokens {
    invariant scanner.doubles.repeats_end <= index
    invariant every at in 0..index { not may_lead_into_quotation(paragraph.at(at)) }

    if token.kind is not :symbol { break }
    is_apostrophe = token.text == "’" and is_typed_elision(paragraph, index)
    if double_shape(token.text) is not none and unmarked.doubles > 0 {
      unmarked.doubles -= 1
      scanner.doubles.note_repeat(index)
    } else if is_single_mark(token.text) and not is_apostrophe and unmarked.singles > 0 {
      unmarked.singles -= 1
      scanner.singles.note_repeat(index)
    } else if not is_single_mark(token.text) and not token.is_markup() and token.text != ">" {
      break
    }
  }

  first = paragraph.at(0)
  has_mark = if open.singles > 0 {
    is_single_mark(first.text)
  } else {
    double_shape(first.text) is not none
  }

  if unmarked.is_any() or (open.is_any() and not has_mark) {
    suggestions.ask(first, :quotes, "An earlier quotation is still open. Is a mark missing?")

    // A mark that was taken for a repeat may then open another quotation.
    if unmarked != open { scanner.hold(0) }
  }

  scanner
}

fn follows_attribution(paragraph: Paragraph, index: Int) -> Bool {
  before = paragraph.at(index - 1).text
  before is "," | ":" or english.speech_verbs.has(before)
}

// The comma in "the '80s, '90s and since" is a list's, and the period in "Jr. '27" a name's.
fn may_start_speech(paragraph: Paragraph, index: Int) -> Bool {
  (earlier, before) = (paragraph.at(index - 2), paragraph.at(index - 1))
  follows_decade = earlier.kind is :number and earlier.text.ends_with("s") and before.text == ","
  may_start_sentence =
    paragraph.at(index + 1).position is not :inside_sentence and not before.has_capital()
  may_start_sentence or (follows_attribution(paragraph, index) and not follows_decade)
}

fn starts_line(paragraph: Paragraph, index: Int) -> Bool {
  var first = index
  while paragraph.at(first).gap is not :line_break and paragraph.at(first - 1).is_markup() {
    first -= 1
  }

  paragraph.at(first).gap is :line_break
}

fn right_of(paragraph: Paragraph, index: Int) -> Right {
  next = paragraph.at(index + 1)
  if next.gap is not :nothing or next.text is "," | ";" | ":" | "!" | "?" | ")" | "]" | "}" {
    :gap
  } else if next.text == "." and paragraph.at(index + 2).text != "." {
    :gap
  } else if next.is_wordlike() {
    :word
  } else {
    :symbol
  }
}

fn curl_apostrophes(token: Token, edit suggestions: Suggestions) {
  for at, byte in token.text.bytes {
    if byte == '\'' {
      suggestions.replace(token.start + at, token.start + at + 1, "’", :quotes)
    }
  }
}

fn curl(mark: Token, curly: Str, edit suggestions: Suggestions) {
  if mark.text is "\"" | "'" { suggestions.replace(mark.start, mark.end(), curly, :quotes) }
}

fn follows_figure(paragraph: Paragraph, index: Int) -> Bool {
  before = paragraph.at(index - 1)
  paragraph.at(index).gap is :nothing
    and (before.kind is :number and before.text.bytes[before.text.size - 1].is_digit()
      or before.text is "½" | "¼" | "¾")
}

fn has_words_after(paragraph: Paragraph, index: Int) -> Bool {
  paragraph.tokens[index + 1..].any(token => token.is_wordlike())
}

// ## Reading a mark

// Holds the whole paragraph, because this mark leaves it unclear where the speech is.
fn Scanner.doubt(edit self, mark: Token, question: Str, edit suggestions: Suggestions) {
  @hold(0)
  suggestions.ask(mark, :quotes, "{question} The paragraph's words were left alone.")
}

// Holds the rest of the paragraph, because the quotation might go on after this mark.
fn Scanner.doubt_end(edit self, mark: Token, question: Str, edit suggestions: Suggestions) {
  @hold(mark.start)
  suggestions.ask(mark, :quotes, "{question} The rest of the paragraph was left alone.")
}

// The mark closes a quotation, but perhaps not the outermost.
fn Scanner.doubt_close(edit self, mark: Token, edit suggestions: Suggestions) {
  if @held_from is not none { return }
  @doubt_end(mark, "Does this mark end the speech, or a quotation inside it?", edit suggestions)
}

const opens_inside_another = "This opens a quotation inside another. Is a mark missing?"

// Returns whether the mark opens a quotation.
fn Scanner.read_double(
  edit self,
  paragraph: Paragraph,
  index: Int,
  context: Facing,
  shape: Facing,
  edit suggestions: Suggestions,
) -> Bool {
  mark = paragraph.at(index)
  facing = if context is :unclear { shape } else { context }
  if shape is not :unclear and shape != facing {
    @doubt(mark, "Does this mark face the wrong way?", edit suggestions)
  }

  match facing {
    :unclear => {
      @doubt(mark, "Does this mark open a quotation or close one?", edit suggestions)
      @doubles.open_or_close(index)
    }
    :opens => {
      if @doubles.open(paragraph, index) is :inner {
        suggestions.ask(mark, :quotes, opens_inside_another)
      }

      curl(mark, "“", edit suggestions)
    }
    :closes => {
      may_be_inches = follows_figure(paragraph, index)
      if @doubles.depth == 0 and may_be_inches {
        suggestions.ask(mark, :quotes, "Does this mark mean inches?")
      } else if @doubles.depth == 0 or index == 0 {
        @doubt(mark, "Where does the quotation that ends here start?", edit suggestions)
        curl(mark, "”", edit suggestions)
      } else if may_be_inches and has_words_after(paragraph, index) {
        @doubt_end(mark, "Does this mark end the quotation, or mean inches?", edit suggestions)
      } else {
        curl(mark, "”", edit suggestions)
      }

      if @doubles.close(paragraph, index) is :doubtful { @doubt_close(mark, edit suggestions) }
    }
  }

  facing is :opens
}

// Returns whether the mark opens a quotation.
fn Scanner.read_single(
  edit self,
  paragraph: Paragraph,
  index: Int,
  facing: Facing,
  edit suggestions: Suggestions,
) -> Bool {
  mark = paragraph.at(index)
  if is_sure_apostrophe(paragraph, index) {
    curl(mark, "’", edit suggestions)
    return false
  }

  if paragraph.at(index + 1).kind is :year {
    curl(mark, "’", edit suggestions)
    if @doubles.depth == 0 { @has_year = true }
    return false
  }

  match facing {
    :opens if mark.text == "’" => @read_backward_single(paragraph, index, edit suggestions)
    :opens if starts_elision(paragraph, index) => @read_elision(paragraph, index, edit suggestions)
    :opens => {
      @open_single(paragraph, index, edit suggestions)
      return true
    }
    :closes => @close_single(paragraph, index, edit suggestions)
    :unclear => @read_unclear_single(paragraph, index, edit suggestions)
  }

  false
}

fn Scanner.open_single(edit self, paragraph: Paragraph, index: Int, edit suggestions: Suggestions) {
  mark = paragraph.at(index)
  curl(mark, "‘", edit suggestions)
  if @doubles.depth > 0 { return }

  @may_have_opened = true
  if @is_open() and not @singles.is_repeat(index) {
    @doubt(mark, opens_inside_another, edit suggestions)
  }

  _ = @singles.open(paragraph, index)
}

// The mark is taken for an apostrophe, though it may turn out to have opened a quotation.
fn Scanner.read_elision(
  edit self,
  paragraph: Paragraph,
  index: Int,
  edit suggestions: Suggestions,
) {
  curl(paragraph.at(index), "’", edit suggestions)
  if @doubles.depth > 0 { return }

  @may_have_opened = true
  if @elision is not none or not may_start_speech(paragraph, index) { return }
  may_be_inner = follows_attribution(paragraph, index) and paragraph.at(index + 1).is_capitalized()
  if not @is_open() or may_be_inner { @elision = index }
}

fn Scanner.read_unclear_single(
  edit self,
  paragraph: Paragraph,
  index: Int,
  edit suggestions: Suggestions,
) {
  is_height = follows_figure(paragraph, index) and paragraph.at(index + 1).kind is :number
  if @doubles.depth > 0 or is_height { return }
  @doubt(paragraph.at(index), "Does this mark open a quotation or close one?", edit suggestions)

  // In "said,'Go", a space is missing before a quotation.
  if follows_attribution(paragraph, index) and right_of(paragraph, index) is not :gap {
    @singles.ensure_open()
  }
}

// A ’ that starts a word is an apostrophe, or else an opening mark that faces the wrong way.
fn Scanner.read_backward_single(
  edit self,
  paragraph: Paragraph,
  index: Int,
  edit suggestions: Suggestions,
) {
  if @doubles.depth > 0 { return }
  @may_have_opened = true
  if is_typed_elision(paragraph, index) { return }

  question = "Does this mark face the wrong way, or is it an apostrophe?"
  @doubt_end(paragraph.at(index), question, edit suggestions)

  // A word such as ’Cats has no closing mark, so only what's plainly speech can run on.
  next = paragraph.at(index + 1)
  lacks_capital = next.is_wordlike() and not next.is_capitalized()
  if english.is_common_word(next.text)
      or (follows_attribution(paragraph, index) and not lacks_capital) {
    _ = @singles.open(paragraph, index)
  }
}

fn Scanner.close_single(
  edit self,
  paragraph: Paragraph,
  index: Int,
  edit suggestions: Suggestions,
) {
  (before, mark) = (paragraph.at(index - 1), paragraph.at(index))
  may_be_feet = follows_figure(paragraph, index) and not @may_have_opened and @doubles.depth == 0
  if not may_be_feet { curl(mark, "’", edit suggestions) }
  if @doubles.depth > 0 { return }

  // Speech can start just as a year does, and only a mark that's no apostrophe gives it away.
  may_end_false_year = @has_year and not may_take_apostrophe(before)
  if @singles.depth > 0 {
    if may_take_apostrophe(before) and has_words_after(paragraph, index) {
      @doubt_end(
        mark,
        "Does this mark end the quotation, or is it an apostrophe?",
        edit suggestions,
      )
    }

    if @singles.close(paragraph, index) is :doubtful { @doubt_close(mark, edit suggestions) }
  } else if @may_have_opened or may_end_false_year or not before.is_wordlike() {
    @doubt(mark, "Does a quotation end here, and where does it start?", edit suggestions)
  }
}

// ## Apostrophes

// These are the marks in U.S.'s and in rock 'n' roll.
fn is_sure_apostrophe(paragraph: Paragraph, index: Int) -> Bool {
  is_joined = paragraph.at(index).gap is :nothing and paragraph.at(index + 1).gap is :nothing
  (is_joined and paragraph.at(index + 1).text == "s")
    or is_clipped_and(paragraph, index - 1)
    or is_clipped_and(paragraph, index + 1)
}

fn is_clipped_and(paragraph: Paragraph, index: Int) -> Bool {
  paragraph.at(index).text == "n"
    and is_single_mark(paragraph.at(index - 1).text)
    and marks.may_be_apostrophe(paragraph.at(index + 1).text)
}

// Whether a mark that wasn't typed as ’ probably starts a word such as 'em, or a year.
fn starts_elision(paragraph: Paragraph, index: Int) -> Bool {
  is_likely_year(paragraph, index) or english.elided_starts.has(paragraph.at(index + 1).text)
}

// Whether a ’ is the apostrophe that it looks like, as in ’Tis, ’08 or "the ’Cats".
fn is_typed_elision(paragraph: Paragraph, index: Int) -> Bool {
  word = paragraph.at(index + 1).text.lower_ascii()
  is_possible_year(paragraph, index)
    or english.elided_starts.has(word)
    or english.rarely_elided_starts.has(word)
    or english.determiners.has(paragraph.at(index - 1).text.lower_ascii())
}

// A mark that isn't ’ usually opens speech, so a year needs evidence, as in '90s or "since '08".
// Unlike the forms in years.stet, any later closing mark in the paragraph casts doubt on these.
fn is_likely_year(paragraph: Paragraph, index: Int) -> Bool {
  (before, word) = (paragraph.at(index - 1), paragraph.at(index + 1).text)
  digits = word.trim_suffix("s")
  digits.size == 2
    and digits.bytes.all(byte => byte.is_digit())
    and (word.ends_with("s") or before.has_capital() or before.text is "of" | "in" | "since")
}

// A ’ is usually an apostrophe, so there it's speech that needs evidence, as in "said, ’20 came".
fn is_possible_year(paragraph: Paragraph, index: Int) -> Bool {
  word = paragraph.at(index + 1).text
  digit_count = word.bytes.find_where(byte => not byte.is_digit()) else word.size
  is_decade = word.ends_with("s") or word.ends_with("S")
  follows_said = paragraph.at(index - 1).text is "," | ":"
    and english.speech_verbs.has(paragraph.at(index - 2).text)
  digit_count == 2 and (is_decade or not follows_said)
}

// Whether a mark after this token could belong to it, as in students', runnin' or 6'.
fn may_take_apostrophe(token: Token) -> Bool {
  word = token.text.lower_ascii()
  token.kind is :number
    or english.elided_ends.has(word)
    or ["s", "x", "z", "in"].any(ending => word.ends_with(ending))
}
