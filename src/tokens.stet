// Splits a paragraph into words, numbers and symbols, and works out where its sentences start.
import unicode
import ./english
import ./marks
import ./years

const max_mail_user_size = 64  // RFC 5321's limit on what comes before the @

pub type Kind =
  | word        // It includes inner hyphens and apostrophes, and an abbreviation's period.
  | number      // It starts with a digit, as 5, 3.5, 2nd and 9-year-old do.
  | year        // The digits of a year such as '27. Its apostrophe is the token before.
  | address     // A web or mail address, which no rule changes.
  | possessive  // The 's at the end of a word or a number.
  | symbol      // Any other character.

// What separates a token from the one before it.
pub type Gap = nothing | space | line_break

pub type Position = starts_sentence | may_start_sentence | inside_sentence

pub data Token { text: Str, start: Size, kind: Kind, gap: Gap, position: Position }

pub fn Token.end(self) -> Size { @start + @text.size }

pub fn Token.is_capitalized(self) -> Bool { @kind is :word and starts_with_capital(@text) }

// Whether it's a word with a capital anywhere, as al-Hassan is.
pub fn Token.has_capital(self) -> Bool {
  @kind is :word and @text.chars.any(char => unicode.is_upper(char))
}

pub fn Token.is_wordlike(self) -> Bool { @kind is :word | :number | :year | :address }

pub fn Token.is_determiner(self) -> Bool { english.determiners.has(@text.lower_ascii()) }

// Whether it's a sign for emphasis, or can't be seen.
pub fn Token.is_markup(self) -> Bool {
  @text is "*" | "_" | "\u{feff}" | "\u{200b}" | "\u{200e}" | "\u{200f}" | "\u{2060}"
}

// Whether it's one or more initials, such as T. or J.K.
pub fn Token.is_initial(self) -> Bool {
  @is_capitalized()
    and @text.ends_with(".")
    and @text.split('.').all(part => part.char_count() <= 1)
}

pub fn starts_with_capital(text: Str) -> Bool { unicode.is_upper(char_at(text, 0)) }

pub fn capitalized(text: Str) -> Text {
  letter = text.first_chars(1)
  unicode.upper(letter) + text[letter.size..]
}

pub fn uncapitalized(text: Str) -> Text {
  letter = text.first_chars(1)
  unicode.lower(letter) + text[letter.size..]
}

pub data Paragraph { text: Str, tokens: List<Token> }

// Returns the token at an index. Rules look at their neighbors, so beyond either end of the
// paragraph there's an empty symbol on a line of its own.
pub fn Paragraph.at(self, index: Int) -> Token {
  @tokens.get(index) else Token {
    text: "",
    start: if index < 0 { 0 } else { @text.size },
    kind: :symbol,
    gap: :line_break,
    position: :starts_sentence,
  }
}

// Returns the text from one token through another.
pub fn Paragraph.span(self, first: Int, last: Int) -> Str {
  @text[@at(first).start..@at(last).end()]
}

// Whether any byte from one token through another is marked. There's a mark for each byte of the
// text.
pub fn Paragraph.overlaps(self, first: Int, last: Int, is_marked: [Bool]) -> Bool {
  is_marked[@at(first).start..@at(last).end()].has(true)
}

// `abbreviations` are the words of the sheet's titles that end in a period. English's own are
// always known.
pub fn read(text: Str, abbreviations: Set<Text> = Set()) -> Paragraph {
  var tokens = List<Token>(), at: Size = 0, gap = Gap.line_break
  while at < text.size {
    char = char_at(text, at)
    if char.is_space() {
      if char == '\n' { gap = :line_break } else if gap is :nothing { gap = :space }
      at += char.utf8_size()
      continue
    }

    follows_name = tokens.last() is some(last) and last.is_capitalized()
    (kind, size) = measure(text[at..], abbreviations, follows_name)
    whole = text[at..at + size]
    stem = if kind is :address { whole } else { without_possessive(whole) }
    tokens.push(Token { text: stem, start: at, kind, gap, position: :inside_sentence })
    if stem.size < size {
      tokens.push(Token {
        text: whole[stem.size..],
        start: at + stem.size,
        kind: :possessive,
        gap: :nothing,
        position: :inside_sentence,
      })
    }

    at += size
    gap = :nothing
  }

  mark_sentences(edit tokens, abbreviations)
  var paragraph = Paragraph { text, tokens }
  years.mark(edit paragraph)
  paragraph
}

// Returns a space at the end of the text.
fn char_at(text: Str, at: Size) -> Char {
  var rest = text[at..]
  rest.next_char() else ' '
}

fn is_word_char(char: Char) -> Bool {
  unicode.is_letter(char) or char.is_digit() or char is '\u{300}'..='\u{36f}' | '\u{ad}'
}

fn without_possessive(word: Str) -> Str {
  word.strip_suffix("'s") else word.strip_suffix("’s") else word
}

// Returns the kind and the size of the token that `rest` starts with.
fn measure(rest: Str, abbreviations: Set<Text>, follows_name: Bool) -> (Kind, Size) {
  first = char_at(rest, 0)
  if not is_word_char(first) { return (:symbol, first.utf8_size()) }

  word = rest[..word_size(rest)]
  after = rest[word.size..]
  if starts_address(word, after) { return (:address, word.size + address_tail(after).size) }
  if first.is_digit() { return (:number, word.size) }
  if not after.starts_with(".") { return (:word, word.size) }

  dotted = rest[..word.size + 1]
  letters = word.cut_last('-').1 else word  // the U.S in anti-U.S.
  is_abbreviation = match word {
    "I" => follows_name
    "No" | "no" | "p" => char_at(after[1..].trim_start(), 0).is_digit()
    else => abbreviations.has(dotted)
      or english.leading_abbreviations.has(dotted)
      or english.trailing_abbreviations.has(dotted)
      or (word.char_count() == 1 and unicode.is_upper(first))
      or (letters.has('.') and letters.split('.').all(part => part.char_count() <= 2))
  }

  (:word, if is_abbreviation { dotted.size } else { word.size })
}

fn word_size(rest: Str) -> Size {
  var size: Size = 0, previous = ' '
  while size < rest.size {
    char = char_at(rest, size)
    next = char_at(rest, size + char.utf8_size())
    is_inside = match char {
      '-' | '\u{2010}' | '\u{2011}' | '.' | '&' | '@' | '_' => is_word_char(next)
      '\'' | '’' => unicode.is_letter(next) and not may_open_speech(rest[..size], next)
      ',' | ':' | '/' => previous.is_digit() and next.is_digit()
      else => is_word_char(char)
    }

    if not is_inside { break }
    size += char.utf8_size()
    previous = char
  }

  size
}

// Whether a mark between these is like the one in "said'I", and not in "d'Angelo" or "Ja'Marr".
fn may_open_speech(word: Str, next: Char) -> Bool {
  unicode.is_upper(next) and word.size > 2 and unicode.is_lower(char_at(word, 0))
}

fn starts_address(word: Str, after: Str) -> Bool {
  if word.has('@') or word.starts_with("www.") or after.starts_with("://") { return true }
  match char_at(after, 0) {
    '/' => is_host(word)
    '?' | '#' | ':' => is_host(word) and is_word_char(char_at(after, 1))
    '+' => {
      (_, rest) = unicode.split_prefix_where(
        after.first_bytes(max_mail_user_size),
        char => is_word_char(char) or char is '+' | '-' | '.' | '_',
      )
      rest.starts_with("@")
    }
    else => false
  }
}

// Whether it's like x.edu, 3m.com or 10.0.0.1, and not like 3.5km.
fn is_host(word: Str) -> Bool {
  ending = word.cut_last('.').1 else return false
  not char_at(word, 0).is_digit() or not char_at(ending, 0).is_digit() or word.count(".") == 3
}

// Returns the rest of an address, without the sentence's punctuation. It stops at any quotation
// mark, so that an address never hides one.
fn address_tail(rest: Str) -> Str {
  (tail, _) = unicode.split_prefix_where(
    rest,
    char => is_word_char(char) or (char is '!'..='~' and char is not '"' | '\'' | '`'),
  )
  (kept, _) = unicode.split_suffix_where(tail, char => char is '.' | ',' | ';' | '!' | '?' | ')')
  kept
}

fn mark_sentences(edit tokens: List<Token>, abbreviations: Set<Text>) {
  var expected = Position.starts_sentence, previous: Str = ""
  for edit token in tokens {
    if not token.is_wordlike() {
      expected = position_after_symbol(token.text, previous, expected)
    } else {
      // A capital is the only sign of a sentence after a colon, or after a headline.
      follows_break = previous == ":" or token.gap is :line_break
      token.position = match expected {
        :inside_sentence if follows_break and token.is_capitalized() => :may_start_sentence
        :may_start_sentence if token.kind is :word and not token.is_capitalized() =>
          :inside_sentence
        else => expected
      }

      leads = token.is_initial() and token.text.count(".") == 1
        or abbreviations.has(token.text)
        or english.leading_abbreviations.has(token.text)
        or token.text is "No." | "no." | "p."
      expected = if token.text.ends_with(".") and not leads {
        :may_start_sentence
      } else {
        :inside_sentence
      }
    }

    previous = token.text
  }
}

fn position_after_symbol(symbol: Str, previous: Str, expected: Position) -> Position {
  match symbol {
    "." => if previous == "." { :may_start_sentence } else { :starts_sentence }
    "?" | "!" => :starts_sentence
    "…" => :may_start_sentence
    "," | ";" => :inside_sentence
    // The sentence often goes on, as in: "Why?" Lopez asked.
    _ if previous is "?" | "!" and marks.may_close_aside(symbol) => :may_start_sentence
    else => expected
  }
}
