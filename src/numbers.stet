// Spells out small numbers and those that start a sentence, and puts the others in figures.
import ./changes { Proposal }
import ./english
import ./number_words
import ./sheet { Sheet }
import ./suggestions { Suggestions }
import ./tokens { Paragraph, Position, Token }
import ./years

type Decision = keep | write(Text) | ask(Text)

// One number. Its style goes by the words around it as the sheet spells them, so those are what
// `paragraph` has. Where its sentence starts, and any symbol on it, are as the writer typed them.
data Site { paragraph: read Paragraph, index: Int, position: Position, is_plain: Bool }

pub fn check(
  typed: Paragraph,
  respellings: [Proposal],
  sheet: Sheet,
  edit suggestions: Suggestions,
) {
  threshold = sheet.spell_out_below else return
  if not typed.tokens.any(token => is_number(token)) { return }

  rewritten = changes.apply(typed.text, List.filled(typed.text.size, false), respellings)
  respelled = if respellings.is_empty() {
    none
  } else {
    tokens.read(rewritten.text, sheet.abbreviations)
  }

  for index, token in typed.tokens {
    if not is_number(token) or (token.kind is :number and is_list_label(typed, index)) { continue }

    // A number that's part of a respelled phrase may be gone, and is then judged as it was typed.
    (position, is_plain) = (token.position, stands_alone(typed, index))
    site = if respelled is some(paragraph)
        and find(paragraph, token.text, rewritten.corrected_offset(token.start)) is some(found) {
      Site { paragraph, index: found, position, is_plain }
    } else {
      Site { paragraph: typed, index, position, is_plain }
    }

    decision = if token.kind is :number {
      decide_figure(site, sheet, threshold)
    } else {
      decide_word(site, sheet, threshold)
    }

    match decision {
      :keep => {}
      :write(now) => suggestions.rewrite(typed, index, index, now, :numbers)
      :ask(question) => suggestions.ask(token, :numbers, question)
    }
  }
}

// A number with a capital starts a sentence or is in a name, so it isn't looked at.
fn is_number(token: Token) -> Bool {
  token.kind is :number or (token.kind is :word and number_words.value_of(token.text) is not none)
}

// Returns the index of the token with this text that starts at this offset.
fn find(paragraph: Paragraph, text: Str, offset: Size) -> Size? {
  index = paragraph.tokens.partition_point(token => token.start < offset)
  if paragraph.at(index).start == offset and paragraph.at(index).text == text {
    index
  } else {
    none
  }
}

// The period of a word that takes a figure, as in "Fig. 3", doesn't end a sentence.
fn Site.position_in_sentence(self, sheet: Sheet) -> Position {
  is_labeled =
    @position is not :inside_sentence and sheet.figures_after.is_before(@paragraph, @index)
  if is_labeled { return :inside_sentence }

  (word, period) = (@paragraph.at(@index - 2), @paragraph.at(@index - 1))
  if period.text != "." { return @position }
  is_decimal_point = period.gap is :space and @paragraph.at(@index).gap is :nothing
  if is_decimal_point { return :inside_sentence }
  if english.figure_labels.has(word.text.lower_ascii()) { :may_start_sentence } else { @position }
}

fn decide_figure(site: Site, sheet: Sheet, threshold: Int) -> Decision {
  Site { paragraph, index, is_plain, .. } = site
  token = paragraph.at(index)
  position = site.position_in_sentence(sheet)
  spelled = number_words.spell_out(token.text)
  is_doubtful = is_in_series(paragraph, index) or proper_neighbors(paragraph, index) > 0
  if position is :starts_sentence {
    if is_year(token.text) { return :keep }
    may_be_time =
      precedes_am_i(paragraph, index) and sheet.figures_before.is_after(paragraph, index)
    if spelled is some((_, words)) and is_plain and not is_doubtful and not may_be_time {
      return :write(tokens.capitalized(words))
    }

    return :ask("Can this sentence be recast, so that it doesn't start with a figure?")
  }

  (value, words) = spelled else return :keep
  if value >= threshold or not is_plain or takes_figures(paragraph, index, sheet) { return :keep }
  if position is :may_start_sentence {
    :ask("Does a sentence start here? The style is “{words}”, with a capital if so.")
  } else if is_doubtful {
    :ask("Is this a score, a range or part of a name? If not, the style is “{words}”.")
  } else if may_be_hour(paragraph, index) {
    :ask("Is this a time? If not, the style is “{words}”.")
  } else {
    :write(words)
  }
}

// Whether it's like the 7 in "at 7 on Friday", "at 7 Friday" or "It begins at 7."
fn may_be_hour(paragraph: Paragraph, index: Int) -> Bool {
  next = paragraph.at(index + 1).text
  paragraph.at(index - 1).text.lower_ascii() == "at"
    and paragraph.at(index).text.parse_digits(10) is not none
    and (next.lower_ascii() == "on"
      or english.weekdays.has(next)
      or ends_sentence(paragraph, index))
}

fn ends_sentence(paragraph: Paragraph, index: Int) -> Bool {
  is_in_brackets = paragraph.at(index + 1).text is ")" | "]"
  next = paragraph.at(if is_in_brackets { index + 2 } else { index + 1 })
  next.text is "." | "?" | "!" or next.position is not :inside_sentence
}

fn decide_word(site: Site, sheet: Sheet, threshold: Int) -> Decision {
  Site { paragraph, index, is_plain, .. } = site
  value = number_words.value_of(paragraph.at(index).text) else return :keep
  has_unit = sheet.figures_before.is_after(paragraph, index)
  if site.position_in_sentence(sheet) is not :inside_sentence or not is_plain { return :keep }
  if value < threshold and not has_unit { return :keep }

  if is_in_series(paragraph, index) {
    :ask("Is this part of a range or a larger number? If not, the style is “{value}”.")
  } else if precedes_am_i(paragraph, index) {
    :ask("Is this a time? If so, the style is “{value}”.")
  } else if proper_neighbors(paragraph, index) == 2 and not has_unit {
    :ask("Is this part of a name? If not, the style is “{value}”.")
  } else if value == 1 and not has_unit {
    :ask("Is this a number? If so, the style is “1”.")
  } else {
    :write("{value}")
  }
}

// The "am" is a verb in "Which one am I?", and a unit in "At five am I woke".
fn precedes_am_i(paragraph: Paragraph, index: Int) -> Bool {
  paragraph.at(index + 1).text == "am" and paragraph.at(index + 2).text is "I" | "i"
}

fn is_year(text: Str) -> Bool {
  text.trim_suffix("s").parse_digits(10) is some(year) and 1000 <= year <= 2999
}

// Whether it's like "1." at the start of a line, or "(1)".
fn is_list_label(paragraph: Paragraph, index: Int) -> Bool {
  (before, after) = (paragraph.at(index - 1).text, paragraph.at(index + 1).text)
  (before == "(" and after == ")")
    or (before == "[" and after == "]")
    or (paragraph.at(index).gap is :line_break and after is "." | ")")
}

// Whether no symbol is attached to the number, as one is in $5, 5%, -5 and 5'.
fn stands_alone(paragraph: Paragraph, index: Int) -> Bool {
  (before, after) = (paragraph.at(index - 1), paragraph.at(index + 1))
  is_free_before = paragraph.at(index).gap is not :nothing
    or before.text is "(" | "[" | "—"
    or (before.text == "-" and paragraph.at(index - 2).text == "-")
  is_free_after = after.gap is not :nothing
    or after.text is "," | "." | ";" | ":" | "!" | "?" | ")" | "]" | "—"
    or (after.text == "-" and paragraph.at(index + 2).text == "-")

  // The sign in "3 $5 bills" is the next number's.
  is_price = is_currency(after) and paragraph.at(index + 2).kind is not :number
  is_free_before
    and is_free_after
    and not (before.text == "#" or is_currency(before))
    and not (after.text == "%" or is_price)
}

fn is_currency(token: Token) -> Bool {
  token.kind is :symbol
    and token.text.chars.any(char => char is '$' | '¢' | '£' | '¥' | '\u{20a0}'..='\u{20c0}')
}

// Whether it's a date, an age as in "Ann Ray, 9," or next to one of the sheet's words for figures.
fn takes_figures(paragraph: Paragraph, index: Int, sheet: Sheet) -> Bool {
  (before, after) = (paragraph.at(index - 1).text, paragraph.at(index + 1).text)
  is_age = before == "," and after is "," | "." and ends_name(paragraph, index - 2)
  starts_range = is_link(after) and is_numeric(paragraph.at(index + 2))
  is_age
    or english.months.has(before)
    or english.months.has(after)
    or sheet.figures_after.is_before(paragraph, index)
    or sheet.figures_before.is_after(paragraph, index)
    or (starts_range and sheet.figures_before.is_after(paragraph, index + 2))
}

// Whether a name ends at this token, alone or with a class year as in "Liu, '27" or "Kim ('29)".
fn ends_name(paragraph: Paragraph, index: Int) -> Bool {
  [index, index - 3, index - 4].any(
    last => paragraph.at(last).is_capitalized()
      and years.through_class_year(paragraph, last) == index
  )
}

fn is_link(word: Str) -> Bool {
  word is "to" | "or" | "and" | "through" | "by" | "x" | "-" | "–" | ","
}

fn is_numeric(token: Token) -> Bool {
  word = token.text.lower_ascii()
  token.kind is :number
    or number_words.value_of(word) is not none
    or word is "hundred" | "thousand" | "dozen" | "point" | "½" | "¼" | "¾"
}

// Whether there's another number beside it, as in "3 1/2", "3 to 2" or "a hundred and ten".
fn is_in_series(paragraph: Paragraph, index: Int) -> Bool {
  if paragraph.at(index + 1).text == "and" and paragraph.at(index + 3).text == "half" {
    return true
  }

  [-1, 1].any(step => {
    (near, far) = (paragraph.at(index + step), paragraph.at(index + 2 * step))
    is_numeric(near) or (is_link(near.text) and is_numeric(far) and not is_year(far.text))
  })
}

// Counts the proper nouns next to it, as in "iPhone 6", "5 Main Street" or "Corrie ten Boom".
fn proper_neighbors(paragraph: Paragraph, index: Int) -> Size {
  [paragraph.at(index - 1), paragraph.at(index + 1)].count(
    token => token.has_capital() and not english.is_common_word(token.text)
  )
}
