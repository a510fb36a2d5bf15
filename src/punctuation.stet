// Fixes spacing and dashes, and queries the commas and periods that the style may want moved.
import ./marks
import ./sheet { Dashes, Sheet }
import ./suggestions { Suggestions }
import ./tokens { Paragraph }

pub fn check(paragraph: Paragraph, sheet: Sheet, edit suggestions: Suggestions) {
  for index in 0..paragraph.tokens.size {
    if sheet.single_spaces is some(true) { fix_space_before(paragraph, index, edit suggestions) }
    if sheet.dashes is some(style) { fix_dash(paragraph, index, style, edit suggestions) }
    if sheet.serial_comma is some(is_wanted) {
      check_serial_comma(paragraph, index, is_wanted, edit suggestions)
    }

    if sheet.commas_inside_quotes is some(true) {
      check_closing_mark(paragraph, index, edit suggestions)
    }
  }
}

// Indents and tabs are left alone.
fn fix_space_before(paragraph: Paragraph, index: Int, edit suggestions: Suggestions) {
  (before, token, after) = (paragraph.at(index - 1), paragraph.at(index), paragraph.at(index + 1))
  space = paragraph.text[before.end()..token.start]
  if token.gap is not :space or not space.trim_chars(" ").is_empty() { return }

  // The periods of ".5" and ". . ." keep their spaces.
  is_stray = (before.is_wordlike() or before.kind is :possessive)
    and token.text is "," | ";" | "." | "?" | "!"
    and after.gap is not :nothing
    and after.text != "."
  now = if is_stray { "" } else { " " }
  if space != now {
    suggestions.replace(before.end(), token.start, now, :punctuation)
  }
}

// A dash is an em dash or two hyphens, with something before and after it on its line.
fn fix_dash(paragraph: Paragraph, first: Int, style: Dashes, edit suggestions: Suggestions) {
  (token, second) = (paragraph.at(first), paragraph.at(first + 1))
  is_doubled = token.text == "-" and second.text == "-" and second.gap is :nothing
  if token.text != "—" and not is_doubled { return }

  after = paragraph.at(if is_doubled { first + 2 } else { first + 1 })
  before = paragraph.at(first - 1)
  is_in_rule = before.text is "-" | "—" or after.text is "-" | "—"

  // as in "use --help"
  is_flag = is_doubled and token.gap is not :nothing and after.gap is :nothing
  if is_in_rule or is_flag { return }

  // A line break stays where it is, in place of a space.
  space = match style {
    :spaced => " "
    :closed => ""
  }

  (start, leading) = if token.gap is :line_break {
    (token.start, "")
  } else {
    (before.end(), space)
  }

  dash_end = if is_doubled { second.end() } else { token.end() }
  (end, trailing) = if after.gap is :line_break { (dash_end, "") } else { (after.start, space) }
  now = "{leading}—{trailing}"
  if paragraph.text[start..end] != now { suggestions.replace(start, end, now, :punctuation) }
}

// Only a reader can tell a list from "On Monday, Kim and Ray left", so this never changes anything.
fn check_serial_comma(
  paragraph: Paragraph,
  index: Int,
  is_wanted: Bool,
  edit suggestions: Suggestions,
) {
  conjunction = paragraph.at(index)
  if conjunction.text is not "and" | "or" { return }
  has_comma = paragraph.at(index - 1).text == ","
  if has_comma == is_wanted { return }

  // Look for a comma before an item of one word or two.
  item_end = if has_comma { index - 2 } else { index - 1 }
  item_size = if paragraph.at(item_end - 1).is_wordlike() { 2 } else { 1 }
  if paragraph.at(item_end).is_wordlike() and paragraph.at(item_end - item_size).text == "," {
    advice = if is_wanted { "a comma" } else { "no comma" }
    question = "Is this a list? If so, the style is {advice} before “{conjunction.text}”."
    suggestions.ask(conjunction, :punctuation, question)
  }
}

// Moving it would put something into a quotation, so that's left to the writer.
fn check_closing_mark(paragraph: Paragraph, index: Int, edit suggestions: Suggestions) {
  (word, mark, token) = (paragraph.at(index - 2), paragraph.at(index - 1), paragraph.at(index))
  if token.text is "," | "."
      and marks.may_close_double(mark.text)
      and word.kind is :word | :possessive {
    suggestions.ask(token, :punctuation, "The style puts this inside the quotation marks. Move it?")
  }
}
