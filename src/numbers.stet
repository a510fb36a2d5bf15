// Spells out small numbers and those that start a sentence, and puts the others in figures.
import unicode
import ./english
import ./number_words
import ./sheet { Sheet }
import ./suggestions { Suggestions }
import ./tokens { Paragraph, Token }
import ./years

type Decision = keep | write(Text) | ask(Text)

pub fn check(paragraph: Paragraph, sheet: Sheet, edit suggestions: Suggestions) {
  threshold = sheet.spell_out_below else return
  for index, token in paragraph.tokens {
    decision = match token.kind {
      :number => decide_figure(paragraph, index, sheet, threshold)
      :word => decide_word(paragraph, index, sheet, threshold)
      :year | :address | :possessive | :symbol => continue
    }

    match decision {
      :keep => {}
      :write(now) => suggestions.rewrite(paragraph, index, index, now, :numbers)
      :ask(question) => suggestions.ask(token, :numbers, question)
    }
  }
}

fn decide_figure(paragraph: Paragraph, index: Int, sheet: Sheet, threshold: Int) -> Decision {
  token = paragraph.at(index)
  if is_list_label(paragraph, index) { return :keep }

  spelled = number_words.spell_out(token.text)
  is_plain = stands_alone(paragraph, index)
  is_doubtful = is_in_series(paragraph, index) or may_be_in_name(paragraph, index)
  if token.position is :starts_sentence {
    if is_year(token.text) { return :keep }
    if spelled is some((_, words)) and is_plain and not is_doubtful {
      return :write(tokens.capitalized(words))
    }

    return :ask("Can this sentence be recast, so that it doesn't start with a figure?")
  }

  (value, words) = spelled else return :keep
  if value >= threshold or not is_plain or takes_figures(paragraph, index, sheet) { return :keep }
  if token.position is :may_start_sentence {
    :ask("Does a sentence start here? The style is “{words}”, with a capital if so.")
  } else if is_doubtful {
    :ask("Is this a score, a range or part of a name? If not, the style is “{words}”.")
  } else {
    :write(words)
  }
}

// A number with a capital starts a sentence or is in a name, so it isn't looked at.
fn decide_word(paragraph: Paragraph, index: Int, sheet: Sheet, threshold: Int) -> Decision {
  token = paragraph.at(index)
  value = number_words.value_of(token.text) else return :keep
  has_unit = is_unit(paragraph, index + 1, sheet)
  if token.position is not :inside_sentence or not stands_alone(paragraph, index) { return :keep }
  if value < threshold and not has_unit { return :keep }

  if is_in_series(paragraph, index) {
    :ask("Is this part of a range or a larger number? If not, the style is “{value}”.")
  } else if value == 1 and not has_unit {
    :ask("Is this a number? If so, the style is “1”.")
  } else {
    :write("{value}")
  }
}

fn is_year(text: Str) -> Bool {
  text.trim_suffix("s").parse_digits(10) is some(year) and 1000 <= year <= 2999
}

// Whether it's like "1." at the start of a line, or "(1)".
fn is_list_label(paragraph: Paragraph, index: Int) -> Bool {
  (before, after) = (paragraph.at(index - 1).text, paragraph.at(index + 1).text)
  (before == "(" and after == ")")
    or (before == "[" and after == "]")
    or (paragraph.at(index).gap is :line_break and after is "." | ")")
}

// Whether no symbol is attached to the number, as one is in $5, 5%, -5 and 5'.
fn stands_alone(paragraph: Paragraph, index: Int) -> Bool {
  (before, after) = (paragraph.at(index - 1), paragraph.at(index + 1))
  is_free_before = paragraph.at(index).gap is not :nothing
    or before.text is "(" | "[" | "—"
    or (before.text == "-" and paragraph.at(index - 2).text == "-")
  is_free_after = after.gap is not :nothing
    or after.text is "," | "." | ";" | ":" | "!" | "?" | ")" | "]" | "—"
    or (after.text == "-" and paragraph.at(index + 2).text == "-")
  is_free_before
    and is_free_after
    and before.text is not "$" | "£" | "€" | "#"
    and after.text != "%"
}

fn is_unit(paragraph: Paragraph, index: Int, sheet: Sheet) -> Bool {
  sheet.figures_before.has(unicode.lower(paragraph.at(index).text).replace("’", "'"))
}

// Whether it's a date, an age as in "Ann Ray, 9," or next to one of the sheet's words for figures.
fn takes_figures(paragraph: Paragraph, index: Int, sheet: Sheet) -> Bool {
  (before, after) = (paragraph.at(index - 1).text, paragraph.at(index + 1).text)
  is_age = before == "," and after is "," | "." and ends_name(paragraph, index - 2)
  starts_range = is_link(after) and is_numeric(paragraph.at(index + 2))
  is_age
    or english.months.has(before)
    or english.months.has(after)
    or sheet.figures_after.has(unicode.lower(before))
    or is_unit(paragraph, index + 1, sheet)
    or (starts_range and is_unit(paragraph, index + 3, sheet))
}

// Whether a name ends at this token, alone or with a class year as in "Liu, '27" or "Kim ('29)".
fn ends_name(paragraph: Paragraph, index: Int) -> Bool {
  [index, index - 3, index - 4].any(
    last => paragraph.at(last).is_capitalized()
      and years.through_class_year(paragraph, last) == index
  )
}

fn is_link(word: Str) -> Bool {
  word is "to" | "or" | "and" | "through" | "by" | "x" | "-" | "–" | ","
}

fn is_numeric(token: Token) -> Bool {
  word = token.text.lower_ascii()
  token.kind is :number
    or number_words.value_of(word) is not none
    or word is "hundred" | "thousand" | "dozen" | "point" | "½" | "¼" | "¾"
}

// Whether there's another number beside it, as in "3 1/2", "3 to 2" or "a hundred and ten".
fn is_in_series(paragraph: Paragraph, index: Int) -> Bool {
  if paragraph.at(index + 1).text == "and" and paragraph.at(index + 3).text == "half" {
    return true
  }

  [-1, 1].any(step => {
    (near, far) = (paragraph.at(index + step), paragraph.at(index + 2 * step))
    is_numeric(near) or (is_link(near.text) and is_numeric(far) and not is_year(far.text))
  })
}

// Whether it's next to a proper noun, as in "Apollo 8" or "5 Main Street".
fn may_be_in_name(paragraph: Paragraph, index: Int) -> Bool {
  [paragraph.at(index - 1), paragraph.at(index + 1)].any(
    token => token.is_capitalized() and not english.is_common_word(token.text)
  )
}
