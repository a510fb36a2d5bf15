// Finds the years that are written with an apostrophe, in the forms that README.md lists.
//
// Speech in single marks can start with a number too, and taking it for a year would cost it its
// protection. So each form needs more than the mark and its two digits.
import unicode
import ./english
import ./tokens { Paragraph, Token }

// Changes the kind of each year's digits from :number to :year.
pub fn mark(edit paragraph: Paragraph) {
  for index in 0..paragraph.tokens.size {
    if may_be_year(paragraph, index) and is_in_known_form(paragraph, index) {
      paragraph.tokens[index].kind = :year
    }
  }
}

// Whether it's two digits with a mark before them, and the mark isn't for feet, as in 5'10.
fn may_be_year(paragraph: Paragraph, index: Int) -> Bool {
  digits = paragraph.at(index)
  if digits.text.size != 2 or not digits.text.bytes.all(byte => byte.is_digit()) { return false }
  apostrophe = paragraph.at(index - 1)
  apostrophe.text is "'" | "‘" | "’"
    and digits.gap is :nothing
    and (apostrophe.gap is not :nothing or not paragraph.at(index - 2).is_wordlike())
}

fn is_in_known_form(paragraph: Paragraph, index: Int) -> Bool {
  (earlier, before) = (paragraph.at(index - 3), paragraph.at(index - 2))
  is_class = before.text == "of" and earlier.text.lower_ascii() is "class" | "classes"
  is_in_parentheses = before.text == "(" and paragraph.at(index + 1).text == ")"
  follows_name =
    before.text == "," and may_end_name(paragraph, index - 3) and ends_phrase(paragraph, index)
  ends_pair = earlier.kind is :year and (is_dash(before) or is_joining_word(before))
  is_class or is_in_parentheses or follows_name or starts_pair(paragraph, index) or ends_pair
}

// Its capital needn't come first, as in al-Hassan, and "However" or "Monday" isn't a name.
fn may_end_name(paragraph: Paragraph, index: Int) -> Bool {
  token = paragraph.at(index)
  is_surname = english.is_common_name(token.text) and paragraph.at(index - 1).is_capitalized()
  token.text.chars.any(char => unicode.is_upper(char))
    and not english.weekdays.has(token.text)
    and (token.position is :inside_sentence or is_surname or not english.is_common_word(token.text))
}

// Whether punctuation or the end of a byline comes next, and not more words or an ellipsis.
fn ends_phrase(paragraph: Paragraph, index: Int) -> Bool {
  next = paragraph.at(index + 1)
  match next.text {
    "" | "," | ";" | ":" | "?" | "!" | ")" => true
    "." => paragraph.at(index + 2).text != "."
    "\"" | "”" => next.gap is :nothing
    else => next.gap is :line_break and next.is_capitalized()
  }
}

// A word or another year has to lead up to "'20 and '21", which could otherwise start speech.
fn starts_pair(paragraph: Paragraph, index: Int) -> Bool {
  link = paragraph.at(index + 1)
  is_led_up_to = paragraph.at(index - 2).kind is :word
    or (paragraph.at(index - 2).text == "," and paragraph.at(index - 3).kind is :year)
  may_be_year(paragraph, index + 3) and (is_dash(link) or (is_joining_word(link) and is_led_up_to))
}

fn is_dash(token: Token) -> Bool { token.text is "-" | "–" }

fn is_joining_word(token: Token) -> Bool { token.text is "to" | "through" | "and" | "or" }

// Given the last token of a name, returns the last of the class year after it, which is the 27 in
// "Liu, '27," and the parenthesis in "Kim ('29)". If there's no class year, it returns `last`.
pub fn through_class_year(paragraph: Paragraph, last: Int) -> Int {
  if paragraph.at(last + 3).kind is not :year { return last }
  match paragraph.at(last + 1).text {
    "," if ends_phrase(paragraph, last + 3) => last + 3
    "(" if paragraph.at(last + 4).text == ")" => last + 4
    else => last
  }
}

// Returns the token that the sentence goes on with after a name, any class year and its commas.
pub fn after_class_year(paragraph: Paragraph, last: Int) -> Int {
  end = through_class_year(paragraph, last)
  if paragraph.at(end).kind is :year and paragraph.at(end + 1).text == "," {
    end + 2
  } else {
    end + 1
  }
}

// The same, but it also passes over a year that has no comma, as in "Liu '27".
pub fn after_any_year(paragraph: Paragraph, last: Int) -> Int {
  if may_be_year(paragraph, last + 2) { last + 3 } else { after_class_year(paragraph, last) }
}
