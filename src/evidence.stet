// Judges from the words around a name whether it's a person's.
import ./english
import ./marks
import ./mentions { Mention }
import ./tokens { Paragraph }
import ./years

pub type Verdict =
  | person
  | thing
  | either  // Its last word is both a surname and a word for an institution, as Church is.
  | unknown

pub fn judge(paragraph: Paragraph, mention: Mention) -> Verdict {
  words = paragraph.tokens[mention.name_start..=mention.last]
  before = paragraph.at(mention.first - 1).text.lower_ascii()
  is_placed = english.determiners.has(before) or before is "in" | "at" | "on" | "near"
  if is_placed and mention.title is none { return :thing }
  if words.find_where(word => english.institution_words.has(word.text)) is some(index) {
    may_be_surname = index == words.size - 1 and english.institution_surnames.has(words[index].text)
    return if may_be_surname { :either } else { :thing }
  }

  if mention.title is not none { return :person }

  // In "the mayor of New York said", it isn't New York that speaks.
  if before is "of" | "from" | "for" | "with" { return :unknown }
  if follows(paragraph, mention) or ends_attribution(paragraph, mention) {
    :person
  } else {
    :unknown
  }
}

// Whether the words after a name show that it's a person's, as in `Ray said` or `Ray, a junior`.
pub fn follows(paragraph: Paragraph, mention: Mention) -> Bool {
  english.speech_verbs.has(paragraph.at(years.after_class_year(paragraph, mention.last)).text)
    or is_described(paragraph, mention)
}

// Whether it's `," said Ray`, and not `he said New York is big`.
fn ends_attribution(paragraph: Paragraph, mention: Mention) -> Bool {
  english.speech_verbs.has(paragraph.at(mention.first - 1).text)
    and marks.may_close(paragraph.at(mention.first - 2).text)
}

// Whether it's followed by an age, by "who" or by something like "a junior".
fn is_described(paragraph: Paragraph, mention: Mention) -> Bool {
  end = years.through_class_year(paragraph, mention.last)
  if paragraph.at(end + 1).text != "," { return false }
  (first, second) = (paragraph.at(end + 2), paragraph.at(end + 3))
  is_age = first.kind is :number and first.text.size <= 2 and second.text == ","

  // "A chemistry major" is a person, and "a major employer" needn't be.
  has_description = (english.descriptions.has(second.text) and second.text != "major")
    or english.descriptions.has(paragraph.at(end + 4).text)
  is_age or first.text == "who" or (first.text is "a" | "an" and has_description)
}
