// Tells a headline or a byline from the story. Its names aren't shortened, and aren't first
// mentions.
import ./english
import ./marks
import ./tokens { Paragraph }

// A headline or a byline has no punctuation to end a sentence. Just inside a closing mark, an
// abbreviation's period counts only if someone is speaking, since "E.T." may end a headline.
pub fn is_headline_or_byline(paragraph: Paragraph) -> Bool {
  last = paragraph.tokens.size - 1
  ends_in_speech = marks.may_close_double(paragraph.at(last).text)
    and paragraph.tokens.any(token => english.speech_verbs.has(token.text))
  ending = paragraph.at(if ends_in_speech { last - 1 } else { last }).text
  not ending.ends_with(".")
    and ending is not ":" | ","
    and not paragraph.tokens.any(token => token.text is "." | "?" | "!")
}
