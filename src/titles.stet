// Styles the title before a name, and says when there's more to it than the title that was found.
import ./english
import ./evidence
import ./marks
import ./mentions { Mention }
import ./sheet { Sheet }
import ./suggestions { Suggestions }
import ./tokens { Paragraph }

// Gives a mention's title its preferred form, or queries it.
pub fn restyle(
  paragraph: Paragraph,
  mention: Mention,
  sheet: Sheet,
  edit suggestions: Suggestions,
) {
  title = mention.title else return
  now = mention.capitalized_if_first(paragraph, title)
  last = mention.name_start - 1
  if paragraph.span(mention.first, last) == now { return }

  may_be_thing = evidence.judge(paragraph, mention) is :thing | :either
    and not sheet.has_person(mention.name(paragraph))
  if may_be_thing or mention.title_ends_line(paragraph) {
    question = "Is this a person's title? If so, the style is “{now}”."
    suggestions.ask_about(paragraph, mention.first, last, :titles, question)
  } else {
    suggestions.rewrite(paragraph, mention.first, last, now, :titles)
  }
}

// Whether what comes just before a mention's title may belong with it, as "former" does.
pub fn may_have_modifier(paragraph: Paragraph, mention: Mention) -> Bool {
  var index = mention.first - 1
  while paragraph.at(index).is_markup() and paragraph.at(index).gap is not :line_break {
    index -= 1
  }

  (earlier, token) = (paragraph.at(index - 1), paragraph.at(index))
  match token.text.lower_ascii() {
    "/" | "past" => true
    "." => english.is_abbreviated_modifier(earlier.text)
    "'s" | "’s" => not english.contracted_subjects.has(earlier.text.lower_ascii())
    // as in girls' Coach, "Hamlet" Director and Secretary–Treasurer
    _ if marks.may_close(token.text) or token.text == "–" =>
      token.gap is :nothing and earlier.is_wordlike()
    "and" | "&" => english.titles.has(earlier.text)
    "first" | "next" | "last" | "then" => earlier.is_determiner() or earlier.kind is :possessive
    else => token.is_determiner()
      or (token.is_wordlike()
        and not english.is_common_word(token.text)
        and not english.speech_verbs.has(token.text))
  }
}

// This title may come before a spouse's full name.
pub fn is_mrs(title: Text?) -> Bool { title is some(given) and given.starts_with("Mrs") }
