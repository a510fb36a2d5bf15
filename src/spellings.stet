// Applies the preferred spellings, and raises the editors' own queries.
import unicode
import ./changes { Proposal }
import ./people { People }
import ./phrases { Found }
import ./sheet { Advice, Sheet }
import ./suggestions { Suggestions }
import ./tokens { Paragraph, Token }

// Returns how the sheet spells each phrase that differs from it, even one that's only queried.
pub fn check(
  paragraph: Paragraph,
  is_stet: [Bool],
  sheet: Sheet,
  people: People,
  edit suggestions: Suggestions,
) -> List<Proposal> {
  var respellings = List<Proposal>(), index: Size = 0, limit = paragraph.tokens.size
  while index < paragraph.tokens.size {
    longest = find(paragraph, sheet, index, limit)
    limit = paragraph.tokens.size
    (Found { last, value: advice }, is_exact) = longest else {
      index += 1
      continue
    }

    match advice {
      :keep => {}
      :query(question) => suggestions.ask_about(paragraph, index, last, :spelling, question)
      :respell(preferred) => {
        token = paragraph.at(index)
        is_name = may_be_name(paragraph, index, last, preferred, is_exact, people)
        if is_name {
          question = "Is this part of a name? If not, the style is “{preferred}”."
          suggestions.ask_about(paragraph, index, last, :spelling, question)
        } else {
          respell(paragraph, index, last, preferred, edit suggestions)
        }

        now = if is_name { tokens.capitalized(preferred) } else { in_place_of(token, preferred) }
        end = paragraph.at(last).end()
        respellings.push(Proposal { start: token.start, end, now, rule: :spelling })

        // A change that overlaps a stet phrase won't be made, so a shorter one gets its turn.
        if not is_name and paragraph.overlaps(index, last, is_stet) {
          limit = last
          continue
        }
      }
    }

    index = last + 1
  }

  respellings
}

// Returns the longest phrase at `index` that ends before the token at `limit`, and whether it's
// capitalized as it is on the sheet.
fn find(paragraph: Paragraph, sheet: Sheet, index: Size, limit: Size) -> (Found<Advice>, Bool)? {
  token = paragraph.at(index)
  is_tag = token.gap is :nothing and paragraph.at(index - 1).text is "#" | "@"
  if is_tag or token.kind is :address { return none }

  exact = sheet.spellings.find(paragraph, index, limit)
  if token.is_capitalized()
      and sheet.spellings.find(paragraph, index, limit, tokens.uncapitalized(token.text))
        is some(loose)
      and loose.last > (exact?.last else -1) {
    return (loose, false)
  }

  (try exact, true)
}

fn may_be_name(
  paragraph: Paragraph,
  first: Size,
  last: Size,
  preferred: Str,
  is_exact: Bool,
  people: People,
) -> Bool {
  token = paragraph.at(first)
  is_capital_unexplained = match token.position {
    :starts_sentence => false
    :may_start_sentence => not is_exact or preferred == unicode.lower(preferred)
    :inside_sentence => not is_exact
  }

  token.is_capitalized()
    and (is_capital_unexplained
      or has_capitalized_neighbor(paragraph, first, last)
      or people.may_be_surname(paragraph.at(last).text))
}

fn respell(
  paragraph: Paragraph,
  first: Size,
  last: Size,
  preferred: Str,
  edit suggestions: Suggestions,
) {
  (token, next) = (paragraph.at(first), paragraph.at(last + 1))
  may_end_sentence = next.text.is_empty() or next.position is not :inside_sentence
  if may_end_sentence and paragraph.at(last).text.ends_with(".") and not preferred.ends_with(".") {
    question = "Does this period end the sentence too? The style is “{preferred}”."
    return suggestions.ask_about(paragraph, first, last, :spelling, question)
  }

  now = in_place_of(token, preferred)

  // An abbreviation's period does for the sentence's as well.
  shares_period =
    preferred.ends_with(".") and next.text == "." and paragraph.at(last + 2).text != "."
  suggestions.rewrite(paragraph, first, if shares_period { last + 1 } else { last }, now, :spelling)
}

// Returns the preferred spelling, with a capital if it takes over the start of a sentence.
fn in_place_of(token: Token, preferred: Str) -> Text {
  first_word = preferred.cut(' ').0
  needs_capital = token.is_capitalized()
    and token.position is :starts_sentence
    and first_word == unicode.lower(first_word)
  if needs_capital { tokens.capitalized(preferred) } else { preferred }
}

// The capital of a sentence's first word doesn't count.
fn has_capitalized_neighbor(paragraph: Paragraph, first: Size, last: Size) -> Bool {
  (before, after) = (paragraph.at(first - 1), paragraph.at(last + 1))
  (before.is_capitalized() and before.position is not :starts_sentence)
    or (after.is_capitalized() and after.text != "I")
}
