// Shortens a name to its surname, or asks about whatever stops that.
import ./mentions { Mention }
import ./people { People }
import ./roster { PersonId }
import ./sheet { LaterMention }
import ./sightings { Sighting }
import ./suggestions { Suggestions }
import ./titles
import ./tokens { Paragraph }

pub fn shorten(
  people: People,
  id: PersonId,
  surname: Str,
  sighting: Sighting,
  style: LaterMention,
  edit suggestions: Suggestions,
) {
  if not people.possible_surnames.is_sole_bearer(id, surname) {
    bearers =
      people.possible_surnames.bearers_of(surname) else panic("a person's surname is on the roster")
    other = if bearers.first != id {
      bearers.first
    } else {
      bearers.second else panic("it's shared")
    }

    sharer = people.all[other].label()
    question = "This wasn't shortened, since {sharer} shares the name. Is that someone else?"
    return sighting.ask(question, edit suggestions)
  }

  if people.relatives.sharer_of(surname) is some(relative) {
    question = "This wasn't shortened, since a relative, {relative}, may share the name. Do they?"
    return sighting.ask(question, edit suggestions)
  }

  title = if style is :title_and_surname { people.all[id].title } else { none }
  propose_surname(people, id, surname, title, sighting, edit suggestions)
}

// This is the only place where a name is shortened.
fn propose_surname(
  people: People,
  id: PersonId,
  surname: Str,
  title: Text?,
  sighting: Sighting,
  edit suggestions: Suggestions,
) {
  // A name is shortened to a surname only if nobody else introduced so far shares it.
  proved require roster.nobody_else_bears(
    people.possible_surnames.entries,
    id,
    roster.key_of(surname),
  )

  // So a reader never gets a surname that two different full names have had.
  proved require not people.has_two_names(roster.key_of(surname))

  // Nor one that a relative may share.
  proved require people.relatives.sharer_of(surname) is none

  (paragraph, mention) = (sighting.paragraph, sighting.mention)
  short: Text = if title is some(given) { "{given} {surname}" } else { surname }
  now = mention.capitalized_if_first(paragraph, short.replace("'", "’"))
  if mention.title_ends_line(paragraph) or (title is not none and people.all[id].is_title_unsure) {
    question = "Is the title that ends a line theirs? If so, the style is “{now}” here."
    sighting.ask(question, edit suggestions)
  } else if can_stand_in(paragraph, mention, keeps_title: title is not none) {
    suggestions.rewrite(paragraph, mention.first, mention.last, now, :names)
  } else {
    sighting.ask(
      "The style is “{now}” here. Can the sentence be recast for that?",
      edit suggestions,
    )
  }
}

// Whether the sentence would still read well with the short form. It wouldn't in "the Ann Ray
// prize" or "former President Ann Ray", and the period in "Al Ray Jr." may be the sentence's too.
fn can_stand_in(paragraph: Paragraph, mention: Mention, keeps_title: Bool) -> Bool {
  if paragraph.at(mention.last).text.ends_with(".") { return false }
  if mention.title is none { return not paragraph.at(mention.first - 1).is_determiner() }
  keeps_title or not titles.may_have_modifier(paragraph, mention)
}
