// Applies the style for first and later mentions, as each name is recorded in people.stet.
import ./english
import ./evidence
import ./headlines
import ./mentions { Mention }
import ./people { FullName, Holders, one_stays_recorded, People, Reading, stay_recorded }
import ./roster { PersonId }
import ./sheet { LaterMention, Sheet }
import ./shortening { shorten }
import ./sightings { Sighting }
import ./suggestions { Suggestions }
import ./titles
import ./tokens { Paragraph }

pub fn check(
  edit people: People,
  paragraph: Paragraph,
  is_spoken: [Bool],
  is_stet: [Bool],
  sheet: Sheet,
  edit suggestions: Suggestions,
) {
  claim people.has_recorded_all(paragraph, mentions.find(paragraph, sheet), sheet)
  claim people.remembers(old people)

  is_prose = not headlines.is_headline_or_byline(paragraph)
  found = mentions.find(paragraph, sheet)
  people.start_paragraph()
  for index, mention in found {
    // Nobody from an earlier paragraph is forgotten.
    invariant people.remembers(old people)

    // Seeing a name records it, and forgets none of those before it.
    invariant people.has_recorded_all(paragraph, found[..index], sheet)

    spec before = people
    is_narration = is_prose and not is_spoken[paragraph.at(mention.first).start]
    record_and_check(
      edit people,
      paragraph,
      found,
      index,
      is_narration,
      is_stet,
      sheet,
      edit suggestions,
    )
    proof stay_recorded(before, people, paragraph, found[..index], sheet)
  }
}

fn record_and_check(
  edit people: People,
  paragraph: Paragraph,
  found: [Mention],
  index: Size,
  is_narration: Bool,
  is_stet: [Bool],
  sheet: Sheet,
  edit suggestions: Suggestions,
) {
  require index < found.size

  // A name isn't looked at, and so can't be shortened, until those before it are on the roster.
  proved require people.has_recorded_all(paragraph, found[..index], sheet)
  claim people.has_recorded(paragraph, found[index], sheet) and people.remembers(old people)

  mention = found[index]
  name = mention.name(paragraph)
  if sheet.not_people.get(name) is not none { return }
  titles.restyle(paragraph, mention, sheet, edit suggestions)

  sighting = Sighting { paragraph, mention, name }
  is_styled = is_narration and has_rule_for(sighting, sheet)

  reading = people.record_mention(sighting, found.get(index + 1), sheet)
  spec recorded = people
  if is_styled {
    check_mention(edit people, reading, sighting, is_stet, sheet, edit suggestions)
  }

  // Anyone that it implies comes up after it, so they only bear on later mentions.
  people.record_implied_people(reading, sighting, found.get(index + 1))
  if is_styled and reading is not :famous_surname(_) | :answered_relative {
    check_weekday_surname(edit people, sighting, is_stet, sheet, edit suggestions)
  }

  proof one_stays_recorded(recorded, people, paragraph, mention, sheet)
}

fn has_rule_for(sighting: Sighting, sheet: Sheet) -> Bool {
  sheet.first_mention is not none
    or sheet.later_mention is not none
    or sheet.surname_only.has(sighting.name)
    or famous_name_after_first_word(sighting, sheet) is not none
}

fn check_mention(
  edit people: People,
  reading: Reading,
  sighting: Sighting,
  is_stet: [Bool],
  sheet: Sheet,
  edit suggestions: Suggestions,
) {
  claim people.remembers(old people)

  mention = sighting.mention
  match reading {
    :full_name(name) =>
      check_full_name(edit people, name, sighting, is_stet, sheet, edit suggestions)
    :titled_surname(holders) =>
      check_titled_surname(people, holders, sighting, sheet, edit suggestions)
    :lone_name => check_lone_name(people, sighting, sheet, edit suggestions)
    // The style asks no more of this first mention.
    :famous_surname(id) => if not titles.is_mrs(mention.title) { people.mark_introduced(id) }
    // The copy still has just the given name.
    :answered_relative => if mention.first == mention.last {
      check_lone_name(people, sighting, sheet, edit suggestions)
    }
  }
}

// ## Full names

fn check_full_name(
  edit people: People,
  name: FullName,
  sighting: Sighting,
  is_stet: [Bool],
  sheet: Sheet,
  edit suggestions: Suggestions,
) {
  // Each "another" may be someone new, so it's neither a famous person nor a later mention.
  is_namesake = people.all[name.person].is_namesake
  if sheet.surname_only.has(sighting.name) and not is_namesake {
    check_famous_name(edit people, name, sighting, sheet, edit suggestions)
  } else if famous_name_after_first_word(sighting, sheet) is some(famous) {
    sighting.ask("Is this {famous}? If so, the style is a surname here.", edit suggestions)
  } else if not people.all[name.person].is_introduced {
    check_first_mention(edit people, name.person, sighting, sheet, edit suggestions)
  } else if not is_namesake and sheet.later_mention is some(style) {
    check_later_mention(edit people, name, sighting, is_stet, style, edit suggestions)
  }
}

fn check_famous_name(
  edit people: People,
  name: FullName,
  sighting: Sighting,
  sheet: Sheet,
  edit suggestions: Suggestions,
) {
  if titles.is_mrs(sighting.mention.title) {
    question = "Is this {sighting.name}, and not a spouse? If so, the style is a surname here."
    return sighting.ask(question, edit suggestions)
  }

  people.mark_introduced(name.person)
  surname = name.surname else panic("a surname only rule gives the surname")
  shorten(
    people,
    name.person,
    surname,
    sighting,
    sheet.later_mention else :surname,
    edit suggestions,
  )
}

fn check_first_mention(
  edit people: People,
  id: PersonId,
  sighting: Sighting,
  sheet: Sheet,
  edit suggestions: Suggestions,
) {
  people.mark_introduced(id)
  lacks_title = people.all[id].is_certain and sighting.mention.title is none
  if lacks_title and sheet.first_mention is some(:title_and_full_name) {
    sighting.ask("The style is a title on first mention. What is theirs?", edit suggestions)
  } else if known_name_after_first_word(people, sighting) is some(known) {
    sighting.ask("Is this {people.all[known].label()} again, or someone else?", edit suggestions)
  }
}

fn check_later_mention(
  edit people: People,
  name: FullName,
  sighting: Sighting,
  is_stet: [Bool],
  style: LaterMention,
  edit suggestions: Suggestions,
) {
  if not people.all[name.person].is_certain {
    may_be_person =
      name.verdict is :either or (name.verdict is :unknown and name.surname is not none)
    if may_be_person {
      ask_once_if_person(edit people, name.person, sighting, is_stet, edit suggestions)
    }
  } else if name.surname is some(surname) {
    shorten(people, name.person, surname, sighting, style, edit suggestions)
  } else {
    sighting.ask("The style is a surname here. Which part of this name is it?", edit suggestions)
  }
}

fn ask_once_if_person(
  edit people: People,
  id: PersonId,
  sighting: Sighting,
  is_stet: [Bool],
  edit suggestions: Suggestions,
) {
  // The one query isn't spent on a stet phrase, where it would be dropped.
  (paragraph, mention) = (sighting.paragraph, sighting.mention)
  if people.all[id].was_queried or paragraph.overlaps(mention.first, mention.last, is_stet) {
    return
  }

  people.mark_queried(id)
  sighting.ask("Is this a person? If so, the style is a surname here.", edit suggestions)
}

// A weekday isn't read as part of a name, but it may be the surname in "Ann Friday".
fn check_weekday_surname(
  edit people: People,
  sighting: Sighting,
  is_stet: [Bool],
  sheet: Sheet,
  edit suggestions: Suggestions,
) {
  claim people.remembers(old people)

  (paragraph, mention) = (sighting.paragraph, sighting.mention)
  day = paragraph.at(mention.last + 1).text
  if not english.weekdays.has(day) or sheet.later_mention is none { return }
  if not is_given_name(people, sighting) or evidence.judge(paragraph, mention) is :thing { return }

  whole = Sighting {
    paragraph,
    mention: Mention { ..mention, last: mention.last + 1 },
    name: "{sighting.name} {day}",
  }

  id = people.identify(whole.name, none)
  if people.all[id].is_introduced {
    ask_once_if_person(edit people, id, whole, is_stet, edit suggestions)
  }

  people.mark_introduced(id)
}

// Whether it's like "Ann" or "Ann T.", and isn't the surname of someone who has been introduced.
fn is_given_name(people: People, sighting: Sighting) -> Bool {
  mention = sighting.mention
  if mention.name_start < mention.last { return sighting.paragraph.at(mention.last).is_initial() }
  bearers = people.possible_surnames.bearers_of(sighting.name) else return true
  not (people.all[bearers.first].is_introduced
    or (bearers.second is some(other) and people.all[other].is_introduced))
}

// A sentence's first word can pass for part of the name after it, as in "Luckily Ann Ray won".
fn name_after_first_word(sighting: Sighting) -> Str? {
  first_word = sighting.paragraph.at(sighting.mention.name_start)
  if first_word.position is :inside_sentence { none } else { sighting.name.cut(' ').1 }
}

fn famous_name_after_first_word(sighting: Sighting, sheet: Sheet) -> Str? {
  rest = try name_after_first_word(sighting)
  is_famous = sheet.surname_only.has(rest) and not sheet.people.entries.has(sighting.name)
  if is_famous { rest } else { none }
}

fn known_name_after_first_word(people: People, sighting: Sighting) -> PersonId? {
  id = try people.named(try name_after_first_word(sighting))
  if people.all[id].is_certain { id } else { none }
}

// ## Names that aren't in full

const needs_full_name = "The style is a full name on first mention. Who is this?"

fn check_titled_surname(
  people: People,
  holders: Holders,
  sighting: Sighting,
  sheet: Sheet,
  edit suggestions: Suggestions,
) {
  match holders {
    :nobody(some(bearer)) =>
      sighting.ask("Is this {people.all[bearer].label()}, or someone else?", edit suggestions)
    :nobody(none) => if sheet.first_mention is not none {
      sighting.ask(needs_full_name, edit suggestions)
    }
    :one(id) => if sheet.later_mention is some(:surname)
        and people.all[id].is_introduced
        and people.possible_surnames.is_sole_bearer(id, sighting.name) {
      shorten(people, id, sighting.name, sighting, :surname, edit suggestions)
    }
    :several(first, second) => sighting.ask(which(people, first, second), edit suggestions)
  }
}

fn which(people: People, first: PersonId, second: PersonId) -> Text {
  "Who is this? Both {people.all[first].label()} and {people.all[second].label()} have come up."
}

fn check_lone_name(
  people: People,
  sighting: Sighting,
  sheet: Sheet,
  edit suggestions: Suggestions,
) {
  bearers = people.possible_surnames.bearers_of(sighting.name) else {
    // At the start of a sentence, it's as likely to be "Officials said".
    is_proper = sighting.paragraph.at(sighting.mention.first).position is not :starts_sentence
    is_person = evidence.judge(sighting.paragraph, sighting.mention) is :person
    if sheet.first_mention is not none and is_proper and is_person {
      sighting.ask(needs_full_name, edit suggestions)
    }

    return
  }

  if not people.is_surname(sighting.name) { return }
  if bearers.second is some(other) {
    sighting.ask(which(people, bearers.first, other), edit suggestions)
  } else if sheet.later_mention is some(:title_and_surname)
      and people.all[bearers.first].title is some(title) {
    sighting.ask(
      "The style is “{title} {sighting.name}”, if this is the same person.",
      edit suggestions,
    )
  }
}
