// Keeps track of the people in an article, and applies the style for titles and mentions.
//
// Anything that looks like a name is taken for someone new, unless it's plainly someone we've met.
// That errs toward finding a surname shared, which costs a query and not a confused reader.
import unicode
import ./english
import ./evidence
import ./headlines
import ./marks
import ./mentions { Mention }
import ./relatives { Relatives }
import ./roster { Entry, PersonId, Roster }
import ./sheet { LaterMention, Relative, Sheet }
import ./suggestions { max_name_in_query, Suggestions }
import ./surname_only { Famous }
import ./titles
import ./tokens { Paragraph }
import ./years

type Person {
  name: Text,
  title: Text? = none,
  is_title_unsure: Bool = false,  // Their title has only come at the end of a line.
  is_certain: Bool = false,       // There's evidence that this is a person.
  is_introduced: Bool = false,    // A sentence of the writer's own has given their full name.
  was_queried: Bool = false,      // We've asked whether this is a person.
  is_namesake: Bool = false,      // Someone earlier has the same full name.
}

fn Person.label(self) -> Text {
  name = @name.first_bytes(max_name_in_query)
  titled: Text = if @title is some(title) { "{title} {name}" } else { name }
  if @is_namesake { "another {titled}" } else { titled }
}

// A name in lower case, and a title or an "another" if that's all that tells its bearer from an
// earlier one.
data Identity { name: Text, title: Text?, is_namesake: Bool = false }

pub type People {
  all: List<Person> = [],
  by_name: Map<Identity, PersonId> = Map(),
  by_title: Map<(Text, Text), List<PersonId>> = Map(),  // by a title and a surname's key
  relatives: Relatives = Relatives(),

  // This roster has each word that may be someone's surname, even a middle name or most of a
  // headline. It decides whether a surname is shared.
  possible_surnames: Roster = Roster(),

  // The key of each person's likeliest surname. Such a word isn't taken for a relative's given
  // name.
  likely_surnames: Set<Text> = Set(),

  // The whole surname, in lower case, of each who is certainly a person. So once it has "van dyke",
  // that isn't taken for a full name.
  certain_surnames: Set<Text> = Set(),
}
  // Two different names are never taken for one person.
  claim every identity, id in @by_name {
    id < @all.size and every other, other_id in @by_name {
      if id == other_id { identity == other }
    }
  }

  // Whoever is listed under a title and a surname has both.
  claim every (title, key), ids in @by_title {
    every id in ids {
      id < @all.size
        and @all[id].title == some(title)
        and @possible_surnames.entries.has(Entry { person: id, key })
    }
  }

pub fn People.new() -> People { People {} }

// One mention, and what the rules need to know about its place.
data Sighting {
  paragraph: read Paragraph,
  mention: Mention,
  name: Text,
  // The sheet has a rule for this mention, and it isn't in speech, a headline or a byline.
  is_styled: Bool,
  is_stet: Bool = false,  // It overlaps a stet phrase, so a query about it will be dropped.
}

fn Sighting.ask(self, question: Str, edit suggestions: Suggestions) {
  if @is_styled {
    suggestions.ask_about(@paragraph, @mention.first, @mention.last, :names, question)
  }
}

// ## What's on the roster

// Whether the roster has this surname for someone with this name, which is in lower case.
spec fn People.has_named(self, name: Text, key: Text) -> Bool {
  any identity, person in @by_name {
    identity.name == name and @possible_surnames.entries.has(Entry { person, key })
  }
}

spec fn People.has_two_names(self, key: Text) -> Bool {
  any one: Text {
    any other: Text {
      one != other and @has_named(one, key) and @has_named(other, key)
    }
  }
}

// Whether the roster has this surname for someone with this title.
spec fn People.has_titled(self, title: Text, key: Text) -> Bool {
  any entry in @possible_surnames.entries {
    entry.key == key and entry.person < @all.size and @all[entry.person].title == some(title)
  }
}

// Whether nobody who was recorded earlier has been forgotten.
pub spec fn People.remembers(self, earlier: People) -> Bool {
  every entry in earlier.possible_surnames.entries { @possible_surnames.entries.has(entry) }
    and every identity, id in earlier.by_name { @by_name.get(identity) == some(id) }
    and every surname in earlier.certain_surnames { @certain_surnames.has(surname) }
    and @relatives.remembers(earlier.relatives)
    and earlier.all.size <= @all.size
    and every id, person in earlier.all { person.title is none or @all[id].title == person.title }
}

// Whether a name that was found is on the roster, under each word that could be its surname. One
// word, or a known surname such as "Van Dyke", has to be there only if it has a title.
spec fn People.has_recorded(self, paragraph: Paragraph, mention: Mention, sheet: Sheet) -> Bool {
  name = mention.name(paragraph)
  if sheet.not_people.get(name) is not none { return true }

  // "Cousin Ken" is recorded as Ken Ito, if that's what the writer has answered.
  if relatives.name_after_kin(paragraph, mention) is some(given)
      and sheet.relatives.get(given) is some(relative)
      and @has_named(unicode.lower(relative.full_name), roster.key_of(relative.surname)) {
    return true
  }

  is_in_full = mention.name_start < mention.last
  if is_in_full and every surname in mention.possible_surnames(paragraph) {
    @has_named(unicode.lower(name), roster.key_of(surname))
  } {
    return true
  }

  (not is_in_full or @certain_surnames.has(unicode.lower(name)))
    and if mention.title is some(title) { @has_titled(title, roster.key_of(name)) }
}

pub spec fn People.has_recorded_all(
  self,
  paragraph: Paragraph,
  found: [Mention],
  sheet: Sheet,
) -> Bool {
  every mention in found { @has_recorded(paragraph, mention, sheet) }
}

// Names that are on the roster stay there for the rest of the article.
pub proof fn stay_recorded(
  earlier: People,
  later: People,
  paragraph: Paragraph,
  found: [Mention],
  sheet: Sheet,
) {
  require later.remembers(earlier), earlier.has_recorded_all(paragraph, found, sheet)
  claim later.has_recorded_all(paragraph, found, sheet)
}

// ## Reading a paragraph

pub fn People.check(
  edit self,
  paragraph: Paragraph,
  is_spoken: [Bool],
  is_stet: [Bool],
  sheet: Sheet,
  edit suggestions: Suggestions,
) {
  claim @has_recorded_all(paragraph, mentions.find(paragraph, sheet), sheet)
  claim @remembers(old self)

  is_prose = not headlines.is_headline_or_byline(paragraph)
  found = mentions.find(paragraph, sheet)
  @relatives.start_paragraph()
  for index, mention in found {
    // Nobody from an earlier paragraph is forgotten.
    invariant @remembers(old self)

    // Seeing a name records it, and forgets none of those before it.
    invariant @has_recorded_all(paragraph, found[..index], sheet)

    spec before = self
    is_narration = is_prose and not is_spoken[paragraph.at(mention.first).start]
    @see(paragraph, found, index, is_narration, is_stet, sheet, edit suggestions)
    proof stay_recorded(before, self, paragraph, found[..index], sheet)
  }
}

fn People.see(
  edit self,
  paragraph: Paragraph,
  found: [Mention],
  index: Size,
  is_narration: Bool,
  is_stet: [Bool],
  sheet: Sheet,
  edit suggestions: Suggestions,
) {
  require index < found.size

  // A name isn't looked at, and so can't be shortened, until those before it are on the roster.
  proved require @has_recorded_all(paragraph, found[..index], sheet)
  claim @has_recorded(paragraph, found[index], sheet) and @remembers(old self)

  mention = found[index]
  name = mention.name(paragraph)
  if sheet.not_people.get(name) is not none { return }
  titles.restyle(paragraph, mention, sheet, edit suggestions)

  has_rule = sheet.first_mention is not none
    or sheet.later_mention is not none
    or sheet.surname_only.has(name)
    or famous_name_after_first_word(paragraph, mention, name, sheet) is not none
  var sighting = Sighting {
    paragraph,
    mention,
    name,
    is_styled: is_narration and has_rule,
    is_stet: paragraph.overlaps(mention.first, mention.last, is_stet),
  }

  if @relative_in(sighting, sheet) is some(given) {
    if sheet.relatives.get(given) is some(relative) {
      return @see_answered_relative(sighting, relative, sheet, edit suggestions)
    }

    @relatives.add(given)
    if mention.first < mention.last { @see_surnames(sighting, sheet) }
  } else {
    @see_surnames(sighting, sheet)

    // The style asks no more of such a first mention.
    if @see_famous_surname(sighting, found.get(index + 1), sheet) { sighting.is_styled = false }
  }

  is_in_full = @is_in_full(sighting)
  if is_in_full {
    @see_full_name(sighting, sheet, edit suggestions)
  } else if mention.title is some(title) {
    @see_titled_surname(sighting, title, sheet, edit suggestions)
  } else {
    @see_lone_name(sighting, sheet, edit suggestions)
  }

  @see_implied_people(sighting, is_in_full, found.get(index + 1))
  @see_weekday_surname(sighting, is_stet, sheet, edit suggestions)
}

// Returns the relative's given name, if this mention is a relative.
fn People.relative_in(self, sighting: Sighting, sheet: Sheet) -> Text? {
  mention = sighting.mention
  name = try relatives.name_after_kin(sighting.paragraph, mention)
  is_listed = mention.first < mention.last and sheet.people.entries.has(sighting.name)
  if is_listed or @likely_surnames.has(roster.key_of(name)) { none } else { name }
}

// The relative comes up as they would if speech gave their full name here.
fn People.see_answered_relative(
  edit self,
  sighting: Sighting,
  relative: Relative,
  sheet: Sheet,
  edit suggestions: Suggestions,
) {
  claim @remembers(old self)
  claim @has_named(unicode.lower(relative.full_name), roster.key_of(relative.surname))

  id = @identify(relative.full_name, none)
  @possible_surnames.add(id, relative.surname)
  if evidence.judge(sighting.paragraph, sighting.mention) is :person { @all[id].is_certain = true }

  words = tokens.read(relative.full_name)
  mention = Mention { first: 0, name_start: 0, last: words.tokens.size - 1, title: none }
  spoken = Sighting { paragraph: words, mention, name: relative.full_name, is_styled: false }
  @see_surnames(spoken, sheet)
  @see_full_name(spoken, sheet, edit suggestions)
  @see_stems(spoken)

  // The copy still has just the given name.
  if sighting.mention.first == sighting.mention.last {
    @see_lone_name(sighting, sheet, edit suggestions)
  }

  @see_next_word(sighting)
}

// Returns whether this is a surname that's enough to introduce its bearer, and records them if so.
fn People.see_famous_surname(edit self, sighting: Sighting, next: Mention?, sheet: Sheet) -> Bool {
  claim @remembers(old self)

  // Nothing happens here under a sheet that lists nobody this way.
  claim if sheet.surname_only.is_empty() { not result and identical(self, old self) }

  famous = @famous_newcomer_in(sighting, sheet) else return false

  // Dylan may still be a given name in "Dylan and Ann Ray", unless she's famous too.
  if sighting.mention.first == sighting.mention.last
      and next is some(partner)
      and not sheet.surname_only.has(partner.name(sighting.paragraph)) {
    @see_couple(sighting, partner)
  }

  @introduce_by_surname(sighting, famous)
  true
}

// Returns who this is, if it's the surname of someone under `surname only` who's yet to be
// introduced, and doesn't mean anyone else who has come up.
fn People.famous_newcomer_in(self, sighting: Sighting, sheet: Sheet) -> Famous? {
  (paragraph, mention) = (sighting.paragraph, sighting.mention)
  famous = try sheet.surname_only.who_goes_by(sighting.name)
  if mentions.detached_given_name(paragraph, mention.name_start) is not none { return none }

  is_relative =
    @relatives.has_given_name(sighting.name) or sheet.relatives.entries.has(sighting.name)
  if is_relative and mention.title is none { return none }

  // Garcia Marquez isn't a Bo Marquez who has come up, but may be a full name on the sheet.
  if @is_in_full(sighting) {
    return if sheet.people.entries.has(sighting.name) { none } else { famous }
  }

  if not @may_be_surname(sighting.name) { return famous }

  // They may have come up in speech or a headline.
  id = try @famous_bearer(famous, sighting.name)
  known = @all[id]
  has_other_title =
    mention.title is not none and known.title is not none and mention.title != known.title
  is_alone = @possible_surnames.is_sole_bearer(id, sighting.name)
  if is_alone and not known.is_introduced and not has_other_title { famous } else { none }
}

// Returns the surname's first bearer, if that's the listed person or a titled surname that may be.
fn People.famous_bearer(self, famous: Famous, surname: Str) -> PersonId? {
  id = (try @possible_surnames.bearers_of(surname)).first
  (name, title) = (unicode.lower(famous.name()), @all[id].title)
  has_name = @by_name.get(Identity { name, title: none }) == some(id)
    or @by_name.get(Identity { name, title }) == some(id)
  if has_name and not titles.is_mrs(title) { id } else { none }
}

fn People.introduce_by_surname(edit self, sighting: Sighting, famous: Famous) {
  claim @remembers(old self)
  claim @has_named(unicode.lower(famous.name()), roster.key_of(sighting.name))

  var title = sighting.mention.title
  if title is none and @famous_bearer(famous, sighting.name) is some(earlier) {
    title = @all[earlier].title
  }

  // Ms. Shakespeare may be someone else, unless the listed full name has come up with that title.
  listed = Identity { name: unicode.lower(famous.name()), title: none }
  id = if title is none or (@by_name.get(listed) is some(known) and @all[known].title == title) {
    @find_or_add(listed, famous.name())
  } else {
    @find_or_add(Identity { ..listed, title }, sighting.name)
  }

  @record(id, title, [sighting.name])
  @likely_surnames.add(roster.key_of(sighting.name))
  @certain_surnames.add(unicode.lower(sighting.name))
  @certain_surnames.add(unicode.lower(famous.surname))
  @all[id].is_certain = true
  if sighting.is_styled and not titles.is_mrs(title) { @all[id].is_introduced = true }
}

// Whether it has several words, and isn't a known surname such as Van Dyke.
fn People.is_in_full(self, sighting: Sighting) -> Bool {
  sighting.mention.name_start < sighting.mention.last
    and not @certain_surnames.has(unicode.lower(sighting.name))
}

// Notes the surnames in a mention, which a relative nearby may share.
fn People.see_surnames(edit self, sighting: Sighting, sheet: Sheet) {
  claim @remembers(old self)

  (paragraph, mention) = (sighting.paragraph, sighting.mention)
  var surnames = mention.possible_surnames(paragraph)
  if sheet.people.entries.get(sighting.name) is some(surname) { surnames.push(surname) }

  // The next word may be the surname, for the reasons that see_next_word gives.
  next = paragraph.at(mention.last + 1)
  if next.is_capitalized() { surnames.push(next.text) }

  for surname in surnames {
    @relatives.add_surname(surname)
    if mentions.stem_of(surname) is some(stem) { @relatives.add_surname(stem) }
  }
}

// Records whoever else the words in and around a mention may stand for.
fn People.see_implied_people(edit self, sighting: Sighting, is_in_full: Bool, next: Mention?) {
  claim @remembers(old self)

  mention = sighting.mention
  may_lack_surname = if is_in_full {
    mention.may_be_given_name(sighting.paragraph)
  } else {
    mention.title is none
  }

  if may_lack_surname and next is some(partner) { @see_couple(sighting, partner) }
  @see_detached_name(sighting)
  @see_stems(sighting)
  @see_next_word(sighting)
}

pub fn People.may_be_surname(self, word: Str) -> Bool {
  @possible_surnames.bearers_of(word) is not none
}

// Whether a word is the surname of someone who is certainly a person.
fn People.is_surname(self, word: Str) -> Bool {
  bearers = @possible_surnames.bearers_of(word) else return false
  @all[bearers.first].is_certain or (bearers.second is some(other) and @all[other].is_certain)
}

// ## Who is who

fn People.find_or_add(edit self, identity: Identity, name: Str) -> PersonId {
  claim @remembers(old self) and @by_name.get(identity) == some(result)

  if @by_name.get(identity) is some(id) { return id }
  if not relatives.is_kin_and_name(name) { @likely_surnames.add(roster.key_of(name)) }
  @by_name[identity] = @all.size
  @all.push(Person { name, is_namesake: identity.is_namesake })
  @all.size - 1
}

// The same name with another title is someone else, as Mrs. John Ray is.
fn People.identify(edit self, name: Str, title: Text?) -> PersonId {
  claim @remembers(old self)
  claim any identity, id in @by_name { identity.name == unicode.lower(name) and id == result }

  identity = Identity { name: unicode.lower(name), title: none }
  id = @find_or_add(identity, name)
  given = title else return id
  is_same = if @all[id].title is some(known) { known == given } else { not titles.is_mrs(title) }

  if is_same { id } else { @find_or_add(Identity { ..identity, title }, name) }
}

// Returns the identity of the second person in "another Ann Ray, a junior", if an Ann Ray has come
// up.
fn People.namesake(self, sighting: Sighting) -> Identity? {
  (paragraph, mention) = (sighting.paragraph, sighting.mention)
  if paragraph.at(mention.first - 1).text is not "another" | "Another" { return none }
  earlier = Identity { name: unicode.lower(sighting.name), title: none }
  if not @by_name.has(earlier) or not evidence.follows(paragraph, mention) { return none }
  Identity { ..earlier, title: mention.title, is_namesake: true }
}

fn People.record(edit self, id: PersonId, title: Text?, surnames: [Str]) {
  claim @remembers(old self)
  claim every surname in surnames {
    @possible_surnames.entries.has(Entry { person: id, key: roster.key_of(surname) })
  }

  claim if title is not none and (old @all)[id].title is none { @all[id].title == title }

  for index, surname in surnames {
    invariant every done in surnames[..index] {
      @possible_surnames.entries.has(Entry { person: id, key: roster.key_of(done) })
    }

    @possible_surnames.add(id, surname)
  }

  if title is some(given) and @all[id].title is none {
    @all[id].title = given
    for surname in surnames {
      @by_title.get_or_insert((given, roster.key_of(surname)), []).push(id)
    }
  }
}

// "John and Maria Lopez" introduces a John Lopez, and "Mr. and Mrs. Lopez" a Mr. Lopez.
fn People.see_couple(edit self, sighting: Sighting, next: Mention) {
  claim @remembers(old self)

  paragraph = sighting.paragraph
  link = after_possessive(paragraph, years.after_any_year(paragraph, sighting.mention.last))
  is_pair = next.first == link + 1 and paragraph.at(link).text is "and" | "&" | "or"
  shares_surname = next.name_start < next.last or english.titles.has(sighting.name)
  if not is_pair or not shares_surname or @is_surname(sighting.name) { return }
  id = @identify("{sighting.name} {paragraph.at(next.last).text}", none)
  @record(id, none, next.possible_surnames(paragraph))
}

// After a period, as in J.K.'s, a possessive is two tokens.
fn after_possessive(paragraph: Paragraph, index: Int) -> Int {
  if paragraph.at(index).kind is :possessive { return index + 1 }
  is_split =
    marks.may_be_apostrophe(paragraph.at(index).text) and paragraph.at(index + 1).text == "s"
  if is_split { index + 2 } else { index }
}

// The word after a name may be its surname, though it was read as a title, a date or a sentence's
// first word. That happens in a list with Bo Dean above Al Kim, or if a line breaks inside Li He.
fn People.see_next_word(edit self, sighting: Sighting) {
  claim @remembers(old self)

  word = sighting.paragraph.at(sighting.mention.last + 1)
  if not word.is_capitalized() { return }
  stem = mentions.stem_of(word.text) else word.text
  id = @identify("{sighting.name} {stem}", none)
  @record(id, none, [word.text, stem])
}

// A mention can start with a surname, if something came between that and the given name.
fn People.see_detached_name(edit self, sighting: Sighting) {
  claim @remembers(old self)

  (paragraph, mention) = (sighting.paragraph, sighting.mention)
  given = mentions.detached_given_name(paragraph, mention.first) else return
  is_known = @certain_surnames.has(unicode.lower(sighting.name))
  surname: Str = if is_known { sighting.name } else { paragraph.at(mention.first).text }
  id = @identify("{given} {surname}", none)
  @possible_surnames.add(id, surname)
}

// "The Bo Ray-led team" and "BO RAY'S WIN" each have someone called Ray.
fn People.see_stems(edit self, sighting: Sighting) {
  claim @remembers(old self)

  stems = sighting.mention.stems(sighting.paragraph)
  if stems.is_empty() { return }
  id = @identify(mentions.stem_of(sighting.name) else sighting.name, none)
  @record(id, none, stems)
}

// ## The rules

fn People.see_full_name(
  edit self,
  sighting: Sighting,
  sheet: Sheet,
  edit suggestions: Suggestions,
) {
  claim @remembers(old self)
  claim every surname in sighting.mention.possible_surnames(sighting.paragraph) {
    @has_named(unicode.lower(sighting.name), roster.key_of(surname))
  }

  (paragraph, mention) = (sighting.paragraph, sighting.mention)
  listed = sheet.people.get(sighting.name)
  surname = listed else mention.surname(paragraph)
  id = if @namesake(sighting) is some(identity) {
    @find_or_add(identity, sighting.name)
  } else {
    @identify(sighting.name, mention.title)
  }

  if mention.title is not none and (@all[id].title is none or @all[id].is_title_unsure) {
    @all[id].is_title_unsure = mention.title_ends_line(paragraph)
  }

  @record(id, mention.title, mention.possible_surnames(paragraph))

  // If the sheet has Xi Jinping's surname as Xi, that may be Xi Mingze's too.
  first_word = paragraph.at(mention.name_start).text
  if sheet.leading_surnames.has(roster.key_of(first_word)) {
    @possible_surnames.add(id, first_word)
  }

  verdict = evidence.judge(paragraph, mention)
  if listed is not none or verdict is :person { @all[id].is_certain = true }
  if surname is some(known) {
    @possible_surnames.add(id, known)
    if @all[id].is_certain { @certain_surnames.add(unicode.lower(known)) }

    // A name's last word is listed already, but isn't the surname in Al Ray Jr. or Xi Jinping.
    if not sighting.name.ends_with(known) { @likely_surnames.add(roster.key_of(known)) }
  }

  if not sighting.is_styled { return }
  if sheet.surname_only.has(sighting.name) and not @all[id].is_namesake {
    if titles.is_mrs(mention.title) {
      question = "Is this {sighting.name}, and not a spouse? If so, the style is a surname here."
      return sighting.ask(question, edit suggestions)
    }

    @all[id].is_introduced = true
    known = listed else panic("a surname only rule is a person rule too")
    return @shorten(id, known, sighting, sheet.later_mention else :surname, edit suggestions)
  }

  if famous_name_after_first_word(paragraph, mention, sighting.name, sheet) is some(name) {
    return sighting.ask("Is this {name}? If so, the style is a surname here.", edit suggestions)
  }

  if not @all[id].is_introduced {
    @all[id].is_introduced = true
    lacks_title = @all[id].is_certain and mention.title is none
    if lacks_title and sheet.first_mention is some(:title_and_full_name) {
      sighting.ask("The style is a title on first mention. What is theirs?", edit suggestions)
    } else if @known_name_after_first_word(sighting) is some(known) {
      sighting.ask("Is this {@all[known].label()} again, or someone else?", edit suggestions)
    }

    return
  }

  // Each "another" may be someone new, so it's never a later mention.
  if @all[id].is_namesake { return }

  style = sheet.later_mention else return
  if @all[id].is_certain {
    if surname is some(known) {
      return @shorten(id, known, sighting, style, edit suggestions)
    }

    sighting.ask("The style is a surname here. Which part of this name is it?", edit suggestions)
  } else if verdict is :either or (verdict is :unknown and surname is not none) {
    @ask_once_if_person(id, sighting, edit suggestions)
  }
}

fn People.ask_once_if_person(
  edit self,
  id: PersonId,
  sighting: Sighting,
  edit suggestions: Suggestions,
) {
  if @all[id].was_queried { return }
  @all[id].was_queried = not sighting.is_stet
  sighting.ask("Is this a person? If so, the style is a surname here.", edit suggestions)
}

// A weekday isn't read as part of a name, but it may be the surname in "Ann Friday".
fn People.see_weekday_surname(
  edit self,
  sighting: Sighting,
  is_stet: [Bool],
  sheet: Sheet,
  edit suggestions: Suggestions,
) {
  claim @remembers(old self)

  (paragraph, mention) = (sighting.paragraph, sighting.mention)
  day = paragraph.at(mention.last + 1).text
  if not english.weekdays.has(day) or not sighting.is_styled or sheet.later_mention is none {
    return
  }

  if not @is_given_name(sighting) or evidence.judge(paragraph, mention) is :thing { return }

  whole = Sighting {
    paragraph,
    mention: Mention { ..mention, last: mention.last + 1 },
    name: "{sighting.name} {day}",
    is_styled: true,
    is_stet: paragraph.overlaps(mention.first, mention.last + 1, is_stet),
  }

  id = @identify(whole.name, none)
  if @all[id].is_introduced { @ask_once_if_person(id, whole, edit suggestions) }
  @all[id].is_introduced = true
}

// Whether it's like "Ann" or "Ann T.", and isn't the surname of someone who has been introduced.
fn People.is_given_name(self, sighting: Sighting) -> Bool {
  mention = sighting.mention
  if mention.name_start < mention.last { return sighting.paragraph.at(mention.last).is_initial() }
  bearers = @possible_surnames.bearers_of(sighting.name) else return true
  not (@all[bearers.first].is_introduced
    or (bearers.second is some(other) and @all[other].is_introduced))
}

// A sentence's first word can pass for part of the name after it, as in "Luckily Ann Ray won".
fn name_after_first_word(paragraph: Paragraph, mention: Mention, name: Str) -> Str? {
  if paragraph.at(mention.name_start).position is :inside_sentence { none } else { name.cut(' ').1 }
}

fn famous_name_after_first_word(
  paragraph: Paragraph,
  mention: Mention,
  name: Str,
  sheet: Sheet,
) -> Str? {
  rest = try name_after_first_word(paragraph, mention, name)
  if sheet.surname_only.has(rest) and not sheet.people.entries.has(name) { rest } else { none }
}

fn People.known_name_after_first_word(self, sighting: Sighting) -> PersonId? {
  name =
    unicode.lower(try name_after_first_word(sighting.paragraph, sighting.mention, sighting.name))
  id = try @by_name.get(Identity { name, title: none })
  if @all[id].is_certain { id } else { none }
}

fn People.see_titled_surname(
  edit self,
  sighting: Sighting,
  title: Str,
  sheet: Sheet,
  edit suggestions: Suggestions,
) {
  claim @remembers(old self) and @has_titled(Text(title), roster.key_of(sighting.name))

  surname = sighting.name
  holders =
    @by_title.get((Text(title), roster.key_of(surname)))?.first_items(2).map(id => id) else []
  match holders[..] {
    [] => {
      if @possible_surnames.bearers_of(surname) is some(bearers) {
        question = "Is this {@all[bearers.first].label()}, or someone else?"
        sighting.ask(question, edit suggestions)
      } else if sheet.first_mention is not none {
        sighting.ask(needs_full_name, edit suggestions)
      }

      @likely_surnames.add(roster.key_of(surname))
      @all.push(Person { name: surname, is_certain: true })
      @record(@all.size - 1, title, [surname])
    }
    [id] => if sheet.later_mention is some(:surname)
        and sighting.is_styled
        and @all[id].is_introduced
        and @possible_surnames.is_sole_bearer(id, surname) {
      @shorten(id, surname, sighting, :surname, edit suggestions)
    }
    [first, second, ..] => sighting.ask(@which(first, second), edit suggestions)
  }
}

const needs_full_name = "The style is a full name on first mention. Who is this?"

fn People.which(self, first: PersonId, second: PersonId) -> Text {
  "Who is this? Both {@all[first].label()} and {@all[second].label()} have come up."
}

fn People.see_lone_name(self, sighting: Sighting, sheet: Sheet, edit suggestions: Suggestions) {
  bearers = @possible_surnames.bearers_of(sighting.name) else {
    // At the start of a sentence, it's as likely to be "Officials said".
    is_proper = sighting.paragraph.at(sighting.mention.first).position is not :starts_sentence
    is_person = evidence.judge(sighting.paragraph, sighting.mention) is :person
    if sheet.first_mention is not none and is_proper and is_person {
      sighting.ask(needs_full_name, edit suggestions)
    }

    return
  }

  if not @is_surname(sighting.name) { return }
  if bearers.second is some(other) {
    sighting.ask(@which(bearers.first, other), edit suggestions)
  } else if sheet.later_mention is some(:title_and_surname)
      and @all[bearers.first].title is some(title) {
    sighting.ask(
      "The style is “{title} {sighting.name}”, if this is the same person.",
      edit suggestions,
    )
  }
}

// ## Shortening

fn People.shorten(
  self,
  id: PersonId,
  surname: Str,
  sighting: Sighting,
  style: LaterMention,
  edit suggestions: Suggestions,
) {
  if not @possible_surnames.is_sole_bearer(id, surname) {
    bearers =
      @possible_surnames.bearers_of(surname) else panic("a person's surname is on the roster")
    other = if bearers.first != id {
      bearers.first
    } else {
      bearers.second else panic("it's shared")
    }

    question =
      "This wasn't shortened, since {@all[other].label()} shares the name. Is that someone else?"
    return sighting.ask(question, edit suggestions)
  }

  if @relatives.sharer_of(surname) is some(relative) {
    question = "This wasn't shortened, since a relative, {relative}, may share the name. Do they?"
    return sighting.ask(question, edit suggestions)
  }

  title = if style is :title_and_surname { @all[id].title } else { none }
  @propose_surname(id, surname, title, sighting, edit suggestions)
}

// This is the only place where a name is shortened.
fn People.propose_surname(
  self,
  id: PersonId,
  surname: Str,
  title: Text?,
  sighting: Sighting,
  edit suggestions: Suggestions,
) {
  // A name is shortened to a surname only if nobody else introduced so far shares it.
  proved require roster.nobody_else_bears(@possible_surnames.entries, id, roster.key_of(surname))

  // So a reader never gets a surname that two different full names have had.
  proved require not @has_two_names(roster.key_of(surname))

  // Nor one that a relative may share.
  proved require @relatives.sharer_of(surname) is none

  (paragraph, mention) = (sighting.paragraph, sighting.mention)
  short: Text = if title is some(given) { "{given} {surname}" } else { surname }
  now = mention.capitalized_if_first(paragraph, short.replace("'", "’"))
  if mention.title_ends_line(paragraph) or (title is not none and @all[id].is_title_unsure) {
    question = "Is the title that ends a line theirs? If so, the style is “{now}” here."
    sighting.ask(question, edit suggestions)
  } else if can_stand_in(paragraph, mention, keeps_title: title is not none) {
    suggestions.rewrite(paragraph, mention.first, mention.last, now, :names)
  } else {
    sighting.ask(
      "The style is “{now}” here. Can the sentence be recast for that?",
      edit suggestions,
    )
  }
}

// Whether the sentence would still read well with the short form. It wouldn't in "the Ann Ray
// prize" or "former President Ann Ray", and the period in "Al Ray Jr." may be the sentence's too.
fn can_stand_in(paragraph: Paragraph, mention: Mention, keeps_title: Bool) -> Bool {
  if paragraph.at(mention.last).text.ends_with(".") { return false }
  if mention.title is none { return not paragraph.at(mention.first - 1).is_determiner() }
  keeps_title or not titles.may_have_modifier(paragraph, mention)
}
