// Keeps track of who is who in an article. What the style makes of them is in naming.stet.
//
// Anything that looks like a name is taken for someone new, unless it's plainly someone we've met.
// That errs toward finding a surname shared, which costs a query and not a confused reader.
import unicode
import ./english
import ./evidence { Verdict }
import ./marks
import ./mentions { Mention }
import ./relatives { Relatives }
import ./roster { Entry, PersonId, Roster }
import ./sheet { Relative, Sheet }
import ./sightings { Sighting }
import ./suggestions { max_name_in_query }
import ./surname_only { Famous }
import ./titles
import ./tokens { Paragraph }
import ./years

pub data Person {
  name: Text,
  title: Text? = none,
  is_title_unsure: Bool = false,  // Their title has only come at the end of a line.
  is_certain: Bool = false,       // There's evidence that this is a person.
  is_introduced: Bool = false,    // A sentence of the writer's own has given their full name.
  was_queried: Bool = false,      // We've asked whether this is a person.
  is_namesake: Bool = false,      // Someone earlier has the same full name.
}

pub fn Person.label(self) -> Text {
  name = @name.first_bytes(max_name_in_query)
  titled: Text = if @title is some(title) { "{title} {name}" } else { name }
  if @is_namesake { "another {titled}" } else { titled }
}

// A name in lower case, and a title or an "another" if that's all that tells its bearer from an
// earlier one.
data Identity { name: Text, title: Text?, is_namesake: Bool = false }

pub type People {
  pub readonly all: List<Person> = [],
  by_name: Map<Identity, PersonId> = Map(),
  by_title: Map<(Text, Text), List<PersonId>> = Map(),  // by a title and a surname's key
  pub readonly relatives: Relatives = Relatives(),

  // This roster has each word that may be someone's surname, even a middle name or most of a
  // headline. It decides whether a surname is shared.
  pub readonly possible_surnames: Roster = Roster(),

  // The key of each person's likeliest surname. Such a word isn't taken for a relative's given
  // name.
  likely_surnames: Set<Text> = Set(),

  // The whole surname, in lower case, of each who is certainly a person. So once it has "van dyke",
  // that isn't taken for a full name.
  certain_surnames: Set<Text> = Set(),
}
  // Two different names are never taken for one person.
  claim every identity, id in @by_name {
    id < @all.size and every other, other_id in @by_name {
      if id == other_id { identity == other }
    }
  }

  // Whoever is listed under a title and a surname has both.
  claim every (title, key), ids in @by_title {
    every id in ids {
      id < @all.size
        and @all[id].title == some(title)
        and @possible_surnames.entries.has(Entry { person: id, key })
    }
  }

pub fn People.new() -> People { People {} }

// What a mention turned out to be, given who had come up before it.
pub type Reading =
  | full_name(FullName)
  | titled_surname(Holders)
  | famous_surname(PersonId)  // It's enough to introduce someone who is under `surname only`.
  | answered_relative
  | lone_name  // It has no title, and may be a surname or a given name.

// There's no `surname` if it's unclear which part of the name that is.
pub data FullName { person: PersonId, surname: Text?, verdict: Verdict }

// Who had a title and a surname before. If nobody did, someone may still have had the surname.
pub type Holders = nobody(bearer: PersonId?) | one(PersonId) | several(PersonId, PersonId)

// ## What's on the roster

// Whether the roster has this surname for someone with this name, which is in lower case.
spec fn People.has_named(self, name: Text, key: Text) -> Bool {
  any identity, person in @by_name {
    identity.name == name and @possible_surnames.entries.has(Entry { person, key })
  }
}

pub spec fn People.has_two_names(self, key: Text) -> Bool {
  any one: Text {
    any other: Text {
      one != other and @has_named(one, key) and @has_named(other, key)
    }
  }
}

// Whether the roster has this surname for someone with this title.
spec fn People.has_titled(self, title: Text, key: Text) -> Bool {
  any entry in @possible_surnames.entries {
    entry.key == key and entry.person < @all.size and @all[entry.person].title == some(title)
  }
}

// Whether nobody who was recorded earlier has been forgotten.
pub spec fn People.remembers(self, earlier: People) -> Bool {
  every entry in earlier.possible_surnames.entries { @possible_surnames.entries.has(entry) }
    and every identity, id in earlier.by_name { @by_name.get(identity) == some(id) }
    and every surname in earlier.certain_surnames { @certain_surnames.has(surname) }
    and @relatives.remembers(earlier.relatives)
    and earlier.all.size <= @all.size
    and every id, person in earlier.all { person.title is none or @all[id].title == person.title }
}

// Whether a name that was found is on the roster, under each word that could be its surname. One
// word, or a known surname such as "Van Dyke", has to be there only if it has a title.
pub spec fn People.has_recorded(
  self,
  paragraph: Paragraph,
  mention: Mention,
  sheet: Sheet,
) -> Bool {
  name = mention.name(paragraph)
  if sheet.not_people.get(name) is not none { return true }

  // "Cousin Ken" is recorded as Ken Ito, if that's what the writer has answered.
  if relatives.name_after_kin(paragraph, mention) is some(given)
      and sheet.relatives.get(given) is some(relative)
      and @has_named(unicode.lower(relative.full_name), roster.key_of(relative.surname)) {
    return true
  }

  is_in_full = mention.name_start < mention.last
  if is_in_full and every surname in mention.possible_surnames(paragraph) {
    @has_named(unicode.lower(name), roster.key_of(surname))
  } {
    return true
  }

  (not is_in_full or @certain_surnames.has(unicode.lower(name)))
    and if mention.title is some(title) { @has_titled(title, roster.key_of(name)) }
}

pub spec fn People.has_recorded_all(
  self,
  paragraph: Paragraph,
  found: [Mention],
  sheet: Sheet,
) -> Bool {
  every mention in found { @has_recorded(paragraph, mention, sheet) }
}

// Names that are on the roster stay there for the rest of the article.
pub proof fn stay_recorded(
  earlier: People,
  later: People,
  paragraph: Paragraph,
  found: [Mention],
  sheet: Sheet,
) {
  require later.remembers(earlier), earlier.has_recorded_all(paragraph, found, sheet)
  claim later.has_recorded_all(paragraph, found, sheet)
}

// ## Recording a mention

pub fn People.start_paragraph(edit self) { @relatives.start_paragraph() }

// Records whoever a mention names. `next` is the mention after it in its paragraph.
pub fn People.record_mention(
  edit self,
  sighting: Sighting,
  next: Mention?,
  sheet: Sheet,
) -> Reading {
  proved require sighting.name == sighting.mention.name(sighting.paragraph)
  claim @has_recorded(sighting.paragraph, sighting.mention, sheet) and @remembers(old self)

  mention = sighting.mention
  if @relative_in(sighting, sheet) is some(given) {
    if sheet.relatives.get(given) is some(relative) {
      @record_answered_relative(sighting, relative, sheet)
      return :answered_relative
    }

    @relatives.add(given)
    if mention.first < mention.last { @share_with_relatives(sighting, sheet) }
  } else {
    @share_with_relatives(sighting, sheet)
    if @record_famous_surname(sighting, next, sheet) is some(id) {
      if mention.title is some(title) { _ = @record_titled_surname(title, sighting.name) }
      return :famous_surname(id)
    }
  }

  if @is_in_full(sighting) {
    :full_name(@record_full_name(sighting, sheet))
  } else if mention.title is some(title) {
    :titled_surname(@record_titled_surname(title, sighting.name))
  } else {
    :lone_name
  }
}

// Returns the relative's given name, if this mention is a relative.
fn People.relative_in(self, sighting: Sighting, sheet: Sheet) -> Text? {
  mention = sighting.mention
  name = try relatives.name_after_kin(sighting.paragraph, mention)
  is_listed = mention.first < mention.last and sheet.people.entries.has(sighting.name)
  if is_listed or @likely_surnames.has(roster.key_of(name)) { none } else { name }
}

// The relative comes up as they would if speech gave their full name here.
fn People.record_answered_relative(
  edit self,
  sighting: Sighting,
  relative: Relative,
  sheet: Sheet,
) {
  claim @remembers(old self)
  claim @has_named(unicode.lower(relative.full_name), roster.key_of(relative.surname))

  id = @identify(relative.full_name, none)
  @possible_surnames.add(id, relative.surname)
  if evidence.judge(sighting.paragraph, sighting.mention) is :person { @all[id].is_certain = true }

  words = tokens.read(relative.full_name)
  mention = Mention { first: 0, name_start: 0, last: words.tokens.size - 1, title: none }
  spoken = Sighting { paragraph: words, mention, name: relative.full_name }
  @share_with_relatives(spoken, sheet)
  _ = @record_full_name(spoken, sheet)
  @record_stems(spoken)
}

// If this is a surname that's enough to introduce its bearer, records them and returns who they
// are.
fn People.record_famous_surname(
  edit self,
  sighting: Sighting,
  next: Mention?,
  sheet: Sheet,
) -> PersonId? {
  claim @remembers(old self)

  // Nothing happens here under a sheet that lists nobody this way.
  claim if sheet.surname_only.is_empty() { result is none and identical(self, old self) }

  famous = try @famous_newcomer_in(sighting, sheet)

  // Dylan may still be a given name in "Dylan and Ann Ray", unless she's famous too.
  if sighting.mention.first == sighting.mention.last
      and next is some(partner)
      and not sheet.surname_only.has(partner.name(sighting.paragraph)) {
    @record_couple(sighting, partner)
  }

  @record_as_famous(sighting, famous)
}

// Returns who this is, if it's the surname of someone under `surname only` who's yet to be
// introduced, and doesn't mean anyone else who has come up.
fn People.famous_newcomer_in(self, sighting: Sighting, sheet: Sheet) -> Famous? {
  (paragraph, mention) = (sighting.paragraph, sighting.mention)
  famous = try sheet.surname_only.who_goes_by(sighting.name)
  if mentions.detached_given_name(paragraph, mention.name_start) is not none { return none }

  is_relative =
    @relatives.has_given_name(sighting.name) or sheet.relatives.entries.has(sighting.name)
  if is_relative and mention.title is none { return none }

  // Garcia Marquez isn't a Bo Marquez who has come up, but may be a full name on the sheet.
  if @is_in_full(sighting) {
    return if sheet.people.entries.has(sighting.name) { none } else { famous }
  }

  if not @may_be_surname(sighting.name) { return famous }

  // They may have come up in speech or a headline.
  id = try @famous_bearer(famous, sighting.name)
  known = @all[id]
  has_other_title =
    mention.title is not none and known.title is not none and mention.title != known.title
  is_alone = @possible_surnames.is_sole_bearer(id, sighting.name)
  if is_alone and not known.is_introduced and not has_other_title { famous } else { none }
}

// Returns the surname's first bearer, if that's the listed person or a titled surname that may be.
fn People.famous_bearer(self, famous: Famous, surname: Str) -> PersonId? {
  id = (try @possible_surnames.bearers_of(surname)).first
  (name, title) = (unicode.lower(famous.name()), @all[id].title)
  has_name = @by_name.get(Identity { name, title: none }) == some(id)
    or @by_name.get(Identity { name, title }) == some(id)
  if has_name and not titles.is_mrs(title) { id } else { none }
}

fn People.record_as_famous(edit self, sighting: Sighting, famous: Famous) -> PersonId {
  claim @remembers(old self)
  claim @has_named(unicode.lower(famous.name()), roster.key_of(sighting.name))

  var title = sighting.mention.title
  if title is none and @famous_bearer(famous, sighting.name) is some(earlier) {
    title = @all[earlier].title
  }

  // Ms. Shakespeare may be someone else, unless the listed full name has come up with that title.
  listed = Identity { name: unicode.lower(famous.name()), title: none }
  id = if title is none or (@by_name.get(listed) is some(known) and @all[known].title == title) {
    @find_or_add(listed, famous.name())
  } else {
    @find_or_add(Identity { ..listed, title }, sighting.name)
  }

  @record(id, title, [sighting.name])
  @likely_surnames.add(roster.key_of(sighting.name))
  @certain_surnames.add(unicode.lower(sighting.name))
  @certain_surnames.add(unicode.lower(famous.surname))
  @all[id].is_certain = true
  id
}

// Whether it has several words, and isn't a known surname such as Van Dyke.
fn People.is_in_full(self, sighting: Sighting) -> Bool {
  sighting.mention.name_start < sighting.mention.last
    and not @certain_surnames.has(unicode.lower(sighting.name))
}

// Notes the surnames in a mention, which a relative nearby may share.
fn People.share_with_relatives(edit self, sighting: Sighting, sheet: Sheet) {
  claim @remembers(old self)

  (paragraph, mention) = (sighting.paragraph, sighting.mention)
  var surnames = mention.possible_surnames(paragraph)
  if sheet.people.entries.get(sighting.name) is some(surname) { surnames.push(surname) }

  // The next word may be the surname, for the reasons that record_next_word gives.
  next = paragraph.at(mention.last + 1)
  if next.is_capitalized() { surnames.push(next.text) }

  for surname in surnames {
    @relatives.add_surname(surname)
    if mentions.stem_of(surname) is some(stem) { @relatives.add_surname(stem) }
  }
}

// Records whoever else the words in and around a mention may stand for.
pub fn People.record_implied_people(
  edit self,
  reading: Reading,
  sighting: Sighting,
  next: Mention?,
) {
  claim @remembers(old self)

  // The writer has said who this is, which leaves only the word after it in doubt.
  if reading is :answered_relative { return @record_next_word(sighting) }

  mention = sighting.mention
  may_lack_surname = if reading is :full_name(_) {
    mention.may_be_given_name(sighting.paragraph)
  } else {
    mention.title is none
  }

  if may_lack_surname and next is some(partner) { @record_couple(sighting, partner) }
  @record_detached_name(sighting)
  @record_stems(sighting)
  @record_next_word(sighting)
}

pub fn People.may_be_surname(self, word: Str) -> Bool {
  @possible_surnames.bearers_of(word) is not none
}

// Whether a word is the surname of someone who is certainly a person.
pub fn People.is_surname(self, word: Str) -> Bool {
  bearers = @possible_surnames.bearers_of(word) else return false
  @all[bearers.first].is_certain or (bearers.second is some(other) and @all[other].is_certain)
}

// ## Who is who

fn People.find_or_add(edit self, identity: Identity, name: Str) -> PersonId {
  claim @remembers(old self) and @by_name.get(identity) == some(result)

  if @by_name.get(identity) is some(id) { return id }
  if not relatives.is_kin_and_name(name) { @likely_surnames.add(roster.key_of(name)) }
  @by_name[identity] = @all.size
  @all.push(Person { name, is_namesake: identity.is_namesake })
  @all.size - 1
}

// The same name with another title is someone else, as Mrs. John Ray is.
pub fn People.identify(edit self, name: Str, title: Text?) -> PersonId {
  claim @remembers(old self)
  claim any identity, id in @by_name { identity.name == unicode.lower(name) and id == result }

  identity = Identity { name: unicode.lower(name), title: none }
  id = @find_or_add(identity, name)
  given = title else return id
  is_same = if @all[id].title is some(known) { known == given } else { not titles.is_mrs(title) }

  if is_same { id } else { @find_or_add(Identity { ..identity, title }, name) }
}

// Returns the identity of the second person in "another Ann Ray, a junior", if an Ann Ray has come
// up.
fn People.namesake(self, sighting: Sighting) -> Identity? {
  (paragraph, mention) = (sighting.paragraph, sighting.mention)
  if paragraph.at(mention.first - 1).text is not "another" | "Another" { return none }
  earlier = Identity { name: unicode.lower(sighting.name), title: none }
  if not @by_name.has(earlier) or not evidence.follows(paragraph, mention) { return none }
  Identity { ..earlier, title: mention.title, is_namesake: true }
}

fn People.record(edit self, id: PersonId, title: Text?, surnames: [Str]) {
  claim @remembers(old self)
  claim every surname in surnames {
    @possible_surnames.entries.has(Entry { person: id, key: roster.key_of(surname) })
  }

  claim if title is not none and (old @all)[id].title is none { @all[id].title == title }

  for index, surname in surnames {
    invariant every done in surnames[..index] {
      @possible_surnames.entries.has(Entry { person: id, key: roster.key_of(done) })
    }

    @possible_surnames.add(id, surname)
  }

  if title is some(given) and @all[id].title is none {
    @all[id].title = given
    for surname in surnames {
      @by_title.get_or_insert((given, roster.key_of(surname)), []).push(id)
    }
  }
}

// "John and Maria Lopez" introduces a John Lopez, and "Mr. and Mrs. Lopez" a Mr. Lopez.
fn People.record_couple(edit self, sighting: Sighting, next: Mention) {
  claim @remembers(old self)

  paragraph = sighting.paragraph
  link = after_possessive(paragraph, years.after_any_year(paragraph, sighting.mention.last))
  is_pair = next.first == link + 1 and paragraph.at(link).text is "and" | "&" | "or"
  shares_surname = next.name_start < next.last or english.titles.has(sighting.name)
  if not is_pair or not shares_surname or @is_surname(sighting.name) { return }
  id = @identify("{sighting.name} {paragraph.at(next.last).text}", none)
  @record(id, none, next.possible_surnames(paragraph))
}

// After a period, as in J.K.'s, a possessive is two tokens.
fn after_possessive(paragraph: Paragraph, index: Int) -> Int {
  if paragraph.at(index).kind is :possessive { return index + 1 }
  is_split =
    marks.may_be_apostrophe(paragraph.at(index).text) and paragraph.at(index + 1).text == "s"
  if is_split { index + 2 } else { index }
}

// The word after a name may be its surname, though it was read as a title, a date or a sentence's
// first word. That happens in a list with Bo Dean above Al Kim, or if a line breaks inside Li He.
fn People.record_next_word(edit self, sighting: Sighting) {
  claim @remembers(old self)

  word = sighting.paragraph.at(sighting.mention.last + 1)
  if not word.is_capitalized() { return }
  stem = mentions.stem_of(word.text) else word.text
  id = @identify("{sighting.name} {stem}", none)
  @record(id, none, [word.text, stem])
}

// A mention can start with a surname, if something came between that and the given name.
fn People.record_detached_name(edit self, sighting: Sighting) {
  claim @remembers(old self)

  (paragraph, mention) = (sighting.paragraph, sighting.mention)
  given = mentions.detached_given_name(paragraph, mention.first) else return
  is_known = @certain_surnames.has(unicode.lower(sighting.name))
  surname: Str = if is_known { sighting.name } else { paragraph.at(mention.first).text }
  id = @identify("{given} {surname}", none)
  @possible_surnames.add(id, surname)
}

// "The Bo Ray-led team" and "BO RAY'S WIN" each have someone called Ray.
fn People.record_stems(edit self, sighting: Sighting) {
  claim @remembers(old self)

  stems = sighting.mention.stems(sighting.paragraph)
  if stems.is_empty() { return }
  id = @identify(mentions.stem_of(sighting.name) else sighting.name, none)
  @record(id, none, stems)
}

fn People.record_full_name(edit self, sighting: Sighting, sheet: Sheet) -> FullName {
  claim @remembers(old self)
  claim every surname in sighting.mention.possible_surnames(sighting.paragraph) {
    @has_named(unicode.lower(sighting.name), roster.key_of(surname))
  }

  (paragraph, mention) = (sighting.paragraph, sighting.mention)
  listed = sheet.people.get(sighting.name)
  surname = listed else mention.surname(paragraph)
  id = if @namesake(sighting) is some(identity) {
    @find_or_add(identity, sighting.name)
  } else {
    @identify(sighting.name, mention.title)
  }

  if mention.title is not none and (@all[id].title is none or @all[id].is_title_unsure) {
    @all[id].is_title_unsure = mention.title_ends_line(paragraph)
  }

  @record(id, mention.title, mention.possible_surnames(paragraph))

  // If the sheet has Xi Jinping's surname as Xi, that may be Xi Mingze's too.
  first_word = paragraph.at(mention.name_start).text
  if sheet.leading_surnames.has(roster.key_of(first_word)) {
    @possible_surnames.add(id, first_word)
  }

  verdict = evidence.judge(paragraph, mention)
  if listed is not none or verdict is :person { @all[id].is_certain = true }
  if surname is some(known) {
    @possible_surnames.add(id, known)
    if @all[id].is_certain { @certain_surnames.add(unicode.lower(known)) }

    // A name's last word is listed already, but isn't the surname in Al Ray Jr. or Xi Jinping.
    if not sighting.name.ends_with(known) { @likely_surnames.add(roster.key_of(known)) }
  }

  FullName { person: id, surname, verdict }
}

fn People.record_titled_surname(edit self, title: Str, surname: Str) -> Holders {
  claim @remembers(old self) and @has_titled(Text(title), roster.key_of(surname))

  if @by_title.get((Text(title), roster.key_of(surname))) is some(holders) {
    if holders is [first, second, ..] { return :several(first, second) }
    if holders is [id] { return :one(id) }
  }

  bearer = @possible_surnames.bearers_of(surname)?.first
  @likely_surnames.add(roster.key_of(surname))
  @all.push(Person { name: surname, is_certain: true })
  @record(@all.size - 1, title, [surname])
  :nobody(bearer)
}

pub fn People.mark_introduced(edit self, id: PersonId) { @all[id].is_introduced = true }

pub fn People.mark_queried(edit self, id: PersonId) { @all[id].was_queried = true }

// Returns the first person who had this full name.
pub fn People.named(self, name: Str) -> PersonId? {
  @by_name.get(Identity { name: unicode.lower(name), title: none })
}
