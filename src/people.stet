// Keeps track of who is who in an article. What the style makes of them is in naming.stet.
//
// Anything that looks like a name is taken for someone new, unless it's plainly someone we've met.
// That errs toward finding a surname shared, which costs a query and not a confused reader.
import unicode
import ./english
import ./evidence { Verdict }
import ./marks
import ./mentions { Mention }
import ./relatives { Relatives }
import ./roster { Entry, PersonId, Roster }
import ./sheet { Relative, Sheet }
import ./sightings { Sighting }
import ./suggestions { max_name_in_query }
import ./surname_only { Famous }
import ./titles
import ./tokens { Paragraph }
import ./years

part people/family, people/famous, people/implied, proofs/people

pub data Person {
  name: Text,
  title: Text? = none,
  is_title_unsure: Bool = false,  // Their title has only come at the end of a line.
  is_certain: Bool = false,       // There's evidence that this is a person.
  is_introduced: Bool = false,    // A sentence of the writer's own has given their full name.
  was_queried: Bool = false,      // We've asked whether this is a person.
  is_namesake: Bool = false,      // Someone earlier has the same full name.
}

pub fn Person.label(self) -> Text {
  name = @name.first_bytes(max_name_in_query)
  titled: Text = if @title is some(title) { "{title} {name}" } else { name }
  if @is_namesake { "another {titled}" } else { titled }
}

// A name in lower case, and a title or an "another" if that's all that tells its bearer from an
// earlier one.
data Identity { name: Text, title: Text?, is_namesake: Bool = false }

pub type People {
  pub readonly all: List<Person> = [],
  by_name: Map<Identity, PersonId> = Map(),
  by_title: Map<(Text, Text), List<PersonId>> = Map(),  // by a title and a surname's key
  pub readonly relatives: Relatives = Relatives(),

  // This roster has each word that may be someone's surname, even a middle name or most of a
  // headline. It decides whether a surname is shared.
  pub readonly possible_surnames: Roster = Roster(),

  // The key of each person's likeliest surname. Such a word isn't taken for a relative's given
  // name.
  likely_surnames: Set<Text> = Set(),

  // The whole surname, in lower case, of each who is certainly a person. So once it has "van dyke",
  // that isn't taken for a full name.
  certain_surnames: Set<Text> = Set(),
}
  // Two different names are never taken for one person.
  claim every identity, id in @by_name {
    id < @all.size and every other, other_id in @by_name {
      if id == other_id { identity == other }
    }
  }

  // Whoever is listed under a title and a surname has both.
  claim every (title, key), ids in @by_title {
    every id in ids {
      id < @all.size
        and @all[id].title == some(title)
        and @possible_surnames.entries.has(Entry { person: id, key })
    }
  }

pub fn People.new() -> People { People {} }

// What a mention turned out to be, given who had come up before it.
pub type Reading =
  | full_name(FullName)
  | titled_surname(Holders)
  | famous_surname(PersonId)  // It's enough to introduce someone who is under `surname only`.
  | answered_relative
  | lone_name  // It has no title, and may be a surname or a given name.

// There's no `surname` if it's unclear which part of the name that is.
pub data FullName { person: PersonId, surname: Text?, verdict: Verdict }

// Who had a title and a surname before. If nobody did, someone may still have had the surname.
pub type Holders = nobody(bearer: PersonId?) | one(PersonId) | several(PersonId, PersonId)

// ## Recording a mention

pub fn People.start_paragraph(edit self) { @relatives.start_paragraph() }

// Records whoever a mention names. `next` is the mention after it in its paragraph.
pub fn People.record_mention(
  edit self,
  sighting: Sighting,
  next: Mention?,
  sheet: Sheet,
) -> Reading {
  proved require sighting.name == sighting.mention.name(sighting.paragraph)
  claim @has_recorded(sighting.paragraph, sighting.mention, sheet) and @remembers(old self)

  mention = sighting.mention
  if @relative_in(sighting, sheet) is some(given) {
    if sheet.relatives.get(given) is some(relative) {
      @record_answered_relative(sighting, relative, sheet)
      return :answered_relative
    }

    @relatives.add(given)
    if mention.first < mention.last { @share_with_relatives(sighting, sheet) }
  } else {
    @share_with_relatives(sighting, sheet)
    if @record_famous_surname(sighting, next, sheet) is some(id) {
      if mention.title is some(title) { _ = @record_titled_surname(title, sighting.name) }
      return :famous_surname(id)
    }
  }

  if @is_in_full(sighting) {
    :full_name(@record_full_name(sighting, sheet))
  } else if mention.title is some(title) {
    :titled_surname(@record_titled_surname(title, sighting.name))
  } else {
    :lone_name
  }
}

// Whether it has several words, and isn't a known surname such as Van Dyke.
fn People.is_in_full(self, sighting: Sighting) -> Bool {
  sighting.mention.name_start < sighting.mention.last
    and not @certain_surnames.has(unicode.lower(sighting.name))
}

fn People.record_full_name(edit self, sighting: Sighting, sheet: Sheet) -> FullName {
  claim @remembers(old self)
  claim every surname in sighting.mention.possible_surnames(sighting.paragraph) {
    @has_named(unicode.lower(sighting.name), roster.key_of(surname))
  }

  (paragraph, mention) = (sighting.paragraph, sighting.mention)
  listed = sheet.people.entries.get(sighting.name)
  surname = listed else mention.surname(paragraph)
  id = if @namesake(sighting) is some(identity) {
    @find_or_add(identity, sighting.name)
  } else {
    @identify(sighting.name, mention.title)
  }

  if mention.title is not none and (@all[id].title is none or @all[id].is_title_unsure) {
    @all[id].is_title_unsure = mention.title_ends_line(paragraph)
  }

  @record(id, mention.title, mention.possible_surnames(paragraph))

  // If the sheet has Xi Jinping's surname as Xi, that may be Xi Mingze's too.
  first_word = paragraph.at(mention.name_start).text
  if sheet.leading_surnames.has(roster.key_of(first_word)) {
    @possible_surnames.add(id, first_word)
  }

  verdict = evidence.judge(paragraph, mention)
  if listed is not none or verdict is :person { @all[id].is_certain = true }
  if surname is some(known) {
    @possible_surnames.add(id, known)
    if @all[id].is_certain { @certain_surnames.add(unicode.lower(known)) }

    // A name's last word is listed already, but isn't the surname in Al Ray Jr. or Xi Jinping.
    if not sighting.name.ends_with(known) { @likely_surnames.add(roster.key_of(known)) }
  }

  FullName { person: id, surname, verdict }
}

fn People.record_titled_surname(edit self, title: Str, surname: Str) -> Holders {
  claim @remembers(old self) and @has_titled(Text(title), roster.key_of(surname))

  if @by_title.get((Text(title), roster.key_of(surname))) is some(holders) {
    if holders is [first, second, ..] { return :several(first, second) }
    if holders is [id] { return :one(id) }
  }

  bearer = @possible_surnames.bearers_of(surname)?.first
  @likely_surnames.add(roster.key_of(surname))
  @all.push(Person { name: surname, is_certain: true })
  @record(@all.size - 1, title, [surname])
  :nobody(bearer)
}

// ## Telling people apart

fn People.find_or_add(edit self, identity: Identity, name: Str) -> PersonId {
  claim @remembers(old self) and @by_name.get(identity) == some(result)

  if @by_name.get(identity) is some(id) { return id }
  if not relatives.is_kin_and_name(name) { @likely_surnames.add(roster.key_of(name)) }
  @by_name[identity] = @all.size
  @all.push(Person { name, is_namesake: identity.is_namesake })
  @all.size - 1
}

// The same name with another title is someone else, as Mrs. John Ray is.
pub fn People.identify(edit self, name: Str, title: Text?) -> PersonId {
  claim @remembers(old self)
  claim any identity, id in @by_name { identity.name == unicode.lower(name) and id == result }

  identity = Identity { name: unicode.lower(name), title: none }
  id = @find_or_add(identity, name)
  given = title else return id
  is_same = if @all[id].title is some(known) { known == given } else { not titles.is_mrs(title) }

  if is_same { id } else { @find_or_add(Identity { ..identity, title }, name) }
}

// Returns the identity of the second person in "another Ann Ray, a junior", if an Ann Ray has come
// up.
fn People.namesake(self, sighting: Sighting) -> Identity? {
  (paragraph, mention) = (sighting.paragraph, sighting.mention)
  if paragraph.at(mention.first - 1).text is not "another" | "Another" { return none }
  earlier = Identity { name: unicode.lower(sighting.name), title: none }
  if not @by_name.has(earlier) or not evidence.follows(paragraph, mention) { return none }
  Identity { ..earlier, title: mention.title, is_namesake: true }
}

fn People.record(edit self, id: PersonId, title: Text?, surnames: [Str]) {
  claim @remembers(old self)
  claim every surname in surnames {
    @possible_surnames.entries.has(Entry { person: id, key: roster.key_of(surname) })
  }

  claim if title is not none and (old @all)[id].title is none { @all[id].title == title }

  for index, surname in surnames {
    invariant every done in surnames[..index] {
      @possible_surnames.entries.has(Entry { person: id, key: roster.key_of(done) })
    }

    @possible_surnames.add(id, surname)
  }

  if title is some(given) and @all[id].title is none {
    @all[id].title = given
    for surname in surnames {
      @by_title.get_or_insert((given, roster.key_of(surname)), []).push(id)
    }
  }
}

// ## What the style rules ask and note

// Returns the first person who had this full name.
pub fn People.named(self, name: Str) -> PersonId? {
  @by_name.get(Identity { name: unicode.lower(name), title: none })
}

pub fn People.may_be_surname(self, word: Str) -> Bool {
  @possible_surnames.bearers_of(word) is not none
}

// Whether a word is the surname of someone who is certainly a person.
pub fn People.is_surname(self, word: Str) -> Bool {
  bearers = @possible_surnames.bearers_of(word) else return false
  @all[bearers.first].is_certain or (bearers.second is some(other) and @all[other].is_certain)
}

pub fn People.mark_introduced(edit self, id: PersonId) { @all[id].is_introduced = true }

pub fn People.mark_queried(edit self, id: PersonId) { @all[id].was_queried = true }
