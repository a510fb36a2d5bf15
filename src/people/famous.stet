// Decides when a surname alone stands for someone who is under `surname only`.
part of people

// If this is a surname that's enough to introduce its bearer, records them and returns who they
// are.
fn People.record_famous_surname(
  edit self,
  sighting: Sighting,
  next: Mention?,
  sheet: Sheet,
) -> PersonId? {
  claim @remembers(old self)

  // Nothing happens here under a sheet that lists nobody this way.
  claim if sheet.surname_only.is_empty() { result is none and identical(self, old self) }

  famous = try @famous_newcomer_in(sighting, sheet)

  // Dylan may still be a given name in "Dylan and Ann Ray", unless she's famous too.
  if sighting.mention.first == sighting.mention.last
      and next is some(partner)
      and not sheet.surname_only.has(partner.name(sighting.paragraph)) {
    @record_couple(sighting, partner)
  }

  @record_as_famous(sighting, famous)
}

// Returns who this is, if it's the surname of someone under `surname only` who's yet to be
// introduced, and doesn't mean anyone else who has come up.
fn People.famous_newcomer_in(self, sighting: Sighting, sheet: Sheet) -> Famous? {
  (paragraph, mention) = (sighting.paragraph, sighting.mention)
  famous = try sheet.surname_only.who_goes_by(sighting.name)
  if mentions.detached_given_name(paragraph, mention.name_start) is not none { return none }

  is_relative =
    @relatives.has_given_name(sighting.name) or sheet.relatives.entries.has(sighting.name)
  if is_relative and mention.title is none { return none }

  // Garcia Marquez isn't a Bo Marquez who has come up, but may be a full name on the sheet.
  if @is_in_full(sighting) {
    return if sheet.people.entries.has(sighting.name) { none } else { famous }
  }

  if not @may_be_surname(sighting.name) { return famous }

  // They may have come up in speech or a headline.
  id = try @famous_bearer(famous, sighting.name)
  known = @all[id]
  has_other_title =
    mention.title is not none and known.title is not none and mention.title != known.title
  is_alone = @possible_surnames.is_sole_bearer(id, sighting.name)
  if is_alone and not known.is_introduced and not has_other_title { famous } else { none }
}

// Returns the surname's first bearer, if that's the listed person or a titled surname that may be.
fn People.famous_bearer(self, famous: Famous, surname: Str) -> PersonId? {
  id = (try @possible_surnames.bearers_of(surname)).first
  (name, title) = (unicode.lower(famous.name()), @all[id].title)
  has_name = @by_name.get(Identity { name, title: none }) == some(id)
    or @by_name.get(Identity { name, title }) == some(id)
  if has_name and not titles.is_mrs(title) { id } else { none }
}

fn People.record_as_famous(edit self, sighting: Sighting, famous: Famous) -> PersonId {
  claim @remembers(old self)
  claim @has_named(unicode.lower(famous.name()), roster.key_of(sighting.name))

  var title = sighting.mention.title
  if title is none and @famous_bearer(famous, sighting.name) is some(earlier) {
    title = @all[earlier].title
  }

  // Ms. Shakespeare may be someone else, unless the listed full name has come up with that title.
  listed = Identity { name: unicode.lower(famous.name()), title: none }
  id = if title is none or (@by_name.get(listed) is some(known) and @all[known].title == title) {
    @find_or_add(listed, famous.name())
  } else {
    @find_or_add(Identity { ..listed, title }, sighting.name)
  }

  @record(id, title, [sighting.name])
  @likely_surnames.add(roster.key_of(sighting.name))
  @certain_surnames.add(unicode.lower(sighting.name))
  @certain_surnames.add(unicode.lower(famous.surname))
  @all[id].is_certain = true
  id
}
