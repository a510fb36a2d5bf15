// Records the relatives in an article, and the surnames that they may share.
part of people

// Returns the relative's given name, if this mention is a relative.
fn People.relative_in(self, sighting: Sighting, sheet: Sheet) -> Text? {
  mention = sighting.mention
  name = try relatives.name_after_kin(sighting.paragraph, mention)
  is_listed = mention.first < mention.last and sheet.people.entries.has(sighting.name)
  if is_listed or @likely_surnames.has(roster.key_of(name)) { none } else { name }
}

// The relative comes up as they would if speech gave their full name here.
fn People.record_answered_relative(
  edit self,
  sighting: Sighting,
  relative: Relative,
  sheet: Sheet,
) {
  claim @remembers(old self)
  claim @has_named(unicode.lower(relative.full_name), roster.key_of(relative.surname))

  id = @identify(relative.full_name, none)
  @possible_surnames.add(id, relative.surname)
  if evidence.judge(sighting.paragraph, sighting.mention) is :person { @all[id].is_certain = true }

  words = tokens.read(relative.full_name)
  mention = Mention { first: 0, name_start: 0, last: words.tokens.size - 1, title: none }
  spoken = Sighting { paragraph: words, mention, name: relative.full_name }
  @share_with_relatives(spoken, sheet)
  _ = @record_full_name(spoken, sheet)
  @record_stems(spoken)
}

// Notes the surnames in a mention, which a relative nearby may share.
fn People.share_with_relatives(edit self, sighting: Sighting, sheet: Sheet) {
  claim @remembers(old self)

  (paragraph, mention) = (sighting.paragraph, sighting.mention)
  var surnames = mention.possible_surnames(paragraph)
  if sheet.people.entries.get(sighting.name) is some(surname) { surnames.push(surname) }

  // The next word may be the surname, for the reasons that record_next_word gives.
  next = paragraph.at(mention.last + 1)
  if next.is_capitalized() { surnames.push(next.text) }

  for surname in surnames {
    @relatives.add_surname(surname)
    if mentions.stem_of(surname) is some(stem) { @relatives.add_surname(stem) }
  }
}
