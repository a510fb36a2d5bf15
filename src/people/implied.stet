// Records the people whom no mention names outright, but who may still share a surname.
part of people

// Records whoever else the words in and around a mention may stand for.
pub fn People.record_implied_people(
  edit self,
  reading: Reading,
  sighting: Sighting,
  next: Mention?,
) {
  claim @remembers(old self)

  // The writer has said who this is, which leaves only the word after it in doubt.
  if reading is :answered_relative { return @record_next_word(sighting) }

  mention = sighting.mention
  may_lack_surname = if reading is :full_name(_) {
    mention.may_be_given_name(sighting.paragraph)
  } else {
    mention.title is none
  }

  if may_lack_surname and next is some(partner) { @record_couple(sighting, partner) }
  @record_detached_name(sighting)
  @record_stems(sighting)
  @record_next_word(sighting)
}

// "John and Maria Lopez" introduces a John Lopez, and "Mr. and Mrs. Lopez" a Mr. Lopez.
fn People.record_couple(edit self, sighting: Sighting, next: Mention) {
  claim @remembers(old self)

  paragraph = sighting.paragraph
  link = after_possessive(paragraph, years.after_any_year(paragraph, sighting.mention.last))
  is_pair = next.first == link + 1 and paragraph.at(link).text is "and" | "&" | "or"
  shares_surname = next.name_start < next.last or english.titles.has(sighting.name)
  if not is_pair or not shares_surname or @is_surname(sighting.name) { return }
  id = @identify("{sighting.name} {paragraph.at(next.last).text}", none)
  @record(id, none, next.possible_surnames(paragraph))
}

// After a period, as in J.K.'s, a possessive is two tokens.
fn after_possessive(paragraph: Paragraph, index: Int) -> Int {
  if paragraph.at(index).kind is :possessive { return index + 1 }
  is_split =
    marks.may_be_apostrophe(paragraph.at(index).text) and paragraph.at(index + 1).text == "s"
  if is_split { index + 2 } else { index }
}

// A mention can start with a surname, if something came between that and the given name.
fn People.record_detached_name(edit self, sighting: Sighting) {
  claim @remembers(old self)

  (paragraph, mention) = (sighting.paragraph, sighting.mention)
  given = mentions.detached_given_name(paragraph, mention.first) else return
  is_known = @certain_surnames.has(unicode.lower(sighting.name))
  surname: Str = if is_known { sighting.name } else { paragraph.at(mention.first).text }
  id = @identify("{given} {surname}", none)
  @possible_surnames.add(id, surname)
}

// "The Bo Ray-led team" and "BO RAY'S WIN" each have someone called Ray.
fn People.record_stems(edit self, sighting: Sighting) {
  claim @remembers(old self)

  stems = sighting.mention.stems(sighting.paragraph)
  if stems.is_empty() { return }
  id = @identify(mentions.stem_of(sighting.name) else sighting.name, none)
  @record(id, none, stems)
}

// The word after a name may be its surname, though it was read as a title, a date or a sentence's
// first word. That happens in a list with Bo Dean above Al Kim, or if a line breaks inside Li He.
fn People.record_next_word(edit self, sighting: Sighting) {
  claim @remembers(old self)

  word = sighting.paragraph.at(sighting.mention.last + 1)
  if not word.is_capitalized() { return }
  stem = mentions.stem_of(word.text) else word.text
  id = @identify("{sighting.name} {stem}", none)
  @record(id, none, [word.text, stem])
}
