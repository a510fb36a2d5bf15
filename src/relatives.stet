// Keeps track of the surnames that a relative may share, as the Bo in "her brother, Bo" may share
// Ann Ray's. They're kept off the roster, since they make no lone surname worth a query.
import ./english
import ./marks
import ./mentions { Mention }
import ./roster
import ./suggestions { max_name_in_query }
import ./tokens { Paragraph }

pub type Relatives {
  // The surnames in the paragraph before, and so far in this one.
  pub readonly previous: Set<Text> = Set(),
  pub readonly current: Set<Text> = Set(),
  pub readonly in_paragraph: Text? = none,  // this paragraph's first relative
  by_surname: Map<Text, Text> = Map(),      // a relative for each surname's key
  given_names: Set<Text> = Set(),           // of all the relatives so far
}
  // A relative may share any surname in their paragraph or the one before.
  claim if @in_paragraph is not none {
    every surname in @previous { @by_surname.has(roster.key_of(surname)) }
      and every surname in @current { @by_surname.has(roster.key_of(surname)) }
  }

pub fn Relatives.new() -> Relatives { Relatives {} }

// Whether each surname that a relative might share earlier still has one.
pub spec fn Relatives.remembers(self, earlier: Relatives) -> Bool {
  every key, _ in earlier.by_surname { @by_surname.has(key) }
}

pub fn Relatives.start_paragraph(edit self) {
  claim @previous == old @current and @current.is_empty() and @in_paragraph is none
  claim @remembers(old self)

  @previous = replace(edit @current, Set())
  @in_paragraph = none
}

pub fn Relatives.add_surname(edit self, surname: Str) {
  claim every other: Text {
    @current.has(other) == (other == surname or (old @current).has(other))
  }

  claim @previous == old @previous
  claim @in_paragraph == old @in_paragraph and @remembers(old self)

  @current.add(surname)
  if @in_paragraph is some(relative) { @by_surname[roster.key_of(surname)] = relative }
}

pub fn Relatives.add(edit self, given_name: Str) {
  claim @current == old @current and @previous == old @previous
  claim @in_paragraph is not none and @remembers(old self)

  @given_names.add(given_name)
  if @in_paragraph is not none { return }

  name = given_name.first_bytes(max_name_in_query)
  for surname in @previous { @by_surname[roster.key_of(surname)] = name }
  for surname in @current { @by_surname[roster.key_of(surname)] = name }
  @in_paragraph = name
}

pub fn Relatives.has_given_name(self, name: Str) -> Bool { @given_names.has(name) }

// Returns a relative who may have this surname.
pub fn Relatives.sharer_of(self, surname: Str) -> Text? {
  claim (result is not none) == @by_surname.has(roster.key_of(surname))

  @by_surname.get(roster.key_of(surname))
}

// Returns the Bo in "her brother Bo" or "her brother, Bo". In "Brother Bo cooks", the capital has
// made both words one mention.
pub fn name_after_kin(paragraph: Paragraph, mention: Mention) -> Str? {
  if mention.title is not none or mention.last > mention.first + 1 { return none }
  kin = if paragraph.at(mention.last - 1).text == "," { mention.last - 2 } else { mention.last - 1 }
  if is_kin(paragraph, kin) { paragraph.at(mention.last).text } else { none }
}

// Whether a name is like "Cousin Bo", and so has no surname in it.
pub fn is_kin_and_name(name: Str) -> Bool {
  name.words().list() is [word, _] and english.kin.has(word.lower_ascii())
}

// A capital that starts neither a sentence nor speech is a name's, as in "the Twin Cities".
fn is_kin(paragraph: Paragraph, index: Int) -> Bool {
  word = paragraph.at(index)
  english.kin.has(word.text.lower_ascii())
    and (not word.is_capitalized()
      or word.position is not :inside_sentence
      or marks.may_open(paragraph.at(index - 1).text))
}
