// What a writer knows about one article. It's written as a sheet is, and README.md lists the kinds.
import ./phrases { Phrases }
import ./sheet { BadRule, Relative, Sheet }
import ./tokens { Paragraph }

// A phrase can be only one of these.
type Listing = person | not_a_person | title

// All that the writer has said about one phrase.
data Answer {
  written: Text,  // the phrase as it was first written
  listing: Listing? = none,
  surname: Text? = none,
  is_relative: Bool = false,
  is_stet: Bool = false,
  was_ignored: Bool = false,
  has_appeared: Bool = false,  // in the article so far
}

fn Answer.is_outranked(self, edition: Sheet) -> Bool {
  @listing is not none and edition.lists(@written)
}

pub type Answers {
  all: List<Answer> = [],  // in the order that their phrases were first written
  places: Phrases<Size> = Phrases<Size>.new(),  // each phrase's index in `all`
}

pub fn Answers.new() -> Answers { Answers {} }

pub fn Answers.is_empty(self) -> Bool { @places.entries.is_empty() }

pub fn parse(text: Str) -> Answers {
  var answers = Answers()
  sheet.for_each_rule(text, (kind, value) => answers.add_line(kind, value))
  answers
}

fn Answers.add_line(edit self, kind: Str, value: Str) {
  match kind {
    "person" => {
      (written, surname) = sheet.parse_person(value)
      @add(Answer { written, listing: :person, surname: phrases.key_for(surname) })
    }
    "not a person" => for written in sheet.parse_list(value) {
      @add(Answer { written, listing: :not_a_person })
    }
    "title" => {
      if value.has('=') {
        fail BadRule { problem: "only the sheet can set a title's style" }
      }

      @add(Answer { written: sheet.parse_phrase(value), listing: :title })
    }
    "relative" => {
      (written, surname) = sheet.parse_pair(value)
      @add(Answer {
        written,
        is_relative: true,
        surname: phrases.key_for(sheet.parse_phrase(surname)),
      })
    }
    "stet" => @add(Answer { written: sheet.parse_phrase(value), is_stet: true })
    else => fail BadRule { problem: "there's no answer called {kind}" }
  }
}

fn Answers.add(edit self, answer: Answer) {
  place = @places.get(answer.written) else {
    @places.put(answer.written, @all.size)
    return @all.push(answer)
  }

  edit earlier = @all[place]
  if differ(earlier.listing, answer.listing) or differ(earlier.surname, answer.surname) {
    fail BadRule { problem: "an earlier answer disagrees about {answer.written}" }
  }

  earlier.listing = earlier.listing else answer.listing
  earlier.surname = earlier.surname else answer.surname
  earlier.is_relative = earlier.is_relative or answer.is_relative
  earlier.is_stet = earlier.is_stet or answer.is_stet
}

fn differ<T: Equal>(one: T?, other: T?) -> Bool {
  one is not none and other is not none and one != other
}

// Returns the rules for one article: the edition's, and the answers that it doesn't outrank.
pub fn Answers.added_to(self, take edition: Sheet) -> Sheet {
  var rules = edition
  for phrase, place in @places.entries {
    answer = @all[place]
    if answer.is_relative {
      surname = answer.surname else panic("a relative has a surname")
      rules.relatives.put(phrase, Relative { full_name: "{phrase} {surname}", surname })
    }

    listing = answer.listing else continue
    if answer.is_outranked(rules) { continue }
    match listing {
      :person => rules.add_person(phrase, answer.surname else panic("a person has a surname"))
      :not_a_person => rules.not_people.put(phrase, true)
      :title => rules.add_title(phrase)
    } catch _ {
      panic("no other rule is about this phrase, and it has been read already")
    }
  }

  rules
}

// Returns, for each byte of the paragraph, whether it's in a phrase that's marked stet.
pub fn Answers.find_stet(self, paragraph: Paragraph) -> List<Bool> {
  claim result.size == paragraph.text.size

  var is_stet = List.filled(paragraph.text.size, false)
  if @is_empty() { return is_stet }
  for first, token in paragraph.tokens {
    var end = token.start
    @places.each_match(paragraph, first, (last, place, _) => {
      if @all[place].is_stet { end = paragraph.tokens[last].end() }
    })

    for at in token.start..end { is_stet[at] = true }
  }

  is_stet
}

pub fn Answers.note_ignored(edit self, edition: Sheet) {
  for edit answer in @all { answer.was_ignored = answer.is_outranked(edition) }
}

pub fn Answers.note_appearances(edit self, paragraph: Paragraph) {
  if @is_empty() { return }
  for first in 0..paragraph.tokens.size {
    @places.each_match(paragraph, first, (_, place, fit) => {
      // Only `stet` finds "Doctor X" in "I met Doctor X."
      if fit is :whole or @all[place].is_stet { @all[place].has_appeared = true }
    })
  }
}

// Returns each phrase that was ignored or hasn't appeared.
pub fn Answers.unused(self) -> List<Text> {
  @all.filter(answer => answer.was_ignored or not answer.has_appeared).map(answer => answer.written)
}
