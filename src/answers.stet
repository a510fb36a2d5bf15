// What a writer knows about one article. It's written as a sheet is, and README.md lists the kinds.
import ./phrases { Phrases }
import ./sheet { BadRule, Sheet }

// A phrase can be only one of these.
type Listing = person | not_a_person | title

// All that the writer has said about one phrase.
data Answer {
  written: Text,  // the phrase as it was first written
  listing: Listing? = none,
  surname: Text? = none,
}

// The phrases are in the order that they were first written.
pub type Answers { by_phrase: Phrases<Answer> = Phrases<Answer>.new() }

pub fn Answers.new() -> Answers { Answers {} }

pub fn parse(text: Str) -> Answers {
  var answers = Answers()
  sheet.for_each_rule(text, (kind, value) => answers.add_line(kind, value))
  answers
}

fn Answers.add_line(edit self, kind: Str, value: Str) {
  match kind {
    "person" => {
      (written, surname) = sheet.parse_person(value)
      @add(Answer { written, listing: :person, surname: phrases.key_for(surname) })
    }
    "not a person" => for written in sheet.parse_list(value) {
      @add(Answer { written, listing: :not_a_person })
    }
    "title" => {
      if value.has('=') {
        fail BadRule { problem: "only the sheet can set a title's style" }
      }

      @add(Answer { written: sheet.parse_phrase(value), listing: :title })
    }
    else => fail BadRule { problem: "there's no answer called {kind}" }
  }
}

fn Answers.add(edit self, answer: Answer) {
  earlier = @by_phrase.get(answer.written) else answer
  if differ(earlier.listing, answer.listing) or differ(earlier.surname, answer.surname) {
    fail BadRule { problem: "an earlier answer disagrees about {answer.written}" }
  }

  @by_phrase.put(answer.written, Answer {
    written: earlier.written,
    listing: earlier.listing else answer.listing,
    surname: earlier.surname else answer.surname,
  })
}

fn differ<T: Equal>(one: T?, other: T?) -> Bool {
  one is not none and other is not none and one != other
}

// Returns the rules for one article: the edition's, and the answers that it doesn't outrank.
pub fn Answers.added_to(self, take edition: Sheet) -> Sheet {
  var rules = edition
  for phrase, answer in @by_phrase.entries {
    listing = answer.listing else continue
    if rules.lists(phrase) { continue }
    match listing {
      :person => rules.add_person(phrase, answer.surname else panic("a person has a surname"))
      :not_a_person => rules.not_people.put(phrase, true)
      :title => rules.add_title(phrase)
    } catch _ {
      panic("no other rule is about this phrase, and it has been read already")
    }
  }

  rules
}
