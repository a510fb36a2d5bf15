// Corrects an article a paragraph at a time, and remembers what later paragraphs depend on.
import ./answers { Answers }
import ./changes { Change }
import ./mentions
import ./naming
import ./numbers
import ./people { People }
import ./punctuation
import ./quotes
import ./sheet { Sheet }
import ./spellings
import ./suggestions { Query }
import ./tokens

// The offsets of its queries, like those of its changes, are in the corrected text.
pub data Corrected { text: Text, changes: List<Change>, queries: List<Query> }

pub type Article {
  sheet: Sheet,  // the edition, with the writer's answers added
  // The sheet's abbreviations before the answers added theirs, or none if there are no answers. A
  // word's period bears on the mark after it, so speech is found with just these.
  edition_abbreviations: Set<Text>?,
  answers: Answers,
  open: quotes.Open = quotes.Open {},
  people: People = People(),
}

spec fn Article.abbreviations_for_speech(self) -> Set<Text> {
  @edition_abbreviations else @sheet.abbreviations
}

pub fn Article.new(take edition: Sheet, answers: Answers = Answers()) -> Article {
  claim identical(result.sheet, answers.added_to(edition)) and not result.open.is_any()
  claim if answers.is_empty() { identical(result.sheet, edition) }
  claim identical(result.abbreviations_for_speech(), edition.abbreviations)

  var noted = copy answers
  noted.note_ignored(edition)
  edition_abbreviations = if answers.is_empty() { none } else { edition.abbreviations }
  Article { sheet: answers.added_to(edition), edition_abbreviations, answers: noted }
}

pub fn Article.unused_phrases(self) -> List<Text> { @answers.unused() }

// The last paragraph may be empty.
pub fn Article.correct(edit self, submitted: Str, is_last: Bool) -> Corrected {
  claim changes.undo(result.text.bytes, result.changes) == submitted.bytes

  // The speech that's found, given what the last paragraph left open, is kept as it was spoken.
  // What this paragraph leaves open is carried into the next.
  spec words = tokens.read(submitted, old @sheet.abbreviations)
  spec found = quotes.scan(tokens.read(submitted, (old self).abbreviations_for_speech()), old @open)
  claim changes.keeps_protected(submitted.bytes, found.is_spoken, result.text.bytes, result.changes)
  claim @open == found.open

  // Each stet phrase that's found is kept as speech is, so only its straight marks are changed.
  spec stet = (old @answers).find_stet(words)
  claim changes.keeps_protected(submitted.bytes, stet, result.text.bytes, result.changes)

  // Each name that's found gets on the roster, and nobody from an earlier paragraph is dropped.
  claim @people.has_recorded_all(words, mentions.find(words, @sheet), @sheet)
  claim @people.remembers(old @people)

  // One article gets one style.
  claim identical(@sheet, old @sheet)
    and identical(@edition_abbreviations, old @edition_abbreviations)

  paragraph = tokens.read(submitted, @sheet.abbreviations)
  speech = if @edition_abbreviations is some(abbreviations) {
    quotes.scan(tokens.read(submitted, abbreviations), @open)
  } else {
    quotes.scan(paragraph, @open)
  }

  is_spoken = speech.is_spoken
  var suggestions = take speech.suggestions
  @open = speech.open
  if is_last and @open.is_any() {
    end = paragraph.at(paragraph.tokens.size)
    suggestions.ask(end, :quotes, "The article ends inside a quotation. Is a mark missing?")
  }

  is_stet = @answers.find_stet(paragraph)
  @answers.note_appearances(paragraph)
  naming.check(edit @people, paragraph, is_spoken, is_stet, @sheet, edit suggestions)
  respellings = spellings.check(paragraph, is_stet, @sheet, @people, edit suggestions)
  numbers.check(paragraph, respellings, @sheet, edit suggestions)
  punctuation.check(paragraph, @sheet, edit suggestions)

  // The style doesn't apply to speech, so only its marks are worth asking about.
  suggestions.queries.retain(query => query.rule is :quotes or not is_spoken[query.at])
  suggestions.queries.sort_by(query => query.at)
  suggestions.spare_queried_words()

  // Nor does it apply to a stet phrase, or to anything that overlaps one.
  suggestions.queries.retain(
    query => query.rule is :quotes or not is_stet[query.at..query.at + query.about.size].has(true)
  )
  is_protected = List.filled_by(submitted.size, at => is_spoken[at] or is_stet[at])

  // Where proposals overlap, the one that starts first is made, and then the longest.
  suggestions.proposals.sort_by(proposal => (proposal.start, -proposal.end))
  rewritten = changes.apply(submitted, is_protected, suggestions.proposals)
  queries =
    suggestions.queries.map(query => Query { ..query, at: rewritten.corrected_offset(query.at) })
  Corrected { text: rewritten.text, changes: rewritten.changes, queries }
}
