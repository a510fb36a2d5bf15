// Corrects an article a paragraph at a time, and remembers what later paragraphs depend on.
import ./answers { Answers }
import ./changes { Change }
import ./mentions
import ./numbers
import ./people { People }
import ./punctuation
import ./quotes
import ./sheet { Sheet }
import ./spellings
import ./suggestions { Query }
import ./tokens

// The offsets of its queries, like those of its changes, are in the corrected text.
pub data Corrected { text: Text, changes: List<Change>, queries: List<Query> }

pub type Article {
  sheet: Sheet,  // the edition, with the writer's answers added
  // The edition's own, unless there are no answers to add to them. A word's period bears on the
  // mark after it, so these are what speech is found with.
  abbreviations: Set<Text>?,
  answers: Answers,
  open: quotes.Open = quotes.Open {},
  people: People = People(),
}

spec fn Article.edition_abbreviations(self) -> Set<Text> {
  @abbreviations else @sheet.abbreviations
}

pub fn Article.new(take edition: Sheet, answers: Answers = Answers()) -> Article {
  claim identical(result.sheet, answers.added_to(edition)) and not result.open.is_any()
  claim if answers.is_empty() { identical(result.sheet, edition) }
  claim identical(result.edition_abbreviations(), edition.abbreviations)

  var noted = copy answers
  noted.note_ignored(edition)
  abbreviations = if answers.is_empty() { none } else { edition.abbreviations }
  Article { sheet: answers.added_to(edition), abbreviations, answers: noted }
}

pub fn Article.unused_phrases(self) -> List<Text> { @answers.unused() }

// The last paragraph may be empty.
pub fn Article.correct(edit self, submitted: Str, is_last: Bool) -> Corrected {
  claim changes.undo(result.text.bytes, result.changes) == submitted.bytes

  // The speech that's found, given what the last paragraph left open, is kept as it was spoken.
  // What this paragraph leaves open is carried into the next.
  spec words = tokens.read(submitted, old @sheet.abbreviations)
  spec found = quotes.scan(tokens.read(submitted, (old self).edition_abbreviations()), old @open)
  claim changes.keeps_speech(submitted.bytes, found.is_spoken, result.text.bytes, result.changes)
  claim @open == found.open

  // Each stet phrase that's found is kept as speech is, so only its straight marks are changed.
  spec stet = (old @answers).find_stet(words)
  claim changes.keeps_speech(submitted.bytes, stet, result.text.bytes, result.changes)

  // Each name that's found gets on the roster, and nobody from an earlier paragraph is dropped.
  claim @people.has_recorded_all(words, mentions.find(words, @sheet), @sheet)
  claim @people.remembers(old @people)

  // One article gets one style.
  claim identical(@sheet, old @sheet) and identical(@abbreviations, old @abbreviations)

  paragraph = tokens.read(submitted, @sheet.abbreviations)
  speech = if @abbreviations is some(own) {
    quotes.scan(tokens.read(submitted, own), @open)
  } else {
    quotes.scan(paragraph, @open)
  }

  is_spoken = speech.is_spoken
  var suggestions = take speech.suggestions
  @open = speech.open
  if is_last and @open.is_any() {
    end = paragraph.at(paragraph.tokens.size)
    suggestions.ask(end, :quotes, "The article ends inside a quotation. Is a mark missing?")
  }

  is_stet = @answers.find_stet(paragraph)
  @answers.note_appearances(paragraph)
  @people.check(paragraph, is_spoken, is_stet, @sheet, edit suggestions)
  respellings = spellings.check(paragraph, is_stet, @sheet, @people, edit suggestions)
  numbers.check(paragraph, respellings, @sheet, edit suggestions)
  punctuation.check(paragraph, @sheet, edit suggestions)

  // The style doesn't apply to speech, so only its marks are worth asking about.
  suggestions.queries.retain(query => query.rule is :quotes or not is_spoken[query.at])
  suggestions.queries.sort_by(query => query.at)
  suggestions.spare_queried_words()

  // Nor does it apply to a stet phrase, or to anything that overlaps one.
  suggestions.queries.retain(
    query => query.rule is :quotes or not is_stet[query.at..query.at + query.about.size].has(true)
  )
  is_kept = List.filled_by(submitted.size, at => is_spoken[at] or is_stet[at])

  // Where proposals overlap, the one that starts first is made, and then the longest.
  suggestions.proposals.sort_by(proposal => (proposal.start, -proposal.end))
  revision = changes.apply(submitted, is_kept, suggestions.proposals)
  queries =
    suggestions.queries.map(query => Query { ..query, at: revision.corrected_offset(query.at) })
  Corrected { text: revision.text, changes: revision.changes, queries }
}
