// Looks up the style sheet's phrases in a paragraph. A phrase matches whole words, however they're
// spaced or broken across lines, and whether their apostrophes are straight or curly.
import unicode
import ./tokens { Paragraph, Token }

// `starts` has the first token of each phrase, its first two, and so on.
pub type Phrases<T: Copy> { pub readonly entries: Map<Text, T> = Map(), starts: Set<Text> = Set() }

pub fn Phrases.new() -> Phrases<T> { Phrases<T> {} }

// `last` is the index of the phrase's last token.
pub data Found<T: Copy> { last: Size, value: T }

fn extend_key(edit key: Text, token: Token) {
  if not key.is_empty() and token.gap is not :nothing { key.push(' ') }
  key.add(token.text.replace("’", "'"))
}

// Returns the same text for all the ways of writing these tokens that count as one phrase.
pub fn key_of(words: [Token]) -> Text {
  var key = ""
  for token in words { extend_key(edit key, token) }
  key
}

pub fn key_for(phrase: Str) -> Text { key_of(tokens.read(phrase).tokens) }

pub fn Phrases.get(self, phrase: Str) -> T? { @entries.get(key_for(phrase)) }

pub fn Phrases.put(edit self, phrase: Str, take value: T) {
  var key = ""
  for token in tokens.read(phrase).tokens {
    extend_key(edit key, token)
    @starts.add(key)
  }

  @entries[key] = value
}

// Finds the longest phrase that starts at a token.
pub fn Phrases.find(self, paragraph: Paragraph, first: Size) -> Found<T>? {
  @find_all(paragraph, first).last()
}

// Finds each phrase that starts at a token, from the shortest to the longest.
pub fn Phrases.find_all(self, paragraph: Paragraph, first: Size) -> List<Found<T>> {
  @find_from(paragraph, first, paragraph.at(first).text)
}

// The same, but as if that token had no capital.
pub fn Phrases.find_all_uncapitalized(self, paragraph: Paragraph, first: Size) -> List<Found<T>> {
  word = paragraph.at(first).text
  letter = word.first_chars(1)
  @find_from(paragraph, first, unicode.lower(letter) + word[letter.size..])
}

fn Phrases.find_from(self, paragraph: Paragraph, first: Size, first_word: Str) -> List<Found<T>> {
  var key = first_word.replace("’", "'"), found = List<Found<T>>()
  for last in first..paragraph.tokens.size {
    if last > first { extend_key(edit key, paragraph.at(last)) }
    if @entries.get(key) is some(value) { found.push(Found { last, value }) }
    if not @starts.has(key) { break }
  }

  found
}
