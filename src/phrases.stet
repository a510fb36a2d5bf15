// Looks up the style sheet's phrases in a paragraph. A phrase matches whole words, however they're
// spaced or broken across lines, and whether their apostrophes are straight or curly.
import unicode
import ./tokens { Paragraph, Token }

// Any writer's answers can have long phrases, so a search takes one small step for each character.
// `steps` is a trie of the keys, in which a node goes by the position of the step that leads to it.
pub type Phrases<T: Copy> {
  pub readonly entries: Map<Text, T> = Map(),
  steps: Map<Step, Node> = Map(),
}

data Step { from: i32, char: Char }

// `entry` is the position in `entries` of the key that ends here.
data Node { ends_token: Bool = false, entry: Size? = none }

const root: i32 = -1

pub fn Phrases.new() -> Phrases<T> { Phrases<T> {} }

// `last` is the index of the phrase's last token.
pub data Found<T: Copy> { last: Size, value: T }

fn extend_key(edit key: Text, token: Token) {
  if not key.is_empty() and token.gap is not :nothing { key.push(' ') }
  key.add(token.text.replace("’", "'"))
}

// Returns the same text for all the ways of writing these tokens that count as one phrase.
pub fn key_of(words: [Token]) -> Text {
  var key = ""
  for token in words { extend_key(edit key, token) }
  key
}

pub fn key_for(phrase: Str) -> Text { key_of(tokens.read(phrase).tokens) }

pub fn Phrases.get(self, phrase: Str) -> T? { @entries.get(key_for(phrase)) }

// The phrase can't be blank.
pub fn Phrases.put(edit self, phrase: Str, take value: T) {
  var key = "", node = root
  for token in tokens.read(phrase).tokens {
    done = key.size
    extend_key(edit key, token)
    for char in key[done..].chars {
      node = i32(@steps.position_or_insert(Step { from: node, char }, Node {}))
    }

    @steps.value_at(node).ends_token = true
  }

  @entries[key] = value
  @steps.value_at(node).entry = @entries.position(key)
}

// Finds the longest phrase that starts at a token.
pub fn Phrases.find(self, paragraph: Paragraph, first: Size) -> Found<T>? {
  var longest: (Size, Size)? = none
  word = paragraph.at(first).text
  @search(paragraph, first, word, _ => false, (last, entry) => { longest = (last, entry) })
  (last, entry) = try longest
  Found { last, value: @entries.value_at(entry) }
}

// Finds each phrase that starts at a token, from the shortest to the longest.
pub fn Phrases.find_all(self, paragraph: Paragraph, first: Size) -> List<Found<T>> {
  @find_from(paragraph, first, paragraph.at(first).text, _ => false)
}

// The same, but as if that token had no capital.
pub fn Phrases.find_all_uncapitalized(self, paragraph: Paragraph, first: Size) -> List<Found<T>> {
  word = paragraph.at(first).text
  letter = word.first_chars(1)
  @find_from(paragraph, first, unicode.lower(letter) + word[letter.size..], _ => false)
}

// The period of an initial or an abbreviation is part of its token, so find_all doesn't find
// "Doctor X" in "Doctor X." This does, for the phrases that `may_omit_period` accepts.
pub fn Phrases.find_all_loosely(
  self,
  paragraph: Paragraph,
  first: Size,
  may_omit_period: fn(T) -> Bool,
) -> List<Found<T>> {
  @find_from(paragraph, first, paragraph.at(first).text, may_omit_period)
}

fn Phrases.find_from(
  self,
  paragraph: Paragraph,
  first: Size,
  first_word: Str,
  may_omit_period: fn(T) -> Bool,
) -> List<Found<T>> {
  var found = List<Found<T>>()
  @search(paragraph, first, first_word, may_omit_period, (last, entry) => found.push(Found {
    last,
    value: @entries.value_at(entry),
  }))

  found
}

// Gives `visit` the last token of each phrase that's found, and its position in `entries`.
fn Phrases.search(
  self,
  paragraph: Paragraph,
  first: Size,
  first_word: Str,
  may_omit_period: fn(T) -> Bool,
  visit: fn(Size, Size),
) {
  var node = root
  for last in first..paragraph.tokens.size {
    token = paragraph.tokens[last]
    if last > first and token.gap is not :nothing { node = @step(node, ' ') else return }
    var rest = if last == first { first_word } else { token.text }
    while rest.next_char() is some(char) {
      is_final_period = char == '.' and rest.is_empty() and token.kind is :word
      if is_final_period
          and @steps.value_at(node).entry is some(entry)
          and may_omit_period(@entries.value_at(entry)) {
        visit(last, entry)
      }

      node = @step(node, if char == '’' { '\'' } else { char }) else return
    }

    reached = @steps.value_at(node)
    if not reached.ends_token { return }
    if reached.entry is some(entry) { visit(last, entry) }
  }
}

fn Phrases.step(self, from: i32, char: Char) -> i32? {
  i32(try @steps.position(Step { from, char }))
}
