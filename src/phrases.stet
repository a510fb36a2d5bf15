// Looks up the style sheet's phrases in a paragraph. A phrase matches whole words, however they're
// spaced or broken across lines, and whether their apostrophes are straight or curly.
import ./tokens { Paragraph, Token }

// Any writer's answers can have long phrases, so a search takes one small step for each character.
// `steps` is a trie of the keys, in which a node goes by the position of the step that leads to it.
pub type Phrases<T: Copy> {
  pub readonly entries: Map<Text, T> = Map(),
  steps: Map<Step, Node> = Map(),
}

data Step { from: i32, char: Char }

// `entry` is the position in `entries` of the key that ends here.
data Node { ends_token: Bool = false, entry: Size? = none }

const root: i32 = -1

pub fn Phrases.new() -> Phrases<T> { Phrases<T> {} }

// `last` is the index of the phrase's last token.
pub data Found<T: Copy> { last: Size, value: T }

// How much of its last token a phrase matches. The period of an initial or an abbreviation is part
// of its token, so "Doctor X" matches "Doctor X." only up to the period.
pub type Fit = whole | up_to_period

fn extend_key(edit key: Text, token: Token) {
  if not key.is_empty() and token.gap is not :nothing { key.push(' ') }
  key.add(token.text.replace("’", "'"))
}

// Returns the same text for all the ways of writing these tokens that count as one phrase.
pub fn key_of(words: [Token]) -> Text {
  var key = ""
  for token in words { extend_key(edit key, token) }
  key
}

pub fn key_for(phrase: Str) -> Text { key_of(tokens.read(phrase).tokens) }

pub fn Phrases.get(self, phrase: Str) -> T? { @entries.get(key_for(phrase)) }

// The phrase can't be blank.
pub fn Phrases.put(edit self, phrase: Str, take value: T) {
  var key = "", node = root
  for token in tokens.read(phrase).tokens {
    done = key.size
    extend_key(edit key, token)
    for char in key[done..].chars {
      node = i32(@steps.position_or_insert(Step { from: node, char }, Node {}))
    }

    @steps.value_at(node).ends_token = true
  }

  @entries[key] = value
  @steps.value_at(node).entry = @entries.position(key)
}

// Finds the longest phrase that's made of whole tokens, from `first` up to but not including
// `limit`. If there's a `first_word`, it's read in place of the first token.
pub fn Phrases.find(
  self,
  paragraph: Paragraph,
  first: Size,
  limit: Size? = none,
  first_word: Str? = none,
) -> Found<T>? {
  var longest: (Size, Size)? = none
  end = limit else paragraph.tokens.size
  @search(paragraph, first, first_word else paragraph.at(first).text, (last, entry, fit) => {
    if fit is :whole and last < end { longest = (last, entry) }
  })

  (last, entry) = try longest
  Found { last, value: @entries.value_at(entry) }
}

// Gives `visit` the last token, the value and the fit of each phrase that starts at a token, from
// the shortest to the longest.
pub fn Phrases.each_match(self, paragraph: Paragraph, first: Size, visit: fn(Size, T, Fit)) {
  @search(paragraph, first, paragraph.at(first).text, (last, entry, fit) => {
    visit(last, @entries.value_at(entry), fit)
  })
}

// This gives a phrase's position in `entries`, so that `find` copies just the one value.
fn Phrases.search(
  self,
  paragraph: Paragraph,
  first: Size,
  first_word: Str,
  visit: fn(Size, Size, Fit),
) {
  var node = root
  for last in first..paragraph.tokens.size {
    token = paragraph.tokens[last]
    if last > first and token.gap is not :nothing { node = @step(node, ' ') else return }
    var rest = if last == first { first_word } else { token.text }
    while rest.next_char() is some(char) {
      is_final_period = char == '.' and rest.is_empty() and token.kind is :word
      if is_final_period and @steps.value_at(node).entry is some(entry) {
        visit(last, entry, :up_to_period)
      }

      node = @step(node, if char == '’' { '\'' } else { char }) else return
    }

    reached = @steps.value_at(node)
    if not reached.ends_token { return }
    if reached.entry is some(entry) { visit(last, entry, :whole) }
  }
}

fn Phrases.step(self, from: i32, char: Char) -> i32? {
  i32(try @steps.position(Step { from, char }))
}
