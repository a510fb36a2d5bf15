// A list of the sheet's words or phrases, to look for on either side of a token, in any case.
import unicode
import ./phrases
import ./tokens { Paragraph, Token }

// An entry may have several tokens, as km/h does. For the token at either end of one, `reaches` has
// the most tokens in any such entry.
pub type WordList { entries: Set<Text> = Set(), reaches: Map<Text, Size> = Map() }

pub fn WordList.new() -> WordList { WordList {} }

fn key_of(words: [Token]) -> Text { unicode.lower(phrases.key_of(words)) }

pub fn WordList.add(edit self, phrase: Str) {
  @add_words(tokens.read(phrase).tokens)

  // "Vol." is one token, but "VOL." is two.
  if phrase.has('.') { @add_words(tokens.read(phrase.upper_ascii()).tokens) }
}

fn WordList.add_words(edit self, words: [Token]) {
  @entries.add(key_of(words))
  if words.size == 1 { return }
  for key in [key_of(words.first_items(1)), key_of(words.last_items(1))] {
    edit reach = @reaches.get_or_insert(key, 0)
    reach = max(reach, words.size)
  }
}

// Whether these words start with an entry.
pub fn WordList.is_at_start(self, words: [Token]) -> Bool {
  @has_any(size => key_of(words.first_items(size)))
}

// Whether these words end with an entry.
pub fn WordList.is_at_end(self, words: [Token]) -> Bool {
  @has_any(size => key_of(words.last_items(size)))
}

// Whether an entry comes right after this token.
pub fn WordList.is_after(self, paragraph: Paragraph, index: Int) -> Bool {
  @is_at_start(paragraph.tokens[index + 1..])
}

// Whether an entry comes right before this token.
pub fn WordList.is_before(self, paragraph: Paragraph, index: Int) -> Bool {
  @is_at_end(paragraph.tokens[..index])
}

// `nearest` returns the key of that many tokens.
fn WordList.has_any(self, nearest: fn(Size) -> Text) -> Bool {
  key = nearest(1)
  if @entries.has(key) { return true }
  reach = @reaches.get(key) else return false
  for size in 2..=reach {
    if @entries.has(nearest(size)) { return true }
  }

  false
}
