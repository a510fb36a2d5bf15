import random
import ./draws { pick }

const pieces: [Str] = [
  "a", "ab", "É", "O'", "O’", "'s", "Dr", ".", "+", ",", "3", " ", " ", "  ", "\n",
]

fn draw(edit rng: random.Rng, count: Size) -> Text {
  List.filled_by(count, _ => pick(edit rng, pieces)).join("")
}

test "a search finds just the runs of tokens that have a phrase's key" (seed: u64) {
  var rng = random.new(seed), known = Phrases<Int>.new(), model = Map<Text, Int>()
  for number in 0..40 {
    phrase = draw(edit rng, 1 + rng.below(3))
    if phrase.is_blank() { continue }
    known.put(phrase, number)
    model[phrase.words().list().join(" ").replace("’", "'")] = number
  }

  text = draw(edit rng, 40)
  paragraph = tokens.read(text)
  for first in 0..paragraph.tokens.size {
    var expected = List<Found<Int>>()
    for last in first..paragraph.tokens.size {
      key = paragraph.span(first, last).words().list().join(" ").replace("’", "'")
      if model.get(key) is some(value) { expected.push(Found { last, value }) }
    }

    var found = List<Found<Int>>()
    known.each_match(paragraph, first, (last, value, fit) => {
      if fit is :whole { found.push(Found { last, value }) }
    })

    expect found == expected
    expect known.find(paragraph, first) == expected.last()
    for index, longer in expected {
      expect known.find(paragraph, first, limit: longer.last) == expected[..index].last()
    }
  }
}

test "a word that has lost its capital doesn't take in the period after it" {
  var known = Phrases<Int>.new()
  known.put("etc.", 1)
  expect known.find(tokens.read("Etc. Go"), 0, first_word: tokens.uncapitalized("Etc")) is none
}
