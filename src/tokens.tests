import ./helpers { in_house_style }

fn split(text: Str) -> Text { read(text).tokens.map(token => token.text).join("|") }

test split {
  ""                                         => ""
  "Hello, wide  world."                      => "Hello|,|wide|world|."
  "O'Brien's 9-year-old didn’t"              => "O'Brien|'s|9-year-old|didn’t"
  "$1,200.50 at 10:30, 1/2 off"              => "$|1,200.50|at|10:30|,|1/2|off"
  "Dr. José T. Núñez Jr. left the U.S. at 5 p.m." => "Dr.|José|T.|Núñez|Jr.|left|the|U.S.|at|5|p.m."
  "No. 1 said no. So did I."                 => "No.|1|said|no|.|So|did|I|."
  `(see "https://a.edu/x--y?z=1"), a@b.edu.` => `(|see|"|https://a.edu/x--y?z=1|"|)|,|a@b.edu|.`
  "a.edu/advisor, wait--what"                => "a.edu/advisor|,|wait|-|-|what"
}

// Puts ^ before each sentence, and ? where one may start.
fn sentences(text: Str) -> Text {
  words = read(text, english.word_set("Supt.")).tokens.filter(token => token.is_wordlike())
  marked: List<Text> = words.map(word => match word.position {
    :starts_sentence => "^{word.text}"
    :may_start_sentence => "?{word.text}"
    :inside_sentence => word.text
  })

  marked.join(" ")
}

test sentences {
  "It rained. 3 left! Why? (Nobody knows.)"           => "^It rained ^3 left ^Why ^Nobody knows"
  "Ask Dr. Kim or Supt. Ann T. Ray by Jan. 5."        => "^Ask Dr. Kim or Supt. Ann T. Ray by Jan. 5"
  "At 5 p.m. Kim left the U.S. for good"              => "^At 5 p.m. ?Kim left the U.S. for good"
  `"Go." 3 went. "Why?" Kim asked. "Why?" she asked.` => "^Go ^3 went ^Why ?Kim asked ^Why she asked"
  "Headline\nThe list: 3 eggs\nand more... Or not"    => "^Headline ?The list 3 eggs and more ?Or not"
}

test "the tokens are the text without its white space, in order" (text: Text) {
  var end = 0
  for token in read(text).tokens {
    expect unicode.trim(text[end..token.start]).is_empty()
    expect not token.text.is_empty() and text[token.start..token.end()] == token.text
    end = token.end()
  }

  expect unicode.trim(text[end..]).is_empty()
}

test "no rule changes an address, whatever its parts, and the copy around it is corrected" {
  host = each("x.edu", "www.x.edu", "3m.com", "e-mail.x.co.uk", "10.0.0.1")
  var addresses = List<Text>()
  for scheme in ["", "https://"] {
    for port in ["", ":8080"] {
      for rest in ["/advisor", "/3/a--b", "?q=advisor&n=(3)x", "#a=advisor", "/~okay/e-mail.html"] {
        addresses.push("{scheme}{host}{port}{rest}")
      }
    }
  }

  for user in ["advisor", "advisor+3", "3+okay+x", "a.b+advisor", "mailto:okay+e-mail"] {
    addresses.push("{user}@{host}")
  }

  for address in addresses {
    expect in_house_style("My advisor (see {address}) has {address}, okay?")
      == "My adviser (see {address}) has {address}, OK?"
  }
}
