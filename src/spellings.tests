import ./helpers { styled }

const rules = """
  spell: adviser = advisor
  spell: gray = grey
  spell: website = web site, Web site
  spell: a.m. = am
  spell: US = U.S.
  spell: iPhone = iphone
  spell: o'clock = oclock
  spell: Quad Lawn = Quad
  query: very unique = Unique or not?
  """

fn respelled(text: Str) -> Text { styled(rules, text) }

test "whole words and phrases are respelled" {
  expect respelled("My advisor's web\nsite is advisory.") == "My adviser’s website is advisory."
  expect respelled("The Web site, at ten oclock") == "The website, at ten o’clock"
  expect respelled("On the Quad or the Quad Lawn") == "On the Quad Lawn or the Quad Lawn"
}

test "a sentence keeps its capital and its one period" {
  expect respelled("Grey skies. Web site down. Iphone up.")
    == "Gray skies. Website down. iPhone up."
  expect respelled("We met at 9 am. She left.") == "We met at 9 a.m. She left."
  expect respelled("The U.S. team left the U.S. It won.") == "The US team left the [?]U.S. It won."
  expect respelled("We left the U.S.") == "We left the [?]U.S."
}

test "a word that may be a name is queried" {
  expect respelled("Ask Jane Grey, or Grey. Grey Hall is shut.")
    == "Ask Jane [?]Grey, or [?]Grey. [?]Grey Hall is shut."
}

test "speech, addresses and tags are left alone, and the editors' queries are raised outside them" {
  expect respelled(`"My advisor is very unique," a very unique advisor said.`)
    == "“My advisor is very unique,” a [?]very unique adviser said."
  expect respelled("@advisor #grey x.edu/advisor") == "@advisor #grey x.edu/advisor"
}

test "an address is left alone if it starts with a digit, or has a port, a query or a plus" {
  address = each("4chan.org/advisor", "x.edu:80/advisor", "x.edu?q=advisor", "advisor+3@x.edu")
  expect respelled("See {address} now.") == "See {address} now."
}
