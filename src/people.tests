import ./helpers { styled }

const titles = "title: Prof. = Professor, professor\ntitle: Supt.\nspell: gray = grey\n"

fn introduced(text: Str) -> Text { styled(titles + "first mention: full name", text) }

test "a title takes its preferred form before a name, outside speech" {
  expect introduced(`Ask professor Ann Ray, a professor. "Professor Ray is in," he said.`)
    == "Ask Prof. Ann Ray, a professor. “Professor Ray is in,” he said."
}

test "a first mention that lacks what the style asks for is queried" {
  expect introduced(`Supt. Ray left. "Go," Kim said. Officials said so.`)
    == "[?]Supt. Ray left. “Go,” [?]Kim said. Officials said so."
  expect introduced(`Bo Kim came.|"Go," Kim said.`) == "Bo Kim came.|“Go,” Kim said."
  expect styled("first mention: title and full name", "Bo Kim said Dr. Al Ray likes New York.")
    == "[?]Bo Kim said Dr. Al Ray likes New York."
  expect styled("", "Dr. Ray left.") == "Dr. Ray left."
}

test "a surname that could mean two people is queried" {
  expect introduced("Ann Ray said hi. Ray left.|Bo Ray came. Ray left.")
    == "Ann Ray said hi. Ray left.|Bo Ray came. [?]Ray left."
  expect introduced("Dr. Ann Ray met Dr. Bo Ray and Prof. Cy Ray. Dr. Ray met Prof. Ray.")
    == "Dr. Ann Ray met Dr. Bo Ray and Prof. Cy Ray. [?]Dr. Ray met Prof. Ray."
  expect introduced("Bo Ray said hi. Mrs. Ray left.") == "Bo Ray said hi. [?]Mrs. Ray left."
  expect introduced("Dick Van Dyke said hi. Van Dyke left. Van Dyke came.")
    == "Dick Van Dyke said hi. Van Dyke left. Van Dyke came."
}

test "a surname isn't respelled, even at the start of a sentence" {
  expect introduced("Grey days. Jo Grey said hi.") == "[?]Grey days. Jo [?]Grey said hi."
  expect introduced("Jo Grey said hi.|Grey left.") == "Jo [?]Grey said hi.|[?]Grey left."
}
