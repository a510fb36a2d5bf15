// The people whom a sheet lists under `surname only`. The code calls them famous.
import text_search
import unicode
import ./english
import ./phrases
import ./tokens

// Who goes by a surname. There's no `full_name` if several famous people do.
pub data Famous { surname: Text, full_name: Text? }

// The name that they're recorded under. A surname that several go by stands for someone who may be
// none of them.
pub fn Famous.name(self) -> Str { @full_name else @surname }

pub type SurnameOnly { full_names: Set<Text> = Set(), by_surname: Map<Text, Famous> = Map() }

pub fn SurnameOnly.new() -> SurnameOnly { SurnameOnly {} }

pub fn SurnameOnly.is_empty(self) -> Bool { @by_surname.is_empty() }

pub fn SurnameOnly.add(edit self, full_name: Str, surname: Str) {
  name = phrases.key_for(full_name)
  @full_names.add(name)
  person = Famous { surname: phrases.key_for(surname), full_name: name }

  // However the sheet writes a particle, copy may have "van Gogh" or "Van Gogh", whose keys differ.
  for form in [unicode.lower(person.surname), tokens.capitalized(person.surname)] {
    edit known = @by_surname.get_or_insert(key_of(form), person)
    if known.full_name != person.full_name { known.full_name = none }
  }
}

// The name has to be a phrase's key, as a mention's name is.
pub fn SurnameOnly.has(self, full_name: Str) -> Bool { @full_names.has(full_name) }

pub fn SurnameOnly.who_goes_by(self, surname: Str) -> Famous? {
  if @is_empty() { none } else { @by_surname.get(key_of(surname)) }
}

// The name that's found in "by van Gogh" is just Gogh, so a particle is left out. With a capital it
// stays, since it may be a given name, as in Van Morrison.
fn key_of(surname: Str) -> Text {
  var name = surname
  while name.cut(' ') is (word, some(rest)) and english.particles.has(word) { name = rest }
  text_search.fold(name)
}
