// Records who bears each surname in an article, and says when a surname is enough to name someone.
import text_search
import ./english

// Someone in the article. They're numbered as they appear.
pub type PersonId = Size

// The first two people with a surname. Any more make no difference to how it's used.
pub data Bearers { first: PersonId, second: PersonId? }

pub data Entry { person: PersonId, key: Text }

// `entries` has everything that was ever added, which `bearers` sums up.
pub type Roster {
  bearers: Map<Text, Bearers> = Map(),
  pub readonly entries: ProofOnly<List<Entry>> = proof_only([]),
}
  claim every entry in @entries {
    @bearers.get(entry.key) is some(found)
      and (found.second is not none or found.first == entry.person)
  }
  claim every key, found in @bearers {
    @entries.has(Entry { person: found.first, key })
      and if found.second is some(other) {
        other != found.first and @entries.has(Entry { person: other, key })
      }
  }

pub fn Roster.new() -> Roster { Roster {} }

// Surnames that a reader could confuse have the same key, as López and Lopez, Cruz and de la Cruz,
// or Hassan and al-Hassan do.
pub fn key_of(surname: Str) -> Text {
  (whole, last_word) = surname.cut_last(' ')
  folded = text_search.fold(last_word else whole).replace("’", "'")
  prefix = english.name_prefixes.first_where(start => folded.starts_with(start)) else return folded
  folded[prefix.size..]
}

pub fn Roster.add(edit self, person: PersonId, surname: Str) {
  claim @entries == old @entries + [Entry { person, key: key_of(surname) }]

  key = key_of(surname)
  var found = @bearers.get(key) else Bearers { first: person, second: none }
  if found.first != person and found.second is none { found.second = person }
  @entries = proof_only(@entries + [Entry { person, key }])
  @bearers[key] = found
}

pub fn Roster.bearers_of(self, surname: Str) -> Bearers? { @bearers.get(key_of(surname)) }

pub spec fn nobody_else_bears(entries: [Entry], person: PersonId, key: Text) -> Bool {
  every entry in entries {
    if entry.key == key { entry.person == person }
  }
}

pub fn Roster.is_sole_bearer(self, person: PersonId, surname: Str) -> Bool {
  claim result
    == (@entries.has(Entry { person, key: key_of(surname) })
      and nobody_else_bears(@entries, person, key_of(surname)))

  @bearers_of(surname) is some(found) and found.first == person and found.second is none
}
