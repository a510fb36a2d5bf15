// What it means for a name to be recorded, as the claims about names use that word.
part of people

// Whether the roster has this surname for someone with this name, which is in lower case.
spec fn People.has_named(self, name: Text, key: Text) -> Bool {
  any identity, person in @by_name {
    identity.name == name and @possible_surnames.entries.has(Entry { person, key })
  }
}

pub spec fn People.has_two_names(self, key: Text) -> Bool {
  any one: Text {
    any other: Text {
      one != other and @has_named(one, key) and @has_named(other, key)
    }
  }
}

// Whether the roster has this surname for someone with this title.
spec fn People.has_titled(self, title: Text, key: Text) -> Bool {
  any entry in @possible_surnames.entries {
    entry.key == key and entry.person < @all.size and @all[entry.person].title == some(title)
  }
}

// Whether nobody who was recorded earlier has been forgotten.
pub spec fn People.remembers(self, earlier: People) -> Bool {
  every entry in earlier.possible_surnames.entries { @possible_surnames.entries.has(entry) }
    and every identity, id in earlier.by_name { @by_name.get(identity) == some(id) }
    and every surname in earlier.certain_surnames { @certain_surnames.has(surname) }
    and @relatives.remembers(earlier.relatives)
    and earlier.all.size <= @all.size
    and every id, person in earlier.all { person.title is none or @all[id].title == person.title }
}

// Whether a name that was found is on the roster, under each word that could be its surname. One
// word, or a known surname such as "Van Dyke", has to be there only if it has a title.
pub spec fn People.has_recorded(
  self,
  paragraph: Paragraph,
  mention: Mention,
  sheet: Sheet,
) -> Bool {
  name = mention.name(paragraph)
  if sheet.not_people.get(name) is not none { return true }

  // "Cousin Ken" is recorded as Ken Ito, if that's what the writer has answered.
  if relatives.name_after_kin(paragraph, mention) is some(given)
      and sheet.relatives.get(given) is some(relative)
      and @has_named(unicode.lower(relative.full_name), roster.key_of(relative.surname)) {
    return true
  }

  is_in_full = mention.name_start < mention.last
  if is_in_full and every surname in mention.possible_surnames(paragraph) {
    @has_named(unicode.lower(name), roster.key_of(surname))
  } {
    return true
  }

  (not is_in_full or @certain_surnames.has(unicode.lower(name)))
    and if mention.title is some(title) { @has_titled(title, roster.key_of(name)) }
}

pub spec fn People.has_recorded_all(
  self,
  paragraph: Paragraph,
  found: [Mention],
  sheet: Sheet,
) -> Bool {
  every mention in found { @has_recorded(paragraph, mention, sheet) }
}

// Names that are on the roster stay there for the rest of the article.
pub proof fn stay_recorded(
  earlier: People,
  later: People,
  paragraph: Paragraph,
  found: [Mention],
  sheet: Sheet,
) {
  require later.remembers(earlier), earlier.has_recorded_all(paragraph, found, sheet)
  claim later.has_recorded_all(paragraph, found, sheet)
}

// The same, for one name.
pub proof fn one_stays_recorded(
  earlier: People,
  later: People,
  paragraph: Paragraph,
  mention: Mention,
  sheet: Sheet,
) {
  require later.remembers(earlier), earlier.has_recorded(paragraph, mention, sheet)
  claim later.has_recorded(paragraph, mention, sheet)
}
