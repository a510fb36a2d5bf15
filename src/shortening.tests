import ./helpers { name_rules, new_article, shortened, styled }

test "a later mention is shortened to the surname" {
  expect shortened("Professor Ann Ray teaches.|I spoke to Professor Ann Ray. Prof. Ray left.")
    == "Prof. Ann Ray teaches.|I spoke to Ray. Ray left."
  expect shortened(`Jo O'Neil won. "Yes," said Jo O'Neil. Jo O'Neil's cup shone.`)
    == "Jo O’Neil won. “Yes,” said O’Neil. O’Neil’s cup shone."
  expect shortened("Ana de la Cruz, 19, won. Ana de la Cruz left with Ana\nde la Cruz's cup.")
    == "Ana de la Cruz, 19, won. De la Cruz left with de la Cruz’s cup."
}

test "the style can keep a title, or leave names as they're written" {
  text = "Professor Ann Ray teaches. Ann Ray left. Prof. Ray came. Ray sat."
  expect styled(name_rules + "later mention: title and surname", text)
    == "Prof. Ann Ray teaches. Prof. Ray left. Prof. Ray came. [?]Ray sat."
  expect styled("", text) == text
  expect styled("first mention: full name", "Ann Ray said hi. Ann Ray left.")
    == "Ann Ray said hi. Ann Ray left."
  expect styled("later mention: title and surname", "Rev. Al Vo came. I saw the Rev. Al Vo.")
    == "Rev. Al Vo came. I saw the Rev. Vo."
}

test "a name is shortened until someone else with its surname is introduced" {
  expect shortened("Ann Ray said hi. Ann Ray left. Bo Ray said hi. Ann Ray left.|Bo Ray left.")
    == "Ann Ray said hi. Ray left. Bo Ray said hi. [?]Ann Ray left.|[?]Bo Ray left."
}

test "the rules for titles and names never change a queried title, or remove queried words" {
  doubt = each("", "query: professor = Why?", "query: Coach = Why?", "query: Ann = Why?")
  rules = "{name_rules}later mention: {each("surname", "title and surname")}\n{doubt}"
  title = each("Professor", "professor", "Prof.", "Coach")
  name = each("Ann Ray", "Ann Church", "Grey Ray", "Ann Grey")
  surname = name.cut(' ').1 else name
  var article = new_article(rules, "")
  for mention in ["{title} {name}", "{title} {surname}", "{title} {name}", "{name}"] {
    corrected = article.correct("Then {mention} said hi.", is_last: false)
    for query in corrected.queries {
      if query.rule is not :names { expect corrected.text.contains(query.about) }
      if query.about == title { expect corrected.text == "Then {mention} said hi." }
    }
  }
}

test "a query about a surname doesn't stop the name from being shortened" {
  expect shortened("Jo Grey said hi. Jo Grey left.") == "Jo [?]Grey said hi. [?]Grey left."
  rules = "later mention: surname\nspell out below: 10"
  expect styled(rules, "Corrie ten Boom said hi. Corrie ten Boom left.")
    == "Corrie [?]ten Boom said hi. [?]Ten Boom left."
}

test "a short form that's unclear or wouldn't read well is queried" {
  expect shortened("Ana Garcia Lopez said hi. Ana Garcia Lopez left.")
    == "Ana Garcia Lopez said hi. [?]Ana Garcia Lopez left."
  expect shortened("Dean Ann Ray came. I won the Ann Ray prize from former Dean Ann Ray.")
    == "Dean Ann Ray came. I won the [?]Ann Ray prize from former [?]Dean Ann Ray."
  expect shortened("Al Ray Jr. said hi. I like Al Ray Jr.")
    == "Al Ray Jr. said hi. I like [?]Al Ray Jr."
}

test "a name isn't shortened to a numeral, a letter or a degree" {
  name = each("Henry VIII", "Malcolm X", "Dr. Ray MD")
  expect shortened("{name} said hi. {name} left.") == "{name} said hi. [?]{name} left."
}

test "whatever letters follow a name, a later mention still has the name in it" {
  letters = each("I II III IV V VI VIII IX X XIV XXIII B MD DDS RN CPA OBE PhD Esq".words().list())
  name = each("Ray", "Dr. Ray", "Ann Ray", "Dr. Ann Ray", "Ann T. Ray", "Ana de la Ray")
  mention = "{name}{each(" ", ", ")}{letters}"
  later = shortened("{mention} said hi.|We saw {mention} leave.").cut('|').1 else ""
  expect later.contains("Ray")
}
