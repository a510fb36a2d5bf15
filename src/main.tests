// These tests run the real main on a simulated network, disk and clock.
import json
import tasks
import server/scenarios {
  checkpoint, power_loss, send_sigterm, set_disk_fault, start, wait, write_bytes,
}
import ./drafts

with scenarios

fn with_server(scenario: fn()) {
  editors = "EDITORS=ann:ann-0123456789abcdef,bo:bo-0123456789abcdef"
  scenarios.run(main, settings: ["--listen", "127.0.0.1:8090", editors], scenario)
}

// Sends text on the named connection, which stays open, and returns what arrives within a second.
fn send(connection: Str, text: Str) -> Text {
  write_bytes(connection, text, 1s).bytes().utf8_lossy()
}

// The same, but expects the server to close the connection.
fn send_last(connection: Str, bytes: [u8]) -> Text {
  reply = write_bytes(connection, bytes, 1s)
  expect reply.is_closed()
  reply.bytes().utf8_lossy()
}

test "a new server has the starter sheet" {
  with_server(() => {
    reply = send("a", "SHEET\n")
    expect reply.starts_with("| # The sheet") and reply.ends_with("\nOK edition 0\n")
    expect send("a", "SHEET 0\r\n") == reply
    expect send("a", "SHEET 1\n") == "ERR there's no edition 1\n"
  })
}

test "a line that isn't a command closes the connection, and the lines after it aren't run" {
  with_server(() => {
    expect send_last("a", "HELLO\nSHEET\n") == "BYE that isn't a command\n"
    expect send_last("b", "SHEET {"0".repeat(2_000)}\n") == "BYE that line is too long\n"
  })
}

test "a silent client is let go, and a shutdown doesn't wait for one" {
  with_server(() => {
    _ = send("a", "SHEET\n")
    wait(5m)
    expect send_last("a", "") == "BYE nothing arrived for too long\n"

    _ = send("b", "SHEET\n")
    since = checkpoint()
    send_sigterm()
    expect since.exit_codes() == [0]
    expect checkpoint().at - since.at < 1000
  })
}

test "each paragraph comes back as soon as it ends, with its changes and queries" {
  with_server(() => {
    expect send("a", "COPY\n\"Go,\" I\n") == ""
    expect send("a", "said 12\" away.\n\n") == """
      TEXT "“Go,” I\\nsaid 12\\" away.\\n\\n"
      CHANGE 0 quotes "\\"" "“"
      CHANGE 6 quotes "\\"" "”"
      QUERY 19 quotes "\\"" "Does this mark mean inches?"

      """
    expect send("a", "-30-\n") == "OK edition 0\n"
  })
}

test "blank lines, line endings and lines like commands all come back as they were sent" {
  with_server(() => {
    expect send("a", "COPY end\r\n\nSHEET\r\n-30-\n \r\n\n\nend\r\n")
      == "TEXT \"\\nSHEET\\r\\n-30-\\n \\r\\n\"\nTEXT \"\\n\\n\"\nOK edition 0\n"
    expect send("a", "COPY\n-30-\n") == "OK edition 0\n"
  })
}

test "a quotation that's never closed is queried, and doesn't reach the next article" {
  with_server(() => {
    reply = send("a", "COPY\n“Go\n\n-30-\n")
    expect reply.contains("TEXT \"\"\nQUERY 0 quotes \"\" \"The article ends inside a quotation.")
    expect send("a", "COPY\nHello\n-30-\n") == "TEXT \"Hello\\n\"\nOK edition 0\n"
  })
}

test "copy that can't be read closes the connection" {
  with_server(() => {
    expect send_last("a", concat(["COPY\n", [0xff], "\nSHEET\n"])) == "BYE that line isn't UTF-8\n"
    expect send_last("b", "COPY\n{"{"x".repeat(999)}\n".repeat(66)}")
      == "BYE that paragraph is too long\n"
  })
}

test "a shutdown between paragraphs says goodbye, and doesn't call the article finished" {
  with_server(() => {
    expect send("a", "COPY\nHello\n\n") == "TEXT \"Hello\\n\\n\"\n"
    send_sigterm()
    expect send_last("a", "") == "BYE the server is shutting down\n"
  })
}

// Each editor has a connection of their own name.
fn sign_in(editor: Str) {
  expect send(editor, "EDITOR {editor}-0123456789abcdef\n").starts_with("OK edition ")
}

fn revise(editor: Str, based_on: Int, rule: Str) -> Text {
  send(editor, "REVISE {based_on}\n{rule}\n-30-\n")
}

test "a revision applies to later copy, and outlasts a power failure along with its history" {
  with_server(() => {
    sign_in("ann")
    sign_in("bo")
    expect revise("ann", 0, "spell: gray = grey") == "OK edition 1\n"
    expect revise("bo", 1, "spell: grey = gray") == "OK edition 2\n"

    power_loss()
    start([])
    expect send("a", "SHEET\n") == "| spell: grey = gray\nOK edition 2\n"
    expect send("a", "SHEET 1\n") == "| spell: gray = grey\nOK edition 1\n"
    expect send("a", "COPY\ngray\n-30-\n")
      == "TEXT \"grey\\n\"\nCHANGE 0 spelling \"gray\" \"grey\"\nOK edition 2\n"

    history = send("a", "HISTORY\n")
    expect history.lines() is [first, second, "OK edition 2"]
      and first.starts_with("| 1 2027-03-01T09:00")
      and first.ends_with(" ann")
      and second.starts_with("| 2 2027-03-01T09:00")
      and second.ends_with(" bo")
  })
}

test "an editor goes back to an edition by saving its text again" {
  with_server(() => {
    sign_in("ann")
    expect revise("ann", 0, "spell out below: 2") == "OK edition 1\n"
    expect submit("a", "He has 3 cats.") == "He has 3 cats."

    listing = send("a", "SHEET 0\n")
    starter = listing.lines().filter_map(line => line.strip_prefix("| ")).join("\n")
    expect revise("ann", 1, starter) == "OK edition 2\n"
    expect submit("a", "He has 3 cats.") == "He has three cats."
    expect send("a", "SHEET\n") == listing.replace("OK edition 0", "OK edition 2")
    expect send("a", "SHEET 1\n") == "| spell out below: 2\nOK edition 1\n"
  })
}

test "a saved sheet with marks in a phrase still corrects copy after a restart" {
  with_server(() => {
    sign_in("ann")
    expect revise("ann", 0, "spell: 《Ming Pao》 = Mingpao\nspell out below: 10")
      == "OK edition 1\n"

    send_sigterm()
    start([])
    expect send("a", "COPY\nHe has 3 cats.\n-30-\n")
      == "TEXT \"He has three cats.\\n\"\nCHANGE 7 numbers \"3\" \"three\"\nOK edition 1\n"
  })
}

test "only an editor can revise the sheet" {
  with_server(() => {
    sign_in("ann")
    expect send_last("a", "REVISE 0\n-30-\n") == "BYE only an editor can revise the sheet\n"
    expect send_last("b", "EDITOR ann\nREVISE 0\n-30-\n") == "BYE that isn't an editor's token\n"
    expect send("c", "HISTORY\n") == "OK edition 0\n"
  })
}

test "a revision that's wrong, out of date, unfinished or can't be saved changes nothing" {
  with_server(() => {
    sign_in("ann")
    expect revise("ann", 0, "spell: a = b\nspell: c") == "ERR line 2: expected A = B\n"
    expect revise("ann", 1, "spell: a = b") == "ERR the edition in force is 0\n"
    set_disk_fault(:full)
    expect revise("ann", 0, "spell: a = b") == "ERR the sheet couldn't be saved, so try later\n"
    set_disk_fault(:ok)
    expect send("ann", "REVISE 0\nspell: a = b\n") == ""
    scenarios.close("ann")
    expect send("a", "HISTORY\n") == "OK edition 0\n"
  })
}

const torn_sheet = "later mention: surname\nnot a person: Ann Ray\nperson: Ann Ray = Ray"

test "a revision that lists one name as a person and as not one is refused" {
  with_server(() => {
    sign_in("ann")
    expect revise("ann", 0, torn_sheet) == "ERR line 3: another rule is already about Ann Ray\n"
    expect send("a", "HISTORY\n") == "OK edition 0\n"
  })
}

test "an article keeps the edition that it started with" {
  with_server(() => {
    sign_in("ann")
    expect revise("ann", 0, "# No rules") == "OK edition 1\n"
    expect send("a", "COPY\ngrey\n\n") == "TEXT \"grey\\n\\n\"\n"
    expect revise("ann", 1, "spell: gray = grey") == "OK edition 2\n"
    expect send("a", "grey\n-30-\n") == "TEXT \"grey\\n\"\nOK edition 1\n"
  })
}

fn two_strings(text: Str) -> (Text, Text) {
  for at, byte in text.bytes {
    if byte == ' '
        and json.unquote(text[..at]) is some(first)
        and json.unquote(text[at + 1..]) is some(second) {
      return (first, second)
    }
  }

  panic("expected two JSON strings")
}

// Returns the article in a reply, with [?] at each query, and then the article with its changes
// undone.
fn read_article(reply: Str) -> (Text, Text) {
  var styled = "", undone = ""
  for part in "\n{reply}".split_text("\nTEXT ").list()[1..] {
    lines = part.lines()
    text = json.unquote(lines[0]) else panic("it's a JSON string")
    var marked = copy text, restored = copy text
    for line in reverse lines[1..] {
      if line.cut(' ').0 is "UNUSED" | "OK" { continue }
      [word, offset, rule, ..] = line.words().list() else panic("it has three fields")
      at = offset.to_int() else panic("it has an offset")
      if word == "QUERY" {
        marked.insert(at, "[?]")
        continue
      }

      (was, now) = two_strings(line["{word} {offset} {rule} ".size..])
      expect restored[at..].starts_with(now)
      restored = "{restored[..at]}{was}{restored[at + now.size..]}"
    }

    styled.add(marked)
    undone.add(restored)
  }

  (styled, undone)
}

test "articles that arrive in pieces at the same time each get their own style, and can be undone" (
  seeds: [u64; 3],
) {
  with_server(() => {
    sign_in("ann")
    articles = seeds.map(seed => drafts.draft(seed))
    for index, draft in articles {
      expect revise("ann", index, draft.sheet) == "OK edition {index + 1}\n"
      expect send("writer {index}", "COPY\n") == ""
    }

    replies = tasks.map_index(articles.size, index => {
      var reply = List<u8>()
      for piece in "{articles[index].typed}-30-\n".bytes.chunks(40 + 17 * index) {
        reply.extend(write_bytes("writer {index}", piece, 200ms).bytes())
      }

      reply.utf8_lossy()
    })

    for index, draft in articles {
      expect replies[index].ends_with("\nOK edition {index + 1}\n")
      expect read_article(replies[index]) == (draft.styled, draft.typed)
    }
  })
}

fn answer(connection: Str, lines: Str) -> Text { send(connection, "ANSWERS\n{lines}\n-30-\n") }

// Returns the corrected article, with [?] at each query.
fn submit(connection: Str, article: Str) -> Text {
  (styled, undone) = read_article(send(connection, "COPY\n{article}\n-30-\n"))
  expect undone == "{article}\n"
  styled.trim_end()
}

const tech = "Texas Tech said no. Texas Tech won."
const tech_shortened = "Texas Tech said no. Tech won."

test "answers affect one article on one connection, and not the sheet" {
  with_server(() => {
    starter = send("a", "SHEET\n")
    expect answer("a", "not a person: Texas Tech") == "OK edition 0\n"
    expect submit("b", tech) == tech_shortened
    expect send("a", "SHEET\n") == starter
    expect submit("a", tech) == tech
    expect submit("a", tech) == tech_shortened
    expect send("a", "HISTORY\n") == "OK edition 0\n"
  })
}

test "later answers replace earlier ones, even if they're empty or refused" {
  (later, reply) = each(
    ("title: Supt.", "OK edition 0\n"),
    ("", "OK edition 0\n"),
    ("title: Supt. = Superintendent", "ERR line 1: only the sheet can set a title's style\n"),
    ("not a person: Texas Tech\nspell: a = b", "ERR line 2: there's no answer called spell\n"),
    (
      "person: Oak Ridge = Ridge\nnot a person: Oak Ridge",
      "ERR line 2: an earlier answer disagrees about Oak Ridge\n",
    ),
  )
  with_server(() => {
    expect answer("a", "not a person: Texas Tech") == "OK edition 0\n"
    expect answer("a", later) == reply
    expect submit("a", tech) == tech_shortened
  })
}

test "the edition that outranks an answer is the one in force when the article starts" {
  with_server(() => {
    sign_in("ann")
    expect answer("a", "not a person: Texas Tech") == "OK edition 0\n"
    expect revise("ann", 0, "later mention: surname\nperson: Texas Tech = Tech") == "OK edition 1\n"
    expect submit("a", tech) == tech_shortened

    expect answer("a", "not a person: Texas Tech") == "OK edition 1\n"
    expect revise("ann", 1, "later mention: surname") == "OK edition 2\n"
    expect submit("a", tech) == tech
  })
}

test "writers who answer differently at the same time each get their own answers" {
  writers: [(Str, Str)] = [
    ("not a person: Texas Tech", tech),
    ("person: Texas Tech = Texas", "Texas Tech said no. Texas won."),
    ("# Nothing", tech_shortened),
  ]
  with_server(() => {
    results = simulate(only: [], () => tasks.map(writers, ((lines, _)) => {
      expect answer(lines, lines) == "OK edition 0\n"
      (submit(lines, tech), submit(lines, tech))
    }))

    for index, (_, styled) in writers {
      expect results[index].0 == styled and results[index].1 == tech_shortened
    }
  })
}

test "unused phrases come just before the OK, even if there's no last paragraph" {
  with_server(() => {
    expect answer("a", "not a person: Elm\tSt., Oak Ridge, New York") == "OK edition 0\n"
    expect send("a", "COPY\nOak Ridge, New York\n\n") == "TEXT \"Oak Ridge, New York\\n\\n\"\n"
    expect send("a", "-30-\n") == "UNUSED \"Elm\\tSt.\"\nUNUSED \"New York\"\nOK edition 0\n"
    expect send("a", "COPY\n-30-\n") == "OK edition 0\n"
  })
}

test "a mistake in new answers leaves the connection with none" {
  with_server(() => {
    expect answer("a", "stet: 3 cats") == "OK edition 0\n"
    expect answer("a", "stet: 2 dogs\nspell out below: 2").starts_with("ERR line 2: ")
    expect submit("a", "He has 3 cats and saw 2 dogs.") == "He has three cats and saw two dogs."
  })
}

test "a misspelled answer and an ignored one are each reported once" {
  with_server(() => {
    lines = "person: Marcus Web = Web\nperson: New York = York\nstet: 3 labs\nstet: Marcus Web"
    article = "New York said no. Marcus Webb scored. New York won. She has 3 labs."
    expect answer("a", lines) == "OK edition 0\n"
    expect send("a", "COPY\n{article}\n-30-\n")
      == "TEXT \"{article}\\n\"\nUNUSED \"Marcus Web\"\nUNUSED \"New York\"\nOK edition 0\n"
  })
}

test "a surname only rule needs no other, and outlasts a restart" {
  rule = "surname only: Albert Einstein = Einstein"
  repeated = each("", "\nperson: Albert Einstein = Einstein")
  article = "Ann Ray said that Albert Einstein was right. Ann Ray quoted Albert Einstein."
  styled = "Ann Ray said that Einstein was right. Ann Ray quoted Einstein."
  with_server(() => {
    sign_in("ann")
    expect revise("ann", 0, "surname only: Albert Einstein = Bohr").starts_with("ERR line 1: ")
    for other in ["not a person: Albert Einstein", "person: Albert Einstein = Albert"] {
      expect revise("ann", 0, "{rule}\n{other}").starts_with("ERR line 2: ")
    }

    expect revise("ann", 0, rule + repeated) == "OK edition 1\n"
    expect submit("a", article) == styled

    send_sigterm()
    start([])
    expect submit("b", article) == styled
  })
}

test "surname only makes one change to a name, outranks an answer, and can't be one" {
  rules = """
    spell out below: 10
    surname only: William Shakespeare = Shakespeare
    surname only: Albert Einstein = Einstein
    """
  with_server(() => {
    sign_in("ann")
    expect revise("ann", 0, rules) == "OK edition 1\n"
    expect send("a", "COPY\nThe club read 3 plays by William Shakespeare.\n-30-\n").lines()[2]
      == `CHANGE 29 names "William Shakespeare" "Shakespeare"`

    expect answer("a", "surname only: Ann Ray = Ray").starts_with("ERR line 1: ")
    expect answer("a", "not a person: Albert Einstein") == "OK edition 1\n"
    expect send("a", "COPY\nWe quoted Albert Einstein.\n-30-\n") == """
      TEXT "We quoted Einstein.\\n"
      CHANGE 10 names "Albert Einstein" "Einstein"
      UNUSED "Albert Einstein"
      OK edition 1

      """
  })
}

test "answers that are too long close the connection, as a sheet does" {
  with_server(() => {
    expect send_last("a", "ANSWERS\n{"{"#".repeat(1_023)}\n".repeat(256)}\n")
      == "BYE that list of answers is too long\n"
  })
}

test "when two editors revise the same edition at once, only one succeeds" {
  with_server(() => {
    editors = ["ann", "bo"]
    for editor in editors { sign_in(editor) }
    replies =
      simulate(only: [], () => tasks.map(editors, editor => revise(editor, 0, "# {editor}")))
    expect replies.sorted() == ["ERR the edition in force is 1\n", "OK edition 1\n"]
    winner = if replies[0].starts_with("OK") { "ann" } else { "bo" }
    expect send("a", "SHEET\n") == "| # {winner}\nOK edition 1\n"
  })
}

test "whatever fails, a revision is saved whole or not at all, and a confirmed one is kept" {
  with_server(() => {
    sign_in("ann")
    expect revise("ann", 0, "# Old") == "OK edition 1\n"
    reply = simulate(() => revise("ann", 1, "# New"))

    sheet = send("a", "SHEET\n")
    was_saved = sheet == "| # New\nOK edition 2\n"
    was_dropped = sheet == "| # Old\nOK edition 1\n"
    expect was_saved or (was_dropped and reply != "OK edition 2\n")
  })
}

test "a server with no editors corrects copy, and lets nobody sign in" {
  scenarios.run(main, settings: ["--listen", "127.0.0.1:8090"], () => {
    expect send("a", "COPY\nHi\n-30-\n") == "TEXT \"Hi\\n\"\nOK edition 0\n"
    expect send_last("a", "EDITOR ann-0123456789abcdef\n") == "BYE that isn't an editor's token\n"
  })
}
