// These tests run the real main on a simulated network, disk and clock.
import server/scenarios { checkpoint, send_sigterm, wait, write_bytes }

with scenarios

fn with_server(scenario: fn()) {
  scenarios.run(main, settings: ["--listen", "127.0.0.1:8090"], scenario)
}

// Sends text on the named connection, which stays open, and returns what arrives within a second.
fn send(connection: Str, text: Str) -> Text {
  write_bytes(connection, text, 1s).bytes().utf8_lossy()
}

// The same, but expects the server to close the connection.
fn send_last(connection: Str, bytes: [u8]) -> Text {
  reply = write_bytes(connection, bytes, 1s)
  expect reply.is_closed()
  reply.bytes().utf8_lossy()
}

test "a new server has the starter sheet" {
  with_server(() => {
    reply = send("a", "SHEET\n")
    expect reply.starts_with("| # The sheet") and reply.ends_with("\nOK edition 0\n")
    expect send("a", "SHEET 0\r\n") == reply
    expect send("a", "SHEET 1\n") == "ERR there's no edition 1\n"
  })
}

test "a line that isn't a command closes the connection, and the lines after it aren't run" {
  with_server(() => {
    expect send_last("a", "HELLO\nSHEET\n") == "BYE that isn't a command\n"
    expect send_last("b", "SHEET {"0".repeat(2_000)}\n") == "BYE that line is too long\n"
  })
}

test "a silent client is let go, and a shutdown doesn't wait for one" {
  with_server(() => {
    _ = send("a", "SHEET\n")
    wait(5m)
    expect send_last("a", "") == "BYE nothing arrived for too long\n"

    _ = send("b", "SHEET\n")
    since = checkpoint()
    send_sigterm()
    expect since.exit_codes() == [0]
    expect checkpoint().at - since.at < 1000
  })
}

test "each paragraph comes back as soon as it ends, with its changes and queries" {
  with_server(() => {
    expect send("a", "COPY\n\"Go,\" I\n") == ""
    expect send("a", "said 12\" away.\n\n") == """
      TEXT "“Go,” I\\nsaid 12\\" away.\\n\\n"
      CHANGE 0 quotes "\\"" "“"
      CHANGE 6 quotes "\\"" "”"
      QUERY 19 quotes "\\"" "Does this mark mean inches?"

      """
    expect send("a", "-30-\n") == "OK edition 0\n"
  })
}

test "blank lines, line endings and lines like commands all come back as they were sent" {
  with_server(() => {
    expect send("a", "COPY end\r\n\nSHEET\r\n-30-\n \r\n\n\nend\r\n")
      == "TEXT \"\\nSHEET\\r\\n-30-\\n \\r\\n\"\nTEXT \"\\n\\n\"\nOK edition 0\n"
    expect send("a", "COPY\n-30-\n") == "OK edition 0\n"
  })
}

test "a quotation that's never closed is queried, and doesn't reach the next article" {
  with_server(() => {
    reply = send("a", "COPY\n“Go\n\n-30-\n")
    expect reply.contains("TEXT \"\"\nQUERY 0 quotes \"\" \"The article ends inside a quotation.")
    expect send("a", "COPY\nHello\n-30-\n") == "TEXT \"Hello\\n\"\nOK edition 0\n"
  })
}

test "copy that can't be read closes the connection" {
  with_server(() => {
    expect send_last("a", concat(["COPY\n", [0xff], "\nSHEET\n"])) == "BYE that line isn't UTF-8\n"
    expect send_last("b", "COPY\n{"{"x".repeat(999)}\n".repeat(66)}")
      == "BYE that paragraph is too long\n"
  })
}

test "a shutdown between paragraphs says goodbye, and doesn't call the article finished" {
  with_server(() => {
    expect send("a", "COPY\nHello\n\n") == "TEXT \"Hello\\n\\n\"\n"
    send_sigterm()
    expect send_last("a", "") == "BYE the server is shutting down\n"
  })
}
