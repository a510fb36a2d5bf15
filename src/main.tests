// These tests run the real main on a simulated network, disk and clock.
import server/scenarios { checkpoint, send_sigterm, wait, write_bytes }

with scenarios

fn with_server(scenario: fn()) {
  scenarios.run(main, settings: ["--listen", "127.0.0.1:8090"], scenario)
}

// Sends text on the named connection, which stays open, and returns what arrives within a second.
fn send(connection: Str, text: Str) -> Text {
  write_bytes(connection, text, 1s).bytes().utf8_lossy()
}

// The same, but expects the server to close the connection.
fn send_last(connection: Str, bytes: [u8]) -> Text {
  reply = write_bytes(connection, bytes, 1s)
  expect reply.is_closed()
  reply.bytes().utf8_lossy()
}

test "a new server has the starter sheet" {
  with_server(() => {
    reply = send("a", "SHEET\n")
    expect reply.starts_with("| # The sheet") and reply.ends_with("\nOK edition 0\n")
    expect send("a", "SHEET 0\r\n") == reply
    expect send("a", "SHEET 1\n") == "ERR there's no edition 1\n"
  })
}

test "a line that isn't a command closes the connection, and the lines after it aren't run" {
  with_server(() => {
    expect send_last("a", "HELLO\nSHEET\n") == "BYE that isn't a command\n"
    expect send_last("b", "SHEET {"0".repeat(2_000)}\n") == "BYE that line is too long\n"
  })
}

test "a silent client is let go, and a shutdown doesn't wait for one" {
  with_server(() => {
    _ = send("a", "SHEET\n")
    wait(5m)
    expect send_last("a", "") == "BYE nothing arrived for too long\n"

    _ = send("b", "SHEET\n")
    since = checkpoint()
    send_sigterm()
    expect since.exit_codes() == [0]
    expect checkpoint().at - since.at < 1000
  })
}
