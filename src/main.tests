// These tests run the real main on a simulated network and clock, so a wait takes no time and a
// race can be repeated.
import tasks
import server/scenarios { checkpoint, close, send_sigterm, wait, write_bytes }

with scenarios

fn with_server(scenario: fn()) {
  scenarios.run(main, settings: ["--listen", "127.0.0.1:8090"], scenario)
}

// Sends a request on the named connection, which stays open, and returns the lines that arrive.
fn send(connection: Str, request: Str) -> Text { exchange(connection, "{request}\n") }

fn receive(connection: Str) -> Text { exchange(connection, "") }

fn exchange(connection: Str, text: Str) -> Text {
  write_bytes(connection, text, 1s).bytes().utf8_lossy().trim_end()
}

test "a fact outlives its connection, and one withdrawal removes it" {
  with_server(() => {
    expect send("gate", "PUBLISH driver ana\nPUBLISH driver ana") == "OK\nOK"
    close("gate")
    expect send("office", "WITHDRAW driver ana") == "OK"
    expect send("office", "WITHDRAW driver ana").starts_with("ERR no-such-fact ")
  })
}

test "when clients withdraw a fact at once, one of them succeeds" {
  with_server(() => {
    expect send("gate", "PUBLISH driver ana") == "OK"
    replies = simulate(only: [], () => tasks.map_index(3, i => send("{i}", "WITHDRAW driver ana")))
    expect replies.count(reply => reply == "OK") == 1
    expect replies.count(reply => reply.starts_with("ERR no-such-fact ")) == 2
  })
}

test "a bad argument leaves the connection open, and an unknown command closes it" {
  with_server(() => {
    expect send("gate", "PUBLISH ?x").starts_with("ERR bad-word ")
    reply = write_bytes("gate", "PING\nHELLO\nPUBLISH driver ana\n", 1s)
    expect reply.bytes() == "OK\nERR unknown-command that isn't a command\n"
    expect reply.is_closed()
    expect send("office", "WITHDRAW driver ana").starts_with("ERR no-such-fact ")
  })
}

test "a client is told why its connection ends" {
  with_server(() => {
    expect send("wordy", "PUBLISH {"a".repeat(5_000)}") == "BYE line-too-long"

    expect send("quiet", "PING") == "OK"
    wait(11m)
    expect receive("quiet") == "BYE idle"

    expect send("gate", "PING") == "OK"
    since = checkpoint()
    send_sigterm()
    expect since.exit_codes() == [0]
    expect checkpoint().at - since.at < 1000
    expect receive("gate") == "BYE shutdown"
  })
}
