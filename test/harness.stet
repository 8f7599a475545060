// Starts the built server, whose path is in PROGRAM, and talks to it on real sockets.
import error
import exec
import net
import tasks
import server/listener { Connection, EndReason }

// `memory` limits the server's process, as in "64M".
pub fn with_server<E>(port: net.Port, memory: Str? = none, scenario: fn() fails E)
    fails E | error.Error {
  program = Env.get("PROGRAM") else panic("PROGRAM isn't set")
  command = exec.any_program(program, ["--listen", "127.0.0.1:{port}"])
  var env = List<exec.Variable>()
  if memory is some(value) { env.push(exec.Variable { name: "STET_MEMORY", value }) }
  :started(server) = exec.start(command, exec.Start { output: :pipe, error: :inherit, env })
    else panic("the server didn't start")
  if Exec.stream(server, :output)?.next() is none { panic("the server didn't start") }

  scenario()
  check(exec.stop(server, :term, 10s) is :exited(0), "the server stops cleanly")
}

// ## Talking

// The socket is kept because dropping it would close the connection.
pub type Client { socket: net.Conn, connection: Connection }

pub fn connect(port: net.Port) -> Client {
  socket = net.connect("127.0.0.1", port)
  connection = listener.wrap_outgoing(socket.id(), 60s)
  Client { socket, connection }
}

pub fn Client.send(edit self, text: Str) {
  @connection.send(text)
  @connection.flush()
}

pub fn Client.next_line(edit self) -> Text { @connection.read_line(4_096).utf8_lossy() }

// This skips the announcements before the reply.
pub fn Client.next_reply(edit self) -> Text {
  loop {
    line = @next_line()
    if not line.starts_with("MATCH ") and not line.starts_with("UNMATCH ") { return line }
  }
}

pub fn Client.first_line_after(edit self, request: Str) -> Text {
  @send("{request}\n")
  @next_line()
}

pub fn Client.reply_to(edit self, request: Str) -> Text {
  @send("{request}\n")
  @next_reply()
}

// ## Checking

pub fn check(holds: Bool, what: Str) {
  if not holds { panic("failed: {what}") }
}

pub fn expect_line(edit client: Client, expected: Str) {
  line = client.next_line()
  check(line == expected, "got {line} in place of {expected}")
}

// The request has to succeed, with just these announcements before its reply.
pub fn expect_ok(edit client: Client, request: Str, announcements: [Str] = []) {
  client.send("{request}\n")
  for announcement in announcements { expect_line(edit client, announcement) }
  expect_line(edit client, "OK")
}

// The same, whatever is announced.
pub fn expect_ok_after_news(edit client: Client, request: Str) {
  reply = client.reply_to(request)
  check(reply == "OK", "{request} got {reply}")
}

// The request has to get this error, with no announcement before it.
pub fn expect_refused(edit client: Client, request: Str, code: Str) {
  line = client.first_line_after(request)
  check(line.starts_with("ERR {code} "), "{request} got {line} in place of {code}")
}

// Whether the server ends the connection. If it stays silent, the test fails.
pub fn is_cut_off(talk: fn() fails EndReason) -> Bool {
  talk() catch reason {
    check(reason is :closed | :aborted, "{reason}")
    return true
  }

  false
}

// ## Many requests

// Sends many requests, a thousand at a time. Each has to succeed.
pub fn send_all(edit client: Client, count: Size, request: fn(Int) -> Text) {
  for start in 0..count by 1_000 {
    size = min(1_000, count - start)
    client.send(List.filled_by(size, n => "{request(start + n)}\n").join(""))
    for _ in 0..size {
      reply = client.next_line()
      check(reply == "OK", reply)
    }
  }
}

// Publishes until the broker has no room or has `most` more facts, and returns their numbers.
pub fn fill(edit client: Client, most: Size, request: fn(Int) -> Text) -> List<Int> {
  var accepted = List<Int>()
  for start in 0..most by 1_000 {
    client.send(List.filled_by(1_000, n => "{request(start + n)}\n").join(""))
    for n in start..start + 1_000 {
      reply = client.next_line()
      if reply == "OK" { accepted.push(n) } else { check(says_full(reply), reply) }
    }

    if accepted.size < start + 1_000 { break }
  }

  accepted
}

pub fn says_full(reply: Str) -> Bool { reply.starts_with("ERR too-many-facts ") }

// Publishes facts, and withdraws each straight away. With `keep_every`, one whose number is a
// multiple of that is published again instead.
pub fn pass_through(
  edit gate: Client,
  count: Size,
  keep_every: Size? = none,
  fact: fn(Int) -> Text,
) {
  send_all(edit gate, 2 * count, at => {
    n = at / 2
    stays = keep_every is some(step) and n % step == 0
    "{if at % 2 == 0 or stays { "PUBLISH" } else { "WITHDRAW" }} {fact(n)}"
  })
}

// Another client sends these lines over and over, and always has thousands waiting to be read.
pub fn during_flood<E>(port: net.Port, lines: Str, scenario: fn() fails E) {
  tasks.cancel_when(scenario, () => {
    flood(port, lines) catch _ { check(tasks.is_canceled(), "the flood lasts until the end") }
  })
}

fn flood(port: net.Port, lines: Str) {
  var publisher = connect(port)
  burst = lines.repeat(1_000)
  publisher.send(burst)
  loop {
    publisher.send(burst)
    for _ in 0..1_000 * lines.count("\n") { check(publisher.next_line() == "OK", lines) }
  }
}
