// Starts the built server, whose path is in PROGRAM, and talks to it on real sockets.
import error
import exec
import net
import tasks
import server/listener { Connection, EndReason }

// `memory` limits the server's process, as in "64M".
pub fn with_server<E>(port: net.Port, memory: Str? = none, scenario: fn() fails E)
    fails E | error.Error {
  program = Env.get("PROGRAM") else panic("PROGRAM isn't set")
  command = exec.any_program(program, ["--listen", "127.0.0.1:{port}"])
  var env = List<exec.Variable>()
  if memory is some(value) { env.push(exec.Variable { name: "STET_MEMORY", value }) }
  :started(server) = exec.start(command, exec.Start { output: :pipe, error: :inherit, env })
    else panic("the server didn't start")
  if Exec.stream(server, :output)?.next() is none { panic("the server didn't start") }

  scenario()
  check(exec.stop(server, :term, 10s) is :exited(0), "the server stops cleanly")
}

// The socket is kept because dropping it would close the connection.
pub type Client { socket: net.Conn, connection: Connection }

pub fn connect(port: net.Port) -> Client {
  socket = net.connect("127.0.0.1", port)
  connection = listener.wrap_outgoing(socket.id(), 60s)
  Client { socket, connection }
}

pub fn Client.send(edit self, text: Str) {
  @connection.send(text)
  @connection.flush()
}

pub fn Client.next_line(edit self) -> Text { @connection.read_line(4_096).utf8_lossy() }

// Returns the first line that comes back.
pub fn request(edit client: Client, line: Str) -> Text {
  client.send("{line}\n")
  client.next_line()
}

// Returns the reply, and skips the announcements before it.
pub fn ask(edit client: Client, line: Str) -> Text {
  client.send("{line}\n")
  client.next_reply()
}

pub fn Client.next_reply(edit self) -> Text {
  loop {
    line = @next_line()
    if not line.starts_with("MATCH ") and not line.starts_with("UNMATCH ") { return line }
  }
}

// Sends many requests, a thousand at a time. Each has to succeed.
pub fn send_all(edit client: Client, count: Size, line: fn(Int) -> Text) {
  for start in 0..count by 1_000 {
    size = min(1_000, count - start)
    client.send(List.filled_by(size, n => "{line(start + n)}\n").join(""))
    for _ in 0..size {
      reply = client.next_line()
      check(reply == "OK", reply)
    }
  }
}

// Publishes until the broker has no room or has `most` more facts, and returns their numbers.
pub fn fill(edit client: Client, most: Size, line: fn(Int) -> Text) -> List<Int> {
  var taken = List<Int>()
  for start in 0..most by 1_000 {
    client.send(List.filled_by(1_000, n => "{line(start + n)}\n").join(""))
    for n in start..start + 1_000 {
      reply = client.next_line()
      if reply == "OK" { taken.push(n) } else { check(is_refusal(reply), reply) }
    }

    if taken.size < start + 1_000 { break }
  }

  taken
}

// Takes loads of this many long words until the broker has no room, and returns the jobs' names.
// Each load's own fact is withdrawn again, so only the jobs stay.
pub fn fill_with_jobs(port: net.Port, word_count: Size, ttl: fn() -> Text) -> List<Text> {
  var desk = connect(port), jobs = List<Text>()
  check(ask(edit desk, "SUBSCRIBE s {load_pattern(word_count)}") == "OK", "it subscribes")
  loop {
    names = List.filled_by(100, n => "J{jobs.size + n}")
    for job in names {
      fact = load_fact(job, word_count)
      desk.send("PUBLISH {fact}\nTAKE {job} s {load_pairs(fact)} {ttl()}\nWITHDRAW {fact}\n")
    }

    count = jobs.size
    for job in names {
      replies = List.filled_by(3, _ => desk.next_reply())
      if replies[1] == "OK" {
        jobs.push(job)
      } else {
        check(replies.any(reply => is_refusal(reply)), replies[1])
      }
    }

    if jobs.size < count + names.size { return jobs }
  }
}

// Another client sends these lines over and over, and always has thousands waiting to be read.
pub fn during_flood<E>(port: net.Port, lines: Str, scenario: fn() fails E) {
  tasks.cancel_when(scenario, () => {
    flood(port, lines) catch _ { check(tasks.is_canceled(), "the flood lasts until the end") }
  })
}

fn flood(port: net.Port, lines: Str) {
  var publisher = connect(port)
  burst = lines.repeat(1_000)
  publisher.send(burst)
  loop {
    publisher.send(burst)
    for _ in 0..1_000 * lines.count("\n") { check(publisher.next_line() == "OK", lines) }
  }
}

// Whether the server ends the connection. If it stays silent, the test fails.
pub fn is_cut_off(talk: fn() fails EndReason) -> Bool {
  talk() catch reason {
    check(reason is :closed | :aborted, "{reason}")
    return true
  }

  false
}

// Adds dispatchers that follow every driver, until one of them doesn't fit.
pub fn fill_with_dispatchers(port: net.Port) -> List<Client> {
  var crowd = List<Client>()
  loop {
    var client = connect(port)
    is_full = is_cut_off(() => {
      check(request(edit client, "SUBSCRIBE busy driver ?d, driver ?d, never") == "OK", "it fits")
    })

    if is_full { return crowd }
    crowd.push(client)
  }
}

pub const held = "SUBSCRIBE held hold ?r *"

// Publishes the four facts of each load.
pub fn publish_loads(edit gate: Client, count: Size) {
  send_all(edit gate, 4 * count, at => {
    n = at / 4
    match at % 4 {
      0 => "PUBLISH driver D{n} T{n}"
      1 => "PUBLISH tractor T{n} ok"
      2 => "PUBLISH hitched T{n} R{n}"
      else => "PUBLISH paperwork R{n} cleared ttl=1h"
    }
  })
}

// The request has to succeed, with just these announcements before its reply.
pub fn expect_ok(edit client: Client, line: Str, announcements: [Str] = []) {
  client.send("{line}\n")
  for announcement in announcements { expect_line(edit client, announcement) }
  expect_line(edit client, "OK")
}

pub fn expect_line(edit client: Client, expected: Str) {
  line = client.next_line()
  check(line == expected, "got {line} in place of {expected}")
}

// A load that's one fact, with a variable for each of its words.
pub fn load_pattern(word_count: Size) -> Text { List.filled_by(word_count, n => "?v{n}").join(" ") }

pub fn load_fact(job: Str, word_count: Size) -> Text {
  List.filled_by(word_count, n => "{job}-{n}".pad_start(64, 'x')).join(" ")
}

pub fn load_pairs(fact: Str) -> Text {
  words = fact.words().list()
  List.filled_by(words.size, n => "v{n}={words[n]}").join(" ")
}

fn is_refusal(reply: Str) -> Bool { reply.starts_with("ERR too-many-facts ") }

pub fn small_fact(n: Int) -> Text { "paperwork T{n} cleared" }

pub fn large_fact(n: Int) -> Text { "large{" {n.zero_pad(64)}".repeat(15)}" }

pub fn check(holds: Bool, what: Str) {
  if not holds { panic("failed: {what}") }
}
