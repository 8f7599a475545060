// Handles one connection. It carries out the client's requests, and follows the history of changes
// to announce what they do to the client's subscriptions.
import net
import tasks
import server/listener { Connection, EndReason }
import ./broker
import ./history { FellBehind }
import ./matcher { Matcher }
import ./protocol { Request }
import ./queries { Query }
import ./rejection { Rejection }
import ./subscriptions { Subscriptions }

const idle_timeout = 10m
const changes_per_read = 256
const batch_size = 64 << 10
const never_woken = tasks.Notify.new()

pub const options: listener.Options = listener.Options {
  limits: tasks.Limits { cpu: :per_slice(10s), memory: 1 << 30 },
  files_per_connection: 0,
  read_timeout: 60s,
  shutdown_timeout: 4s,
}

type Client {
  subscriptions: Subscriptions = Subscriptions(),
  position: Int = 0,  // The subscriptions have seen the history up to here.
}

pub fn handle_connection(edit connection: Connection) {
  var client = Client {}
  client.serve(edit connection) catch FellBehind(_) { connection.send("BYE behind\n") }
}

fn Client.serve(edit self, edit connection: Connection) {
  loop {
    @catch_up(edit connection, broker.end_of_history())
    line = @next_line(edit connection) else continue
    rejection = @attempt(edit connection, line)

    // A reply tells the client that it has heard about everything up to its request.
    @catch_up(edit connection, broker.end_of_history())
    connection.send(
      if rejection is some(reason) { protocol.rejection_line(reason) } else { "OK\n" }
    )

    // The client may be speaking another protocol, so its later lines mustn't run as commands.
    if rejection == :unknown_command { return }
  }
}

// Returns none if there's a change to follow first. In a burst, `read_line_or` gives other tasks a
// turn between lines, which keeps a publisher from outrunning the subscribers that are reading.
fn Client.next_line(self, edit connection: Connection) -> List<u8>? {
  connection.mark_idle()  // A shutdown doesn't wait for a connection that is between requests.
  if @subscriptions.is_empty() {
    connection.idle_timeout = idle_timeout
    return connection.read_line_or(protocol.max_line_size, never_woken, () => false)
  }

  // A subscriber may only listen. TCP keepalive drops a dead one.
  connection.idle_timeout = forever
  position = @position
  connection.read_line_or(
    protocol.max_line_size,
    broker.history_grew,
    () => broker.end_of_history() > position,
  )
}

fn Client.attempt(edit self, edit connection: Connection, line: [u8]) -> Rejection? {
  @run(edit connection, protocol.parse(line)) catch Rejection(reason) { return reason }
  none
}

fn Client.run(edit self, edit connection: Connection, request: Request) {
  // The timer may be late, and a request mustn't see or renew a fact whose time is up.
  broker.expire_overdue_facts()
  match request {
    :publish(fact, lifetime) => broker.publish(fact, lifetime)
    :withdraw(fact) => broker.withdraw(fact)
    :subscribe(name, query) => @subscribe(edit connection, name, query)
    :unsubscribe(name) => @unsubscribe(edit connection, name)
    :ping => {}
  }
}

fn Client.subscribe(edit self, edit connection: Connection, name: Str, query: Query) {
  @subscriptions.check_can_add(name)

  // The new subscription starts at the snapshot, so the others are brought to exactly that point.
  snapshot = broker.snapshot()
  @catch_up(edit connection, snapshot.position)

  var matcher = Matcher(query, subscriptions.max_combinations)
  for fact in snapshot.facts {
    _ = matcher.update(fact, true) catch _ { fail Rejection.too_many_matches }
    let_others_run()
  }

  var batch = Batch {}
  @subscriptions.add(name, matcher, line => batch.add(edit connection, line))
  batch.send(edit connection)
}

fn Client.unsubscribe(edit self, edit connection: Connection, name: Str) {
  // The reply comes after the announcements for all earlier changes, this subscription's included.
  @catch_up(edit connection, broker.end_of_history())
  @subscriptions.remove(name)
}

fn Client.catch_up(edit self, edit connection: Connection, target: Int) {
  while @position < target and not @subscriptions.is_empty() {
    var batch = Batch {}
    to = min(@position + changes_per_read, target)
    for change in broker.changes_between(@position, to) {
      @subscriptions.follow(change, line => batch.add(edit connection, line))
      let_others_run()
    }

    batch.send(edit connection)
    @position = to
  }

  @position = target
}

// Gathers announcements, so that a long run of them takes few writes and little memory.
type Batch { lines: Text = "" }

fn Batch.add(edit self, edit connection: Connection, line: Str) {
  @lines.add(line)
  if @lines.size >= batch_size {
    @send(edit connection)
    let_others_run()
  }
}

fn Batch.send(edit self, edit connection: Connection) {
  if @lines.is_empty() { return }
  connection.send(@lines)
  @lines.clear()
}

fn let_others_run() {
  if not tasks.yield_now() { fail EndReason.aborted }
}

pub fn send_goodbye(socket: net.Conn, reason: EndReason) {
  why = match reason {
    :full => "full"
    :idle => "idle"
    :draining => "shutdown"
    :too_long => "line-too-long"
    :stopped(_) | :closed | :aborted => return
  }

  _ = Net.write(socket, "BYE {why}\n")
}
