// Handles one connection. It carries out the client's requests, and follows the history of changes
// to announce what they do to the client's subscriptions.
import net
import tasks
import server/listener { Connection, EndReason }
import ./bookmarks { Bookmark }
import ./broker
import ./facts { Fact }
import ./history { Change, FellBehind }
import ./joins { TooManyMatches }
import ./loads { Load, Verdict }
import ./matcher { Matcher }
import ./protocol { BoardRequest, DeskRequest }
import ./queries { Query }
import ./rejection { Rejection }
import ./subscriptions { Subscriptions }

const idle_timeout = 10m
const changes_per_read = 256
const outbox_size = 64 << 10
const never_woken = tasks.Notify.new()

pub const options: listener.Options = listener.Options {
  limits: tasks.Limits { cpu: :per_slice(10s), memory: 1 << 30 },
  files_per_connection: 0,
  read_timeout: 60s,
  shutdown_timeout: 4s,
}

type Client {
  subscriptions: Subscriptions = Subscriptions(),
  position: Int = 0,  // The subscriptions have seen the history up to here.
  bookmark: Bookmark,
}
  // **Bookmark.** While there are subscriptions, it's in, and never past a change that they need.
  claim @subscriptions.is_empty() or (@bookmark.position is some(kept) and kept <= @position)

// Whether the subscriptions have the matches for the facts as they were at the client's position.
spec fn Client.is_in_step(self, changes: [Change]) -> Bool {
  @subscriptions.is_empty()
    or (0 <= @position <= changes.size
      and @subscriptions.have_seen(history.replay(changes[..@position])))
}

spec fn Client.has_kept_in_step(self, before: Client) -> Bool {
  every changes: List<Change> {
    if broker.tells(changes) and before.is_in_step(changes) { @is_in_step(changes) }
  }
}

pub fn handle_connection(edit connection: Connection) {
  // The subscriptions are gone before the goodbye, which may have to wait.
  {
    var client = Client { bookmark: Bookmark() }
    client.serve(edit connection)
  } catch e {
    match e {
      FellBehind(_) => connection.send("BYE behind\n")
      tasks.StopReport(why) => {
        Log.line("couldn't serve a connection: {why}")
        fail EndReason.aborted
      }
      EndReason(reason) => fail reason
    }
  }
}

pub fn send_goodbye(socket: net.Conn, reason: EndReason) {
  why = match reason {
    :full => "full"
    :idle => "idle"
    :draining => "shutdown"
    :too_long => "line-too-long"
    :stopped(_) | :closed | :aborted => return
  }

  _ = Net.write(socket, "BYE {why}\n")
}

fn Client.serve(edit self, edit connection: Connection) {
  proved require @subscriptions.is_empty()

  // **In step.** No change is skipped or followed twice, whenever the subscriptions were made.
  claim before Client.next_line(client, _) {
    every changes: List<Change> {
      if broker.tells(changes) { client.is_in_step(changes) }
    }
  }

  loop {
    invariant @has_kept_in_step(old self)  // Each request and each catch-up keeps this.

    line = @announce_until_request(edit connection)
    rejection = @attempt(edit connection, line)
    @catch_up_for_reply(edit connection)
    @send(edit connection, protocol.reply_line(rejection))

    // The client may be speaking another protocol, so its later lines mustn't run as commands.
    if rejection == :unknown_command { return }
  }
}

// Keeps the client up to date until it sends a line, and returns that.
fn Client.announce_until_request(edit self, edit connection: Connection) -> List<u8> {
  loop {
    invariant @has_kept_in_step(old self)

    @catch_up(edit connection, broker.end_of_history())
    @move_bookmark()
    if @next_line(edit connection) is some(line) { return line }
    broker.make_late_changes()
  }
}

// A client with no subscriptions needs none of the history.
fn Client.move_bookmark(edit self) {
  if @subscriptions.is_empty() { @bookmark.take_out() } else { @bookmark.place_at(@position) }
}

// Returns none if there's news to follow first. In a burst, `read_line_or` gives other tasks a
// turn between lines, which keeps a publisher from outrunning the subscribers that are reading.
fn Client.next_line(self, edit connection: Connection) -> List<u8>? {
  connection.mark_idle()  // A shutdown doesn't wait for a connection that is between requests.
  if @subscriptions.is_empty() {
    connection.idle_timeout = idle_timeout
    return connection.read_line_or(protocol.max_line_size, never_woken, () => false)
  }

  // A subscriber may only listen. TCP keepalive drops a dead one.
  connection.idle_timeout = forever
  position = @position
  connection.read_line_or(
    protocol.max_line_size,
    broker.news_arrived,
    () => broker.end_of_history() > position or broker.is_change_due(),
  )
}

// A reply tells the client that it has heard about everything up to its request. It mustn't come
// among the announcements for a purge that was stopped while the request waited.
fn Client.catch_up_for_reply(edit self, edit connection: Connection) {
  if @subscriptions.is_empty() { return }
  @catch_up(edit connection, broker.end_after_any_purge())
}

fn Client.send(self, edit connection: Connection, lines: Str) {
  if @subscriptions.is_empty() {
    connection.send(lines)
  } else {
    send_to_dispatcher(edit connection, lines, @position)
  }
}

// ## Requests

fn Client.attempt(edit self, edit connection: Connection, line: [u8]) -> Rejection? {
  claim if succeeds { @has_kept_in_step(old self) }

  @run(edit connection, line) catch Rejection(reason) { return reason }
  none
}

fn Client.run(edit self, edit connection: Connection, line: [u8]) {
  claim if succeeds or fails Rejection(_) { @has_kept_in_step(old self) }
  claim if succeeds { broker.expire_overdue_facts returned _ }

  // Parsing may make a fact, so it belongs in the board's task too.
  request = broker.in_own_task(() => begin_request(line)) else return
  match request {
    :subscribe(name, query) => @subscribe(edit connection, name, query)
    :unsubscribe(name) => @unsubscribe(edit connection, name)
    :take_load(job, name, load, lifetime) => @take_load(edit connection, job, name, load, lifetime)
  }
}

// Does all that can be done without the subscriptions. Returns the request if it needs them.
fn begin_request(line: [u8]) -> DeskRequest? {
  // The timer may be late, and a request mustn't see or renew a fact whose time is up.
  claim before broker.publish(_, _) { broker.expire_overdue_facts returned _ }
  claim before broker.withdraw(_) { broker.expire_overdue_facts returned _ }
  claim before broker.purge(_) { broker.expire_overdue_facts returned _ }
  claim before broker.release(_) { broker.expire_overdue_facts returned _ }
  claim before broker.renew(_, _) { broker.expire_overdue_facts returned _ }
  claim if succeeds { broker.expire_overdue_facts returned _ }

  parsed = protocol.parse(line)
  broker.expire_overdue_facts()
  broker.forget_heard_changes()
  match take parsed {
    :for_desk(request) => request
    :for_board(request) => {
      run_on_board(request)
      none
    }
  }
}

fn run_on_board(request: BoardRequest) {
  match request {
    :publish(fact, lifetime) => broker.publish(fact, lifetime)
    :withdraw(fact) => broker.withdraw(fact)
    :purge(word) => broker.purge(word)
    :release(job) => broker.release(job)
    :renew(job, lifetime) => broker.renew(job, lifetime)
    :ping => {}
  }
}

fn Client.subscribe(edit self, edit connection: Connection, name: Str, query: Query) {
  claim if succeeds or fails Rejection(_) { @has_kept_in_step(old self) }

  claim before broker.snapshot(_, _) { broker.expire_overdue_facts returned _ }

  @subscriptions.check_can_add(name)

  // A first subscription needs the changes that come while it's being made.
  if @subscriptions.is_empty() {
    @position = broker.end_of_history()
    @bookmark.place_at(@position)
  }

  // The new subscription starts at the snapshot, so the others are brought to exactly that point.
  snapshot = broker.in_own_task(() => {
    broker.expire_overdue_facts()
    broker.snapshot(query, [])
  })

  prove every changes: List<Change> {
    if broker.tells(changes) { snapshot.is_from(changes, query, []) }
  }

  @catch_up(edit connection, snapshot.position)

  var matcher = Matcher(query, subscriptions.max_combinations)
  for at, fact in snapshot.facts {
    invariant not matcher.has_given_up and identical(matcher.query, query)
    invariant every other: Fact { matcher.facts.has(other) == snapshot.facts[..at].has(other) }

    _ = matcher.update(fact, true) catch _ { fail Rejection.too_many_matches }
    let_others_run()
  }

  prove every changes: List<Change> {
    if broker.tells(changes) { matcher.is_at(changes, @position) }
  }

  var outbox = Outbox { position: @position }
  @subscriptions.add(name, matcher, line => outbox.add(edit connection, line))
  outbox.send(edit connection)
}

fn Client.unsubscribe(edit self, edit connection: Connection, name: Str) {
  claim if succeeds or fails Rejection(_) { @has_kept_in_step(old self) }

  // The reply comes after the announcements for all earlier changes, this subscription's included.
  @catch_up(edit connection, broker.end_of_history())
  @subscriptions.remove(name)
}

fn Client.take_load(
  edit self,
  edit connection: Connection,
  job: Text,
  name: Str,
  load: Load,
  lifetime: Duration?,
) {
  claim if succeeds or fails Rejection(_) { @has_kept_in_step(old self) }

  // **Fits.** The job has the load's words, and starts at a position in the history where the load
  // was judged to fit the subscription that was named.
  claim before broker.start_job(started, words, _, position) {
    started == job
      and (every word: Text { words.has(word) == load.values().has(word) })
      and any loads.judge(judged, matcher, _) returned verdict {
        verdict == Verdict { has_match: true, position }
          and identical(judged, load)
          and any Subscriptions.matcher(_, asked) returned named {
            asked == name and identical(named, matcher)
          }
      }
  }

  claim before loads.judge(_, matcher, seen) {
    every changes: List<Change> {
      if broker.tells(changes) and (old self).is_in_step(changes) { matcher.is_at(changes, seen) }
    }
  }

  // The earlier changes may have ended the subscription. More can arrive while this waits.
  @catch_up(edit connection, broker.end_of_history())

  matcher = @subscriptions.matcher(name)
  loads.check_variables(load, matcher.query)

  // Nothing in here waits, so no other change comes between the checks and the job's facts.
  broker.in_own_task(() => {
    broker.expire_overdue_facts()
    words = loads.words_of(load)
    broker.check_free(job, words)
    verdict = loads.judge(load, matcher, @position) catch TooManyMatches(_) {
      fail Rejection.no_such_subscription  // Its ENDED comes before this reply.
    }

    if not verdict.has_match { fail Rejection.no_match }
    broker.start_job(job, words, lifetime, verdict.position)
  })
}

// ## Announcements

fn Client.catch_up(edit self, edit connection: Connection, target: Int) {
  require @position <= target

  claim if succeeds { @position == target }
  claim if succeeds { @has_kept_in_step(old self) }

  while @position < target and not @subscriptions.is_empty() {
    var outbox = Outbox { position: @position }
    to = min(@position + changes_per_read, target)
    spec before = self
    news = broker.changes_between(@position, to)
    for at, change in news {
      invariant every changes: List<Change> {
        if before.is_in_step(changes) and to <= changes.size and news == changes[@position..to] {
          @subscriptions.have_seen(history.replay(changes[..@position + at]))
        }
      }

      @subscriptions.follow(change, line => outbox.add(edit connection, line))
      let_others_run()
    }

    outbox.send(edit connection)
    @position = to
  }

  @position = target
}

// Gathers announcements, so that a long run of them takes few writes and little memory.
type Outbox { position: Int, lines: Text = "" }

fn Outbox.add(edit self, edit connection: Connection, line: Str) {
  @lines.add(line)
  if @lines.size >= outbox_size {
    @send(edit connection)
    let_others_run()
  }
}

fn Outbox.send(edit self, edit connection: Connection) {
  if @lines.is_empty() { return }
  send_to_dispatcher(edit connection, @lines, @position)
  @lines.clear()
}

// A dispatcher that doesn't read keeps the facts at its position in memory, even once they've gone.
// So this fails, and ends its connection, if the broker needs that room.
fn send_to_dispatcher(edit connection: Connection, lines: Str, position: Int) {
  tasks.cancel_when(
    () => {
      connection.send(lines)

      // The next read would otherwise do this, and nothing could interrupt its wait.
      if not connection.buffered().has('\n') { connection.flush() }
    },
    () => broker.wait_until_room_is_needed(position),
  )
}

fn let_others_run() {
  if not tasks.yield_now() { fail EndReason.aborted }
}
