// These tests run the real main on a simulated network and clock, so a wait takes no time and a
// race can be repeated.
import random
import runtime
import shared_state { Visitor }
import sim
import tasks
import server/scenarios { checkpoint, close, move_clock, send_sigterm, wait, write_bytes }
import ./helpers
import ./jobs { JobBoard }
import ./model { Model }

with scenarios

fn with_server(scenario: fn()) {
  scenarios.run(main, settings: ["--listen", "127.0.0.1:8090"], scenario)
}

// Sends a request on the named connection, which stays open, and returns the lines that arrive.
fn send(connection: Str, request: Str) -> Text { exchange(connection, "{request}\n") }

fn receive(connection: Str) -> Text { exchange(connection, "") }

fn exchange(connection: Str, text: Str) -> Text {
  write_bytes(connection, text, 1s).bytes().utf8_lossy().trim_end()
}

test "a fact outlives its connection, and one withdrawal removes it" {
  with_server(() => {
    expect send("gate", "PUBLISH driver ana\nPUBLISH driver ana") == "OK\nOK"
    close("gate")
    expect send("office", "WITHDRAW driver ana") == "OK"
    expect send("office", "WITHDRAW driver ana").starts_with("ERR no-such-fact ")
  })
}

test "when clients withdraw a fact at once, one of them succeeds" {
  with_server(() => {
    expect send("gate", "PUBLISH driver ana") == "OK"
    replies = simulate(only: [], () => tasks.map_index(3, i => send("{i}", "WITHDRAW driver ana")))
    expect replies.count(reply => reply == "OK") == 1
    expect replies.count(reply => reply.starts_with("ERR no-such-fact ")) == 2
  })
}

test "a bad argument leaves the connection open, and an unknown command closes it" {
  with_server(() => {
    expect send("gate", "PUBLISH ?x").starts_with("ERR bad-word ")
    reply = write_bytes("gate", "PING\nHELLO\nPUBLISH driver ana\n", 1s)
    expect reply.bytes() == "OK\nERR unknown-command that isn't a command\n"
    expect reply.is_closed()
    expect send("office", "WITHDRAW driver ana").starts_with("ERR no-such-fact ")
  })
}

// Cut short, this line would clear the paperwork for good.
test "a line that's cut off by its connection's end does nothing" {
  with_server(() => {
    expect exchange("customs", "PING\nPUBLISH paperwork R2 cleared") == "OK"
    close("customs")
    wait(1s)
    expect send("dispatch", "SUBSCRIBE all paperwork ?trailer cleared") == "OK"
  })
}

test "a client is told why its connection ends" {
  with_server(() => {
    expect send("wordy", "PUBLISH {"a".repeat(5_000)}") == "BYE line-too-long"

    expect send("quiet", "PING") == "OK"
    wait(11m)
    expect receive("quiet") == "BYE idle"

    expect send("gate", "PING") == "OK"
    since = checkpoint()
    send_sigterm()
    expect since.exit_codes() == [0]
    expect checkpoint().at - since.at < 1000
    expect receive("gate") == "BYE shutdown"
  })
}

test "a connection is closed if its first line looks like HTTP, and only then" {
  with_server(() => {
    reply = write_bytes("browser", "PUBLISH /x HTTP/1.1\n", 1s)
    expect reply.bytes().is_empty() and reply.is_closed()

    expect_refused("gate", "no-such-fact", ["WITHDRAW /x HTTP/1.1 now", "WITHDRAW /x HTTP/1.1"])
    expect send("gate", "PUBLISH /x HTTP/1.1") == "OK"
  })
}

test "a line may end with a carriage return, and has up to 4,096 bytes" {
  with_server(() => {
    expect exchange("customs", "PUBLISH hold R2\r\n") == "OK"
    expect send("customs", "WITHDRAW hold R2".pad_end(4_096)) == "OK"
    reply = write_bytes("customs", "{"PING".pad_end(4_097)}\n", 1s)
    expect reply.bytes() == "BYE line-too-long\n" and reply.is_closed()
  })
}

test "even a desk is idle after a minute's silence partway through a line, which does nothing" {
  with_server(() => {
    expect send("desk", "SUBSCRIBE held hold ?r *") == "OK"
    expect exchange("desk", "PUBLISH hold R2") == ""
    wait(57s)
    expect receive("desk") == ""
    wait(2s)
    reply = write_bytes("desk", "", 1s)
    expect reply.bytes() == "BYE idle\n" and reply.is_closed()
    expect_refused("customs", "no-such-fact", ["WITHDRAW hold R2"])
  })
}

const fits = "driver ?driver ?tractor, tractor ?tractor ok, "
  + "hitched ?tractor ?trailer, paperwork ?trailer cleared, not hold ?trailer *"

const ready = "SUBSCRIBE ready {fits}"

const load = "ready driver=ana tractor=T7 trailer=R2"

fn publish(connection: Str, facts: [Str]) {
  for fact in facts { expect send(connection, "PUBLISH {fact}") == "OK" }
}

test "a load is announced when it's ready, and withdrawn with the cause when it isn't" {
  with_server(() => {
    expect send("dispatch", ready) == "OK"
    publish("gate", ["driver ana T7", "hitched T7 R2"])
    publish("workshop", ["tractor T7 ok"])
    expect receive("dispatch") == ""

    publish("customs", ["paperwork R2 cleared"])
    expect receive("dispatch") == "MATCH {load}"
    publish("customs", ["hold R2 x-ray", "hold R2 seal"])
    expect receive("dispatch") == "UNMATCH {load} because published hold R2 x-ray"
    expect send("customs", "WITHDRAW hold R2 x-ray") == "OK"
    expect receive("dispatch") == ""
    expect send("customs", "WITHDRAW hold R2 seal") == "OK"
    expect receive("dispatch") == "MATCH {load}"

    // A subscriber isn't dropped for being quiet.
    wait(1h)
    expect send("yard", "WITHDRAW hitched T7 R2") == "OK"
    expect receive("dispatch") == "UNMATCH {load} because withdrawn hitched T7 R2"
  })
}

test "a reply comes after the announcements that its request causes" {
  with_server(() => {
    publish("gate", ["driver bo", "driver ana", "driver cy", "asleep cy"])
    expect send("both", "SUBSCRIBE awake driver ?d, not asleep ?d")
      == "MATCH awake d=ana\nMATCH awake d=bo\nOK"
    expect send("both", "WITHDRAW asleep cy\nUNSUBSCRIBE awake\nPUBLISH driver di")
      == "MATCH awake d=cy\nOK\nOK\nOK"
  })
}

test "a subscription's name belongs to its connection" {
  with_server(() => {
    for name in ["a", "b"] { expect send(name, "SUBSCRIBE mine driver ?d") == "OK" }
    expect send("a", "SUBSCRIBE mine tractor ?t").starts_with("ERR name-in-use ")
    expect send("c", "UNSUBSCRIBE mine").starts_with("ERR no-such-subscription ")

    close("b")
    publish("gate", ["driver ana", "tractor T7"])
    expect receive("a") == "MATCH mine d=ana"
  })
}

test "an expiry breaks or forms a match, with nobody sending anything" {
  with_server(() => {
    publish("gate", ["driver ana T7", "hitched T7 R2", "tractor T7 ok"])
    publish("customs", ["paperwork R2 cleared ttl=2m", "hold R2 x-ray ttl=1m"])
    expect send("dispatch", ready) == "OK"

    wait(57s)
    expect receive("dispatch") == ""
    wait(3s)
    expect receive("dispatch") == "MATCH {load}"
    wait(1m)
    expect receive("dispatch") == "UNMATCH {load} because expired paperwork R2 cleared"
  })
}

test "a renewal announces nothing, and setting the date doesn't expire a fact" {
  with_server(() => {
    publish("gate", ["alive gate ttl=30s", "alive office ttl=18000y"])
    expect send("dispatch", "SUBSCRIBE up alive ?who")
      == "MATCH up who=gate\nMATCH up who=office\nOK"
    wait(20s)
    publish("gate", ["alive gate ttl=30s"])
    move_clock(2h)
    wait(20s)
    expect receive("dispatch") == ""
    wait(10s)
    expect receive("dispatch") == "UNMATCH up who=gate because expired alive gate"
  })
}

test "when customs goes silent, its loads are withdrawn and can't be taken" {
  with_server(() => {
    publish("both", ["paperwork R2 cleared"])
    expect send("both", "SUBSCRIBE ready paperwork ?r cleared, synced customs, not hold ?r *")
      == "OK"
    expect send("both", "PUBLISH synced customs ttl=1s") == "MATCH ready r=R2\nOK"
    wait(1s)
    expect receive("both") == "UNMATCH ready r=R2 because expired synced customs"
    expect_refused("both", "no-match", ["TAKE J1 ready r=R2"])
  })
}

test "a desk that comes back after its changes were forgotten starts from the current facts" {
  with_server(() => {
    subscribe = "SUBSCRIBE held hold ?r *"
    for request in [subscribe, "UNSUBSCRIBE held"] { expect send("desk", request) == "OK" }
    for _ in 0..5 {
      burst = "PUBLISH hold R1\nWITHDRAW hold R1\n".repeat(500)
      expect exchange("gate", burst).lines() == List.filled(1_000, "OK")
    }

    publish("gate", ["hold R2"])
    expect send("desk", subscribe) == "MATCH held r=R2\nOK"
    expect send("gate", "WITHDRAW hold R2") == "OK"
    expect receive("desk") == "UNMATCH held r=R2 because withdrawn hold R2"
  })
}

// ## Patterns that end with *

test "a hold that's ruled out with * blocks a load, however many words it has" {
  with_server(() => {
    expect send("both", "SUBSCRIBE ready paperwork ?r cleared, not hold ?r *") == "OK"
    expect send("both", "PUBLISH paperwork R2 cleared") == "MATCH ready r=R2\nOK"
    expect send("both", "PUBLISH hold R2") == "UNMATCH ready r=R2 because published hold R2\nOK"
    expect send("both", "PUBLISH hold R2 secondary inspection") == "OK"
    expect send("both", "WITHDRAW hold R2") == "OK"
    expect send("both", "WITHDRAW hold R2 secondary inspection") == "MATCH ready r=R2\nOK"
    publish("both", ["hold", "hold R22", "hold R3 R2"])

    for count in 0..=14 {
      hold = "hold R2{" more".repeat(count)}"
      expect send("both", "PUBLISH {hold}") == "UNMATCH ready r=R2 because published {hold}\nOK"
      expect send("both", "WITHDRAW {hold}") == "MATCH ready r=R2\nOK"
    }
  })
}

test "facts that differ only at the * make one match, until the last of them goes" {
  with_server(() => {
    expect send(
      "both",
      "PUBLISH hold R2 x ray\nPUBLISH hold R2\nPUBLISH hold R1 dog ttl=1s\nSUBSCRIBE held hold ?r *",
    ).lines() == ["OK", "OK", "OK", "MATCH held r=R1", "MATCH held r=R2", "OK"]
    wait(1s)
    expect receive("both") == "UNMATCH held r=R1 because expired hold R1 dog"
    expect send("both", "WITHDRAW hold R2") == "OK"
    expect send("both", "WITHDRAW hold R2 x ray")
      == "UNMATCH held r=R2 because withdrawn hold R2 x ray\nOK"
  })
}

test "a _ before the * still needs its word" {
  with_server(() => {
    expect send("both", "SUBSCRIBE why hold ?r _ *") == "OK"
    expect send("both", "PUBLISH hold R2") == "OK"
    expect send("both", "PUBLISH hold R2 x-ray") == "MATCH why r=R2\nOK"
    expect send("both", "PUBLISH hold R3{" more".repeat(14)}") == "MATCH why r=R3\nOK"
  })
}

test "a pattern without * only fits facts with as many words" {
  with_server(() => {
    expect send("both", "SUBSCRIBE old paperwork ?r cleared, not hold ?r _") == "OK"
    expect send("both", "PUBLISH paperwork R2 cleared") == "MATCH old r=R2\nOK"
    publish("both", ["hold R2", "hold R2 x ray"])
  })
}

// ## Jobs

const free = "{fits}, not taken ?driver _, not taken ?tractor _, not taken ?trailer _"
const whole_load = "driver=ana tractor=T7 trailer=R2"

fn publish_yard() {
  publish("gate", ["driver ana T7", "tractor T7 ok", "hitched T7 R2", "paperwork R2 cleared"])
}

// Each of these requests gets just this error.
fn expect_refused(connection: Str, code: Str, requests: [Str]) {
  for request in requests {
    expect send(connection, request).lines() is [reply] and reply.starts_with("ERR {code} ")
  }
}

test "a fact that begins with taken can't be published or withdrawn, room or no room" {
  with_server(() => {
    publish("gate", ["Taken b K", "photo taken", "taken2 b K"])
    runtime.simulate_memory_shortage(each(false, true))
    expect_refused("gate", "reserved-fact", [
      "PUBLISH taken b K",
      "PUBLISH taken b K ttl=1h",
      "PUBLISH taken",
      "WITHDRAW taken b K",
    ])

    expect_refused("gate", "bad-word", ["PUBLISH taken ?b", "WITHDRAW taken _"])
    expect_refused("gate", "bad-ttl", ["PUBLISH taken b K ttl=0s"])
  })
}

test "one desk gets a load, which stays taken until any desk releases it" {
  with_server(() => {
    publish_yard()
    for desk in ["a", "b"] {
      expect send(desk, "SUBSCRIBE ready {free}") == "MATCH {load}\nOK"
    }

    gone = "UNMATCH {load} because published taken R2 J1"
    expect send("a", "TAKE J1 ready {whole_load}") == "{gone}\nOK"
    expect receive("b") == gone
    expect send("b", "TAKE J2 ready {whole_load}") == "ERR already-taken R2 J1"
    expect_refused("b", "job-in-use", ["TAKE J1 ready {whole_load}"])

    close("a")
    expect receive("b") == ""
    expect send("b", "RELEASE J1") == "MATCH {load}\nOK"
    expect_refused("b", "no-such-job", ["RELEASE J1"])
    expect send("b", "TAKE J1 ready {whole_load}") == "{gone}\nOK"
  })
}

test "a word is taken under any variable, subscription or connection" {
  with_server(() => {
    publish_yard()
    publish("gate", ["hitched T7 R9", "paperwork R9 cleared"])
    expect send("a", ready).ends_with("\nOK")
    expect send("a", "TAKE J1 ready {whole_load}") == "OK"
    expect send("b", "SUBSCRIBE mine hitched ?t ?r").ends_with("\nOK")
    expect send("b", "TAKE J2 mine r=R9 t=T7") == "ERR already-taken T7 J1"
    expect send("b", "TAKE J2 mine r=R9") == "OK"

    words = ["R2", "T7", "ana"]
    found = words.map(word => "MATCH jobs job=J1 word={word}") + ["MATCH jobs job=J2 word=R9"]
    expect send("b", "SUBSCRIBE jobs taken ?word ?job") == (found + ["OK"]).join("\n")
    gone = words.map(word => "UNMATCH jobs job=J1 word={word} because withdrawn taken {word} J1")
    expect send("b", "RELEASE J1") == (gone + ["OK"]).join("\n")
  })
}

test "taking tractor 7 takes trailer 7 too, but a word that a TAKE leaves out needn't be free" {
  with_server(() => {
    publish("a", ["hitched 7 R2", "hitched T8 7"])
    expect send("a", "SUBSCRIBE s hitched ?t ?r") == "MATCH s r=7 t=T8\nMATCH s r=R2 t=7\nOK"
    expect send("a", "TAKE J1 s t=7 r=R2") == "OK"
    expect send("a", "TAKE J2 s t=T8 r=7") == "ERR already-taken 7 J1"
    expect send("a", "TAKE J2 s t=T8") == "OK"
  })
}

test "a job expires at its latest deadline, and one without a ttl never does" {
  with_server(() => {
    publish_yard()
    expect send("watcher", "SUBSCRIBE t taken ?w J1") == "OK"
    expect send("a", "SUBSCRIBE ready {free}") == "MATCH {load}\nOK"

    // Each request takes 100 ms here, so the PINGs are 3.85 and 4.05 seconds after the take.
    expect send("a", "TAKE J1 ready {whole_load} ttl=2s").ends_with("\nOK")
    wait(900ms)
    expect send("b", "RENEW J1 ttl=3s\nRENEW J1 ttl=1s") == "OK\nOK"
    wait(2750ms)
    expect send("a", "PING") == "OK"
    wait(100ms)
    expect send("a", "PING") == "MATCH {load}\nOK"

    words = ["R2", "T7", "ana"]
    gone = words.map(word => "UNMATCH t w={word} because expired taken {word} J1")
    expect receive("watcher") == (words.map(word => "MATCH t w={word}") + gone).join("\n")
    expect_refused("a", "no-such-job", ["RENEW J1 ttl=1h"])

    expect send("a", "TAKE J1 ready {whole_load}\nRENEW J1 ttl=1s").ends_with("\nOK\nOK")
    wait(2s)
    expect send("a", "TAKE J2 ready {whole_load}") == "ERR already-taken R2 J1"
  })
}

test "a job outlives its subscription, and is renewed and released while memory is short" {
  with_server(() => {
    publish_yard()
    expect send("a", "{ready}\nTAKE J1 ready {whole_load} ttl=5s\nUNSUBSCRIBE ready")
      == "MATCH {load}\nOK\nOK\nOK"
    runtime.simulate_memory_shortage(true)
    expect send("b", "RENEW J1 ttl=1h") == "OK"
    wait(10s)
    expect send("b", "RELEASE J1") == "OK"
  })
}

test "a hold before a take stops it, and one after it is announced and leaves the job alone" {
  with_server(() => {
    publish_yard()
    expect send("a", "SUBSCRIBE ready {free}") == "MATCH {load}\nOK"
    expect send("a", "SUBSCRIBE going {fits}, taken ?trailer ?job") == "OK"
    publish("customs", ["hold R2"])
    expect send("a", "TAKE J1 ready {whole_load}").lines() == [
      "UNMATCH {load} because published hold R2",
      "ERR no-match no current match has those words",
    ]

    going = "going driver=ana job=J1 tractor=T7 trailer=R2"
    expect send("customs", "WITHDRAW hold R2") == "OK"
    expect send("a", "TAKE J1 ready {whole_load}").lines()
      == ["MATCH {load}", "UNMATCH {load} because published taken R2 J1", "MATCH {going}", "OK"]
    publish("customs", ["hold R2 x-ray"])
    expect receive("a") == "UNMATCH {going} because published hold R2 x-ray"
    expect send("a", "TAKE J2 ready trailer=R2") == "ERR already-taken R2 J1"
  })
}

test "a TAKE is refused for the first reason that applies, and takes a repeated word once" {
  with_server(() => {
    publish("gate", ["pair a a", "pair b c"])
    expect send("a", "SUBSCRIBE s pair ?x ?y") == "MATCH s x=a y=a\nMATCH s x=b y=c\nOK"
    expect send("watcher", "SUBSCRIBE t taken ?w ?j *") == "OK"
    expect_refused("a", "bad-arguments", [
      "TAKE J s",
      "TAKE J s ttl=1s",
      "TAKE J s x",
      "TAKE J s x=a x=a",
      "TAKE J s ttl=1s x=a",
    ])

    expect_refused("a", "bad-arguments", ["RELEASE", "RELEASE J K", "RENEW J"])
    expect_refused("a", "bad-word", ["TAKE J s x=_", "TAKE J s ?x=a", "TAKE J* s x=a"])
    expect_refused("a", "bad-ttl", [
      "TAKE J s x=a ttl=0s",
      "TAKE J t x=a ttl=0s",
      "RENEW J ttl=soon",
    ])
    expect_refused("a", "no-match", ["TAKE J s x=a y=c"])
    expect send("a", "TAKE J s y=a x=a") == "OK"
    expect_refused("a", "no-such-subscription", ["TAKE J t x=a", "TAKE J t z=a"])
    expect_refused("a", "no-such-variable", ["TAKE J s z=a"])
    expect_refused("a", "job-in-use", ["TAKE J s x=a y=c", "TAKE J s x=b"])
    expect_refused("a", "already-taken", ["TAKE K s x=a y=c"])
    expect_refused("a", "reserved-fact", ["PUBLISH taken a J ttl=1h", "WITHDRAW taken a J"])

    runtime.simulate_memory_shortage(true)
    expect_refused("a", "no-match", ["TAKE K s x=c"])
    expect_refused("a", "too-many-facts", ["TAKE K s x=b"])
    expect receive("watcher") == "MATCH t j=J w=a"
  })
}

test "a desk hears of a hold on its job, and can find the job again after losing its connection" {
  with_server(() => {
    publish_yard()
    expect send("a", "SUBSCRIBE ready {free}") == "MATCH {load}\nOK"
    _ = write_bytes("a", "TAKE J1 ready {whole_load} ttl=10m\n", 0s)
    wait(1s)
    close("a")

    expect send("a", "SUBSCRIBE mine taken ?word J1").lines()
      == ["MATCH mine word=R2", "MATCH mine word=T7", "MATCH mine word=ana", "OK"]
    expect send("a", "SUBSCRIBE ready {free}") == "OK"
    expect_refused("a", "job-in-use", ["TAKE J1 ready {whole_load} ttl=10m"])
    expect send("a", "SUBSCRIBE held taken ?trailer ?job, hold ?trailer *") == "OK"
    publish("customs", ["hold R2 x-ray"])
    expect receive("a") == "MATCH held job=J1 trailer=R2"
  })
}

// ## Purges

test "a purged trailer isn't ready again on its last trip's papers" {
  with_server(() => {
    publish_yard()
    publish("gate", ["hitched T7 R9", "paperwork R9 cleared"])
    expect send("desk", ready) == "MATCH {load}\nMATCH ready driver=ana tractor=T7 trailer=R9\nOK"
    expect send("office", "PURGE R2") == "OK"
    expect receive("desk") == "UNMATCH {load} because withdrawn hitched T7 R2"
    expect_refused("office", "no-such-fact", ["PURGE R2"])

    publish("gate", ["hitched T7 R2"])
    expect receive("desk") == ""
    publish("gate", ["paperwork R2 cleared"])
    expect receive("desk") == "MATCH {load}"
  })
}

test "a purge goes in sorted order, and only by a whole word that isn't the first" {
  with_server(() => {
    publish("a", ["seal R2 b", "seal R2", "seal R2 B", "pair R2 R2"])
    publish("a", ["seal R20", "seal r2", "R2 parked"])
    expect send("a", "SUBSCRIBE two ?a ?b\nSUBSCRIBE three ?a ?b ?c").ends_with("\nOK")
    expect send("a", "PURGE R2").lines() == [
      "UNMATCH three a=pair b=R2 c=R2 because withdrawn pair R2 R2",
      "UNMATCH two a=seal b=R2 because withdrawn seal R2",
      "UNMATCH three a=seal b=R2 c=B because withdrawn seal R2 B",
      "UNMATCH three a=seal b=R2 c=b because withdrawn seal R2 b",
      "OK",
    ]

    expect_refused("a", "no-such-fact", ["PURGE seal", "PURGE R2"])
  })
}

test "facts are matched and purged in order when their first word fills a piece, or overflows it" {
  (x, y) = ("x".repeat(64), "x".repeat(63))
  with_server(() => {
    publish("a", ["{x} R2 b", "{x} R2 a", "{y} R2 c", "{x} R20 d"])
    expect send("a", "SUBSCRIBE s {x} R2 ?w") == "MATCH s w=a\nMATCH s w=b\nOK"
    expect send("a", "SUBSCRIBE t _ R2 ?w") == "MATCH t w=a\nMATCH t w=b\nMATCH t w=c\nOK"
    expect send("a", "PURGE R2").lines() == [
      "UNMATCH t w=c because withdrawn {y} R2 c",
      "UNMATCH s w=a because withdrawn {x} R2 a",
      "UNMATCH t w=a because withdrawn {x} R2 a",
      "UNMATCH s w=b because withdrawn {x} R2 b",
      "UNMATCH t w=b because withdrawn {x} R2 b",
      "OK",
    ]

    expect send("a", "WITHDRAW {x} R20 d") == "OK"
  })
}

test "holds are purged by their reason, and never by their first word" {
  with_server(() => {
    publish_yard()
    publish("customs", ["hold R2 x-ray", "hold R9 x-ray"])
    expect send("a", "{ready}\nSUBSCRIBE held hold ?r *")
      == "OK\nMATCH held r=R2\nMATCH held r=R9\nOK"
    expect_refused("a", "no-such-fact", ["PURGE hold"])
    expect send("a", "PURGE x-ray").lines() == [
      "MATCH {load}",
      "UNMATCH held r=R2 because withdrawn hold R2 x-ray",
      "UNMATCH held r=R9 because withdrawn hold R9 x-ray",
      "OK",
    ]
  })
}

test "a match can form and break within a purge, and can't be taken" {
  with_server(() => {
    publish("customs", ["paperwork R2 cleared", "hold R2 x-ray"])
    expect send("desk", "SUBSCRIBE s paperwork ?r cleared, not hold ?r *") == "OK"
    expect send("customs", "PURGE R2") == "OK"
    expect send("desk", "TAKE J1 s r=R2").lines().map(line => without_explanation(line))
      == ["MATCH s r=R2", "UNMATCH s r=R2 because withdrawn paperwork R2 cleared", "ERR no-match"]
  })
}

test "a purged fact's deadline no longer counts" {
  with_server(() => {
    fact = "paperwork R2 cleared"
    expect send("a", "SUBSCRIBE s paperwork ?r cleared") == "OK"
    expect send("a", "PUBLISH {fact} ttl=1h") == "MATCH s r=R2\nOK"
    expect send("a", "PURGE R2") == "UNMATCH s r=R2 because withdrawn {fact}\nOK"
    expect send("a", "PUBLISH {fact} ttl=1s") == "MATCH s r=R2\nOK"
    wait(1s)
    expect receive("a") == "UNMATCH s r=R2 because expired {fact}"
    expect_refused("a", "no-such-fact", ["PURGE R2"])
  })
}

test "a PURGE has just one word, which may be not" {
  with_server(() => {
    publish("a", ["note R2 not"])
    expect_refused("a", "bad-arguments", ["PURGE", "PURGE R2 R9", "PURGE R2 ttl=1s", "PURGE _ _"])
    expect_refused("a", "bad-word", ["PURGE _", "PURGE *", "PURGE ?r"])
    expect send("a", "PURGE not") == "OK"
    expect_refused("a", "no-such-fact", ["WITHDRAW note R2 not"])
  })
}

test "a purge leaves a job whole, whether it names one of its words or the job" {
  with_server(() => {
    publish_yard()
    publish("gate", ["photo J1 taken"])
    expect send("a", "{ready}\nTAKE J1 ready {whole_load}") == "MATCH {load}\nOK\nOK"
    expect send("watcher", "SUBSCRIBE t taken ?w J1").lines().size == 4
    expect send("a", "PURGE R2") == "UNMATCH {load} because withdrawn hitched T7 R2\nOK"
    expect send("a", "PURGE J1") == "OK"
    expect_refused("a", "no-such-fact", ["PURGE R2", "PURGE J1", "PURGE taken"])
    expect receive("watcher") == ""

    expect send("a", "TAKE J2 ready trailer=R2") == "ERR already-taken R2 J1"
    expect send("a", "RELEASE J1") == "OK"
    expect receive("watcher").lines().size == 3
  })
}

test "a purged trailer that comes back isn't ready until its old job is released" {
  with_server(() => {
    publish_yard()
    expect send("desk", "SUBSCRIBE ready {free}") == "MATCH {load}\nOK"
    expect send("desk", "TAKE J1 ready {whole_load}")
      == "UNMATCH {load} because published taken R2 J1\nOK"
    expect send("desk", "PURGE R2") == "OK"
    expect_refused("desk", "no-such-fact", ["PURGE R2", "PURGE J1"])
    publish("desk", ["hitched T7 R2", "paperwork R2 cleared"])
    expect send("desk", "RELEASE J1") == "MATCH {load}\nOK"
  })
}

test "a purge lifts another trailer's hold if that has its word, and not if it's part of a word" {
  with_server(() => {
    publish("customs", ["hold R1 same-seal-as R2", "hold R3 same-seal-as:R2"])
    expect send("desk", "SUBSCRIBE held hold ?r *") == "MATCH held r=R1\nMATCH held r=R3\nOK"
    expect send("desk", "PURGE R2")
      == "UNMATCH held r=R1 because withdrawn hold R1 same-seal-as R2\nOK"
  })
}

// ## Random sessions and races

// A tick is long beside the time that all of a test's requests take, and a ttl ends in the middle
// of one, so the model needn't know exactly when a request arrives.
const tick = 100s

fn ttl_of(ticks: Int?) -> Text {
  if ticks is some(count) { " ttl={tick * count - tick / 2}" } else { "" }
}

test "every announcement is the one that a plain model gives" {
  var rng = random.new(each(0..40)), expected = Model {}
  with_server(() => {
    expect send("gate", "PING") == "OK"
    for step in 0..60 {
      fact = model.random_fact(edit rng)
      var request = "PING", lines = List<Text>()
      match rng.below(10) {
        0..=4 => {
          ticks = if rng.below(2) == 0 { some(1 + rng.below(2)) } else { none }
          publish("gate", ["{fact}{ttl_of(ticks)}"])
          lines = expected.publish(fact, ticks)
        }
        5..=6 => {
          expect (send("gate", "WITHDRAW {fact}") == "OK") == expected.has(fact)
          lines = expected.remove(fact, "withdrawn")
        }
        7 => {
          expect send("gate", "PING") == "OK"
          wait(tick)
          lines = expected.tick()
        }
        else => {
          patterns = model.random_patterns(edit rng)
          request = "SUBSCRIBE s{step} {patterns.join(", ")}"
          lines = expected.subscribe("s{step}", patterns)
        }
      }

      expect send("dispatch", request) == (lines + ["OK"]).join("\n")
    }
  })
}

fn without_explanation(line: Str) -> Text {
  if not line.starts_with("ERR ") or line.starts_with("ERR already-taken ") { return line }
  line.words().list()[..2].join(" ")
}

test "with jobs and purges too, every announcement and reply is the one that a plain model gives" {
  var rng = random.new(each(0..30)), expected = Model {}
  has_purges = each(false, true)
  subscriptions: List<List<Text>> = [
    ["taken ?x ?y"],
    ["p ?x ?y", "not taken ?x _", "not taken ?y _"],
    ["q ?x *", "p ?y ?z", "not p ?x"],
    model.random_patterns(edit rng),
  ]
  with_server(() => {
    for n, patterns in subscriptions {
      lines = expected.subscribe("s{n}", patterns)
      expect lines.is_empty() and send("desk", "SUBSCRIBE s{n} {patterns.join(", ")}") == "OK"
    }

    for _ in 0..100 {
      (fact, job) = (model.random_fact(edit rng), model.random_job(edit rng))
      ticks = if rng.below(3) > 0 { some(1 + rng.below(2)) } else { none }
      (request, lines) = match rng.below(if has_purges { 13 } else { 12 }) {
        0..=3 if expected.has(fact) =>
          ("WITHDRAW {fact}", expected.remove(fact, "withdrawn") + ["OK"])
        0..=3 => ("PUBLISH {fact}", expected.publish(fact, none) + ["OK"])
        4..=8 => {
          n = rng.below(subscriptions.size)
          chosen = model.random_load(edit rng, subscriptions[n])
          pairs = chosen.map(((variable, word)) => " {variable}={word}").join("")
          (
            "TAKE {job} s{n}{pairs}{ttl_of(ticks)}",
            expected.take_load(job, subscriptions[n], chosen, ticks),
          )
        }
        9 => ("RELEASE {job}", expected.release(job))
        10 => ("RENEW {job}{ttl_of(ticks else 3)}", expected.renew(job, ticks else 3))
        12 => {
          word = fact.words().list()[rng.below(2)]
          ("PURGE {word}", expected.purge(word))
        }
        else => {
          wait(tick)
          ("PING", expected.tick() + ["OK"])
        }
      }

      expect send("desk", request).lines().map(line => without_explanation(line)) == lines
    }
  })
}

// Returns the matches that these lines leave standing. None may be announced or withdrawn twice.
fn standing_matches(transcript: Str) -> List<Text> {
  var standing = Set<Text>()
  for line in transcript.lines() {
    if line.strip_prefix("MATCH ") is some(found) {
      expect standing.add(found)
    } else if line.strip_prefix("UNMATCH ") is some(rest) {
      expect standing.swap_remove(rest.cut_text(" because ").0)
    } else {
      expect line == "OK"
    }
  }

  standing.keys().sorted()
}

// `simulate` runs this many times, with the server's tasks in a different order each time.
test "whatever order publishers and dispatchers act in, they end with the same matches" {
  requests: List<Text> = [
    "{ready}\nPING",
    "SUBSCRIBE held hold ?trailer _\n{ready}",
    "PUBLISH driver ana T7\nPUBLISH hitched T7 R2\nPUBLISH driver bo T8\nPUBLISH hitched T8 R3",
    "PUBLISH tractor T8 ok\nPUBLISH hold R2 lights\nPUBLISH tractor T7 ok\nWITHDRAW hold R2 lights",
    "PUBLISH paperwork R3 cleared\nPUBLISH paperwork R2 cleared\nPUBLISH hold R3 seal",
  ]
  with_server(() => {
    replies =
      simulate(only: [], () => tasks.map_index(requests.size, i => send("{i}", requests[i])))
    expect standing_matches("{replies[0]}\n{send("0", "PING")}") == [load]
    expect standing_matches("{replies[1]}\n{send("1", "PING")}") == ["held trailer=R3", load]
  })
}

test "when desks take loads that share a word at once, one of them gets all of its load" {
  with_server(() => {
    for n in 0..3 {
      publish("gate", ["hitched T7 R{n}"])
      _ = send("{n}", "SUBSCRIBE mine hitched ?t ?r")
    }

    replies =
      simulate(only: [], () => tasks.map_index(3, n => send("{n}", "TAKE J{n} mine t=T7 r=R{n}")))
    winner = replies.find_where(reply => reply.ends_with("OK")) else panic("nobody got it")
    expect replies.count(reply => reply.ends_with("ERR already-taken T7 J{winner}")) == 2
    expect standing_matches(send("watcher", "SUBSCRIBE t taken ?w ?j"))
      == ["t j=J{winner} w=R{winner}", "t j=J{winner} w=T7"]
  })
}

test "a dispatcher that stops reading delays nobody, and misses nothing" {
  with_server(() => {
    padding = "x".repeat(50)
    expect send("slow", "SUBSCRIBE pairs driver ?a, driver ?b") == "OK"
    for n in 0..40 { publish("gate", ["driver {padding}{n}"]) }
    expect send("gate", "WITHDRAW driver {padding}0") == "OK"

    expected = standing_matches(send("late", "SUBSCRIBE pairs driver ?a, driver ?b"))
    expect expected.size == 39 * 39
    expect standing_matches(send("slow", "PING")) == expected
  })
}

test "a dispatcher that reads nothing during 10,000 changes then hears them all" {
  with_server(() => {
    expect send("slow", "SUBSCRIBE seen blink ?n") == "OK"
    var expected = List<Text>()
    for start in 0..5_000 by 500 {
      var burst = ""
      for n in start..start + 500 {
        burst.add("PUBLISH blink {n}\nWITHDRAW blink {n}\n")
        expected.append(["MATCH seen n={n}", "UNMATCH seen n={n} because withdrawn blink {n}"])
      }

      expect exchange("gate", burst).lines() == List.filled(1_000, "OK")
    }

    expect send("slow", "PING") == (expected + ["OK"]).join("\n")
  })
}

test "a dispatcher that's stuck in its first matches during 4,000 changes then hears them all" {
  with_server(() => {
    _ = send("gate", List.filled_by(1_300, n => "PUBLISH load {n.zero_pad(64)}").join("\n"))
    _ = write_bytes("slow", "SUBSCRIBE all load ?n\n", 0s)
    wait(1s)
    for _ in 0..4 {
      _ = exchange("gate", "PUBLISH load x\nWITHDRAW load x\n".repeat(500))
    }

    lines = receive("slow").lines()
    expect lines.size == 5_301 and lines.last() == "OK"
  })
}

// What a dispatcher is being sent when it stops reading.
type Stall = first_matches | announcements | announcements_during_a_request | replies

test "a dispatcher that's stuck is only cut off when its facts are forgotten and memory is short" {
  (stall, withdrawals, is_short) = (each(Stall.all), each(900, 1_300), each(false, true))
  with_server(() => {
    loads = List.filled_by(1_300, n => "load {n.zero_pad(64)}")
    _ = send("gate", loads.map(fact => "PUBLISH {fact}").join("\n"))
    subscribe = "SUBSCRIBE all go, load ?n\n"
    match stall {
      :first_matches => {
        publish("gate", ["go"])
        _ = write_bytes("stuck", subscribe, 0s)
      }
      :announcements | :announcements_during_a_request => {
        expect exchange("stuck", if stall is :announcements { subscribe } else { "{subscribe}PI" })
          == "OK"
        publish("gate", ["go"])
      }
      :replies => {
        expect exchange("stuck", subscribe) == "OK"
        _ = write_bytes("stuck", "WITHDRAW nothing\n".repeat(1_300), 0s)
      }
    }

    wait(1s)
    runtime.simulate_memory_shortage(is_short)
    _ = send("gate", loads[..withdrawals].map(fact => "WITHDRAW {fact}").join("\n"))

    // Had its connection waited for it to read, it would have been told that it's behind.
    reply = write_bytes("stuck", "", 1s)
    if is_short and withdrawals > 1_000 {
      expect reply.end is :truncated
    } else {
      expect not reply.is_closed()
    }
  })
}

test "a dispatcher hears news partway through a request, and hears of a shutdown" {
  with_server(() => {
    expect exchange("dispatch", "SUBSCRIBE all driver ?d\nPI") == "OK"
    publish("gate", ["driver ana"])
    expect receive("dispatch") == "MATCH all d=ana"
    expect send("dispatch", "NG") == "OK"

    send_sigterm()
    expect receive("dispatch") == "BYE shutdown"
  })
}

// ## Requests that meet a change

// The broker with a timer that's as late as it can be: only a request can expire a fact.
fn main_without_timer() -> u8 {
  with Shared = broker.new() {
    serve_beside(() => {})
  }
}

// The broker with its real timer, which fails at every attempt to expire `slot A ttl=10s`. So that
// only the timer fails, it has that fact on a board of its own.
fn main_with_failing_timer() -> u8 {
  var own = JobBoard()
  deadline = Clock.monotonic() + 10s
  own.publish(helpers.fact("slot A"), deadline) catch _ { panic("it has room") }
  with Shared = broker.new() {
    serve_beside(() => {
      with Shared = shared_state.new(own, stop_any_expiry) { broker.keep_expiring_facts() }
    })
  }
}

fn stop_any_expiry(edit state: JobBoard, edit visitor: Visitor) {
  if state.board.history.end > 1 { panic("there's no memory for this change") }
  state.visit_tables(edit visitor)
}

fn serve_beside(background: concurrent fn()) -> u8 {
  _ = listener.serve(
    "127.0.0.1",
    scenarios.port,
    talk.options,
    _ => {},
    connection => talk.handle_connection(edit connection),
    talk.send_goodbye,
    background: background,
  )

  0
}

// Starts where `slot A` is overdue, and "dispatch" hasn't been told yet.
fn with_overdue_slot(scenario: fn()) {
  scenarios.run(main_without_timer, () => {
    publish("gate", ["slot A ttl=10s", "slot B ttl=1h"])
    expect send("dispatch", "SUBSCRIBE free slot ?s") == "MATCH free s=A\nMATCH free s=B\nOK"
    wait(20s)
    expect receive("dispatch") == ""
    scenario()
  })
}

const slot_expired = "UNMATCH free s=A because expired slot A"

test "while the timer is late, a reply still comes after the expiry" {
  with_overdue_slot(() => { expect send("dispatch", "PING") == "{slot_expired}\nOK" })
}

test "when the timer gives up and wakes a dispatcher, its own connection expires the fact" {
  with_overdue_slot(() => {
    broker.news_arrived.wake_all()
    expect receive("dispatch") == slot_expired
  })
}

test "when every attempt of the timer fails, a silent dispatcher still hears of the expiry" {
  sim.allow_panics(10)
  scenarios.run(main_with_failing_timer, () => {
    since = checkpoint()
    publish("gate", ["slot A ttl=10s"])
    expect send("dispatch", "SUBSCRIBE free slot ?s") == "MATCH free s=A\nOK"
    wait(8s)
    expect receive("dispatch") == ""
    wait(3s)
    expect receive("dispatch") == slot_expired
    expect since.log_lines().count(line => line.contains("couldn't expire facts")) > 1
  })
}

test "while the timer is late, an overdue fact can't be withdrawn" {
  with_overdue_slot(() => {
    expect send("gate", "WITHDRAW slot A").starts_with("ERR no-such-fact ")
    expect receive("dispatch") == slot_expired
  })
}

test "while the timer is late, an overdue fact can't be purged" {
  with_overdue_slot(() => {
    expect_refused("gate", "no-such-fact", ["PURGE A"])
    expect receive("dispatch") == slot_expired
  })
}

test "while the timer is late, publishing an overdue fact is a new arrival and not a renewal" {
  with_overdue_slot(() => {
    publish("gate", [each("slot A", "slot A ttl=10s")])
    expect receive("dispatch") == "{slot_expired}\nMATCH free s=A"
  })
}

test "while the timer is late, a new dispatcher isn't told of an overdue fact" {
  with_overdue_slot(() => {
    expect send("other", "SUBSCRIBE free slot ?s") == "MATCH free s=B\nOK"
    expect receive("dispatch") == slot_expired
  })
}

test "while the timer is late, a new dispatcher isn't told of any of 600 overdue facts" {
  scenarios.run(main_without_timer, () => {
    publishing = List.filled_by(600, n => "PUBLISH slot {n} ttl=10s").join("\n")
    expect send("gate", publishing).lines() == List.filled(600, "OK")
    wait(20s)
    expect send("dispatch", "SUBSCRIBE free slot ?s") == "OK"
  })
}

test "while the timer is late, a load with an overdue fact can't be taken" {
  with_overdue_slot(() => {
    expect send("dispatch", "TAKE J1 free s=A").starts_with("{slot_expired}\nERR no-match ")
  })
}

test "while the timer is late, an overdue job is gone" {
  scenarios.run(main_without_timer, () => {
    publish_yard()
    expect send("a", "{ready}\nTAKE J1 ready {whole_load} ttl=10s") == "MATCH {load}\nOK\nOK"
    wait(20s)
    if each(false, true) {
      expect_refused("a", "no-such-job", [each("RENEW J1 ttl=1h", "RELEASE J1")])
    }

    expect send("a", "TAKE J1 ready {whole_load}") == "OK"
  })
}

// Starts where "desk" has sent a TAKE, which is stuck behind more expiries than its socket holds.
// `meanwhile` runs, and the desk then reads on. Returns its reply and the lines about its load.
fn take_while_stuck(meanwhile: fn()) -> List<Text> {
  var heard = List<Text>()
  scenarios.run(main_without_timer, () => {
    publish("gate", ["paperwork R2 ttl=1m", "at R2 north"])
    _ = send("gate", List.filled_by(1_000, n => "PUBLISH slot {n.zero_pad(64)} ttl=10s").join("\n"))
    _ = send(
      "desk",
      "SUBSCRIBE slots slot ?n\nSUBSCRIBE ready paperwork ?r, at ?r ?yard, not hold ?r",
    )
    wait(20s)
    _ = write_bytes("desk", "TAKE J1 ready r=R2\n", 0s)
    wait(1s)
    meanwhile()
    lines = receive("desk").lines().filter(line => not line.starts_with("UNMATCH slots "))
    heard = lines.map(line => without_explanation(line))
  })

  heard
}

const left_north = "UNMATCH ready r=R2 yard=north because"

test "a hold that the desk's subscription hasn't seen yet stops a TAKE" {
  expect take_while_stuck(() => publish("customs", ["hold R2"]))
    == ["{left_north} published hold R2", "ERR no-match"]
}

test "paperwork that runs out while a TAKE waits for its turn stops it" {
  expect take_while_stuck(() => wait(45s)) == ["{left_north} expired paperwork R2", "ERR no-match"]
}

test "a TAKE succeeds by a match that the desk's subscription hasn't seen yet" {
  expect take_while_stuck(() => {
    _ = send("gate", "WITHDRAW at R2 north\nPUBLISH at R2 south")
  }) == ["{left_north} withdrawn at R2 north", "MATCH ready r=R2 yard=south", "OK"]
}

// The expiry lands after the connection's last catch-up, and before its SUBSCRIBE's snapshot.
test "older subscriptions hear a change that's just before a SUBSCRIBE, and the new one doesn't" {
  scenarios.run(main_without_timer, () => {
    publish("gate", ["slot A", "hold A ttl=10s"])
    expect send("dispatch", "SUBSCRIBE held hold ?s") == "MATCH held s=A\nOK"
    wait(20s)
    expect send("dispatch", "SUBSCRIBE free slot ?s, not hold ?s").lines()
      == ["UNMATCH held s=A because expired hold A", "MATCH free s=A", "OK"]
  })
}

test "a dispatcher that subscribes again while facts change misses none, and hears none twice" {
  with_server(() => {
    expect send("gate", "PING") == "OK"
    expect send("dispatch", "SUBSCRIBE first driver ?d") == "OK"
    replies = simulate(
      only: [],
      () => tasks.all(
        () => send("gate", "PUBLISH driver blink\nWITHDRAW driver blink\nPUBLISH driver ana"),
        () => send("dispatch", "SUBSCRIBE second driver ?d"),
      ),
    )

    transcript = "{replies.1}\n{send("dispatch", "PING")}"
    expect standing_matches(transcript) == ["first d=ana", "second d=ana"]
    expect transcript.lines().filter(line => line.contains(" first ")) == [
      "MATCH first d=blink",
      "UNMATCH first d=blink because withdrawn driver blink",
      "MATCH first d=ana",
    ]

    // The older subscription hears each change first.
    expect transcript.cut_text("MATCH second d=ana").0.contains("MATCH first d=ana")
  })
}

test "UNSUBSCRIBE is answered after the announcements for earlier changes" {
  with_overdue_slot(() => {
    expect send("dispatch", "UNSUBSCRIBE free") == "{slot_expired}\nOK"
  })
}

// ## A purge whose connection is stopped

// After a minute, a purge of R2 gets no further than its first fact. There's no timer to finish it.
fn main_with_stopped_purge() -> u8 {
  with Shared = broker.new() {
    serve_beside(() => {
      _ = tasks.sleep(1m)
      shared_state.change(Shared, (state, _) => state.start_purge("R2", 1)) catch _ {
        panic("R2 has facts")
      }
    })
  }
}

// "desk" hasn't been woken yet, and `at R1 gate` is overdue.
fn with_stopped_purge(scenario: fn()) {
  scenarios.run(main_with_stopped_purge, () => {
    publish("gate", ["at R1 gate ttl=70s", "at R2 a", "at R2 b", "at R2 c"])
    expect send("desk", "SUBSCRIBE s at ?r ?place").lines().size == 5
    wait(80s)
    expect receive("desk") == ""
    scenario()
  })
}

const purged_and_expired = """
  UNMATCH s place=a r=R2 because withdrawn at R2 a
  UNMATCH s place=b r=R2 because withdrawn at R2 b
  UNMATCH s place=c r=R2 because withdrawn at R2 c
  UNMATCH s place=gate r=R1 because expired at R1 gate
  """

test "the next request finishes a stopped purge, before any other change" {
  with_stopped_purge(() => {
    match each(0..4) {
      0 => expect send("other", "SUBSCRIBE left at ?r *") == "OK"
      1 => expect_refused("other", "no-such-fact", [each("WITHDRAW at R2 c", "PURGE R2")])
      2 => return expect_heard("PUBLISH at R2 c", "MATCH s place=c r=R2\nOK")
      else => return expect_heard("TAKE J1 s r=R2", "ERR no-match no current match has those words")
    }

    expect receive("desk") == purged_and_expired
  })
}

fn expect_heard(request: Str, lines: Str) {
  expect send("desk", request) == "{purged_and_expired}\n{lines}"
}

test "a dispatcher that hears the start of a stopped purge hears the rest, with nobody sending" {
  scenarios.run(main_with_stopped_purge, () => {
    publish("gate", ["at R2 a", "at R2 b"])
    expect send("desk", "SUBSCRIBE s at ?r ?place").lines().size == 3
    wait(1m)
    broker.news_arrived.wake_all()  // As the purge's own first change does.
    expect receive("desk").lines() == purged_and_expired.lines()[..2]
  })
}

test "a request that's waiting when a purge is stopped is answered after all of it" {
  scenarios.run(main_with_stopped_purge, () => {
    _ = send("gate", List.filled_by(1_300, n => "PUBLISH at R2 {n.zero_pad(64)}").join("\n"))
    wait(30s)
    _ = write_bytes("desk", "SUBSCRIBE s at R2 ?place\n", 0s)
    wait(35s)
    lines = receive("desk").lines()
    expect lines.size == 2_601 and lines.last() == "OK"
  })
}
