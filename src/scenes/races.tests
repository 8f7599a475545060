// Clients that act at the same time.
import tasks
import server/scenarios
import ../main { with_server }
import ./clients { publish, ready_match, send, standing_matches, subscribe_ready }

with scenarios

test "when clients withdraw a fact at once, one of them succeeds" {
  with_server(() => {
    expect send("gate", "PUBLISH driver ana") == "OK"
    replies = simulate(only: [], () => tasks.map_index(3, i => send("{i}", "WITHDRAW driver ana")))
    expect replies.count(reply => reply == "OK") == 1
    expect replies.count(reply => reply.starts_with("ERR no-such-fact ")) == 2
  })
}

// `simulate` runs this many times, with the server's tasks in a different order each time.
test "whatever order publishers and dispatchers act in, they end with the same matches" {
  requests: List<Text> = [
    "{subscribe_ready}\nPING",
    "SUBSCRIBE held hold ?trailer _\n{subscribe_ready}",
    "PUBLISH driver ana T7\nPUBLISH hitched T7 R2\nPUBLISH driver bo T8\nPUBLISH hitched T8 R3",
    "PUBLISH tractor T8 ok\nPUBLISH hold R2 lights\nPUBLISH tractor T7 ok\nWITHDRAW hold R2 lights",
    "PUBLISH paperwork R3 cleared\nPUBLISH paperwork R2 cleared\nPUBLISH hold R3 seal",
  ]
  with_server(() => {
    replies =
      simulate(only: [], () => tasks.map_index(requests.size, i => send("{i}", requests[i])))
    expect standing_matches("{replies[0]}\n{send("0", "PING")}") == [ready_match]
    expect standing_matches("{replies[1]}\n{send("1", "PING")}") == ["held trailer=R3", ready_match]
  })
}

test "when desks take loads that share a word at once, one of them gets all of its load" {
  with_server(() => {
    for n in 0..3 {
      publish("gate", ["hitched T7 R{n}"])
      _ = send("{n}", "SUBSCRIBE mine hitched ?t ?r")
    }

    replies =
      simulate(only: [], () => tasks.map_index(3, n => send("{n}", "TAKE J{n} mine t=T7 r=R{n}")))
    winner = replies.find_where(reply => reply.ends_with("OK")) else panic("nobody got it")
    expect replies.count(reply => reply.ends_with("ERR already-taken T7 J{winner}")) == 2
    expect standing_matches(send("watcher", "SUBSCRIBE t taken ?w ?j"))
      == ["t j=J{winner} w=R{winner}", "t j=J{winner} w=T7"]
  })
}

test "a dispatcher that subscribes again while facts change misses none, and hears none twice" {
  with_server(() => {
    expect send("gate", "PING") == "OK"
    expect send("dispatch", "SUBSCRIBE first driver ?d") == "OK"
    replies = simulate(
      only: [],
      () => tasks.all(
        () => send("gate", "PUBLISH driver blink\nWITHDRAW driver blink\nPUBLISH driver ana"),
        () => send("dispatch", "SUBSCRIBE second driver ?d"),
      ),
    )

    transcript = "{replies.1}\n{send("dispatch", "PING")}"
    expect standing_matches(transcript) == ["first d=ana", "second d=ana"]
    expect transcript.lines().filter(line => line.contains(" first ")) == [
      "MATCH first d=blink",
      "UNMATCH first d=blink because withdrawn driver blink",
      "MATCH first d=ana",
    ]

    // The older subscription hears each change first.
    expect transcript.cut_text("MATCH second d=ana").0.contains("MATCH first d=ana")
  })
}
