// Taking loads as jobs, and renewing and releasing them.
import runtime
import server/scenarios { close, wait, write_bytes }
import ../main { with_server }
import ./clients {
  expect_refused, free_load_patterns, load_patterns, load_words, publish, publish_yard, ready_match,
  receive, send, subscribe_ready,
}

with scenarios

test "a fact that begins with taken can't be published or withdrawn, room or no room" {
  with_server(() => {
    publish("gate", ["Taken b K", "photo taken", "taken2 b K"])
    runtime.simulate_memory_shortage(each(false, true))
    expect_refused("gate", "reserved-fact", [
      "PUBLISH taken b K",
      "PUBLISH taken b K ttl=1h",
      "PUBLISH taken",
      "WITHDRAW taken b K",
    ])

    expect_refused("gate", "bad-word", ["PUBLISH taken ?b", "WITHDRAW taken _"])
    expect_refused("gate", "bad-ttl", ["PUBLISH taken b K ttl=0s"])
  })
}

test "one desk gets a load, which stays taken until any desk releases it" {
  with_server(() => {
    publish_yard()
    for desk in ["a", "b"] {
      expect send(desk, "SUBSCRIBE ready {free_load_patterns}") == "MATCH {ready_match}\nOK"
    }

    gone = "UNMATCH {ready_match} because published taken R2 J1"
    expect send("a", "TAKE J1 ready {load_words}") == "{gone}\nOK"
    expect receive("b") == gone
    expect send("b", "TAKE J2 ready {load_words}") == "ERR already-taken R2 J1"
    expect_refused("b", "job-in-use", ["TAKE J1 ready {load_words}"])

    close("a")
    expect receive("b") == ""
    expect send("b", "RELEASE J1") == "MATCH {ready_match}\nOK"
    expect_refused("b", "no-such-job", ["RELEASE J1"])
    expect send("b", "TAKE J1 ready {load_words}") == "{gone}\nOK"
  })
}

test "a word is taken under any variable, subscription or connection" {
  with_server(() => {
    publish_yard()
    publish("gate", ["hitched T7 R9", "paperwork R9 cleared"])
    expect send("a", subscribe_ready).ends_with("\nOK")
    expect send("a", "TAKE J1 ready {load_words}") == "OK"
    expect send("b", "SUBSCRIBE mine hitched ?t ?r").ends_with("\nOK")
    expect send("b", "TAKE J2 mine r=R9 t=T7") == "ERR already-taken T7 J1"
    expect send("b", "TAKE J2 mine r=R9") == "OK"

    words = ["R2", "T7", "ana"]
    found = words.map(word => "MATCH jobs job=J1 word={word}") + ["MATCH jobs job=J2 word=R9"]
    expect send("b", "SUBSCRIBE jobs taken ?word ?job") == (found + ["OK"]).join("\n")
    gone = words.map(word => "UNMATCH jobs job=J1 word={word} because withdrawn taken {word} J1")
    expect send("b", "RELEASE J1") == (gone + ["OK"]).join("\n")
  })
}

test "taking tractor 7 takes trailer 7 too, but a word that a TAKE leaves out needn't be free" {
  with_server(() => {
    publish("a", ["hitched 7 R2", "hitched T8 7"])
    expect send("a", "SUBSCRIBE s hitched ?t ?r") == "MATCH s r=7 t=T8\nMATCH s r=R2 t=7\nOK"
    expect send("a", "TAKE J1 s t=7 r=R2") == "OK"
    expect send("a", "TAKE J2 s t=T8 r=7") == "ERR already-taken 7 J1"
    expect send("a", "TAKE J2 s t=T8") == "OK"
  })
}

test "a job expires at its latest deadline, and one without a ttl never does" {
  with_server(() => {
    publish_yard()
    expect send("watcher", "SUBSCRIBE t taken ?w J1") == "OK"
    expect send("a", "SUBSCRIBE ready {free_load_patterns}") == "MATCH {ready_match}\nOK"

    // Each request takes 100 ms here, so the PINGs are 3.85 and 4.05 seconds after the take.
    expect send("a", "TAKE J1 ready {load_words} ttl=2s").ends_with("\nOK")
    wait(900ms)
    expect send("b", "RENEW J1 ttl=3s\nRENEW J1 ttl=1s") == "OK\nOK"
    wait(2750ms)
    expect send("a", "PING") == "OK"
    wait(100ms)
    expect send("a", "PING") == "MATCH {ready_match}\nOK"

    words = ["R2", "T7", "ana"]
    gone = words.map(word => "UNMATCH t w={word} because expired taken {word} J1")
    expect receive("watcher") == (words.map(word => "MATCH t w={word}") + gone).join("\n")
    expect_refused("a", "no-such-job", ["RENEW J1 ttl=1h"])

    expect send("a", "TAKE J1 ready {load_words}\nRENEW J1 ttl=1s").ends_with("\nOK\nOK")
    wait(2s)
    expect send("a", "TAKE J2 ready {load_words}") == "ERR already-taken R2 J1"
  })
}

test "a job outlives its subscription, and is renewed and released while memory is short" {
  with_server(() => {
    publish_yard()
    expect send("a", "{subscribe_ready}\nTAKE J1 ready {load_words} ttl=5s\nUNSUBSCRIBE ready")
      == "MATCH {ready_match}\nOK\nOK\nOK"
    runtime.simulate_memory_shortage(true)
    expect send("b", "RENEW J1 ttl=1h") == "OK"
    wait(10s)
    expect send("b", "RELEASE J1") == "OK"
  })
}

test "a hold before a take stops it, and one after it is announced and leaves the job alone" {
  with_server(() => {
    publish_yard()
    expect send("a", "SUBSCRIBE ready {free_load_patterns}") == "MATCH {ready_match}\nOK"
    expect send("a", "SUBSCRIBE going {load_patterns}, taken ?trailer ?job") == "OK"
    publish("customs", ["hold R2"])
    expect send("a", "TAKE J1 ready {load_words}").lines() == [
      "UNMATCH {ready_match} because published hold R2",
      "ERR no-match no current match has those words",
    ]

    going = "going driver=ana job=J1 tractor=T7 trailer=R2"
    expect send("customs", "WITHDRAW hold R2") == "OK"
    expect send("a", "TAKE J1 ready {load_words}").lines() == [
      "MATCH {ready_match}",
      "UNMATCH {ready_match} because published taken R2 J1",
      "MATCH {going}",
      "OK",
    ]
    publish("customs", ["hold R2 x-ray"])
    expect receive("a") == "UNMATCH {going} because published hold R2 x-ray"
    expect send("a", "TAKE J2 ready trailer=R2") == "ERR already-taken R2 J1"
  })
}

test "a TAKE is refused for the first reason that applies, and takes a repeated word once" {
  with_server(() => {
    publish("gate", ["pair a a", "pair b c"])
    expect send("a", "SUBSCRIBE s pair ?x ?y") == "MATCH s x=a y=a\nMATCH s x=b y=c\nOK"
    expect send("watcher", "SUBSCRIBE t taken ?w ?j *") == "OK"
    expect_refused("a", "bad-arguments", [
      "TAKE J s",
      "TAKE J s ttl=1s",
      "TAKE J s x",
      "TAKE J s x=a x=a",
      "TAKE J s ttl=1s x=a",
    ])

    expect_refused("a", "bad-arguments", ["RELEASE", "RELEASE J K", "RENEW J"])
    expect_refused("a", "bad-word", ["TAKE J s x=_", "TAKE J s ?x=a", "TAKE J* s x=a"])
    expect_refused("a", "bad-ttl", [
      "TAKE J s x=a ttl=0s",
      "TAKE J t x=a ttl=0s",
      "RENEW J ttl=soon",
    ])
    expect_refused("a", "no-match", ["TAKE J s x=a y=c"])
    expect send("a", "TAKE J s y=a x=a") == "OK"
    expect_refused("a", "no-such-subscription", ["TAKE J t x=a", "TAKE J t z=a"])
    expect_refused("a", "no-such-variable", ["TAKE J s z=a"])
    expect_refused("a", "job-in-use", ["TAKE J s x=a y=c", "TAKE J s x=b"])
    expect_refused("a", "already-taken", ["TAKE K s x=a y=c"])
    expect_refused("a", "reserved-fact", ["PUBLISH taken a J ttl=1h", "WITHDRAW taken a J"])

    runtime.simulate_memory_shortage(true)
    expect_refused("a", "no-match", ["TAKE K s x=c"])
    expect_refused("a", "too-many-facts", ["TAKE K s x=b"])
    expect receive("watcher") == "MATCH t j=J w=a"
  })
}

test "a desk hears of a hold on its job, and can find the job again after losing its connection" {
  with_server(() => {
    publish_yard()
    expect send("a", "SUBSCRIBE ready {free_load_patterns}") == "MATCH {ready_match}\nOK"
    _ = write_bytes("a", "TAKE J1 ready {load_words} ttl=10m\n", 0s)
    wait(1s)
    close("a")

    expect send("a", "SUBSCRIBE mine taken ?word J1").lines()
      == ["MATCH mine word=R2", "MATCH mine word=T7", "MATCH mine word=ana", "OK"]
    expect send("a", "SUBSCRIBE ready {free_load_patterns}") == "OK"
    expect_refused("a", "job-in-use", ["TAKE J1 ready {load_words} ttl=10m"])
    expect send("a", "SUBSCRIBE held taken ?trailer ?job, hold ?trailer *") == "OK"
    publish("customs", ["hold R2 x-ray"])
    expect receive("a") == "MATCH held job=J1 trailer=R2"
  })
}
