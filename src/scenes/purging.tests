// Purging the facts that have a word.
import server/scenarios { wait }
import ../main { with_server }
import ./clients {
  expect_refused, free_load_patterns, load_words, publish, publish_yard, ready_match, receive, send,
  subscribe_ready, without_explanation,
}

with scenarios

test "a purged trailer isn't ready again on its last trip's papers" {
  with_server(() => {
    publish_yard()
    publish("gate", ["hitched T7 R9", "paperwork R9 cleared"])
    expect send("desk", subscribe_ready)
      == "MATCH {ready_match}\nMATCH ready driver=ana tractor=T7 trailer=R9\nOK"
    expect send("office", "PURGE R2") == "OK"
    expect receive("desk") == "UNMATCH {ready_match} because withdrawn hitched T7 R2"
    expect_refused("office", "no-such-fact", ["PURGE R2"])

    publish("gate", ["hitched T7 R2"])
    expect receive("desk") == ""
    publish("gate", ["paperwork R2 cleared"])
    expect receive("desk") == "MATCH {ready_match}"
  })
}

test "a purge goes in sorted order, and only by a whole word that isn't the first" {
  with_server(() => {
    publish("a", ["seal R2 b", "seal R2", "seal R2 B", "pair R2 R2"])
    publish("a", ["seal R20", "seal r2", "R2 parked"])
    expect send("a", "SUBSCRIBE two ?a ?b\nSUBSCRIBE three ?a ?b ?c").ends_with("\nOK")
    expect send("a", "PURGE R2").lines() == [
      "UNMATCH three a=pair b=R2 c=R2 because withdrawn pair R2 R2",
      "UNMATCH two a=seal b=R2 because withdrawn seal R2",
      "UNMATCH three a=seal b=R2 c=B because withdrawn seal R2 B",
      "UNMATCH three a=seal b=R2 c=b because withdrawn seal R2 b",
      "OK",
    ]

    expect_refused("a", "no-such-fact", ["PURGE seal", "PURGE R2"])
  })
}

test "facts are matched and purged in order when their first word fills a piece, or overflows it" {
  (x, y) = ("x".repeat(64), "x".repeat(63))
  with_server(() => {
    publish("a", ["{x} R2 b", "{x} R2 a", "{y} R2 c", "{x} R20 d"])
    expect send("a", "SUBSCRIBE s {x} R2 ?w") == "MATCH s w=a\nMATCH s w=b\nOK"
    expect send("a", "SUBSCRIBE t _ R2 ?w") == "MATCH t w=a\nMATCH t w=b\nMATCH t w=c\nOK"
    expect send("a", "PURGE R2").lines() == [
      "UNMATCH t w=c because withdrawn {y} R2 c",
      "UNMATCH s w=a because withdrawn {x} R2 a",
      "UNMATCH t w=a because withdrawn {x} R2 a",
      "UNMATCH s w=b because withdrawn {x} R2 b",
      "UNMATCH t w=b because withdrawn {x} R2 b",
      "OK",
    ]

    expect send("a", "WITHDRAW {x} R20 d") == "OK"
  })
}

test "holds are purged by their reason, and never by their first word" {
  with_server(() => {
    publish_yard()
    publish("customs", ["hold R2 x-ray", "hold R9 x-ray"])
    expect send("a", "{subscribe_ready}\nSUBSCRIBE held hold ?r *")
      == "OK\nMATCH held r=R2\nMATCH held r=R9\nOK"
    expect_refused("a", "no-such-fact", ["PURGE hold"])
    expect send("a", "PURGE x-ray").lines() == [
      "MATCH {ready_match}",
      "UNMATCH held r=R2 because withdrawn hold R2 x-ray",
      "UNMATCH held r=R9 because withdrawn hold R9 x-ray",
      "OK",
    ]
  })
}

test "a match can form and break within a purge, and can't be taken" {
  with_server(() => {
    publish("customs", ["paperwork R2 cleared", "hold R2 x-ray"])
    expect send("desk", "SUBSCRIBE s paperwork ?r cleared, not hold ?r *") == "OK"
    expect send("customs", "PURGE R2") == "OK"
    expect send("desk", "TAKE J1 s r=R2").lines().map(line => without_explanation(line))
      == ["MATCH s r=R2", "UNMATCH s r=R2 because withdrawn paperwork R2 cleared", "ERR no-match"]
  })
}

test "a purged fact's deadline no longer counts" {
  with_server(() => {
    fact = "paperwork R2 cleared"
    expect send("a", "SUBSCRIBE s paperwork ?r cleared") == "OK"
    expect send("a", "PUBLISH {fact} ttl=1h") == "MATCH s r=R2\nOK"
    expect send("a", "PURGE R2") == "UNMATCH s r=R2 because withdrawn {fact}\nOK"
    expect send("a", "PUBLISH {fact} ttl=1s") == "MATCH s r=R2\nOK"
    wait(1s)
    expect receive("a") == "UNMATCH s r=R2 because expired {fact}"
    expect_refused("a", "no-such-fact", ["PURGE R2"])
  })
}

test "a PURGE has just one word, which may be not" {
  with_server(() => {
    publish("a", ["note R2 not"])
    expect_refused("a", "bad-arguments", ["PURGE", "PURGE R2 R9", "PURGE R2 ttl=1s", "PURGE _ _"])
    expect_refused("a", "bad-word", ["PURGE _", "PURGE *", "PURGE ?r"])
    expect send("a", "PURGE not") == "OK"
    expect_refused("a", "no-such-fact", ["WITHDRAW note R2 not"])
  })
}

test "a purge leaves a job whole, whether it names one of its words or the job" {
  with_server(() => {
    publish_yard()
    publish("gate", ["photo J1 taken"])
    expect send("a", "{subscribe_ready}\nTAKE J1 ready {load_words}")
      == "MATCH {ready_match}\nOK\nOK"
    expect send("watcher", "SUBSCRIBE t taken ?w J1").lines().size == 4
    expect send("a", "PURGE R2") == "UNMATCH {ready_match} because withdrawn hitched T7 R2\nOK"
    expect send("a", "PURGE J1") == "OK"
    expect_refused("a", "no-such-fact", ["PURGE R2", "PURGE J1", "PURGE taken"])
    expect receive("watcher") == ""

    expect send("a", "TAKE J2 ready trailer=R2") == "ERR already-taken R2 J1"
    expect send("a", "RELEASE J1") == "OK"
    expect receive("watcher").lines().size == 3
  })
}

test "a purged trailer that comes back isn't ready until its old job is released" {
  with_server(() => {
    publish_yard()
    expect send("desk", "SUBSCRIBE ready {free_load_patterns}") == "MATCH {ready_match}\nOK"
    expect send("desk", "TAKE J1 ready {load_words}")
      == "UNMATCH {ready_match} because published taken R2 J1\nOK"
    expect send("desk", "PURGE R2") == "OK"
    expect_refused("desk", "no-such-fact", ["PURGE R2", "PURGE J1"])
    publish("desk", ["hitched T7 R2", "paperwork R2 cleared"])
    expect send("desk", "RELEASE J1") == "MATCH {ready_match}\nOK"
  })
}

test "a purge lifts another trailer's hold if that has its word, and not if it's part of a word" {
  with_server(() => {
    publish("customs", ["hold R1 same-seal-as R2", "hold R3 same-seal-as:R2"])
    expect send("desk", "SUBSCRIBE held hold ?r *") == "MATCH held r=R1\nMATCH held r=R3\nOK"
    expect send("desk", "PURGE R2")
      == "UNMATCH held r=R1 because withdrawn hold R1 same-seal-as R2\nOK"
  })
}
