// What dispatchers are told as facts come and go, and what their patterns mean.
import server/scenarios { close, move_clock, wait }
import ../main { with_server }
import ./clients { exchange, expect_refused, publish, ready_match, receive, send, subscribe_ready }

with scenarios

test "a load is announced when it's ready, and withdrawn with the cause when it isn't" {
  with_server(() => {
    expect send("dispatch", subscribe_ready) == "OK"
    publish("gate", ["driver ana T7", "hitched T7 R2"])
    publish("workshop", ["tractor T7 ok"])
    expect receive("dispatch") == ""

    publish("customs", ["paperwork R2 cleared"])
    expect receive("dispatch") == "MATCH {ready_match}"
    publish("customs", ["hold R2 x-ray", "hold R2 seal"])
    expect receive("dispatch") == "UNMATCH {ready_match} because published hold R2 x-ray"
    expect send("customs", "WITHDRAW hold R2 x-ray") == "OK"
    expect receive("dispatch") == ""
    expect send("customs", "WITHDRAW hold R2 seal") == "OK"
    expect receive("dispatch") == "MATCH {ready_match}"

    // A subscriber isn't dropped for being quiet.
    wait(1h)
    expect send("yard", "WITHDRAW hitched T7 R2") == "OK"
    expect receive("dispatch") == "UNMATCH {ready_match} because withdrawn hitched T7 R2"
  })
}

test "a reply comes after the announcements that its request causes" {
  with_server(() => {
    publish("gate", ["driver bo", "driver ana", "driver cy", "asleep cy"])
    expect send("both", "SUBSCRIBE awake driver ?d, not asleep ?d")
      == "MATCH awake d=ana\nMATCH awake d=bo\nOK"
    expect send("both", "WITHDRAW asleep cy\nUNSUBSCRIBE awake\nPUBLISH driver di")
      == "MATCH awake d=cy\nOK\nOK\nOK"
  })
}

test "a subscription's name belongs to its connection" {
  with_server(() => {
    for name in ["a", "b"] { expect send(name, "SUBSCRIBE mine driver ?d") == "OK" }
    expect send("a", "SUBSCRIBE mine tractor ?t").starts_with("ERR name-in-use ")
    expect send("c", "UNSUBSCRIBE mine").starts_with("ERR no-such-subscription ")

    close("b")
    publish("gate", ["driver ana", "tractor T7"])
    expect receive("a") == "MATCH mine d=ana"
  })
}

test "an expiry breaks or forms a match, with nobody sending anything" {
  with_server(() => {
    publish("gate", ["driver ana T7", "hitched T7 R2", "tractor T7 ok"])
    publish("customs", ["paperwork R2 cleared ttl=2m", "hold R2 x-ray ttl=1m"])
    expect send("dispatch", subscribe_ready) == "OK"

    wait(57s)
    expect receive("dispatch") == ""
    wait(3s)
    expect receive("dispatch") == "MATCH {ready_match}"
    wait(1m)
    expect receive("dispatch") == "UNMATCH {ready_match} because expired paperwork R2 cleared"
  })
}

test "a renewal announces nothing, and setting the date doesn't expire a fact" {
  with_server(() => {
    publish("gate", ["alive gate ttl=30s", "alive office ttl=18000y"])
    expect send("dispatch", "SUBSCRIBE up alive ?who")
      == "MATCH up who=gate\nMATCH up who=office\nOK"
    wait(20s)
    publish("gate", ["alive gate ttl=30s"])
    move_clock(2h)
    wait(20s)
    expect receive("dispatch") == ""
    wait(10s)
    expect receive("dispatch") == "UNMATCH up who=gate because expired alive gate"
  })
}

test "when customs goes silent, its loads are withdrawn and can't be taken" {
  with_server(() => {
    publish("both", ["paperwork R2 cleared"])
    expect send("both", "SUBSCRIBE ready paperwork ?r cleared, synced customs, not hold ?r *")
      == "OK"
    expect send("both", "PUBLISH synced customs ttl=1s") == "MATCH ready r=R2\nOK"
    wait(1s)
    expect receive("both") == "UNMATCH ready r=R2 because expired synced customs"
    expect_refused("both", "no-match", ["TAKE J1 ready r=R2"])
  })
}

test "a desk that comes back after its changes were forgotten starts from the current facts" {
  with_server(() => {
    subscribe = "SUBSCRIBE held hold ?r *"
    for request in [subscribe, "UNSUBSCRIBE held"] { expect send("desk", request) == "OK" }
    for _ in 0..5 {
      burst = "PUBLISH hold R1\nWITHDRAW hold R1\n".repeat(500)
      expect exchange("gate", burst).lines() == List.filled(1_000, "OK")
    }

    publish("gate", ["hold R2"])
    expect send("desk", subscribe) == "MATCH held r=R2\nOK"
    expect send("gate", "WITHDRAW hold R2") == "OK"
    expect receive("desk") == "UNMATCH held r=R2 because withdrawn hold R2"
  })
}

// ## Patterns that end with *

test "a hold that's ruled out with * blocks a load, however many words it has" {
  with_server(() => {
    expect send("both", "SUBSCRIBE ready paperwork ?r cleared, not hold ?r *") == "OK"
    expect send("both", "PUBLISH paperwork R2 cleared") == "MATCH ready r=R2\nOK"
    expect send("both", "PUBLISH hold R2") == "UNMATCH ready r=R2 because published hold R2\nOK"
    expect send("both", "PUBLISH hold R2 secondary inspection") == "OK"
    expect send("both", "WITHDRAW hold R2") == "OK"
    expect send("both", "WITHDRAW hold R2 secondary inspection") == "MATCH ready r=R2\nOK"
    publish("both", ["hold", "hold R22", "hold R3 R2"])

    for count in 0..=14 {
      hold = "hold R2{" more".repeat(count)}"
      expect send("both", "PUBLISH {hold}") == "UNMATCH ready r=R2 because published {hold}\nOK"
      expect send("both", "WITHDRAW {hold}") == "MATCH ready r=R2\nOK"
    }
  })
}

test "facts that differ only at the * make one match, until the last of them goes" {
  with_server(() => {
    expect send(
      "both",
      "PUBLISH hold R2 x ray\nPUBLISH hold R2\nPUBLISH hold R1 dog ttl=1s\nSUBSCRIBE held hold ?r *",
    ).lines() == ["OK", "OK", "OK", "MATCH held r=R1", "MATCH held r=R2", "OK"]
    wait(1s)
    expect receive("both") == "UNMATCH held r=R1 because expired hold R1 dog"
    expect send("both", "WITHDRAW hold R2") == "OK"
    expect send("both", "WITHDRAW hold R2 x ray")
      == "UNMATCH held r=R2 because withdrawn hold R2 x ray\nOK"
  })
}

test "a _ before the * still needs its word" {
  with_server(() => {
    expect send("both", "SUBSCRIBE why hold ?r _ *") == "OK"
    expect send("both", "PUBLISH hold R2") == "OK"
    expect send("both", "PUBLISH hold R2 x-ray") == "MATCH why r=R2\nOK"
    expect send("both", "PUBLISH hold R3{" more".repeat(14)}") == "MATCH why r=R3\nOK"
  })
}

test "a pattern without * only fits facts with as many words" {
  with_server(() => {
    expect send("both", "SUBSCRIBE old paperwork ?r cleared, not hold ?r _") == "OK"
    expect send("both", "PUBLISH paperwork R2 cleared") == "MATCH old r=R2\nOK"
    publish("both", ["hold R2", "hold R2 x ray"])
  })
}
