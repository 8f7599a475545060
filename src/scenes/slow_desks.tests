// Dispatchers that stop reading for a while, or for good.
import runtime
import server/scenarios { wait, write_bytes }
import ../main { with_server }
import ./clients { exchange, publish, receive, send, standing_matches }

with scenarios

// What a dispatcher is being sent when it stops reading.
type Stall = first_matches | announcements | announcements_during_a_request | replies

test "a dispatcher that stops reading delays nobody, and misses nothing" {
  with_server(() => {
    padding = "x".repeat(50)
    expect send("slow", "SUBSCRIBE pairs driver ?a, driver ?b") == "OK"
    for n in 0..40 { publish("gate", ["driver {padding}{n}"]) }
    expect send("gate", "WITHDRAW driver {padding}0") == "OK"

    expected = standing_matches(send("late", "SUBSCRIBE pairs driver ?a, driver ?b"))
    expect expected.size == 39 * 39
    expect standing_matches(send("slow", "PING")) == expected
  })
}

test "a dispatcher that reads nothing during 10,000 changes then hears them all" {
  with_server(() => {
    expect send("slow", "SUBSCRIBE seen blink ?n") == "OK"
    var expected = List<Text>()
    for start in 0..5_000 by 500 {
      var burst = ""
      for n in start..start + 500 {
        burst.add("PUBLISH blink {n}\nWITHDRAW blink {n}\n")
        expected.append(["MATCH seen n={n}", "UNMATCH seen n={n} because withdrawn blink {n}"])
      }

      expect exchange("gate", burst).lines() == List.filled(1_000, "OK")
    }

    expect send("slow", "PING") == (expected + ["OK"]).join("\n")
  })
}

test "a dispatcher that's stuck in its first matches during 4,000 changes then hears them all" {
  with_server(() => {
    _ = send("gate", List.filled_by(1_300, n => "PUBLISH load {n.zero_pad(64)}").join("\n"))
    _ = write_bytes("slow", "SUBSCRIBE all load ?n\n", 0s)
    wait(1s)
    for _ in 0..4 {
      _ = exchange("gate", "PUBLISH load x\nWITHDRAW load x\n".repeat(500))
    }

    lines = receive("slow").lines()
    expect lines.size == 5_301 and lines.last() == "OK"
  })
}

test "a dispatcher that's stuck is only cut off when its facts are forgotten and memory is short" {
  (stall, withdrawals, is_short) = (each(Stall.all), each(900, 1_300), each(false, true))
  with_server(() => {
    loads = List.filled_by(1_300, n => "load {n.zero_pad(64)}")
    _ = send("gate", loads.map(fact => "PUBLISH {fact}").join("\n"))
    subscribe = "SUBSCRIBE all go, load ?n\n"
    match stall {
      :first_matches => {
        publish("gate", ["go"])
        _ = write_bytes("stuck", subscribe, 0s)
      }
      :announcements | :announcements_during_a_request => {
        expect exchange("stuck", if stall is :announcements { subscribe } else { "{subscribe}PI" })
          == "OK"
        publish("gate", ["go"])
      }
      :replies => {
        expect exchange("stuck", subscribe) == "OK"
        _ = write_bytes("stuck", "WITHDRAW nothing\n".repeat(1_300), 0s)
      }
    }

    wait(1s)
    runtime.simulate_memory_shortage(is_short)
    _ = send("gate", loads[..withdrawals].map(fact => "WITHDRAW {fact}").join("\n"))

    // Had its connection waited for it to read, it would have been told that it's behind.
    reply = write_bytes("stuck", "", 1s)
    if is_short and withdrawals > 1_000 {
      expect reply.end is :truncated
    } else {
      expect not reply.is_closed()
    }
  })
}
