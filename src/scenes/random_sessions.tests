// Random sessions with the whole server, compared line for line with model.tests.
import random
import server/scenarios { wait }
import ../main { with_server }
import ../model { Model }
import ./clients { publish, send, without_explanation }

with scenarios

// A tick is long beside the time that all of a test's requests take, and a ttl ends in the middle
// of one, so the model needn't know exactly when a request arrives.
const tick = 100s

fn ttl_of(ticks: Int?) -> Text {
  if ticks is some(count) { " ttl={tick * count - tick / 2}" } else { "" }
}

test "every announcement is the one that a plain model gives" {
  var rng = random.new(each(0..40)), expected = Model {}
  with_server(() => {
    expect send("gate", "PING") == "OK"
    for step in 0..60 {
      fact = model.random_fact(edit rng)
      var request = "PING", lines = List<Text>()
      match rng.below(10) {
        0..=4 => {
          ticks = if rng.below(2) == 0 { some(1 + rng.below(2)) } else { none }
          publish("gate", ["{fact}{ttl_of(ticks)}"])
          lines = expected.publish(fact, ticks)
        }
        5..=6 => {
          expect (send("gate", "WITHDRAW {fact}") == "OK") == expected.has(fact)
          lines = expected.remove(fact, "withdrawn")
        }
        7 => {
          expect send("gate", "PING") == "OK"
          wait(tick)
          lines = expected.tick()
        }
        else => {
          patterns = model.random_patterns(edit rng)
          request = "SUBSCRIBE s{step} {patterns.join(", ")}"
          lines = expected.subscribe("s{step}", patterns)
        }
      }

      expect send("dispatch", request) == (lines + ["OK"]).join("\n")
    }
  })
}

test "with jobs and purges too, every announcement and reply is the one that a plain model gives" {
  var rng = random.new(each(0..30)), expected = Model {}
  has_purges = each(false, true)
  subscriptions: List<List<Text>> = [
    ["taken ?x ?y"],
    ["p ?x ?y", "not taken ?x _", "not taken ?y _"],
    ["q ?x *", "p ?y ?z", "not p ?x"],
    model.random_patterns(edit rng),
  ]
  with_server(() => {
    for n, patterns in subscriptions {
      lines = expected.subscribe("s{n}", patterns)
      expect lines.is_empty() and send("desk", "SUBSCRIBE s{n} {patterns.join(", ")}") == "OK"
    }

    for _ in 0..100 {
      (fact, job) = (model.random_fact(edit rng), model.random_job(edit rng))
      ticks = if rng.below(3) > 0 { some(1 + rng.below(2)) } else { none }
      (request, lines) = match rng.below(if has_purges { 13 } else { 12 }) {
        0..=3 if expected.has(fact) =>
          ("WITHDRAW {fact}", expected.remove(fact, "withdrawn") + ["OK"])
        0..=3 => ("PUBLISH {fact}", expected.publish(fact, none) + ["OK"])
        4..=8 => {
          n = rng.below(subscriptions.size)
          chosen = model.random_load(edit rng, subscriptions[n])
          pairs = chosen.map(((variable, word)) => " {variable}={word}").join("")
          (
            "TAKE {job} s{n}{pairs}{ttl_of(ticks)}",
            expected.take_load(job, subscriptions[n], chosen, ticks),
          )
        }
        9 => ("RELEASE {job}", expected.release(job))
        10 => ("RENEW {job}{ttl_of(ticks else 3)}", expected.renew(job, ticks else 3))
        12 => {
          word = fact.words().list()[rng.below(2)]
          ("PURGE {word}", expected.purge(word))
        }
        else => {
          wait(tick)
          ("PING", expected.tick() + ["OK"])
        }
      }

      expect send("desk", request).lines().map(line => without_explanation(line)) == lines
    }
  })
}
