// Checks that the built server has room for a hold when it's nearly empty, whatever it held before.
// PROGRAM is its path, and PORT is a free port.
import net
import settings
import ./harness {
  Client, check, connect, fill, large_fact, request, send_all, small_fact, with_server,
}

const max_facts = 100_000

fn main() {
  port = settings.port("PORT") else panic("PORT isn't set")
  for memory in ["32M", "64M"] { with_server(port, memory, () => one_fact_is_left(port)) }
}

// The facts go in an order that leaves the last of them scattered over all of the memory.
fn one_fact_is_left(port: net.Port) {
  var gate = connect(port)
  small = fill(edit gate, max_facts, n => "PUBLISH {small_fact(n)}").map(small_fact)
  var left = thin_out(edit gate, small, 5)
  left.append(fill(edit gate, max_facts, n => "PUBLISH {large_fact(n)}").map(large_fact))
  while left.size > 1 { left = thin_out(edit gate, left, 5) }

  check(left == ["paperwork T0 cleared"], "only the first fact is left")
  reply = request(edit gate, "PUBLISH hold R2 x-ray")
  check(reply == "OK", reply)
}

// Keeps the first fact and each one that's `step` further on, and withdraws the others.
fn thin_out(edit client: Client, facts: [Text], step: Size) -> List<Text> {
  var staying = List<Text>(), leaving = List<Text>()
  for at, fact in facts {
    if at % step == 0 { staying.push(fact) } else { leaving.push(fact) }
  }

  send_all(edit client, leaving.size, at => "WITHDRAW {leaving[at]}")
  staying
}
