// How a connection begins and ends, and what counts as a line.
import server/scenarios { checkpoint, close, send_sigterm, wait, write_bytes }
import ../main { with_server }
import ./clients { exchange, expect_refused, publish, receive, send }

with scenarios

test "a fact outlives its connection, and one withdrawal removes it" {
  with_server(() => {
    expect send("gate", "PUBLISH driver ana\nPUBLISH driver ana") == "OK\nOK"
    close("gate")
    expect send("office", "WITHDRAW driver ana") == "OK"
    expect send("office", "WITHDRAW driver ana").starts_with("ERR no-such-fact ")
  })
}

test "a bad argument leaves the connection open, and an unknown command closes it" {
  with_server(() => {
    expect send("gate", "PUBLISH ?x").starts_with("ERR bad-word ")
    reply = write_bytes("gate", "PING\nHELLO\nPUBLISH driver ana\n", 1s)
    expect reply.bytes() == "OK\nERR unknown-command that isn't a command\n"
    expect reply.is_closed()
    expect send("office", "WITHDRAW driver ana").starts_with("ERR no-such-fact ")
  })
}

// Cut short, this line would clear the paperwork for good.
test "a line that's cut off by its connection's end does nothing" {
  with_server(() => {
    expect exchange("customs", "PING\nPUBLISH paperwork R2 cleared") == "OK"
    close("customs")
    wait(1s)
    expect send("dispatch", "SUBSCRIBE all paperwork ?trailer cleared") == "OK"
  })
}

test "a client is told why its connection ends" {
  with_server(() => {
    expect send("wordy", "PUBLISH {"a".repeat(5_000)}") == "BYE line-too-long"

    expect send("quiet", "PING") == "OK"
    wait(11m)
    expect receive("quiet") == "BYE idle"

    expect send("gate", "PING") == "OK"
    since = checkpoint()
    send_sigterm()
    expect since.exit_codes() == [0]
    expect checkpoint().at - since.at < 1000
    expect receive("gate") == "BYE shutdown"
  })
}

test "a connection is closed if its first line looks like HTTP, and only then" {
  with_server(() => {
    reply = write_bytes("browser", "PUBLISH /x HTTP/1.1\n", 1s)
    expect reply.bytes().is_empty() and reply.is_closed()

    expect_refused("gate", "no-such-fact", ["WITHDRAW /x HTTP/1.1 now", "WITHDRAW /x HTTP/1.1"])
    expect send("gate", "PUBLISH /x HTTP/1.1") == "OK"
  })
}

test "a line may end with a carriage return, and has up to 4,096 bytes" {
  with_server(() => {
    expect exchange("customs", "PUBLISH hold R2\r\n") == "OK"
    expect send("customs", "WITHDRAW hold R2".pad_end(4_096)) == "OK"
    reply = write_bytes("customs", "{"PING".pad_end(4_097)}\n", 1s)
    expect reply.bytes() == "BYE line-too-long\n" and reply.is_closed()
  })
}

test "even a desk is idle after a minute's silence partway through a line, which does nothing" {
  with_server(() => {
    expect send("desk", "SUBSCRIBE held hold ?r *") == "OK"
    expect exchange("desk", "PUBLISH hold R2") == ""
    wait(57s)
    expect receive("desk") == ""
    wait(2s)
    reply = write_bytes("desk", "", 1s)
    expect reply.bytes() == "BYE idle\n" and reply.is_closed()
    expect_refused("customs", "no-such-fact", ["WITHDRAW hold R2"])
  })
}

test "a dispatcher hears news partway through a request, and hears of a shutdown" {
  with_server(() => {
    expect exchange("dispatch", "SUBSCRIBE all driver ?d\nPI") == "OK"
    publish("gate", ["driver ana"])
    expect receive("dispatch") == "MATCH all d=ana"
    expect send("dispatch", "NG") == "OK"

    send_sigterm()
    expect receive("dispatch") == "BYE shutdown"
  })
}
