// Handles one connection: it reads each request, carries it out and sends the reply.
import net
import shared_state
import server/listener
import ./board { Shared }
import ./protocol { Request }

pub const options: listener.Options = listener.Options {
  files_per_connection: 0,
  idle_timeout: 10m,
  read_timeout: 60s,
  shutdown_timeout: 4s,
}

pub fn handle_connection(edit connection: listener.Connection) {
  loop {
    connection.mark_idle()  // A shutdown doesn't wait for a connection that is between requests.
    line = connection.read_line(protocol.max_line_size)
    run(protocol.parse(line)) catch reason {
      connection.send(protocol.rejection_line(reason))

      // The client may be speaking another protocol, so its later lines mustn't run as commands.
      if reason is :unknown_command { return }
      continue
    }

    connection.send("OK\n")
  }
}

fn run(request: Request) {
  match request {
    :publish(fact) => shared_state.change(Shared, (state, _) => state.publish(fact))
    :withdraw(fact) => shared_state.change(Shared, (state, _) => state.withdraw(fact))
    :ping => {}
  }
}

pub fn send_goodbye(socket: net.Conn, reason: listener.EndReason) {
  why = match reason {
    :full => "full"
    :idle => "idle"
    :draining => "shutdown"
    :too_long => "line-too-long"
    :stopped(_) | :closed | :aborted => return
  }

  _ = Net.write(socket, "BYE {why}\n")
}
