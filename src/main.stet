// ready-to-cross --listen HOST:PORT
//
// A broker that joins facts from several publishers. README.md describes its protocol.
import cli
import net
import tasks
import server/listener
import ./broker { Shared }
import ./facts { Fact }
import ./history { History }
import ./jobs { JobBoard }
import ./talk

// No change is forgotten early, except by the function that first finds memory to be short, and the
// one that stops at the dispatchers' bookmarks.
claim never uses History.forget_oldest except [broker.relieve_shortage, broker.forget_heard_changes]

// No job starts, except by the function that first finds its load to fit.
claim never uses JobBoard.start except [talk.Client.take_load]

// **Own task.** Once half of the memory is in use, a task that makes a fact or changes the board is
// stopped unless there's room to copy all that it holds. So one that holds subscriptions never
// does.
claim before Fact.new(_) inside broker.in_own_task { true }
claim before broker.change(_) inside broker.in_own_task { true }

data Options is cli.Cli {
  listen: net.Address,  // where publishers and dispatchers connect
}

// The exit code is 2 for a bad option, and 1 for any other failure.
fn main() {
  address = cli.read<Options>("ready-to-cross").listen
  with Shared = broker.new() {
    has_listened = listener.serve(
      address.host,
      address.port,
      talk.options,
      port => Console.line("listening on {address.line_with_port(port)}"),
      connection => talk.handle_connection(edit connection),
      talk.send_goodbye,
      background: broker.keep_expiring_facts,
    )
    if not has_listened { tasks.quit(1) }
  }
}
