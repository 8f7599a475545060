// Starts the server for the tests in scenes/. They run it on a simulated network and clock, so a
// wait takes no time and a race can be repeated.
import server/scenarios

pub fn with_server(scenario: fn()) {
  scenarios.run(main, settings: ["--listen", "127.0.0.1:8090"], scenario)
}

// The real server, with other work in place of its timer.
pub fn serve_beside(background: concurrent fn()) -> u8 {
  _ = listener.serve(
    "127.0.0.1",
    scenarios.port,
    talk.options,
    _ => {},
    connection => talk.handle_connection(edit connection),
    talk.send_goodbye,
    background: background,
  )

  0
}
