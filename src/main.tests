// The two ways in which tests run the real server, on a simulated network, disk and clock. Each
// subject's tests are beside its module, and share the helpers in client.tests, samples.tests,
// readers.tests and modeled.tests.
import tasks
import server/fakes { FakeSignal }
import server/scenarios
import ./client { get }

pub fn with_server(scenario: fn()) { scenarios.run(main, scenario) }

// Runs the server until it's sent SIGTERM, `stop_at` after the test began. Returns its answer to
// this one request. `with_server` always sets PORT and DATA, so this is the only way to try the
// server with no settings, as README.md starts it.
pub fn run_for_one_request(stop_at: Duration, method: Str, path: Str, body: Str) -> Text {
  fakes.reset_process()
  request = "{method} {path} HTTP/1.1\r\nhost: localhost\r\nconnection: close\r\n"
    + "content-type: application/json\r\ncontent-length: {body.size}\r\n\r\n{body}"
  with Signal = FakeSignal { at_ms: stop_at.ms() } {
    (_, (answer, _)) = tasks.all(
      () => main(),
      () => {
        _ = tasks.sleep(1s)
        fakes.send_request(8080, request, false, 0)
      },
    )

    answer
  }
}

test "the server says that it's ready" with scenarios {
  with_server(() => { expect get("/healthz").status() == 200 })
}
