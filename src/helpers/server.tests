// Steps on the running server that aren't about any one feature.
import calls
import server/scenarios { TestClient, kill, start }

// Kills the server with no warning, and starts it again on the same disk. `settings` replace those
// in `play`.
pub fn restart(settings: [Text] = []) {
  kill()
  start(settings)
}

// Sends the call. The test fails if it's refused with any status but those in `refusals`.
pub fn is_accepted<T: Owned>(
  user: TestClient,
  call: calls.ExportCall<T>,
  refusals: [Int] = [400],
) -> Bool {
  status = user.post_call(call).status()
  expect status == 200 or refusals.has(status)
  status == 200
}
