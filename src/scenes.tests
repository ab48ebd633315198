// Helpers for the tests that run the whole server. A scene starts on Monday 2027-03-01 at 09:00
// UTC.
import server/scenarios { TestClient, as_user }
import ./main

// Ann is the chief, and Bo and Cy are the other statisticians.
pub fn with_server(settings: List<Text> = [], scene: fn()) {
  tokens: List<Text> = [
    "CHIEF_TOKENS=ann:ann-0123456789abcdef",
    "STAFF_TOKENS=bo:bo-0123456789abcdef,cy:cy-0123456789abcdef",
  ]
  scenarios.run(main.main, settings: tokens + settings, scene)
}

pub fn signed_in(name: Str) -> TestClient {
  as_user(name).with_header("authorization", "Bearer {name}-0123456789abcdef")
}
