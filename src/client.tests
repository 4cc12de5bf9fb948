// The calls that the tests of several subjects make to the server.
import json
import server/scenarios { Reply, anonymous }
import ./rig { Show }

pub fn get(path: Str) -> Reply { anonymous().get(path) }

pub fn post(show: Str) -> Reply { anonymous().post("/shows", show) }

// Saves a show, and returns its path.
pub fn save(show: Str) -> Text { "/shows/{post(show).text_at("id")}" }

// True if the show that's saved at this path is this one.
pub fn holds(path: Str, show: Str) -> Bool {
  json.decode<Show>(get(path).body) == json.decode<Show>(show)
}

// Returns the bodies of the page, the sheet and the JSON.
pub fn all_reports(path: Str, query: Str = "") -> List<Text> {
  ["", ".csv", ".json"].map(kind => {
    reply = get("{path}/headroom{kind}{query}")
    expect reply.status() == 200
    reply.body
  })
}

pub fn expect_field_refused(reply: Reply, field: Str) {
  expect reply.status() == 400 and reply.text_at("field") == field
}
