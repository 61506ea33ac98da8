// The game in upload.json, for the tests and for test/run.stet. The server doesn't use it.
import json
import /src/baseball/scorebook { Scorebook }

pub const upload_json: [u8] = embed "upload.json"

// A nine-inning game of 1985-11-02, whose box score was worked out by hand. Abreu has 2 hits.
pub fn game() -> Scorebook {
  json.parse(upload_json).at("games").item(0).decode<Scorebook>()
}

// A copy of a game, whose scorer wrote one code another way.
pub fn respelled(book: Scorebook, code: Str, written: Str) -> Scorebook {
  json.decode<Scorebook>(json.encode(book).replace(code, written))
}
