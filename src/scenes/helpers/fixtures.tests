// The data that older releases saved, for `with_data`. fixtures/make_old_data.py has their games.
import json
import server/scenarios { Reply, TestClient }
import /src/baseball/scorebook { Scorebook }

// What commit 6cbea19 saved, by its own scoring rules.
pub const old_data = embed "../../../fixtures/old_data/"

// Its uploads, from the oldest, and the game that each is there for.
pub table OldUpload | game: Str {
  late_run          | "1985-11-01-AGU-LIC-1"
  lost_steal        | "1985-11-05-AGU-LIC-1"
  refused_steal     | "1985-11-06-AGU-LIC-1"
  misdated          | "2985-11-02-AGU-LIC-1"
}

pub fn OldUpload.id(self, client: TestClient) -> Text {
  uploads = client.get("/uploads")
  uploads.text_at("uploads.{uploads.int_at("uploads.size") - 1 - Int(self)}.id")
}

pub fn OldUpload.details(self, client: TestClient) -> Reply {
  client.get("/uploads/{@id(client)}/games/{@game}")
}

pub fn OldUpload.book(self, client: TestClient) -> Scorebook {
  json.decode<Scorebook>(@details(client).json_at("scorebook"))
}

// What commit 3a653f6 saved, with four games accepted. They're the example, a copy with LICEY for
// LIC, a game in which a runner is passed, and one with an earned run after an error.
pub const clashing_data = embed "../../../fixtures/clashing_data/"

// What commit c6f1f94 saved after the example was accepted, and then replaced by a copy with yann
// for yan.
pub const corrected_data = embed "../../../fixtures/corrected_data/"
