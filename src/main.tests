// These tests run the real server on a simulated network, disk and clock.
import json
import server/scenarios { Reply, TestClient, anonymous, as_user, kill, start }
import ./baseball/samples
import ./baseball/scorebook { Scorebook }

fn with_server(scene: fn()) { scenarios.run(main, scene) }

fn scorer(name: Str) -> TestClient {
  as_user(name).with_login(anonymous().post("/join", "name={name}&password={name}+password", :form))
}

fn upload(client: TestClient, games: [Scorebook]) -> Reply {
  client.post("/uploads", json.object().put("games", games).finish())
}

test "an upload is saved once for each idempotency key, even across a crash" with scenarios {
  with_server(() => {
    ana = scorer("ana").with_header("idempotency-key", "k")
    first = upload(ana, [samples.short_game()])
    expect first.status() == 201

    kill()
    start([])
    expect upload(ana, [samples.short_game()]).text_at("id") == first.text_at("id")
  })
}

test "an upload needs a scorer, a game, and no game twice" with scenarios {
  with_server(() => {
    ana = scorer("ana")
    expect upload(anonymous(), [samples.short_game()]).status() == 401
    expect upload(ana, []).status() == 400
    expect upload(ana, [samples.short_game(), samples.game([])]).status() == 400
  })
}
