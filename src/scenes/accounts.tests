// Adding and disabling scorers, signing in, and replacing the head statistician.
import server/scenarios { anonymous, start }
import /examples/example
import /src/baseball/samples
import /src/main { with_server }
import ./helpers/inputs { example_on, first_game, plain_roster }
import ./helpers/replies { counted_games }
import ./helpers/requests {
  accept, credentials, enter, log_in, put_roster, scorer, statistician, upload,
}

fn login_status(name: Str) -> Int { anonymous().post("/login", credentials(name)).status() }

test "only the head statistician adds and disables scorers" with scenarios {
  with_server(() => {
    (head, ana) = (statistician(), scorer("ana"))
    id = head.get("/scorers").text_at("scorers.0.id")
    expect anonymous().post("/scorers", credentials("beto")).status() == 401
    expect ana.post("/scorers", credentials("beto")).status() == 403
    expect ana.delete("/scorers/{id}").status() == 403

    expect head.delete("/scorers/{id}").status() == 204
    expect upload(ana, [samples.short_game()]).status() == 401
    expect login_status("ana") == 403
  })
}

test "a disabled scorer keeps her name, and her uploads can be accepted or discarded"
    with scenarios {
  with_server(() => {
    (head, ana) = (statistician(), scorer("ana"))
    ids = [example.game(), example_on("1985-11-03")].map(book => upload(ana, [book]).text_at("id"))
    expect head.delete("/scorers/{head.get("/scorers").text_at("scorers.0.id")}").status() == 204

    listed = head.get("/scorers")
    expect listed.text_at("scorers.0.name") == "ana"
      and listed.json_at("scorers.0.disabled") == "true"
    expect accept(head, ids[0]) == ["accepted"]
    expect head.delete("/uploads/{ids[1]}").status() == 204

    again = head.post("/scorers", credentials("ana"))
    expect again.status() == 409 and again.text_at("error") == "taken"
  })
}

test "the head statistician can't lock everyone out by disabling that account" with scenarios {
  with_server(() => {
    id = anonymous().post("/login", credentials("head")).text_at("id")
    expect statistician().delete("/scorers/{id}").status() == 403
    expect statistician().get("/scorers").status() == 200
  })
}

test "logging out ends just that token" with scenarios {
  with_server(() => {
    (first, second) = (scorer("ana"), log_in("ana"))
    expect first.post("/logout", "").status() == 204
    expect first.get("/uploads").status() == 401
    expect upload(second, [example.game()]).status() == 201
  })
}

test "a scorer can replace the password that she was given" with scenarios {
  with_server(() => {
    change = `{"password":"ana password","new_password":"one of her own"}`
    expect scorer("ana").post("/password", change).status() == 200
    expect login_status("ana") == 401
    expect anonymous().post("/login", `{"name":"ana","password":"one of her own"}`).status() == 200
  })
}

// An empty name leaves the settings unset.
fn restart_as(name: Str) {
  password = if name == "" { "" } else { "{name} password" }
  start(["STATISTICIAN_NAME={name}", "STATISTICIAN_PASSWORD={password}"])
}

test "a new head statistician shuts out the former one, whose games stay" with scenarios {
  with_server(() => {
    (head, ana) = (statistician(), scorer("ana"))
    id = enter(head, [example.game()])
    for name in ["second", "second", "head", "ana", ""] {
      restart_as(name)
      expect head.delete("/seasons/1985/games/{first_game}").status() == 401
      expect login_status("head") == 403
      expect counted_games(ana) == [first_game]
      expect ana.get("/uploads/{id}").text_at("scorer") == "head"
      expect put_roster(log_in("second"), plain_roster()).status() == 200
    }
  })
}

test "a start that can't make its new account shuts nobody out" with scenarios {
  with_server(() => {
    head = statistician()
    start(["STATISTICIAN_NAME=second", "STATISTICIAN_PASSWORD={each("", "x")}"])
    expect head.get("/scorers").status() == 200
  })
}

type Account = head | second | third | ana
type Starts = List<Account> where it.size <= 5

test "after any starts, just the newest head statistician can log in" (starts: Starts)
    with scenarios {
  with_server(() => {
    ana = scorer("ana")
    var made: List<Text> = ["head"]
    for account in starts {
      name = account.name
      restart_as(name)
      if name != "ana" { made.push_unique(name) }

      expect made.map(it => login_status(it)) == List.filled(made.size - 1, 403) + [200]
      expect ana.get("/seasons").status() == 200 and ana.get("/scorers").status() == 403
    }
  })
}

// This runs many times, with a crash, a power loss or a disk fault at each write in turn.
test "whatever fails as a statistician is replaced, just one of the two can log in" with scenarios {
  with_server(() => {
    simulate(() => restart_as("second"))
    expect (login_status("head"), login_status("second")) is (403, 200) | (200, 401)
    restart_as("second")
    expect (login_status("head"), login_status("second")) == (403, 200)
  })
}
