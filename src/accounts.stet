// Accounts. Nobody signs up by themselves: the head statistician's account comes from the settings,
// and he or she adds the scorers.
import json { Json }
import server/account
import server/http { Anyone, Created, NoLimit, Reply, Request, Response, SignedIn, Staff }
import server/members
import server/verbs { Verbs }
import ./state { database, statistician_role }

pub fn add_routes(edit router: http.Router<Text>) {
  router.write("POST /logout", log_out)
  router.read("GET /scorers", list_scorers)
  router.write("DELETE /scorers/:id", disable_scorer)

  // These hash a password, so they get a longer time limit.
  router.with(members.slow, group => {
    group.write("POST /login", log_in)
    group.write("POST /password", change_password)
    group.write("POST /scorers", add_scorer)
  })
}

// Makes the account that the settings name, if it's new, and disables every earlier head
// statistician's in the same change.
pub fn appoint_statistician() {
  members.add_admin_from_env_with(
    "STATISTICIAN_NAME",
    "STATISTICIAN_PASSWORD",
    database,
    statistician_role,
    (draft, new) => {
      for member in draft.tx.members.list().items {
        if member.role >= statistician_role and member.id != new.id {
          members.disable(edit draft.tx, member.id, members.allowed_by_app(), database)
        }
      }
    },
  )
}

// server/members limits this itself.
fn log_in(_: Anyone<NoLimit>, request: Request) -> Response {
  members.log_in_by_name(request, database)
}

fn log_out(caller: SignedIn<Text>, request: Request) -> Response {
  members.log_out(request, caller, database)
}

data PasswordChange is Json { password: account.Password, new_password: account.Password }

fn change_password(caller: SignedIn<Text>, request: Request, change: PasswordChange) -> Response {
  members.new_password(
    request,
    caller,
    change.password,
    change.new_password,
    database,
    (_, member) => { member.to_response() },
  )
}

data NewScorer is Json { name: Text, password: Text }
data Scorer is Json { id: Text, name: Text, disabled: Bool = false }
data Scorers is Json { scorers: List<Scorer> }

fn add_scorer(caller: Staff<Text>, request: Request, new: NewScorer) -> Response {
  password = members.hash_password(new.password, database)
  database.write(request, caller, (_, tx) => {
    member = members.add_account(edit tx, new.name, password, database)
    Created(Scorer { id: member.id, name: member.name }).respond()
  })
}

fn list_scorers(_: Staff<Text>) -> Scorers {
  scorers = database.members().list().items.filter(member => member.role < statistician_role)
  Scorers { scorers: scorers.map(it => Scorer { id: it.id, name: it.name, disabled: it.disabled }) }
}

// The scorer's uploads stay, since they're the team's records.
fn disable_scorer(caller: Staff<Text>, request: Request, id: Str) -> Response {
  database.write(request, caller, (_, tx) => {
    members.disable(edit tx, id, members.as_staff(caller), database)
    http.empty(204)
  })
}
