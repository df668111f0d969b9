// The routes with which engineers give each monitoring agent its own key.
import format { Flat }
import json { Json }
import server/account
import server/api_keys { Key }
import server/http { Created, Request, Response }
import server/members
import server/verbs { Verbs }
import ./access { Engineer }
import ./state { database }

// The keys belong to this team, so an agent keeps reporting after whoever set it up has left.
const team = "agents"
const max_agents = 10_000

pub fn add_routes(edit router: http.Router<Text>) {
  router.read("GET /agents", list)
  router.write("DELETE /agents/:id", revoke)
  router.with(members.slow, group => group.write("POST /agents", add))
}

data Agent is Json { key: Flat<Key>, creator_removed: Bool }
data Agents is Json { agents: List<Agent> }

fn list(_: Engineer) -> Agents {
  people = database.members()
  agents = api_keys.list(people, :team(team)).map(key => {
    // This is an id, which a new person never inherits with a name.
    creator = key.creator else panic("a team's key has a creator")
    Agent { key: Flat(key), creator_removed: people.get(creator) is none }
  })

  Agents { agents }
}

// Ten minutes after logging in, an engineer has to send their password to do this.
data NewAgent is Json { label: Text, password: account.Password? }

fn add(engineer: Engineer, request: Request, new: NewAgent) -> Response {
  api_keys.create(
    request,
    engineer.caller,
    new.password,
    new.label,
    database,
    password_grace: 10m,
    (_, _, key) => Created(key).respond(),
    rights: :team(team),
    max_keys: max_agents,
  )
}

// The key stays listed, so that people can tell whose reports it made.
fn revoke(engineer: Engineer, request: Request, id: Str) -> Response {
  database.write(request, engineer.caller, (_, tx) => {
    api_keys.revoke(edit tx, :team(team), id, keep_listed: true)
    http.empty(204)
  })
}
