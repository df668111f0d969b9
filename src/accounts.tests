import json
import tasks
import server/scenarios { TestClient, anonymous, start }
import ./scenes {
  Outage, edge_json, logged_in, new_person, person_path, post_anomaly, post_edges, post_login,
  post_person, small_outage, start_ms, with_server,
}

with scenarios

test "engineers change the call graph, and only admins add people" {
  with_server(() => {
    (ann, eve) = (new_person("ann", "responder"), new_person("eve", "engineer"))
    expect post_edges(ann, [edge_json("db", "api", 1, 2)]).status() == 403
    expect post_edges(eve, [edge_json("db", "api", 1, 2)]).status() == 204
    expect post_person(eve, "bo", "responder").status() == 403
    expect logged_in("root").get("/people").text_at("people.2.role") == "engineer"
  })
}

test "someone who is removed loses their session" {
  with_server(() => {
    (root, eve) = (logged_in("root"), new_person("eve", "engineer"))
    people = root.get("/people")
    expect root.delete("/people/{people.text_at("people.0.id")}").status() == 403
    expect root.delete("/people/{people.text_at("people.1.id")}").status() == 204
    expect post_edges(eve, []).status() == 401
  })
}

test "someone who is removed hears of no more changes" {
  with_server(() => {
    Outage { root, probe, incident, .. } = small_outage()
    live = new_person("ann", "admin").stream("{incident}/events")
    expect live.next(1s).header("event") == "changed"

    expect root.delete(person_path("ann")).status() == 204
    _ = post_anomaly(probe, incident, "mail", start_ms + 10)
    expect live.next(2s).is_closed()
  })
}

test "a person can replace the password that the admin chose" {
  with_server(() => {
    ann = new_person("ann", "responder")
    change = `{"password":"ann password","new_password":"only ann knows"}`
    expect ann.post("/password", change).status() == 204
    expect anonymous().post("/login", `{"name":"ann","password":"ann password"}`).status() == 401
    expect anonymous().post("/login", `{"name":"ann","password":"only ann knows"}`).status() == 200
  })
}

// Returns each person as "name: role", in the order that they were added.
fn listed(admin: TestClient) -> List<Text> {
  json.decode<People>(admin.get("/people").body).people.map(it => "{it.name}: {it.role.name}")
}

test "an admin removes the one from the settings, and a restart doesn't bring them back" {
  with_server(() => {
    (root, ann, eve) =
      (logged_in("root"), new_person("ann", "admin"), new_person("eve", "engineer"))
    expect eve.delete(person_path("ann")).status() == 403
    expect ann.delete(person_path("ann")).status() == 403
    expect ann.delete(person_path("root")).status() == 204
    expect root.get("/people").status() == 401 and post_login("root").status() == 401

    start([])
    expect post_login("root").status() == 401
    expect listed(ann) == ["ann: admin", "eve: engineer"]
  })
}

test "of two admins who remove each other one is left, whom a new admin can remove" {
  with_server(() => {
    (names, admins) = (["root", "ann"], [logged_in("root"), new_person("ann", "admin")])
    paths = names.map(name => person_path(name))
    replies = simulate(only: [], () => tasks.map_index(2, i => admins[i].delete(paths[1 - i])))
    expect replies.map(it => it.status()).sorted() == [204, 401]
    left = if replies[0].status() == 204 { 0 } else { 1 }
    expect listed(admins[left]) == ["{names[left]}: admin"]

    start(["ADMIN_NAME=boss", "ADMIN_PASSWORD=boss password"])
    boss = logged_in("boss")
    expect boss.delete(paths[left]).status() == 204
    expect listed(boss) == ["boss: admin"]
  })
}

type Who = Int where 0 <= it <= 3
type Removals = List<(Who, Who)> where it.size <= 4
type Rounds = List<Removals> where it.size <= 3

// A round's removals are sent at the same moment. Each is a remover and a target.
test "any admin removes anyone else, the removed are shut out, and an admin is always left" (
  roles: [Role; 2],
  rounds: Rounds,
) {
  set_time_limit(5m)
  with_server(() => {
    names = ["root", "ann", "bo", "cy"]
    role_of = [Role.admin, Role.admin, roles[0], roles[1]]
    for who in 1..4 { _ = new_person(names[who], role_of[who].name) }
    (sessions, paths) = (names.map(it => logged_in(it)), names.map(it => person_path(it)))
    var is_gone = [false; 4]
    for removals in rounds {
      replies = tasks.map(removals, ((by, target)) => sessions[by].delete(paths[target]))
      was_gone = copy is_gone
      for i, (by, target) in removals {
        if replies[i].status() != 204 { continue }
        expect role_of[by] is :admin and by != target and not was_gone[by] and not is_gone[target]
        is_gone[target] = true
      }

      for i, (by, target) in removals {
        match replies[i].status() {
          204 => {}
          401 => expect is_gone[by]
          403 => expect role_of[by] is not :admin or by == target
          else => expect replies[i].status() == 404 and is_gone[target]
        }
      }

      expect [0, 1, 2, 3].any(who => role_of[who] is :admin and not is_gone[who])
      for who in 0..4 {
        status = if is_gone[who] { 401 } else { 200 }
        expect sessions[who].get("/incidents").status() == status
        expect post_login(names[who]).status() == status
      }
    }
  })
}
