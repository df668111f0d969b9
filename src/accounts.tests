import server/scenarios { anonymous }
import ./scenes { edge_json, logged_in, new_person, post_edges, post_person, with_server }

with scenarios

test "engineers change the call graph, and only admins add people" {
  with_server(() => {
    (ann, eve) = (new_person("ann", "responder"), new_person("eve", "engineer"))
    expect post_edges(ann, [edge_json("db", "api", 1, 2)]).status() == 403
    expect post_edges(eve, [edge_json("db", "api", 1, 2)]).status() == 204
    expect post_person(eve, "bo", "responder").status() == 403
    expect logged_in("root").get("/people").text_at("people.2.role") == "engineer"
  })
}

test "someone who is removed loses their session" {
  with_server(() => {
    (root, eve) = (logged_in("root"), new_person("eve", "engineer"))
    people = root.get("/people")
    expect root.delete("/people/{people.text_at("people.0.id")}").status() == 403
    expect root.delete("/people/{people.text_at("people.1.id")}").status() == 204
    expect post_edges(eve, []).status() == 401
  })
}

test "a person can replace the password that the admin chose" {
  with_server(() => {
    ann = new_person("ann", "responder")
    change = `{"password":"ann password","new_password":"only ann knows"}`
    expect ann.post("/password", change).status() == 204
    expect anonymous().post("/login", `{"name":"ann","password":"ann password"}`).status() == 401
    expect anonymous().post("/login", `{"name":"ann","password":"only ann knows"}`).status() == 200
  })
}
