import server/scenarios { anonymous, stored_rows }
import ./scenes { edge_json, logged_in, post_edges, with_server }

with scenarios

test "saving an edge again replaces it" {
  with_server(() => {
    root = logged_in("root")
    expect post_edges(anonymous(), [edge_json("db", "api", 1, 2)]).status() == 401
    expect post_edges(root, [edge_json("db", "api", 1, 2)]).status() == 204
    expect post_edges(root, [edge_json("db", "api", 3, 4)]).status() == 204
    expect root.get("/edges").json_at("edges") == "[{edge_json("db", "api", 3, 4)}]"
  })
}

test "one bad edge refuses the whole batch" {
  with_server(() => {
    root = logged_in("root")
    for bad in [
      edge_json("api", "web", 3, 2),
      edge_json("api", "web", -1, 2),
      edge_json("api", "web", 0, 2_592_000_001),
      edge_json("api", "", 1, 2),
      edge_json("api", "api", 1, 2),
      edge_json("db", "api", 5, 6),
      `{"from":"api","to":"web","least_ms":0.5,"greatest_ms":2}`,
    ] {
      expect post_edges(root, [edge_json("db", "api", 1, 2), bad]).status() == 400
    }

    expect stored_rows("edges").is_empty()
  })
}

test "edges are listed in pages, and can be removed" {
  with_server(() => {
    root = logged_in("root")
    _ = post_edges(root, [edge_json("prod/db", "api", 1, 2), edge_json("api", "web", 3, 4)])
    first = root.get("/edges?limit=1")
    expect first.text_at("edges.0.from") == "api"
    second = root.get("/edges?limit=1&cursor={first.text_at("next")}")
    expect second.text_at("edges.0.from") == "prod/db"

    expect root.delete("/edges?from=prod%2Fdb&to=api").status() == 204
    expect root.delete("/edges?from=prod%2Fdb&to=api").status() == 404
    expect root.get("/edges").int_at("edges.size") == 1
  })
}

test "a batch and a page each have up to 5,000 edges" {
  with_server(() => {
    root = logged_in("root")
    edges = List.filled_by(5_001, i => edge_json("db", "s{i}", 1, 2))
    expect post_edges(root, edges).status() == 400 and stored_rows("edges").is_empty()
    expect post_edges(root, edges[..5_000]).status() == 204
    expect root.get("/edges").int_at("edges.size") == 500
    expect root.get("/edges?limit=5000").int_at("edges.size") == 5_000
    for limit in [0, 5_001] { expect root.get("/edges?limit={limit}").status() == 400 }
  })
}
