import server/scenarios { anonymous, stored_rows }
import ./scenes { edge_json, logged_in, post_edges, with_server }

with scenarios

test "saving an edge again replaces it" {
  with_server(() => {
    root = logged_in("root")
    expect post_edges(anonymous(), [edge_json("db", "api", 1, 2)]).status() == 401
    expect post_edges(root, [edge_json("db", "api", 1, 2)]).status() == 204
    expect post_edges(root, [edge_json("db", "api", 3, 4)]).status() == 204
    expect stored_rows("edges").size == 1
  })
}

test "one bad edge refuses the whole batch" {
  with_server(() => {
    root = logged_in("root")
    for bad in [
      edge_json("api", "web", 3, 2),
      edge_json("api", "web", -1, 2),
      edge_json("api", "web", 0, 2_592_000_001),
      edge_json("api", "", 1, 2),
      edge_json("api", "api", 1, 2),
      edge_json("db", "api", 5, 6),
      `{"from":"api","to":"web","least_ms":0.5,"greatest_ms":2}`,
    ] {
      expect post_edges(root, [edge_json("db", "api", 1, 2), bad]).status() == 400
    }

    expect stored_rows("edges").is_empty()
  })
}
