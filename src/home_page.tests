import server/scenarios { anonymous }
import ./scenes { logged_in, new_incident, with_server }

with scenarios

test "a browser logs in, sees the incidents and logs out" {
  with_server(() => {
    _ = logged_in("root").post("/incidents", `{"title":"<b>Checkout</b> is down"}`)
    var browser = anonymous().with_cookies()
    expect browser.get("/").body.contains("<h1>Log in</h1>")
    expect browser.post("/pages/login", "name=root&password=wrong").body.contains("is wrong")

    listed = browser.post("/pages/login", "name=root&password=root+password")
    expect listed.body.contains("&lt;b&gt;Checkout&lt;/b&gt; is down")
    expect browser.post("/pages/logout", "").status() == 401
    expect browser.get("/incidents").status() == 401
  })
}

test "incidents are listed a hundred at a time, in JSON and on the home page" {
  with_server(() => {
    root = logged_in("root")
    for i in 1..=101 { _ = new_incident(root, "i{i}") }
    newest = root.get("/incidents")
    expect newest.int_at("incidents.size") == 100
    for at in 0..100 {
      expect newest.text_at("incidents.{at}.title") == "i{101 - at}"
    }

    rest = root.get("/incidents?cursor={newest.text_at("next")}")
    expect rest.int_at("incidents.size") == 1 and rest.text_at("incidents.0.title") == "i1"
    expect rest.json_at("next") == "null"

    link = root.get("/").body.cut_text("'>Older</a>").0.cut_last('\'').1 else panic("no link")
    older = root.get(link).body
    expect older.count("/pages/incidents/") == 1 and not older.contains("Older")
    expect older.contains("<a href='/pages/incidents/{rest.text_at("incidents.0.id")}'>i1</a>")
  })
}
