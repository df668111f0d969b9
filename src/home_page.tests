import server/scenarios { anonymous }
import ./scenes { logged_in, with_server }

with scenarios

test "a browser logs in, sees the incidents and logs out" {
  with_server(() => {
    _ = logged_in("root").post("/incidents", `{"title":"<b>Checkout</b> is down"}`)
    var browser = anonymous().with_cookies()
    expect browser.get("/").body.contains("<h1>Log in</h1>")
    expect browser.post("/pages/login", "name=root&password=wrong").body.contains("is wrong")

    listed = browser.post("/pages/login", "name=root&password=root+password")
    expect listed.body.contains("&lt;b&gt;Checkout&lt;/b&gt; is down")
    expect browser.post("/pages/logout", "").status() == 401
    expect browser.get("/incidents").status() == 401
  })
}
