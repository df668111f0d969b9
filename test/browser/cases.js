// Tests of src/live.js, whose text is in `script`.
var updating = "Updating…", warning = "This page may be out of date. Trying again…";

// Each test starts with a tab that has connected, and loaded the content "first".
function test(title, steps) {
  try {
    var tab = openTab();
    tab.streams[0].announce();
    answer(tab, "first");
    steps(tab);
  } catch (error) {
    throw new Error(title + ": " + error.stack);
  }
}

function answer(tab, content) {
  expectEqual(tab.requests.length, 1);
  tab.requests[0].end(200, pageOf(content, "notice"));
}

function expectShown(tab, content, notice) {
  expectEqual(tab.shown, content);
  expectEqual(tab.notice(), notice);
}

test("a quiet page is left alone, and a change is loaded", function (tab) {
  tab.wait(3600000);
  expectShown(tab, "first", "");
  expectEqual(tab.requests.length, 0);
  tab.streams[0].announce();
  expectShown(tab, "first", updating);
  answer(tab, "second");
  expectShown(tab, "second", "");
});

test("changes during a load lead to just one more", function (tab) {
  for (var i = 0; i < 5; i++) tab.streams[0].announce();
  answer(tab, "second");
  expectShown(tab, "second", updating);
  answer(tab, "third");
  expectShown(tab, "third", "");
  expectEqual(tab.requests.length, 0);
});

var failures = {
  "no response": function (tab) { tab.requests[0].end(0); },
  "an error": function (tab) { tab.requests[0].end(503, pageOf("error", "notice")); },
  "an expired session": function (tab) { tab.requests[0].end(401, pageOf("log in")); },
  "someone else's page": function (tab) { tab.requests[0].end(200, pageOf("portal")); },
  "someone else's 404": function (tab) { tab.requests[0].end(404, pageOf("proxy")); },
  "a 404 that isn't a page": function (tab) { tab.requests[0].end(404); },
  "a reply that isn't a page": function (tab) { tab.requests[0].end(200); },
  "a load that hangs": function (tab) { tab.wait(130000); },
};

Object.keys(failures).forEach(function (name) {
  test("after " + name + ", the page warns until a retry works", function (tab) {
    tab.streams[0].announce();
    failures[name](tab);
    expectShown(tab, "first", warning);
    expectEqual(tab.requests.length, 0);
    tab.wait(5000);
    expectShown(tab, "first", warning);
    answer(tab, "second");
    expectShown(tab, "second", "");
  });
});

test("a lost stream warns until a new one has brought the page up to date", function (tab) {
  tab.streams[0].drop();
  expectShown(tab, "first", warning);
  tab.wait(3000);
  expectShown(tab, "first", warning);
  tab.streams[0].announce();
  expectShown(tab, "first", updating);
  answer(tab, "second");
  expectShown(tab, "second", "");
});

test("a stream that goes silent warns within 45 seconds, and is replaced", function (tab) {
  tab.streams[0].goSilent();
  tab.wait(45000);
  expectShown(tab, "first", warning);
  tab.wait(3000);
  tab.streams[0].announce();
  answer(tab, "second");
  expectShown(tab, "second", "");
});

test("a stream that never starts warns, and is tried again", function () {
  var tab = openTab(), first = tab.streams[0];
  tab.wait(10000);
  expectShown(tab, "as first served", warning);
  tab.wait(3000);
  expectEqual(tab.streams.length === 1 && tab.streams[0] !== first, true);
});

// The server ends an incident's streams when it's removed, and refuses new ones.
test("once its incident is gone, the page says so and stops trying", function (tab) {
  tab.streams[0].drop();
  tab.wait(3000);
  tab.streams[0].refuse(404);
  expectEqual(tab.requests.length, 1);
  tab.requests[0].end(404, pageOf("gone", "missing"));
  expectShown(tab, "gone", "");
  expectEqual(tab.hasForm, false);
  tab.wait(3600000);
  expectEqual(tab.streams.length + tab.requests.length, 0);
});

// Over HTTP/1.1, a browser's tabs share six connections to a server.
test("candidates that are opened in other tabs leave the page a connection", function (tab) {
  var inUse = tab.streams.length;
  for (var i = 0; i < 5; i++) inUse += openTab(true).streams.length;
  expectEqual(inUse, 1);
});

test("someone else's reply isn't taken for the stream", function () {
  var tab = openTab();
  tab.streams[0].receive("<p>Sign in to the Wi-Fi</p>");
  tab.wait(10000);
  expectShown(tab, "as first served", warning);
});

// The server's data is a number, and a request is answered with what it was when that was sent.
function runSteps(steps, isRemoved, tab) {
  var data = 0, started = tab.streams[0], missedAt = null;
  var actions = {
    change: function () {
      data += 1;
      if (tab.streams[0] !== started) return;
      started.announce();
      if (started.isSilent && missedAt === null) missedAt = tab.now;
    },
    start: function () {
      if (!tab.streams.length || tab.streams[0] === started) return;
      (started = tab.streams[0]).announce();
      missedAt = null;
    },
    drop: function () { if (tab.streams.length) tab.streams[0].drop(); },
    reply: function () { if (tab.requests.length) answer(tab, tab.requests[0].data); },
    fail: function () { if (tab.requests.length) tab.requests[0].end(0); },
    misroute: function () {
      if (tab.requests.length) tab.requests[0].end(404, pageOf("proxy"));
      if (tab.streams.length && tab.streams[0] !== started) tab.streams[0].refuse(404);
    },
    silence: function () { started.goSilent(); },
    toggle: function () { tab.setHidden(!tab.isHidden()); },
    wait: function () { tab.wait(5000); },
    waitLong: function () { tab.wait(45000); },
  };

  function take(step) {
    actions[step]();
    tab.requests.forEach(function (it) { if (!("data" in it)) it.data = data; });
    expectEqual(tab.streams.length <= 1 && tab.requests.length <= 1, true);
    if (tab.isHidden()) expectEqual(tab.streams.length, 0);
    var mayNotKnow = missedAt !== null && tab.now < missedAt + 45000;
    if (tab.notice() === "" && !mayNotKnow) expectEqual(tab.shown, data);
    if (tab.streams[0] !== started) expectEqual(tab.notice(), warning);
    expectEqual(tab.hasForm && tab.shown !== "proxy", true);
  }

  ["change", "reply"].concat(steps).forEach(take);

  // Once nothing fails, the page catches up.
  if (tab.isHidden()) take("toggle");
  if (started.isSilent) take("waitLong");
  if (isRemoved) return expectRemovalShown(tab, started);
  ["start", "wait", "start", "reply", "reply"].forEach(take);
  expectShown(tab, data, "");
}

// The server ends the stream, and from then on answers each request with its 404.
function expectRemovalShown(tab, started) {
  started.drop();
  for (var second = 0; second < 10; second++) {
    if (tab.streams.length) tab.streams[0].refuse(404);
    if (tab.requests.length) tab.requests[0].end(404, pageOf("gone", "missing"));
    tab.wait(1000);
  }

  [true, false].forEach(tab.setHidden);
  tab.wait(60000);
  expectShown(tab, "gone", "");
  expectEqual(tab.hasForm || tab.streams.length + tab.requests.length > 0, false);
}

// Tries every order of up to `count` more steps.
function tryOrders(title, choices, count, isRemoved, steps) {
  test(title + ": " + steps, runSteps.bind(null, steps, isRemoved));
  if (count === 0) return;
  choices.forEach(function (step) {
    tryOrders(title, choices, count - 1, isRemoved, steps.concat(step));
  });
}

var usual = ["change", "start", "drop", "silence", "reply", "fail", "toggle", "wait", "waitLong"];
var all = usual.concat("misroute");
tryOrders("old data is never shown without a notice", usual, 5, false, []);
tryOrders("someone else's 404 isn't taken for a removal", all, 4, false, []);
tryOrders("a removal is shown within ten seconds", all, 4, true, []);
