var runScript = Function("document, location, setTimeout, clearTimeout, XMLHttpRequest", script);

// A fake tab that runs the page's script, with a clock, streams and requests that a test drives.
// It has only the parts of a browser that the script uses. src/incident_pages.tests checks that the
// real pages have the elements that it looks for.
function openTab(isHidden) {
  var tab = { shown: "as first served", hasForm: true, streams: [], requests: [], now: 0 };
  var notice = { hidden: true, textContent: "" }, timers = [];

  var main = { replaceWith: function (other) { tab.shown = other.content; } };
  var byId = { notice: notice, tolerance: { remove: function () { tab.hasForm = false; } } };
  var elements = { "main": main, "link[rel=alternate]": { href: "/incidents/1/events" } };
  var listeners = {};
  var document = {
    hidden: Boolean(isHidden),
    addEventListener: function (name, listener) { listeners[name] = listener; },
    getElementById: function (id) { return byId[id] || null; },
    querySelector: function (selector) { return elements[selector] || null; },
  };

  function setTimeout(run, ms) {
    var timer = { at: tab.now + ms, run: run };
    timers.push(timer);
    return timer;
  }

  function clearTimeout(timer) { remove(timers, timer); }

  function remove(list, item) {
    if (list.indexOf(item) >= 0) list.splice(list.indexOf(item), 1);
  }

  function XMLHttpRequest() {
    var request = this;
    request.setRequestHeader = function () {};
    request.open = function (method, url) {
      if (method + url === "GET/incidents/1/events") return makeStream(request);
      expectEqual(method + url, "GET/pages/incidents/1");
      makePageLoad(request);
    };
  }

  // Once it has begun, the server pings it every 15 seconds.
  function makeStream(stream) {
    var timer;
    function ping() {
      stream.receive(": ping\n\n");
      timer = setTimeout(ping, 15000);
    }

    stream.status = 0;
    stream.responseText = "";
    stream.send = function () { tab.streams.push(stream); };
    stream.receive = function (text) {
      if (stream.isSilent) return;
      stream.responseText += text;
      stream.onprogress();
    };

    // An event may arrive in pieces.
    stream.announce = function () {
      stream.status = 200;
      if (!timer) stream.receive(": open\nheartbeat: 15000\n\n");
      timer = timer || setTimeout(ping, 15000);
      stream.receive("event: cha");
      stream.receive("nged\ndata: 1\n\n");
    };

    stream.refuse = function (status) {
      stream.status = status;
      stream.receive('{"error":"refused"}');
      stream.drop();
    };

    stream.goSilent = function () { stream.isSilent = true; };
    stream.abort = function () {
      stream.status = 0;
      stream.drop();
    };

    stream.drop = function () {
      if (tab.streams.indexOf(stream) < 0) return;
      clearTimeout(timer);
      remove(tab.streams, stream);
      if (stream.onloadend) stream.onloadend();
    };
  }

  function makePageLoad(request) {
    var timer;
    request.send = function () {
      tab.requests.push(request);
      if (request.timeout) timer = setTimeout(function () { request.end(0); }, request.timeout);
    };

    // The status is 0 if there's no response.
    request.end = function (status, page) {
      clearTimeout(timer);
      remove(tab.requests, request);
      request.status = status;
      request.response = request.responseType === "document" && page || null;
      request.onloadend();
    };
  }

  tab.isHidden = function () { return document.hidden; };
  tab.setHidden = function (hidden) {
    if (document.hidden === hidden) return;
    document.hidden = hidden;
    if (listeners.visibilitychange) listeners.visibilitychange();
  };

  tab.notice = function () { return notice.hidden ? "" : notice.textContent; };
  tab.wait = function (ms) {
    for (var end = tab.now + ms; ; timers.shift().run()) {
      timers.sort(function (a, b) { return a.at - b.at; });
      tab.now = Math.min(end, timers.length ? timers[0].at : end);
      if (!timers.length || timers[0].at > end) return;
    }
  };

  var location = { href: "/pages/incidents/1" };
  runScript(document, location, setTimeout, clearTimeout, XMLHttpRequest);
  return tab;
}

// A page that has a main element, and one with this id if there's any. An incident's page has a
// "notice", and the page that says there's no such incident has "missing".
function pageOf(content, ownId) {
  return {
    getElementById: function (id) { return id === ownId ? {} : null; },
    querySelector: function (selector) { return selector === "main" ? { content: content } : null; },
  };
}

function expectEqual(found, wanted) {
  if (found !== wanted) throw new Error("found '" + found + "', wanted '" + wanted + "'");
}
