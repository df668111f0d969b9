// A fake tab that runs the page's script, with a clock, streams and requests that a test drives.
// It has only the parts of a browser that the script uses. src/incident_pages.tests checks that the
// real pages have the elements that it looks for.
function openTab(script) {
  var tab = { shown: "as first served", streams: [], requests: [], now: 0 };
  var notice = { hidden: true, textContent: "" }, timers = [];

  var main = { replaceWith: function (other) { tab.shown = other.content; } };
  var elements = { "main": main, "link[rel=alternate]": { href: "/incidents/1/events" } };
  var document = {
    getElementById: function (id) { return id === "notice" ? notice : null; },
    querySelector: function (selector) { return elements[selector] || null; },
  };

  function setTimeout(run, ms) {
    var timer = { at: tab.now + ms, run: run };
    timers.push(timer);
    return timer;
  }

  function clearTimeout(timer) { remove(timers, timer); }

  function remove(list, item) {
    if (list.indexOf(item) >= 0) list.splice(list.indexOf(item), 1);
  }

  function EventSource(url) {
    var source = this, listeners = {};
    expectEqual(url, "/incidents/1/events");
    source.addEventListener = function (name, listener) { listeners[name] = listener; };
    source.close = function () { remove(tab.streams, source); };
    source.announce = function () { if (!source.isSilent) listeners.changed(); };
    source.drop = function () { source.onerror(); };
    source.goSilent = function () { source.isSilent = true; };
    tab.streams.push(source);
  }

  function XMLHttpRequest() {
    var request = this, timer;
    request.setRequestHeader = function () {};
    request.open = function (method, url) { expectEqual(method + url, "GET/pages/incidents/1"); };
    request.send = function () {
      tab.requests.push(request);
      if (request.timeout) timer = setTimeout(function () { request.end(0); }, request.timeout);
    };

    // The status is 0 if there's no response.
    request.end = function (status, page) {
      clearTimeout(timer);
      remove(tab.requests, request);
      request.status = status;
      request.response = request.responseType === "document" && page || null;
      request.onloadend();
    };
  }

  tab.notice = function () { return notice.hidden ? "" : notice.textContent; };
  tab.wait = function (ms) {
    for (var end = tab.now + ms; ; timers.shift().run()) {
      timers.sort(function (a, b) { return a.at - b.at; });
      tab.now = Math.min(end, timers.length ? timers[0].at : end);
      if (!timers.length || timers[0].at > end) return;
    }
  };

  var names = "document, location, setTimeout, clearTimeout, EventSource, XMLHttpRequest";
  var location = { href: "/pages/incidents/1" };
  Function(names, script)(document, location, setTimeout, clearTimeout, EventSource, XMLHttpRequest);
  return tab;
}

// A page that has a main element. Only an incident's page has a notice.
function pageOf(content, hasNotice) {
  return {
    getElementById: function (id) { return id === "notice" && hasNotice ? {} : null; },
    querySelector: function (selector) { return selector === "main" ? { content: content } : null; },
  };
}

function expectEqual(found, wanted) {
  if (found !== wanted) throw new Error("found '" + found + "', wanted '" + wanted + "'");
}
