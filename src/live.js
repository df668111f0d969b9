// Keeps an incident's page up to date, and says so whenever it may not be.
// This is ES5, since test/live.py runs it in an engine that knows nothing later.
var notice = document.getElementById("notice");
var events = document.querySelector("link[rel=alternate]").href;
var isConnected = true, isStale = false, isLoading = false, hasFailed = false, isGone = false;
var stream = null, timer = null;  // The timer gives up on the stream, or begins the next.

function showNotice() {
  notice.hidden = isConnected && !hasFailed && !isLoading;
  notice.textContent = isConnected && !hasFailed
    ? "Updating…"
    : "This page may be out of date. Trying again…";
}

// Changes that arrive during a load lead to just one more.
function refresh() {
  isStale = true;
  if (!isLoading) load();
}

function load() {
  isLoading = true;
  isStale = false;
  showNotice();

  var request = new XMLHttpRequest();
  request.open("GET", location.href);
  request.setRequestHeader("Cache-Control", "no-cache");
  request.responseType = "document";
  request.timeout = 130000;  // The server gives up after two minutes.
  request.onloadend = function () {
    // A proxy or a Wi-Fi portal may answer with a page that isn't ours, even with 404.
    var page = request.response;
    if (request.status === 404 && page && page.getElementById("missing")) return showGone(page);
    hasFailed = !(request.status === 200 && page && page.getElementById("notice")
      && page.querySelector("main"));
    if (hasFailed) {
      setTimeout(load, 5000);
    } else {
      document.querySelector("main").replaceWith(page.querySelector("main"));
      isLoading = false;
      if (isStale) load();
    }

    showNotice();
  };

  request.send();
}

// An incident that's been removed never comes back, so there's nothing more to try.
function showGone(page) {
  isGone = true;
  hangUp();
  notice.hidden = true;
  document.querySelector("main").replaceWith(page.querySelector("main"));
  var form = document.getElementById("tolerance");
  if (form) form.remove();
}

function hangUp() {
  clearTimeout(timer);
  if (stream) {
    stream.onloadend = null;
    stream.abort();
  }

  isConnected = false;
  showNotice();
}

function reconnect() {
  hangUp();
  timer = setTimeout(listen, 3000);
}

// An EventSource would hide the server's pings, which tell a quiet stream from a dead one.
function listen() {
  var lastChange = -1;

  // A stream begins with an event. If that doesn't come, something is holding the stream back.
  timer = setTimeout(reconnect, 10000);
  stream = new XMLHttpRequest();
  stream.open("GET", events);
  stream.setRequestHeader("Accept", "text/event-stream");
  stream.setRequestHeader("Cache-Control", "no-cache");
  stream.onloadend = function () {
    // The incident may be gone, but only its page can show that this 404 is the server's.
    var mayBeGone = stream.status === 404;
    reconnect();
    if (mayBeGone) refresh();
  };

  stream.onprogress = function () {
    var change = stream.responseText.lastIndexOf("event: changed\n");
    if (change < 0) return;
    clearTimeout(timer);
    timer = setTimeout(reconnect, 45000);  // The server pings every 15 seconds.
    if (change === lastChange) return;
    lastChange = change;
    isConnected = true;
    refresh();
  };

  stream.send();
}

// A browser's tabs may share just six connections to the server, so a hidden one gives its own up.
document.addEventListener("visibilitychange", function () {
  if (isGone) return;
  hangUp();
  if (!document.hidden) listen();
});

if (!document.hidden) listen();
