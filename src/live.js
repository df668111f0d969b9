// Keeps an incident's page up to date, and says so whenever it may not be.
// This is ES5, since test/live.py runs it in an engine that knows nothing later.
var notice = document.getElementById("notice");
var events = document.querySelector("link[rel=alternate]").href;
var isConnected = true, isStale = false, isLoading = false, hasFailed = false;

function showNotice() {
  notice.hidden = isConnected && !hasFailed && !isLoading;
  notice.textContent = isConnected && !hasFailed
    ? "Updating…"
    : "This page may be out of date. Trying again…";
}

// Changes that arrive during a load lead to just one more.
function refresh() {
  isStale = true;
  if (!isLoading) load();
}

function load() {
  isLoading = true;
  isStale = false;
  showNotice();

  var request = new XMLHttpRequest();
  request.open("GET", location.href);
  request.setRequestHeader("Cache-Control", "no-cache");
  request.responseType = "document";
  request.timeout = 130000;  // The server gives up after two minutes.
  request.onloadend = function () {
    // A proxy or a Wi-Fi portal may answer with a page that isn't ours.
    var page = request.status === 200 && request.response;
    hasFailed = !(page && page.getElementById("notice") && page.querySelector("main"));
    if (hasFailed) {
      setTimeout(load, 5000);
    } else {
      document.querySelector("main").replaceWith(page.querySelector("main"));
      isLoading = false;
      if (isStale) load();
    }

    showNotice();
  };

  request.send();
}

// An EventSource would hide the server's pings, which are how a quiet stream is told from a dead one.
function listen() {
  var stream = new XMLHttpRequest(), lastChange = -1;

  function reconnect() {
    clearTimeout(silence);
    stream.onloadend = null;
    stream.abort();
    isConnected = false;
    showNotice();
    setTimeout(listen, 3000);
  }

  // A stream begins with an event. If that doesn't come, something is holding the stream back.
  var silence = setTimeout(reconnect, 10000);
  stream.open("GET", events);
  stream.setRequestHeader("Accept", "text/event-stream");
  stream.setRequestHeader("Cache-Control", "no-cache");
  stream.onloadend = reconnect;
  stream.onprogress = function () {
    var change = stream.responseText.lastIndexOf("event: changed\n");
    if (change < 0) return;
    clearTimeout(silence);
    silence = setTimeout(reconnect, 45000);  // The server pings every 15 seconds.
    if (change === lastChange) return;
    lastChange = change;
    isConnected = true;
    refresh();
  };

  stream.send();
}

listen();
