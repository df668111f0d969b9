// Keeps an incident's page up to date, and says so whenever it may not be.
const notice = document.getElementById("notice");
const events = document.querySelector("link[rel=alternate]").href;
let isConnected = true, isStale = false, isLoading = false, hasFailed = false;

function showNotice() {
  notice.hidden = isConnected && !hasFailed && !isLoading;
  notice.textContent = isConnected && !hasFailed
    ? "Updating…"
    : "This page may be out of date. Trying again…";
}

// Changes that arrive during a load lead to just one more.
async function refresh() {
  isStale = true;
  if (isLoading) return;
  isLoading = true;
  while (isStale) {
    isStale = false;
    showNotice();
    try {
      const response = await fetch(location.href, { cache: "no-store" });
      if (!response.ok) throw new Error(`status ${response.status}`);
      const page = new DOMParser().parseFromString(await response.text(), "text/html");
      document.querySelector("main").replaceWith(page.querySelector("main"));
      hasFailed = false;
    } catch {
      hasFailed = isStale = true;
      showNotice();
      await new Promise(resume => setTimeout(resume, 5000));
    }
  }

  isLoading = false;
  showNotice();
}

function listen() {
  const source = new EventSource(events);
  source.addEventListener("changed", () => {
    isConnected = true;
    refresh();
  });

  // A browser's own retries stop for good at an error from a proxy, as during a deploy.
  source.onerror = () => {
    source.close();
    isConnected = false;
    showNotice();
    setTimeout(listen, 3000);
  };
}

listen();
