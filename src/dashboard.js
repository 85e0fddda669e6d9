const problem = document.getElementById("problem");
const notice = document.getElementById("notice");
const list = document.getElementById("audits");

let edits = 0;
document.addEventListener("input", () => (edits += 1));

// Sends each form to its JSON route, and shows the server's message if it's refused.
document.addEventListener("submit", async (event) => {
  event.preventDefault();
  const form = event.target;
  const url = event.submitter?.getAttribute("formaction") ?? form.getAttribute("action");
  const fields = new FormData(form);
  const body = form.enctype === "multipart/form-data" ? fields : new URLSearchParams(fields);
  const request = form.matches(".delete") ? { method: "DELETE" } : { method: "POST", body };
  const editsWhenSent = edits;
  problem.textContent = notice.textContent = "";
  try {
    const reply = await fetch(url, request);
    if (!reply.ok) {
      problem.textContent = (await reply.json()).message;
    } else if (url.startsWith("/audits")) {
      // Loading the page again would lose the next pair, whether it's being chosen or being sent.
      if (edits === editsWhenSent) form.reset();
      history.replaceState(null, "", "/");
      refresh();
      if (fields.has("make_room")) showDeleted((await reply.json()).deleted.length);
    } else {
      location.assign("/");
    }
  } catch {
    problem.textContent = "The server didn't answer. Please try again.";
  }
});

// The oldest audits are often on another page of the list, where nobody would see them go.
function showDeleted(count) {
  const audits = count === 1 ? "audit" : "audits";
  if (count > 0) notice.textContent = `Deleted ${count} old ${audits} to make room.`;
}

// One fetch runs at a time, so that an old list can't replace a newer one.
let isStale = false;
let isFetching = false;
let shown;

async function refresh() {
  isStale = true;
  if (isFetching) return;
  isFetching = true;
  while (isStale) {
    isStale = false;
    try {
      const reply = await fetch("/audit-list" + location.search);
      if (reply.status === 401 || reply.status === 400) return location.assign("/");
      if (!reply.ok) throw new Error(reply.statusText);
      const html = await reply.text();
      if (html !== shown) list.innerHTML = shown = html; // Redrawing loses focus and selection.
    } catch {
      isStale = true;
      await new Promise((resume) => setTimeout(resume, 2000));
    }
  }
  isFetching = false;
}

// A browser's tabs share six connections, and a stream keeps one for as long as it's open. So of
// the tabs in view, only the four that came into view last have a stream, and the rest poll.
const maxStreams = 4;
const newerTabsInView = new Set();
let events;
let timer;

// A stream begins with an event, so a tab catches up as soon as it opens one.
function listen() {
  events?.close();
  clearTimeout(timer);
  if (document.hidden) return;
  if (newerTabsInView.size >= maxStreams) return poll(2000);

  events = new EventSource("/events");
  events.addEventListener("changed", refresh);

  // The browser reconnects by itself, unless it was refused.
  events.addEventListener("error", () => {
    if (events.readyState === EventSource.CLOSED) poll(5000);
  });
}

function poll(wait) {
  refresh();
  timer = setTimeout(listen, wait);
}

// Each tab tells the others when it comes into view or leaves it. One that crashes can't, but that
// only makes another poll when it needn't.
function listenWhileInView() {
  const id = Math.random();
  const channel = globalThis.BroadcastChannel && new BroadcastChannel("tabs in view");
  channel?.addEventListener("message", ({ data: other }) => {
    if (other.hidden) return newerTabsInView.delete(other.id);
    newerTabsInView.add(other.id);
    if (newerTabsInView.size === maxStreams) listen();
  });

  const announce = () => {
    channel?.postMessage({ id, hidden: document.hidden });
    newerTabsInView.clear();
    listen();
  };

  document.addEventListener("visibilitychange", announce);
  announce();
}

if (list) listenWhileInView();
