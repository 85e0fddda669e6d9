const problem = document.getElementById("problem");
const list = document.getElementById("audits");

let edits = 0;
document.addEventListener("input", () => (edits += 1));

// Sends each form to its JSON route, and shows the server's message if it's refused.
document.addEventListener("submit", async (event) => {
  event.preventDefault();
  const form = event.target;
  const url = event.submitter?.getAttribute("formaction") ?? form.getAttribute("action");
  const fields = new FormData(form);
  const body = form.enctype === "multipart/form-data" ? fields : new URLSearchParams(fields);
  const request = form.matches(".delete") ? { method: "DELETE" } : { method: "POST", body };
  const editsWhenSent = edits;
  problem.textContent = "";
  try {
    const reply = await fetch(url, request);
    if (!reply.ok) {
      problem.textContent = (await reply.json()).message;
    } else if (url.startsWith("/audits")) {
      // Loading the page again would lose the next pair, whether it's being chosen or being sent.
      if (edits === editsWhenSent) form.reset();
      history.replaceState(null, "", "/");
      refresh();
    } else {
      location.assign("/");
    }
  } catch {
    problem.textContent = "The server didn't answer. Please try again.";
  }
});

// One fetch runs at a time, so that an old list can't replace a newer one.
let isStale = false;
let isFetching = false;

async function refresh() {
  isStale = true;
  if (isFetching) return;
  isFetching = true;
  while (isStale) {
    isStale = false;
    try {
      const reply = await fetch("/audit-list" + location.search);
      if (reply.status === 401 || reply.status === 400) return location.assign("/");
      if (!reply.ok) throw new Error(reply.statusText);
      list.innerHTML = await reply.text();
    } catch {
      isStale = true;
      await new Promise((resume) => setTimeout(resume, 2000));
    }
  }
  isFetching = false;
}

// The browser reconnects by itself, unless it was refused.
function listen() {
  const events = new EventSource("/events");
  events.addEventListener("changed", refresh);
  events.addEventListener("error", () => {
    if (events.readyState !== EventSource.CLOSED) return;
    refresh();
    setTimeout(listen, 5000);
  });
}

if (list) listen();
