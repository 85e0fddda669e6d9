// Tests of src/dashboard.js, which page.sh runs. They share one server, and most share one account.
import assert from "node:assert/strict";
import { spawn } from "node:child_process";
import { once } from "node:events";
import { test } from "node:test";
import { setTimeout as sleep } from "node:timers/promises";
import { Browser, Tab } from "./browser.mjs";

const login = { name: "ann", password: "a long password" };
const lossy = { sender: new Blob(["1,1,a\n1,1,b\n"]), receiver: new Blob(["1,1,a\n"]) };
const clean = { sender: new Blob(["1,1,a"]), receiver: new Blob(["1,1,a"]) };
const ann = new Browser();
let server;
process.on("exit", () => server.kill("SIGKILL"));

async function until(condition, describe) {
  const deadline = Date.now() + 20_000;
  while (!(await condition())) {
    assert(Date.now() < deadline, describe());
    await sleep(20);
  }
}

const shows = (tab, text) =>
  until(() => tab.text.includes(text), () => `expected "${text}" in: ${tab.text}`);

const holds = (browser, count) =>
  until(() => browser.connections === count, () => `it holds ${browser.connections} connections`);

async function startServer(settings = {}) {
  const env = { ...process.env, ...settings };
  server = spawn(process.env.PROGRAM, { env, stdio: "ignore", timeout: 300_000 });
  await until(() => ann.fetch("/healthz").catch(() => false), () => "the server didn't start");
}

async function killServer() {
  assert(server.kill("SIGKILL"), "the server had stopped by itself");
  await once(server, "exit");
}

// The tab closes when its test ends.
function newTab(context, browser = ann) {
  const tab = new Tab(browser);
  context.after(() => tab.close());
  return tab;
}

// Opens a tab, and waits for the list that its first event brings.
async function openList(context, address = "/", browser = ann) {
  const tab = await newTab(context, browser).visit(address);
  await until(() => tab.lists.length > 0, () => "the page never showed a list");
  return tab;
}

const lose = () => Promise.reject(new TypeError("the connection broke"));
const refuse = () => new Response("busy", { status: 503 });

// The tab's next request to this address goes to `answer`, which may pass it on.
function answerNext(tab, chosen, answer) {
  tab.network = (address, send) => {
    if (address !== chosen) return send();
    tab.network = (_address, send) => send();
    return answer(send);
  };
}

// Presses "Audit", and holds its request back until the returned function is called.
function beginUpload(tab, name) {
  let release;
  const released = new Promise((resume) => (release = resume));
  answerNext(tab, "/audits", (send) => released.then(send));
  const handled = tab.press("Audit", { name, ...lossy });
  return () => (release(), handled);
}

// Uploads a pair from outside any tab, and waits until it has been audited.
async function audit(name, browser = ann, fields = lossy) {
  const body = new FormData();
  for (const [field, value] of Object.entries({ name, ...fields })) body.append(field, value);
  const { id } = await (await browser.fetch("/audits", { method: "POST", body })).json();
  const status = async () => (await (await browser.fetch(`/audits/${id}`)).json()).status;
  await until(async () => (await status()) === "done", () => `"${name}" never finished`);
  return id;
}

// A browser of its own, with a new account.
async function signUp(name) {
  const browser = new Browser();
  await browser.fetch("/join", { method: "POST", body: new URLSearchParams({ ...login, name }) });
  return browser;
}

// Opens tabs one after another, so that only the last is in view.
async function openTabs(context, browser, count) {
  const tabs = [];
  while (tabs.length < count) {
    const tab = newTab(context, browser);
    browser.show(tab);
    tab.visit("/");
    await until(() => tab.lists.length > 0, () => `tab ${tabs.length + 1} never showed a list`);
    tabs.push(tab);
  }

  return tabs;
}

await startServer();

await test("an engineer signs up, logs out and logs in", async (context) => {
  const tab = await newTab(context).visit("/");
  await tab.press("Sign up", login);
  await shows(tab, "No audits yet.");

  await tab.press("Log out");
  await shows(tab, "Log in");
  await tab.press("Log in", login);
  await shows(tab, "No audits yet.");
});

await test("an engineer uploads a pair, sees its findings and deletes it", async (context) => {
  const tab = await newTab(context).visit("/");
  await tab.press("Audit", { name: "smoke", ...lossy });
  await shows(tab, "smoke Faults found.");
  await shows(tab, "sender cycle 1: b hadn't arrived");

  await tab.press("Delete");
  await shows(tab, "No audits yet.");
});

await test("deleting an audit doesn't cut off an upload that's on its way", async (context) => {
  await audit("unwanted");
  const tab = await openList(context);
  const finishUpload = beginUpload(tab, "on its way");
  await tab.press("Delete");
  await finishUpload();
  await shows(tab, "on its way Faults found.");
});

// Each of these starts something, and returns a function that lets it finish.
const interruptions = {
  "a delete": (tab) => () => tab.press("Delete"),
  "an earlier upload": (tab) => beginUpload(tab, "earlier upload"),
  "an audit from elsewhere": () => () => audit("from elsewhere"),
};

const unfinishedWork = {
  "a filled-in form": (tab, name) => {
    tab.type({ name, ...lossy });
    return () => tab.press("Audit");
  },
  "an upload under way": beginUpload,
};

for (const [interruption, interrupt] of Object.entries(interruptions)) {
  for (const [work, begin] of Object.entries(unfinishedWork)) {
    const name = `${work} outlasts ${interruption}`;
    await test(name, async (context) => {
      await audit(`before ${name}`);
      const tab = await openList(context);
      const [finishInterruption, finishWork] = [interrupt(tab), begin(tab, `mine: ${name}`)];
      await finishInterruption();
      await sleep(200); // Time for the page to load again, if it's going to.
      await finishWork();
      await shows(tab, `mine: ${name} Faults found.`);
    });
  }
}

await test("a form that's refused or not answered says so", async (context) => {
  const tab = await newTab(context).visit("/");
  await tab.press("Audit", { ...lossy, receiver: new Blob(["1,1,oops"]) });
  await shows(tab, "line 1 of the receiver trace: the payload must be in hex");

  answerNext(tab, "/audits", lose);
  await tab.press("Audit", lossy);
  await shows(tab, "The server didn't answer.");
  assert.equal(tab.loads, 1);

  await tab.press("Audit", { name: "second try" });
  await shows(tab, "second try Faults found.");
  assert(!tab.text.includes("The server didn't answer."));
});

await test("each open page shows audits as they finish, without loading again", async (context) => {
  const tabs = [await openList(context), await openList(context)];
  for (const name of ["first", "second"]) {
    await audit(name);
    for (const tab of tabs) await shows(tab, `${name} Faults found.`);
  }

  for (const tab of tabs) assert.equal(tab.loads, 1);
});

for (const [age, hasChannels] of [["current", true], ["old", false]]) {
  await test(`ten tabs work and catch up when looked at (${age} browser)`, async (context) => {
    const browser = Object.assign(await signUp(age), { hasChannels });
    const tabs = await openTabs(context, browser, 10);
    const [first, last] = [tabs[0], tabs[9]];
    last.press("Audit", clean);
    await shows(last, "Clean.");

    browser.show(first);
    await shows(first, "Clean.");
    first.press("Delete");
    await shows(first, "No audits yet.");

    browser.show(last);
    await shows(last, "No audits yet.");
    await openTabs(context, browser, 1);
    for (const tab of tabs) assert.equal(tab.loads, 1);
  });
}

for (const [work, begin] of Object.entries(unfinishedWork)) {
  await test(`${work} is kept while its tab is out of view`, async (context) => {
    const [first, ...others] = await openTabs(context, ann, 10);
    ann.show(first);
    const finishWork = begin(first, `kept: ${work}`);
    ann.show(others[0]);
    await audit(`away from ${work}`);

    ann.show(first);
    await shows(first, `away from ${work} Faults found.`);
    finishWork();
    await shows(first, `kept: ${work} Faults found.`);
    assert.equal(first.loads, 1);
  });
}

await test("tabs side by side each get events, whatever came and went", async (context) => {
  const tabs = await openTabs(context, ann, 10);
  const pair = [tabs[0], tabs[1]];
  ann.show(...tabs);
  await sleep(500); // Time for these two to give up their streams.
  ann.show(...pair);
  const heard = pair.map((tab) => tab.events);
  const hasHeard = (count) => pair.every((tab, at) => tab.events >= heard[at] + count);
  await until(() => hasHeard(1), () => "a tab went on polling");
  await holds(ann, 2);

  await audit("side by side");
  await until(() => hasHeard(2), () => "a tab never heard of the audit");
  for (const tab of pair) await shows(tab, "side by side Faults found.");
});

await test("ten tabs in view leave two connections, and only redraw for news", async (context) => {
  const tabs = [];
  while (tabs.length < 10) tabs.push(await openList(context));
  await sleep(2500); // Time for each tab with no stream to poll.
  await holds(ann, 4);
  for (const tab of tabs) assert.equal(tab.lists.length, 1);

  tabs[0].press("Audit", { name: "crowded", ...lossy });
  for (const tab of tabs) await shows(tab, "crowded Faults found.");
});

await test("a refused stream isn't tried again once its tab is out of view", async (context) => {
  const tab = newTab(context);
  answerNext(tab, "/events", refuse);
  await shows(await tab.visit("/"), "Faults found.");
  ann.show();
  await sleep(5500);
  assert.deepEqual({ events: tab.events, held: ann.connections }, { events: 0, held: 0 });
});

// Returns a function that draws a number below its argument. A seed always gives the same numbers.
const drawFrom = (seed) => (limit) => (seed = (seed * 48271) % 2147483647) % limit;

const finishedIn = (tab) => [...tab.text.matchAll(/(\w+) Faults found/g)].map((it) => it[1]);

// Each round rearranges the tabs, with anything from one to all of them in view, and then changes
// the audits. Several engineers do this at once, each in a browser of their own.
await test("however tabs are arranged, each in view works and is up to date", async (context) => {
  const wander = async (seed) => {
    const draw = drawFrom(seed);
    const browser = Object.assign(await signUp(`seed${seed}`), { timerSpeed: 5 });
    const tabs = [];
    let expected = [];
    for (let round = 0; round < 16; round++) {
      const where = `seed ${seed}, round ${round}`;
      if (draw(4) === 0) tabs.splice(draw(tabs.length + 1), 1)[0]?.close();
      for (let count = draw(3); count >= 0; count--) {
        const tab = newTab(context, browser);
        tab.setInView(draw(2) === 0);
        if (draw(4) === 0) answerNext(tab, "/events", [lose, refuse][draw(2)]);
        tab.visit("/");
        await until(() => tab.loads > 0, () => `${where}: tab ${tabs.length + 1} never loaded`);
        tabs.push(tab);
      }

      const [used, share] = [tabs[draw(tabs.length)], draw(4)];
      const inView = tabs.filter((tab) => tab === used || draw(3) < share);
      browser.show(...inView);
      const catchUp = () => {
        const stale = () => inView.find((tab) => `${finishedIn(tab)}` !== `${expected}`);
        return until(() => !stale(), () => `${where}: expected ${expected} in: ${stale().text}`);
      };

      await catchUp();
      const [name, action] = [`run${round}`, draw(expected.length > 0 ? 3 : 2)];
      if (action === 0) await audit(name, browser);
      if (action === 1) used.press("Audit", { name, ...lossy });
      if (action === 2) used.press("Delete");
      expected = action === 2 ? expected.slice(1) : [name, ...expected];
      await catchUp();
    }

    for (const tab of tabs) assert.equal(tab.loads, 1);
  };

  await Promise.all([1, 2, 3].map(wander));
});

await test("a slow list neither hides a newer audit nor replaces it", async (context) => {
  const tab = newTab(context);
  let release;
  answerNext(tab, "/audit-list", async (send) => {
    const list = await (await send()).text();
    await new Promise((resume) => (release = resume));
    return new Response(list);
  });

  await tab.visit("/");
  await until(() => release, () => "the page never asked for the list");
  await audit("late");
  await until(() => tab.events > 1, () => "the page never heard of the audit");
  await sleep(1000); // So that the last event comes while the old list is still held up.

  const shown = tab.lists.length;
  release();
  await until(() => tab.lists.length > shown, () => "the page stopped showing lists");
  await shows(tab, "late Faults found.");
  const hasLate = tab.lists.map((list) => list.includes("<h2>late</h2>"));
  assert.deepEqual(hasLate, hasLate.toSorted());
});

for (const [what, fail] of [["lost", lose], ["refused", refuse]]) {
  await test(`a list that's ${what} is fetched again, with no further event`, async (context) => {
    await audit(`${what} list`);
    const tab = newTab(context);
    answerNext(tab, "/audit-list", fail);
    await shows(await tab.visit("/"), `${what} list Faults found.`);
    assert.deepEqual({ events: tab.events, lists: tab.lists.length }, { events: 1, lists: 1 });
  });
}

await test("the page goes on updating after the server crashes", async (context) => {
  const tab = await openList(context);
  await killServer();
  await startServer();
  await audit("restarted");
  await shows(tab, "restarted Faults found.");
  assert.equal(tab.loads, 1);
});

await test("the page listens again after its stream is refused", async (context) => {
  const tab = newTab(context);
  answerNext(tab, "/events", refuse);
  await shows(await tab.visit("/"), "Faults found.");
  await audit("refused stream");
  await shows(tab, "refused stream Faults found.");
});

await test("a page of older audits stays on them as it updates", async (context) => {
  const id = await audit("earlier run");
  await audit("later run");
  const { next } = await (await ann.fetch("/audits?limit=1")).json();
  const tab = await openList(context, `/?from=${next}`);
  await shows(tab, "earlier run");

  await ann.fetch(`/audits/${id}`, { method: "DELETE" });
  await until(() => !tab.text.includes("earlier run"), () => `it still shows: ${tab.text}`);
  assert(!tab.lists.some((list) => list.includes("later run")));
});

await test("an upload clears its form, and leads back to the newest audits", async (context) => {
  const { next } = await (await ann.fetch("/audits?limit=1")).json();
  const tab = await openList(context, `/?from=${next}`);
  await tab.press("Audit", { name: "from an older page", ...lossy });
  await shows(tab, "from an older page Faults found.");
  assert.deepEqual(tab.page.typed, {});
});

await test("an address that the list refuses leads back to the newest audits", async (context) => {
  await audit("newest");
  await shows(await newTab(context).visit("/?limit=0"), "newest Faults found.");
});

await test("a page whose session has ended goes back to the login form", async (context) => {
  const browser = new Browser();
  await browser.fetch("/login", { method: "POST", body: new URLSearchParams(login) });
  const tab = await openList(context, "/", browser);
  await browser.fetch("/logout", { method: "POST" });

  // The server might otherwise take half a minute to end the stream.
  await killServer();
  await startServer();
  await shows(tab, "Log in");
});

// A clean pair of this many bytes in all, which is padded with a comment of its own.
const padded = (name, bytes = 100_000) => ({
  name,
  sender: new Blob([`#${name}`.padEnd(bytes - 13, "."), "\n1,1,a\n"]),
  receiver: new Blob(["1,1,a\n"]),
});

const cleanIn = (tab) => [...tab.text.matchAll(/(\w+) Clean/g)].map((it) => it[1]).join(" ");

await test("an upload only makes room if its box is ticked, and says so", async (context) => {
  await killServer();
  await startServer({ QUOTA_BYTES: "350000" });
  const browser = await signUp("full");
  const tabs = [await openList(context, "/", browser), await openList(context, "/", browser)];
  const [tab] = tabs;
  const allList = (names) =>
    until(() => tabs.every((it) => cleanIn(it) === names), () => `expected ${names}: ${tab.text}`);

  await shows(tab, "Delete old audits if my storage is full");
  for (const name of ["A", "B"]) await tab.press("Audit", padded(name));
  await tab.press("Audit", { ...padded("C"), make_room: true });
  await allList("C B A");
  assert(!tab.text.includes("to make room"));

  await tab.press("Audit", padded("D"));
  await shows(tab, "Your storage is full");
  await allList("C B A");

  await tab.press("Audit", { make_room: true });
  await allList("D C B");
  await shows(tab, "Deleted 1 old audit to make room.");
  assert(!tab.text.includes("Your storage is full"));

  // The box is unticked again for the next pair.
  await tab.press("Audit", padded("E", 200_000));
  await shows(tab, "Your storage is full");
  assert(!tab.text.includes("to make room"));

  await tab.press("Audit", { make_room: true });
  await allList("E D");
  await shows(tab, "Deleted 2 old audits to make room.");
  for (const each of tabs) assert.equal(each.loads, 1);
});

await test("an older page that's emptied says so, and leads to the newest", async (context) => {
  await killServer();
  await startServer({ QUOTA_BYTES: "350000" });
  const browser = await signUp("paging");
  await audit("oldest", browser, padded("oldest", 300_000));
  for (let run = 1; run <= 50; run++) await audit(`run${run}`, browser, clean);

  const tab = await openList(context, "/", browser);
  await tab.follow("Older audits");
  await shows(tab, "oldest Clean.");
  await shows(tab, "Newest audits");

  await audit("nightly", browser, { ...padded("nightly"), make_room: "true" });
  await shows(tab, "No older audits.");
  assert(!tab.text.includes("No audits yet."));
  assert.equal(tab.loads, 2);

  await tab.follow("Newest audits");
  await shows(tab, "nightly Clean.");
  assert(!tab.text.includes("Newest audits"));
});

await killServer();
