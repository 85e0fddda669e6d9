// Tests of src/dashboard.js, which page.sh runs. They share one server and one account.
import assert from "node:assert/strict";
import { spawn } from "node:child_process";
import { once } from "node:events";
import { test } from "node:test";
import { setTimeout as sleep } from "node:timers/promises";
import { Browser, Tab } from "./browser.mjs";

const login = { name: "ann", password: "a long password" };
const lossy = { sender: new Blob(["1,1,a\n1,1,b\n"]), receiver: new Blob(["1,1,a\n"]) };
const ann = new Browser();
let server;

async function until(condition, describe) {
  const deadline = Date.now() + 20_000;
  while (!(await condition())) {
    assert(Date.now() < deadline, describe());
    await sleep(20);
  }
}

const shows = (tab, text) =>
  until(() => tab.text.includes(text), () => `expected "${text}" in: ${tab.text}`);

async function startServer() {
  server = spawn(process.env.PROGRAM, { stdio: "ignore", timeout: 300_000 });
  await until(() => ann.fetch("/healthz").catch(() => false), () => "the server didn't start");
}

async function killServer() {
  server.kill("SIGKILL");
  await once(server, "exit");
}

// The tab closes when its test ends.
function newTab(context, browser = ann) {
  const tab = new Tab(browser);
  context.after(() => tab.close());
  return tab;
}

await startServer();

await test("an engineer signs up, logs out and logs in", async (context) => {
  const tab = await newTab(context).visit("/");
  await tab.press("Sign up", login);
  await shows(tab, "No audits yet.");

  await tab.press("Log out");
  await shows(tab, "Log in");
  await tab.press("Log in", login);
  await shows(tab, "No audits yet.");
});

await test("an engineer uploads a pair, sees its findings and deletes it", async (context) => {
  const tab = await newTab(context).visit("/");
  await tab.press("Audit", { name: "smoke", ...lossy });
  await shows(tab, "smoke Faults found.");
  await shows(tab, "sender cycle 1: this beat was dropped");

  await tab.press("Delete");
  await shows(tab, "No audits yet.");
});

await test("a form that's refused or not answered says so", async (context) => {
  const tab = await newTab(context).visit("/");
  await tab.press("Audit", { ...lossy, receiver: new Blob(["1,1,oops"]) });
  await shows(tab, "line 1 of the receiver trace: the payload must be in hex");

  tab.network = (address, send) => (address === "/audits" ? Promise.reject(new TypeError()) : send());
  await tab.press("Audit", lossy);
  await shows(tab, "The server didn't answer.");
  assert.equal(tab.loads, 1);
});

await killServer();
