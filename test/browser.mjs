// A stand-in for a browser, with just what the page's script uses. It runs the script that the
// server sent, and takes its forms and ids from the server's HTML. Its requests are real.
import assert from "node:assert/strict";
import { setTimeout as sleep } from "node:timers/promises";
import vm from "node:vm";

const origin = process.env.URL;

const attribute = (tag, name) => tag.match(new RegExp(`\\s${name}="([^"]*)"`))?.[1] ?? null;

const textOf = (html) => html.replace(/<[^>]*>/g, " ").replace(/\s+/g, " ").trim();

// What an input adds to its form. A checkbox adds nothing unless it's ticked.
function fieldsOf(input, typed) {
  const name = attribute(input, "name");
  if (attribute(input, "type") !== "checkbox") return [[name, typed[name] ?? ""]];
  const isTicked = typed[name] ?? /\schecked\b/.test(input);
  return isTicked ? [[name, attribute(input, "value") ?? "on"]] : [];
}

const maxConnections = 6;

// Its tabs share one cookie, and six connections.
export class Browser {
  cookie = "";
  tabs = new Set();
  hasChannels = true; // Safari had no BroadcastChannel until 15.4.
  channels = new Set();
  timerSpeed = 1; // A long test may run the script's timers faster.
  connections = 0; // How many are in use.
  #waiting = [];

  // A test's own request, which takes none of the connections.
  async fetch(address, request = {}) {
    const headers = { origin, cookie: this.cookie };
    const reply = await fetch(origin + address, { ...request, headers });
    this.cookie = reply.headers.get("set-cookie")?.split(";")[0] ?? this.cookie;
    return reply;
  }

  // A tab's request waits for a connection, and keeps it until the reply has ended or is aborted.
  async send(address, request) {
    if (this.connections < maxConnections) this.connections += 1;
    else await new Promise((resume) => this.#waiting.push(resume));

    let ended;
    try {
      const reply = await this.fetch(address, request);
      ended = reply.clone().arrayBuffer().catch(() => {});
      return reply;
    } finally {
      Promise.resolve(ended).then(() => this.#freeConnection());
    }
  }

  #freeConnection() {
    if (this.#waiting.length > 0) this.#waiting.shift()();
    else this.connections -= 1;
  }

  // Brings these tabs into view, side by side, and puts the rest out of view.
  show(...chosen) {
    for (const tab of this.tabs) if (!chosen.includes(tab)) tab.setInView(false);
    for (const tab of chosen) tab.setInView(true);
  }
}

export class Tab {
  #visit; // Aborting it stops the page's requests and timers.
  isInView = true;
  loads = 0;
  events = 0; // How many the script has been given.
  lists = []; // Each list of audits that it has shown, as HTML.

  // A test may replace this, to hold up or break the script's requests.
  network = (_address, send) => send();

  constructor(browser) {
    this.browser = browser;
    browser.tabs.add(this);
  }

  async visit(address) {
    this.#visit?.abort();
    const { signal } = (this.#visit = new AbortController());
    const html = await (await this.browser.send(address)).text();
    if (signal.aborted) return this; // It was closed, or sent elsewhere, as it loaded.

    const [, markup, script] = html.match(/^(.*)<script>(.*)<\/script>/s);
    const page = (this.page = { markup, elements: {}, listeners: {}, typed: {} });
    for (const [, id] of markup.matchAll(/\sid="([^"]*)"/g)) page.elements[id] = this.#element();
    this.loads += 1;

    const send = async (address, request) =>
      this.network(address, () => this.browser.send(address, { signal, ...request }));

    const tab = this;
    const assign = (next) => void (signal.aborted || this.visit(next));
    const location = { search: new URL(address, origin).search, assign };
    vm.runInNewContext(script, {
      document: {
        get hidden() {
          return !tab.isInView;
        },
        getElementById: (id) => page.elements[id] ?? null,
        addEventListener: (name, listener) => (page.listeners[name] = listener),
      },
      location,
      history: {
        replaceState: (_state, _title, next) => (location.search = new URL(next, origin).search),
      },
      fetch: send,
      setTimeout: (then, ms) =>
        setTimeout(() => signal.aborted || then(), ms / this.browser.timerSpeed).unref(),
      clearTimeout,
      BroadcastChannel: this.browser.hasChannels ? channel(this.browser, signal) : undefined,
      EventSource: eventSource(send, signal, () => (this.events += 1)),
      FormData: function (form) {
        const fields = new FormData();
        for (const [name, value] of form.fields) fields.append(name, value);
        return fields;
      },
      URLSearchParams,
    });

    return this;
  }

  #element() {
    const lists = this.lists;
    return {
      textContent: "",
      html: "",
      set innerHTML(html) {
        this.html = html;
        lists.push(html);
      },
    };
  }

  setInView(isInView) {
    if (isInView === this.isInView) return;
    this.isInView = isInView;
    if (!this.#visit?.signal.aborted) this.page?.listeners.visibilitychange?.();
  }

  // This ends the page with no warning, as a crash would.
  close() {
    this.#visit?.abort();
    this.browser.tabs.delete(this);
  }

  get html() {
    const { markup, elements } = this.page;
    const filled = (tag, id) => tag + elements[id].html + elements[id].textContent;
    return markup.replace(/<style>.*<\/style>/s, "").replace(/<[^>]* id="([^"]*)"[^>]*>/g, filled);
  }

  get text() {
    return textOf(this.html);
  }

  // Follows the first link that has this text.
  follow(label) {
    const address = this.html.match(new RegExp(`<a href=['"]([^'"]*)['"]>${label}</a>`))?.[1];
    assert(address, `there's no link "${label}" in: ${this.text}`);
    return this.visit(address);
  }

  // Fills in the page's inputs, by name. A checkbox takes true or false.
  type(values) {
    for (const [name, value] of Object.entries(values)) {
      this.page.typed[name] = value;
      this.page.listeners.input?.();
    }
  }

  // Fills in the first form that has this button, and presses it.
  async press(label, values = {}) {
    this.type(values);
    const { typed } = this.page;
    const forms = this.html.match(/<form.*?<\/form>/gs);
    const form = forms.find((it) => it.includes(`>${label}</button>`));
    assert(form, `there's no button "${label}" in: ${this.text}`);
    const tag = form.match(/<form[^>]*>/)[0];
    const button = form.match(new RegExp(`<button[^>]*>${label}<`))[0];
    const inputs = form.match(/<input[^>]*>/g) ?? [];

    let isPrevented = false;
    const handled = this.page.listeners.submit({
      preventDefault: () => (isPrevented = true),
      submitter: { getAttribute: (name) => attribute(button, name) },
      target: {
        getAttribute: (name) => attribute(tag, name),
        matches: (selector) => selector === `.${attribute(tag, "class")}`,
        enctype: attribute(tag, "enctype") ?? "application/x-www-form-urlencoded",
        fields: inputs.flatMap((input) => fieldsOf(input, typed)),
        reset: () => inputs.forEach((input) => delete typed[attribute(input, "name")]),
      },
    });

    assert(isPrevented, "the browser would have sent the form itself");
    await handled;
  }
}

// A message reaches the browser's other open pages a little later, in the order it was posted.
function channel({ channels }, signal) {
  return class BroadcastChannel extends EventTarget {
    constructor(name) {
      super();
      this.name = name;
      channels.add(this);
      signal.addEventListener("abort", () => channels.delete(this));
    }

    postMessage(data) {
      for (const other of channels) {
        if (other === this || other.name !== this.name) continue;
        const event = new MessageEvent("message", { data: structuredClone(data) });
        setTimeout(() => channels.has(other) && other.dispatchEvent(event), 5);
      }
    }
  };
}

// As in a browser, a stream that breaks is opened again, and one that's refused stays closed.
function eventSource(send, visitSignal, countEvent) {
  return class EventSource extends EventTarget {
    static CONNECTING = 0;
    static OPEN = 1;
    static CLOSED = 2;
    readyState = EventSource.CONNECTING;
    #closing = new AbortController();

    constructor(address) {
      super();
      visitSignal.addEventListener("abort", () => this.close(), { signal: this.#closing.signal });
      if (!visitSignal.aborted) this.#connect(address);
    }

    close() {
      this.readyState = EventSource.CLOSED;
      this.#closing.abort();
    }

    async #connect(address) {
      const { signal } = this.#closing;
      while (!signal.aborted) {
        const reply = await send(address, { signal }).catch(() => null);
        if (reply && !signal.aborted) {
          const isStream = reply.headers.get("content-type")?.startsWith("text/event-stream");
          if (reply.status !== 200 || !isStream) return this.#fail(EventSource.CLOSED);
          this.readyState = EventSource.OPEN;
          await this.#read(reply.body).catch(() => {});
        }

        this.#fail(EventSource.CONNECTING);
        await sleep(200);
      }
    }

    async #read(body) {
      let unread = "";
      for await (const text of body.pipeThrough(new TextDecoderStream())) {
        const events = (unread + text).split("\n\n");
        unread = events.pop();

        // A browser drops an event that has no data field.
        for (const event of events.filter((it) => /^data(:|$)/m.test(it))) {
          if (this.#closing.signal.aborted) return;
          countEvent();
          this.dispatchEvent(new Event(event.match(/^event: ?(.*)$/m)?.[1] ?? "message"));
        }
      }
    }

    #fail(state) {
      if (this.#closing.signal.aborted) return;
      this.readyState = state;
      this.dispatchEvent(new Event("error"));
    }
  };
}
