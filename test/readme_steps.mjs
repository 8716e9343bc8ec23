#!/usr/bin/env node
// Follows README.md's opening steps on the built server, as a newcomer would. Run it with
// `stet test --thorough --scripts`. Without --thorough it gets a development build, which prints
// mail in some cases where the one from `stet build` refuses to.
import assert from "node:assert/strict";
import { spawn } from "node:child_process";
import { mkdirSync, readFileSync, symlinkSync } from "node:fs";
import { setTimeout as sleep } from "node:timers/promises";

const { PATH, PORT, PROGRAM } = process.env;

// The steps are read from the README, so that the two can't drift apart.
const readme = readFileSync(new URL("../README.md", import.meta.url), "utf8");
const [build, ...rest] = readme.match(/(^ {4}.*\n)+/m)[0].trim().split(/\n */);
const start = rest.join("\n");
const address = readme.match(/^Open (http\S+)/m)[1].replace(":8080", `:${PORT ?? 8080}`);

// The test runner has done the build, and has found a free port to use in place of 8080.
assert.equal(build, "stet build");
mkdirSync("tmp");
symlinkSync(PROGRAM, "tmp/main");
const server = spawn("sh", ["-c", start], { env: { PATH, PORT }, detached: true });

let terminal = "";
for (const stream of [server.stdout, server.stderr]) stream.on("data", text => terminal += text);
for (const signal of ["SIGINT", "SIGTERM"]) process.on(signal, () => process.exit(1));
process.on("exit", code => {
  if (code !== 0) console.error(`The server printed:\n${terminal}`);
  if (server.exitCode === null) process.kill(-server.pid, "SIGKILL");
});

async function until(what, hasHappened) {
  const deadline = Date.now() + 30_000;
  while (!hasHappened()) {
    assert.ok(Date.now() < deadline, `gave up waiting for ${what}`);
    await sleep(20);
  }
}

// Someone's browser, which calls the exports as the page does.
class Browser {
  cookie = "";

  async call(name, args = {}) {
    const reply = await fetch(`${address}/_calls/${name}`, {
      method: "POST",
      headers: {
        "Content-Type": "application/json",
        "Idempotency-Key": crypto.randomUUID(),
        Cookie: this.cookie,
      },
      body: JSON.stringify(args),
    });
    const body = await reply.json();
    if (!reply.ok) throw new Error(`${name} was refused: ${body.message ?? body.error}`);
    this.cookie = reply.headers.getSetCookie().map(it => it.split(";")[0]).join("; ") || this.cookie;
    return body;
  }
}

async function signedIn(email, password) {
  const browser = new Browser();
  await browser.call("account/sign_in", { email, password });
  return browser;
}

const printedLinks = () => [...terminal.matchAll(/mail: +"(http\S+)"\n/g)].map(it => it[1]);

async function linkPrintedBy(step) {
  const earlier = printedLinks().length;
  await step();
  await until("a link to be printed", () => printedLinks().length > earlier);
  return printedLinks()[earlier];
}

await until("the server to start", () => /^ready /m.test(terminal));
const director =
  await signedIn(start.match(/ADMIN_EMAIL=(\S+)/)[1], start.match(/ADMIN_PASSWORD=(\S+)/)[1]);

const addHotel = name => director.call("hotels/add", { details: { name, town: "Leeds" } });
const invite = (name, email, hotel_id) =>
  director.call("people/invite", { invitation: { name, email, job: { role: "manager", hotel_id } } });
const listed = async email => (await director.call("people/list")).find(it => it.email === email);

// An invitation prints a link.
const abbey = await addHotel("Abbey");
await linkPrintedBy(() => invite("Ann", "ann@example.com", abbey));
assert.equal((await listed("ann@example.com")).access, "invited");

assert.equal(printedLinks().length, 1);
process.exit(0);
