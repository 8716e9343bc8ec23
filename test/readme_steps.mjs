#!/usr/bin/env node
// Follows README.md's example on the built server, as a newcomer would. Run it with
// `stet test --thorough --scripts`. Without --thorough it gets a development build, which prints
// mail in some cases where the one from `stet build` refuses to.
import assert from "node:assert/strict";
import { spawn } from "node:child_process";
import { mkdirSync, readFileSync, symlinkSync } from "node:fs";
import { setTimeout as sleep } from "node:timers/promises";

const { PATH, PORT, PROGRAM } = process.env;

// The steps are read from the README, so that the two can't drift apart.
const readme = readFileSync(new URL("../README.md", import.meta.url), "utf8");
const [build, ...rest] = readme.match(/(^ {4}.*\n)+/m)[0].trim().split(/\n */);
const start = rest.join("\n");
const address = readme.match(/^Open (http\S+)/m)[1].replace(":8080", `:${PORT ?? 8080}`);

// The test runner has done the build, and has found a free port to use in place of 8080.
assert.equal(build, "stet build");
mkdirSync("tmp");
symlinkSync(PROGRAM, "tmp/main");
const server = spawn("sh", ["-c", start], { env: { PATH, PORT }, detached: true });

let terminal = "";
for (const stream of [server.stdout, server.stderr]) stream.on("data", text => terminal += text);
for (const signal of ["SIGINT", "SIGTERM"]) process.on(signal, () => process.exit(1));
process.on("exit", code => {
  if (code !== 0) console.error(`The server printed:\n${terminal}`);
  if (server.exitCode === null) process.kill(-server.pid, "SIGKILL");
});

async function until(what, hasHappened) {
  const deadline = Date.now() + 30_000;
  while (!hasHappened()) {
    assert.ok(Date.now() < deadline, `gave up waiting for ${what}`);
    await sleep(20);
  }
}

// Someone's browser, which calls the exports as the page does.
class Browser {
  cookie = "";

  async call(name, args = {}) {
    const reply = await fetch(`${address}/_calls/${name}`, {
      method: "POST",
      headers: {
        "Content-Type": "application/json",
        "Idempotency-Key": crypto.randomUUID(),
        Cookie: this.cookie,
      },
      body: JSON.stringify(args),
    });
    const body = await reply.json();
    if (!reply.ok) throw new Error(`${name} was refused: ${body.message ?? body.error}`);
    const cookies = reply.headers.getSetCookie().map(it => it.split(";")[0]);
    if (cookies.length > 0) this.cookie = cookies.join("; ");
    return body;
  }
}

async function signedIn(email, password) {
  const browser = new Browser();
  await browser.call("account/sign_in", { email, password });
  return browser;
}

const printedLinks = () => [...terminal.matchAll(/mail: +"(http\S+)"\n/g)].map(it => it[1]);

async function linkPrintedBy(step) {
  const earlier = printedLinks().length;
  await step();
  await until("a link to be printed", () => printedLinks().length > earlier);
  return printedLinks()[earlier];
}

// Opens a link just as it was printed, and then does what the form there does.
async function choosePassword(link, password) {
  const [page, code] = link.split("#");
  assert.equal(page, `${address}/reset`);
  const reply = await fetch(link);
  assert.ok(reply.ok && (await reply.text()).includes("Hotel Category League"), "it opens the app");
  await new Browser().call("reset/set_password", { code, password });
}

await until("the server to start", () => /^ready /m.test(terminal));
const director =
  await signedIn(start.match(/ADMIN_EMAIL=(\S+)/)[1], start.match(/ADMIN_PASSWORD=(\S+)/)[1]);

const addHotel = name => director.call("hotels/add", { details: { name, town: "Leeds" } });
const invite = (name, email, hotel_id) => director.call("people/invite", {
  invitation: { name, email, job: { role: "manager", hotel_id } },
});
const listed = async email => (await director.call("people/list")).find(it => it.email === email);

// An invitation prints a link.
const abbey = await addHotel("Abbey");
const invitation = await linkPrintedBy(() => invite("Ann", "ann@example.com", abbey));
assert.equal((await listed("ann@example.com")).access, "invited");

// The link opens the running app, and works once.
await choosePassword(invitation, "her-first-password");
await assert.rejects(choosePassword(invitation, "another-password"), /This link has been used/);
let ann = await signedIn("ann@example.com", "her-first-password");
assert.equal((await ann.call("account/me")).hotel_id, abbey);

// A password reset prints a link too.
const reset =
  await linkPrintedBy(() => new Browser().call("reset/send_link", { email: "ann@example.com" }));
await choosePassword(reset, "her-second-password");
ann = await signedIn("ann@example.com", "her-second-password");

// So does an invitation that's sent again.
const bridge = await addHotel("Bridge");
await linkPrintedBy(() => invite("Bo", "bo@example.com", bridge));
const { id } = await listed("bo@example.com");
const reminder = await linkPrintedBy(() => director.call("people/invite_again", { id }));
await choosePassword(reminder, "his-first-password");
const bo = await signedIn("bo@example.com", "his-first-password");

// The league goes on to close last month, on the two suggestions that the README picks.
const ratio = { top: "room nights sold", bottom: "room nights available", multiplier: "hundred" };
for (const definition of [
  { name: "Occupancy", unit: "%", better: "higher", precision: "tenths", lowest: 0, highest: 100, ratio },
  { name: "Room turnaround", unit: "min", better: "lower", precision: "whole", lowest: 1, highest: 240 },
]) {
  await director.call("measures/add", { definition });
}

const due = new Date().toISOString().slice(0, 10);
const month = new Date(new Date().setUTCDate(0)).toISOString().slice(0, 7);
await director.call("months/open", { month, due });

for (const [manager, hotel] of [[ann, "Abbey"], [bo, "Bridge"]]) {
  const [top, bottom, typed] = readme.match(`\n +\\| ${hotel} \\| (.*) \\|`)[1].split(" | ");
  const { hotel_id, sheet } = await manager.call("reports/mine");
  const entries = [{ ...sheet.entries[0], top, bottom }, { ...sheet.entries[1], typed }];
  const change = { was: sheet, now: { ...sheet, entries } };
  await manager.call("reports/send", { hotel_id, month, change });
}

for (const { submission } of (await director.call("review/current")).hotels) {
  await director.call("review/approve", { seen: submission });
}

const { contest } = await director.call("review/current");
await director.call("closing/close", { seen: { month, contest } });

const { standings, chances: [nearest] } = await ann.call("scorecards/of_hotel", { id: abbey });
assert.deepEqual(
  standings.map(it => [it.name, it.half_points / 2]),
  [["Bridge", 3.5], ["Abbey", 2.5]],
);
assert.deepEqual(
  [nearest.measure.definition.name, nearest.own, nearest.target, nearest.half_points_gained / 2],
  ["Occupancy", 80, 80.8, 1],
);
assert.deepEqual([nearest.recount.from, nearest.recount.to], [800, 808]);

assert.equal(printedLinks().length, 4, "each of the four mails is printed once");
process.exit(0);
