#!/usr/bin/env node
// Plays a contest far larger than we expect against the built server: 600 stops, 8 teams and 4,000
// links. It checks each score against its own count, and prints how long each screen's query takes.
// It ends with the largest trips that there can be.
import assert from "node:assert/strict";
import { spawn } from "node:child_process";
import { randomUUID } from "node:crypto";
import { setTimeout as sleep } from "node:timers/promises";

const [stopCount, teamCount, teamSize, linkCount] = [600, 8, 4, 4000];
const [url, password] = [process.env.URL, "a-long-password"];

// The server prints its mail, which has the codes for joining.
let output = "";
const settings = { ADMIN_EMAIL: "admin@example.com", ADMIN_PASSWORD: password, SMTP: "log" };
const server = spawn(process.env.PROGRAM, { env: { ...process.env, ...settings }, timeout: 300_000 });
for (const stream of [server.stdout, server.stderr]) stream.on("data", text => (output += text));

async function eventually(find) {
  for (let tries = 0; tries < 300; tries++) {
    const found = await find();
    if (found) return found;
    await sleep(100);
  }
  throw new Error(`Gave up waiting. The server printed:\n${output.slice(-2000)}`);
}

// Returns a function that calls an export, and keeps the cookie that it's given.
function newClient() {
  let cookie = "";
  return async (name, args = {}) => {
    const headers = { "content-type": "application/json", "idempotency-key": randomUUID(), cookie, origin: url };
    const reply = await fetch(`${url}/_calls/${name}`, { method: "POST", headers, body: JSON.stringify(args) });
    const text = await reply.text();
    assert(reply.ok, `${name}: ${reply.status} ${text}`);
    cookie = reply.headers.getSetCookie().map(it => it.split(";")[0]).join("; ") || cookie;
    return JSON.parse(text);
  };
}

async function newRider(number) {
  const [call, since] = [newClient(), output.length];
  const account = { name: `Rider ${number}`, email: `rider${number}@example.com`, password };
  await call("account/join", { ...account, code: null });
  const code = await eventually(() => output.slice(since).match(/^mail: +(\w{4}-\w{4}-\w{4})$/m)?.[1]);
  await call("account/join", { ...account, code });
  return call;
}

async function newTeam(number) {
  const riders = [];
  for (let i = 0; i < teamSize; i++) riders.push(await newRider(number * teamSize + i));
  const [call, ...others] = riders;
  const id = await call("teams/start", { name: `Team ${number}` });
  const { join_code } = await call("teams/membership", { id });
  for (const other of others) await other("teams/join", { code: join_code });
  return { call, riders, id, confirmed: [] };
}

let seed = 1;
const randomBelow = limit => (seed = (seed * 48271) % 2147483647) % limit;

function randomPairs() {
  const pairs = new Map();
  while (pairs.size < linkCount) {
    const [from, to] = [1 + randomBelow(stopCount), 1 + randomBelow(stopCount)];
    if (from < to) pairs.set(`${from} ${to}`, { from, to });
  }
  return [...pairs.values()];
}

function largestCluster(pairs) {
  const clusters = new Map();
  for (const { from, to } of pairs) {
    const merged = new Set([...(clusters.get(from) ?? [from]), ...(clusters.get(to) ?? [to])]);
    for (const stop of merged) clusters.set(stop, merged);
  }
  return Math.max(...[...clusters.values()].map(cluster => cluster.size));
}

async function addStops(admin, first, count) {
  for (let number = first; number < first + count; number++) {
    const position = { latitude: (5600 + randomBelow(200)) / 1000, longitude: -randomBelow(300) / 1000 };
    await admin("stops/add", { details: { name: `Stop ${number}`, position } });
  }
}

// The teams all ride at once, and a fifth of their links are left waiting. Riders take turns, so that
// each ends with 25 of those, which is within the limit.
async function ride(teams) {
  const pairs = randomPairs();
  await Promise.all(teams.map(async (team, number) => {
    for (let i = number; i < pairs.length; i += teamCount) {
      const rider = team.riders[Math.floor(i / teamCount) % teamSize];
      const id = await rider("rides/log", { ...pairs[i], note: "" });
      if (i % 5 === 0) continue;
      await teams[(number + 1) % teamCount].call("rides/confirm", { id });
      team.confirmed.push(pairs[i]);
    }
  }));
}

// Every rider reports ten of their own links, takes them back and logs them again.
async function fillDesk(riders) {
  const stopId = name => Number(name.split(" ")[1]);
  for (const call of riders) {
    const own = (await call("links/waiting")).filter(link => link.may_take_back);
    for (const { id, from, to } of own.slice(0, 10)) {
      await call("tips/send", { link_id: id, text: "x".repeat(300) });
      await call("rides/take_back", { id });
      await call("rides/log", { from: stopId(to), to: stopId(from), note: "" });
    }
  }
}

async function timed(call, name, args) {
  const start = performance.now();
  const result = await call(name, args);
  console.log(`${name}: ${Math.round(performance.now() - start)} ms, ${JSON.stringify(result).length} bytes`);
  return result;
}

// One trip of 20 new stops logs 19 links, and is undone and saved again. Once every other pair is
// logged too, another confirms 190.
async function takeLongestTrips(admin, rival) {
  await addStops(admin, stopCount + 1, 20);
  const stops = Array.from({ length: 20 }, (_, i) => stopCount + 1 + i);
  const [first, ...others] = [...(await newTeam(teamCount)).riders, ...(await newTeam(teamCount + 1)).riders];
  const logging = await timed(first, "trips/preview", { stops, choices: [] });
  assert.deepEqual([logging.plan.logs.length, logging.score_then], [19, 20]);
  const note = "🚐".repeat(200);
  await timed(first, "trips/save", { stops, plan: logging.plan, note });
  const { id } = (await first("links/waiting")).find(link => link.may_undo_trip);
  const { going } = await timed(first, "undoing/question", { id });
  assert.deepEqual(going.map(link => link.from), stops.slice(0, 19).map(stop => `Stop ${stop}`));
  assert.deepEqual(await timed(first, "undoing/undo", { ids: going.map(link => link.id) }), { stops, note });
  await first("trips/save", { stops, plan: logging.plan, note });

  const pairs = stops.flatMap(from => stops.filter(to => to > from).map(to => ({ from, to })));
  for (const [i, pair] of pairs.filter(({ from, to }) => to > from + 1).entries()) {
    await others[i % others.length]("rides/log", { ...pair, note: "" });
  }

  const choices = pairs.map(edge => ({ edge, is_ticked: true }));
  const { plan } = await timed(rival, "trips/preview", { stops, choices });
  assert.equal(plan.confirms.length, 190);
  await timed(rival, "trips/save", { stops, plan, note });
  assert.equal((await rival("links/waiting")).length, linkCount / 5);
}

try {
  await eventually(() => fetch(`${url}/healthz`).then(reply => reply.ok, () => false));
  const admin = newClient();
  await admin("account/sign_in", { email: settings.ADMIN_EMAIL, password });
  await addStops(admin, 1, stopCount);
  const teams = [];
  for (let number = 0; number < teamCount; number++) teams.push(await newTeam(number));
  await ride(teams);
  await fillDesk(teams.flatMap(team => team.riders));

  const { call, id, confirmed } = teams[0];
  const { standings } = await timed(call, "standings/overview");
  for (const team of teams) {
    assert.equal(standings.find(row => row.team.id === team.id).stops, largestCluster(team.confirmed));
  }

  const network = await timed(call, "networks/of_team", { id });
  assert.equal(network.clusters[0].stops.length, largestCluster(confirmed));
  assert.equal((await timed(call, "links/waiting")).length, linkCount / 5);
  const query = { search: "stop", filter: "", sort: "from", page: 1, page_size: 25 };
  assert.equal((await timed(call, "links/search", { query })).total, linkCount);
  const tips = await timed(admin, "tips/list");
  assert.equal(tips.filter(tip => tip.taken_back && tip.link).length, teamCount * teamSize * 10);
  assert.equal((await timed(admin, "people/list")).filter(person => person.team).length, teamCount * teamSize);
  await takeLongestTrips(admin, call);
} finally {
  server.kill();
}
