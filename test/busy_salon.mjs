#!/usr/bin/env node
// Gives the built server several years' worth of jobs, kills it, and checks that it comes back with
// the right figures. It then signs an apprentice off on a very long run, and swaps a rating
// many times.
// It also checks that the server starts with no account and no data.
import assert from "node:assert/strict"
import { spawn } from "node:child_process"
import { once } from "node:events"
import { setTimeout as sleep } from "node:timers/promises"

const jobCount = 3000
const longRun = 1000 // Its jobs' ids wouldn't fit in one call.
const swapCount = 201
const password = "a-long-enough-password"
const startedAt = Date.now()
const daysAgo = days => new Date(startedAt - days * 86_400_000).toISOString().slice(0, 10)
const zones = ["front_left", "front_right", "left_side", "crown", "right_side", "left_nape", "right_nape"]

let server
let serverLog = ""
process.on("exit", () => server?.kill("SIGKILL"))

async function waitFor(what, probe) {
  for (let tries = 0; tries < 600; tries++) {
    const found = await probe()
    if (found) return found
    await sleep(100)
  }
  assert.fail(`gave up waiting for ${what}\n${serverLog}`)
}

async function start(settings) {
  server = spawn(process.env.PROGRAM, [], { env: { PORT: process.env.PORT, ...settings } })
  for (const output of [server.stdout, server.stderr]) output.on("data", text => (serverLog += text))
  await waitFor("the server", () => fetch(`${process.env.URL}/healthz`).then(reply => reply.ok, () => false))
}

async function kill() {
  server.kill("SIGKILL")
  await once(server, "exit")
}

async function post(route, args, cookie = "") {
  const headers = { "content-type": "application/json", origin: process.env.URL, cookie }
  const reply = await fetch(`${process.env.URL}/_calls/${route}`, { method: "POST", headers, body: JSON.stringify(args) })
  if (!reply.ok) assert.fail(`${route}: ${reply.status} ${await reply.text()}`)
  return reply
}

// Returns a function that calls the server as this person.
async function signIn(name) {
  const reply = await post("account/sign_in", { email: `${name}@example.com`, password })
  const cookie = reply.headers.getSetCookie().map(line => line.split(";")[0]).join("; ")
  return async (route, args = {}) => (await post(route, args, cookie)).json()
}

async function invite(owner, name) {
  serverLog = ""
  await owner("people/invite", { name, email: `${name}@example.com`, role: "apprentice" })
  const code = await waitFor("the invitation", () => serverLog.match(/\/reset#([\w.-]+)/)?.[1])
  await post("reset/set_password", { code, password })
  return signIn(name)
}

// Of each three jobs, one ties, one falls short, and one's client never returns.
async function braid(apprentice, senior, choices, number) {
  const details = {
    number,
    style_id: choices.styles[number % choices.styles.length].id,
    braided_on: daysAgo(number % 75), // That gives each day its full 40.
    senior_id: choices.seniors[0].id,
    sections: zones.map((zone, i) => ({ zone, braider: i < 3 ? "apprentice" : "senior" })),
    notes: "n".repeat(500),
  }
  const id = await apprentice("jobs/log", { details })
  if (number % 3 === 0) return

  const { job, sheet } = await senior("ratings/form_for", { id })
  const herHold = number % 3 === 1 ? 4 : 3
  const marks = zones.map((zone, i) => ({ zone, hold: i < 3 ? herHold : 4 }))
  const rated = { returned_on: daysAgo(0), marks, advice: "a".repeat(500) }
  await senior("ratings/save", { seen: job, change: { was: sheet, now: rated } })
}

async function fillTheSalon() {
  const owner = await signIn("owner")
  const ama = await invite(owner, "ama")
  const choices = await ama("job_form/for_new_job")
  let next = 1
  const workAtOneChair = async () => {
    while (next <= jobCount) await braid(ama, owner, choices, next++)
  }
  await Promise.all(Array.from({ length: 8 }, workAtOneChair))
}

async function checkTheFigures() {
  const owner = await signIn("owner")
  console.time("three queries over every job")
  const [{ styles }] = await owner("apprentices/list")
  const total = figure => styles.reduce((sum, style) => sum + style.tally[figure], 0)
  const tooSoon = 2 * 40 // These are the ties that were braided 1 and 4 days ago.
  assert.equal(total("counted"), (jobCount / 3) * 2 - tooSoon)
  assert.equal(total("held_as_well"), jobCount / 3 - tooSoon)
  assert.equal((await owner("job_list/find", { query: {} })).total, jobCount)
  assert.equal((await owner("job_list/find", { query: { filter: "status:waiting" } })).total, jobCount / 3)
  console.timeEnd("three queries over every job")
  assert.equal((await owner("job_list/find", { query: { filter: "status:too_soon" } })).total, tooSoon)
}

// Bisi takes the front and the back of a head in turn, and every job holds as well.
async function braidALongRun(owner) {
  const bisi = await invite(owner, "bisi")
  const { styles, seniors } = await bisi("job_form/for_new_job")
  for (let i = 0; i < longRun; i++) {
    const details = {
      style_id: styles[0].id,
      braided_on: daysAgo(10 + (i % 75)),
      senior_id: seniors[0].id,
      sections: zones.map((zone, at) => ({ zone, braider: at < 3 === (i % 2 === 0) ? "apprentice" : "senior" })),
      notes: "",
    }
    const { job, sheet } = await owner("ratings/form_for", { id: await bisi("jobs/log", { details }) })
    const rated = { returned_on: daysAgo(0), marks: zones.map(zone => ({ zone, hold: 4 })), advice: "" }
    await owner("ratings/save", { seen: job, change: { was: sheet, now: rated } })
  }
  return { id: (await bisi("home/get")).for_apprentice.id, style_id: styles[0].id }
}

async function signOffALongRun() {
  let owner = await signIn("owner")
  const { id, style_id } = await braidALongRun(owner)
  const card = async () => (await owner("progress/of_apprentice", { id })).styles[0].sign_off
  const longestText = "\u0001".repeat(500)
  const shown = await owner("sign_offs/confirmation", { id, style_id })
  assert.equal(shown.run.length, longRun)
  await owner("sign_offs/sign_off", { seen: shown.case, note: longestText })

  await kill()
  await start({})
  owner = await signIn("owner")
  assert.equal((await card()).label, "signed_off")
  assert.equal((await card()).history[0].what.signed_off[0].length, longRun)
  await owner("sign_offs/take_back", { seen: { apprentice_id: id, style_id, decided: 1 }, reason: longestText })
  assert.equal((await card()).label, undefined)
}

// Each swap is sent from eight chairs at once, and the rating has the longest advice.
async function swapOverAndOver() {
  const owner = await signIn("owner")
  const { id } = await owner("home/look_up", { number: 10 })
  const { job, sheet } = await owner("ratings/form_for", { id })
  const marks = [3, 5, 3, 4, 4, 4, 5].map((hold, i) => ({ zone: zones[i], hold }))
  const rated = { ...sheet, marks, advice: "\u0001".repeat(500) }
  await owner("ratings/save", { seen: job, change: { was: sheet, now: rated } })
  const before = await owner("job_report/get", { id })

  console.time(`${swapCount} swaps`)
  for (let i = 0; i < swapCount; i++) {
    const { rating } = await owner("ratings/preview_swap", { id })
    const replies = await Promise.allSettled(Array.from({ length: 8 }, () => owner("ratings/swap", { seen: rating })))
    const refusals = replies.filter(reply => reply.status === "rejected")
    assert.equal(refusals.length, 7)
    for (const { reason } of refusals) assert.match(reason.message, /has changed since you saw it/)
  }
  console.timeEnd(`${swapCount} swaps`)

  const after = await owner("job_report/get", { id })
  assert.deepEqual(after.sheet.marks.map(mark => mark.hold), [5, 3, 4, 4, 3, 5, 4])
  assert.equal(after.sheet.advice, rated.advice)
  assert.equal(after.history.length, before.history.length + swapCount)
}

// It may be answered or refused, as long as it doesn't keep a core from everyone else.
async function askForAnAbsurdOrder() {
  const ama = await signIn("ama")
  const sort = Array.from({ length: 120_000 }, (_, i) => `s${i}`).join(",")
  const began = performance.now()
  await Promise.allSettled([ama("job_list/find", { query: { sort } })])
  const seconds = (performance.now() - began) / 1000
  assert.ok(seconds < 5, `one query took ${seconds.toFixed()} s`)
}

await start({})
await kill()
await start({ ADMIN_EMAIL: "owner@example.com", ADMIN_PASSWORD: password, SMTP: "log" })
await fillTheSalon()
await kill()
await start({ SMTP: "log" })
await askForAnAbsurdOrder()
await checkTheFigures()
await signOffALongRun()
await swapOverAndOver()
await kill()
