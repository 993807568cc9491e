// reserve.sh passes the site, the folder with everyone's cookies, and the strangers' editors. One
// process makes all the calls, since closing its connections would give the server room again.
import assert from "node:assert/strict"
import { randomUUID } from "node:crypto"
import { readFileSync } from "node:fs"
import { setTimeout as sleep } from "node:timers/promises"

const [site, folder, ...helpers] = process.argv.slice(2)
const noRoom = 507

async function post(name, path, body = {}) {
  const jar = readFileSync(`${folder}/${name}`, "utf8").split("\n").map(line => line.split("\t"))
  const cookie = jar.filter(parts => parts.length === 7).map(it => `${it[5]}=${it[6]}`).join("; ")
  const reply = await fetch(`${site}/_calls/${path}`, {
    method: "POST",
    headers: {
      cookie,
      origin: site,
      "content-type": "application/json",
      "idempotency-key": randomUUID(),
    },
    body: JSON.stringify(body),
  })
  return { status: reply.status, text: await reply.text() }
}

async function call(name, path, body) {
  const { status, text } = await post(name, path, body)
  assert.equal(status, 200, `${path} was refused: ${text}`)
  return JSON.parse(text)
}

// Gives the id of the correspondent.
async function invite(correspondent, name) {
  await call(correspondent, "editors/invite", { name, to: `${name}@example.com` })
  return (await call(name, "desk/overview")).invitations[0].owner
}

async function goSilent(name, round) {
  const due = { at: new Date(Date.now() + 500).toISOString() }
  await call(name, "check_ins/check_in", { round, due, message: "" })
  await sleep(500)
}

async function recruit(name, editors) {
  let owner
  for (const editor of editors) {
    owner = await invite(name, editor)
    await call(editor, "desk/answer", { owner, accepts: true })
  }

  return { name, editors, owner, round: 0 }
}

// Adds leads until one is refused, and gives that reply's status.
async function addLeads(editor, { owner, round }, text) {
  for (;;) {
    const { status } = await post(editor, "search/add", { owner, round, kind: "lead", text })
    if (status !== 200) return status
  }
}

// Once the longest leads are refused, shorter ones take the room that's left.
async function fill(stranger) {
  for (const text of ["𐍈".repeat(500), "a"]) {
    for (;;) {
      const statuses = await Promise.all(stranger.editors.map(it => addLeads(it, stranger, text)))
      if (statuses.includes(noRoom)) break
      assert.ok(stranger.round < 500, "entries were never refused for lack of room")
      await goSilent(stranger.name, stranger.round++)
    }
  }
}

const late = await recruit("late", helpers.slice(12))

async function whileFull(name, path, body, expected = 200) {
  await fill(late)
  const { status, text } = await post(name, path, body)
  if (status === expected) return
  console.error(`On a full server, ${path} gave ${status} and not ${expected}: ${text}`)
  process.exitCode = 1
}

// The reserve only takes a small change, so she has the most editors, and the most notes to open.
const { owner, editors } = await recruit("mara", helpers.slice(0, 10))
for (const name of ["ed", "flo"]) await invite("mara", name)
const details = {
  contents: { title: "Route", text: "By the coast" },
  terms: {
    delay_hours: 0,
    quorum: 1,
    readers: ["ed", "flo", ...editors].map(name => ({ name, address: `${name}@example.com` })),
  },
}
let id
for (let i = 0; i < 50; i++) id = await call("mara", "notes/add", { details })
const canRead = async () =>
  JSON.stringify(await call("ed", "reading/envelope", { owner, id })).includes("By the coast")
await goSilent("mara", 0)

// The store refuses anyone who has made 1,000 calls in a day a little before it's full, so `late`
// has editors who have made fewer, to take the last of the room.
await fill(await recruit("early", helpers.slice(0, 12)))

for (const name of ["ed", "flo"]) {
  await whileFull(name, "desk/answer", { owner, accepts: true })
  await whileFull(name, "silence/confirm", { owner, round: 1, tried: "Both phones" })
}

// That goes for a contact too, though it would withdraw a confirmation.
for (const kind of ["lead", "contact"]) {
  await whileFull("ed", "search/add", { owner, round: 1, kind, text: "a" }, noRoom)
}

await whileFull("ed", "reading/record", { owner, id })
assert.ok(await canRead())
await whileFull("mara", "editors/remove", { name: "flo", address: "flo@example.com" })
await whileFull("ed", "silence/withdraw", { owner, round: 1 })
assert.ok(!(await canRead()))

await whileFull("ed", "silence/confirm", { owner, round: 1, tried: "" })
assert.ok(await canRead())
await whileFull("mara", "check_ins/check_in", { round: 1, due: { in_hours: 24 }, message: "" })
assert.ok(!(await canRead()))

await sleep(5000)
const log = readFileSync(`${folder}/log`, "utf8")
assert.equal(log.split('"mara has checked in."').length - 1, 11, "an editor had no all-clear")
