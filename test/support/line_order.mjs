// line_order.sh saves the `texts` as notes and opens them to Flo, and then has this `compare` them.
import assert from "node:assert/strict"
import { readFileSync } from "node:fs"

const directions = [
  "+963 944 123 456",
  "011 221 4650",
  "33.5138, 36.2765",
  "12 Baghdad Street, flat 4",
]
const openings = ["أحمد is my driver. Call him first:", "أحمد هو سائقي:", "אחמד הוא הנהג שלי:"]
const notes = openings.map(first => [first, ...directions])

const [command, site, folder, ownerJson] = process.argv.slice(2)
if (command === "texts") {
  for (const lines of notes) console.log(JSON.stringify(lines.join("\n")))
} else {
  const { closeBrowser, openTab } = await import("./browser.mjs")
  const { owner } = JSON.parse(ownerJson)
  const ids = readFileSync(`${folder}/ids`, "utf8").trim().split("\n").map(it => JSON.parse(it))
  assert.equal(ids.length, notes.length)
  for (const [i, lines] of notes.entries()) {
    const form = await openTab(`${folder}/mara`, `${site}/notes/${ids[i]}`)
    const letter = await openTab(`${folder}/flo`, `${site}/desk/${owner}/notes/${ids[i]}`)
    assert.equal(await form.withElement(".note-text", it => it.value), lines.join("\n"))
    assert.equal(await letter.withElement(".note-text", it => it.textContent), lines.join("\n"))

    const written = await form.linesAsDrawn(".note-text")
    assert.deepEqual(written.slice(1), directions)
    assert.deepEqual(await letter.linesAsDrawn(".note-text"), written)
  }

  await closeBrowser()
}
