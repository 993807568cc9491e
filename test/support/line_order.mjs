// line_order.sh saves the `texts` as notes and opens them to Flo, and then has this `compare` them.
import assert from "node:assert/strict"
import { readFileSync } from "node:fs"

const directions = [
  "+963 944 123 456",
  "011 221 4650",
  "33.5138, 36.2765",
  "12 Baghdad Street, flat 4",
]
const openings = ["أحمد is my driver. Call him first:", "أحمد هو سائقي:", "אחמד הוא הנהג שלי:"]

// The ordinary words have no right-to-left letters. The last four of the others have invisible marks
// of direction, as pasted text can, and leave them unclosed.
const ordinary = ["Call", "flat 4", "+963 944", "33.5, 36.2", "(12)", "-", "5%", "1/2", "!", "北京"]
const others = ["أحمد", "אחמד", "٠١١ ٢٢١", "؟", "\u200f7", "\u202b8", "\u202e90", "\u2067x"]
const words = [...ordinary, ...others]
const isOrdinary = line => !others.some(word => line.includes(word))

let seed = 1
function draw(choices) {
  seed = (seed * 48271) % 2147483647
  return choices[seed % choices.length]
}

// Each of the others begins a note, in which every second line is ordinary. None is long enough to
// wrap.
const lineOf = choices => Array.from({ length: draw([1, 2, 3, 4]) }, () => draw(choices)).join(" ")
const drawnNote = first =>
  [first, ...Array.from({ length: 100 }, (_, i) => lineOf(i % 2 === 0 ? ordinary : words))]
const notes = [...openings.map(first => [first, ...directions]), ...others.map(drawnNote)]

const [command, site, folder, ownerJson] = process.argv.slice(2)
if (command === "texts") {
  for (const lines of notes) console.log(JSON.stringify(lines.join("\n")))
} else {
  const { closeBrowser, openTab } = await import("./browser.mjs")
  const { owner } = JSON.parse(ownerJson)
  const ids = readFileSync(`${folder}/ids`, "utf8").trim().split("\n").map(it => JSON.parse(it))
  assert.equal(ids.length, notes.length)
  for (const [i, lines] of notes.entries()) {
    const form = await openTab(`${folder}/mara`, `${site}/notes/${ids[i]}`)
    const letter = await openTab(`${folder}/flo`, `${site}/desk/${owner}/notes/${ids[i]}`)
    assert.equal(await form.withElement(".note-text", it => it.value), lines.join("\n"))
    assert.equal(await letter.withElement(".note-text", it => it.textContent), lines.join("\n"))

    const written = await form.linesAsDrawn(".note-text")
    assert.equal(written.length, lines.length)
    for (const [row, line] of lines.entries()) if (isOrdinary(line)) assert.equal(written[row], line)
    assert.deepEqual(await letter.linesAsDrawn(".note-text"), written)

    // A browser does this when she presses Ctrl and the right Shift, and the note doesn't save it.
    await form.withElement(".note-text", it => { it.dir = "rtl" })
    assert.deepEqual(await form.linesAsDrawn(".note-text"), written)
  }

  await closeBrowser()
}
