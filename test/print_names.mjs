#!/usr/bin/env node
// Whatever a pattern is called, Chromium saves its print as one SVG file.
import assert from "node:assert"
import { mkdir, readdir, readFile, rm } from "node:fs/promises"
import { join } from "node:path"
import { until, withTab } from "./support/chromium.mjs"
import { draws } from "./support/draws.mjs"

const calmFloor = "00000-00000-00000.0000-0000-0000-0000.cFFF-Bccc-cFFF"
const link = name => `/#puzzle.${Buffer.from(name).toString("base64url")}.${calmFloor}`

// A name repeats one of these, between two others. Each is at most one character, and none is a
// space, so every such name is allowed.
const pieces = [
  "", ".", "a", "/", "\\", "~", "?", "%",
  "鳥", "🇳🇱", "👩‍👩‍👧", "e" + "\u0301".repeat(40), "\u0301",
]

function drawnNames() {
  const pick = draws()
  return pieces.slice(1).flatMap(piece => [
    piece.repeat(40),
    pick(pieces) + piece.repeat(pick([1, 29, 30, 38])) + pick(pieces),
  ])
}

await withTab(async tab => {
  // Returns the name of the one file that a button saves, and the title in its caption.
  async function savedBy(label, name) {
    await mkdir(tab.downloads, { recursive: true })
    await tab.click(label)
    let files
    await until(`the print of ${JSON.stringify(name)}`, async () => {
      files = await readdir(tab.downloads)
      return files.length > 0 && !files.some(file => /\.crdownload$|^\.org\.chromium/.test(file))
    })

    assert(files.length === 1 && /^[^.].*\.svg$/s.test(files[0]), `"${name}" saved ${files}`)

    // The name has to fit even when the folder already has it, and while it's being written.
    assert(Buffer.byteLength(`${files[0]} (100).crdownload`) <= 255, `${files} is too long`)
    const path = join(tab.downloads, files[0])
    const drawing = await readFile(path, "utf8")
    await rm(path)
    return { file: files[0], title: drawing.match(/"italic">([^<]*)</)[1] }
  }

  const names = ["Sea Wall", "...", "🇳🇱".repeat(32), "🇳🇱".repeat(40)]
  for (const [column, name] of names.entries()) {
    await tab.visit(link(name))
    await tab.click(`Nose in row 2, column ${column + 1}`)
    for (const label of ["Save", "Add to album", "Close", "Album"]) await tab.click(label)
    const prints = [await savedBy("Print", name)]
    for (const label of ["Play", "Save"]) await tab.click(label)
    await tab.waitFor(".eyebrow", "From your album")
    prints.push(await savedBy("Save SVG", name))
    for (const { file, title } of prints) {
      assert.equal(title, name)
      if (name === "Sea Wall") assert.equal(file, "sea-wall.svg")
    }
  }

  for (const name of drawnNames()) {
    await tab.visit(link(name))
    await tab.click("Save")
    assert.equal((await savedBy("Save SVG", name)).title, name)
  }
})
