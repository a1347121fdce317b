#!/usr/bin/env node
// Links that were made to be slow each take the built page less than a second.
import assert from "node:assert"
import { withTab } from "./support/chromium.mjs"
import { draws } from "./support/draws.mjs"

const link = floor => `/#puzzle.SGVsbG8.${floor.join(".")}`
const refusal = "This link doesn't hold a puzzle."

// These gave the solver the most work, in a search that kept altering links to give it more.
const slowest = [
  [[
    "10010010-00010010-10010010-10101010-00001000",
    "100000-100010-100000-000000-000101-100000-000000",
    "FcBBcBB-FcBBBBB-FFcBBBB-FFFcccc-FBcBBFB",
  ], ".par", "20"],
  [[
    "00101010-01010101-10100101-10101010-00000000",
    "100000-100000-100000-100000-100000-100000-100000",
    "cBBcBcB-FcBFcFF-FFFFcFF-FFFFFFF-BBBcFcB",
  ], ".alert", refusal],
]

// A striped lane can end up in the most ways. With a target that allows many of them and is awkward
// only near the bottom, the search has the most to try.
function* drawnLinks(count) {
  const stripes = ["10101010", "10101010", "01010101", "10100101", "00101010"]
  const pick = draws()
  const several = (size, make) => Array.from({ length: size }, (_, at) => make(at))
  while (count--) {
    const [common, plainRows] = [pick("FFcB"), pick([3, 4])]
    const kind = row => row < plainRows ? common : pick(common + common + "FcB")
    yield link([
      several(5, () => pick(stripes)).join("-"),
      several(7, () => "000000").join("-"),
      several(5, row => several(7, () => kind(row)).join("")).join("-"),
    ])
  }
}

await withTab(async tab => {
  async function timed(what, steps, since = 0) {
    await steps()
    const seconds = await tab.busySeconds() - since
    console.log(`${what}: ${seconds.toFixed(2)} s`)
    assert(seconds < 1, `${what} took ${seconds} s`)
  }

  await timed("refusing a link", async () => {
    await tab.visit(link([
      "10101010-10101010-10101010-10101010-10101010",
      "000000-000000-000000-000000-000000-000000-000000",
      "ccccccc-FFFFFFF-FFFFFFF-FFFFFFF-FFFFccB",
    ]))
    await tab.waitFor(".alert", refusal)
  })

  await timed("opening a link", async () => {
    await tab.visit(link([
      "10101010-10101010-10101010-10101010-10101000",
      "000000-000000-000000-000000-000000-000000-100000",
      "FFFFFFF-FFFFFFF-FFFFFFF-FFFFFFF-FFFFFFB",
    ]))
    await tab.waitFor(".title", "Hello")
    await tab.waitFor(".par", "1")
  })

  await timed("a press that puts its target out of reach", async () => {
    await tab.click("Fin in row 4, column 7")
    await tab.waitFor(".stuck")
  }, await tab.busySeconds())

  await timed("the next visit", async () => {
    await tab.visit("/")
    await tab.waitFor(".presses", "1")
    await tab.waitFor(".stuck")
  })

  await tab.click("Undo")
  await tab.waitFor(".board:not(:has(.moving))")
  await tab.click("Nose in row 5, column 7")
  await tab.waitFor(".verdict", "Matched in 1 press.")
  await tab.waitFor(`.victory [aria-label="3 of 3 stars"]`)

  for (const [floor, ...answer] of slowest) {
    await timed(link(floor), () => tab.visit(link(floor)))
    await tab.waitFor(...answer)
  }

  for (const address of drawnLinks(40)) {
    await timed(address, () => tab.visit(address))
  }
})
