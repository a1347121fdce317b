#!/usr/bin/env node
// Links that were made to be slow each take the built page less than a second.
import assert from "node:assert"
import { withTab } from "./support/chromium.mjs"

const link = floor => `/#puzzle.SGVsbG8.${floor.join(".")}`
const refusal = "This link doesn't hold a puzzle."

await withTab(async tab => {
  async function timed(what, steps, since = 0) {
    await steps()
    const seconds = await tab.busySeconds() - since
    console.log(`${what}: ${seconds.toFixed(2)} s`)
    assert(seconds < 1, `${what} took ${seconds} s`)
  }

  await timed("refusing a link", async () => {
    await tab.visit(link([
      "10101010-10101010-10101010-10101010-10101010",
      "000000-000000-000000-000000-000000-000000-000000",
      "ccccccc-FFFFFFF-FFFFFFF-FFFFFFF-FFFFccB",
    ]))
    await tab.waitFor(".alert", refusal)
  })

  await timed("opening a link", async () => {
    await tab.visit(link([
      "10101010-10101010-10101010-10101010-10101000",
      "000000-000000-000000-000000-000000-000000-100000",
      "FFFFFFF-FFFFFFF-FFFFFFF-FFFFFFF-FFFFFFB",
    ]))
    await tab.waitFor(".title", "Hello")
    await tab.waitFor(".par", "1")
  })

  await timed("a press that puts its target out of reach", async () => {
    await tab.click("Fin in row 4, column 7")
    await tab.waitFor(".stuck")
  }, await tab.busySeconds())

  await timed("the next visit", async () => {
    await tab.visit("/")
    await tab.waitFor(".presses", "1")
    await tab.waitFor(".stuck")
  })

  await tab.click("Undo")
  await tab.waitFor(".board:not(:has(.moving))")
  await tab.click("Nose in row 5, column 7")
  await tab.waitFor(".verdict", "Matched in 1 press.")
  await tab.waitFor(`.victory [aria-label="3 of 3 stars"]`)
})
