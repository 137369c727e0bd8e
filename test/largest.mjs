#!/usr/bin/env node
// With the largest puzzles, a verdict, a hint or a trip takes under two seconds, and the page never
// freezes for half of one.
import assert from "node:assert/strict"
import { withTab } from "./lib/chromium.mjs"

// The layout that rules/helpers.tests calls `full_without_par`, which has some 99,000 positions.
const wide = "/#puzzle=BQwOCA0DAAQCAAADAAADAAAAAgIAAgEABAACAAAAAQAAAAAEAQABAwABAwAEAAQ.V2lkZQ.e99db4ea"

// Two long searches that hill climbing found: 114,000 positions with no par, and 72,000 for one.
const widest = "/#puzzle=BRALDRMCAAMBAAQCAAQAAAAAAQEAAQMAAAAAAAADAAEAAgADAAQAAgQAAAQDAgA.Qmln.9c4788fc"
const deep = "/#puzzle=BQoSCRMCAAADAwQCAAEABAMAAwACAAMBAAECAAEAAQAABAAAAAAAAAQAAgQAAAA.Qmln.4823a3bf"

const watchForFreezes = `window.freezes = [0]
  new PerformanceObserver(list => freezes.push(...list.getEntries().map(it => it.duration)))
    .observe({ type: "longtask", buffered: true })`

async function timeEachStep(tab) {
  const times = []
  await tab.send("Page.addScriptToEvaluateOnNewDocument", { source: watchForFreezes })

  async function time(name, step, selector, wanted) {
    const started = performance.now()
    await step()
    await tab.until(selector, wanted)
    const taken = Math.round(performance.now() - started)
    const frozen = await tab.run("new Promise(done => setTimeout(() => done(Math.max(0, ...freezes.splice(0))), 300))")
    times.push({ name, taken, frozen })
  }

  // Starting the browser isn't the page's time.
  await tab.visit("/")
  await time("refusing a link", () => tab.visit(widest), ".toast", "no par")
  await time("opening a link", () => tab.visit(deep), "#title", "Big")
  await time("opening it again", () => tab.visit(deep), "#title", "Big")
  await time("a move", () => tab.click("Turn over"), "#moves", "1")
  await time("a trip", () => tab.click("Go to Daisy: 1 move"), "#moves", "2")
  await time("a hint", () => tab.click("Hint"), "#status", "You can finish in")

  const code = wide.split(/[=.]/)[1]
  await tab.run(`localStorage.draft = JSON.stringify({ code: "${code}" })`)
  await time("reloading", () => tab.visit("/"), "#title", "Big")
  await time("opening the workshop", () => tab.click("Make your own"), "#judgment", "Can’t be gathered")
  await time("copying", () => tab.click("Copy “Big”"), "#judgment", "Par")
  await time("undoing", () => tab.click("Undo"), "#judgment", "Can’t be gathered")
  await time("copying again", () => tab.click("Copy “Big”"), "#judgment", "Par")
  await time("playing it", () => tab.click("Play it"), "#status", "is on top")
  return times
}

// A machine that's busy with something else only ever adds time, so each step's best of three counts.
const runs = []
for (let run = 0; run < 3; run++) await withTab(async tab => runs.push(await timeEachStep(tab)))
for (const [step, { name }] of runs[0].entries()) {
  const taken = Math.min(...runs.map(times => times[step].taken))
  const frozen = Math.min(...runs.map(times => times[step].frozen))
  console.log(`${name}: ${taken} ms, frozen for at most ${frozen} ms`)
  assert.ok(taken < 2000 && frozen < 500, `${name} is too slow`)
}
