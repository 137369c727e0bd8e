#!/usr/bin/env node
// Tabs that save at the same moment keep each other's work. Each is a process of its own here, so
// one really does go on saving while another is busy, which can't happen in a page test.
import assert from "node:assert/strict"
import { test } from "node:test"
import { setTimeout as sleep } from "node:timers/promises"
import { withBrowser } from "./lib/chromium.mjs"

const links = {
  One: "/#puzzle=AAQJCAAAAgAAAAAAAAAAAAADAAAAAAA.T25l.15fa911c",
  Two: "/#puzzle=AAEICQAAAAEAAAEAAAAAAAACAAAAAAA.VHdv.b17748eb",
  Big: "/#puzzle=BQoSCRMCAAADAwQCAAEABAMAAwACAAMBAAECAAEAAQAABAAAAAAAAAQAAgQAAAA.Qmln.4823a3bf",
}

const listOf = tab => tab.texts("#my-puzzles .name")

// Tabs hear of each other's saves a moment later, so a check has some time to pass.
async function soon(check) {
  for (let tries = 0; tries < 100; tries++) {
    try { return await check() } catch { await sleep(100) }
  }

  await check()
}

async function expectListed(tabs, names) {
  await soon(async () => {
    const lists = await Promise.all(tabs.map(listOf))
    assert.deepEqual(lists[0].toSorted(), names.toSorted())
    for (const list of lists) assert.deepEqual(list, lists[0])
  })

  return listOf(tabs[0])
}

const reloadAll = tabs => Promise.all(tabs.map(tab => tab.visit("/")))

for (const names of [["One", "Two"], ["One", "Two", "Big"]]) {
  test(`links to ${names.join(", ")} are opened together, and all are kept`, () => withBrowser(async openTab => {
    const tabs = await Promise.all(names.map(() => openTab()))
    await Promise.all(tabs.map((tab, i) => tab.visit(links[names[i]])))
    const order = await expectListed(tabs, names)
    assert.deepEqual(await Promise.all(tabs.map(tab => tab.text("#title"))), names)

    // The first tab goes on showing "One", while the others show that the order outlasts a reload.
    await reloadAll(tabs.slice(1))
    assert.deepEqual(await expectListed(tabs, names), order)
    await tabs[1].click("Remove One")
    await tabs[1].until("dialog", "Remove")
    await tabs[1].click("Remove")
    await expectListed(tabs, names.slice(1))
    await tabs[0].until("#title", "First Fold")
    await reloadAll(tabs)
    await expectListed(tabs, names.slice(1))
  }))
}

for (const name of ["Two", "Big"]) {
  test(`a link to ${name} that's opening behind takes back no move`, () => withBrowser(async openTab => {
    const tab = await openTab()
    await tab.visit("/")
    await tab.click("Puzzle 6")
    await tab.press("a")
    const behind = await openTab({ background: true })
    const opening = behind.visit(links[name]).then(() => behind.until("#title", name))

    // It goes on past ten presses if a slow machine hasn't opened the link by then.
    let moves = 1, isOpen = false
    opening.finally(() => isOpen = true)
    while (moves < 11 || !isOpen) {
      await tab.press("t")
      await sleep(100)
      assert.equal(await tab.text("#moves"), `${++moves}`)
    }

    await expectListed([tab, behind], [name])
    const later = await openTab()
    await later.visit("/")
    await later.click("Puzzle 6")
    await soon(async () => assert.equal(await later.text("#moves"), `${moves}`))
  }))
}

test("two tabs that change one game, or the draft, at once end up showing the same", () => withBrowser(async openTab => {
  const tabs = await Promise.all([openTab(), openTab()])
  await reloadAll(tabs)
  const expectSame = read => soon(async () => assert.deepEqual(await read(tabs[0]), await read(tabs[1])))
  for (const tab of tabs) await tab.click("Puzzle 12")
  for (let round = 0; round < 10; round++) {
    await Promise.all([tabs[0].press("at"), tabs[1].press("tvt")])
    await expectSame(tab => tab.texts("#moves, #found, .where, .moves small"))
  }

  for (const tab of tabs) {
    await tab.click("Make your own")
    await tab.until("dialog", "Play it")
    await tab.run(`document.querySelector(".naming input").focus()`)
  }

  for (let round = 0; round < 10; round++) {
    await Promise.all(tabs.map((tab, i) => tab.send("Input.insertText", { text: `${i}` })))
    await expectSame(tab => tab.run(`document.querySelector(".naming input").value`))
  }
}))
