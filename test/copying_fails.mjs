#!/usr/bin/env node
// If the browser refuses to copy a link, or has no clipboard, the link is shown and selected.
import assert from "node:assert/strict"
import { withTab } from "./lib/chromium.mjs"

const link = "/#puzzle=AAAAAAkABAQAAAAAAAAAAAAAAAAAAAA.Wm_Dqw.a5b94207"
const refusals = [
  `navigator.clipboard.writeText = () => Promise.reject(new DOMException("No", "NotAllowedError"))`,
  `delete Navigator.prototype.clipboard`,
]

await withTab(async tab => {
  for (const refusal of refusals) {
    await tab.visit(link)
    await tab.until("#title", "Zoë")
    await tab.run(`document.execCommand = () => false; ${refusal}; 0`)
    await tab.click("Copy link")
    await tab.until("dialog", "copy by hand")
    const selected = `(it => it.value.slice(it.selectionStart, it.selectionEnd))(document.activeElement)`
    assert.equal(await tab.run(selected), tab.origin + link)
    assert.equal(await tab.text(".toast"), undefined)
  }
})
