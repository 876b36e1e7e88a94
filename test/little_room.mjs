#!/usr/bin/env node
// A page test's storage takes every write or none, but a real one that's nearly full takes some.
// However much room is left, a Save has to keep all of the desk, or leave everything as it was.
import assert from "node:assert/strict"
import { withChromium } from "./support/chromium.mjs"

const title = "Hop, with a much longer title"

async function tryAndRetitle(tab) {
  await tab.press("Try it")
  await tab.deliver()
  await tab.press("Back to my draft")
  await tab.shows("Your best is 1.")
  await tab.type(".label input", title)
}

async function editHop(tab) {
  await tab.type(".label input", "Hop")
  await tab.press("Save")
  await tab.deliver()
  await tab.press("Play again", "Unfold", "Desks", "Edit Hop")
}

// Each begins with the short desk in the maker, and ends with a draft that has a best trial.
const kinds = {
  "a new desk": { presses: ["Save"], saved: "best 1, par 1", async prepare() {} },
  "a new design": {
    presses: ["Save", "Save anyway"],
    saved: "best 1, par 1",
    async prepare(tab) {
      await editHop(tab)
      await tab.press("Pin", "A1")
    },
  },
  "a new title for a desk with no best": {
    presses: ["Save"],
    saved: "best 1, par 1, Under way",
    async prepare(tab) {
      await tab.type(".label input", "Hop")
      await tab.press("Save", "Unfold", "Desks", "Edit Hop")
    },
  },
}

function restoreAndFill([local, session], room) {
  for (const [area, items] of [[localStorage, local], [sessionStorage, session]]) {
    area.clear()
    for (const [key, text] of Object.entries(items)) area.setItem(key, text)
  }

  let size = 0
  for (let step = 1 << 23; step >= 1; step >>= 1) {
    try {
      localStorage.setItem("filler", "x".repeat(size + step))
      size += step
    } catch {}
  }

  localStorage.setItem("filler", "x".repeat(size - room))
}

// The desks and the draft that a new tab would find.
async function kept(tab) {
  await tab.run(() => { localStorage.removeItem("filler"); sessionStorage.clear() })
  await tab.reload()
  await tab.press("Desks")
  await tab.shows("Choose a desk")
  const desks = (await tab.texts(".mine :is(b, small, .under-way)")).join(", ")
  if (!(await tab.texts(".making button")).includes("Go on with my draft")) return { desks }
  await tab.press("Go on with my draft")
  await tab.shows("The par is")
  const draft = await tab.run(() => [
    document.querySelector(".label input").value,
    document.querySelector(".stage").ariaLabel,
    document.querySelector(".verdict").textContent,
  ])
  return { desks, draft }
}

async function sweep(tab, kind, { prepare, presses, saved }) {
  await tab.open("/")
  await tab.press("Desks", "Make a desk", "Envelope", "F4")
  await prepare(tab)
  await tryAndRetitle(tab)
  const stored = await tab.run(() => [{ ...localStorage }, { ...sessionStorage }])
  const before = await kept(tab)
  const outcomes = new Set()
  for (const room of [0, 40, 180, 400, 800]) {
    await tab.run(restoreAndFill, stored, room)
    await tab.reload()
    await tab.press(...presses)
    await tab.shows("Share")
    const hasFailed = (await tab.texts(".slip .unsaved")).length > 0
    const after = await kept(tab)
    const expected = hasFailed ? before : { desks: `${title}, ${saved}` }
    assert.deepEqual({ kind, room, ...after }, { kind, room, ...expected })
    outcomes.add(hasFailed)
  }

  assert.equal(outcomes.size, 2, `Saving ${kind} should fail in some cases, and work in others.`)
}

await withChromium(async newTab => {
  for (const [kind, steps] of Object.entries(kinds)) await sweep(await newTab(), kind, steps)
})
