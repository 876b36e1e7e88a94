#!/usr/bin/env node
// A link has to work wherever the game does. A page test can't open a path with a doubled slash.
import assert from "node:assert/strict"
import { withChromium } from "./support/chromium.mjs"

const pages = ["//", "///", "//index.html?", "/?a=b\\c|d", "//?a=%zz&b={c}^`"]

async function shortDesksFragment(tab) {
  await tab.open("/")
  await tab.press("Desks", "Make a desk", "Envelope", "F4", "Save", "Share My desk")
  await tab.shows("Copy link")
  return tab.run(() => new URL(document.querySelector("textarea").value).hash)
}

function isClearAt(page) {
  return !document.querySelector("dialog") && location.href === new URL(location.origin + page).href
}

async function tryLinks(tab, page, fragment) {
  await tab.open(page + fragment)
  await tab.shows("My desk")
  await tab.until(isClearAt, page)
  await tab.deliver()

  // The desk is now one of My desks, so this time it starts as the page loads.
  await tab.open("/?elsewhere")
  await tab.open(page + fragment)
  await tab.until(isClearAt, page)
  await tab.press("Desks", "Delete My desk", "Delete")
  await tab.shows("Desks that you make")
  await tab.reload()
  await tab.until(isClearAt, page)
  assert.deepEqual(await tab.texts(".slip h2"), ["First Post"])

  // The second time, the page has already been through the same link.
  for (let time = 0; time < 2; time++) {
    await tab.run(fragment => { location.hash = fragment }, fragment.slice(0, -5))
    await tab.shows("This link is damaged.")
    await tab.press("Close")
    await tab.until(isClearAt, page)
  }

  await tab.reload()
  await tab.until(isClearAt, page)
}

await withChromium(async newTab => {
  const fragment = await shortDesksFragment(await newTab())
  for (const page of pages) await tryLinks(await newTab(), page, fragment)
})
