#!/usr/bin/env node
// Wherever a recipe is drawn or printed, its solvents run from left to right, each after its own
// number. A page test sees only the order of the text, so this measures where each letter lands.
import assert from "node:assert/strict"
import { withPage } from "./support/chromium.mjs"

const odd = [
  "Xylene",
  "ایزوپروپانول ۹۹٪",
  "2-בוטנול",
  "אתנול 96",
  "ספירט (White) לבן",
  "White ספירט",
  "ރަލުގެ",
  "𞤀𞤤𞤳𞤮𞤤",
  "异辛烷",
  "٩٦",
  // Pasted text can bring marks of direction with it, and they needn't be in pairs.
  "Toluene\u200f",
  "\u202bהקסאן",
  "\u202eHeptane",
  "\u2067טולואן",
  "\u2069מים",
  "Stoddard\u2029קסילן",
  "Shellsol\u0085בנזין",
]

// The names of Isooctane, Acetone, Ethanol and one that has run out. An odd name takes each place.
const shelves = [
  ["איזואוקטן", "Acetone", "אתנול", "Decane"],
  ["إيزوأوكتان", "Acetone", "إيثانول", "Decane"],
  ...odd.map((_, i) => [0, 1, 2, 3].map(step => odd[(i + step) % odd.length])),
]

const places = [[1000, 0, 0], [470, 320, 210], [360, 180, 460], [980, 10, 10]]

// `parts` has a number for each solvent on the shelf.
function trial(parts, varnish = "lifted", paint = "sound") {
  const portions = parts.map((count, i) => ({ solvent: i + 1, parts: count }))
  return { blend: { portions: portions.filter(it => it.parts > 0) }, varnish, paint }
}

const colors = {
  Jug: [trial([5, 0, 1], "untouched"), trial([4, 0, 1], "softened"), trial([3, 0, 1])],
  Sky: [],
  Wall: [trial([0, 1, 0], "untouched"), trial([3, 1, 1])],
  Cloth: [trial([2, 0, 1]), trial([5, 0, 3], "lifted", "swelled")],
  Hill: [trial([0, 0, 1, 9]), ...Array(14).fill(trial([1], "untouched"))],
}

// What has to be measured on each screen, so that a recipe that isn't found doesn't pass.
const screens = {
  Sky: [".offer b", ".offer button"],
  Jug: [".recipe", ".trial-log tbody tr:nth-child(3)"],
  Wall: [".why", ".settle", ".trial-log tbody tr:nth-child(1)"],
  Cloth: [".why"],
  Hill: [".why"],
  Report: [".jar h4", ".amounts", ".verdict", ".trial-log tbody tr:nth-child(3)"],
}

function recordOf(names) {
  const solvents = names.map((name, i) => {
    const [dispersion, polar, hydrogen] = places[i]
    const place = { dispersion, polar, hydrogen }
    return [i + 1, { name, place, is_on_hand: i < 3, wont_mix_with: [] }]
  })

  const areas = Object.entries(colors).map(([name, trials], i) => {
    return [i + 1, { name, color: "#88aadd", trials }]
  })

  return JSON.stringify({ title: "Study", shelf: { solvents }, areas, jar_size: 100 })
}

// These three run in the page.

async function click(label) {
  for (let tries = 0; tries < 3000; tries++) {
    await new Promise(done => setTimeout(done, 20))
    const controls = [...document.querySelectorAll("button, [role=menuitem], [role=tab]")]
    const control = controls.find(it => (it.ariaLabel ?? it.textContent.trim()) === label)
    if (!control) continue
    control.click()
    return new Promise(done => setTimeout(done, 20))
  }

  throw new Error(`there's no “${label}”`)
}

async function openFile(text) {
  const chosen = new DataTransfer()
  chosen.items.add(new File([text], "record.json"))
  const input = document.querySelector("input[type=file]")
  input.files = chosen.files
  input.dispatchEvent(new Event("change", { bubbles: true }))
  while (input.isConnected) await new Promise(done => setTimeout(done, 50))
}

// Finds every recipe on the screen, and lists those whose pieces aren't in reading order.
function measure(names, expected) {
  const isInk = letter => /[^\p{C}\p{Z}]/u.test(letter)
  const letters = []
  const walker = document.createTreeWalker(document.querySelector("main"), NodeFilter.SHOW_TEXT)
  for (let node; (node = walker.nextNode()); ) {
    if (node.parentElement.closest("svg, .notes")) continue
    for (const { 0: letter, index } of node.data.matchAll(/./gsu)) {
      const range = new Range()
      range.setStart(node, index)
      range.setEnd(node, index + letter.length)
      const box = [...range.getClientRects()].find(it => it.width > 0)
      if (isInk(letter) && box) letters.push({ letter, box, element: node.parentElement })
    }
  }

  const text = letters.map(it => it.letter).join("")
  const byUnit = letters.flatMap(it => Array(it.letter.length).fill(it))
  const name = names.map(it => [...it].filter(isInk).join("").replace(/[().]/g, "\\$&")).join("|")
  const portion = `\\d+(?:parts?|mlof)?(?:${name})`
  const recipes = new RegExp(`${portion}(?::${portion})*|(?:${name}),neat`, "gu")
  const pieces = new RegExp(`${name}|\\d+|parts?|mlof|neat|[:,]`, "gu")

  const isBefore = (a, b) => {
    const isOnOneLine = a.top < b.bottom - b.height / 2 && b.top < a.bottom - b.height / 2
    return isOnOneLine ? a.left < b.left : a.top < b.top || a.right <= b.left
  }

  const faults = [], measured = []
  for (const recipe of text.matchAll(recipes)) {
    const run = [...recipe[0].matchAll(pieces)].map(piece => {
      const start = recipe.index + piece.index
      return byUnit.slice(start, start + piece[0].length)
    })

    const element = run.at(-1)[0].element
    measured.push(element)
    const isInOrder = run.slice(1).every((piece, i) => {
      return piece.every(b => run[i].every(a => isBefore(a.box, b.box)))
    })
    if (!isInOrder) faults.push(`out of order in <${element.localName}>: ${recipe[0]}`)
  }

  const missing = expected.filter(selector => !measured.some(it => it.closest(selector)))
  return [...faults, ...missing.map(selector => `no recipe in ${selector}`)]
}

await withPage(async page => {
  const faults = []
  await page.send("Emulation.setDeviceMetricsOverride", {
    width: 1280, height: 800, deviceScaleFactor: 1, mobile: false,
  })

  for (const names of shelves) {
    for (const label of ["Testing", "Paintings", "New painting…"]) await page.run(click, label)
    await page.run(openFile, recordOf(names))
    for (const [screen, expected] of Object.entries(screens)) {
      await page.run(click, screen)
      for (const media of ["print", "screen"]) {
        await page.send("Emulation.setEmulatedMedia", { media })
        const found = await page.run(measure, names, expected)
        faults.push(...found.map(fault => `${screen}, ${media}: ${fault}`))
      }
    }
  }

  assert.equal(faults.length, 0, faults.join("\n"))
})
