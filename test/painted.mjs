#!/usr/bin/env node
// Checks what Chromium really paints, since an element can be in the page and still be unseen.
import assert from "node:assert/strict"
import { allSix } from "./support/rows.mjs"
import { untilAtRest, withSite } from "./support/site.mjs"

// Waits until the sandbox is in sight and at rest.
async function showSandbox(tab) {
  await tab.call(async () => {
    while (!document.querySelector("#sandbox")) await new Promise(requestAnimationFrame)

    // A wrapping row only shows its rounds when it's asked to.
    document.querySelector("#sandbox .bar .switch input")?.click()
    await new Promise(requestAnimationFrame)
  })

  await untilAtRest(tab)
  await tab.call(() => {
    document.querySelector("#sandbox .figure").scrollIntoView({ behavior: "instant" })
  })
}

// This runs in the tab, and gives the place and the color of each finished box that has no width.
function emptyBoxes() {
  return [...document.querySelectorAll("#sandbox .final .box")].flatMap(box => {
    const { x, y, width, height } = box.getBoundingClientRect()
    const color = getComputedStyle(box).getPropertyValue("--color")
    return width > 0 ? [] : [{ color, area: { x: x - 4, y: y + scrollY, width: 8, height } }]
  })
}

// This runs in the tab too, since Node can't read a PNG.
async function countPixels(png, color) {
  const bytes = Uint8Array.from(atob(png), char => char.charCodeAt(0))
  const image = await createImageBitmap(new Blob([bytes]))
  const { width, height } = image
  const canvas = new OffscreenCanvas(width, height).getContext("2d")
  const read = () => new Uint32Array(canvas.getImageData(0, 0, width, height).data.buffer)
  canvas.fillStyle = color
  canvas.fillRect(0, 0, 1, 1)
  const [wanted] = read()
  canvas.drawImage(image, 0, 0)
  return read().filter(pixel => pixel === wanted).length
}

async function picture(tab, area) {
  return (await tab.send("Page.captureScreenshot", { clip: { ...area, scale: 1 } })).data
}

async function unmarkedBoxes(tab) {
  const boxes = await tab.call(emptyBoxes)
  assert.ok(boxes.length > 0)
  const unmarked = []
  for (const { color, area } of boxes) {
    const pixels = await tab.call(countPixels, await picture(tab, area), color)
    if (pixels < 30) unmarked.push(`no mark in ${color}`)
  }

  return unmarked
}

// This runs in the tab, and gives each place where the edge crosses a line of some words.
function crossings(selector) {
  const edge = document.querySelector("#sandbox .frame").getBoundingClientRect().right
  const isCrossed = line => line.left + 1 < edge && edge < line.right - 1
  return [...document.querySelectorAll(`#sandbox .stage ${selector}`)].flatMap(caption => {
    if (!caption.checkVisibility({ opacityProperty: true })) return []
    const range = new Range()
    range.selectNodeContents(caption)
    const lines = [...range.getClientRects()].filter(isCrossed)
    return [...Map.groupBy(lines, line => line.y).values()].map(([{ y, height }]) => ({
      words: caption.textContent,
      area: { x: edge - 3, y: y + scrollY + 2, width: 6, height: height - 4 },
    }))
  })
}

// The words have to look the same with the edge as without it.
async function crossedWords(tab, selector = "p") {
  const setEdge = opacity => void (document.querySelector("#sandbox .edge").style.opacity = opacity)
  const places = await tab.call(crossings, selector)
  assert.ok(places.length > 0)
  const crossed = []
  for (const { words, area } of places) {
    const withEdge = await picture(tab, area)
    await tab.call(setEdge, "0")
    if ((await picture(tab, area)) !== withEdge) crossed.push(`the edge runs through "${words}"`)
    await tab.call(setEdge, "")
  }

  return crossed
}

const crossedIn = selector => tab => crossedWords(tab, selector)

// This runs in the tab. A widened gap's number shows whole if there's room, and else not at all.
function faultyGapNumbers() {
  const gaps = [...document.querySelectorAll("#sandbox .widened")]
  if (gaps.length === 0) throw new Error("No gap is widened")
  return gaps.flatMap(gap => {
    const number = gap.querySelector("span")
    const room = gap.getBoundingClientRect().width - number.getBoundingClientRect().width
    const shows = number.checkVisibility({ opacityProperty: true })
    if (shows && room < 0) return `${number.textContent} is wider than its gap`
    return !shows && room > 3 ? `${number.textContent} is hidden, though it fits` : []
  })
}

// This runs in the tab, on a centered row.
function faultySpareLabels() {
  const labels = [...document.querySelectorAll("#sandbox .final .spare span")]
  const [first, second] = labels.map(label => label.getBoundingClientRect())
  const stage = document.querySelector("#sandbox .stage").getBoundingClientRect()
  const isClear = stage.left <= first.left && first.right < second.left && second.right <= stage.right
  return isClear ? [] : ["the spare labels overlap, or leave the figure"]
}

const inTab = work => tab => tab.call(work)

const article = "menu-120-100-160-1-1_story-220-90-900-1-1_photo-160-100-300-1-1"
const longWord = "menu-0-0-900-1-1_story-0-auto-900-1-1-600-240-0_photo-0-0-900-1-1"
const rigid = "logo-20-0-900-0-1_cart-20-0-900-0-1"
const checks = [
  [unmarkedBoxes, "300_10_nowrap_menu-0-0-900-1-1_story-400-0-900-1-1"],
  // These are under the edge, between two neighbors, frozen, held, in the overflow and on line 2.
  [unmarkedBoxes, "300_10_nowrap_story-400-0-900-1-1_menu-0-0-900-1-1"],
  [unmarkedBoxes, "300_0_nowrap_logo-400-0-900-1-1_menu-0-0-900-1-1_cart-400-0-900-1-1"],
  [unmarkedBoxes, "300_10_nowrap_menu-0-0-0-1-1_story-100-0-200-1-1"],
  [unmarkedBoxes, "300_10_nowrap_menu-50-0-0-1-1"],
  [unmarkedBoxes, "100_40_nowrap_logo-200-200-900-1-1_menu-50-0-900-1-1_cart-90-90-900-1-1"],
  [unmarkedBoxes, "300_10_wrap_story-300-0-900-1-1_menu-0-0-900-0-1"],
  // All six are in one place.
  [unmarkedBoxes, `300_0_nowrap_${allSix("0-0-900-0-1")}`],

  // This is "Too tight".
  [crossedWords, `220_10_nowrap_${article}`],
  // These cross a starting caption, wrapped lines, a long caption, "No rounds" and a ruler's words.
  [crossedWords, `100_10_nowrap_${article}`],
  [crossedWords, `110_10_wrap_${article}`],
  [crossedWords, "440_10_nowrap_menu-0-200-900-1-1_story-0-0-130-1-1_photo-0-0-900-1-1"],
  [crossedWords, "150_10_nowrap_menu-0-100-900-1-1_story-0-200-900-1-1"],
  // These cross a finished box's name, width and change, and a width on the way there.
  [crossedIn(".name"), "300_10_nowrap_story-auto-auto-900-0-1-600-560-20"],
  [crossedIn(".final .width"), "300_10_nowrap_story-600-0-900-0-0"],
  [crossedIn(".final .width"), "300_10_wrap_menu-100-0-900-1-1_story-700-600-900-1-1"],
  [crossedIn(".change"), "590_10_nowrap_story-800-620-900-1-1"],
  [crossedIn(".label .width"), "300_0_nowrap_menu-276-0-900-0-0_story-400-0-900-0-0"],
  // These cross the "+160" on Photo's slice in "A long word", and the number on a slice that's cut.
  [crossedIn(".slice span"), `500_10_nowrap_${longWord}`],
  [crossedIn(".slice span"), "300_0_nowrap_menu-400-0-900-1-1_story-100-0-900-0-0"],

  // These gaps are 12, 15, 40, 100 and 860 px.
  ...[[100, 68], [100, 65], [100, 40], [160, 40], [900, 20]].map(([container, logo]) => [
    inTab(faultyGapNumbers),
    `${container}_10_nowrap-between_logo-${logo}-0-900-0-1_cart-20-0-900-0-1`,
  ]),
  ...[100, 300, 900].map(width => [inTab(faultySpareLabels), `${width}_10_nowrap-center_${rigid}`]),
]

await withSite(async (chromium, origin) => {
  const tab = await chromium.openTab()
  const problems = []
  for (const width of [390, 1280]) {
    const screen = { width, height: 1000, deviceScaleFactor: 1, mobile: false }
    await tab.send("Emulation.setDeviceMetricsOverride", screen)
    for (const [check, row] of checks) {
      await tab.visit(`${origin}/?row=${row}`)
      await showSandbox(tab)
      problems.push(...(await check(tab)).map(problem => `${row}, at ${width} px: ${problem}`))
    }
  }

  assert.deepEqual(problems, [])
})
