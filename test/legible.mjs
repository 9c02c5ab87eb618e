#!/usr/bin/env node
// Checks that the figures can be read, under browser settings that a page test can't change.
import assert from "node:assert/strict"
import { untilAtRest, withSite } from "./support/site.mjs"

// This runs in the tab. It gives every figure each container in turn, and lists the numbers that
// show only in part, as when 150 reads as 15.
async function cutNumbers(containers) {
  const all = (selector, parent = document) => [...parent.querySelectorAll(selector)]
  const cut = new Set()
  while (all(".stage").length === 0) await new Promise(requestAnimationFrame)
  for (const container of containers) {
    for (const field of all('[aria-label="Container width"]')) {
      field.value = container
      field.dispatchEvent(new Event("input", { bubbles: true }))
      field.dispatchEvent(new Event("change", { bubbles: true }))
    }

    await new Promise(requestAnimationFrame)
    if (all(".edge").some(edge => edge.ariaValueNow !== `${container}`)) throw new Error("No move")
    const shown = all(".width, .change").filter(it => it.checkVisibility({ opacityProperty: true }))
    if (shown.length === 0) throw new Error("No number shows")
    for (const number of shown) {
      const range = new Range()
      range.selectNodeContents(number)
      const text = range.getBoundingClientRect()
      const covered = element => {
        const { left, right, top, bottom } = element.getBoundingClientRect()
        if (bottom <= text.top || top >= text.bottom) return 0
        return Math.min(right, text.right) - Math.max(left, text.left)
      }

      // A digit has about a pixel of blank at each side.
      const isClipped = text.width - covered(number.closest(".box")) > 1
      const isUnderSlice = all(".slice", number.closest(".stage")).some(it => covered(it) > 1)
      if (isClipped || isUnderSlice) cut.add(`${number.textContent} at ${container}`)
    }
  }

  return [...cut]
}

// This runs in the tab, and gives each match's class and all that draws its shape.
function paints(selector) {
  return [...document.querySelectorAll(selector)].map(element => {
    const { backgroundColor, backgroundImage, boxShadow } = getComputedStyle(element)
    const name = element.classList[0] ?? element.localName
    return { name, paint: `${backgroundColor} ${backgroundImage} ${boxShadow}` }
  })
}

// This runs in the tab, under a high-contrast theme. Every button, pressed or not, has to stand out
// from the page, and its words from the button. A tab has no outline in any theme.
async function faultyButtons() {
  for (const selector of [".marks button", ".examples button"]) {
    const button = document.querySelector(selector)
    button.click()
    while (button.ariaPressed !== "true") await new Promise(requestAnimationFrame)
  }

  await Promise.allSettled(document.getAnimations().map(it => it.finished))

  // How light some colors are, from 0 to 1, when they're painted on the page in turn.
  const canvas = new OffscreenCanvas(1, 1).getContext("2d", { willReadFrequently: true })
  function lightness(...colors) {
    for (const color of [getComputedStyle(document.body).backgroundColor, ...colors]) {
      canvas.fillStyle = color
      canvas.fillRect(0, 0, 1, 1)
    }

    const [red, green, blue] = canvas.getImageData(0, 0, 1, 1).data
    return (0.3 * red + 0.59 * green + 0.11 * blue) / 255
  }

  return [...document.querySelectorAll(".figure button:not([role=tab])")].flatMap(button => {
    const { color, backgroundColor, borderTopColor, borderTopWidth } = getComputedStyle(button)
    const rim = lightness(backgroundColor, borderTopWidth === "0px" ? "#0000" : borderTopColor)
    const name = `"${button.ariaLabel ?? button.textContent}"`
    const contrast = Math.abs(lightness(color) - lightness(backgroundColor))
    if (contrast < 0.4) return `${name} is unreadable`
    return Math.abs(rim - lightness()) < 0.4 ? `${name} has no outline` : []
  })
}

async function lostInHighContrast(tab) {
  await tab.call(() => document.querySelector("[role=tab]:last-of-type").click())
  await tab.call(() => new Promise(requestAnimationFrame))
  const selector = ":is(.stage, .legend, .chart, .scroller) *"
  await untilAtRest(tab)
  const usual = await tab.call(paints, selector)
  const features = [{ name: "forced-colors", value: "active" }]
  await tab.send("Emulation.setEmulatedMedia", { features })
  await untilAtRest(tab)
  const forced = await tab.call(paints, selector)
  for (const name of ["edge", "cursor", "real-row", "padding", "fits", "notch"]) {
    assert.ok(forced.some(it => it.name === name), name)
  }

  return [...new Set(usual.filter((it, i) => it.paint !== forced[i].paint).map(it => it.name))]
}

// The essay's rows are joined by one whose boxes move by hundreds of pixels, down to nothing.
const row =
  "900_0_nowrap_logo-900-0-900-1-1_menu-400-20-900-1-1-300-300-10" +
  "_story-100-0-900-1-1_cart-200-0-900-1-5"
const containers = Array.from({ length: 81 }, (_, i) => 100 + 10 * i)

await withSite(async (chromium, origin) => {
  const tab = await chromium.openTab()
  await tab.visit(`${origin}/?row=${row}`)
  const problems = []
  for (const width of [390, 1280]) {
    for (const standard of [16, 24]) {
      const screen = { width, height: 800, deviceScaleFactor: 1, mobile: false }
      await tab.send("Emulation.setDeviceMetricsOverride", screen)
      await tab.send("Page.setFontSizes", { fontSizes: { standard } })
      const cut = await tab.call(cutNumbers, containers)
      const where = `${width} px, font ${standard}`
      if (cut.length > 0) problems.push(`${where}: ${cut.length} cut, such as ${cut[0]}`)
    }
  }

  const lost = await lostInHighContrast(tab)
  if (lost.length > 0) problems.push(`lost in high contrast: ${lost.join(", ")}`)
  problems.push(...(await tab.call(faultyButtons)))
  assert.deepEqual(problems, [])
})
