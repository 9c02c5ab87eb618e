// Copies the CSS and the HTML from the built page, as a reader would, and pastes them into a blank
// one. There Chromium has to lay the row out as the figure did. A page test has no blank page.
import assert from "node:assert/strict"
import { withSite } from "./site.mjs"

// This runs in the essay's tab. It gives the code that was copied, and the boxes on each line.
async function copyRow() {
  const all = (selector, parent = document) => [...parent.querySelectorAll(selector)]
  async function until(look) {
    for (const deadline = Date.now() + 30_000; Date.now() < deadline; ) {
      const found = await look()
      if (found) return found
      await new Promise(resolve => setTimeout(resolve, 5))
    }

    throw new Error(`Gave up waiting for ${look}`)
  }

  const tab = await until(() => all("[role=tab]").find(each => each.textContent === "The CSS"))
  tab.click()
  async function copied(at) {
    await navigator.clipboard.writeText("")
    const copy = await until(() => all("#sandbox .panel button")[at])
    copy.click()
    return until(() => navigator.clipboard.readText())
  }

  await until(() => document.querySelector(".real-row"))
  const [css, html] = [await copied(0), await copied(1)]

  // The figure is laid out in percent, and may be drawn too small to measure to the pixel.
  const [frame, edge] = all("#sandbox :is(.frame, .edge)")
  const zoom = edge.ariaValueNow / parseFloat(frame.style.width)
  const read = box => ({
    left: Math.round(parseFloat(box.style.left) * zoom),
    width: Number(box.querySelector(".width").textContent),
  })

  return { css, html, lines: all("#sandbox .final").map(lane => all(".box", lane).map(read)) }
}

// This runs in the blank tab.
function pasteRow(css, html) {
  document.write(`<!doctype html><style>${css}</style>${html}`)
  document.close()
}

// A reader's own HTML. Each box has a long word, which mustn't override a typed width.
function ownHtml(container, names) {
  const boxes = names.map(name => `<div class="${name}">${name.repeat(30)}</div>`).join("")
  return `<div style="width: ${container}px"><div class="row">${boxes}</div></div>`
}

// This runs in either tab, and gives the boxes on each line of a flex row.
function measure(selector) {
  const row = document.querySelector(selector)
  const edge = row.getBoundingClientRect().left
  const boxes = [...row.children].map(box => box.getBoundingClientRect())
  const lines = [...Map.groupBy(boxes, box => box.top).values()]
  return lines.map(line => line.map(box => ({ left: box.left - edge, width: box.width })))
}

// A browser keeps fractions of a pixel, so only the widths may differ, and by less than one.
// Where leftover space has been placed, the widths are whole, and it's the places that may differ.
// The first three of five gaps can each get 0.4 px too much.
function compare(ours, theirs, gap, where) {
  const report = `${where}: the figure has ${JSON.stringify(ours)}, not ${JSON.stringify(theirs)}`
  assert.deepEqual(theirs.map(line => line.length), ours.map(line => line.length), report)
  for (const [at, line] of theirs.entries()) {
    const packed = ours[at].reduce((end, box) => end + gap + box.width, -gap)
    const isPlaced = ours[at].at(-1).left + ours[at].at(-1).width > packed
    let left = 0
    for (const [i, box] of line.entries()) {
      if (isPlaced) {
        assert.equal(box.width, ours[at][i].width, report)
        assert.ok(Math.abs(box.left - ours[at][i].left) < 1.25, report)
        continue
      }

      assert.equal(box.left, left, report)
      assert.ok(Math.abs(box.width - ours[at][i].width) < 1, report)
      left += box.width + gap
    }
  }
}

async function checkRows(chromium, origin, rows) {
  const permissions = ["clipboardReadWrite", "clipboardSanitizedWrite"]
  await chromium.send("Browser.grantPermissions", { permissions })
  const blank = await chromium.openTab()
  const essay = await chromium.openTab()
  for (const row of rows) {
    const [container, gap, , ...boxes] = row.split("_")
    await essay.visit(`${origin}/?row=${row}`)
    const { css, html, lines } = await essay.call(copyRow)
    assert.ok(await essay.call(() => !document.querySelector(".alert")), `${row} was refused`)
    const own = row.includes("auto") ? [] : [ownHtml(container, boxes.map(it => it.split("-")[0]))]
    for (const markup of [html, ...own]) {
      await blank.call(pasteRow, css, markup)
      compare(lines, await blank.call(measure, ".row"), Number(gap), `${row}, pasted`)
    }

    compare(lines, await essay.call(measure, ".real-row"), Number(gap), `${row}, in the sandbox`)
  }

  console.log(`Chromium agrees on ${rows.length} rows.`)
}

export function checkCopiedCss(rows) {
  return withSite((chromium, origin) => checkRows(chromium, origin, rows))
}
