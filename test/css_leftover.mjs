#!/usr/bin/env node
// Checks the copied CSS of rows whose leftover space is centered, or goes between the boxes.
import { checkCopiedCss } from "./support/copied_css.mjs"
import { allSix, randomRows } from "./support/rows.mjs"

// These overflow, have a lone box, and leave 1, 2, 3 and 900 px over.
const extremeRows = [
  `100_40_nowrap_${allSix("900-900-900-5-5")}`,
  "300_10_wrap_logo-400-400-900-1-1_menu-100-0-900-0-1_cart-101-0-900-0-1",
  "900_40_nowrap_logo-0-0-0-1-1",
  ...[601, 602, 603].map(container => `${container}_0_nowrap_${allSix("100-0-900-0-1")}`),
  `900_0_nowrap_${allSix("0-0-0-1-1")}`,
]

const choose = (row, choice) => row.replace("wrap_", `wrap-${choice}_`)
const choices = ["center", "between"]
await checkCopiedCss([
  ...choices.flatMap(choice => extremeRows.map(row => choose(row, choice))),
  ...randomRows(60, { isFree: true, isFilled: true }).map((row, i) => choose(row, choices[i % 2])),
])
