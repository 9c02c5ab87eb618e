#!/usr/bin/env node
// Checks the copied CSS of rows whose preferred widths are within their limits.
import { checkCopiedCss } from "./support/copied_css.mjs"
import { randomRows } from "./support/rows.mjs"

await checkCopiedCss(randomRows(120, { isFree: false }))
