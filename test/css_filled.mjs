#!/usr/bin/env node
// Checks the copied CSS and HTML of rows whose boxes have content, words, padding and auto widths.
import { checkCopiedCss } from "./support/copied_css.mjs"
import { randomRows } from "./support/rows.mjs"

await checkCopiedCss(randomRows(100, { isFree: true, isFilled: true }))
