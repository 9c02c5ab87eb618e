#!/usr/bin/env node
// Checks the copied CSS and HTML of rows whose boxes have content, words, padding and auto widths.
import { checkCopiedCss, randomRows } from "./support/copied_css.mjs"

await checkCopiedCss(randomRows(100, { isFree: true, isFilled: true }))
