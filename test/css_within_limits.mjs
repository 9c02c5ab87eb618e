#!/usr/bin/env node
// Checks the copied CSS of rows whose preferred widths are within their limits.
import { checkCopiedCss, randomRows } from "./support/copied_css.mjs"

await checkCopiedCss(randomRows(120, { isFree: false }))
