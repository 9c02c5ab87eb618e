#!/usr/bin/env node
// Checks the copied CSS of rows whose preferred widths may be outside their limits.
import { checkCopiedCss, randomRows } from "./support/copied_css.mjs"

await checkCopiedCss(randomRows(120, { isFree: true }))
