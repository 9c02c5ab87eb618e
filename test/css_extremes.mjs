#!/usr/bin/env node
// Checks the copied CSS of rows at the ends of every range.
import { checkCopiedCss } from "./support/copied_css.mjs"
import { allSix } from "./support/rows.mjs"

// These are written as in link.stet, where a box is preferred, minimum, maximum, appetite and give,
// and then any content, longest word and padding.
const extremeRows = [
  "900_40_nowrap_logo-0-0-900-1-1",
  "900_0_nowrap_logo-0-0-899-1-1",
  "100_0_wrap_logo-900-0-900-0-5",
  "100_0_wrap_logo-900-101-900-0-1",
  "100_0_wrap_logo-100-0-900-0-1_menu-0-0-900-1-1_cart-1-0-900-1-1",
  "100_0_wrap_logo-101-0-900-0-1_menu-0-0-900-1-1",
  "100_0_wrap_menu-0-0-900-1-1_logo-101-0-900-0-1",
  `100_40_nowrap_${allSix("900-0-900-5-5")}`,
  `900_40_nowrap_${allSix("900-900-900-5-5")}`,
  `100_40_nowrap_${allSix("0-0-0-1-1")}`,
  `100_40_wrap_${allSix("0-0-900-1-1")}`,
  `900_40_nowrap_${allSix("0-900-900-5-5")}`,
  `100_0_wrap_${allSix("900-0-0-5-5")}`,
  `599_0_nowrap_${allSix("900-0-100-5-5")}`,
  `619_10_wrap_${allSix("0-200-900-1-1")}`,
  "900_0_nowrap_logo-0-899-900-1-1_menu-0-0-900-5-1",
  "500_0_nowrap_logo-900-0-200-1-1_menu-0-300-900-1-1",
  "400_0_nowrap_logo-900-0-200-1-0_menu-400-0-300-1-1",
  "620_10_nowrap_menu-0-220-900-1-1_story-0-0-180-1-1_photo-0-0-900-1-1",
  `100_40_nowrap_${allSix("auto-auto-900-5-5-800-800-50")}`,
  `900_0_nowrap_${allSix("auto-auto-900-5-5-800-0-0")}`,
  `900_0_nowrap_${allSix("auto-auto-900-0-1-800-1-50")}`,
  `100_0_wrap_${allSix("auto-auto-900-0-1-0-0-0")}`,
  `350_0_wrap_${allSix("0-0-100-1-1-800-800-50")}`,
  "500_10_nowrap_menu-0-0-900-1-1_story-0-auto-900-1-1-600-240-0_photo-0-0-900-1-1",
  "500_10_nowrap_menu-0-0-900-1-1-0-0-30_story-0-0-900-1-1_photo-0-0-900-1-1",
  "300_10_nowrap_menu-200-0-900-1-1_photo-auto-auto-250-1-1-400-400-0",
  "200_10_nowrap_menu-100-0-900-1-1-0-0-50_story-101-0-900-1-5-0-0-50",
]

await checkCopiedCss(extremeRows)
