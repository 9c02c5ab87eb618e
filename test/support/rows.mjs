// Rows for the scripts to try, written as in link.stet.

const kinds = ["logo", "menu", "search", "photo", "story", "cart"]

// A box of each kind, all with the same numbers.
export const allSix = numbers => kinds.map(kind => `${kind}-${numbers}`).join("_")

// If `isFree`, a preferred width is chosen without regard to its limits. If `isFilled`, the boxes
// have things inside them, and many of their widths are auto.
export function randomRows(count, { isFree, isFilled = false }) {
  let state = 1
  const below = limit => (state = (state * 48271) % 2147483647) % limit

  // Each end of the range comes up about one time in ten.
  const upTo = most => [0, most][below(10)] ?? below(most + 1)

  function box(kind, size) {
    const within = upTo(size)
    const maximum = below(4) === 0 ? 900 : Math.min(within + upTo(size), 900)
    const preferred = isFree ? upTo([within, size, 900][below(3)]) : within
    const numbers = [preferred, upTo(within), maximum, below(6), below(6)]
    if (isFilled) {
      const content = upTo(Math.min(size * [1, 2][below(2)], 800))
      numbers.push(content, upTo(content), Math.min(upTo(50), Math.floor(maximum / 2)))
      for (const at of [0, 1]) if (below(2) === 0) numbers[at] = "auto"
    }

    return [kind, ...numbers].join("-")
  }

  return Array.from({ length: count }, () => {
    const chosen = kinds.slice(below(6))
    const boxes = chosen.map(kind => box(kind, 900 / chosen.length))
    return [100 + upTo(800), upTo(40), below(3) === 0 ? "wrap" : "nowrap", ...boxes].join("_")
  })
}
