@import "stet/look";
@import "./heights.css";

@palette { color: #3d4f9f; gray: warm; buttons: ink }

:root {
  --font-serif: Charter, "Iowan Old Style", "Sitka Text", Georgia, "Liberation Serif", serif;
  --paper: light-dark(#faf6ee, #17161a);
  --sheet: light-dark(#ffffff, #201f24);
  --well: light-dark(#f5f2ec, #2a2930);
  --ink: light-dark(#25222b, #eeeae2);
  --soft-ink: light-dark(#625c69, #b0aab6);
  --rule: light-dark(#e2dcd0, #3b3942);
  --alarm: light-dark(#c0231b, #ff8b80);
  --ice: light-dark(#dff3fd, #1c3d50);
  --ice-ink: light-dark(#0d5a85, #b5e4ff);
}

/* Each box has one color, and whatever belongs to it is drawn in a shade of that. */
.kind-logo { --color: #a57ef2 }
.kind-menu { --color: #f3ad2c }
.kind-search { --color: #5b9df5 }
.kind-photo { --color: #f27cae }
.kind-story { --color: #2fbfa8 }
.kind-cart { --color: #9ac53c }

[class*="kind-"] {
  --tint: color-mix(in oklab, var(--color) 26%, var(--sheet));
  --deep: color-mix(in oklab, var(--color) 42%, var(--ink));
}

.spare { --stripe: color-mix(in srgb, var(--soft-ink) 22%, transparent); color: var(--soft-ink) }
.overflow { --stripe: color-mix(in srgb, var(--alarm) 26%, transparent); color: var(--alarm) }

html, body { background: var(--paper); color: var(--ink) }

/* At this width, a figure's pixels are the screen's own. */
main { box-sizing: content-box; max-width: 1000px; margin: 0 auto; padding: 2.25rem 1rem 5rem }

h1, h2 { font-family: var(--font-serif); font-weight: 700; letter-spacing: -0.02em }
h1 { margin: 0; font-size: clamp(2.1rem, 6vw, 3.5rem); line-height: 1.05; text-align: center }

.lede {
  max-width: 36rem;
  margin: 0.75rem auto 0;
  color: var(--soft-ink);
  font: 1.3rem/1.4 var(--font-serif);
  text-align: center;
  text-wrap: balance;
}

.box-cards {
  display: grid;
  grid-template-columns: repeat(auto-fit, minmax(min(210px, 100%), 1fr));
  gap: 16px 24px;
  align-items: start;
  margin: 16px 0 0;
  padding: 0;
  list-style: none;
}

.box-cards:has(> :nth-child(5)) { grid-template-columns: repeat(auto-fit, minmax(min(260px, 100%), 1fr)) }

.switch { color: var(--soft-ink); font-size: 0.82rem; font-weight: 400; line-height: 30px; align-items: center }

/* A high-contrast theme drops backgrounds and shadows. The pictures keep theirs, and buttons get borders. */
@media (forced-colors: active) {
  .figure button:not([role="tab"]) { border: 1px solid ButtonText }
  .stage, .legend, .chart, .scroller { forced-color-adjust: none; background: var(--sheet); color: var(--ink) }
}

/* The first figure points at its handle for as long as it's untouched. */
@media (min-width: 900px) {
  #opening:has(button:first-of-type[aria-pressed="true"]) .frame::after {
    content: "← Drag this edge";
    position: absolute;
    bottom: 48px;
    left: calc(100% + 22px);
    font: italic 1.15rem/1.3 var(--font-serif);
    white-space: nowrap;
  }
}

@media (max-width: 640px) {
  main { padding: 1.5rem 0.5rem 3rem }
  .lede { font-size: 1.15rem }
}
