/* The heights in a stage that other heights follow. From its top come its padding, the starting
   caption, any wishes, a strip and a round for each round, and the finished row.
   stage.stet counts --rounds, --wishes and --words, and lane.stet counts each line's own --words. */
:root {
  --stage-padding: 18px;
  --wish: 1.75rem;
  --strip: 26px;
  --round: 44px;

  /* This sets nothing. It's about what one line of a .caption takes on a phone (rounds.css). */
  --start-caption: 20px;

  /* What a caption for the leftover space adds to the last round. */
  --placing: 0px;

  /* All that's below the padding shares this, so the finished row stays put as rounds come and go. */
  --rounds-height: 330px;

  /* The finished row has a track for each word. Together they take no more than --tracks-height,
     and --labeled-tracks of them leave room for their labels. */
  --bare-row: 84px;
  --full-track: 16px;
  --tracks-height: 66px;
  --labeled-tracks: 4;
}

.stage.wrapping { --stage-padding: 22px; --rounds-height: 0px }
.stage:has(.placing) { --placing: 2rem }

/* Each of these works it out from its own --words. */
.stage, .stage .final {
  --pitch: min(var(--full-track), var(--tracks-height) / var(--words));
  --final-height: calc(var(--bare-row) + var(--words) * var(--pitch));
}

@media (max-width: 640px) {
  :root { --tracks-height: 36px; --labeled-tracks: 2 }

  /* In these rows, a round's caption can run to four lines. */
  .stage:has(.wish) { --round: 4.25rem }

  /* A stage sticks to the top of a phone's screen (stage.css). All that's above its finished row
     scrolls away first, apart from a margin, whether or not it fits in --rounds-height. */
  .stage {
    --stuck-margin: 8px;
    --room-above: calc(var(--rounds-height) - var(--final-height));
    --needed-above: calc(
      var(--start-caption) + var(--wishes) * var(--wish) +
      max(var(--rounds), 1) * (var(--strip) + var(--round)) + var(--placing)
    );
    --scrolls-away: calc(var(--stage-padding) + max(var(--room-above), var(--needed-above)) - var(--stuck-margin));
  }

  /* This keeps the focus clear of what stays. So it has to be more than --stuck-margin, --bare-row
     and the stage's bottom padding, with some to spare for a caption that runs long. */
  :root { --focus-clearance: 9rem; scroll-padding-top: var(--focus-clearance) }
  :root:has(#sandbox .word) { scroll-padding-top: calc(var(--focus-clearance) + var(--tracks-height)) }
}
