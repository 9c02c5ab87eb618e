// The rows that the essay talks about.
import ./box { Box }
import ./scene { Scene }

pub const opening = Scene {
  boxes: [
    Box { kind: :menu, minimum: 100, preferred: 120, maximum: 160 },
    Box { kind: :story, minimum: 90, preferred: 220 },
    Box { kind: :photo, minimum: 100, preferred: 160, maximum: 300 },
  ],
  container: 760,
}

pub const freezing = Scene {
  boxes: [
    Box { kind: :logo, preferred: 100, maximum: 130 },
    Box { kind: :search, preferred: 140, maximum: 420 },
    Box { kind: :cart, preferred: 110, maximum: 270 },
  ],
  container: 640,
}
