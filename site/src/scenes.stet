// The rows that the essay talks about.
import ./box { Box }
import ./scene { Scene }

pub data Example { label: Text, scene: Scene }

fn example(label: Str, scene: Scene) -> Example { Example { label, scene } }

pub const article = Scene {
  boxes: [
    Box { kind: :menu, minimum: 100, preferred: 120, maximum: 160 },
    Box { kind: :story, minimum: 90, preferred: 220 },
    Box { kind: :photo, minimum: 100, preferred: 160, maximum: 300 },
  ],
  container: 760,
}

pub const opening: List<Example> = [
  example("Roomy", article),
  example("An exact fit", article.at(520)),
  example("Squeezed", article.at(340)),
  example("Too tight", article.at(220)),
]

const toolbar = Scene {
  boxes: [
    Box { kind: :logo, preferred: 100, maximum: 130 },
    Box { kind: :search, preferred: 140, maximum: 380 },
    Box { kind: :cart, preferred: 110, maximum: 250 },
  ],
  container: 640,
}

pub const freezing: List<Example> = [
  example("Logo freezes", toolbar),
  example("Nobody freezes", toolbar.at(430)),
  example("A chain reaction", toolbar.at(760)),
  example("Everybody’s full", toolbar.at(900)),
]
