// The rows that the essay talks about.
import ./box { Box, Content, Kind, Padding, Setting, widest }
import ./scene { Adjustment, Scene }

pub data Example { label: Text, scene: Scene }

fn example(label: Str, scene: Scene) -> Example { Example { label, scene } }

// The scene with one setting changed in each of its boxes.
fn varied(scene: Scene, setting: Setting, values: [Int]) -> Scene {
  Scene {
    ..scene,
    boxes: List.filled_by(values.size, i => scene.boxes[i].adjusted(setting, values[i])),
  }
}

pub const article = Scene {
  boxes: [
    Box { kind: :menu, minimum: 100, preferred: 120, maximum: 160 },
    Box { kind: :story, minimum: 90, preferred: 220 },
    Box { kind: :photo, minimum: 100, preferred: 160, maximum: 300 },
  ],
  container: 760,
}

pub const opening: List<Example> = [
  example("Roomy", article),
  example("An exact fit", article.at(520)),
  example("Squeezed", article.at(340)),
  example("Too tight", article.at(220)),
]

const unlimited = Scene {
  boxes: [
    Box { kind: :logo, preferred: 120 },
    Box { kind: :search, preferred: 240 },
    Box { kind: :cart, preferred: 100 },
  ],
  container: 780,
}

pub const growing: List<Example> = [
  example("Equal appetites", unlimited),
  example("Search is hungrier", varied(unlimited, :appetite, [1, 3, 1])),
  example("Only Search eats", varied(unlimited, :appetite, [0, 1, 0])),
  example("Nobody’s hungry", varied(unlimited, :appetite, [0, 0, 0])),
  example("An odd pixel", unlimited.at(580)),
]

const toolbar = Scene {
  boxes: [
    Box { kind: :logo, preferred: 100, maximum: 130 },
    Box { kind: :search, preferred: 140, maximum: 380 },
    Box { kind: :cart, preferred: 110, maximum: 250 },
  ],
  container: 640,
}

pub const freezing: List<Example> = [
  example("Logo freezes", toolbar),
  example("Nobody freezes", toolbar.at(430)),
  example("A chain reaction", toolbar.at(760)),
  example("Everybody’s full", toolbar.at(900)),
]

const columns = Scene {
  boxes: [
    Box { kind: :menu, preferred: 150 },
    Box { kind: :story, preferred: 450 },
    Box { kind: :photo, preferred: 200 },
  ],
  container: 660,
}

pub const shrinking: List<Example> = [
  example("Each loses a fifth", columns),
  example("Each loses half", columns.at(420)),
  example("Photo is softer", varied(columns, :give, [1, 1, 3])),
  example("Menu won’t give", varied(columns, :give, [0, 1, 1])),
]

const stubborn = varied(columns, :minimum, [140, 160, 130])

pub const refusing: List<Example> = [
  example("Menu refuses", stubborn),
  example("Photo refuses too", stubborn.at(530)),
  example("The last pixel", stubborn.at(450)),
  example("Overflow", stubborn.at(340)),
]

const equal_columns = varied(columns.at(740), :preferred, [0, 0, 0])
const with_minimum = varied(equal_columns, :minimum, [200, 0, 0])

pub const equal: List<Example> = [
  example("Room for all", with_minimum),
  example("Only just", with_minimum.at(620)),
  example("Menu holds out", with_minimum.at(500)),
  example("A tug of war", varied(with_minimum.at(440), :maximum, [widest, 130, widest])),
]

const long_word = varied(varied(equal_columns.at(500), :content, [0, 600, 0]), :word, [0, 240, 0])
const held_by_word = long_word.adjusted(Adjustment { kind: :story, setting: :minimum, value: none })

pub const inside: List<Example> = [
  example("A long word", held_by_word),
  example("Room for the word", held_by_word.at(800)),
  example("min-width: 0", long_word),
  example("Menu has padding", varied(equal_columns.at(500), :padding, [30, 0, 0])),
]

pub const header = Scene {
  boxes: [
    Box { kind: :logo, minimum: 110, preferred: 110, appetite: 0 },
    Box { kind: :menu, minimum: 100, preferred: 220 },
    Box { kind: :search, minimum: 160, preferred: 260, appetite: 2 },
    Box { kind: :cart, minimum: 80, preferred: 120, maximum: 180 },
  ],
  container: 600,
  wraps: true,
}

pub const wrapping: List<Example> = [
  example("Two and two", header),
  example("Just fits", header.at(740)),
  example("One pixel less", header.at(739)),
  example("A line each", header.at(200)),
]

pub const changing: List<Example> = [
  example("On one line", article),
  example("With wrapping", Scene { ..article, wraps: true, container: 420 }),
]

const staircase = Scene {
  boxes: [
    Box { kind: :logo, minimum: 40, preferred: 50, maximum: 60, appetite: 5 },
    Box { kind: :menu, minimum: 35, preferred: 50, maximum: 160, appetite: 3 },
    Box { kind: :search, minimum: 30, preferred: 50, maximum: 165, appetite: 2 },
    Box { kind: :photo, minimum: 25, preferred: 50, maximum: 200, appetite: 2 },
    Box { kind: :story, minimum: 20, preferred: 50 },
    Box { kind: :cart, minimum: 20, preferred: 50, maximum: 140 },
  ],
  container: 900,
}

// This is how a browser treats a box that has no flex properties of its own.
fn unstyled(kind: Kind, content: Content, word: Content, side_padding: Padding) -> Box {
  Box { kind, preferred: none, minimum: none, appetite: 0, content, word, side_padding }
}

pub const browser_defaults = Scene {
  boxes: [
    unstyled(:menu, 120, 60, 10), unstyled(:story, 360, 100, 10), unstyled(:photo, 200, 200, 0),
  ],
  container: 800,
}

pub const starters: List<Example> = [
  example("An article", article),
  example("A site header", header),
  example("Equal columns", equal_columns),
  example("Four rounds", staircase),
  example("Browser defaults", browser_defaults),
]
