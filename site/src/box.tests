const photo = Box { kind: :photo, minimum: 100, preferred: 200, maximum: 300 }

fn widths_after(setting: Setting, value: Int) -> (Int, Int, Int) {
  box = photo.adjusted(setting, value)
  (box.get(:minimum), box.get(:preferred), box.maximum)
}

test widths_after {
  :preferred, 250 => (100, 250, 300)
  :preferred, 50  => (100, 50, 300)
  :preferred, 400 => (100, 400, 300)
  :minimum, 150   => (150, 200, 300)
  :minimum, 350   => (350, 200, 350)
  :minimum, -5    => (0, 200, 300)
  :maximum, 150   => (100, 200, 150)
  :maximum, 20    => (20, 200, 20)
  :maximum, 5000  => (100, 200, 900)
  :appetite, 3    => (100, 200, 300)
  :give, 0        => (100, 200, 300)
}

test "an auto minimum follows the word up to the maximum, and never pushes that" {
  box = Box { ..photo, minimum: none, side_padding: 10 }
  for (word, minimum) in [(0, 20), (280, 300), (281, 300), (800, 300)] {
    longer = box.adjusted(:word, word)
    expect (longer.get(:minimum), longer.maximum) == (minimum, 300)
  }

  expect box.adjusted(:maximum, 15).is_auto(:minimum)
}
