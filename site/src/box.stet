// A box, and the five numbers that say how wide it wants to be.

pub const narrowest = 100
pub const widest = 900

pub type Pixels = Int where 0 <= it <= widest
pub type Factor = Int where 0 <= it <= 5

// A row has at most one box of each kind, so a kind is also a box's name and its color.
pub table Kind | label: Str {
  logo         | "Logo"
  menu         | "Menu"
  search       | "Search"
  photo        | "Photo"
  story        | "Story"
  cart         | "Cart"
}

// No container is wider than `widest`, so a maximum of that is the same as having none.
pub data Box {
  key kind: Kind,
  preferred: Pixels,
  minimum: Pixels = 0,
  maximum: Pixels = widest,
  appetite: Factor = 1,
  give: Factor = 1,
} where minimum <= preferred <= maximum

pub table Setting | label: Str  | most: Pixels | step: Int {
  preferred       | "Preferred" | widest       | 10
  minimum         | "Minimum"   | widest       | 10
  maximum         | "Maximum"   | widest       | 10
  appetite        | "Appetite"  | 5            | 1
  give            | "Give"      | 5            | 1
}

pub fn Box.name(self) -> Text { @kind.label }

pub fn Box.has_maximum(self) -> Bool { @maximum < widest }

pub fn Box.get(self, setting: Setting) -> Int {
  match setting {
    :preferred => @preferred
    :minimum => @minimum
    :maximum => @maximum
    :appetite => @appetite
    :give => @give
  }
}

// A width that's moved past another pushes it along, so the three always stay in order.
pub fn Box.adjusted(self, setting: Setting, wanted: Int) -> Box {
  claim never panics
  claim result.kind == @kind
  claim result.get(setting) == wanted.clamp(0, setting.most)

  // Another number only changes if it's a limit that the other limit has passed.
  claim setting == :preferred or result.preferred == @preferred
  claim setting == :appetite or result.appetite == @appetite
  claim setting == :give or result.give == @give
  claim setting == :minimum
    or result.minimum
      == (if setting == :maximum { min(@minimum, result.maximum) } else { @minimum })
  claim setting == :maximum
    or result.maximum
      == (if setting == :minimum { max(@maximum, result.minimum) } else { @maximum })

  value = wanted.clamp(0, setting.most)
  (minimum, maximum) = (min(@minimum, value), max(@maximum, value))
  match setting {
    :preferred => Box { ..self, minimum, preferred: value, maximum }
    :minimum => Box { ..self, minimum: value, preferred: max(@preferred, value), maximum }
    :maximum => Box { ..self, minimum, preferred: min(@preferred, value), maximum: value }
    :appetite => Box { ..self, appetite: value }
    :give => Box { ..self, give: value }
  }
}
