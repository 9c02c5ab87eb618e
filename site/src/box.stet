// A box, and the five numbers that say how wide it wants to be.

pub const narrowest = 100
pub const widest = 900

pub type Pixels = Int where 0 <= it <= widest
pub type Factor = Int where 0 <= it <= 5

// A row has at most one box of each kind, so a kind is also a box's name and its color.
pub table Kind | label: Str {
  logo         | "Logo"
  menu         | "Menu"
  search       | "Search"
  photo        | "Photo"
  story        | "Story"
  cart         | "Cart"
}

// No container is wider than `widest`, so a maximum of that is the same as having none.
pub data Box {
  key kind: Kind,
  preferred: Pixels,
  minimum: Pixels = 0,
  maximum: Pixels = widest,
  appetite: Factor = 1,
  give: Factor = 1,
} where minimum <= maximum

pub type Limit = minimum | maximum

pub table Setting | label: Str  | most: Pixels | step: Int {
  preferred       | "Preferred" | widest       | 10
  minimum         | "Minimum"   | widest       | 10
  maximum         | "Maximum"   | widest       | 10
  appetite        | "Appetite"  | 5            | 1
  give            | "Give"      | 5            | 1
}

pub fn Box.name(self) -> Text { @kind.label }

pub fn Box.has_maximum(self) -> Bool { @maximum < widest }

// The preferred width, brought within the limits.
pub fn Box.starting_width(self) -> Pixels {
  claim if @preferred < @minimum { result == @minimum }
  claim if @preferred > @maximum { result == @maximum }
  claim if @minimum <= @preferred <= @maximum { result == @preferred }

  @preferred.clamp(@minimum, @maximum)
}

// The limit that keeps a box from starting at its preferred width.
pub fn Box.starting_limit(self) -> Limit? {
  if @preferred < @minimum { :minimum } else if @preferred > @maximum { :maximum } else { none }
}

pub fn Box.get(self, setting: Setting) -> Int {
  match setting {
    :preferred => @preferred
    :minimum => @minimum
    :maximum => @maximum
    :appetite => @appetite
    :give => @give
  }
}

// A limit that's moved past the other pushes it along, so the two always stay in order.
pub fn Box.adjusted(self, setting: Setting, wanted: Int) -> Box {
  claim never panics
  claim result.kind == @kind
  claim result.get(setting) == wanted.clamp(0, setting.most)

  // Another number only changes if it's a limit that the other limit has passed.
  claim setting == :preferred or result.preferred == @preferred
  claim setting == :appetite or result.appetite == @appetite
  claim setting == :give or result.give == @give
  claim setting == :minimum
    or result.minimum
      == (if setting == :maximum { min(@minimum, result.maximum) } else { @minimum })
  claim setting == :maximum
    or result.maximum
      == (if setting == :minimum { max(@maximum, result.minimum) } else { @maximum })

  value = wanted.clamp(0, setting.most)
  match setting {
    :preferred => Box { ..self, preferred: value }
    :minimum => Box { ..self, minimum: value, maximum: max(@maximum, value) }
    :maximum => Box { ..self, minimum: min(@minimum, value), maximum: value }
    :appetite => Box { ..self, appetite: value }
    :give => Box { ..self, give: value }
  }
}
