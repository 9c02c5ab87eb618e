// A box, and the numbers that say how wide it wants to be.

pub const narrowest = 100
pub const widest = 900
pub const widest_content = 800
pub const widest_padding = 50

pub type Pixels = Int where 0 <= it <= widest
pub type Factor = Int where 0 <= it <= 5
pub type Content = Int where 0 <= it <= widest_content
pub type Padding = Int where 0 <= it <= widest_padding

// A row has at most one box of each kind, so a kind is also a box's name and its color.
pub table Kind | label: Str {
  logo         | "Logo"
  menu         | "Menu"
  search       | "Search"
  photo        | "Photo"
  story        | "Story"
  cart         | "Cart"
}

// No container is wider than `widest`, so a maximum of that is the same as having none.
// `content` is the width of what's inside on one unbroken line, and `word` is that of its widest
// piece that can't break. A preferred width or a minimum of `none` is auto.
pub data Box {
  key kind: Kind,
  preferred: Pixels?,
  minimum: Pixels? = 0,
  maximum: Pixels = widest,
  appetite: Factor = 1,
  give: Factor = 1,
  content: Content = 0,
  word: Content = 0,
  side_padding: Padding = 0,
} where (minimum else 0) <= maximum and 2 * side_padding <= maximum and word <= content

// What can stop a box. All but the maximum keep it from getting narrower.
pub table Limit | label: Str     | plural: Str {
  minimum       | "minimum"      | "minimums"
  word          | "longest word" | "longest words"
  padding       | "padding"      | "padding"
  maximum       | "maximum"      | "maximums"
}

pub table Setting | label: Str         | most: Pixels   | step: Int {
  preferred       | "Preferred"        | widest         | 10
  minimum         | "Minimum"          | widest         | 10
  maximum         | "Maximum"          | widest         | 10
  appetite        | "Appetite"         | 5              | 1
  give            | "Give"             | 5              | 1
  content         | "Content"          | widest_content | 10
  word            | "Longest word"     | widest_content | 10
  padding         | "Padding per side" | widest_padding | 1
}

pub fn Box.name(self) -> Text { @kind.label }

pub fn Box.has_maximum(self) -> Bool { @maximum < widest }

// Both sides together.
pub fn Box.padding(self) -> Pixels {
  claim result == @side_padding + @side_padding

  2 * @side_padding
}

// The preferred width that the layout goes by.
pub fn Box.preferred_width(self) -> Pixels {
  claim result == match @preferred {
    some(typed) => if typed < @padding() { @padding() } else { typed }
    none => @content + @padding()
  }

  max(@preferred else (@content + @padding()), @padding())
}

// The narrowest that the box can be with its longest word still inside it.
pub fn Box.word_room(self) -> Pixels { @word + @padding() }

// The minimum that the layout goes by.
pub fn Box.minimum_width(self) -> Pixels {
  claim result == match @minimum {
    some(typed) => if typed < @padding() { @padding() } else { typed }
    none => if @maximum < @word + @padding() { @maximum } else { @word + @padding() }
  }

  max(@minimum else min(@word_room(), @maximum), @padding())
}

// What sets the minimum width. A word is only blamed if the box could be narrower without it.
pub fn Box.lower_limit(self) -> Limit {
  if @minimum is some(typed) {
    return if typed < @padding() { :padding } else { :minimum }
  }

  if @minimum_width() > @padding() { :word } else if @padding() > 0 { :padding } else { :minimum }
}

// The preferred width, brought within the limits.
pub fn Box.starting_width(self) -> Pixels {
  claim if @preferred_width() < @minimum_width() { result == @minimum_width() }
  claim if @preferred_width() > @maximum { result == @maximum }
  claim if @minimum_width() <= @preferred_width() <= @maximum { result == @preferred_width() }

  @preferred_width().clamp(@minimum_width(), @maximum)
}

// The limit that keeps a box from starting at the width in its "Preferred" field.
pub fn Box.starting_limit(self) -> Limit? {
  asked = @get(:preferred)
  if asked < @minimum_width() { @lower_limit() } else if asked > @maximum { :maximum } else { none }
}

// The number in a setting's field. For auto, that's the number that it comes to.
pub fn Box.get(self, setting: Setting) -> Int {
  match setting {
    :preferred => @preferred else @preferred_width()
    :minimum => @minimum else @minimum_width()
    :maximum => @maximum
    :appetite => @appetite
    :give => @give
    :content => @content
    :word => @word
    :padding => @side_padding
  }
}

pub fn Box.is_auto(self, setting: Setting) -> Bool {
  (setting == :preferred and @preferred is none) or (setting == :minimum and @minimum is none)
}

// This does nothing to a setting that can't be auto.
pub fn Box.made_auto(self, setting: Setting) -> Box {
  claim result == Box { ..self, preferred: result.preferred, minimum: result.minimum }
  claim result.preferred == (if setting == :preferred { none } else { @preferred })
  claim result.minimum == (if setting == :minimum { none } else { @minimum })

  match setting {
    :preferred => Box { ..self, preferred: none }
    :minimum => Box { ..self, minimum: none }
    else => self
  }
}

// A number that's moved past one that bounds it pushes that along, so the two always stay in order.
pub fn Box.adjusted(self, setting: Setting, wanted: Int) -> Box {
  claim never panics
  claim result.kind == @kind
  claim result.get(setting) == wanted.clamp(0, setting.most) and not result.is_auto(setting)

  // Another number only changes if this one has passed it, and then no further than it must.
  claim setting == :preferred or result.preferred == @preferred
  claim setting == :appetite or result.appetite == @appetite
  claim setting == :give or result.give == @give
  claim setting == :minimum
    or result.minimum == match @minimum {
      some(typed) if typed > result.maximum => some(result.maximum)
      else => @minimum
    }

  claim setting == :maximum
    or result.maximum == match setting {
      :minimum => max(@maximum, result.get(:minimum))
      :padding => max(@maximum, 2 * result.side_padding)
      else => @maximum
    }

  claim setting == :padding or result.side_padding == min(@side_padding, result.maximum / 2)
  claim setting == :content or result.content == max(@content, result.word)
  claim setting == :word or result.word == min(@word, result.content)

  value = wanted.clamp(0, setting.most)
  match setting {
    :preferred => Box { ..self, preferred: value }
    :minimum => Box { ..self, minimum: value, maximum: max(@maximum, value) }
    :maximum => Box {
      ..self,
      minimum: @minimum.map(typed => min(typed, value)),
      maximum: value,
      side_padding: min(@side_padding, value / 2),
    }
    :appetite => Box { ..self, appetite: value }
    :give => Box { ..self, give: value }
    :content => Box { ..self, content: value, word: min(@word, value) }
    :word => Box { ..self, content: max(@content, value), word: value }
    :padding => Box { ..self, maximum: max(@maximum, 2 * value), side_padding: value }
  }
}

// Turning auto off types the number that it came to, so no width that the layout goes by changes.
pub proof fn auto_leaves_its_number(box: Box, setting: Setting) {
  require box.is_auto(setting)

  spec typed = box.adjusted(setting, box.get(setting))
  claim typed.preferred_width() == box.preferred_width()
  claim typed.minimum_width() == box.minimum_width() and typed.maximum == box.maximum
}
