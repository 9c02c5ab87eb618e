// Small pieces of English that several figures use.

pub fn listed(names: [Text]) -> Text {
  if names.size <= 2 { return names.join(" and ") }
  "{names[..names.size - 1].join(", ")} and {names[names.size - 1]}"
}

// Some names, and then the verb that agrees with them.
pub fn clause(names: [Text], one: Str, several: Str) -> Text {
  "{listed(names)} {if names.size == 1 { one } else { several }}"
}

// Digits are cut off and not rounded, so that 49.999 can't pass for 50.
pub fn quotient(top: Int, bottom: Int) -> Text {
  whole = top / bottom
  hundredths = top * 100 / bottom % 100
  if top % bottom == 0 { return "{whole}" }
  if top * 10 % bottom == 0 { return "{whole}.{hundredths / 10}" }
  "{whole}.{hundredths.zero_pad(2)}{if top * 100 % bottom == 0 { "" } else { "…" }}"
}

pub fn signed(number: Int) -> Text {
  if number < 0 { "−{-number}" } else { "+{number}" }
}

test listed {
  ["a"]           => "a"
  ["a", "b"]      => "a and b"
  ["a", "b", "c"] => "a, b and c"
}

test quotient {
  90, 3        => "30"
  5, 2         => "2.5"
  21, 20       => "1.05"
  200, 3       => "66.66…"
  49_999, 1000 => "49.99…"
  50_001, 1000 => "50.00…"
}
