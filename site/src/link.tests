import ./samples { Sample }

test "a scene reads back the same" (sample: Sample, justify: Justify) {
  scene = Scene { ..sample.scene(), justify }
  expect parse(write(scene)) == some(scene)
}

test "a link is refused if it has two boxes of one kind" (sample: Sample, extra: Box) {
  scene = sample.scene()
  expect (parse("{write(scene)}_{write_box(extra)}") is none) == scene.has(extra.kind)
}

fn choice_in(flow: Str) -> Justify? { parse("500_8_{flow}_menu-120-100-160-2-3")?.justify }

test choice_in {
  "wrap"                => some(:end)
  "nowrap"              => some(:end)
  "wrap-center"         => some(:center)
  "nowrap-between"      => some(:between)
  "nowrap-around"       => none
  "nowrap-"             => none
  "between"             => none
  "wrap-center-between" => none
}

test parse {
  "500_8_wrap_menu-120-100-160-2-3"          => some(_)
  ""                                         => none
  "500_8_wrap"                               => none
  "500_8_maybe_menu-120-100-160-2-3"         => none
  "99_8_wrap_menu-120-100-160-2-3"           => none
  "500_41_wrap_menu-120-100-160-2-3"         => none
  "500_8_wrap_menu-120-130-160-2-3"          => some(_)
  "500_8_wrap_menu-170-130-160-2-3"          => some(_)
  "500_8_wrap_menu-160-161-160-2-3"          => none
  "500_8_wrap_menu-120-100-160-6-3"          => none
  "500_8_wrap_menu-120-100-160-2"            => none
  "500_8_wrap_menu-120-0-60-2-3-800-800-30"  => some(_)
  "500_8_wrap_menu-120-0-45-2-3-0-0-30"      => none
  "500_8_wrap_menu-120-0-900-2-3-100-101-0"  => none
  "500_8_wrap_menu-120-0-900-2-3-801-0-0"    => none
  "500_8_wrap_menu-120-0-900-2-3-0-0-51"     => none
  "500_8_wrap_menu-120-0-900-2-3-100-50"     => none
  "500_8_wrap_menu-120-0-900-2-3-100-50-5-5" => none
  "500_8_wrap_menu-auto-auto-250-2-3-400-400-0" => some(_)
  "500_8_wrap_menu-120-0-auto-2-3"           => none
  "500_8_wrap_footer-120-100-160-2-3"        => none
}
