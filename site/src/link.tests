test "a scene reads back the same, unless it has two boxes of one kind" (scene: Scene) {
  has_twins = Set.of(scene.boxes.map(each => each.kind)).size < scene.boxes.size
  expect parse(write(scene)) == (if has_twins { none } else { some(scene) })
}

test parse {
  "500_8_wrap_menu-120-100-160-2-3"   => some(_)
  ""                                  => none
  "500_8_wrap"                        => none
  "500_8_maybe_menu-120-100-160-2-3"  => none
  "99_8_wrap_menu-120-100-160-2-3"    => none
  "500_41_wrap_menu-120-100-160-2-3"  => none
  "500_8_wrap_menu-120-130-160-2-3"   => none
  "500_8_wrap_menu-120-100-160-6-3"   => none
  "500_8_wrap_menu-120-100-160-2"     => none
  "500_8_wrap_footer-120-100-160-2-3" => none
}
