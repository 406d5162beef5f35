fn fabric_of(usable_width: Length) -> Fabric {
  Fabric { name: "red", usable_width, is_directional: false }
}

test "a binding's fabric has to be listed, and wider than its strips" {
  bound = Quilt { width: inch, height: inch, binding: Binding { fabric: "red" } }
  expect bound.problem([]) is some(:unknown_fabric(:binding(_)))
  expect bound.problem([fabric_of(inch * 5 / 2)]) is some(:narrow_fabric(:binding(_)))
  expect bound.problem([fabric_of(inch * 5 / 2 + 1)]) is none
}
