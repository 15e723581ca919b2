fn step_named(name: Str) -> u32? { Names("mesh.1 mesh pack café", [0, 7, 12, 17]).find(name) }

test step_named {
  "mesh.1"      => 0
  "mesh"        => 1
  "café"        => 3
  "Mesh"        => none
  "mes"         => none
  " mesh"       => none
  "mesh pack"   => none
  "cafe\u{301}" => none
  ""            => none
}

test "an empty graph has no names" { expect Names("", []).find("") is none }
