import ./samples { placement_of }

test "the cells hold all of the metal, and no more" (shape: Shape, layers: [u8; 4]) {
  portions = layers.map(count => Int(count))
  if portions.sum() == 0 { return }
  mesh = cells(shape, placement_of(portions), each(0.0, 1e-4, F64.infinity()), 0.2)
  expect mesh.sum(cell => cell.portions).is_near(F64(portions.sum()), 1e-9)
  expect mesh.all(cell => cell.portions > 0.0 and cell.resistance > 0.0)
}

test "buried metal is separated from the surface by the empty layers" {
  (shape, expected) = each(
    (Shape.slab, 0.5),
    (Shape.cylinder, 0.173287),  // ln(2) / 4
    (Shape.sphere, 0.086640),    // (∛2 - 1) / 3
  )
  mesh = cells(shape, placement_of([0, 1]), 1e-6, 0.2)
  expect mesh[mesh.size - 1].resistance.is_near(expected, 1e-6)
}

test "layers have equal volumes, so a sphere's innermost eighth reaches halfway out" {
  (top, bottom) = metal_depths(:sphere, placement_of([0, 0, 0, 0, 0, 0, 0, 1]))
  expect top.is_near(0.5, 1e-12) and bottom == 1.0
  expect metal_depths(:slab, placement_of([1, 0, 2, 0])) == (0.0, 0.75)
}
