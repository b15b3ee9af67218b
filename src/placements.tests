type Few = Int where 1 <= it <= 5

fn band_names(metal: Metal) -> Text { bands(metal).map(placement => "{placement}").join(" ") }

test "bands are tried at every depth and width" {
  expect band_names(Metal { portions: 5, layers: 3 }) == "5,0,0 3,2,0 2,2,1 0,5,0 0,3,2 0,0,5"
  expect band_names(Metal { portions: 5, layers: 3, max_per_layer: 3 }) == "3,2,0 2,2,1 0,3,2"
  expect band_names(Metal { portions: 1, layers: 3 }) == "1,0,0 0,1,0 0,0,1"
  expect band_names(Metal { portions: Int.max_value(), layers: 1 }) == "{Int.max_value()}"
}

test "bands are listed for up to 200 layers" {
  expect bands(Metal { portions: 1, layers: 200 }).size == 200
  expect bands(Metal { portions: 1, layers: 201 }) fails TooManyLayers { layers: 201 }
}

test "a budget that fits has bands, which differ and read back" (
  portions: Few,
  layers: Few,
  capacity: Few,
) {
  if portions > layers * capacity { return }
  metal = Metal { portions, layers, max_per_layer: capacity }
  found = bands(metal)
  expect not found.is_empty()
  for placement in found {
    expect found.count(other => other == placement) == 1
    expect parse("{placement}", metal) == placement
  }
}

test "a placement of the user's own has to fit the budget exactly" {
  metal = Metal { portions: 6, layers: 3, max_per_layer: 4 }
  expect parse("4, 0, 2", metal).portions == [4, 0, 2]
  expect parse(each("4,0,1", "4,0,3"), metal) fails Misfit.wrong_total(6)
  expect parse("{Int.max_value()},{Int.max_value()},8", metal) fails Misfit.wrong_total(6)
  expect parse("4,2", metal) fails Misfit.wrong_layers(2, 3)
  expect parse("5,1,0", metal) fails Misfit.overloaded(4)
  expect parse(each("", "4,,2", "4,4,-2", "shell"), metal) fails Misfit.not_counts
}
