type Few = Int where 1 <= it <= 5

fn band_names(metal: Metal) -> Text { bands(metal).map(placement => "{placement}").join(" ") }

test "bands are tried at every depth and width" {
  expect band_names(Metal { portions: 5, layers: 3 }) == "5,0,0 3,2,0 2,2,1 0,5,0 0,3,2 0,0,5"
  expect band_names(Metal { portions: 5, layers: 3, max_per_layer: 3 }) == "3,2,0 2,2,1 0,3,2"
  expect band_names(Metal { portions: 1, layers: 3 }) == "1,0,0 0,1,0 0,0,1"
  expect band_names(Metal { portions: Int.max_value(), layers: 1 }) == "{Int.max_value()}"
}

test "bands are listed for up to 200 layers" {
  expect bands(Metal { portions: 1, layers: 200 }).size == 200
  expect bands(Metal { portions: 1, layers: 201 }) fails TooManyLayers { layers: 201 }
}

test "a budget that fits has bands, which differ and read back" (
  portions: Few,
  layers: Few,
  capacity: Few,
) {
  if portions > layers * capacity { return }
  metal = Metal { portions, layers, max_per_layer: capacity }
  found = bands(metal)
  expect not found.is_empty()
  for placement in found {
    expect found.count(other => other == placement) == 1
    expect parse("{placement}", metal) == placement
  }
}

test "a placement of the user's own has to fit the budget exactly" {
  metal = Metal { portions: 6, layers: 3, max_per_layer: 4 }
  expect parse("4, 0, 2", metal).portions == [4, 0, 2]
  expect parse(each("4,0,1", "4,0,3"), metal) fails Misfit.wrong_total(6)
  expect parse("{Int.max_value()},{Int.max_value()},8", metal) fails Misfit.wrong_total(6)
  expect parse("4,2", metal) fails Misfit.wrong_layers(2, 3)
  expect parse("5,1,0", metal) fails Misfit.overloaded(4)
  expect parse(each("", "4,,2", "4,4,-2", "shell"), metal) fails Misfit.not_counts
}

fn portions_from(text: Str, budget: Int) -> List<Int> {
  parse(text, Metal { portions: budget, layers: text.count(",") + 1 }).portions
}

test "each layer gets its percentage to the nearest portion, and a half rounds up" {
  expect portions_from("0%,12.5%,43.75%,43.75%,0%,0%", 12) == [0, 2, 5, 5, 0, 0]
  expect portions_from("0.1%, 33.3%,\t33.3% ,33.3%", 12) == [0, 4, 4, 4]
  expect portions_from("5.5%,5.05%,089.45%", 10_000) == [550, 505, 8945]
  expect portions_from("{"0".repeat(40)}100.00%", 7) == [7]

  // In floats, 29% of 50 is just under 14.5.
  expect portions_from("0%,29%,34.5%,36.5%", 50) == [0, 15, 17, 18]
  expect portions_from("0%,100%", Int.max_value()) == [0, Int.max_value()]
  expect portions_from("0.01%,99.99%", Int.max_value())
    == [922_337_203_685_478, 9_222_449_699_651_090_329]
}

test "every entry of a placement in percentages has to be in the one form" {
  entry = each(
    "",
    "%",
    "50",
    "50.0",
    "50.%",
    ".5%",
    "50.000%",
    "5.0.0%",
    "50 %",
    "5 0%",
    "50%%",
    "%50",
    "+50%",
    "-0%",
    "50.-0%",
    "5e1%",
    "5_0%",
    "0x32%",
    "５０%",
    "50％",
  )
  metal = Metal { portions: 100, layers: 2 }
  expect parse(each("{entry},50%", "50%,{entry}"), metal) fails Misfit.not_percentages
}

test "percentages have to add up to exactly 100, even if they'd round to the budget" {
  text = each("50%,49.99%", "50%,50.01%", "0%,0%", "100.01%,0%", "{"9".repeat(40)}%,0%")
  expect parse(text, Metal { portions: 12, layers: 2 }) fails Misfit.not_100_percent
}

test "percentages have to fit the layers, once they're rounded" {
  metal = Metal { portions: 12, layers: 3, max_per_layer: 6 }
  expect parse("54%,46%,0%", metal).portions == [6, 6, 0]
  expect parse("50%,50%", metal) fails Misfit.wrong_layers(2, 3)
  expect parse("75%,25%,0%", metal) fails Misfit.overloaded(6)

  // These also round to 13 portions.
  expect parse("62.5%,37.5%", metal) fails Misfit.wrong_layers(2, 3)
  expect parse("62.5%,37.5%,0%", metal) fails Misfit.overloaded(6)
}

test "percentages that round to more or less than the budget are refused" {
  half = Int.max_value() / 2 + 1
  (text, budget, rounded) = each(
    ("12.5%,37.5%,50%", 12, [2, 5, 6]),
    ("20%,35%,45%", 12, [2, 4, 5]),
    ("33.33%,33.33%,33.34%", 1, [0, 0, 0]),
    ("50%,50%,0%", Int.max_value(), [half, half, 0]),
  )
  expect portions_from(text, budget) fails Misfit.wrong_rounded_total(shown, wanted)
    and shown == rounded
    and wanted == budget
}

type Budget = Int where 1 <= it <= 300

test "percentages are taken as the portions that counting gives" (
  cuts: List<Share>,
  budget: Budget,
) {
  edges = [0] + cuts.first_items(5).map(cut => Int(cut)).sorted() + [10_000]
  var entries = List<Text>(), counted = List<Int>()
  for at in 1..edges.size {
    hundredths = edges[at] - edges[at - 1]
    entries.push("{hundredths / 100}.{(hundredths % 100).zero_pad(2)}%")

    // A layer gets one more portion for as long as at least half of one is due.
    var count = 0
    while budget * hundredths - count * 10_000 >= 5000 { count += 1 }
    counted.push(count)
  }

  if counted.sum() == budget {
    expect portions_from(entries.join(","), budget) == counted
  } else {
    expect portions_from(entries.join(","), budget) fails Misfit.wrong_rounded_total(_, _)
  }
}
