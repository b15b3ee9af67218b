// The ways to share the metal budget among the pellet's layers.
import system
import ./studies { Metal }

// How many portions of metal each layer holds, from the surface inward.
pub type Placement { pub readonly portions: List<Int> }

pub Placement is Shown {
  fn text(self) -> Text { @portions.map(count => "{count}").join(",") }
}

pub spec fn Placement.spends(self, metal: Metal) -> Bool {
  @portions.sum() == metal.portions
    and @portions.size == metal.layers
    and every count in @portions { 0 <= count <= (metal.max_per_layer else metal.portions) }
}

// Its metal is in just the `width` layers from `depth` inward, as evenly as whole portions allow.
pub spec fn Placement.is_band(self, metal: Metal, depth: Int, width: Int) -> Bool {
  width >= 1 and every layer, count in @portions {
    if depth <= layer < depth + width {
      metal.portions / width <= count <= metal.portions / width + 1
    } else {
      count == 0
    }
  }
}

pub type Misfit =
  | not_counts
  | not_percentages
  | not_100_percent
  | wrong_layers(given: Int, wanted: Int)
  | overloaded(capacity: Int)
  | wrong_total(wanted: Int)
  | wrong_rounded_total(rounded: List<Int>, wanted: Int)

pub Misfit is Shown {
  fn text(self) -> LogLine {
    match self {
      :not_counts => "a placement is each layer's portions from the surface inward, as in 0,6,6,0"
      :not_percentages =>
        "in percentages, every entry is digits with at most two decimals and then %, as in 12.5%"
      :not_100_percent => "a placement's percentages have to add up to exactly 100"
      :wrong_layers(given, wanted) => "a placement needs {wanted} layers, but this has {given}"
      :overloaded(capacity) => "a layer can't hold more than {capacity} portions"
      :wrong_total(wanted) => "a placement has to use exactly {wanted} portions"
      :wrong_rounded_total(rounded, wanted) => {
        counts = system.unquoted_line(Placement { portions: rounded }.text())
        "a placement has to use exactly {wanted} portions, but these percentages round to {counts}"
      }
    }
  }
}

// Reads a placement such as "0,6,6,0" or "0%,12.5%,87.5%,0%".
pub fn parse(text: Str, metal: Metal) -> Placement {
  claim if succeeds { result.spends(metal) }

  if text.has('%') {
    return of_shares(text.split(',').map(word => parse_share(word.trim())), metal)
  }

  var portions = List<Int>()
  for word in text.split(',') {
    count = word.trim().to_int() else fail Misfit.not_counts
    portions.push(count)
  }

  of(portions, metal)
}

pub fn of(portions: [Int], metal: Metal) -> Placement {
  claim if succeeds { result.spends(metal) and result.portions == portions }
  claim if (Placement { portions }).spends(metal) { succeeds }

  if portions.any(count => count < 0) { fail Misfit.not_counts }
  check_layer_count(portions, metal)
  if not is_whole_budget(portions, metal) { fail Misfit.wrong_total(metal.portions) }
  check_capacity(portions, metal)
  Placement { portions }
}

fn check_layer_count(portions: [Int], metal: Metal) {
  if portions.size != metal.layers { fail Misfit.wrong_layers(portions.size, metal.layers) }
}

fn check_capacity(portions: [Int], metal: Metal) {
  capacity = metal.layer_capacity()
  if portions.any(count => count > capacity) { fail Misfit.overloaded(capacity) }
}

fn is_whole_budget(portions: [Int], metal: Metal) -> Bool {
  portions.sum(count => i128(count)) == metal.portions
}

// A layer's part of the metal, in hundredths of a percent, so that sums and halves are exact.
type Share = Int where 0 <= it <= whole_share

const whole_share = 10_000

// Reads a percentage such as "12.5%".
fn parse_share(entry: Str) -> Share {
  number = entry.strip_suffix("%") else fail Misfit.not_percentages
  (units, after_point) = number.cut('.')
  decimals = after_point else "00"
  if not is_digits(units) or not is_digits(decimals) or decimals.size > 2 {
    fail Misfit.not_percentages
  }

  // However many digits it has, one entry that's over 100% takes the sum over too.
  hundredths = "{units}{decimals.pad_end(2, '0')}".parse_digits(10) else fail Misfit.not_100_percent
  Share.of(hundredths) else fail Misfit.not_100_percent
}

fn is_digits(text: Str) -> Bool {
  not text.is_empty() and text.bytes.all(byte => byte.is_digit())
}

// It's within half a portion of the share, and on the upper side if both sides are that near.
spec fn is_nearest(count: Int, share: Int, budget: Int) -> Bool {
  -5000 < count * 10_000 - share * budget <= 5000
}

// Rounds each layer's share to whole portions. If those miss the budget it refuses them, since
// adding or dropping a portion in a layer of its own choosing could change the verdict.
fn of_shares(shares: [Share], metal: Metal) -> Placement {
  claim if succeeds {
    shares.sum() == 10_000
      and result.portions.size == shares.size
      and every at, share in shares { is_nearest(result.portions[at], share, metal.portions) }
  }

  // No metal is gained or lost by rounding, or put in a layer that was given none.
  claim if succeeds {
    result.spends(metal) and every at, share in shares {
      if share == 0 { result.portions[at] == 0 }
    }
  }

  // They're never refused if they add up to 100% and the nearest portions fit.
  claim every fitting: Placement {
    if shares.sum() == 10_000
        and fitting.spends(metal)
        and shares.size == metal.layers
        and every at, share in shares { is_nearest(fitting.portions[at], share, metal.portions) } {
      succeeds
    }
  }

  if shares.sum(share => i128(share)) != whole_share { fail Misfit.not_100_percent }

  portions = shares.map(share => metal.portions.mul_div(share, whole_share, :half_up) else never)
  check_layer_count(portions, metal)

  // This is the other way round from `of`. The shares add up, so a wrong total only comes from
  // rounding them, and it's reported last.
  check_capacity(portions, metal)
  if not is_whole_budget(portions, metal) {
    fail Misfit.wrong_rounded_total(portions, metal.portions)
  }

  Placement { portions }
}

const max_banded_layers = 200

pub data TooManyLayers { layers: Int }

pub TooManyLayers is Shown {
  fn text(self) -> LogLine {
    "choose can't try every band of more than {max_banded_layers} layers, and this has {@layers}"
  }
}

// Every unbroken band of layers that can hold the metal, shallowest first and then thinnest first.
pub fn bands(metal: Metal) -> List<Placement> {
  claim if succeeds {
    every placement in result { placement.spends(metal) }
  }

  // The list grows as the cube of the layers, so it's refused for just those over the limit.
  claim succeeds == (metal.layers <= 200)

  // No band is left out if each of its layers gets some metal, and none gets too much.
  claim if succeeds {
    every depth in 0..metal.layers {
      every width in 1..=min(metal.layers - depth, metal.portions) {
        if metal.portions <= width * (metal.max_per_layer else metal.portions) {
          any placement in result { placement.is_band(metal, depth, width) }
        }
      }
    }
  }

  if metal.layers > max_banded_layers { fail TooManyLayers { layers: metal.layers } }

  var found = List<Placement>()
  for depth in 0..metal.layers {
    for width in 1..=min(metal.layers - depth, metal.portions) {
      if metal.portions.ceil_div(width) <= metal.layer_capacity() {
        found.push(band(metal, depth, width))
      }
    }
  }

  found
}

// Spreads the metal as evenly as whole portions allow. Any left over go to the band's outer layers.
fn band(metal: Metal, depth: Int, width: Int) -> Placement {
  require depth >= 0, 1 <= width <= metal.layers - depth
  require metal.portions.ceil_div(width) <= metal.layer_capacity()
  claim result.spends(metal) and result.is_band(metal, depth, width)

  share = metal.portions / width
  left_over = metal.portions % width
  var portions = List.filled(depth, 0)
  if left_over > 0 { portions.grow_by(left_over, share + 1) }
  portions.grow_by(width - left_over, share)
  portions.grow_by(metal.layers - depth - width, 0)
  Placement { portions }
}
