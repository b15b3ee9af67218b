// Studies that the tests of several modules share.
import ./placements { Placement }
import ./studies { Metal, Study }

pub const oxidation_json: Str = embed "../examples/oxidation.json"

pub fn oxidation() -> Study {
  studies.parse(oxidation_json) catch _ { panic("the example is valid") }
}

pub fn budget_of(portions: [Int]) -> Metal {
  Metal { portions: portions.sum(), layers: portions.size }
}

pub fn placement_of(portions: [Int]) -> Placement {
  placements.of(portions, budget_of(portions)) catch _ { panic("it fits its own budget") }
}
