// Studies that the tests of several modules share.
import ./studies { Study }

pub const oxidation_json: Str = embed "../examples/oxidation.json"

pub fn oxidation() -> Study {
  studies.parse(oxidation_json) catch _ { panic("the example is valid") }
}
