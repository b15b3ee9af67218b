// The conditions that a placement is judged in. Each case is a whole study with no upsets, so
// nothing that traces or judges one can be affected by another.
import json
import system
import ./studies { Film, Gas, Metal, Pellet, Positive, Reaction, Reactions, Study, Upset }

const normal_name = "normal"

pub data Case { name: Text, study: Study }

// The study's own conditions and then its upsets in the order written, or else just the one case
// that was picked by name.
pub type Cases {
  pub readonly all: List<Case>,
  pub readonly metal: Metal,
  pub readonly is_picked: Bool = false,
}
  claim @all.size >= 1

  // So a placement that fits one case fits them all.
  claim every case in @all { case.study.metal == @metal }

pub fn Cases.first(self) -> read Study { @all[0].study }

pub fn Cases.has_upsets(self) -> Bool { @all.size > 1 }

pub data UnknownCase { name: Text, known: List<Text> }

pub UnknownCase is Shown {
  fn text(self) -> LogLine {
    "there's no case named {@name}. The cases are: {system.unquoted_line(@known.join(", "))}"
  }
}

pub fn Cases.pick(self, name: Str) -> Cases {
  claim succeeds == any case in @all { case.name == name }
  claim if succeeds {
    result.all.size == 1
      and result.all[0].name == name
      and any case in @all { identical(case, result.all[0]) }
  }

  picked = @all.first_where(case => case.name == name)
    else fail UnknownCase { name, known: @all.map(case => case.name) }
  Cases { all: [picked], metal: @metal, is_picked: true }
}

pub table Fault  | message: LogLine {
  reserved_name  | "that's the name of the study's own conditions"
  repeated_name  | "an earlier upset has that name"
  malformed_name | "a name has to be one or more of a-z, 0-9 and hyphens"
  backward_range | "low_temperature_k is above high_temperature_k"
  half_a_film    | "the study has no film, so it needs both film coefficients or neither"
  extreme_rate   | "activity_factor makes a rate constant too large or small to represent"
}

pub data InvalidUpset { name: Text, reason: LogLine }

pub InvalidUpset is Shown {
  fn text(self) -> LogLine { "upset {@name}: {@reason}" }
}

pub fn parse(source: [u8]) -> Cases {
  study = studies.parse(source) catch e {
    name = upset_named_at(e.path, source) else fail e
    fail InvalidUpset { name, reason: "{e}" }
  }

  Cases(study)
}

// The name of the upset that a path such as upsets[2].activity_factor leads into.
fn upset_named_at(path: Str, source: [u8]) -> Text? {
  at = try (try path.strip_prefix("upsets[")).cut(']').0.to_int()
  document = json.parse(source) catch _ { return none }
  document.at("upsets").item(at).at("name").as_text()
}

// It's the study with the upset's values written in, and nothing else changed.
spec fn is_written_in(written: Study, upset: Upset, own: Study) -> Bool {
  factor = upset.activity_factor
  max_temperature_k = upset.max_temperature_k else own.pellet.max_temperature_k
  identical(written.pellet, Pellet { ..own.pellet, max_temperature_k })
    and written.gas.reactant_mol_per_m3
      == (upset.reactant_mol_per_m3 else own.gas.reactant_mol_per_m3)
    and written.gas.low_temperature_k == (upset.low_temperature_k else own.gas.low_temperature_k)
    and written.gas.high_temperature_k == (upset.high_temperature_k else own.gas.high_temperature_k)
    and written.film?.mass_transfer_m_per_s
      == (upset.mass_transfer_m_per_s else own.film?.mass_transfer_m_per_s)
    and written.film?.heat_transfer_w_per_m2_k
      == (upset.heat_transfer_w_per_m2_k else own.film?.heat_transfer_w_per_m2_k)
    and written.reactions.reference_temperature_k == own.reactions.reference_temperature_k
    and is_scaled(written.reactions.main, own.reactions.main, factor)
    and is_scaled(written.reactions.side, own.reactions.side, factor)
    and is_scaled(written.reactions.decay, own.reactions.decay, factor)
    and written.metal == own.metal
    and written.upsets.is_empty()
}

spec fn is_scaled(written: Reaction?, own: Reaction?, factor: Positive?) -> Bool {
  some(times) = factor else return identical(written, own)
  some(before) = own else return written is none
  written is some(after)
    and after.rate_per_portion_per_s == before.rate_per_portion_per_s * times
    and identical(after.activation_kj_per_mol, before.activation_kj_per_mol)
    and identical(after.heat_kj_per_mol, before.heat_kj_per_mol)
}

pub fn Cases.new(study: Study) -> Cases {
  claim if study.upsets.is_empty() { succeeds }
  claim if succeeds {
    result.all[0].name == "normal" and identical(result.all[0].study, Study { ..study, upsets: [] })
  }

  // No upset is dropped, and none is affected by another.
  claim if succeeds {
    result.all.size == study.upsets.size + 1 and every at, upset in study.upsets {
      result.all[at + 1].name == upset.name
        and is_written_in(result.all[at + 1].study, upset, study)
    }
  }

  normal = Study { ..study, upsets: [] }
  var all: List<Case> = [Case { name: normal_name, study: normal }], names = Set<Text>()
  for upset in study.upsets {
    written = {
      check_name(upset.name, names)
      write_in(upset, normal)
    } catch fault {
      fail InvalidUpset { name: upset.name, reason: fault.message }
    }

    names.add(upset.name)
    all.push(Case { name: upset.name, study: written })
  }

  Cases { all, metal: study.metal }
}

fn check_name(name: Str, earlier: Set<Text>) {
  if name == normal_name { fail Fault.reserved_name }
  if earlier.has(name) { fail Fault.repeated_name }
  if name.is_empty() or not name.bytes.all(byte => byte is 'a'..='z' | '0'..='9' | '-') {
    fail Fault.malformed_name
  }
}

fn write_in(upset: Upset, own: Study) -> Study {
  claim if succeeds { is_written_in(result, upset, own) }

  max_temperature_k = upset.max_temperature_k else own.pellet.max_temperature_k
  Study {
    pellet: Pellet { ..own.pellet, max_temperature_k },
    film: film_in(upset, own.film),
    gas: gas_in(upset, own.gas),
    reactions: reactions_in(upset, own.reactions),
    metal: own.metal,
  }
}

fn film_in(upset: Upset, own: Film?) -> Film? {
  mass = upset.mass_transfer_m_per_s else own?.mass_transfer_m_per_s
  heat = upset.heat_transfer_w_per_m2_k else own?.heat_transfer_w_per_m2_k
  if mass is none and heat is none { return none }

  Film {
    mass_transfer_m_per_s: mass else fail Fault.half_a_film,
    heat_transfer_w_per_m2_k: heat else fail Fault.half_a_film,
  }
}

fn gas_in(upset: Upset, own: Gas) -> Gas {
  reactant_mol_per_m3 = upset.reactant_mol_per_m3 else own.reactant_mol_per_m3
  low_temperature_k = upset.low_temperature_k else own.low_temperature_k
  high_temperature_k = upset.high_temperature_k else own.high_temperature_k
  if low_temperature_k > high_temperature_k { fail Fault.backward_range }

  Gas { reactant_mol_per_m3, low_temperature_k, high_temperature_k }
}

fn reactions_in(upset: Upset, own: Reactions) -> Reactions {
  factor = upset.activity_factor else return own
  Reactions {
    ..own,
    main: scaled(own.main, factor),
    side: own.side.map(side => scaled(side, factor)),
    decay: own.decay.map(decay => scaled(decay, factor)),
  }
}

fn scaled(reaction: Reaction, factor: Positive) -> Reaction {
  rate = Positive.of(reaction.rate_per_portion_per_s * factor) else fail Fault.extreme_rate
  Reaction { ..reaction, rate_per_portion_per_s: rate }
}
