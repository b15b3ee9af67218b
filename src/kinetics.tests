import ./samples { oxidation }

test "a rate is the given one at the reference temperature, and follows Arrhenius's law" {
  main = rate_laws(oxidation())[0]
  expect main.rate_constant(500.0).is_near(0.03 * 4.5, 1e-12)
  expect (main.rate_constant(550.0) / main.rate_constant(500.0)).is_near(8.9064, 1e-3)
  expect main.rate_constant(each(0.0, -100.0)) == 0.0
}

test "an activation energy counts as 0 only where that hardly changes the rate" {
  var study = oxidation()
  study.reactions.main.activation_kj_per_mol = each(0.0, 1e-9, 0.001)
  expect rate_laws(study)[0].rate_constant(each(-100.0, 0.0, 900.0)).is_near(0.03 * 4.5, 1e-12)

  study.reactions.main.activation_kj_per_mol = 0.001
  expect rate_laws(study.reaching(4.0))[0].rate_constant(4.0).is_near(0.13103, 1e-5)
}

test "the linearized reactions are exact at the guess, and tangent near it" {
  laws = rate_laws(oxidation())
  guess = [0.6, 0.3, 700.0]
  var uptake = Uptake {}
  uptake.add_reactions(laws, 2.0, guess)

  nearby = add(guess, each(zero, [1e-5, 0.0, 0.0], [0.0, 1e-3, 0.0], [0.0, 0.0, 1e-4]))
  making = 2.0 * laws[0].rate_constant(nearby[2]) * nearby[0]
  decaying = 2.0 * laws[1].rate_constant(nearby[2]) * nearby[1]
  linear = add(uptake.rate, uptake.slope.apply(matrices.subtract(nearby, guess)))
  expect linear[reactant].is_near(making, 1e-7)
  expect linear[product].is_near(decaying - making, 1e-7)
  expect linear[temperature].is_near(-16.0 * making - 12.0 * decaying, 1e-7)
}
