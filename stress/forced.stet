// Exclusions and needs that force values.

part of main

fn on(at: Int) -> Choice { Choice("p{at}", "on") }

fn off(at: Int) -> Choice { Choice("p{at}", "off") }

fn add_switch_need(edit model: Model, wording: Wording, at: Int, needed: Int) {
  match wording {
    :exclusions => model.exclude([on(at), off(needed)])
    :needs => model.add_need([on(at)], [on(needed)])
  }
}

// Each switch that's on forces the next one on, through more switches than a stack has room for.
fn check_long_chain(wording: Wording) {
  last = 300_000
  var model = Model.new()
  for at in 0..=last { _ = model.add_parameter("p{at}", ["off", "on"]) }
  for at in 0..last { add_switch_need(edit model, wording, at, at + 1) }

  ends = Combination { choices: [on(0), off(last)] }
  model.require_row([on(0)])
  model.require_row(ends.choices)
  _ = model.generate(1) catch :illegal_row(refused) {
    return check(refused.position == 1 and refused.conflict == ends, "just the ends are blamed")
  }

  panic("an illegal row was accepted")
}

// Nearly all of a large table is excluded in one mode, so each exclusion has the same choice.
// They're given from the last values to the first.
fn check_shared_choice() {
  count = 700
  var model = Model.new()
  mode = model.add_parameter("mode", ["mirror", "free"])
  source = model.add_parameter("source", List.filled_by(count, at => at))
  target = model.add_parameter("target", List.filled_by(count, at => at))
  falling = List.filled_by(count, at => count - 1 - at)
  for from in falling {
    for to in falling {
      if from != to {
        model.exclude([mode.set_to("mirror"), source.set_to(from), target.set_to(to)])
      }
    }
  }

  rows = generate_quickly(model, strength: 1).rows
  mirrors = rows.filter(row => mode.value_in(row) == "mirror")
  check(not mirrors.is_empty(), "every feasible value appears")
  check(mirrors.all(row => source.value_in(row) == target.value_in(row)), "no exclusion is broken")
}

// The options don't apply exactly when their feature is off.
fn check_master_switch(wording: Wording) {
  count = 250
  var model = Model.new()
  feature = model.add_parameter("feature", [true, false])
  for at in 0..count {
    option = model.add_parameter("p{at}", ["low", "high", "n/a"])
    levels = [option.set_to("low"), option.set_to("high")]
    match wording {
      :exclusions => {
        model.exclude([feature.set_to(true), option.set_to("n/a")])
        for level in levels { model.exclude([feature.set_to(false), level]) }
      }
      :needs => {
        model.add_need([feature.set_to(true)], levels)
        model.add_need(levels, [feature.set_to(true)])
      }
    }
  }

  // Each option's n/a also rules out the two levels of every other option.
  table = generate_quickly(model)
  check(table.impossible.size == count * 3 + count * (count - 1) * 2, "n/a is all or nothing")
}

// Each feature needs `count` earlier ones, which are among the first or the last `reach` of them.
table Shape | features: Size | count: Size | reach: Size | is_from_first: Bool {
  hubs      | 900            | 2           | 3           | true
  tree      | 900            | 1           | 900         | true
  web       | 280            | 3           | 280         | true
  strands   | 240            | 1           | 2           | false
  chain     | 200            | 1           | 1           | false
}

// Features that need others only ever force values, so they have to be quick in any shape, and in
// whatever order the features and their values are given.
fn check_needs(shape: Shape, seed: Int, wording: Wording) {
  var rng = random.new(seed), model = Model.new()
  var order = List.filled_by(shape.features, at => at)
  if seed % 2 == 1 { rng.shuffle(edit order) }
  for at in order {
    var labels: List<Text> = ["off", "on"]
    if seed % 2 == 1 { rng.shuffle(edit labels) }
    _ = model.add_parameter("p{at}", labels)
  }

  // This has all that each feature needs, however indirectly.
  var needs: List<Set<Int>> = [Set()]
  for at in 1..shape.features {
    var all_needed = Set<Int>()
    for _ in 0..shape.count {
      offset = rng.below(min(at, shape.reach))
      needed = if shape.is_from_first { offset } else { at - 1 - offset }
      add_switch_need(edit model, wording, at, needed)
      all_needed.add(needed)
      all_needed.add_all(needs[needed])
    }

    needs.push(all_needed)
  }

  reported = Set.of(generate_quickly(model).impossible.map(group => group.choices))
  check(reported.size == needs.sum(each => each.size), "only unmet needs are reported")
  for at, all_needed in needs {
    for needed in all_needed {
      is_reported = reported.has([on(at), off(needed)]) or reported.has([off(needed), on(at)])
      check(is_reported, "every unmet need is reported")
    }
  }
}

// Each of the devices can only be had from the sellers that are listed for it.
fn check_dependent(sellers_of: [List<Int>], seller_count: Size, wording: Wording) {
  var model = Model.new()
  device = model.add_parameter("device", List.filled_by(sellers_of.size, at => at))
  seller = model.add_parameter("seller", List.filled_by(seller_count, at => at))
  _ = model.add_parameter("network", ["wifi", "4g", "5g", "none"])
  _ = model.add_parameter("dark", [false, true])
  for at, sellers in sellers_of {
    if wording is :needs and not sellers.is_empty() {
      model.add_need([device.set_to(at)], sellers.map(each => seller.set_to(each)))
      continue
    }

    for other in 0..seller_count {
      if not sellers.has(other) { model.exclude([device.set_to(at), seller.set_to(other)]) }
    }
  }

  rows = generate_quickly(model).rows
  pairs = Set.of(rows.map(row => (device.value_in(row), seller.value_in(row))))
  check(pairs.all(pair => sellers_of[pair.0].has(pair.1)), "no row breaks an exclusion")
  check(pairs.size == sellers_of.sum(sellers => sellers.size), "every feasible pair appears")
}

// However about 300,000 pairs are split between devices and sellers, and whichever few are allowed.
fn check_drawn_dependent(seed: Int, wording: Wording) {
  var rng = random.new(seed)
  seller_count = Size(150 + rng.below(1500))
  sellers = List.filled_by(seller_count, at => at)
  sellers_of = List.filled_by(300_000 / seller_count, _ => rng.sample(sellers, Size(rng.below(4))))
  check_dependent(sellers_of, seller_count, wording)
}

fn check_forced_values(wording: Wording) {
  if wording is :exclusions { check_shared_choice() }
  check_long_chain(wording)
  check_master_switch(wording)
  for shape in Shape.all {
    for seed in 0..2 { check_needs(shape, seed, wording) }
  }

  check_dependent(List.filled_by(2000, at => [at / 10].list()), 200, wording)
  for seed in 0..3 { check_drawn_dependent(seed, wording) }
}
