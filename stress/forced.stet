// Exclusions and needs that force values.

part of main

// The switch at this position is only on if the needed one is.
fn Plan.need_switch(edit self, wording: Wording, at: Int, needed: Int) {
  match wording {
    :exclusions => @exclusions.push([set(at, 1), set(needed, 0)])
    :needs => @needs.push(Need { condition: [set(at, 1)], needed: [set(needed, 1)] })
  }
}

// Each switch that's on forces the next one on, through more switches than a stack has room for.
fn check_long_chain(wording: Wording) {
  last = 300_000
  var plan = Plan.alike(last + 1, 2)
  for at in 0..last { plan.need_switch(wording, at, at + 1) }

  ends = Combination { choices: choices_for([set(0, 1), set(last, 0)]) }
  var model = plan.model(0)
  model.require_row(ends.choices[..1])
  model.require_row(ends.choices)
  _ = model.generate(1) catch :illegal_row(refused) {
    return check(refused.position == 1 and refused.conflict == ends, "just the ends are blamed")
  }

  panic("an illegal row was accepted")
}

// When p0 is 0, the other two have to be equal, so each exclusion has the same choice. They're
// given from the last values to the first.
fn check_shared_choice() {
  count = 700
  var plan = Plan { sizes: [2, count, count], time_limit: 20s }
  for a in reverse 0..count {
    for b in reverse 0..count {
      if a != b { plan.exclusions.push([set(0, 0), set(1, a), set(2, b)]) }
    }
  }

  rows = plan.legal_answer("a choice that every exclusion has", 0, strength: 1).rows
  check(rows.any(row => row[0] == 0), "every feasible value appears")
}

// p0 is a feature, and the others are its options. They're low or high when it's enabled, and
// otherwise don't apply.
fn check_master_switch(wording: Wording) {
  count = 250
  (enabled, disabled) = (set(0, 0), set(0, 1))
  (low, high, not_applicable) = (0, 1, 2)
  var plan = Plan { sizes: [Size(2)] + List.filled(count, Size(3)), time_limit: 20s }
  for at in 1..=count {
    levels = [set(at, low), set(at, high)]
    match wording {
      :exclusions => {
        plan.exclusions.push([enabled, set(at, not_applicable)])
        for level in levels { plan.exclusions.push([disabled, level]) }
      }
      :needs => {
        plan.needs.push(Need { condition: [enabled], needed: levels })
        plan.needs.push(Need { condition: levels, needed: [enabled] })
      }
    }
  }

  // Each option's n/a also rules out the two levels of every other option.
  reported = plan.check_pairs("a master switch, as {wording}", 0, (i, a, _, b) => {
    is_disabled = if i == 0 { a == disabled.value } else { a == not_applicable }
    is_disabled != (b == not_applicable)
  })

  check(reported == count * 3 + count * (count - 1) * 2, "n/a is all or nothing")
}

// Each feature needs `count` earlier ones, which are among the first or the last `reach` of them.
table Shape | features: Size | count: Size | reach: Size | is_from_first: Bool {
  hubs      | 900            | 2           | 3           | true
  tree      | 900            | 1           | 900         | true
  web       | 280            | 3           | 280         | true
  strands   | 240            | 1           | 2           | false
  chain     | 200            | 1           | 1           | false
}

// Features that need others only ever force values, so they have to be quick in any shape, and in
// whatever order the features and their values are given.
fn check_needs(shape: Shape, seed: Int, wording: Wording) {
  var rng = random.new(seed), plan = Plan.alike(shape.features, 2)
  plan.time_limit = 20s

  // This has all that each feature needs, however indirectly.
  var needs: List<Set<Int>> = [Set()]
  for at in 1..shape.features {
    var all_needed = Set<Int>()
    for _ in 0..shape.count {
      offset = rng.below(min(at, shape.reach))
      needed = if shape.is_from_first { offset } else { at - 1 - offset }
      plan.need_switch(wording, at, needed)
      all_needed.add(needed)
      all_needed.add_all(needs[needed])
    }

    needs.push(all_needed)
  }

  _ = plan.check_pairs("{shape} of features, as {wording}", seed, (i, a, j, b) => {
    a == 0 and b == 1 and needs[j].has(i)
  })
}

// p0 is a device, which can only be had from the sellers in p1 that are listed for it. The other
// two parameters are free.
fn check_dependent(sellers_of: [List<Int>], seller_count: Size, wording: Wording) {
  var plan = Plan { sizes: [sellers_of.size, seller_count, 4, 2], time_limit: 20s }
  for device, sellers in sellers_of {
    if wording is :needs and not sellers.is_empty() {
      plan.needs.push(Need {
        condition: [set(0, device)],
        needed: sellers.map(each => set(1, each)),
      })

      continue
    }

    for other in 0..seller_count {
      if not sellers.has(other) { plan.exclusions.push([set(0, device), set(1, other)]) }
    }
  }

  active = Set.of(sellers_of.flat_map(sellers => sellers))
  name = "{sellers_of.size} devices and {seller_count} sellers, as {wording}"
  _ = plan.check_pairs(name, 0, (i, a, j, b) => match (i, j) {
    (0, 1) => not sellers_of[a].has(b)
    (0, _) => sellers_of[a].is_empty()
    (1, _) => not active.has(a)
    else => false
  })
}

// However about 300,000 pairs are split between devices and sellers, and whichever few are allowed.
fn check_drawn_dependent(seed: Int, wording: Wording) {
  var rng = random.new(seed)
  seller_count = Size(150 + rng.below(1500))
  sellers = List.filled_by(seller_count, at => at)
  sellers_of = List.filled_by(300_000 / seller_count, _ => rng.sample(sellers, Size(rng.below(4))))
  check_dependent(sellers_of, seller_count, wording)
}

fn check_forced_values(wording: Wording) {
  if wording is :exclusions { check_shared_choice() }
  check_long_chain(wording)
  check_master_switch(wording)
  for shape in Shape.all {
    for seed in 0..2 { check_needs(shape, seed, wording) }
  }

  check_dependent(List.filled_by(2000, at => [at / 10].list()), 200, wording)
  for seed in 0..3 { check_drawn_dependent(seed, wording) }
}
