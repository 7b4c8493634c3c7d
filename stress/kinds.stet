// One count of all the switches, with smaller counts or exclusions that share no parameter.

part of main

// Some switches that are next to each other, with the least and the most that may be on, or else
// with one setting of them all that's excluded.
type Kind = counted(Size, Int, Int) | excluding(List<Int>)

fn Kind.size(self) -> Size {
  match self {
    :counted(size, _, _) => size
    :excluding(values) => values.size
  }
}

fn Kind.legal_settings(self) -> List<List<Int>> {
  settings = numbers(1 << @size()).map(bits => numbers(@size()).map(at => (bits >> at) & 1))
  settings.filter(setting => match self {
    :counted(_, least, most) => least <= setting.sum() <= most
    :excluding(values) => setting != values
  })
}

fn recipe(kinds: [Kind], least: Int, most: Int) -> Plan {
  var plan = Plan { sizes: [] }
  for kind in kinds {
    from = plan.sizes.size
    plan.sizes.grow_by(kind.size(), 2)
    match kind {
      :counted(_, low, high) => plan.counts.push(on_between(from, plan.sizes.size, low, high))
      :excluding(values) => {
        plan.exclusions.push(numbers(values.size).map(at => set(from + at, values[at])))
      }
    }
  }

  plan.counts.push(on_between(0, plan.sizes.size, least, most))
  plan
}

// Whether these (position, value) pairs leave some total from the least to the most. A kind's
// settings have every total between their lowest and their highest.
fn can_total(kinds: [List<List<Int>>], given: [(Int, Int)], least: Int, most: Int) -> Bool {
  var from = 0, lowest = 0, highest = 0
  for settings in kinds {
    totals = settings
      .filter(setting => given.all(((at, value)) => (setting.get(at - from) else value) == value))
      .map(setting => setting.sum())
    lowest += totals.min() else return false
    highest += totals.max() else return false
    from += settings[0].size
  }

  lowest <= most and least <= highest
}

fn check_recipe(kinds: [Kind], least: Int, most: Int, seed: Int = 0) -> Size {
  settings = kinds.map(kind => kind.legal_settings())
  name = "{kinds.size} kinds such as {kinds[0]}, with from {least} to {most} on"
  var plan = recipe(kinds, least, most)
  if seed > 0 { plan.reword(seed) }
  plan.check_pairs(name, seed, (i, a, j, b) => {
    not can_total(settings, [(i, a), (j, b)], least, most)
  })
}

fn drawn_kind(edit rng: random.Rng, is_counted: Bool) -> Kind {
  if is_counted {
    size = Size(3 + rng.below(6))
    least = rng.below(size)
    return :counted(size, least, max(least + rng.below(size), 1))
  }

  // Most exclusions are of switches that are all on, or all off.
  usual = rng.below(2)
  :excluding(List.filled_by(2 + rng.below(2), _ => if rng.below(5) == 0 {
    1 - usual
  } else {
    usual
  }))
}

// Any kinds have to be quick, whether they're counts, exclusions or both. The total's limit is
// close to the fewest or the most that they allow, which is where a search has the least room.
fn check_drawn_recipe(seed: Int) {
  var rng = random.new(seed), kinds = List<Kind>()
  while kinds.sum(kind => kind.size()) < 55 {
    is_counted = rng.below(2) < seed % 3
    kinds.push(drawn_kind(edit rng, is_counted))
  }

  totals = kinds.map(kind => kind.legal_settings().map(setting => setting.sum()).sorted())
  width = kinds.sum(kind => kind.size())
  room = rng.below(5) - 1
  is_exact = rng.below(2) == 0
  if rng.below(2) == 0 {
    most = max(totals.sum(each => each[0]) + room, 0)
    _ = check_recipe(kinds, if is_exact { most } else { 0 }, most, seed)
  } else {
    least = min(totals.sum(each => each[each.size - 1]) - room, width)
    _ = check_recipe(kinds, least, if is_exact { least } else { width }, seed)
  }
}

fn check_kinds() {
  fives = List.filled(12, Kind.counted(5, 1, 5))
  check(check_recipe(fives, 0, 12) == 120, "two of a kind are reported")
  check(check_recipe(fives, 0, 13) == 0, "nothing is reported")
  check(check_recipe(List.filled(6, Kind.counted(8, 1, 2)), 0, 7) == 0, "nothing is reported")

  twos = List.filled(22, Kind.excluding([1, 1]))
  check(check_recipe(twos, 22, 22) == 44, "each two are reported both on and both off")
  check(check_recipe(twos, 21, 21) == 22, "just the exclusions are reported")
  check(check_recipe(twos, 23, 23) == 3784, "every pair is reported")

  for seed in 1..=60 { check_drawn_recipe(seed) }
}
