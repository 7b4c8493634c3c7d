// Chains and trees, in which each parameter limits the values of its neighbors.

part of main

// Lets p(from)=a go with p(to)=b only if fits(a, b).
fn Plan.link(edit self, wording: Wording, from: Int, to: Int, fits: fn(Int, Int) -> Bool) {
  for a in 0..@sizes[from] {
    needed = numbers(@sizes[to]).filter(b => fits(a, b)).map(b => set(to, b))
    if wording is :needs {
      @needs.push(Need { condition: [set(from, a)], needed })
      continue
    }

    for b in 0..@sizes[to] {
      if not fits(a, b) { @exclusions.push([set(from, a), set(to, b)]) }
    }
  }
}

fn ramp(width: Size, values: Size, wording: Wording) -> Plan {
  var plan = Plan.alike(width, values)
  for at in 1..width { plan.link(wording, at - 1, at, (a, b) => a <= b) }
  plan
}

fn check_ramp(width: Size, values: Size, wording: Wording, seed: Int) -> Size {
  name = "a ramp of {width} with {values} values, as {wording}"
  ramp(width, values, wording).check_pairs(name, seed, (_, a, _, b) => a > b)
}

// Each step has to be higher than the one before, so many values are impossible by themselves.
fn check_strict_ramp(wording: Wording, seed: Int) {
  var plan = Plan.alike(20, 30)
  for at in 1..20 {
    plan.link(wording, at - 1, at, (a, b) => a < b or a == 29)
    plan.exclusions.push([set(at - 1, 29)])
  }

  name = "a strict ramp, as {wording}"
  _ = plan.check_pairs(name, seed, (i, a, j, b) => not 0 <= a - i <= b - j <= 10)
}

fn check_ramp_with_required_rows() {
  plan = ramp(20, 10, :needs)
  var model = plan.model(0)
  report = generate_quickly(model, 2, plan.time_limit).impossible
  model.require_row(choices_for([set(0, 5), set(19, 5)]))
  table = generate_quickly(model, 2, plan.time_limit)
  check(settings_in(table.rows[0]).all(each => each.value == 5), "the first row is all fives")
  check(table.impossible == report, "a required row doesn't change the report")

  ends = Combination { choices: choices_for([set(0, 5), set(19, 4)]) }
  model.require_row(ends.choices)
  _ = generate_quickly(model, 2, plan.time_limit) catch :illegal_row(refused) {
    return check(refused.position == 1 and refused.conflict == ends, "both ends are blamed")
  }

  panic("an illegal row was accepted")
}

// Each value needs the next parameter to be within the gap of it.
fn check_close_chain(gap: Int, wording: Wording, seed: Int) -> Size {
  var plan = Plan.alike(24, 20)
  for at in 1..24 {
    plan.link(wording, at - 1, at, (a, b) => (a - b).abs() <= gap)
  }

  name = "a chain within {gap}, as {wording}"
  plan.check_pairs(name, seed, (i, a, j, b) => (a - b).abs() > gap * (j - i))
}

// Each value needs its parent to be within the gap of it. With one child each, the tree is a chain.
data Tree { width: Size, values: Size, children: Int, gap: Int }

fn Tree.parent(self, at: Int) -> Int { (at - 1) / @children }

fn Tree.distance(self, i: Int, j: Int) -> Int {
  var ends = (i, j), links = 0
  while ends.0 != ends.1 {
    ends = (min(ends.0, ends.1), @parent(max(ends.0, ends.1)))
    links += 1
  }

  links
}

fn check_tree(tree: Tree, wording: Wording, seed: Int) -> Size {
  var plan = Plan.alike(tree.width, tree.values)
  for at in 1..tree.width {
    plan.link(wording, at, tree.parent(at), (a, b) => (a - b).abs() <= tree.gap)
  }

  name = "{tree}, as {wording}"
  plan.check_pairs(name, seed, (i, a, j, b) => (a - b).abs() > tree.gap * tree.distance(i, j))
}

const versions = Tree { width: 31, values: 20, children: 2, gap: 1 }
const same_release = Tree { width: 8, values: 100, children: 1, gap: 0 }

// A parameter's value may be from `below` under its parent's to `above` over it.
data Branch { parent: Int, below: Int, above: Int }

// Returns how far p(to) can be above p(from). Each branch's parent comes before it.
fn most_rise(branches: [Branch], from: Int, to: Int) -> Int {
  var low = from, high = to, rise = 0
  while low != high {
    if low > high {
      rise += branches[low].below
      low = branches[low].parent
    } else {
      rise += branches[high].above
      high = branches[high].parent
    }
  }

  rise
}

// Any tree has to be quick, from a chain to a bush, with any mix of links that say "the same",
// "close", "at least as high" and "at most as high".
fn check_drawn_tree(seed: Int, wording: Wording) {
  var rng = random.new(seed)
  width = Size(8 + rng.below(24))
  values = 500 / width
  var plan = Plan.alike(width, values)
  reach = 1 + rng.below(2) * rng.below(width)
  gaps = rng.sample([0, 0, 1, 1, 2, 3, values], 3)
  var branches: List<Branch> = [Branch { parent: 0, below: 0, above: 0 }]
  for at in 1..width {
    parent = at - 1 - rng.below(min(at, reach))
    branch = Branch { parent, below: gaps[rng.below(3)], above: gaps[rng.below(3)] }
    if rng.below(2) == 0 {
      plan.link(wording, parent, at, (a, b) => -branch.below <= b - a <= branch.above)
    } else {
      plan.link(wording, at, parent, (b, a) => -branch.below <= b - a <= branch.above)
    }

    branches.push(branch)
  }

  _ = plan.check_pairs("a drawn tree, as {wording}", seed, (i, a, j, b) => {
    b - a > most_rise(branches, i, j) or a - b > most_rise(branches, j, i)
  })
}

fn check_other_chains() {
  for at, wording in Wording.all {
    seed = at + 1
    _ = check_ramp(20, 10, wording, seed)
    _ = check_ramp(12, 20, wording, seed)
    check_strict_ramp(wording, seed)
    _ = check_tree(same_release, wording, seed)
    for gap in [1, 3] {
      _ = check_close_chain(gap, wording, seed)
      _ = check_tree(Tree { ..versions, gap }, wording, seed)
    }
  }

  for seed in 1..=12 { check_drawn_tree(seed, Wording.all[seed % 2]) }
}

fn check_chains() {
  check(check_ramp(20, 10, :needs, 0) == 8550, "the falling pairs are reported")
  check(check_ramp(12, 20, :needs, 0) == 12_540, "the falling pairs are reported")
  check_ramp_with_required_rows()
  check(check_close_chain(1, :needs, 0) == 42_750, "the distant pairs are reported")
  check(check_tree(versions, :needs, 0) == 100_314, "the distant pairs are reported")
  for wording in Wording.all {
    check(check_tree(same_release, wording, 0) == 277_200, "the unequal pairs are reported")
  }

  check_other_chains()
}
