// Chains and trees, in which each parameter limits the values of its neighbors.

part of main

// Lets p(from)=a go with p(to)=b only if fits(a, b).
fn Plan.link(edit self, wording: Wording, from: Int, to: Int, fits: fn(Int, Int) -> Bool) {
  for a in 0..@values {
    needed = numbers(@values).filter(b => fits(a, b)).map(b => set(to, b))
    if wording is :needs {
      @needs.push(Need { condition: [set(from, a)], needed })
      continue
    }

    for b in 0..@values {
      if not fits(a, b) { @exclusions.push([set(from, a), set(to, b)]) }
    }
  }
}

fn ramp(width: Size, values: Size, wording: Wording) -> Plan {
  var plan = Plan { width, values }
  for at in 1..width { plan.link(wording, at - 1, at, (a, b) => a <= b) }
  plan
}

fn check_ramp(width: Size, values: Size, wording: Wording, seed: Int) -> Size {
  name = "a ramp of {width} with {values} values, as {wording}"
  ramp(width, values, wording).check_pairs(name, seed, (_, a, _, b) => a > b)
}

fn check_ramp_with_required_rows() {
  var model = ramp(20, 10, :needs).model(0)
  report = generate_quickly(model, limit: 10s).impossible
  model.require_row([set(0, 5), set(19, 5)])
  table = generate_quickly(model, limit: 10s)
  check(table.rows[0].choices.all(choice => value_of(choice) == 5), "the first row is all fives")
  check(table.impossible == report, "a required row doesn't change the report")

  ends = Combination { choices: [set(0, 5), set(19, 4)] }
  model.require_row(ends.choices)
  _ = generate_quickly(model, limit: 10s) catch :illegal_row(refused) {
    return check(refused.position == 1 and refused.conflict == ends, "both ends are blamed")
  }

  panic("an illegal row was accepted")
}

// Each value needs the next parameter to be within the gap of it.
fn check_close_chain(gap: Int, wording: Wording, seed: Int) -> Size {
  var plan = Plan { width: 24, values: 20 }
  for at in 1..24 {
    plan.link(wording, at - 1, at, (a, b) => (a - b).abs() <= gap)
  }

  name = "a chain within {gap}, as {wording}"
  plan.check_pairs(name, seed, (i, a, j, b) => (a - b).abs() > gap * (j - i))
}

// Each value needs its parent to be within the gap of it. With one child each, the tree is a chain.
data Tree { width: Size, values: Size, children: Int, gap: Int }

fn Tree.parent(self, at: Int) -> Int { (at - 1) / @children }

fn Tree.distance(self, i: Int, j: Int) -> Int {
  var ends = (i, j), links = 0
  while ends.0 != ends.1 {
    ends = (min(ends.0, ends.1), @parent(max(ends.0, ends.1)))
    links += 1
  }

  links
}

fn check_tree(tree: Tree, wording: Wording, seed: Int) -> Size {
  var plan = Plan { width: tree.width, values: tree.values }
  for at in 1..tree.width {
    plan.link(wording, at, tree.parent(at), (a, b) => (a - b).abs() <= tree.gap)
  }

  name = "{tree}, as {wording}"
  plan.check_pairs(name, seed, (i, a, j, b) => (a - b).abs() > tree.gap * tree.distance(i, j))
}

const versions = Tree { width: 31, values: 20, children: 2, gap: 1 }
const same_release = Tree { width: 8, values: 100, children: 1, gap: 0 }

fn check_chains() {
  check(check_ramp(20, 10, :needs, 0) == 8550, "the falling pairs are reported")
  check(check_ramp(12, 20, :needs, 0) == 12_540, "the falling pairs are reported")
  check_ramp_with_required_rows()
  check(check_close_chain(1, :needs, 0) == 42_750, "the distant pairs are reported")
  check(check_tree(versions, :needs, 0) == 100_314, "the distant pairs are reported")
  for wording in Wording.all {
    check(check_tree(same_release, wording, 0) == 277_200, "the unequal pairs are reported")
  }
}
