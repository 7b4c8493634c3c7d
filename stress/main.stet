// Large models that need an optimized build, with its speed and its smaller stack. test/stress.sh
// runs this.

import covering { Choice, Combination, Model }

fn check(is_right: Bool, rule: Str) {
  if not is_right { panic("broken: {rule}") }
}

fn on(at: Int) -> Choice { Choice("p{at}", "on") }

fn off(at: Int) -> Choice { Choice("p{at}", "off") }

// Each switch that's on forces the next one on, through more switches than a stack has room for.
fn check_long_chain() {
  last = 300_000
  var model = Model.new()
  for at in 0..=last { _ = model.add_parameter("p{at}", ["off", "on"]) }
  for at in 0..last { model.exclude([on(at), off(at + 1)]) }

  ends = Combination { choices: [on(0), off(last)] }
  model.require_row([on(0)])
  model.require_row(ends.choices)
  _ = model.generate(1) catch :illegal_row(refused) {
    return check(refused.position == 1 and refused.conflict == ends, "just the ends are blamed")
  }

  panic("an illegal row was accepted")
}

fn main() { check_long_chain() }
