// Large models that need an optimized build, with its speed and its smaller stack. test/stress.sh
// runs this.

import covering { Choice, Combination, Model, Table }
import tasks

fn check(is_right: Bool, rule: Str) {
  if not is_right { panic("broken: {rule}") }
}

// The models here take about a second each, so this leaves room for a much slower machine.
fn generate_quickly(model: Model) -> Table {
  limits = tasks.Limits { cpu: :total(20s) }
  tasks.isolated(limits: limits, () => model.generate()) catch tasks.StopReport(report) {
    panic("no table: {report}")
  }
}

fn on(at: Int) -> Choice { Choice("p{at}", "on") }

fn off(at: Int) -> Choice { Choice("p{at}", "off") }

// Each switch that's on forces the next one on, through more switches than a stack has room for.
fn check_long_chain() {
  last = 300_000
  var model = Model.new()
  for at in 0..=last { _ = model.add_parameter("p{at}", ["off", "on"]) }
  for at in 0..last { model.exclude([on(at), off(at + 1)]) }

  ends = Combination { choices: [on(0), off(last)] }
  model.require_row([on(0)])
  model.require_row(ends.choices)
  _ = model.generate(1) catch :illegal_row(refused) {
    return check(refused.position == 1 and refused.conflict == ends, "just the ends are blamed")
  }

  panic("an illegal row was accepted")
}

// The options don't apply exactly when their feature is off.
fn check_master_switch() {
  count = 250
  var model = Model.new()
  feature = model.add_parameter("feature", [true, false])
  for at in 0..count {
    option = model.add_parameter("p{at}", ["low", "high", "n/a"])
    model.exclude([feature.set_to(true), option.set_to("n/a")])
    for level in ["low", "high"] { model.exclude([feature.set_to(false), option.set_to(level)]) }
  }

  // Each option's n/a also rules out the two levels of every other option.
  table = generate_quickly(model)
  check(table.impossible.size == count * 3 + count * (count - 1) * 2, "n/a is all or nothing")
}

fn main() {
  check_long_chain()
  check_master_switch()
}
