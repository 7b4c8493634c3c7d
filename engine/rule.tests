import random
import ./brute_force { follows, legal_rows, meets_all, random_rule }
import ./problem { Problem }

test "a breach is found just if the rule is broken, and no row that has it follows the rule" (
  seed: u32,
) {
  var rng = random.new(seed)
  sizes = List.filled_by(1 + rng.below(5), _ => Size(1 + rng.below(3)))
  rule = random_rule(edit rng, sizes)
  rows = legal_rows(Problem { sizes, exclusions: [] })
  for values in rows {
    draft = Draft { values, is_fixed: sizes.map(_ => rng.below(2) == 0) }
    breach = rule.breach(draft)
    expect (breach is none) == follows(values, rule)
    expect (rule.excess_with(values, Pick { parameter: 0, value: values[0] }) > 0)
      == (breach is not none)

    terms = breach else continue
    expect meets_all(values, terms)
    expect not rows.any(row => meets_all(row, terms) and follows(row, rule))
  }
}

fn yes(parameter: Size) -> Term { Term { parameter, values: :one(1) } }

test "a breach has no more terms than it needs, and takes fixed ones first" {
  counted = List.filled_by(5, at => yes(at))
  draft = Draft { values: [1, 1, 0, 1, 1], is_fixed: [false, true, true, true, false] }
  expect Rule { condition: [], counted, least: 0, most: 1 }.breach(draft) == [yes(1), yes(3)]
  expect Rule { condition: [], counted, least: 0, most: 2 }.breach(draft)
    == [yes(1), yes(3), yes(4)]
  expect Rule { condition: [yes(0)], counted, least: 5, most: 5 }.breach(draft)
    == [yes(0), Term { ..yes(2), is_negated: true }]
}
