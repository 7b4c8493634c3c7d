# covering

A Stet package that chooses a few combinations of options, in which every feasible pair (or larger group) of values appears. It honors exclusions and required rows, and reports the groups that the exclusions make impossible, even indirectly.

Add it to your project with `stet add DIR local/covering`, where DIR is this folder.

```stet
import local/covering { Model }

type Os = linux | mac | windows
data Build { os: Os, compiler: Text, bits: Int }

fn main() {
  var model = Model.new()
  os = model.add_parameter("os", Os.all)
  compiler = model.add_parameter("compiler", ["gcc", "clang"])
  bits = model.add_parameter("bits", [32, 64])

  model.exclude([os.set_to(:mac), compiler.set_to("gcc")])
  model.exclude([compiler.set_to("clang"), bits.set_to(32)])
  model.require_row([os.set_to(:linux), compiler.set_to("gcc"), bits.set_to(64)])

  table = model.generate(strength: 2)
  builds = table.rows.map(row => Build {
    os: os.value_in(row),
    compiler: compiler.value_in(row),
    bits: bits.value_in(row),
  })

  for build in builds { Console.print("{build.os} {build.compiler} {build.bits}") }
  for group in table.impossible { Console.print("impossible: {group}") }
}
```

Among the impossible pairs it prints `os=mac, bits=32`, which no exclusion names: a Mac needs clang, and clang needs 64 bits. demo/main.stet is a slightly larger program.

## Calls

| Call | What it does |
|-|-|
| `model.add_parameter(name, values)` | Adds a parameter, with values of any type that prints and can be copied. Each parameter has its own type. |
| `model.add_labeled_parameter(name, values, label_of)` | The same for any other values, such as optionals. `label_of` is a named function that gives each one's text. |
| `parameter.set_to(value)`, `Choice(name, label)` | Makes a choice, from a value or from text. |
| `model.exclude(choices)` | Rules out every row that has all of these choices. |
| `model.require_row(choices)` | Asks for a row with these choices. The generator fills in any parameters that it leaves out. |
| `model.generate(strength)` | Returns a table's `rows` and `impossible` groups. The strength is the size of the groups, and is 2 by default. |
| `parameter.value_in(row)` | Returns the parameter's value in a row, as its own type. |
| `parameter.find_in(group)` | The same for an impossible group, or none if the parameter isn't in it. |

A row or a group prints as `os=mac, bits=32`, and has a list of `choices` and `has(choice)`. A value is known by its parameter's name and its label, so you can pass an old table's `row.choices` to a new model's `require_row`, to keep those rows as the model grows.

The required rows come first, in their order. **If the exclusions leave no legal row, the table has no rows** and every group is reported, so look at `impossible` before you take an empty run for a pass.

These fail with a `Refusal`, which prints what's wrong, and leave the model as it was:
- a required row that no legal row agrees with. The refusal has its position, from 0, and the choices in it that conflict.
- a repeated parameter name, a parameter with no values, or two values with the same label
- a choice that the model doesn't have, two values for one parameter in an exclusion or a row, or an empty exclusion
- a strength that isn't from 1 to the number of parameters, or that makes more than 2^56 groups

## Size and speed

The table is grown one parameter at a time (the IPOG algorithm), beginning with those that have the most values. It's small, but may not be the smallest. Time and memory climb steeply with the strength, tangled exclusions can take exponential time, and nothing limits either. These are from bench/main.stet, on one core, with random exclusions:

| Parameters | Values | Strength | Exclusions | Rows | Seconds |
|-:|-:|-:|-:|-:|-:|
| 1,000 | 4 | 2 | 2,000 | 86 | 0.3 |
| 100 | 4 | 3 | 100 | 407 | 0.5 |
| 50 | 4 | 4 | 0 | 1,896 | 3 |
| 15 | 4 | 6 | 10 | 22,348 | 3 |
| 100 | 2 | 2 | 380, of three choices each | 56 | 3 |
| 3 | 1,000 | 2 | 1,000 | 1,160,703 | 6 |

Exclusions that force values cost more than random ones. At strength 2, each of these takes a second or two (stress/main.stet):
- one switch that turns 250 options off
- 2,000 devices that each have one of 200 sellers, which is 398,000 exclusions
- 280 features that each need three others, or a chain of 200 that each need the one before

With 1,000 features that need each other in those ways, expect minutes or more.

## What's proved

The claims are on the public calls in covering.stet, in terms of the names and labels that you gave. For any table that `generate` returns, it's proved that:
- Every row has one value for each parameter, and breaks no exclusion.
- Every group that some legal row could have is in a row of the table.
- Every other group is reported. The report has nothing else, has each group once, and follows the order in which the parameters and values were given.
- The table begins with the required rows, in their order.

It's also proved that:
- `generate` never loops forever, and refuses a model exactly when the strength is out of range, there are more than 2^56 groups, or a required row is illegal. For an illegal row it names the first, and a part of it that no legal row has.
- `exclude` and `require_row` record just the choices that they were given, and adding a parameter records just its name and labels. Each is refused exactly in the cases that are listed above, and then changes nothing.
- `set_to` makes the model's choice for a value, and `value_in` gets that value back from any row of the model.

The compiler checks that `generate` reads no clock, random numbers or anything else outside the model, so the same input gives the same table.

The proofs stop here:
- **They're about calls that don't panic.** The search for a legal row is proved never to panic or run out of stack, however long a chain of exclusions is. Elsewhere, indexes and arithmetic that aren't proved safe are checked at run time, and it's only tested that those checks pass. A model far below the limit on groups can still run out of memory.
- **Calls that take or return your own values are proved for Int, with the labels that it prints.** Those are `add_parameter`, `add_labeled_parameter`, `set_to`, `value_in` and `find_in`. The same code is only tested with other types and label functions.
- **The claims count groups by a formula** (engine/counting.stet). That it gives the size of a list of every group is only tested.

These are only tested:
- the rules in NOTES.md for turns, ties and cells that no group needs, against a plain version of the algorithm on small random models. If an exclusion names an unneeded cell's parameter, that test accepts any legal value there.
- that the tables are small, and that the generator adds no row that's already there
- that the three kinds of model that force values, above, take under 20 seconds at those sizes
- which refusal a mistake in a parameter, an exclusion or a required row gets, and how refusals, rows and groups print
