# covering

A Stet package that chooses a few combinations of options, in which every feasible pair (or larger group) of values appears. It honors exclusions and required rows, and reports the groups that the exclusions make impossible, even indirectly.

Add it to your project with `stet add DIR local/covering`, where DIR is this folder.

```stet
import local/covering { Model }

type Os = linux | mac | windows
data Build { os: Os, compiler: Text, bits: Int }

fn main() {
  var model = Model.new()
  os = model.add_parameter("os", Os.all)
  compiler = model.add_parameter("compiler", ["gcc", "clang"])
  bits = model.add_parameter("bits", [32, 64])

  model.exclude([os.set_to(:mac), compiler.set_to("gcc")])
  model.exclude([compiler.set_to("clang"), bits.set_to(32)])
  model.require_row([os.set_to(:linux), compiler.set_to("gcc"), bits.set_to(64)])

  table = model.generate(strength: 2)
  builds = table.rows.map(row => Build {
    os: os.value_in(row),
    compiler: compiler.value_in(row),
    bits: bits.value_in(row),
  })

  for build in builds { Console.print("{build.os} {build.compiler} {build.bits}") }
  for group in table.impossible { Console.print("impossible: {group}") }
}
```

Among the impossible pairs it prints `os=mac, bits=32`, which no exclusion names: a Mac needs clang, and clang needs 64 bits. demo/main.stet is a slightly larger program.

## Calls

| Call | What it does |
|-|-|
| `model.add_parameter(name, values)` | Adds a parameter, with values of any type that prints and can be copied. Each parameter has its own type. |
| `model.add_labeled_parameter(name, values, label_of)` | The same for any other values, such as optionals. `label_of` is a named function that gives each one's text. |
| `parameter.set_to(value)`, `Choice(name, label)` | Makes a choice, from a value or from text. |
| `model.exclude(choices)` | Rules out every row that has all of these choices. |
| `model.require_row(choices)` | Asks for a row with these choices. The generator fills in any parameters that it leaves out. |
| `model.generate(strength)` | Returns a table's `rows` and `impossible` groups. The strength is the size of the groups, and is 2 by default. |
| `parameter.value_in(row)` | Returns the parameter's value in a row, as its own type. |
| `parameter.find_in(group)` | The same for an impossible group, or none if the parameter isn't in it. |

A row or a group prints as `os=mac, bits=32`, and has a list of `choices` and `has(choice)`. A value is known by its parameter's name and its label, so you can pass an old table's `row.choices` to a new model's `require_row`, to keep those rows as the model grows.

The required rows come first, in their order. **If the exclusions leave no legal row, the table has no rows** and every group is reported, so look at `impossible` before you take an empty run for a pass.

These fail with a `Refusal`, which prints what's wrong, and leave the model as it was:
- a required row that no legal row agrees with. The refusal has its position, from 0, and the choices in it that conflict.
- a repeated parameter name, a parameter with no values, or two values with the same label
- a choice that the model doesn't have, two values for one parameter in an exclusion or a row, or an empty exclusion
- a strength that isn't from 1 to the number of parameters, or that makes more than 2^56 groups

## Size and speed

The table is grown one parameter at a time (the IPOG algorithm), beginning with those that have the most values. It's small, but may not be the smallest. Time and memory climb steeply with the strength, tangled exclusions can take exponential time, and nothing limits either. These are from bench/main.stet, on one core, with random exclusions:

| Parameters | Values | Strength | Exclusions | Rows | Seconds |
|-:|-:|-:|-:|-:|-:|
| 1,000 | 4 | 2 | 2,000 | 86 | 0.3 |
| 100 | 4 | 3 | 100 | 407 | 0.5 |
| 50 | 4 | 4 | 0 | 1,896 | 3 |
| 15 | 4 | 6 | 10 | 22,348 | 3 |
| 100 | 2 | 2 | 380, of three choices each | 56 | 3 |
| 3 | 1,000 | 2 | 1,000 | 1,160,703 | 6 |

## What's proved

The engine works on numbered parameters and values. For any table that it returns (`solve` in engine/ordering.stet), it's proved that:
- Every row has one value for each parameter, and breaks no exclusion.
- Every group that some legal row could have is in a row of the table.
- Every other group is reported, and nothing is reported that a legal row could have.
- The table begins with the required rows, so an illegal one never gets a table.

It's also proved that a required row is only refused as illegal if it is, and that the search never loops forever. The compiler checks that `generate` reads no clock, random numbers or anything else outside the model, so the same input gives the same table.

These are only tested, mostly against a list of every possible row of small random models:
- turning your names and values into those numbers and back (covering.stet), and the other refusals
- that each impossible group is reported once and in order, with nothing else among them
- that the tables are small, and that the engine doesn't panic. Indexes and arithmetic that aren't proved safe are checked at run time.
