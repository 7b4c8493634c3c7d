# covering

A Stet package that chooses a few combinations of options, in which every feasible pair (or larger group) of values appears. It honors exclusions, needs, counts and required rows, and reports the groups that no legal row can have, however indirect the reason.

Add it to your project with `stet add DIR local/covering`, where DIR is this folder.

```stet
import local/covering { Model }

type Os = linux | mac | windows
data Build { os: Os, compiler: Text, bits: Int }

fn main() {
  var model = Model.new()
  os = model.add_parameter("os", Os.all)
  compiler = model.add_parameter("compiler", ["gcc", "clang"])
  bits = model.add_parameter("bits", [32, 64])

  model.exclude([os.set_to(:mac), compiler.set_to("gcc")])
  model.exclude([compiler.set_to("clang"), bits.set_to(32)])
  model.require_row([os.set_to(:linux), compiler.set_to("gcc"), bits.set_to(64)])

  table = model.generate(strength: 2)
  builds = table.rows.map(row => Build {
    os: os.value_in(row),
    compiler: compiler.value_in(row),
    bits: bits.value_in(row),
  })

  for build in builds { Console.print("{build.os} {build.compiler} {build.bits}") }
  for group in table.impossible { Console.print("impossible: {group}") }
}
```

Among the impossible pairs it prints `os=mac, bits=32`, which no exclusion names: a Mac needs clang, and clang needs 64 bits. demo/main.stet is a slightly larger program.

## Needs and counts

A **condition** is a list of choices. A row meets it if, for each parameter that the list names, the row has one of the values listed for that parameter. Every row meets an empty one.

A **need** says that a row that meets one condition has to meet another. It stays right when you add a value, such as a fourth system:

```stet
// msvc is only on windows.
model.add_need([compiler.set_to("msvc")], [os.set_to(:windows)])

// Either sanitizer needs a shared build, on linux or on mac.
model.add_need(
  [sanitizer.set_to("asan"), sanitizer.set_to("tsan")],
  [link.set_to("shared"), os.set_to(:linux), os.set_to(:mac)],
)
```

A **count** says how many of some choices a row may have, with both ends included. With a condition, it only applies to the rows that meet that:

```stet
// Every recipe has two or three of the ingredients.
model.add_count(ingredients.map(each => each.set_to(true)), least: 2, most: 3)

// A hot one has salt or sugar, in either dose, or neither, but not both.
doses = [salt.set_to("low"), salt.set_to("high"), sugar.set_to("low"), sugar.set_to("high")]
model.add_count(doses, most: 1, condition: [heat.set_to("on")])
```

A row is legal if it breaks no exclusion, need or count, in whatever order you gave them. A repeated choice counts once, and a parameter may be in both lists of a rule. Rules that rule out nothing are accepted, and so are rules that contradict each other.

## Spare rows

A row is **spare** if each of its groups, at the strength that you asked for, is also in some other row of the table. The generator adds no spare row. It grows the whole table, and then goes from the last row to the first and leaves out each one that's spare among those still there. So where there's a choice, the later row goes. Four parameters of three values each get 11 rows, since the others have every pair in the first of the 12 that were grown.

The rows that stay keep their values and their order. No cell is changed to make a row spare, so the table still may not be the smallest. **A required row always stays,** even if it's spare or you left some of it for the generator to fill in.

## Calls

| Call | What it does |
|-|-|
| `model.add_parameter(name, values)` | Adds a parameter, with values of any type that prints and can be copied. Each parameter has its own type. |
| `model.add_labeled_parameter(name, values, label_of)` | The same for any other values, such as optionals. `label_of` is a named function that gives each one's text. |
| `parameter.set_to(value)`, `Choice(name, label)` | Makes a choice, from a value or from text. |
| `model.exclude(choices)` | Rules out every row that has all of these choices. |
| `model.add_need(condition, needed)` | Rules out every row that meets the first condition but not the second. |
| `model.add_count(counted, least, most, condition)` | Rules out every row that meets the condition and has too few or too many of the counted choices. By default the least is 0, there's no most and the condition is empty. |
| `model.require_row(choices)` | Asks for a row with these choices. The generator fills in any parameters that it leaves out. |
| `model.generate(strength)` | Returns a table's `rows` and `impossible` groups. The strength is the size of the groups, and is 2 by default. |
| `parameter.value_in(row)` | Returns the parameter's value in a row, as its own type. |
| `parameter.find_in(group)` | The same for an impossible group, or none if the parameter isn't in it. |

A row or a group prints as `os=mac, bits=32`, and has a list of `choices` and `has(choice)`. A value is known by its parameter's name and its label, so you can pass an old table's `row.choices` to a new model's `require_row`, to keep those rows as the model grows.

The required rows come first, in their order. **If no row is legal, the table has no rows** and every group is reported, so look at `impossible` before you take an empty run for a pass.

These fail with a `Refusal`, which prints what's wrong, and leave the model as it was:
- a required row that no legal row agrees with. The refusal has its position, from 0, and the choices in it that conflict.
- a repeated parameter name, a parameter with no values, or two values with the same label
- a choice that the model doesn't have, two values for one parameter in an exclusion or a row, or an empty exclusion
- a strength that isn't from 1 to the number of parameters, or that makes more than 2^56 groups

`add_need` and `add_count` do the same with a `RuleRefusal`, for:
- a choice that the model doesn't have
- a need whose second condition is empty, or a count with no counted choices
- a negative least, a most below the least, or a least above the number of different parameters that are counted

## Size and speed

The table is grown one parameter at a time (the IPOG algorithm), beginning with those that have the most values. It's small, but may not be the smallest. Leaving out its spare rows adds up to 40% to the time of the models that are timed here, and usually under 10%. Time and memory climb steeply with the strength, tangled exclusions can take exponential time, and nothing limits either. These are from bench/main.stet, on one core, with random exclusions:

| Parameters | Values | Strength | Exclusions | Rows | Seconds |
|-:|-:|-:|-:|-:|-:|
| 1,000 | 4 | 2 | 2,000 | 86 | 0.3 |
| 100 | 4 | 3 | 100 | 407 | 0.5 |
| 50 | 4 | 4 | 0 | 1,895 | 3 |
| 15 | 4 | 6 | 10 | 22,325 | 4 |
| 100 | 2 | 2 | 380, of three choices each | 53 | 3 |
| 3 | 1,000 | 2 | 1,000 | 1,160,701 | 6 |

Exclusions that force values cost more than random ones. At strength 2, each of these takes under a second (stress/main.stet):
- one switch that turns 250 options off
- 2,000 devices that each have one of 200 sellers, which is 398,000 exclusions
- 280 features that each need three others, or a chain of 200 that each need the one before

With 1,000 features that need each other in those ways, expect up to a minute. Those models take about as long when they're written as needs.

### Shapes that are quick

**Chains and trees of needs or exclusions that each tie two parameters.** At strength 2, each of these takes under a second, in either wording, and in any order of its parameters, values and rules:

| Parameters | Values | Each value needs | Rows |
|-:|-:|-|-:|
| 20 | 10 | the next parameter to be at least as high | 567 |
| 24 | 20 | the next to be within 1 | 870 |
| 31 | 20 | its parent in a tree to be within 1 | 661 |
| 8 | 100 | the one before to be the same | 100 |

**One count, by itself or with smaller counts or exclusions within it that share no parameter.** The counts have no condition. A count is never turned into the exclusions that it stands for. With ingredients that are each in or out, at strength 2 unless it's given:

| Ingredients | Counts | Rows | Seconds |
|-:|-|-:|-:|
| 60 | exactly 10 | 150 | 0.01 |
| 100 | at most 3 | 2,451 | 0.2 |
| 1,000 | exactly 500 | 28 | 0.4 |
| 2,000 | exactly 1, at strength 1 | 2,000 | 0.4 |
| 30 | at most 6, with at least 2 of the first ten and 3 of the second ten | 74 | 0.01 |
| 45 | the same, with fifteen in each part | 181 | 0.01 |
| 60 | at most 12, with at least 1 of each five | 99 | 0.08 |
| 48 | at most 7, with 1 or 2 of each eight | 182 | 0.03 |
| 44 | exactly 22, with an exclusion for each two | 12 | 0.01 |
| 24 | at least 11, and at most 10 | 0 | 0.01 |

### Shapes that may be slow

The generator never gives up, however long a model takes.
- **Other counts that overlap.** To show that they leave no room for a group, the search may try every way of meeting them, which takes exponential time. 20 doses that are each none, low or high, with exactly 10 low and exactly 10 high, take 10 seconds. 60 switches, with at most 5 on if hot and at least 6 if big, take about 3 minutes.
- **A small most can call for a huge table.** At most 3 of 60 switches, at strength 3, is 34,220 rows and takes about a minute.
- **Tangled needs** can be slower than the same exclusions. 1,200 random ones on 50 parameters of 5 values take 20 seconds, and 1 second as exclusions.

## What's proved

The claims are on the public calls in covering.stet, in terms of the names and labels that you gave. A legal row is defined there from just the lists and numbers that you gave, so a rule forbids just the rows that it says. For any table that `generate` returns, it's proved that:
- Every row has one value for each parameter, and breaks no exclusion, need or count, even by a cell that no group needs.
- Every group that some legal row could have is in a row of the table.
- Every other group is reported. The report has nothing else, has each group once, and follows the order in which the parameters and values were given.
- The table begins with the required rows, in their order.
- No row after those is spare, so none repeats another row.
- When spare rows are left out, the rest keep their values and their order. Where there's a choice of which row goes, the later one does.

It's also proved that:
- `generate` never loops forever, and refuses a model exactly when the strength is out of range, there are more than 2^56 groups, or a required row is illegal. For an illegal row it names the first, and a part of it that no legal row has.
- `exclude`, `add_need`, `add_count` and `require_row` record just what they were given, and adding a parameter records just its name and labels. Each is refused exactly in the cases that are listed above, and then changes nothing.
- `set_to` makes the model's choice for a value, and `value_in` gets that value back from any row of the model.

The compiler checks that `generate` reads no clock, random numbers or anything else outside the model, so the same input gives the same table.

The proofs stop here:
- **They're about calls that don't panic.** The search for a legal row is proved never to panic or run out of stack, however long a chain of exclusions or needs is. Elsewhere, indexes and arithmetic that aren't proved safe are checked at run time, and it's only tested that those checks pass.
- **They say nothing about time or memory.** A small model can take minutes or more (see Shapes that may be slow), and one far below the limit on groups can still run out of memory.
- **Calls that take or return your own values are proved for Int, with the labels that it prints.** Those are `add_parameter`, `add_labeled_parameter`, `set_to`, `value_in` and `find_in`. The same code is only tested with other types and label functions.
- **The claims count groups by a formula** (engine/counting.stet). That it gives the size of a list of every group is only tested.

These are only tested:
- the rules in NOTES.md for turns, ties and cells that no group needs, by comparing the grown table with a plain version of the algorithm on small random models. If an exclusion or a rule names an unneeded cell's parameter, that test accepts any legal value there.
- that the tables are small
- that leaving spare rows out takes less time than growing the table, on four models like those in the first table above. The others were timed by hand.
- that the three kinds of model that force values, above, take under 20 seconds at those sizes, as exclusions and as needs
- that one count takes under 20 seconds at strength 2, on random models with 40 parameters and fewer than 10 exclusions
- that exactly 10 of 60 ingredients, and the counts of 100 and 30 above, take under 10 seconds
- that the four chains and trees above, at most 12 of 60 ingredients, and the counts of 2,000, 48 and 44 take under 10 seconds, as do random models of those shapes and sizes, with other limits and in other orders
- that a refusal's conflict names each choice once
- which refusal a mistake in a parameter, an exclusion, a rule or a required row gets, and how refusals, rows and groups print
