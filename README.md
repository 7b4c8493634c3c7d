# covering

This Stet package helps when there are too many combinations of options to try them all. It chooses a few that still try every pair of values together, and leaves out the combinations that you rule out. A build system could choose its test configurations with it, and a laboratory could plan which ingredients to mix.

You describe your options in a **model**. Each option is a **parameter** with a list of values, and a **choice** is one parameter set to one value, such as `os=mac`.

- A **row** is one combination to try. It has a choice for every parameter, as in `os=mac, compiler=clang, bits=64`.
- A **group** is a few choices for different parameters, such as the pair `os=mac, bits=64`.
- The **strength** is the number of choices in each group that you want tried. It's 2 for pairs, and 3 for triples.
- An **exclusion** is a list of choices that no row may have all of. A row is **legal** if it breaks no exclusion, and none of the needs and counts that are described below.

The package generates a **table** of legal rows, in which each group of that strength appears at least once. If no legal row could have a group, however indirect the reason, the table reports it as impossible. You can also require rows that the table has to include.

## Generating a table

Make a project and add this package to it. DIR is the folder that this file is in.

```sh
stet new builds tool empty
cd builds
stet add DIR local/covering
```

Put this in src/main.stet:

```stet
import local/covering { Model }

type Os = linux | mac | windows
data Build { os: Os, compiler: Text, bits: Int }

fn main() {
  var model = Model.new()
  os = model.add_parameter("os", Os.all)
  compiler = model.add_parameter("compiler", ["gcc", "clang"])
  bits = model.add_parameter("bits", [32, 64])

  model.exclude([os.set_to(:mac), compiler.set_to("gcc")])
  model.exclude([compiler.set_to("clang"), bits.set_to(32)])
  model.require_row([os.set_to(:linux), compiler.set_to("gcc"), bits.set_to(64)])

  table = model.generate(strength: 2)
  builds = table.rows.map(row => Build {
    os: os.value_in(row),
    compiler: compiler.value_in(row),
    bits: bits.value_in(row),
  })

  for build in builds { Console.print("{build.os} {build.compiler} {build.bits}") }
  for group in table.impossible { Console.print("impossible: {group}") }
}
```

Then `stet run` prints six rows and three impossible pairs:

```text
linux gcc 64
windows gcc 32
linux clang 64
mac clang 64
windows clang 64
linux gcc 32
impossible: os=mac, compiler=gcc
impossible: os=mac, bits=32
impossible: compiler=clang, bits=32
```

The required row comes first. No exclusion names `os=mac, bits=32`, but it's impossible because a Mac needs clang, and clang needs 64 bits. demo/main.stet is a slightly larger program.

## Needs and counts

A **condition** is a list of choices. A row meets it if, for each parameter that the list names, the row has one of the values listed for that parameter. Every row meets an empty one.

A **need** says that a row that meets one condition has to meet another. It stays right when you add a value, such as a fourth system:

```stet
// msvc is only on windows.
model.add_need([compiler.set_to("msvc")], [os.set_to(:windows)])

// Either sanitizer needs a shared build, on linux or on mac.
model.add_need(
  [sanitizer.set_to("asan"), sanitizer.set_to("tsan")],
  [link.set_to("shared"), os.set_to(:linux), os.set_to(:mac)],
)
```

A **count** says how many of some choices a row may have, with both ends included. With a condition, it only applies to the rows that meet that:

```stet
// Every recipe has two or three of the ingredients.
model.add_count(ingredients.map(each => each.set_to(true)), least: 2, most: 3)

// A hot one has salt or sugar, in either dose, or neither, but not both.
doses = [salt.set_to("low"), salt.set_to("high"), sugar.set_to("low"), sugar.set_to("high")]
model.add_count(doses, most: 1, condition: [heat.set_to("on")])
```

Needs and counts are both called **rules**. The order in which you give exclusions, rules and required rows doesn't change which rows are legal. A repeated choice counts once, and a parameter may be in both lists of a rule. Rules that rule out nothing are accepted, and so are rules that contradict each other.

## Spare rows

A row is **spare** if each of its groups, at the strength that you asked for, is also in some other row of the table. The generator adds no spare row. It grows the whole table, and then goes from the last row to the first and leaves out each one that's spare among those still there. So where there's a choice, the later row goes. Four parameters of three values each get 11 rows, since the others have every pair in the first of the 12 that were grown.

The rows that stay keep their values and their order. No cell is changed to make a row spare, so the table still may not be the smallest. **A required row always stays,** even if it's spare or you left some of it for the generator to fill in.

## Calls

| Call | What it does |
|-|-|
| `model.add_parameter(name, values)` | Adds a parameter, with values of any type that prints and can be copied. Each parameter has its own type. A value's **label** is how it prints. |
| `model.add_labeled_parameter(name, values, label_of)` | Does the same for any other values, such as optionals. `label_of` is a named function that gives each one's text. |
| `parameter.set_to(value)`, `Choice(name, label)` | Makes a choice, from a value or from text. |
| `model.exclude(choices)` | Rules out every row that has all of these choices. |
| `model.add_need(condition, needed)` | Rules out every row that meets the first condition but not the second. |
| `model.add_count(counted, least, most, condition)` | Rules out every row that meets the condition and has too few or too many of the counted choices. By default the least is 0, there's no most and the condition is empty. |
| `model.require_row(choices)` | Asks for a row with these choices. The generator fills in any parameters that it leaves out. |
| `model.generate(strength)` | Returns a table's `rows` and `impossible` groups. The strength is the size of the groups, and is 2 by default. |
| `parameter.value_in(row)` | Returns the parameter's value in a row, as its own type. |
| `parameter.find_in(group)` | Does the same for an impossible group, or returns none if the parameter isn't in it. |

A row or a group prints as `os=mac, bits=32`, and has a list of `choices` and `has(choice)`. A value is known by its parameter's name and its label, so you can pass an old table's `row.choices` to a new model's `require_row`, to keep those rows as the model grows.

The required rows come first, in their order. **If no row is legal, the table has no rows** and every group is reported, so look at `impossible` before you take an empty run for a pass.

A call that's given any of these fails with a `Refusal`, which prints what's wrong, and leaves the model as it was:
- a required row that no legal row agrees with. The refusal has its position, from 0, and the choices in it that conflict.
- a repeated parameter name, a parameter with no values, or two values with the same label
- a choice that the model doesn't have, two values for one parameter in an exclusion or a row, or an empty exclusion
- a strength that isn't from 1 to the number of parameters, or that makes more than 2^56 groups

`add_need` and `add_count` do the same with a `RuleRefusal`, for:
- a choice that the model doesn't have
- a need whose second condition is empty, or a count with no counted choices
- a negative least, a most below the least, or a least above the number of different parameters that are counted

## What's proved

Stet's compiler proves claims about the code for every input. This package's claims are on the public calls in covering.stet, in terms of the names and labels that you gave. A legal row is defined there from just the lists and numbers that you gave, so a rule forbids just the rows that it says. For any table that `generate` returns, it's proved that:
- Every row has one value for each parameter, and breaks no exclusion, need or count, even by a cell that no group needs.
- Every group that some legal row could have is in a row of the table.
- Every other group is reported. The report has nothing else, has each group once, and follows the order in which the parameters and values were given.
- The table begins with the required rows, in their order.
- No row after those is spare, so none repeats another row.
- When spare rows are left out, the rest keep their values and their order. Where there's a choice of which row goes, the later one does.

It's also proved that:
- `generate` never loops forever, and refuses a model exactly when the strength is out of range, there are more than 2^56 groups, or a required row is illegal. For an illegal row it names the first, and a part of it that no legal row has.
- `exclude`, `add_need`, `add_count` and `require_row` record just what they were given, and adding a parameter records just its name and labels. Each is refused exactly in the cases that are listed above, and then changes nothing.
- `set_to` makes the model's choice for a value, and `value_in` gets that value back from any row of the model.

The compiler checks that `generate` reads no clock, random numbers or anything else outside the model, so the same input gives the same table.

The proofs stop here:
- **They're about calls that don't panic.** The search for a legal row is proved never to panic or run out of stack, however long a chain of exclusions or needs is. Elsewhere, indexes and arithmetic that aren't proved safe are checked at run time, and it's only tested that those checks pass.
- **They say nothing about time or memory.** A small model can take minutes or more (see Shapes that may be slow), and one far below the limit on groups can still run out of memory.
- **Calls that take or return your own values are proved for Int, with the labels that it prints.** Those are `add_parameter`, `add_labeled_parameter`, `set_to`, `value_in` and `find_in`. The same code is only tested with other types and label functions.
- **The claims count groups by a formula** (engine/counting.stet). That it gives the size of a list of every group is only tested.

## What's only tested

- NOTES.md says how ties are broken, which parameter goes first, and what a cell gets if no group needs it. Tests compare those with a plain version of the algorithm, on small random models. If an exclusion or a rule names an unneeded cell's parameter, they accept any legal value there.
- Tests check that a few well-known models get small tables.
- Tests check which refusal each mistake in a parameter, an exclusion, a rule or a required row gets, and that a refusal's conflict names each choice once. They also check how refusals, rows and groups print.
- test/stress.sh checks speed. It gives most of the quick models below 10 seconds each, along with random ones of the same shapes. Models that force values, and random counts of 40 parameters, get 20 seconds. On four large models, it checks that leaving spare rows out takes less time than growing the table. The other times were measured by hand.

## Size and speed

The table is grown one parameter at a time (the IPOG algorithm), beginning with those that have the most values. It's small, but may not be the smallest. Time and memory climb steeply with the strength, tangled exclusions can take exponential time, and nothing limits either.

**All of these times are rough.** They're for an optimized build (`stet build`) on one core, and your machine may take several times as long. The last model in this table took 6 seconds on one machine, and 16 on another. bench/main.stet times these models and a few more.

| Parameters | Values | Strength | Random exclusions | Rows | Seconds |
|-:|-:|-:|-:|-:|-:|
| 1,000 | 4 | 2 | 2,000 | 86 | under 1 |
| 100 | 4 | 3 | 100 | 407 | about 1 |
| 15 | 4 | 6 | 10 | 22,325 | 4 to 10 |
| 3 | 1,000 | 2 | 1,000 | 1,160,701 | 6 to 16 |

Exclusions and needs that force values cost more than random ones. At strength 2, it takes a second or two to handle one switch that turns 250 options off, 2,000 devices that each have one of 200 sellers, 280 features that each need three others, or a chain of 200 that each need the one before. With 1,000 such features, expect up to a minute.

### Shapes that are quick

These take about a second or less, in any order of their parameters, values and rules. The strength is 2 unless it's given.

**Chains and trees of needs or exclusions are quick, if each ties just two parameters:**
- 20 parameters of 10 values, where each is at least as high as the one before
- 24 parameters of 20 values in a chain, or 31 in a tree, where each is within 1 of its neighbors
- 8 parameters of 100 values, where each is the same as the one before

**One count is quick, by itself or with smaller counts or exclusions within it that share no parameter.** The counts must have no condition. A count is never turned into the exclusions that it stands for. These examples count ingredients that are each in or out:
- exactly 10 of 60, at most 3 of 100, or exactly 500 of 1,000
- exactly 1 of 2,000, at strength 1
- at most 6 of 30 or of 45, with at least 2 of the first third and 3 of the second
- at most 12 of 60 with at least 1 of each five, or at most 7 of 48 with 1 or 2 of each eight
- exactly 22 of 44, with an exclusion for each two
- at least 11 and at most 10 of 24, which leaves no row

### Shapes that may be slow

The generator never gives up, however long a model takes.
- **Other counts that overlap can take exponential time,** since the search may try every way of meeting them. 20 doses that are each none, low or high, with exactly 10 low and exactly 10 high, take about 10 seconds. 60 switches, with at most 5 on if hot and at least 6 if big, take about 3 minutes.
- **A small most can call for a huge table.** At most 3 of 60 switches, at strength 3, is 34,220 rows and takes about a minute.
- **Tangled needs can be slower than the same exclusions.** 1,200 random ones on 50 parameters of 5 values take about 20 seconds, and 1 second as exclusions.
