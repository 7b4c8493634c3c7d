// These tests see only what a user of the package would.

import covering { Choice, Model, Refusal }
import ./helpers { choices, lines, message, model_of, numbered, switches, texts, words }

type Os = linux | mac | windows

data Compiler { name: Text, version: Int }

test "each parameter's values come back as their own type" {
  gcc = Compiler { name: "gcc", version: 14 }
  var model = Model.new()
  os = model.add_parameter("os", Os.all)
  compiler = model.add_parameter("compiler", [gcc])
  is_debug = model.add_parameter("debug", [false, true])
  rows = model.generate().rows.map(row => {
    (os.value_in(row), compiler.value_in(row), is_debug.value_in(row))
  })

  expect rows.size == 6
  expect rows.has((each(Os.all), gcc, each(false, true)))
}

test "direct and indirect impossibilities are reported in the order of the parameters" {
  var model = Model.new()
  bits = model.add_parameter("bits", [32, 64])
  os = model.add_parameter("os", Os.all)
  compiler = model.add_parameter("compiler", ["gcc", "clang"])
  model.exclude([os.set_to(:mac), compiler.set_to("gcc")])
  model.exclude([compiler.set_to("clang"), bits.set_to(32)])
  table = model.generate()
  expect texts(table.impossible)
    == ["bits=32, os=mac", "bits=32, compiler=clang", "os=mac, compiler=gcc"]

  expect table.impossible.map(group => os.find_in(group)) == [Os.mac, none, Os.mac]
  expect os.value_in(table.impossible[1]) fails :no_value_in_row("os")
}

fn describe_limit(limit: Int?) -> Text {
  if limit is some(n) { "{n} MB" } else { "unlimited" }
}

test "values that don't print can be given labels" {
  var model = Model.new()
  limits: List<Int?> = [none, 512]
  limit = model.add_labeled_parameter("memory", limits, describe_limit)
  model.require_row([Choice("memory", "512 MB")])
  rows = model.generate(1).rows
  expect texts(rows) == ["memory=512 MB", "memory=unlimited"]
  expect rows.map(row => limit.value_in(row)) == limits.reversed()
}

test "an earlier table's rows can be required of a larger model" {
  earlier = switches(4).generate().rows
  var model = switches(6)
  for row in earlier { model.require_row(row.choices) }
  rows = model.generate(3).rows
  for at, row in earlier { expect rows[at].choices.starts_with(row.choices) }
}

test "a table's own rows are enough when they're required" {
  var model = model_of(numbered(4, 3))
  rows = model.generate().rows
  for row in rows { model.require_row(row.choices) }
  expect rows.size == 11 and model.generate().rows == rows
}

test "a copy of a model is its own" {
  original = switches(2)
  var changed = copy original
  expect lines(changed.generate()) == words("00 10 01 11")

  changed.exclude(choices("p0=1 p1=1"))
  expect lines(changed.generate()) == words("00 10 01")
  expect texts(changed.generate().impossible) == ["p0=1, p1=1"]
  expect lines(original.generate()) == words("00 10 01 11")
  expect original.generate().impossible.is_empty()
}

test "choices that print alike stay apart" {
  var model = Model.new()
  first = model.add_parameter("a", ["b=c", ""])
  second = model.add_parameter("a=b", ["c", "x, y"])
  model.exclude([first.set_to("b=c"), second.set_to("c")])
  table = model.generate()
  expect table.rows.map(row => (first.value_in(row), second.value_in(row)))
    == [("", "c"), ("b=c", "x, y"), ("", "x, y")]
  expect table.impossible.map(pair => (first.value_in(pair), second.value_in(pair)))
    == [("b=c", "c")]
}

test "a row that's required twice is kept twice" {
  var model = switches(2)
  for _ in 0..2 {
    model.require_row([Choice("p1", "0"), Choice("p0", "1"), Choice("p1", "0")])
  }

  rows = texts(model.generate().rows)
  expect rows.size == 5 and rows[..2] == ["p0=1, p1=0", "p0=1, p1=0"]
}

test "a tie goes to the value that's been used least, even by a later required row" {
  var model = Model.new()
  _ = model.add_parameter("a", [0, 1, 2])
  _ = model.add_parameter("b", ["x", "y", "z"])
  model.require_row([Choice("a", "0")])
  model.require_row([Choice("a", "1"), Choice("b", "x")])
  model.require_row([Choice("a", "2")])

  // Any b would add one pair to the first row. The second has used x, and y comes before z.
  expect texts(model.generate().rows[..3]) == ["a=0, b=y", "a=1, b=x", "a=2, b=z"]
}

test "parameters take their turns by size, and then in the order that they were added" {
  expect texts(switches(2).generate().rows)
    == ["p0=0, p1=0", "p0=1, p1=0", "p0=0, p1=1", "p0=1, p1=1"]

  var model = switches(1)
  _ = model.add_parameter("large", [0, 1, 2])
  expect texts(model.generate().rows[..3]) == ["p0=0, large=0", "p0=0, large=1", "p0=0, large=2"]
}

test "a cell that no group needs gets the first value, unless that's excluded" {
  var model = Model.new()
  _ = model.add_parameter("n", [1, 2, 3, 4])
  size = model.add_parameter("size", ["small", "large"])
  expect model.generate(1).rows.map(row => size.value_in(row))
    == ["small", "large", "small", "small"]

  model.exclude([Choice("n", "3"), size.set_to("small")])
  expect model.generate(1).rows.map(row => size.value_in(row))
    == ["small", "large", "large", "small"]
}

test "an illegal required row is refused, even if the exclusions come later" {
  var model = switches(4)
  model.require_row([Choice("p0", "0")])
  model.require_row([Choice("p3", "1"), Choice("p1", "1"), Choice("p0", "1")])
  model.exclude([Choice("p0", "1"), Choice("p2", "0")])
  model.exclude([Choice("p1", "1"), Choice("p2", "1")])
  expect message(() => _ = model.generate())
    == "required row 1 is illegal, since no legal row has p0=1, p1=1"

  for label in ["0", "1"] { model.exclude([Choice("p3", label)]) }
  expect message(() => _ = model.generate())
    == "required row 0 is illegal, since no row at all is legal"
}

test "a mistake is refused, and leaves the model as it was" {
  var model = switches(2)
  no_values: List<Int> = []
  expect message(() => _ = model.add_parameter("p0", [1])) == "there's already a parameter named p0"
  expect message(() => _ = model.add_parameter("x", no_values)) == "the parameter x has no values"
  expect message(() => _ = model.add_parameter("x", [1, 2, 1])) == "the value x=1 is listed twice"
  expect message(() => model.exclude([])) == "an exclusion needs at least one choice"
  expect message(() => model.exclude([Choice("p0", "0"), Choice("x", "1")]))
    == "the model has no x=1"
  expect message(() => model.require_row([Choice("p0", "2")])) == "the model has no p0=2"
  expect message(() => model.exclude([Choice("p0", "0"), Choice("p0", "1")]))
    == "no row can have both p0=0 and p0=1"

  expect model.generate() == switches(2).generate()
}

test "a row or a group has just its own choices" {
  row = switches(2).generate().rows[1]
  expect row.has(Choice("p0", "1")) and row.has(Choice("p1", "0"))
  expect not row.has(Choice("p0", "0")) and not row.has(Choice("p2", "0"))
}

test "a refusal to generate a table or read a row says why" {
  expect message(() => _ = switches(2).generate(3))
    == "the strength is 3, but has to be from 1 to the number of parameters"
  expect message(() => _ = switches(100).generate(50))
    == "there are too many groups of that strength to count"

  var other = Model.new()
  p0 = other.add_parameter("p0", [7])
  expect message(() => _ = p0.value_in(switches(2).generate().rows[0]))
    == "the row has no value of the parameter p0"
}

test "a strength has to be from 1 to the number of parameters" {
  strength = each(Int.min_value(), 0, 4, Int.max_value())
  expect switches(3).generate(strength) fails Refusal.strength_out_of_range(strength)
  expect switches(3).generate(1).rows.size == 2 and switches(3).generate(3).rows.size == 8
  expect Model.new().generate(1) fails :strength_out_of_range(1)
  expect switches(100).generate(50) fails :too_many_groups
}

test "a bad strength is refused before an illegal row" {
  var model = switches(2)
  model.exclude(choices("p0=1"))
  model.require_row(choices("p0=1"))
  expect message(() => _ = model.generate(3))
    == "the strength is 3, but has to be from 1 to the number of parameters"
  expect message(() => _ = model.generate(2))
    == "required row 0 is illegal, since no legal row has p0=1"
}

// No machine could cover this many groups, so an illegal required row stops generate once it has
// accepted their number.
test "2^56 groups aren't too many, and a few more are" {
  var at_limit = switches(56)
  at_limit.exclude([Choice("p0", "1")])
  at_limit.require_row([Choice("p0", "1")])
  expect at_limit.generate(56) fails :illegal_row(_)

  // The product of these is 2^56 + 2^14.
  var over_limit = switches(14)
  for size in [5, 13, 29, 113, 1429, 14_449] {
    _ = over_limit.add_parameter("n{size}", List.filled_by(Size(size), value => value))
  }

  over_limit.exclude([Choice("p0", "1")])
  over_limit.require_row([Choice("p0", "1")])
  expect over_limit.generate(20) fails :too_many_groups
}
