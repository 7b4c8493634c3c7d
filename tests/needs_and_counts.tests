// These tests see only what a user of the package would.

import covering { Choice, Combination, Model, RuleRefusal }

// Takes each parameter as its name and then its labels, as in "os linux mac".
fn model_of(parameters: [Str]) -> Model {
  var model = Model.new()
  for parameter in parameters {
    words = parameter.words().map(word => "{word}")
    _ = model.add_parameter(words[0], words[1..])
  }

  model
}

// Reads a list such as "os=linux cc=gcc".
fn choices(text: Str) -> List<Choice> {
  text.words().map(word => {
    (name, label) = word.cut('=')
    Choice(name, label else panic("a choice has an ="))
  })
}

fn texts(combinations: [Combination]) -> List<Text> { combinations.map(each => "{each}") }

fn message<E: Shown>(attempt: fn() fails E) -> Text {
  attempt() catch refusal { return "{refusal}" }
  "accepted"
}

fn toolchains(systems: Str) -> Model {
  var model = model_of(["os {systems}", "cc gcc msvc", "bits 32 64"])
  model.add_need(choices("cc=msvc"), choices("os=windows"))
  model.exclude(choices("cc=gcc bits=32"))
  model
}

test "a need rules out every other value, including one that's listed later" {
  report: List<Text> = [
    "os=linux, cc=msvc", "os=linux, bits=32", "os=mac, cc=msvc", "os=mac, bits=32",
  ]
  expect texts(toolchains("linux mac windows").generate().impossible)
    == report + ["cc=gcc, bits=32"]
  expect texts(toolchains("linux mac windows freebsd").generate().impossible)
    == report + ["os=freebsd, cc=msvc", "os=freebsd, bits=32", "cc=gcc, bits=32"]
}

test "a condition takes any listed value of each parameter that it names" {
  var model = model_of(["san none asan tsan", "link static shared", "os linux mac windows"])
  model.add_need(choices("san=asan san=tsan"), choices("link=shared os=linux os=mac"))
  expect texts(model.generate().impossible) == [
    "san=asan, link=static",
    "san=asan, os=windows",
    "san=tsan, link=static",
    "san=tsan, os=windows",
  ]

  table = model.generate(3)
  expect table.rows.size == 10 and table.impossible.size == 8
}

test "every row meets an empty condition, even in a cell that no group needs" {
  var model = model_of(["n 1 2 3", "os linux mac"])
  model.add_need([], choices("os=mac"))
  table = model.generate(1)
  expect texts(table.rows) == ["n=1, os=mac", "n=2, os=mac", "n=3, os=mac"]
  expect texts(table.impossible) == ["os=linux"]
}

test "a parameter in both of a need's lists is blamed once" {
  var model = model_of(["os linux mac windows", "bits 32 64"])
  model.require_row(choices("bits=64 os=mac"))
  model.add_need(choices("os=linux os=mac"), choices("os=linux os=windows"))
  expect message(() => _ = model.generate())
    == "required row 0 is illegal, since no legal row has os=mac"
}

fn recipes() -> Model {
  model_of(["salt none low high", "sugar none low high", "heat off on"])
}

test "a mistake in a need is refused, and leaves the model as it was" {
  var model = recipes()
  expect message(() => model.add_need(choices("heat=on"), []))
    == "a need has to ask for at least one choice"
  expect message(() => model.add_need(choices("heat=warm"), choices("salt=none")))
    == "the model has no heat=warm"
  expect model.add_need(
    choices("heat=on"),
    choices("salt=none oil=none"),
  ) fails RuleRefusal.unknown_choice(Choice("oil", "none"))

  expect model.generate() == recipes().generate()
}
