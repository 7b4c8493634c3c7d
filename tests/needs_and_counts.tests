// These tests see only what a user of the package would.

import covering { Choice, Combination, Model, RuleRefusal }
import ./helpers { choices, lines, message, model_of, switches, texts, words }

fn toolchains(systems: Str) -> Model {
  var model = model_of(["os {systems}", "cc gcc msvc", "bits 32 64"])
  model.add_need(choices("cc=msvc"), choices("os=windows"))
  model.exclude(choices("cc=gcc bits=32"))
  model
}

test "a need rules out every other value, including one that's listed later" {
  report: List<Text> = [
    "os=linux, cc=msvc", "os=linux, bits=32", "os=mac, cc=msvc", "os=mac, bits=32",
  ]
  expect texts(toolchains("linux mac windows").generate().impossible)
    == report + ["cc=gcc, bits=32"]
  expect texts(toolchains("linux mac windows freebsd").generate().impossible)
    == report + ["os=freebsd, cc=msvc", "os=freebsd, bits=32", "cc=gcc, bits=32"]
}

test "a condition takes any listed value of each parameter that it names" {
  var model = model_of(["san none asan tsan", "link static shared", "os linux mac windows"])
  model.add_need(choices("san=asan san=tsan"), choices("link=shared os=linux os=mac"))
  expect texts(model.generate().impossible) == [
    "san=asan, link=static",
    "san=asan, os=windows",
    "san=tsan, link=static",
    "san=tsan, os=windows",
  ]

  table = model.generate(3)
  expect table.rows.size == 10 and table.impossible.size == 8
}

test "every row meets an empty condition, even in a cell that no group needs" {
  var model = model_of(["n 1 2 3", "os linux mac"])
  model.add_need([], choices("os=mac"))
  table = model.generate(1)
  expect texts(table.rows) == ["n=1, os=mac", "n=2, os=mac", "n=3, os=mac"]
  expect texts(table.impossible) == ["os=linux"]
}

test "a parameter in both of a need's lists is blamed once" {
  var model = model_of(["os linux mac windows", "bits 32 64"])
  model.require_row(choices("bits=64 os=mac"))
  model.add_need(choices("os=linux os=mac"), choices("os=linux os=windows"))
  expect message(() => _ = model.generate())
    == "required row 0 is illegal, since no legal row has os=mac"
}

test "a ring of needs that can't be met leaves no rows, and every pair is reported" {
  var model = switches(3)
  for at in 0..3 {
    for value in 0..2 {
      model.add_need(choices("p{at}={value}"), choices("p{(at + 1) % 3}={1 - value}"))
    }
  }

  table = model.generate()
  expect table.rows.is_empty() and table.impossible.size == 12
}

fn recipes() -> Model {
  model_of(["salt none low high", "sugar none low high", "heat off on"])
}

test "a mistake in a need is refused, and leaves the model as it was" {
  var model = recipes()
  expect message(() => model.add_need(choices("heat=on"), []))
    == "a need has to ask for at least one choice"
  expect message(() => model.add_need(choices("heat=warm"), choices("salt=none")))
    == "the model has no heat=warm"
  expect model.add_need(
    choices("heat=on"),
    choices("salt=none oil=none"),
  ) fails RuleRefusal.unknown_choice(Choice("oil", "none"))

  expect model.generate() == recipes().generate()
}

fn all_on() -> List<Choice> { choices("p0=1 p1=1 p2=1 p3=1") }

fn on_count(combination: Combination) -> Int {
  combination.choices.count(choice => choice.label() == "1")
}

test "a count includes both of its ends" {
  var model = switches(4)
  model.add_count(all_on(), least: 2, most: 2)
  rows = model.generate(each(2, 3)).rows
  expect rows.size == 6 and Set.of(rows).size == 6 and rows.all(row => on_count(row) == 2)
  expect model.generate().impossible.is_empty()

  report = model.generate(3).impossible.map(group => on_count(group))
  expect report.sorted() == [0, 0, 0, 0, 3, 3, 3, 3]
}

test "a count that's added later fills in a required row, or refuses it" {
  var model = switches(4)
  model.require_row(choices("p0=1 p1=1"))
  model.add_count(all_on(), least: 2, most: 2)
  expect "{model.generate().rows[0]}" == "p0=1, p1=1, p2=0, p3=0"

  model.require_row(choices("p0=0 p1=0 p2=0"))
  expect message(() => _ = model.generate())
    == "required row 1 is illegal, since no legal row has p0=0, p1=0, p2=0"
}

test "a required row may use a count up" {
  var model = switches(4)
  model.add_count(all_on(), least: 1, most: 1)
  model.require_row(choices("p2=1"))
  table = model.generate(1)
  expect lines(table) == words("0010 1000 0100 0001") and table.impossible.is_empty()
}

fn mild_when_hot() -> Model {
  var model = recipes()
  doses = choices("salt=low salt=high sugar=low sugar=high salt=low")
  model.add_count(doses, most: 1, condition: choices("heat=on"))
  model
}

test "a count may have a condition, several values of a parameter, and a repeated choice" {
  expect mild_when_hot().generate().impossible.is_empty()

  table = mild_when_hot().generate(3)
  expect table.rows.size == 14
  expect texts(table.impossible) == [
    "salt=low, sugar=low, heat=on",
    "salt=low, sugar=high, heat=on",
    "salt=high, sugar=low, heat=on",
    "salt=high, sugar=high, heat=on",
  ]
}

test "a mistake in a rule is refused, and leaves the earlier rules as they were" {
  var model = mild_when_hot()
  expect message(() => model.add_count(choices("salt=low salt=high"), least: 2))
    == "a count's least is 2, but it only counts 1 parameter"
  expect message(() => model.add_count(choices("salt=low sugar=low"), least: 2, most: 1))
    == "a count's most is 1, which is below its least of 2"
  expect message(() => model.add_count(choices("salt=low"), most: -1))
    == "a count's most is -1, which is below its least of 0"
  expect message(() => model.add_count(choices("salt=low"), least: -1))
    == "a count's least is -1, but can't be negative"
  expect message(() => model.add_count([], most: 1)) == "a count has to count at least one choice"
  expect message(() => model.add_count(choices("salt=lots"))) == "the model has no salt=lots"
  expect message(() => model.add_count(choices("salt=low"), condition: choices("oil=none")))
    == "the model has no oil=none"
  expect model.add_count(choices("salt=low"), least: Int.max_value()) fails :too_few_parameters(
    _,
    1,
  )
  expect model.add_need(choices("heat=on"), []) fails :nothing_needed
  expect model.add_need(choices("heat=warm"), choices("salt=none")) fails :unknown_choice(_)

  strength = each(2, 3)
  expect model.generate(strength) == mild_when_hot().generate(strength)
}

test "a rule with several mistakes is refused for the first that applies" {
  var model = switches(2)
  expect message(() => model.add_need(choices("p9=1"), [])) == "the model has no p9=1"
  expect message(() => model.add_count(choices("p8=1"), least: -1, condition: choices("p9=1")))
    == "the model has no p8=1"
  expect message(() => model.add_count([], least: -1)) == "a count has to count at least one choice"
  expect message(() => model.add_count(choices("p0=1"), least: -1, most: -2))
    == "a count's least is -1, but can't be negative"
  expect message(() => model.add_count(choices("p0=1"), least: 3, most: 2))
    == "a count's most is 2, which is below its least of 3"
}

test "a rule that rules out nothing is accepted" {
  var model = mild_when_hot()
  model.add_count(choices("salt=low"), most: each(5, Int.max_value()))
  model.add_count(choices("sugar=low"))
  model.add_need(choices("salt=low"), choices("heat=off heat=on"))
  expect model.generate().impossible.is_empty()
}

test "counts that contradict each other leave no legal row, and the exclusions aren't blamed" {
  var model = switches(4)
  model.add_count(all_on(), least: 3)
  model.add_count(all_on(), most: 2)
  table = model.generate()
  expect table.rows.is_empty() and table.impossible.size == 24

  model.require_row(choices("p0=1"))
  expect message(() => _ = model.generate())
    == "required row 0 is illegal, since no row at all is legal"
}

test "exclusions and required rows still refuse two values of one parameter" {
  var model = mild_when_hot()
  expect model.exclude(choices("salt=low salt=high")) fails :two_values(_, _)
  expect model.require_row(choices("salt=low salt=high")) fails :two_values(_, _)
}

test "a rule doesn't apply to a parameter that's added after it" {
  var model = Model.new()
  ingredients = ["a", "b", "c", "d"].map(name => model.add_parameter(name, [false, true]))
  model.add_count(ingredients.map(each => each.set_to(true)), least: 2, most: 3)
  late = model.add_parameter("late", [1, 2, 3])
  rows = model.generate(5).rows
  expect rows.size == (6 + 4) * 3 and rows.count(row => late.value_in(row) == 3) == 10
}
