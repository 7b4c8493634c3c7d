// Writes models and reads answers as text, for the tests in this folder. Like them, it sees only
// what a user of the package would.

import covering { Choice, Combination, Model, Table }

pub fn words(text: Str) -> List<Text> { text.words().map(word => "{word}") }

// Takes each parameter as its name and then its labels, as in "os linux mac".
pub fn model_of(parameters: [Text]) -> Model {
  var model = Model.new()
  for parameter in parameters {
    parts = words(parameter)
    _ = model.add_parameter(parts[0], parts[1..])
  }

  model
}

// Describes parameters named p0, p1 and so on, whose values count up from 0.
pub fn numbered(count: Size, values: Size) -> List<Text> {
  labels = List.filled_by(values, value => "{value}").join(" ")
  List.filled_by(count, at => "p{at} {labels}")
}

pub fn switches(count: Size) -> Model { model_of(numbered(count, 2)) }

// Reads a list such as "os=linux cc=gcc".
pub fn choices(text: Str) -> List<Choice> {
  text.words().map(word => {
    (name, label) = word.cut('=')
    Choice(name, label else panic("a choice has an ="))
  })
}

pub fn texts(combinations: [Combination]) -> List<Text> { combinations.map(each => "{each}") }

// Writes each row as its labels.
pub fn lines(table: Table, separator: Str = "") -> List<Text> {
  table.rows.map(row => row.choices.map(choice => "{choice.label()}").join(separator))
}

pub fn message<E: Shown>(attempt: fn() fails E) -> Text {
  attempt() catch refusal { return "{refusal}" }
  "accepted"
}
