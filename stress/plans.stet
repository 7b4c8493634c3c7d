// Models that are written in numbers, so that they can be given in any order, and whose reports can
// be worked out by hand.

part of main

// The parameters are p0, p1 and so on, and each has the same values, which count up from 0.
data Plan {
  width: Size,
  values: Size,
  exclusions: List<List<Choice>> = [],
  needs: List<Need> = [],
  counts: List<Count> = [],
}

// What's needed is some values of one parameter.
data Need { condition: List<Choice>, needed: List<Choice> }
data Count { counted: List<Choice>, least: Int, most: Int }

// A need has to be about as quick as the exclusions that it replaces.
type Wording = exclusions | needs

fn set(at: Int, value: Int) -> Choice { Choice("p{at}", "{value}") }

fn numbers(count: Int) -> List<Int> { List.filled_by(Size(count), at => at) }

fn on_between(from: Int, to: Int, least: Int, most: Int) -> Count {
  Count { counted: numbers(to - from).map(at => set(from + at, 1)), least, most }
}

fn position_of(choice: Choice) -> Int {
  choice.parameter()[1..].to_int() else panic("a name ends with a number")
}

fn value_of(choice: Choice) -> Int { choice.label().to_int() else panic("a label is a number") }

// Seed 0 keeps the plan's own order. Any other shuffles every list that the model is given.
fn Plan.model(self, seed: Int) -> Model {
  var rng: random.Rng? = if seed == 0 { none } else { random.new(seed) }, model = Model.new()
  for at in arranged(edit rng, numbers(@width)) {
    _ = model.add_parameter("p{at}", arranged(edit rng, numbers(@values)))
  }

  for choices in arranged(edit rng, @exclusions) { model.exclude(arranged(edit rng, choices)) }
  for need in arranged(edit rng, @needs) {
    model.add_need(arranged(edit rng, need.condition), arranged(edit rng, need.needed))
  }

  for count in arranged(edit rng, @counts) {
    model.add_count(arranged(edit rng, count.counted), count.least, count.most)
  }

  model
}

fn arranged<T: Owned>(edit order: random.Rng?, take items: List<T>) -> List<T> {
  if edit order is some(rng) { rng.shuffle(edit items) }
  items
}

// Says the same in other words: some counts are of the switches that are off, and some are given as
// a least and a separate most.
fn Plan.reword(edit self, seed: Int) {
  var rng = random.new(seed), counts = List<Count>()
  for given in @counts {
    size = given.counted.size
    offs = given.counted.map(choice => set(position_of(choice), 0))
    count = if rng.below(3) > 0 {
      given
    } else {
      Count { counted: offs, least: max(size - given.most, 0), most: size - given.least }
    }

    if rng.below(3) > 0 {
      counts.push(count)
    } else {
      counts.push(Count { ..copy count, least: 0 })
      counts.push(Count { ..count, most: size })
    }
  }

  @counts = counts
}
