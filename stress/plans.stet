// Models that are written in numbers, so that they can be given in any order, and whose reports can
// be worked out by hand.

part of main

// The parameters are p0, p1 and so on, and each one's values count up from 0. A switch has two, and
// is on at 1.
data Plan {
  sizes: List<Size>,
  exclusions: List<List<Setting>> = [],
  needs: List<Need> = [],
  counts: List<Count> = [],

  // The models take two seconds at most, so this leaves room for a much slower machine.
  time_limit: Duration = 10s,
}

// The parameter at this position has this value.
data Setting { at: Int, value: Int }

Setting is Ordered

data Need { condition: List<Setting>, needed: List<Setting> }
data Count { counted: List<Setting>, least: Int, most: Int, condition: List<Setting> = [] }

// A need has to be about as quick as the exclusions that it replaces.
type Wording = exclusions | needs

fn Plan.alike(width: Size, values: Size) -> Plan { Plan { sizes: List.filled(width, values) } }

fn set(at: Int, value: Int) -> Setting { Setting { at, value } }

fn numbers(count: Int) -> List<Int> { List.filled_by(Size(count), at => at) }

// Counts the switches in from..to that are on. To list their values the other way around, say that
// on is 0.
fn on_between(from: Int, to: Int, least: Int, most: Int, on: Int = 1) -> Count {
  Count { counted: numbers(to - from).map(at => set(from + at, on)), least, most }
}

fn choices_for(settings: [Setting]) -> List<Choice> {
  settings.map(setting => Choice("p{setting.at}", "{setting.value}"))
}

fn settings_in(combination: Combination) -> List<Setting> {
  combination.choices.map(choice => Setting {
    at: choice.parameter()[1..].to_int() else panic("a name ends with a number"),
    value: choice.label().to_int() else panic("a label is a number"),
  })
}

// Seed 0 keeps the plan's own order. Any other shuffles every list that the model is given.
fn Plan.model(self, seed: Int) -> Model {
  var rng: random.Rng? = if seed == 0 { none } else { random.new(seed) }, model = Model.new()
  for at in arranged(edit rng, numbers(@sizes.size)) {
    _ = model.add_parameter("p{at}", arranged(edit rng, numbers(@sizes[at])))
  }

  for exclusion in arranged(edit rng, @exclusions) {
    model.exclude(arranged(edit rng, choices_for(exclusion)))
  }

  for need in arranged(edit rng, @needs) {
    condition = arranged(edit rng, choices_for(need.condition))
    model.add_need(condition, arranged(edit rng, choices_for(need.needed)))
  }

  for count in arranged(edit rng, @counts) {
    counted = arranged(edit rng, choices_for(count.counted))
    condition = arranged(edit rng, choices_for(count.condition))
    model.add_count(counted, count.least, count.most, condition)
  }

  model
}

fn arranged<T: Owned>(edit order: random.Rng?, take items: List<T>) -> List<T> {
  if edit order is some(rng) { rng.shuffle(edit items) }
  items
}

// Says the same in other words: some counts are of the switches that are off, and some are given as
// a least and a separate most.
fn Plan.reword(edit self, seed: Int) {
  var rng = random.new(seed), counts = List<Count>()
  for given in @counts {
    size = given.counted.size
    offs = given.counted.map(setting => set(setting.at, 0))
    count = if rng.below(3) > 0 {
      given
    } else {
      Count {
        ..copy given,
        counted: offs,
        least: max(size - given.most, 0),
        most: size - given.least,
      }
    }

    if rng.below(3) > 0 {
      counts.push(count)
    } else {
      counts.push(Count { ..copy count, least: 0 })
      counts.push(Count { ..count, most: size })
    }
  }

  @counts = counts
}
