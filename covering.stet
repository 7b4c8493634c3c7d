// Chooses a few rows of options in which every feasible pair, or larger group, of values appears.
//
//   var model = Model.new()
//   os = model.add_parameter("os", ["linux", "mac", "windows"])
//   bits = model.add_parameter("bits", [32, 64])
//   model.exclude([os.set_to("mac"), bits.set_to(32)])
//   pairs = model.generate().rows.map(row => (os.value_in(row), bits.value_in(row)))

pub module

part covering_proof

import ./engine/counting { has_too_many_groups }
import ./engine/grower { Solution }
import ./engine/ordering
import ./engine/problem { Pick, Problem, are_in_order, ascends, is_group, same_picks, shows }
import ./engine/rule { Rule, Term }
import ./engine/thinning { are_kept_rightly, is_own_group }

// The parameters, exclusions, rules and required rows that a table is generated from. A call that's
// refused leaves the model as it was.
pub type Model {
  // For each parameter, its choices by their labels. Both are in the order that they were given.
  parameters: Map<Text, Map<Text, Pick>>,
  choices: List<List<Choice>>,
  problem: Problem,

  // Just what the calls were given. Only proofs read these, so they aren't stored.
  exclusions: ProofOnly<List<List<Choice>>> = proof_only([]),
  rules: ProofOnly<List<GivenRule>> = proof_only([]),
  required: ProofOnly<List<List<Choice>>> = proof_only([]),
}
  // Each parameter has a name of its own, and as many values as the engine is told.
  claim @choices.size == @problem.sizes.size
    and every at, column in @choices { column.size == @problem.sizes[at] and column.size > 0 }
  claim names_agree(@parameters, @choices)

  // The engine gets those exclusions, rules and required rows, and no others.
  claim all_stand_for(@choices, @problem.exclusions, @exclusions)
  claim rules_stand_for(@choices, @problem.rules, @rules)
  claim all_stand_for(@choices, @problem.required, @required)

// Turns a parameter's values into choices, and rows back into its values.
pub type Parameter<T: Owned> {
  pub readonly name: Text,
  label_of: fn(T) -> Text,
  values: Map<Text, T>,
}

// One parameter set to one value. It's known by the parameter's name and the value's label, so it
// means the same in any model that has those. The text is shared by all the rows that have it.
pub type Choice { text: Frozen<ChoiceText> }

data ChoiceText { parameter: Text, label: Text }

type GivenRule = need(Need) | count(Count)

data Need { condition: List<Choice>, needed: List<Choice> }
data Count { counted: List<Choice>, least: Int, most: Int?, condition: List<Choice> }

// A row or a group. Its choices are in the order that their parameters were added.
pub data Combination { choices: List<Choice> }

pub data Table {
  // The required rows come first, in the order that they were given.
  rows: List<Combination>,

  // The groups that no legal row can have, whether they're excluded directly or indirectly.
  impossible: List<Combination>,
}

pub type Refusal =
  | repeated_parameter(Text)
  | no_values(Text)
  | repeated_value(Choice)
  | unknown_choice(Choice)
  | two_values(Choice, Choice)
  | empty_exclusion
  | strength_out_of_range(Int)
  | too_many_groups
  | illegal_row(IllegalRow)
  | no_value_in_row(Text)

// Why a rule wasn't added. These aren't cases of Refusal, since a program that matches all of those
// would stop building.
pub type RuleRefusal =
  | unknown_choice(Choice)
  | nothing_needed
  | nothing_counted
  | negative_least(Int)

  // These have the least, and then the most or the number of counted parameters.
  | most_below_least(Int, Int)
  | too_few_parameters(Int, Size)

// position counts the required rows from 0. The conflict is a part of that row that no legal row
// has. It's empty if it was found that no row at all is legal.
pub data IllegalRow { position: Size, conflict: Combination }

pub fn Model.new() -> Model {
  claim result.choices.is_empty() and result.exclusions.is_empty() and result.required.is_empty()
  claim result.rules.is_empty()

  Model { parameters: Map(), choices: [], problem: Problem { sizes: [], exclusions: [] } }
}

// Adds a parameter, whose values may be of another type than the others'. A value's label is how it
// prints.
pub fn Model.add_parameter<T: Owned + Copy + Shown>(
  edit self,
  name: Str,
  values: [T],
) -> Parameter<T> fails Refusal {
  claim fails == not (old self).can_add(name, values.map(value => printed(value)))
  claim if fails {
    identical(self, old self)
  } else {
    @added(old self, name, values.map(value => printed(value)))
  }

  claim if succeeds { result.translates(values, @choices[@choices.size - 1]) }

  @add_labeled_parameter(name, values, printed)
}

fn printed<T: Shown>(value: T) -> Text { "{value}" }

// Adds a parameter whose values don't print, or don't print as they should in a report. Values are
// told apart by their labels, so no two may have the same one.
pub fn Model.add_labeled_parameter<T: Owned + Copy>(
  edit self,
  name: Str,
  values: [T],
  take label_of: fn(T) -> Text,
) -> Parameter<T> fails Refusal {
  spec labels = values.map(value => (old label_of)(value))

  claim fails == not (old self).can_add(name, labels)
  claim if fails { identical(self, old self) } else { @added(old self, name, labels) }
  claim if succeeds { result.translates(values, @choices[@choices.size - 1]) }

  if @parameters.has(name) { fail :repeated_parameter(name) }
  if values.is_empty() { fail :no_values(name) }

  var by_label = Map<Text, T>(), picks = Map<Text, Pick>()
  for at, value in values {
    invariant picks.size == at and labels[..at].all_distinct(each => each)
    invariant every place, each in values[..at] { identical(by_label.get(labels[place]), each) }
    invariant every each: Text { by_label.has(each) == picks.has(each) }
    invariant every place, entry in picks.entry_list() {
      entry.key == labels[place]
        and entry.value.parameter == @choices.size
        and entry.value.value == place
    }

    label = label_of(value)
    if by_label.has(label) { fail :repeated_value(Choice(name, label)) }
    by_label[label] = value
    picks[label] = Pick { parameter: @choices.size, value: at }
  }

  @choices.push(picks.map((label, _) => Choice(name, label)))
  @parameters[name] = picks
  @problem.sizes.push(values.size)
  Parameter { name, label_of, values: by_label }
}

// Rules out every row that has all of these choices.
pub fn Model.exclude(edit self, choices: [Choice]) fails Refusal {
  claim fails == (choices.is_empty() or not (old self).could_combine(choices))
  claim if fails {
    identical(self, old self)
  } else {
    @exclusions == old @exclusions + [choices]
      and @rules == old @rules
      and @required == old @required
      and @choices == old @choices
  }

  // Every row has all of no choices, so this would silently empty the table.
  if choices.is_empty() { fail :empty_exclusion }
  @problem.exclusions.push(@picks_for(choices))
  @exclusions = proof_only(@exclusions + [choices])
}

// Rules out every row that meets the condition, but not what's needed. A row meets a list of
// choices if it has one of the listed values for each parameter that the list names.
pub fn Model.add_need(edit self, condition: [Choice], needed: [Choice]) fails RuleRefusal {
  claim fails == (needed.is_empty() or not (old self).has_each(condition + needed))
  claim if fails {
    identical(self, old self)
  } else {
    @added_rule(old self, :need(Need { condition, needed }))
  }

  condition_terms = @terms_for(condition)
  counted = @terms_for(needed)
  if needed.is_empty() { fail :nothing_needed }

  @problem.rules.push(Rule {
    condition: condition_terms,
    counted,
    least: counted.size,
    most: counted.size,
  })

  @rules = proof_only(@rules + [:need(Need { condition, needed })])
}

// Rules out every row that meets the condition, and has fewer than the least or more than the most
// of the counted choices.
pub fn Model.add_count(
  edit self,
  counted: [Choice],
  least: Int = 0,
  most: Int? = none,
  condition: [Choice] = [],
) fails RuleRefusal {
  claim succeeds
    == ((old self).has_each(counted + condition)
      and not counted.is_empty()
      and 0 <= least <= (old self).parameter_count(counted)
      and least <= (most else least))
  claim if fails {
    identical(self, old self)
  } else {
    @added_rule(old self, :count(Count { counted, least, most, condition }))
  }

  counted_terms = @terms_for(counted)
  condition_terms = @terms_for(condition)
  if counted.is_empty() { fail :nothing_counted }
  if least < 0 { fail :negative_least(least) }
  if most is some(limit) and limit < least { fail :most_below_least(least, limit) }

  proof terms_are_counted(self, counted_terms, counted)

  // A row has only one value of each parameter, so none could reach this least.
  if least > counted_terms.size { fail :too_few_parameters(least, counted_terms.size) }

  @problem.rules.push(Rule {
    condition: condition_terms,
    counted: counted_terms,
    least,
    most: most else counted_terms.size,
  })

  @rules = proof_only(@rules + [:count(Count { counted, least, most, condition })])
}

// Asks for a row that has all of these choices, and leaves its other parameters to the generator.
// Whether it's legal is decided by generate, since more exclusions and rules may follow.
pub fn Model.require_row(edit self, choices: [Choice]) fails Refusal {
  claim fails == not (old self).could_combine(choices)
  claim if fails {
    identical(self, old self)
  } else {
    @required == old @required + [choices]
      and @exclusions == old @exclusions
      and @rules == old @rules
      and @choices == old @choices
  }

  @problem.required.push(@picks_for(choices))
  @required = proof_only(@required + [choices])
}

// Returns legal rows that between them have every feasible group of `strength` values. Each row
// that wasn't required has a group that no other has. The strength has to be from 1 to the number
// of parameters. If no row is legal, every group is impossible.
pub fn Model.generate(self, strength: Int = 2) -> Table fails Refusal uses nothing {
  spec is_in_range = 1 <= strength <= @choices.size
  spec is_too_large = is_in_range and has_too_many_groups(@problem.sizes, strength)

  claim terminates

  // A model is refused for these three reasons, and no others.
  claim (fails Refusal.strength_out_of_range(_)) == not is_in_range
  claim (fails Refusal.too_many_groups) == is_too_large
  claim if is_in_range and not is_too_large {
    if any row in @required { @rules_out(row) } { fails Refusal.illegal_row(_) } else { succeeds }
  }

  claim if fails Refusal.illegal_row(refused) {
    refused.position < @required.size
      and has_all(@required[refused.position], refused.conflict.choices)
      and @rules_out(refused.conflict.choices)
      and every row in @required[..refused.position] { not @rules_out(row) }
  }

  claim if succeeds {
    every row in result.rows { @allows(row.choices) }
  }

  claim if succeeds {
    @required.size <= result.rows.size
      and every at, row in @required { has_all(result.rows[at].choices, row) }
  }

  // No interaction that a legal row could have goes untried, and no other goes unreported.
  claim if succeeds {
    every group: List<Choice> {
      if @is_group(strength, group) {
        if @rules_out(group) { result.reports(group) } else { result.covers(group) }
      }
    }
  }

  claim if succeeds {
    every group in result.impossible {
      @is_group(strength, group.choices) and @rules_out(group.choices)
    }
  }

  claim if succeeds { @is_sorted_report(result.impossible) }

  // No row that the generator adds could be struck out without losing a group.
  claim if succeeds {
    every at in @required.size..result.rows.size { not @is_spare(strength, result, at) }
  }

  // The rows are those that were grown, in their order, and the later of two is the one to go.
  claim if succeeds {
    if ordering.solve(@problem, Size(strength)) returns grown {
      any kept: List<Size> { @is_thinned(strength, grown.rows, kept, result) }
    }
  }

  if not 1 <= strength <= @problem.sizes.size { fail :strength_out_of_range(strength) }

  grown = ordering.solve(@problem, strength) catch refusal {
    match refusal {
      :too_many_groups => fail :too_many_groups
      :illegal_row(position, picks) => {
        conflict = @combination_of(picks)
        proof ruled_out_alike(self, picks, conflict.choices)
        fail :illegal_row(IllegalRow { position, conflict })
      }
    }
  }

  spec grown_rows = grown.rows
  kept = thinning.kept_positions(@problem.sizes, strength, grown.rows, @problem.required.size)
  solution = Solution { rows: kept.map(at => grown.rows[at]), impossible: grown.impossible }
  table = @table_of(solution)
  prove @is_thinned(strength, grown_rows, kept, table)
  prove every at in @required.size..table.rows.size { not @is_spare(strength, table, at) } by {
    is_not_spare(self, strength, grown_rows, kept, table, at)
  }

  proof report_is_right(self, strength, solution, table)
  prove every group: List<Choice> {
    if @is_group(strength, group) {
      if @rules_out(group) { table.reports(group) } else { table.covers(group) }
    }
  } by {
    is_accounted_for(self, strength, solution, table, group)
  }

  table
}

fn Model.table_of(self, solution: Solution) -> Table {
  proved require every row in solution.rows { row.size == @choices.size }
  claim @same_table(solution, result)

  Table {
    rows: solution.rows.map(row => {
      Combination { choices: List.filled_by(row.size, at => @choices[at][row[at]]) }
    }),
    impossible: solution.impossible.map(group => @combination_of(group)),
  }
}

// Returns one pick for each parameter that the choices name.
fn Model.picks_for(self, choices: [Choice]) -> List<Pick> fails Refusal {
  claim fails == not @could_combine(choices)
  claim if succeeds { stands_for(@choices, result, choices) }

  var picks = Map<Size, Pick>()
  for done, choice in choices {
    invariant every parameter, pick in picks {
      pick.parameter == parameter and any each in choices[..done] { is_place(@choices, pick, each) }
    }

    invariant every each in choices[..done] {
      any _, pick in picks { is_place(@choices, pick, each) }
    }

    labels = @parameters.get(choice.parameter()) else fail :unknown_choice(choice)
    pick = labels.get(choice.label()) else fail :unknown_choice(choice)
    earlier = picks.get_or_insert(pick.parameter, pick)

    // No row has both. As an exclusion it would rule out nothing, where "either" was likely meant.
    if earlier != pick {
      fail :two_values(@choices[pick.parameter][earlier.value], choice)
    }
  }

  picks.values()
}

// Returns one term for each parameter that the choices name, with the values that they list for it.
fn Model.terms_for(self, choices: [Choice]) -> List<Term> fails RuleRefusal {
  claim fails == not @has_each(choices)
  claim if succeeds { terms_stand_for(@choices, result, choices) }

  var listed = Map<Size, Set<Size>>()
  for done, choice in choices {
    invariant every parameter, values in listed {
      lists_values(@choices, parameter, values, choices[..done])
    }

    invariant every each in choices[..done] {
      any parameter, _ in listed { @choices[parameter].has(each) }
    }

    labels = @parameters.get(choice.parameter()) else fail :unknown_choice(choice)
    pick = labels.get(choice.label()) else fail :unknown_choice(choice)
    listed.get_or_insert(pick.parameter, Set()).add(pick.value)
  }

  listed.map((parameter, values) => Term.among(parameter, values))
}

fn Model.combination_of(self, picks: [Pick]) -> Combination {
  claim are_places(@choices, picks, result.choices)

  Combination { choices: picks.map(pick => @choices[pick.parameter][pick.value]) }
}

// A value that the parameter doesn't have is refused when the choice is given to a model.
pub fn Parameter.set_to(self, value: T) -> Choice {
  claim @makes(value, result)

  Choice(@name, @label_of(value))
}

// Returns the parameter's value in a row. It can't fail for a row of the model that it was added
// to.
pub fn Parameter.value_in<T: Owned + Copy>(self, row: Combination) -> T fails Refusal {
  claim if @find_in(row) is some(value) { succeeds and identical(result, value) } else { fails }

  @find_in(row) else fail :no_value_in_row(@name)
}

// Returns the parameter's value in a group, or none if the group has none of its values.
pub fn Parameter.find_in<T: Owned + Copy>(self, group: Combination) -> T? {
  claim if result is some(value) {
    any choice in group.choices { @reads(choice, value) }
  }

  claim if group.choices.all_distinct(choice => choice.parameter()) {
    every choice in group.choices {
      if choice.parameter() == @name { identical(result, @values.get(choice.label())) }
    }
  }

  choice = try group.choices.first_where(each => each.parameter() == @name)
  try @values.get(choice.label())
}

// Makes a choice from text, such as a line of a settings file. In code, use Parameter.set_to.
pub fn Choice.new(parameter: Str, label: Str) -> Choice {
  claim result.parameter() == parameter and result.label() == label

  Choice { text: Frozen.of(ChoiceText { parameter, label }) }
}

pub fn Choice.parameter(self) -> Str { @text.parameter }

pub fn Choice.label(self) -> Str { @text.label }

pub fn Combination.has(self, choice: Choice) -> Bool { @choices.has(choice) }

pub Choice is Equal

pub Choice is Shown {
  fn text(self) -> Text { "{@parameter()}={@label()}" }
}

pub Combination is Shown {
  fn text(self) -> Text { @choices.map(choice => "{choice}").join(", ") }
}

pub Refusal is Shown {
  fn text(self) -> Text {
    match self {
      :repeated_parameter(name) => "there's already a parameter named {name}"
      :no_values(name) => "the parameter {name} has no values"
      :repeated_value(choice) => "the value {choice} is listed twice"
      :unknown_choice(choice) => "the model has no {choice}"
      :two_values(first, second) => "no row can have both {first} and {second}"
      :empty_exclusion => "an exclusion needs at least one choice"
      :strength_out_of_range(strength) => {
        "the strength is {strength}, but has to be from 1 to the number of parameters"
      }
      :too_many_groups => "there are too many groups of that strength to count"
      :illegal_row(row) if row.conflict.choices.is_empty() => {
        "required row {row.position} is illegal, since no row at all is legal"
      }
      :illegal_row(row) => {
        "required row {row.position} is illegal, since no legal row has {row.conflict}"
      }
      :no_value_in_row(name) => "the row has no value of the parameter {name}"
    }
  }
}

pub RuleRefusal is Shown {
  fn text(self) -> Text {
    match self {
      :unknown_choice(choice) => "the model has no {choice}"
      :nothing_needed => "a need has to ask for at least one choice"
      :nothing_counted => "a count has to count at least one choice"
      :negative_least(least) => "a count's least is {least}, but can't be negative"
      :most_below_least(least, most) =>
        "a count's most is {most}, which is below its least of {least}"
      :too_few_parameters(least, count) => {
        "a count's least is {least}, but it only counts {count.with_noun("parameter", "parameters")}"
      }
    }
  }
}

// The claims are written in these terms, which are never compiled.

// The name is new, and there are some labels, which are all different.
spec fn Model.can_add(self, name: Str, labels: [Text]) -> Bool {
  (every column in @choices {
    every choice in column { choice.parameter() != name }
  })
    and labels.size > 0
    and labels.all_distinct(label => label)
}

// The earlier model has gained a last parameter, with this name and these labels in this order.
spec fn Model.added(self, earlier: Model, name: Str, labels: [Text]) -> Bool {
  at = earlier.choices.size
  @choices.size == at + 1
    and earlier.choices.is_prefix_of(@choices)
    and @exclusions == earlier.exclusions
    and @rules == earlier.rules
    and @required == earlier.required
    and @choices[at].size == labels.size
    and every value, choice in @choices[at] {
      choice.parameter() == name and choice.label() == labels[value]
    }
}

// The earlier model has gained this rule, and nothing else.
spec fn Model.added_rule(self, earlier: Model, rule: GivenRule) -> Bool {
  @rules == earlier.rules + [rule]
    and @choices == earlier.choices
    and @exclusions == earlier.exclusions
    and @required == earlier.required
}

spec fn Model.has(self, choice: Choice) -> Bool {
  any column in @choices { column.has(choice) }
}

spec fn Model.has_each(self, choices: [Choice]) -> Bool {
  every choice in choices { @has(choice) }
}

// The number of different parameters that the choices name.
spec fn Model.parameter_count(self, choices: [Choice]) -> Int {
  @choices.count(column => any choice in choices { column.has(choice) })
}

// The model has all of these choices, and no two are different values of one parameter.
spec fn Model.could_combine(self, choices: [Choice]) -> Bool {
  every a in choices {
    @has(a) and every b in choices {
      if a.parameter() == b.parameter() { a == b }
    }
  }
}

spec fn has_all(row: [Choice], choices: [Choice]) -> Bool {
  every choice in choices { row.has(choice) }
}

// For each parameter that the condition names, the row has one of the values that it lists.
spec fn meets(row: [Choice], condition: [Choice]) -> Bool {
  every named in condition {
    any listed in condition { listed.parameter() == named.parameter() and row.has(listed) }
  }
}

spec fn follows(row: [Choice], rule: GivenRule) -> Bool {
  match rule {
    :need(need) => if meets(row, need.condition) { meets(row, need.needed) }
    :count(count) => {
      hits = row.count(choice => count.counted.has(choice))
      if meets(row, count.condition) { count.least <= hits and hits <= (count.most else hits) }
    }
  }
}

// The row has one value of each parameter, in their order, and breaks no exclusion or rule.
spec fn Model.allows(self, row: [Choice]) -> Bool {
  row.size == @choices.size
    and (every at, choice in row { @choices[at].has(choice) })
    and (every exclusion in @exclusions { not has_all(row, exclusion) })
    and every rule in @rules { follows(row, rule) }
}

// No legal row has all of these choices.
spec fn Model.rules_out(self, choices: [Choice]) -> Bool {
  every row: List<Choice> { not (@allows(row) and has_all(row, choices)) }
}

// The choices, in any order, give values to `strength` different parameters.
spec fn Model.is_group(self, strength: Int, choices: [Choice]) -> Bool {
  choices.size == strength
    and choices.all_distinct(choice => choice.parameter())
    and every choice in choices { @has(choice) }
}

spec fn Table.covers(self, group: [Choice]) -> Bool {
  any row in @rows { has_all(row.choices, group) }
}

spec fn Table.reports(self, group: [Choice]) -> Bool {
  any reported in @impossible {
    has_all(reported.choices, group) and has_all(group, reported.choices)
  }
}

// Each of the row's groups is also in some other row.
spec fn Model.is_spare(self, strength: Int, table: Table, at: Int) -> Bool {
  every group: List<Choice> {
    if @is_group(strength, group) and has_all(table.rows[at].choices, group) {
      any other, row in table.rows { other != at and has_all(row.choices, group) }
    }
  }
}

// The table has the grown rows at these positions, which are the ones that should stay.
spec fn Model.is_thinned(
  self,
  strength: Int,
  grown: [List<Size>],
  kept: [Size],
  table: Table,
) -> Bool {
  are_kept_rightly(@problem.sizes, strength, grown, @required.size, kept)
    and kept.size == table.rows.size
    and every at, position in kept { @same_row(grown[position], table.rows[at].choices) }
}

// Each group's choices, and the groups themselves, follow the order in which the parameters and
// their values were given. So no group is there twice.
spec fn Model.is_sorted_report(self, groups: [Combination]) -> Bool {
  places = groups.map(group => group.choices.map(choice => @place_of(choice)))
  are_in_order(places) and every picks in places { ascends(picks) }
}

// Where the choice is among the model's parameters and values, if the model has it.
spec fn Model.place_of(self, choice: Choice) -> Pick {
  @parameters.get(choice.parameter())?.get(choice.label()) else Pick { parameter: 0, value: 0 }
}

spec fn Parameter.makes(self, value: T, choice: Choice) -> Bool {
  choice.parameter() == @name and choice.label() == @label_of(value)
}

spec fn Parameter.reads(self, choice: Choice, value: T) -> Bool {
  choice.parameter() == @name and identical(@values.get(choice.label()), value)
}

// The parameter turns each of its values into the model's choice for it, and back.
spec fn Parameter.translates(self, values: [T], column: [Choice]) -> Bool {
  values.size == column.size
    and every at, value in values { @makes(value, column[at]) and @reads(column[at], value) }
}
