// Runs generated calls on a ChangingMap and on a plain list, and compares all that they answer.

import rekey { ChangingMap, ClosureFailure, NoAnswer, Progress, Record, Unfinished, WalkId }

// With so few keys, steps often name the same entry, and entries often collide.
type Name = ann | bo | cy | di | ed
type Number = Int where 0 <= it <= 3
type Limit = Int where 0 <= it <= 3
data Account { number: Number, balance: u8 }

type Step =
  | touch(Name)
  | get(Name)
  | put(Name, Account)
  | update(Name, Account)
  | update_by_new(Number, Account)
  | failing_update(Name, Account, Cause)
  | failing_update_by_new(Number, Account, Cause)
  | rename(Name, Name, Bool)
  | remove(Name)
  | remove_by_new(Number)
  | convert(Limit)
  | keep_only(Name)
  | keep_only_naming(Name, List<Name>)
  | assign_key(Name, Number)
  | reinstate(Name, Number)
  | begin_walk
  | next_page(Limit)
  | stop_walk
  | stop_any_walk
  | page_earlier_walks(Limit)
  | stop_earlier_walks

type Accounts = ChangingMap<Name, Int, Account>

// Ed's numbers run backward, so that some renames change what the function gives and others don't.
fn number_of(name: Name, account: Account) -> Int {
  if name is :ed { 3 - account.number } else { account.number }
}

data Interrupted {}

// A closure may fail with a type of its own, or with one that it got from another change.
type Cause = interrupted | no_answer(NoAnswer) | inner_update(ClosureFailure)

fn write_and_fail(edit value: Account, account: Account, cause: Cause) {
  value = account
  match cause {
    :interrupted => fail Interrupted {}
    :no_answer(why) => fail why
    :inner_update(inner) => fail inner
  }
}

// How a failing update ended, as far as its caller can tell.
type Ending = missing | refused(NoAnswer) | failed(Cause)

fn failing_update(edit map: Accounts, name: Name, account: Account, cause: Cause) -> Ending {
  found = map.update(name, (edit value) => write_and_fail(edit value, account, cause)) catch e {
    return match e {
      Interrupted(_) => :failed(:interrupted)
      NoAnswer(why) => :failed(:no_answer(why))
      ClosureFailure(inner) => :failed(:inner_update(inner))
    }
  }

  expect not found
  :missing
}

fn failing_update_by_new(edit map: Accounts, key: Int, account: Account, cause: Cause) -> Ending {
  found = map.update_by_new(
    key,
    (edit value) => write_and_fail(edit value, account, cause),
  ) catch e {
    return match e {
      Interrupted(_) => :failed(:interrupted)
      ClosureFailure.no_answer(why) => :failed(:no_answer(why))
      ClosureFailure.nested(inner) => :failed(:inner_update(inner))
      NoAnswer(why) => :refused(why)
    }
  }

  expect not found
  :missing
}

// The model stores no index and no collisions. It searches its rows for each answer.
data Row { name: Name, account: Account, is_converted: Bool = false, assigned: Int? = none }

// A walk is a copy of all the records, from which each page strikes out those that it gives. If one
// is open, it has the last of the ids.
data Model {
  rows: List<Row>,
  is_abandoned: Bool = false,
  walk: List<Record<Name, Int, Account>>? = none,
  walk_ids: List<WalkId> = [],
}

type Answer = found(Name) | missing | refused(NoAnswer)

fn Model.account(self, name: Name) -> Account? {
  @rows.first_where(row => row.name == name)?.account
}

fn Model.new_key(self, name: Name) -> Int? {
  row = try @rows.first_where(row => row.name == name)
  if @is_abandoned or not row.is_converted { return none }
  row.assigned else number_of(name, row.account)
}

fn Model.landed_on(self, number: Int) -> List<Name> {
  Name.all.filter(name => @new_key(name) == number)
}

fn Model.rivals(self, name: Name) -> List<Name> {
  number = @new_key(name) else return []
  @landed_on(number).filter(other => other != name)
}

fn Model.would_move(self, from: Name, to: Name) -> Bool {
  account = @account(from) else return false
  not @is_abandoned and number_of(from, account) != number_of(to, account)
}

fn Model.unconverted(self) -> Size { @rows.count(row => not row.is_converted) }

fn Model.collisions(self) -> List<Int> { [0, 1, 2, 3].filter(key => @landed_on(key).size > 1) }

fn Model.look_up(self, number: Int) -> Answer {
  if @is_abandoned { return :refused(:abandoned) }
  match @landed_on(number) {
    [] => if @unconverted() == 0 { :missing } else { :refused(:not_yet_known) }
    [name] => :found(name)
    else => :refused(:collision)
  }
}

fn Model.why_unfinished(self) -> Unfinished? {
  if @is_abandoned { return :abandoned }
  if not @collisions().is_empty() { return :collisions(@collisions().size) }
  if @unconverted() > 0 { return :unconverted(@unconverted()) }
  if @walk is not none { :walk_open } else { none }
}

fn Model.records(self) -> List<Record<Name, Int, Account>> {
  @rows.map(row => {
    assigned_key = if @is_abandoned { none } else { row.assigned }
    Record { old_key: row.name, value: row.account, assigned_key }
  })
}

fn Model.earlier_walks(self) -> [WalkId] { @walk_ids.first_items(max(@walk_ids.size - 1, 0)) }

fn Model.touch(edit self, name: Name) {
  if edit @rows.first_where(row => row.name == name) is some(row) { row.is_converted = true }
}

fn Model.put(edit self, name: Name, account: Account) {
  if @account(name) is none { @rows.push(Row { name, account }) }
  if edit @rows.first_where(row => row.name == name) is some(row) {
    if row.account.number != account.number { row.assigned = none }
    row.account = account
  }

  @touch(name)
}

fn Model.rename(edit self, from: Name, to: Name) {
  if edit @rows.first_where(row => row.name == from) is some(row) {
    if number_of(from, row.account) != number_of(to, row.account) { row.assigned = none }
    row.name = to
  }

  @touch(to)
}

fn Model.assign(edit self, name: Name, number: Int) {
  if edit @rows.first_where(row => row.name == name) is some(row) { row.assigned = number }
}

fn Model.remove(edit self, name: Name) { @rows.retain(row => row.name != name) }

fn take_step(edit map: Accounts, edit model: Model, step: Step) {
  match step {
    :touch(name) => {
      map.touch(name)
      model.touch(name)
    }
    :get(name) => {
      expect map.get(name) == model.account(name)
      model.touch(name)
    }
    :put(name, account) => {
      expect map.put(name, account) == model.account(name)
      model.put(name, account)
    }
    :update(name, account) => {
      exists = model.account(name) is not none
      expect map.update(name, (edit value) => value = account) == exists
      if exists { model.put(name, account) }
    }
    :update_by_new(number, account) => match model.look_up(number) {
      :found(name) => {
        expect map.update_by_new(number, (edit value) => value = account)
        model.put(name, account)
      }
      :missing => expect not map.update_by_new(number, (edit value) => value = account)
      :refused(why) => {
        failure = refusal(() => _ = map.update_by_new(number, (edit value) => value = account))
        expect failure is some(NoAnswer(given)) and given == why
      }
    }
    :failing_update(name, account, cause) => {
      exists = model.account(name) is not none
      ending = failing_update(edit map, name, account, cause)
      expect ending == if exists { :failed(cause) } else { :missing }
      if exists { model.put(name, account) }
    }
    :failing_update_by_new(number, account, cause) => {
      ending = failing_update_by_new(edit map, number, account, cause)
      match model.look_up(number) {
        :found(name) => {
          expect ending == :failed(cause)
          model.put(name, account)
        }
        :missing => expect ending is :missing
        :refused(why) => expect ending == :refused(why)
      }
    }
    :rename(from, to, may_move) => if model.account(from) is none {
      expect map.rename(from, to, may_move) fails :no_such_entry
    } else if to != from and model.account(to) is not none {
      expect map.rename(from, to, may_move) fails :name_taken
    } else if not may_move and model.would_move(from, to) {
      expect map.rename(from, to, may_move) fails :would_move
    } else {
      map.rename(from, to, may_move)
      model.rename(from, to)
    }
    :remove(name) => {
      expect map.remove(name) == model.account(name)
      model.remove(name)
    }
    :remove_by_new(number) => match model.look_up(number) {
      :found(name) => {
        expect map.remove_by_new(number) == model.account(name)
        model.remove(name)
      }
      :missing => expect map.remove_by_new(number) is none
      :refused(why) => expect refusal(() => _ = map.remove_by_new(number)) == why
    }
    :convert(limit) => {
      // The map chooses which entries to convert, but not how many.
      left = max(model.unconverted() - limit, 0)
      map.convert(limit)
      for name in Name.all {
        if map.new_key_of(name) is not none { model.touch(name) }
      }

      expect model.is_abandoned or model.unconverted() == left
    }
    :keep_only(name) => keep_only(edit map, edit model, name, model.rivals(name) + [name])
    :keep_only_naming(name, seen) => keep_only(edit map, edit model, name, seen)
    :assign_key(name, number) => if model.rivals(name).is_empty() {
      expect map.assign_key(name, number) fails :not_in_collision
    } else if not model.landed_on(number).is_empty() {
      expect map.assign_key(name, number) fails :key_taken
    } else {
      map.assign_key(name, number)
      model.assign(name, number)
    }
    :reinstate(name, number) => if model.is_abandoned {
      expect map.reinstate(name, number) fails :abandoned
    } else if model.account(name) is none {
      expect map.reinstate(name, number) fails :no_such_entry
    } else {
      map.reinstate(name, number)
      model.assign(name, number)
      model.touch(name)
    }
    :begin_walk => if model.walk is none {
      model.walk_ids.push(map.begin_walk())
      model.walk = model.records()
    } else {
      expect map.begin_walk() fails :already_open
    }
    :next_page(limit) => {
      walk = model.walk_ids.last() else return
      edit owed = model.walk else {
        expect map.next_page(walk, limit) fails :not_open
        return
      }

      page = map.next_page(walk, limit)
      expect page.records.size == min(limit, owed.size)
      for record in page.records {
        expect owed.has(record)
        owed.retain(other => other != record)
      }

      expect page.is_over == owed.is_empty()
      if page.is_over { model.walk = none }
    }
    :stop_walk => {
      map.stop_walk(model.walk_ids.last() else return)
      model.walk = none
    }
    :stop_any_walk => {
      map.stop_any_walk()
      model.walk = none
    }
    :page_earlier_walks(limit) => {
      for walk in model.earlier_walks() { expect map.next_page(walk, limit) fails :not_open }
    }
    :stop_earlier_walks => {
      for walk in model.earlier_walks() { map.stop_walk(walk) }
    }
  }
}

fn keep_only(edit map: Accounts, edit model: Model, winner: Name, seen: [Name]) {
  rivals = model.rivals(winner)
  if rivals.is_empty() {
    expect map.keep_only(winner, seen) fails :not_in_collision
  } else if Name.all.any(name => seen.has(name) != (name == winner or rivals.has(name))) {
    expect map.keep_only(winner, seen) fails :wrong_names
  } else {
    losers = map.keep_only(winner, seen)
    expect losers.size == rivals.size
    for rival in rivals {
      expect losers.any(((loser, account)) => loser == rival and model.account(rival) == account)
      model.remove(rival)
    }
  }
}

fn refusal<E>(call: fn() fails E) -> E? {
  call() catch why { return why }
  none
}

fn is_part_of(listed: [Name], all: [Name], limit: Size) -> Bool {
  listed.size == min(limit, all.size) and all.count(name => listed.has(name)) == listed.size
}

fn expect_same_answers(edit map: Accounts, model: Model) {
  // A refusal comes first, so that the rest shows that it changed nothing.
  if model.why_unfinished() is some(expected) { expect refusal(() => _ = map.finish()) == expected }

  expect map.size() == model.rows.size
  for name in Name.all {
    expect map.peek(name) == model.account(name) and map.new_key_of(name) == model.new_key(name)
  }

  for number in 0..=3 {
    match model.look_up(number) {
      :found(name) => {
        expect map.get_by_new(number) == model.account(name) and map.old_key_of(number) == name
      }
      :missing => expect map.get_by_new(number) is none and map.old_key_of(number) is none
      :refused(why) => {
        expect refusal(() => _ = map.get_by_new(number)) == why
        expect refusal(() => _ = map.old_key_of(number)) == why
      }
    }

    colliding = if model.collisions().has(number) { model.landed_on(number) } else { [] }
    expect map.colliding_on(number).sorted_by(name => Int(name)) == colliding
    expect map.collision_size(number) == colliding.size
    for max_entries in [0, 2] {
      expect is_part_of(map.colliding_on(number, max_entries), colliding, max_entries)
    }
  }

  expect map.collisions(9).map(found => found.new_key).sorted() == model.collisions()
  for limit in [0, 1, 9] {
    listed = map.collisions(limit)
    expect listed.size == min(limit, model.collisions().size)
    for found in listed {
      expect found.old_keys.sorted_by(name => Int(name)) == model.landed_on(found.new_key)
    }
  }

  for max_entries in [0, 2] {
    listed = map.collisions(9, max_entries)
    expect listed.map(found => found.new_key).sorted() == model.collisions()
    for found in listed {
      colliding = model.landed_on(found.new_key)
      expect found.size == colliding.size and is_part_of(found.old_keys, colliding, max_entries)
    }
  }

  if model.is_abandoned { return }
  set_aside = Name.all.count(name => not model.rivals(name).is_empty())
  expect map.progress() == Progress {
    unconverted: model.unconverted(),
    converted: model.rows.size - model.unconverted() - set_aside,
    set_aside,
    collisions: model.collisions().size,
  }
}

fn after_steps(start: Map<Name, Account>, steps: [Step]) -> (Accounts, Model) {
  var map = Accounts.new(start, number_of)
  var model = Model { rows: start.map((name, account) => Row { name, account }) }
  expect_same_answers(edit map, model)
  for step in steps {
    take_step(edit map, edit model, step)
    expect_same_answers(edit map, model)
  }

  (map, model)
}

test "it completes exactly when the model would" (start: Map<Name, Account>, steps: List<Step>) {
  var (map, model) = after_steps(start, steps)
  while model.unconverted() > 0 { take_step(edit map, edit model, :convert(2)) }
  for number in model.collisions() {
    expect_same_answers(edit map, model)
    take_step(edit map, edit model, :keep_only(model.landed_on(number)[0]))
  }

  while model.walk is not none {
    expect_same_answers(edit map, model)
    take_step(edit map, edit model, :next_page(2))
  }

  expect map.finish()
    == Map.of(model.rows, row => (model.new_key(row.name) else never, row.account))
}

// Steps that are drawn freely seldom write to an entry that has an assigned key, so this starts
// with two of those.
test "an assigned key lasts exactly as long as the model's" (steps: List<Step>) {
  start = Map.of([Name.ann, Name.bo, Name.cy], name => (name, Account { number: 0, balance: 0 }))
  rulings: List<Step> = [:convert(3), :assign_key(:ann, 1), :assign_key(:bo, 2)]
  _ = after_steps(start, rulings + steps)
}

test "a ruling removes only entries that were listed, whatever has happened since" (
  numbers: [Number; 3],
  between: List<Step>,
) {
  var start = Map.of([Name.ann, Name.bo], name => (name, Account { number: 0, balance: 0 }))
  for at, name in [Name.cy, Name.di, Name.ed] {
    start[name] = Account { number: numbers[at], balance: 0 }
  }

  var (map, model) = after_steps(start, [:touch(:ann), :touch(:bo)])
  seen = map.colliding_on(0)
  for step in between { take_step(edit map, edit model, step) }

  before = copy model
  keep_only(edit map, edit model, :ann, seen)
  expect_same_answers(edit map, model)
  for name in Name.all {
    expect seen.has(name) or map.peek(name) == before.account(name)
  }
}

// Steps that are drawn freely seldom see a walk through, so this does, from a start that has every
// kind of entry. It may be abandoned before the walk begins or at any point after.
test "a walk gives what the model had when it began" (
  before: List<Step>,
  during: List<Step>,
  abandon_at: u8?,
) {
  start = Map.of(Name.all, name => (name, Account { number: 0, balance: u8(Int(name)) }))
  rulings: List<Step> = [
    :touch(:ann),
    :touch(:bo),
    :touch(:cy),
    :touch(:di),
    :assign_key(:ann, 1),
    :assign_key(:bo, 2),
  ]
  var (map, model) = after_steps(start, rulings + before + [:stop_walk])
  for at, step in [Step.begin_walk]
      + during.filter(step => step is not (:stop_walk | :stop_any_walk)) {
    if abandon_at is some(first) and at >= first and map.size() - map.progress().unconverted > 1 {
      expect map.abandon(1) is none
      model.is_abandoned = true
    }

    take_step(edit map, edit model, step)
    expect_same_answers(edit map, model)
  }

  while model.walk is not none { take_step(edit map, edit model, :next_page(1)) }
}

// Steps that are drawn freely seldom rename an entry twice, or to a name that a walk has yet to
// give. This renames before each step, from a start that has every kind of entry and a free name.
test "renames follow the model, in a walk and while entries move back" (
  steps: List<(Name, Name, Bool, Step)>,
  abandon_at: Limit?,
) {
  names = [Name.ann, Name.bo, Name.cy, Name.di]
  start = Map.of(names, name => (name, Account { number: 0, balance: u8(Int(name)) }))
  setup: List<Step> = [:touch(:ann), :touch(:bo), :touch(:cy), :assign_key(:ann, 1), :begin_walk]
  var (map, model) = after_steps(start, setup)
  for at, (from, to, may_move, step) in steps {
    if abandon_at == at and map.progress().unconverted < map.size() {
      expect map.abandon(0) is none
      model.is_abandoned = true
    }

    for next in [Step.rename(from, to, may_move), step] {
      take_step(edit map, edit model, next)
      expect_same_answers(edit map, model)
    }
  }

  while model.walk is not none { take_step(edit map, edit model, :next_page(1)) }
  expect map.abandon(map.size()) == Map.of(model.rows, row => (row.name, row.account))
}

test "started again from a walk, each entry lands where it did or would have" (
  start: Map<Name, Account>,
  before: List<Step>,
  first_batch: Limit,
  after: List<Step>,
) {
  var (map, model) = after_steps(start, before + [:stop_walk, :begin_walk])
  records = map.next_page(try model.walk_ids.last(), Name.all.size).records
  var again = Accounts.new(Map.of(records, record => (record.old_key, record.value)), number_of)
  again.convert(first_batch)
  for record in records {
    if record.assigned_key is some(key) { again.reinstate(record.old_key, key) }
  }

  // The first change's model now describes the second, down to when each assignment ends.
  again.convert(records.size)
  for name in Name.all { model.touch(name) }
  model.walk = none
  model.walk_ids = []
  expect_same_answers(edit again, model)
  for step in after {
    take_step(edit again, edit model, step)
    expect_same_answers(edit again, model)
  }
}

test "it can be abandoned at any point, and used meanwhile" (
  start: Map<Name, Account>,
  steps: List<Step>,
  later_steps: List<(Limit, Step)>,
) {
  var (map, model) = after_steps(start, steps)
  model.is_abandoned = true
  for (limit, step) in later_steps {
    to_move = map.size() - map.progress().unconverted
    if limit >= to_move { break }
    expect map.abandon(limit) is none
    expect map.size() - map.progress().unconverted == to_move - limit

    // No call in between adds to the work that's left.
    take_step(edit map, edit model, step)
    expect_same_answers(edit map, model)
    expect map.size() - map.progress().unconverted <= to_move - limit
  }

  to_move = map.size() - map.progress().unconverted
  expect map.abandon(to_move) == Map.of(model.rows, row => (row.name, row.account))
}
