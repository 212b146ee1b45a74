// Checks what goes for every call, and every refusal. Each feature has its own file in tests/.

import sim
import tasks
import ./tests/account_helpers { Account, Accounts, converted }

// Every call on a change. Add a new one here, and to `Call` in proved.stet.
type Method =
  | size
  | progress
  | convert
  | touch
  | get
  | peek
  | new_key_of
  | get_by_new
  | old_key_of
  | put
  | update
  | update_by_new
  | rename
  | remove
  | remove_by_new
  | collisions
  | colliding_on
  | collision_size
  | keep_only
  | assign_key
  | reinstate
  | begin_walk
  | next_page
  | stop_walk
  | stop_any_walk
  | finish
  | abandon

fn call(edit map: Accounts, method: Method) {
  match method {
    :size => _ = map.size()
    :progress => _ = map.progress()
    :convert => map.convert(1)
    :touch => map.touch("ann")
    :get => _ = map.get("ann")
    :peek => _ = map.peek("ann")
    :new_key_of => _ = map.new_key_of("ann")
    :get_by_new => _ = map.get_by_new(1)
    :old_key_of => _ = map.old_key_of(1)
    :put => _ = map.put("bo", Account { number: 2 })
    :update => _ = map.update("ann", (edit account) => account.balance = 5)
    :update_by_new => _ = map.update_by_new(1, (edit account) => account.balance = 5)
    :rename => map.rename("ann", "anna")
    :remove => _ = map.remove("ann")
    :remove_by_new => _ = map.remove_by_new(1)
    :collisions => _ = map.collisions(1)
    :colliding_on => _ = map.colliding_on(1)
    :collision_size => _ = map.collision_size(1)
    :keep_only => _ = map.keep_only("ann", ["ann"])
    :assign_key => map.assign_key("ann", 2)
    :reinstate => map.reinstate("ann", 2)
    :begin_walk => _ = map.begin_walk()
    :next_page => _ = map.next_page(WalkId { serial: 1 }, 1)
    :stop_walk => map.stop_walk(WalkId { serial: 1 })
    :stop_any_walk => map.stop_any_walk()
    :finish => _ = map.finish()
    :abandon => _ = map.abandon(1)
  }
}

test "a change that has ended panics, and doesn't report a miss or accept a write" {
  sim.allow_panics(1)
  is_abandoned = each(false, true)
  method = each(Method.all)
  expect tasks.isolated(() => {
    var map = converted([("ann", 1, 0)])
    if is_abandoned { _ = map.abandon(1) } else { _ = map.finish() }
    call(edit map, method)
  }) fails tasks.StopReport { reason: :panic, .. }
}

test "each refusal explains itself" {
  expect "{Unfinished.collisions(1)}" == "1 collision still to resolve"
  expect "{Unfinished.unconverted(2)}" == "2 entries still to convert"
  expect "{Unfinished.abandoned}" == "the change has been abandoned"
  expect "{NoAnswer.not_yet_known}".contains("still unconverted")
  expect "{NoAnswer.collision}".contains("waiting for a ruling")
  expect "{NoAnswer.abandoned}".contains("only old keys work")
  expect "{ClosureFailure.nested(:no_answer(:abandoned))}"
    == "an update stopped partway: {NoAnswer.abandoned}"
  expect "{BadRuling.not_in_collision}".contains("isn't waiting")
  expect "{BadRuling.key_taken}".contains("already has that key")
  expect "{BadRuling.wrong_names}".contains("aren't the entries")
  expect "{Unfinished.walk_open}" == "a walk is still open"
  expect "{WalkRefusal.already_open}" == "another walk is still open"
  expect "{WalkRefusal.not_open}" == "that walk isn't open"
  expect "{NotReinstated.abandoned}" == "the change has been abandoned"
  expect "{NotReinstated.no_such_entry}" == "no entry has that old key"
  expect "{NotRenamed.no_such_entry}" == "no entry has that old key"
  expect "{NotRenamed.name_taken}" == "another entry already has that old key"
  expect "{NotRenamed.would_move}".contains("a different new key")
}
