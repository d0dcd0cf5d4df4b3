// Carries out a script's commands on an open store, and prints the answers.
import shlex { quote }
import ./history { Discarded }
import ./script { Command, Mistake, Target }
import ./store { Changes, DamagedValue, Full, Store }
import ./timeline { Unreadable }

pub type Session {
  store: Store,
  batch: Changes? = none,  // what has been put and deleted since `begin`
  pub readonly has_refused: Bool = false,
}

pub fn Session.new(take store: Store) -> Session { Session { store } }

// A refusal is an answer like any other, and the session goes on after it.
pub fn Session.run(edit self, command: Command) {
  @carry_out(command) catch e {
    reason = match e {
      Unreadable(unreadable) => @explain(unreadable)
      Full(full) => "this needs {full.needed} bytes, and at most {full.possible} can be made free"
      else => fail e
    }

    Console.print("refused: {reason}")
    @has_refused = true
  }
}

pub fn Session.is_in_batch(self) -> Bool { @batch is not none }

fn Session.carry_out(edit self, command: Command) {
  if @is_in_batch() and command is not (:put(_, _) | :delete(_) | :commit | :abort) {
    fail Mistake { message: "only put and delete can come between begin and commit" }
  }

  match command {
    :put(key, value) => @change(key, value)
    :delete(key) => @change(key, none)
    :get(key, target) => @get(key, target)
    :scan(target) => @scan(target)
    :begin => @batch = Changes()
    :commit => @write(@end_batch())
    :abort => _ = @end_batch()
  }
}

fn Session.end_batch(edit self) -> Changes {
  @batch.take() else fail Mistake { message: "there's no begin before this" }
}

fn Session.explain(self, unreadable: Unreadable) -> Text {
  match unreadable {
    :discarded(some(before), after) =>
      "that moment was discarded; the nearest retained are {before} and {after}"
    :discarded(none, after) => "that moment was discarded; the nearest retained is {after}"
    :never_written if @store.latest() == 0 => "nothing has been written yet"
    :never_written => "there's no such moment; the latest is {@store.latest()}"
  }
}

fn Session.resolve(self, target: Target) -> Int {
  match target {
    :latest => @store.latest()
    :number(number) => number
  }
}

// A store with no moments has no latest one to read, but its present is known to be empty.
fn Session.is_before_first_write(self, target: Target) -> Bool {
  target is :latest and @store.latest() == 0
}

fn Session.get(self, key: Str, target: Target) {
  value = if @is_before_first_write(target) { none } else { @store.get(key, @resolve(target)) }
  if value is some(text) { print_value(key, text) } else { Console.print("{quote(key)} is absent") }
}

fn Session.scan(self, target: Target) {
  if not @is_before_first_write(target) { @store.scan(@resolve(target), print_value) }
}

fn print_value(key: Str, value: Str) { Console.print("{quote(key)} = {quote(value)}") }

fn Session.change(edit self, key: Str, value: Text?) {
  if edit @batch is some(batch) { batch[key] = value } else { @write(Map.of_pairs([(key, value)])) }
}

fn Session.write(edit self, changes: Changes) {
  outcome = @store.write(changes, Clock.now())
  print_discarded(outcome.discarded)
  Console.print(if outcome.moment is some(number) { "wrote moment {number}" } else { "unchanged" })
}

fn print_discarded(discarded: [Discarded]) {
  for moment in discarded {
    Console.print("discarded moment {moment.number}, freeing {moment.bytes()} bytes")
  }
}
