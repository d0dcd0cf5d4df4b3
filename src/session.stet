// Carries out a script's commands on an open store, and prints the answers.
import shlex { quote }
import ./history { Discarded }
import ./script { Command, Mistake, Target }
import ./store { Changes, DamagedValue, Full, NameProblem, Store }
import ./timeline { Unreadable }

pub type Session {
  store: Store,
  batch: Changes? = none,  // what has been put and deleted since `begin`
  pub readonly has_refused: Bool = false,
}

pub fn Session.new(take store: Store) -> Session { Session { store } }

// A refusal is an answer like any other, and the session goes on after it.
pub fn Session.run(edit self, command: Command) {
  @carry_out(command) catch e {
    reason = match e {
      Unreadable(unreadable) => @explain(unreadable)
      Full(full) => "this needs {full.needed} bytes, and at most {full.possible} can be made free"
      NameProblem(problem) => explain_name(problem)
      else => fail e
    }

    Console.print("refused: {reason}")
    @has_refused = true
  }
}

pub fn Session.is_in_batch(self) -> Bool { @batch is not none }

fn Session.carry_out(edit self, command: Command) {
  if @is_in_batch() and command is not (:put(_, _) | :delete(_) | :commit | :abort) {
    fail Mistake { message: "only put and delete can come between begin and commit" }
  }

  match command {
    :put(key, value) => @change(key, value)
    :delete(key) => @change(key, none)
    :get(key, target) => @get(key, target)
    :scan(target) => @scan(target)
    :begin => @batch = Changes()
    :commit => @write(@end_batch())
    :abort => _ = @end_batch()
    :pin(name, target) => {
      moment = @resolve(target)
      print_discarded(@store.pin(name, moment, Clock.now()))
      Console.print("pinned moment {moment} as {quote(name)}")
    }
    :unpin(name) => {
      @store.unpin(name)
      Console.print("unpinned {quote(name)}")
    }
    :open(name, target) => {
      moment = @resolve(target)
      @store.open_snapshot(name, moment)
      Console.print("opened moment {moment} as {quote(name)}")
    }
    :close(name) => {
      @store.close_snapshot(name)
      Console.print("closed {quote(name)}")
    }
  }
}

fn Session.end_batch(edit self) -> Changes {
  @batch.take() else fail Mistake { message: "there's no begin before this" }
}

fn Session.explain(self, unreadable: Unreadable) -> Text {
  match unreadable {
    :discarded(some(before), after) =>
      "that moment was discarded; the nearest retained are {before} and {after}"
    :discarded(none, after) => "that moment was discarded; the nearest retained is {after}"
    :never_written if @store.latest() == 0 => "nothing has been written yet"
    :never_written => "there's no such moment; the latest is {@store.latest()}"
  }
}

fn explain_name(problem: NameProblem) -> Text {
  match problem {
    :taken(name) => "there's already a pin or a snapshot named {quote(name)}"
    :unknown(name) => "there's no pin or snapshot named {quote(name)}"
    :no_such_pin(name) => "there's no pin named {quote(name)}"
    :no_such_snapshot(name) => "there's no snapshot named {quote(name)}"
  }
}

fn Session.resolve(self, target: Target) -> Int {
  match target {
    :latest => @store.latest()
    :number(number) => number
    :named(name) => @store.moment_named(name)
  }
}

// A store with no moments has no latest one to read, but its present is known to be empty.
fn Session.is_before_first_write(self, target: Target) -> Bool {
  target is :latest and @store.latest() == 0
}

fn Session.get(self, key: Str, target: Target) {
  value = if @is_before_first_write(target) { none } else { @store.get(key, @resolve(target)) }
  if value is some(text) { print_value(key, text) } else { Console.print("{quote(key)} is absent") }
}

fn Session.scan(self, target: Target) {
  if not @is_before_first_write(target) { @store.scan(@resolve(target), print_value) }
}

fn print_value(key: Str, value: Str) { Console.print("{quote(key)} = {quote(value)}") }

fn Session.change(edit self, key: Str, value: Text?) {
  if edit @batch is some(batch) { batch[key] = value } else { @write(Map.of_pairs([(key, value)])) }
}

fn Session.write(edit self, changes: Changes) {
  outcome = @store.write(changes, Clock.now())
  print_discarded(outcome.discarded)
  Console.print(if outcome.moment is some(number) { "wrote moment {number}" } else { "unchanged" })
}

fn print_discarded(discarded: [Discarded]) {
  for moment in discarded {
    Console.print("discarded moment {moment.number}, freeing {moment.bytes()} bytes")
  }
}
