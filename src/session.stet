// Carries out a script's commands on an open store, and prints the answers.
import io
import system { Stdout }
import time
import ./history { Discarded }
import ./script { Command, Comparison, Mistake, Target }
import ./store { Changes, DamagedValue, Full, NameProblem, Outcome, Store, Usage }
import ./timeline { Unreadable }
import ./words { quote }

pub type Session {
  store: Store,
  batch: Changes? = none,  // what has been put and deleted since `begin`
  clock: Moment? = none,   // the time that the script has set
  pub readonly has_refused: Bool = false,
}

pub fn Session.new(take store: Store) -> Session { Session { store } }

// A refusal is an answer like any other, and the session goes on after it.
pub fn Session.run(edit self, command: Command) {
  // Unless it fails with an `io.Error`, all that it printed has been delivered.
  claim if not fails io.Error(_) {
    after Console.print(_) returned _ { Stdout.flush returned :done }
  }

  @carry_out(command) catch e {
    reason = match e {
      Unreadable(unreadable) => @explain(unreadable)
      Full(full) => "this needs {full.needed} bytes, and at most {full.possible} can be made free"
      NameProblem(problem) => explain_name(problem)
      else => {
        deliver_output()
        fail e
      }
    }

    Console.print("refused: {reason}")
    @has_refused = true
  }

  deliver_output()
}

// Lost output ends the session, since its next command may give up what was just exported.
fn deliver_output() {
  if Stdout.flush() is :failed(reason) { fail io.Error { path: "standard output", reason } }
}

pub fn Session.is_in_batch(self) -> Bool { @batch is not none }

fn Session.carry_out(edit self, command: Command) {
  if @is_in_batch() and command is not (:put(_, _) | :delete(_) | :commit | :abort) {
    fail Mistake { message: "only put and delete can come between begin and commit" }
  }

  match command {
    :put(key, value) => @change(key, value)
    :delete(key) => @change(key, none)
    :get(key, target) => @get(key, target)
    :scan(target) => @scan(target)
    :history(key) => @list_revisions(key)
    :diff(comparison) => @diff(comparison)
    :revert(comparison) => @revert(comparison)
    :begin => @batch = Changes()
    :commit => @write(@end_batch())
    :abort => _ = @end_batch()
    :pin(name, target) => @pin(name, target)
    :unpin(name) => @unpin(name)
    :open(name, target) => @open_snapshot(name, target)
    :close(name) => @close_snapshot(name)
    :moments => @list_moments()
    :usage => @show_usage()
    :plan(bytes) => @plan(bytes)
    :clock(wanted) => @set_clock(wanted)
  }
}

fn Session.end_batch(edit self) -> Changes {
  @batch.take() else fail Mistake { message: "there's no begin before this" }
}

fn Session.explain(self, unreadable: Unreadable) -> Text {
  match unreadable {
    :discarded(some(before), after) =>
      "that moment was discarded; the nearest retained are {before} and {after}"
    :discarded(none, after) => "that moment was discarded; the nearest retained is {after}"
    :maybe_discarded(before, after) =>
      "that time may mean a discarded moment; the nearest retained are {before} and {after}"
    :never_written if @store.latest() == 0 => "nothing has been written yet"
    :never_written => "there's no such moment; the latest is {@store.latest()}"
    :before_first_write => "nothing had been written by then"
  }
}

fn explain_name(problem: NameProblem) -> Text {
  match problem {
    :taken(name) => "there's already a pin or a snapshot named {quote(name)}"
    :unknown(name) => "there's no pin or snapshot named {quote(name)}"
    :no_such_pin(name) => "there's no pin named {quote(name)}"
    :no_such_snapshot(name) => "there's no snapshot named {quote(name)}"
  }
}

fn Session.resolve(self, target: Target) -> Int {
  match target {
    :latest => @store.latest()
    :number(number) => number
    :named(name) => @store.moment_named(name)
    :as_of(when) => @store.moment_at(when)
  }
}

// If both moments are bad, the refusal is FROM's, even when TO is an unknown name.
fn Session.resolve_both(self, comparison: Comparison) -> (Int, Int) {
  from = @resolve(comparison.from)
  @store.check_retained(from)
  (from, @resolve(comparison.to))
}

// A store with no moments has no latest one to read, but its present is known to be empty.
fn Session.is_before_first_write(self, target: Target) -> Bool {
  target is :latest and @store.latest() == 0
}

fn Session.get(self, key: Str, target: Target) {
  value = if @is_before_first_write(target) { none } else { @store.get(key, @resolve(target)) }
  Console.print(reading(key, value))
}

fn Session.scan(self, target: Target) {
  if not @is_before_first_write(target) { @store.scan(@resolve(target), print_value) }
}

fn print_value(key: Str, value: Str) { Console.print(reading(key, value)) }

// How a key reads, as `get` answers.
fn reading(key: Str, value: Str?) -> Text {
  if value is some(text) { "{quote(key)} = {quote(text)}" } else { "{quote(key)} is absent" }
}

fn Session.list_revisions(self, key: Str) {
  var has_any = false
  @store.revisions(key, revision => {
    when = if revision.earliest == revision.moment {
      "moment {revision.moment} at"
    } else {
      "moments {revision.earliest} to {revision.moment}, by"
    }

    Console.print("{when} {time.format_ms(revision.time)}: {reading(key, revision.value)}")
    has_any = true
  })

  if not has_any {
    Console.print("{quote(key)} is absent at every retained moment")
  }
}

fn Session.diff(self, comparison: Comparison) {
  (from, to) = @resolve_both(comparison)
  var has_any = false
  @store.diff(from, to, comparison.prefix, difference => {
    if difference.at_from is some(value) { Console.print("- {reading(difference.key, value)}") }
    if difference.at_to is some(value) { Console.print("+ {reading(difference.key, value)}") }
    has_any = true
  })

  if not has_any { Console.print("no differences") }
}

fn Session.change(edit self, key: Str, value: Text?) {
  if edit @batch is some(batch) { batch[key] = value } else { @write(Map.of_pairs([(key, value)])) }
}

fn Session.write(edit self, changes: Changes) { print_outcome(@store.write(changes, @now())) }

fn Session.revert(edit self, comparison: Comparison) {
  (from, to) = @resolve_both(comparison)
  reverted = @store.revert(from, to, comparison.prefix, @now())
  for key in reverted.kept { Console.print("kept {quote(key)}, which has changed since") }
  print_outcome(reverted.outcome)
}

fn print_outcome(outcome: Outcome) {
  print_discarded(outcome.discarded)
  Console.print(if outcome.moment is some(number) { "wrote moment {number}" } else { "unchanged" })
}

fn print_discarded(discarded: [Discarded]) {
  for moment in discarded {
    Console.print("discarded moment {moment.number}, freeing {moment.bytes()} bytes")
  }
}

fn Session.pin(edit self, name: Str, target: Target) {
  moment = @resolve(target)
  print_discarded(@store.pin(name, moment, @now()))
  Console.print("pinned moment {moment} as {quote(name)}")
}

fn Session.unpin(edit self, name: Str) {
  @store.unpin(name)
  Console.print("unpinned {quote(name)}")
}

fn Session.open_snapshot(edit self, name: Str, target: Target) {
  moment = @resolve(target)
  @store.open_snapshot(name, moment)
  Console.print("opened moment {moment} as {quote(name)}")
}

fn Session.close_snapshot(edit self, name: Str) {
  @store.close_snapshot(name)
  Console.print("closed {quote(name)}")
}

fn Session.list_moments(self) {
  var notes = Map<Int, Text>()
  holds = @store.holds()
  for name in holds.keys().sorted() {
    hold = holds[name]
    how = if hold.kind is :pin(_) { "pinned" } else { "open" }
    notes.get_or_insert(hold.moment, "").add(", {how} as {quote(name)}")
  }

  for retained in @store.moments() {
    number = retained.number
    weight = if number == @store.latest() {
      "latest"
    } else {
      "would free {retained.own_bytes} bytes"
    }

    Console.print(
      "moment {number} at {time.format_ms(retained.time)}, {weight}{notes.get(number) else ""}"
    )
  }
}

fn Session.show_usage(self) {
  Usage { budget, used, free, reserved } = @store.usage()
  Console.print("{budget} bytes: {used} used, {free} free, {reserved} reserved")
}

fn Session.plan(self, bytes: Size) {
  planned = @store.plan(bytes, @now())
  if planned.is_empty() { Console.print("nothing would be discarded") }
  for step in planned {
    Console.print("would discard moment {step.number}, freeing {step.bytes} bytes")
  }
}

fn Session.now(self) -> Moment { @clock else Clock.now() }

// A moment's time can't be corrected later, so a date that's out of order ends the session before
// anything is written with it.
fn Session.set_clock(edit self, clock: Moment?) {
  // It never accepts a time in the future, or one that's a second or more before the latest moment.
  claim if succeeds and clock is some(wanted) {
    Clock.now called and not is_future(wanted) and not @is_too_early(wanted)
  }

  // It refuses no other, up to the year 10000, which no script can name. Later, sums are clamped.
  claim if fails {
    clock is some(wanted)
      and (is_future(wanted) or @is_too_early(wanted) or wanted.seconds() >= year_10000_seconds)
  }

  claim @clock == if succeeds { clock } else { old @clock }

  if clock is some(wanted) {
    if wanted > Clock.now() { fail Mistake { message: "that time is in the future" } }

    // Moments that were written at one setting of the clock are microseconds apart.
    if @store.moments().last() is some(latest) and wanted + 1s <= latest.time {
      fail Mistake {
        message: "that time is before the latest moment, {time.format_ms(latest.time)}",
      }
    }
  }

  @clock = clock
}

const year_10000_seconds = 253_402_300_800

spec fn is_future(wanted: Moment) -> Bool {
  any Clock.now() returned now { wanted > now }
}

spec fn Session.is_too_early(self, wanted: Moment) -> Bool {
  @store.history.timeline.moments.last() is some(latest) and latest.time - wanted >= 1s
}
