// The lines of a session's script. Words are quoted as in a shell, and # starts a comment.
import shlex
import time
import ./sizes

// The name of a pin or a snapshot, which mustn't look like a moment's number.
pub type Name = Text where it.size > 0 and it[0] is not ('0'..='9' | '+' | '-')

// The moment that a command is about. `as_of` is the last that was written by that time.
pub type Target = latest | number(Int) | named(Name) | as_of(Moment)

// Two moments, and the prefix of the keys that are compared between them.
pub data Comparison { from: Target, to: Target, prefix: Text }

pub type Command =
  | put(key: Text, value: Text)
  | delete(key: Text)
  | get(key: Text, Target)
  | scan(Target)
  | history(key: Text)
  | diff(Comparison)
  | revert(Comparison)
  | begin
  | commit
  | abort
  | pin(Name, Target)
  | unpin(Name)
  | open(Name, Target)
  | close(Name)
  | moments
  | usage
  | plan(bytes: Size)
  | clock(Moment?)  // none goes back to the machine's clock

// A line that can't be carried out as it's written. It ends the session.
pub data Mistake { message: Text }

table Verb | form: Str {
  put      | "put KEY VALUE"
  delete   | "delete KEY"
  get      | "get KEY [at MOMENT]"
  scan     | "scan [at MOMENT]"
  history  | "history KEY"
  diff     | "diff FROM [TO] [under PREFIX]"
  revert   | "revert FROM [TO] [under PREFIX]"
  begin    | "begin"
  commit   | "commit"
  abort    | "abort"
  pin      | "pin NAME [at MOMENT]"
  unpin    | "unpin NAME"
  open     | "open NAME [at MOMENT]"
  close    | "close NAME"
  moments  | "moments"
  usage    | "usage"
  plan     | "plan SIZE"
  clock    | "clock 2026-03-31, clock 2026-03-31T17:00:00Z or clock now"
}

// Returns none for a line that has no command.
pub fn parse(line: [u8]) -> Command? {
  text = line.utf8() else fail Mistake { message: "the line isn't UTF-8" }
  words = shlex.split(text, skip_comments: true)
    else fail Mistake { message: "a quote is left open, or a backslash is misused" }
  first = try words.first()
  verb = Verb.from_name(first)
    else fail Mistake { message: "the commands are {Verb.all.map(known => known.name).join(", ")}" }

  parse_operands(verb, words[1..]) else fail Mistake { message: "expected {verb.form}" }
}

fn parse_operands(verb: Verb, operands: [Text]) -> Command? {
  match (verb, operands) {
    (:put, [key, value]) => :put(key, value)
    (:delete, [key]) => :delete(key)
    (:get, [key, ..]) => :get(key, try parse_target(operands[1..]))
    (:scan, _) => :scan(try parse_target(operands))
    (:history, [key]) => :history(key)
    (:diff, _) => :diff(try parse_comparison(operands))
    (:revert, _) => :revert(try parse_comparison(operands))
    (:begin, []) => :begin
    (:commit, []) => :commit
    (:abort, []) => :abort
    (:pin, [name, ..]) => :pin(parse_name(name), try parse_target(operands[1..]))
    (:unpin, [name]) => :unpin(parse_name(name))
    (:open, [name, ..]) => :open(parse_name(name), try parse_target(operands[1..]))
    (:close, [name]) => :close(parse_name(name))
    (:moments, []) => :moments
    (:usage, []) => :usage
    (:plan, [size]) => :plan(try Size.of(try sizes.parse(size)))
    (:clock, ["now"]) => :clock(none)
    (:clock, [word]) => :clock(try parse_time(word))
    else => none
  }
}

fn parse_target(words: [Text]) -> Target? {
  match words {
    [] => :latest
    ["at", word] => parse_moment(word)
    else => none
  }
}

// The number of words decides, since a pin may be named `under`.
fn parse_comparison(words: [Text]) -> Comparison? {
  (from, to, prefix) = match words {
    [from] => (parse_moment(from), some(Target.latest), "")
    [from, to] => (parse_moment(from), parse_moment(to), "")
    [from, "under", prefix] => (parse_moment(from), some(Target.latest), prefix)
    [from, to, "under", prefix] => (parse_moment(from), parse_moment(to), prefix)
    else => return none
  }

  Comparison { from: try from, to: try to, prefix }
}

fn parse_moment(word: Str) -> Target? {
  if Name.of(word) is some(name) { return :named(name) }
  if word.to_int() is some(number) { return :number(number) }
  :as_of(try parse_as_of(word))
}

// Like `parse_time`, but a date means the end of its day.
fn parse_as_of(word: Str) -> Moment? {
  claim if time.Date.parse(word) is some(date) {
    result is some(end) and end.micros() == date.start_of_day().micros() + 86_400_000_000 - 1
  }

  if time.Date.parse(word) is some(date) { return date.start_of_day() + 24h - 1us }

  // A leap second is parsed as the next day's first, whose writes it mustn't show.
  parsed = try time.parse(word)
  is_leap_second = word.slice(17, 19) == "60"
  if is_leap_second { parsed.round_down(1s) - 1us } else { parsed }
}

fn parse_name(word: Str) -> Name {
  Name.of(word)
    else fail Mistake { message: "a name can't be empty, or begin with a digit or a sign" }
}

fn parse_time(word: Str) -> Moment? { time.Date.parse(word)?.start_of_day() else time.parse(word) }
