// annals create STORE --budget SIZE
// annals run STORE [SCRIPT] [--wait SECONDS]
import cli
import io
import settings
import shlex
import system
import ./layout { Budget }
import ./record_file { Damaged }
import ./script { Mistake }
import ./session { Session }
import ./sizes
import ./store { DamagedValue, InUse, NoStore }
import ./words

// Only the last three of these put bytes in a file, and each is proved to stay within the budget.
claim never uses files except [
  files.read,
  io.make_folders,
  io.lock,
  io.open_to_write,
  io.File.lock,
  io.File.sync,
  io.sync_parent,
  record_file.create,
  record_file.RecordFile.recover,
  record_file.RecordFile.write,
]

// Whoever has the store may be waiting for this program, so no wait for it is longer than a day.
claim before io.lock(_, wait, _) { wait <= 24h }

// It waits for the folder once, for as long as the command line says, and won't share its lock.
claim before io.lock(_, _, _) { io.lock never called }

claim before io.lock(_, wait, is_shared) {
  not is_shared and any cli.read<Action>(_, _, _, _, _) returned action {
    wait == match action {
      :create(_, _) => 30s
      :run(_, _, options) => options.wait * 1s
    }
  }
}

// The file is only made or opened once the wait has succeeded, so giving up changes nothing.
claim before io.save_new(_, _, _) { io.lock returned _ }
claim before io.open_to_write(_, _, _) { io.lock returned _ }

// A link leads round the folder's lock, so nothing is read from the store's file or written to it
// until the file itself is locked.
claim before io.File.read_exact(_, _, _) { io.File.lock returned _ }
claim before io.File.write_at(_, _, _) { io.File.lock returned _ }
claim before io.File.resize(_, _) { io.File.lock returned _ }

// That lock always comes second, so no two sessions can each hold what the other waits for.
claim before io.File.lock(_, _, is_shared) { not is_shared and io.lock returned _ }

// The shell's plain quoting would print a line break as it is.
claim never uses shlex.quote except [words.quote]

// A unit means the same wherever it's typed.
claim never uses settings.SizeBase.parse_size except [sizes.parse]

// A versioned store that thins its readable past to fit a byte budget.
type Action =
  // make an empty store in this folder
  | create(store: cli.File, Create)
  // run a script, or else standard input, on a store
  | run(store: cli.File, script: cli.File?, Run)

data Create {
  // the most that the store may take, such as 4096, 64K (in 1,024s) or 2GB (in 1,000s)
  budget: Text,
}

data Run {
  wait: WaitSeconds = store.default_wait.seconds(),  // how long to wait if the store is in use
}

type WaitSeconds = Int where 0 <= it <= 86_400

Action is cli.Cli
Create is cli.Cli { budget as "--budget SIZE" }
Run is cli.Cli { wait as "--wait SECONDS" }

const refused_code = 1
const mistake_code = 2
const store_failed_code = 3

// The script can't be read, or has a mistake. The text is the message for the user.
data BadScript { message: Text }

fn report(code: u8, message: Str) -> u8 {
  io.report(code, "annals: {system.unquoted_line(message)}")
}

fn parse_budget(size: Str) -> Budget? { Budget.of(try sizes.parse(size)) }

fn create(folder: Path, size: Str) -> u8 {
  budget =
    parse_budget(size) else return report(mistake_code, "--budget has to be a size from 1K to 1T")
  store.create(folder, budget)
  0
}

fn run(folder: Path, script_file: Path?, wait: Duration) -> u8 {
  var lines = io.reader_or_stdin(script_file) catch e { fail BadScript { message: "{e}" } }
  var session = Session.new(store.open(folder, wait)), line_number = 0
  while (lines.read_line() catch e { fail BadScript { message: "{e}" } }) is some(line) {
    line_number += 1
    {
      if script.parse(line) is some(command) { session.run(command) }
    } catch Mistake(mistake) {
      fail BadScript { message: "line {line_number}: {mistake.message}" }
    }
  }

  if session.is_in_batch() {
    fail BadScript { message: "the script ends before its commit, so that batch wasn't written" }
  }

  if session.has_refused { refused_code } else { 0 }
}

fn main() -> u8 {
  action = cli.read<Action>("annals") catch e { return cli.report(e) }
  match action {
    :create(folder, options) => create(folder.path(), options.budget)
    :run(folder, script_file, options) =>
      run(folder.path(), script_file?.path(), Duration.from_seconds(options.wait))
  } catch e {
    match e {
      BadScript(bad) => report(mistake_code, bad.message)
      io.Error { reason: :changed, .. } =>
        report(store_failed_code, "the store was changed from outside this session")
      io.Error(error) => report(store_failed_code, "{error}")
      NoStore(_) => report(store_failed_code, "there's no store in that folder")
      InUse(_) => report(store_failed_code, "the store is in use by another session")
      Damaged(damaged) => report(store_failed_code, "the store is damaged: {damaged.part}")
      DamagedValue(damaged) =>
        report(store_failed_code, "the value of {words.quote(damaged.key)} is damaged")
    }
  }
}
