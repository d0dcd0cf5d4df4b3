// The tests in this folder run the real main on a simulated machine, and each file has one subject.
// These are the helpers that several of them share.
import file_details
import io
import server/scenarios {
  CommandResult, HostProcess, becomes_true, main_host, read_file_bytes, run_command, start_command,
  write_file,
}
import /src/main

// Runs a test's commands on a machine with an empty store. A budget of 1K has 13 cells of 64 bytes.
pub fn with_store(budget: Str, scene: fn()) {
  scenarios.run(main.main, autostart: false, () => {
    expect run_command("create store --budget {budget}") == CommandResult {}
    scene()
  })
}

pub fn lines(texts: [Text]) -> Text { texts.map(text => "{text}\n").join("") }

pub fn session(commands: [Text]) -> CommandResult {
  run_command("run store", input: lines(commands))
}

pub fn batch(changes: [Text]) -> List<Text> { ["begin"] + changes + ["commit"] }

pub fn answers(texts: [Text], exit_code: Int = 0) -> CommandResult {
  CommandResult { exit_code, stdout: lines(texts) }
}

pub fn failure(exit_code: Int, message: Str) -> CommandResult {
  CommandResult { exit_code, stderr: "annals: {message}\n" }
}

// Returns the number in each line that has this prefix.
pub fn numbers_after(prefix: Str, output: Str) -> List<Int> {
  output.lines()
    .filter_map(line => (try line.strip_prefix(prefix)).split_in(ascii_set(" ,")).first()?.to_int())
}

pub fn store_file() -> List<u8> {
  read_file_bytes("store/history") else panic("the store is gone")
}

// Starts a session that writes a moment, and then keeps the store until its input is closed.
pub fn start_holder(folder: Str = "store") -> HostProcess {
  holder = start_command("run {folder}")
  holder.type_text("put a held\n")
  expect becomes_true(1s, () => holder.stdout() == "wrote moment 1\n")
  holder
}

pub fn result_within(limit: Duration, process: HostProcess) -> CommandResult? {
  exit_code = try process.wait_for_exit(limit)
  CommandResult { exit_code, stdout: process.stdout(), stderr: process.stderr() }
}

// The folders that have the store's file, once `link_store` has run.
pub table Route | folder: Str {
  direct        | "store"
  hard_link     | "twin"
  file_link     | "."
  folder_link   | "alias"
}

pub fn link_store() {
  main_host().run_function(() => {
    {
      io.make_folders("twin")
      file_details.make_hard_link("store/history", "twin/history")
      file_details.make_symlink("store/history", "history")
      file_details.make_symlink("store", "alias")
    } catch e {
      panic("can't make the links: {e}")
    }
  })
}

// Writes five moments, with a pin, several keys and a deletion. That fills a 1K store, so that any
// write has to discard something, and leaves room in a larger one.
pub fn write_mixed_history() {
  _ = session([
    "clock 2026-01-01", "put a 1", "pin first", "put b 1", "delete a", "put b 2", "put c 1",
  ])
}

// Each kind of commit that can follow `write_mixed_history`.
pub table Change | script: Text {
  write          | lines(batch(["put a a-value-that-is-long-enough-to-need-a-second-cell", "delete b"]))
  pin            | "pin second at 2\n"
  unpin          | "unpin first\n"
}

// Saves a script named `read`, which shows every value of that history, and no time from the
// machine's clock.
pub fn save_read_script() {
  write_file("read", lines(["usage", "scan"] + List.filled_by(4, index => "scan at {index + 1}")))
}

// Fills a 1K store so that undoing moment 2 has to give up moment 3, though 1 and 2 are cheaper.
pub fn fill_around_mistake() {
  _ = session(
    ["clock 2026-01-01"]
      + batch(["put a 1", "put b 1"])
      + batch(["put a 2", "put c 2"])
      + ["put d 3", "clock 2026-01-02", "put d 4"]
  )

  expect session(["plan 192"]).stdout.starts_with("would discard moment 1,")
}
