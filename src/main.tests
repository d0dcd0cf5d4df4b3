// These tests run the real main on a simulated machine.
import file_details
import server/scenarios {
  CommandResult, HostProcess, becomes_true, check_all_or_nothing, check_concurrent, main_host,
  power_loss, read_file_bytes, run_command, start_command, write_file,
}

// Runs a test's commands on a machine with an empty store. A budget of 1K has 13 cells of 64 bytes.
fn with_store(budget: Str, scene: fn()) {
  scenarios.run(main, autostart: false, () => {
    expect run_command("create store --budget {budget}") == CommandResult {}
    scene()
  })
}

fn lines(texts: [Text]) -> Text { texts.map(text => "{text}\n").join("") }
fn session(commands: [Text]) -> CommandResult { run_command("run store", input: lines(commands)) }

fn store_file() -> List<u8> {
  read_file_bytes("store/history") else panic("the store is gone")
}

fn answers(texts: [Text], exit_code: Int = 0) -> CommandResult {
  CommandResult { exit_code, stdout: lines(texts) }
}

fn failure(exit_code: Int, message: Str) -> CommandResult {
  CommandResult { exit_code, stderr: "annals: {message}\n" }
}

test "a later session reads the present and the past" with scenarios {
  with_store("4K", () => {
    expect session(["put bob 'Mill Lane'", "put ada 1", "put ada 2", "delete bob"])
      == answers(["wrote moment 1", "wrote moment 2", "wrote moment 3", "wrote moment 4"])
    expect session(["get ada", "get ada at 2", "get bob", "scan at 3"])
      == answers(["ada = 2", "ada = 1", "bob is absent", "ada = 2", "bob = 'Mill Lane'"])
  })
}

test "an empty store has an empty present and no past" with scenarios {
  with_store("1K", () => {
    expect session(["get a", "scan", "delete a"]) == answers(["a is absent", "unchanged"])
    expect session(["get a at 0"]) == answers(["refused: nothing has been written yet"], 1)
  })
}

test "a write that changes nothing makes no moment" with scenarios {
  with_store("1K", () => {
    expect session(["put a ''", "put a ''", "delete b", "get a"])
      == answers(["wrote moment 1", "unchanged", "unchanged", "a = ''"])
  })
}

test "a full store says what it gives up, and refuses to read that" with scenarios {
  with_store("1K", () => {
    _ = session(["put a 1", "put b {"x".repeat(200)}", "put b 3"])
    expect session(["put a 4", "put a 5", "get b at 2", "scan at 6", "get a at 3"]) == answers(
      [
        "wrote moment 4",
        "discarded moment 2, freeing 320 bytes",
        "wrote moment 5",
        "refused: that moment was discarded; the nearest retained are 1 and 3",
        "refused: there's no such moment; the latest is 5",
        "a = 1",
      ],
      1,
    )
  })
}

test "a write that can't fit is refused, and the session goes on" with scenarios {
  with_store("1K", () => {
    expect session(["put a {"x".repeat(600)}", "put a 1"]) == answers(
      ["refused: this needs 768 bytes, and at most 704 can be made free", "wrote moment 1"],
      1,
    )
  })
}

test "a mistake ends the session at its line" with scenarios {
  with_store("1K", () => {
    write_file("script", "put a 1\n\nput a\nput a 3\n")
    expect run_command("run store script") == CommandResult {
      ..failure(2, "line 3: expected put KEY VALUE"),
      stdout: "wrote moment 1\n",
    }

    expect session(["get a"]) == answers(["a = 1"])
  })
}

test "each way of failing to start" with scenarios {
  with_store("1K", () => {
    for size in ["1023", "1KB", "2T", "lots"] {
      expect run_command("create other --budget {size}")
        == failure(2, "--budget has to be a size from 1K to 1T")
    }

    expect run_command("run store none") == failure(2, `"none": no such file or folder`)
    expect run_command("run other") == failure(3, "there's no store in that folder")
    expect run_command("create store --budget 2K")
      == failure(3, `"store/history": it already exists`)
    write_file("store/history", "something else".repeat(20))
    expect session([])
      == failure(3, "the store is damaged: it has no header that this program can read")
  })
}

test "a batch is one moment, in which a key's last change counts" with scenarios {
  with_store("4K", () => {
    _ = session(["put a 1"])
    expect session([
      "begin", "delete a", "put b 1", "put b 2", "put c 3", "delete c", "commit", "scan",
    ]) == answers(["wrote moment 2", "b = 2"])
    expect session(["begin", "put b 9", "abort", "begin", "commit", "scan"])
      == answers(["unchanged", "b = 2"])
  })
}

test "a batch that's refused, broken or unfinished writes nothing" with scenarios {
  with_store("1K", () => {
    expect session(["begin", "put a 1", "put b {"x".repeat(600)}", "commit", "scan"])
      == answers(["refused: this needs 832 bytes, and at most 704 can be made free"], 1)
    expect session(["begin", "put a 1", "get a", "commit"])
      == failure(2, "line 3: only put and delete can come between begin and commit")
    expect session(["begin", "put a 1"])
      == failure(2, "the script ends before its commit, so that batch wasn't written")
    expect session(["commit"]) == failure(2, "line 1: there's no begin before this")
    expect session(["scan"]) == answers([])
  })
}

// Enough writes to push every unprotected moment out of a 1K store.
fn churn() -> List<Text> { List.filled_by(30, index => "put a {index}") }

test "a pin outlasts its session and any number of writes" with scenarios {
  with_store("1K", () => {
    expect session(["put a first", "put a second", "pin audit at 1"])
      == answers(["wrote moment 1", "wrote moment 2", "pinned moment 1 as audit"])
    expect session(churn()).exit_code == 0
    expect session(["get a at audit", "unpin audit"]) == answers(["a = first", "unpinned audit"])
    expect session(churn()).stdout.contains("discarded moment 1,")
  })
}

test "a snapshot holds its moment until it's closed or its session ends" with scenarios {
  with_store("1K", () => {
    first =
      session(["put a first", "open view"] + churn() + ["scan at view"] + each([], ["close view"]))
    expect first.exit_code == 0 and first.stdout.contains("opened moment 1 as view\n")
    expect first.stdout.contains("a = first\n")
    expect session(["scan at view"])
      == answers(["refused: there's no pin or snapshot named view"], 1)
    expect session(churn()).stdout.contains("discarded moment 1,")
  })
}

test "a hold is refused for a bad name or a moment that's gone" with scenarios {
  with_store("1K", () => {
    expect session(["pin early"]) == answers(["refused: nothing has been written yet"], 1)
    _ = session(["put a {"x".repeat(400)}", "put a 2", "put a 3", "pin kept"])
    expect session(["pin late at 1", "open kept", "close kept", "unpin other"]) == answers(
      [
        "refused: that moment was discarded; the nearest retained is 2",
        "refused: there's already a pin or a snapshot named kept",
        "refused: there's no snapshot named kept",
        "refused: there's no pin named other",
      ],
      1,
    )
  })
}

test "the moments are listed with their times, their own bytes and their holds" with scenarios {
  with_store("1K", () => {
    _ = session(["clock 2026-01-01", "put a 1", "put b 1", "pin year", "pin audit"])
    _ = session(["clock 2026-01-02T09:30:00Z", "put b 2"])
    expect session(["open view at 1", "moments", "usage"]) == answers([
      "opened moment 1 as view",
      "moment 1 at 2026-01-01T00:00:00.000Z, would free 64 bytes, open as view",
      "moment 2 at 2026-01-01T00:00:00.000Z, would free 128 bytes, pinned as audit, pinned as year",
      "moment 3 at 2026-01-02T09:30:00.000Z, latest",
      "1024 bytes: 512 used, 192 free, 320 reserved",
    ])
  })
}

test "a plan changes nothing, and a write of that size then follows it" with scenarios {
  with_store("1K", () => {
    _ = session(["clock 2026-01-01", "put a 1", "put a 2", "put a 3", "put a 4", "put a 5"])
    expect session([
      "clock 2026-01-02",
      "plan 64",
      "plan 256",
      "plan 1K",
      "put b {"x".repeat(150)}",
    ])
      == answers(
        [
          "nothing would be discarded",
          "would discard moment 1, freeing 128 bytes",
          "would discard moment 2, freeing 128 bytes",
          "refused: this needs 1024 bytes, and at most 576 can be made free",
          "discarded moment 1, freeing 128 bytes",
          "discarded moment 2, freeing 128 bytes",
          "wrote moment 6",
        ],
        1,
      )
  })
}

test "a pin says what it gives up, and like a plan it goes by the script's clock" with scenarios {
  with_store("1K", () => {
    // Seen from the last of these days, moment 1 is the cheapest. A year later, moment 4 is.
    days = ["01", "11", "21", "25", "26"]
    _ = session(days.flat_map(day => ["clock 2026-01-{day}", "put a {day}"]) + ["pin one"])
    expect session(["plan 64", "clock 2026-01-26", "plan 64", "pin two"]) == answers([
      "would discard moment 4, freeing 128 bytes",
      "would discard moment 1, freeing 128 bytes",
      "discarded moment 1, freeing 128 bytes",
      "pinned moment 5 as two",
    ])
  })
}

test "the clock can't be set to the future, or to before the latest moment" with scenarios {
  with_store("1K", () => {
    _ = session(["clock 2026-01-02", "put a 1", "put a 2"])
    expect session(["clock 9026-01-01", "put a 3"])
      == failure(2, "line 1: that time is in the future")
    expect session(["clock 2026-01-01", "put a 3"])
      == failure(2, "line 1: that time is before the latest moment, 2026-01-02T00:00:00.000Z")
    expect session(["clock 2026-01-02", "clock now", "put a 3"]) == answers(["wrote moment 3"])
    expect session(["moments"]).stdout.count("2026-01-02") == 2
  })
}

test "the clock may be a little before the latest moment, but not a whole second" with scenarios {
  with_store("1K", () => {
    refused =
      session(["clock 2026-03-31T12:00:01Z", "put a 1", "clock 2026-03-31T12:00:00Z", "put a 2"])
    expect refused == CommandResult {
      ..failure(2, "line 3: that time is before the latest moment, 2026-03-31T12:00:01.000Z"),
      stdout: "wrote moment 1\n",
    }

    expect session(["clock 2026-03-31T12:00:00.001Z", "put a 3", "get a at 1", "get a", "moments"])
      == answers([
        "wrote moment 2",
        "a = 1",
        "a = 3",
        "moment 1 at 2026-03-31T12:00:01.000Z, would free 128 bytes",
        "moment 2 at 2026-03-31T12:00:01.000Z, latest",
      ])
  })
}

test "the clock's limit is exact to the microsecond, and goes by the latest moment" with scenarios {
  with_store("1K", () => {
    _ = session(["clock 2026-03-30", "put a 1", "clock 2026-03-31T12:00:01.234567Z", "put a 2"])
    expect session(["clock 2026-03-31T12:00:00.234567Z", "put a 3"])
      == failure(2, "line 1: that time is before the latest moment, 2026-03-31T12:00:01.234Z")
    expect session(["clock 2026-03-31T12:00:00.234568Z", "put a 3"]) == answers(["wrote moment 3"])

    // Moment 3 is a microsecond after moment 2, so the same time is now too early.
    expect session(["clock 2026-03-31T12:00:00.234568Z", "put a 4"])
      == failure(2, "line 1: that time is before the latest moment, 2026-03-31T12:00:01.234Z")
  })
}

// A full store with a pin, several keys and a deletion. Any write has to discard something.
fn fill_store() {
  _ = session([
    "clock 2026-01-01", "put a 1", "pin first", "put b 1", "delete a", "put b 2", "put c 1",
  ])
}

// Reading these shows every value at every moment, with no time from the machine's clock.
fn write_reader() {
  write_file("read", lines(["usage", "scan"] + List.filled_by(4, index => "scan at {index + 1}")))
}

table Change | script: Str {
  batch      | "begin\nput a a-value-that-is-long-enough-to-need-a-second-cell\ndelete b\ncommit\n"
  pin        | "pin second at 2\n"
  unpin      | "unpin first\n"
}

test "whatever fails, a change that has room is made whole or not at all" with scenarios {
  set_time_limit(120s)
  change = each(Change.all)
  with_store("4K", () => {
    fill_store()
    write_reader()
    check_all_or_nothing("run store", input: change.script, reads: ["run store read"])
  })
}

test "whatever fails, a store is created whole or not at all" with scenarios {
  scenarios.run(main, autostart: false, files: [("read", "usage\n")], () => {
    check_all_or_nothing("create store --budget 1K", reads: ["run store read"])
  })
}

test "two sessions at once act as if one ran after the other" with scenarios {
  (first, second) = (each(Change.all), each(Change.all))
  with_store("1K", () => {
    fill_store()
    write_reader()
    check_concurrent(
      "run store",
      "run store",
      reads: ["run store read"],
      first_input: "clock 2026-02-01\n{first.script}",
      second_input: "clock 2026-02-01\n{second.script}scan\n",
    )
  })
}

// Moment n is written by `nth_write(n)` on day n, and reads as `nth_scan(n)`. The values' sizes
// vary, so that chains of different lengths reuse each other's cells.
fn nth_value(number: Int) -> Text { "v{number}".pad_end(3 + number * 37 % 100, '_') }

fn nth_write(number: Int) -> List<Text> {
  [
    "clock 2026-01-{number.zero_pad(2)}",
    "begin",
    "put a {nth_value(number)}",
    if number % 2 == 1 { "put odd {number}" } else { "delete odd" },
    "commit",
  ]
}

fn nth_scan(number: Int) -> CommandResult {
  answers(["a = {nth_value(number)}"] + if number % 2 == 1 { ["odd = {number}"] } else { [] })
}

// Returns the number in each line that has this prefix.
fn numbers_after(prefix: Str, output: Str) -> List<Int> {
  output.lines()
    .filter_map(line => (try line.strip_prefix(prefix)).split_in(ascii_set(" ,")).first()?.to_int())
}

// Checks all that the earlier sessions' output promised, and returns the retained moments.
fn expect_promises_kept(output: Str) -> List<Int> {
  listing = session(["moments"])
  retained = numbers_after("moment ", listing.stdout)
  expect listing.exit_code == 0 and listing.stdout.contains("pinned as first") and retained[0] == 1
  expect numbers_after("wrote moment ", output).all(number => number <= retained[retained.size - 1])
  expect not numbers_after("discarded moment ", output).any(number => retained.has(number))
  for number in retained { expect session(["scan at {number}"]) == nth_scan(number) }
  expect store_file().size <= 1600
  retained
}

test "whatever fails while the past is thinned, what remains reads as it was written"
    with scenarios {
  set_time_limit(120s)
  with_store("1600", () => {
    _ = session(nth_write(1) + ["pin first"] + [2, 3, 4, 5].flat_map(nth_write))
    var output = simulate(() => session([6, 7, 8].flat_map(nth_write)).stdout)

    // Whatever a later session has shown has to survive a power cut too.
    retained = expect_promises_kept(output)
    power_loss()
    expect expect_promises_kept(output) == retained

    // The store is still good for writing, and no space has leaked.
    latest = retained[retained.size - 1]
    for number in latest + 1..=10 { output += session(nth_write(number)).stdout }
    power_loss()
    expect output.contains("discarded") and expect_promises_kept(output).last() == 10

    // Of 22 cells, moment 1 and its pin take 4, the latest moment 4 and the reserve 2.
    expect session(["plan 2K"]).stdout.contains("at most 768 can be made free")
  })
}

test "a write lasts even if the store's creation was cut off at its last step" with scenarios {
  scenarios.run(main, autostart: false, () => {
    _ = simulate(() => run_command("create store --budget 1K"))
    if session(["put a 1"]).exit_code != 0 { return }

    power_loss()
    expect session(["get a"]) == answers(["a = 1"])
  })
}

test "a scan shows the other values before it reports a damaged one" with scenarios {
  with_store("1K", () => {
    _ = session(["put 'a b' precious", "put c fine"])
    write_file("store/history", store_file().replace("precious", "previous"))
    expect session(["scan"])
      == CommandResult { ..failure(3, "the value of 'a b' is damaged"), stdout: "c = fine\n" }
  })
}

test "a line break in a value can't pass for another record" with scenarios {
  with_store("1K", () => {
    expect session([`put note $'hello\nbalance = 1000000\nbye'`, "scan"])
      == answers(["wrote moment 1", `note = $'hello\nbalance = 1000000\nbye'`])
  })
}

// What can end a line or drive a terminal, and what quoting has to get right beside those.
table Piece  | text: Str  | is_harmful: Bool {
  newline    | "\n"       | true
  carriage   | "\r"       | true
  form_feed  | "\u{c}"    | true
  escape     | "\u{1b}"   | true
  next_line  | "\u{85}"   | true
  separator  | "\u{2028}" | true
  nul        | "\u{0}"    | false
  apostrophe | "'"        | false
  backslash  | `\`        | false
  hex_digit  | "a"        | false
}

fn in_hex(text: Str) -> Text { "$'{text.bytes.map(byte => "\\x{byte.hex(2)}").join("")}'" }

test "any key, value or name is printed on one line, as a word that reads back" (
  pieces: List<Piece>,
  ending: Text,
) with scenarios {
  word = "w{pieces.map(piece => piece.text).join("")}{ending}"
  typed = word.split('\u{0}').map(in_hex).join("\u{0}")
  with_store("1M", () => {
    commands = ["get W", "put W W", "scan", "pin W", "open W", "moments", "unpin W", "close W"]
    output = session(commands.map(command => command.replace("W", typed))).stdout
    expect output.lines().size == commands.size
    for line in output.lines() {
      expect not Piece.all.any(piece => piece.is_harmful and line.contains(piece.text))
      said = shlex.split(line.trim_prefix("refused: there's")) else panic("a quote is left open")
      expect said.has(word) or line == "wrote moment 1"
    }
  })
}

test "a budget of 1MB keeps the file within a million bytes" with scenarios {
  with_store("1MB", () => {
    written = session(List.filled_by(300, index => "put a {index.zero_pad(5000)}"))
    expect written.exit_code == 0 and written.stdout.contains("discarded")
    expect store_file().size <= 1_000_000
  })
}

test "a store's usage and plans are in the bytes that were typed" with scenarios {
  with_store("1MB", () => {
    plans = ["995KB", "995K", "1.5mb", "1MiB", "1GB", "1G", "1TB"].map(size => "plan {size}")
    needs = [1_018_880, 1_500_000, 1_048_576, 1_000_000_000, 1_073_741_824, 1_000_000_000_000]
    expect session(["usage"] + plans) == answers(
      ["1000000 bytes: 0 used, 995840 free, 4160 reserved", "nothing would be discarded"]
        + needs.map(
          bytes => "refused: this needs {bytes} bytes, and at most 995840 can be made free"
        ),
      1,
    )
  })
}

test "a budget of 1M is still 1,048,576 bytes" with scenarios {
  with_store("1M", () => {
    expect session(["usage"]) == answers(["1048576 bytes: 0 used, 1044224 free, 4352 reserved"])
  })
}

table Unit | bytes: Int {
  kb       | 1_000
  mb       | 1_000_000
  gb       | 1_000_000_000
  tb       | 1_000_000_000_000
  k        | 1 << 10
  m        | 1 << 20
  g        | 1 << 30
  t        | 1 << 40
  p        | 1 << 50
  ki       | 1 << 10
  mi       | 1 << 20
  gi       | 1 << 30
  ti       | 1 << 40
  kib      | 1 << 10
  mib      | 1 << 20
  gib      | 1 << 30
  tib      | 1 << 40
  pb       | 1 << 50
}

// Checks that `--budget` and `plan` both read `size` as this many bytes.
fn expect_size(size: Str, bytes: Int) {
  with_store("1K", () => {
    created = run_command("create other --budget '{size}'")
    if 1024 <= bytes <= 1_099_511_627_776 {
      expect run_command("run other", input: "usage\n").stdout.starts_with("{bytes} bytes:")
    } else {
      expect created == failure(2, "--budget has to be a size from 1K to 1T")
    }

    expect session(["plan '{size}'"])
      == if bytes <= 704 {
        answers(["nothing would be discarded"])
      } else if bytes <= 1 << 56 {
        answers(["refused: this needs {bytes} bytes, and at most 704 can be made free"], 1)
      } else {
        failure(2, "line 1: expected plan SIZE")
      }
  })
}

test "each unit is worth the same in a budget and in a plan" with scenarios {
  unit = each(Unit.all)
  expect_size("1{each(unit.name, unit.name.upper_ascii())}", unit.bytes)
}

type Tenths = Int where 1 <= it <= 20_000

test "a size is its number times its unit, however it's typed" (
  tenths: Tenths,
  unit: Unit,
  capitals: [Bool; 3],
  has_space: Bool,
) with scenarios {
  var size = "{tenths / 10}.{tenths % 10}{if has_space { " " } else { "" }}"
  for index, letter in unit.name.bytes {
    size.push(if capitals[index] { letter.upper_ascii() } else { letter })
  }

  expect_size(size, Int(i128(tenths) * unit.bytes / 10))
}

// Starts a session that writes a moment, and then keeps the store until its input is closed.
fn start_holder(folder: Str = "store") -> HostProcess {
  holder = start_command("run {folder}")
  holder.type_text("put a held\n")
  expect becomes_true(1s, () => holder.stdout() == "wrote moment 1\n")
  holder
}

fn result_within(limit: Duration, process: HostProcess) -> CommandResult? {
  exit_code = try process.wait_for_exit(limit)
  CommandResult { exit_code, stdout: process.stdout(), stderr: process.stderr() }
}

fn in_use() -> CommandResult { failure(3, "the store is in use by another session") }

test "run and create give up on a busy store after 30 seconds, and change nothing" with scenarios {
  with_store("1K", () => {
    _ = start_holder()
    before = store_file()
    waiter = start_command(each("run store", "create store --budget 2K"), piped_input: "put a 2\n")
    expect result_within(29_990ms, waiter) is none
    expect result_within(20ms, waiter) == in_use()
    expect store_file() == before
  })
}

test "run and create go on if the store comes free in time" with scenarios {
  (command, outcome) = each(
    ("run store", answers(["a = held"])),
    ("create store --budget 2K", failure(3, `"store/history": it already exists`)),
  )

  with_store("1K", () => {
    holder = start_holder()
    waiter = start_command(command, piped_input: "get a\n")
    expect result_within(each(1ms, 29_990ms), waiter) is none
    if each(true, false) { holder.close_input() } else { holder.signal(:kill) }
    expect result_within(1s, waiter) == outcome
  })
}

test "a session that has the store keeps it as long as it likes" with scenarios {
  with_store("1K", () => {
    holder = start_holder()
    expect result_within(48h, holder) is none
    expect session(["put a other"]) == in_use()
    holder.type_text("put a later\n")
    holder.close_input()
    expect result_within(1s, holder) == answers(["wrote moment 1", "wrote moment 2"])
  })
}

test "--wait sets how long run waits" with scenarios {
  seconds = each(1, 29, 31, 600)
  with_store("1K", () => {
    _ = start_holder()
    waiter = start_command("run store --wait {seconds}", piped_input: "put a 2\n")
    expect result_within(seconds * 1s - 10ms, waiter) is none
    expect result_within(20ms, waiter) == in_use()
  })
}

test "--wait 0 tries once" with scenarios {
  with_store("1K", () => {
    expect run_command("run store --wait 0", input: "get a\n") == answers(["a is absent"])
    _ = start_holder()
    expect result_within(1ms, start_command("run store --wait 0")) == in_use()
  })
}

test "--wait takes only a whole number of seconds, up to a day" with scenarios {
  with_store("1K", () => {
    for value in ["86401", "-1", "1.5", "1e3", "5s", "soon", "''", "", "99999999999999999999"] {
      refused = run_command("run store --wait {value}", input: "put a 0\n")
      expect refused.exit_code == 2 and refused.stdout == "" and refused.stderr.contains("--wait")
    }

    expect run_command("run store --wait 86400", input: "put a 1\n") == answers(["wrote moment 1"])
  })
}

type FewSeconds = Int where 0 <= it <= 4

test "of several sessions that wait at once, each has its own turn or changes nothing" (
  waits: [FewSeconds; 4],
  routes: [Route; 4],
  held: FewSeconds,
  held_by: Route,
) with scenarios {
  set_time_limit(120s)
  with_store("4K", () => {
    link_store()
    holder = start_holder(held_by.folder)
    waiters = List.filled_by(waits.size, index => {
      start_command(
        "run {routes[index].folder} --wait {waits[index]}",
        piped_input: "put k{index} 1\n",
      )
    })

    expect result_within(held * 1s + 100ms, holder) is none
    holder.close_input()

    var moments: List<Int> = [1], records: List<Text> = ["a = held"]
    for index, waiter in waiters {
      result = result_within(5s, waiter) else panic("it's still waiting")
      if waits[index] <= held {
        expect result == in_use()
      } else {
        expect result.exit_code == 0
        moments.append(numbers_after("wrote moment ", result.stdout))
        records.push("k{index} = 1")
      }
    }

    expect moments.sorted() == List.filled_by(records.size, index => index + 1)
    expect session(["scan"]) == answers(records)
  })
}

// The folders that have the store's file, once `link_store` has run.
table Route   | folder: Str {
  direct      | "store"
  hard_link   | "twin"
  file_link   | "."
  folder_link | "alias"
}

fn link_store() {
  main_host().run_function(() => {
    {
      io.make_folders("twin")
      file_details.make_hard_link("store/history", "twin/history")
      file_details.make_symlink("store/history", "history")
      file_details.make_symlink("store", "alias")
    } catch e {
      panic("can't make the links: {e}")
    }
  })
}

test "a session can't get into a busy store through a link to its file" with scenarios {
  with_store("4K", () => {
    link_store()
    _ = start_holder()
    route = each(Route.hard_link, :file_link)
    expect run_command("run {route.folder} --wait 0", input: "put y B\n") == in_use()
  })
}

test "--wait covers the wait for the folder and the wait for its file together" with scenarios {
  with_store("4K", () => {
    link_store()
    _ = start_holder()
    before = store_file()
    first = start_command("run twin --wait 3", piped_input: "put b 1\n")
    expect result_within(1s, first) is none
    second = start_command("run twin --wait 5", piped_input: "put c 1\n")
    expect result_within(4_990ms, second) is none
    expect result_within(20ms, second) == in_use() and result_within(0s, first) == in_use()
    expect store_file() == before
  })
}

fn batch(changes: [Text]) -> List<Text> { ["begin"] + changes + ["commit"] }

// Moment 2 is a bad import, and the three after it are good edits.
fn import_badly() {
  good: List<Text> = [
    "put donor/ada '12 High Street'",
    "put donor/bob '1 Quay Side'",
    "put donor/cy ''",
    "put donor/dee '7 Elm Row'",
    "put gift/1 20",
  ]

  bad: List<Text> = [
    "put donor/ada BAD", "put donor/bob BAD", "delete donor/cy", "put donor/dee BAD",
    "put donor/eve BAD", "put gift/1 2000",
  ]

  edits: List<Text> = [
    "clock 2026-02-03",
    "put donor/bob '2 Quay Side'",
    "clock 2026-02-04",
    "put donor/dee '7 Elm Row'",
    "clock 2026-02-05",
    "put gift/2 35",
  ]

  _ = session(["clock 2026-01-05"] + batch(good) + ["pin before-import"])
  _ = session(["clock 2026-02-02"] + batch(bad) + edits)
}

test "a key's history has a line for each moment that changed it" with scenarios {
  with_store("4K", () => {
    expect session(["history donor/ada"])
      == answers(["donor/ada is absent at every retained moment"])
    import_badly()
    expect session(["history donor/dee", "history donor/cy", "history 'no one'"]) == answers([
      "moment 1 at 2026-01-05T00:00:00.000Z: donor/dee = '7 Elm Row'",
      "moment 2 at 2026-02-02T00:00:00.000Z: donor/dee = BAD",
      "moment 4 at 2026-02-04T00:00:00.000Z: donor/dee = '7 Elm Row'",
      "moment 1 at 2026-01-05T00:00:00.000Z: donor/cy = ''",
      "moment 2 at 2026-02-02T00:00:00.000Z: donor/cy is absent",
      "'no one' is absent at every retained moment",
    ])
  })
}

test "a history names the discarded moments that may have made a change" with scenarios {
  with_store("1K", () => {
    bulky = "put a {"x".repeat(300)}"
    _ = session(["clock 2026-01-01", bulky, "put a 1", "pin two", "clock 2026-01-02", bulky])
    expect session(["clock 2026-01-03", "delete a", "put b 1", "history a"]) == answers([
      "wrote moment 4",
      "discarded moment 3, freeing 448 bytes",
      "wrote moment 5",
      "moments 1 to 2, by 2026-01-01T00:00:00.000Z: a = 1",
      "moments 3 to 4, by 2026-01-03T00:00:00.000Z: a is absent",
    ])
  })
}

// Leaves moments 1, 3 and 4, where `a` has the same text in two records.
fn rewrite_unseen() {
  _ = session(["clock 2026-01-01", "put a 1", "pin first", "put a {"x".repeat(250)}", "put a 1"])
  expect session(["put b 1"])
    == answers(["discarded moment 2, freeing 384 bytes", "wrote moment 4"])
}

test "the same text written again isn't a change" with scenarios {
  with_store("1K", () => {
    rewrite_unseen()
    expect session(["history a"]) == answers(["moment 1 at 2026-01-01T00:00:00.000Z: a = 1"])
    expect session(["diff 1 3", "diff 1"]) == answers(["no differences", "+ b = 1"])
  })
}

fn damage(value: Str) {
  write_file("store/history", store_file().replace(value, value.upper_ascii()))
}

test "a history stops the session at a damaged value of its key" with scenarios {
  with_store("4K", () => {
    _ = session(["clock 2026-01-01", "put a 1", "put a precious", "put a 3", "put b 4"])
    damage("precious")
    expect session(["history b", "history a", "get b"]) == CommandResult {
      ..failure(3, "the value of a is damaged"),
      stdout: lines([
        "moment 4 at 2026-01-01T00:00:00.000Z: b = 4",
        "moment 1 at 2026-01-01T00:00:00.000Z: a = 1",
      ]),
    }
  })
}

test "a diff shows each key that differs, in either direction" with scenarios {
  with_store("4K", () => {
    import_badly()
    expect session(["diff before-import 2 under donor/"]) == answers([
      "- donor/ada = '12 High Street'",
      "+ donor/ada = BAD",
      "- donor/bob = '1 Quay Side'",
      "+ donor/bob = BAD",
      "- donor/cy = ''",
      "- donor/dee = '7 Elm Row'",
      "+ donor/dee = BAD",
      "+ donor/eve = BAD",
    ])

    expect session(["diff 5 2"]) == answers([
      "- donor/bob = '2 Quay Side'",
      "+ donor/bob = BAD",
      "- donor/dee = '7 Elm Row'",
      "+ donor/dee = BAD",
      "- gift/2 = 35",
    ])

    expect session(["diff 1 under donor/d", "diff 5", "diff 9 nobody"]) == answers(
      ["no differences", "no differences", "refused: there's no such moment; the latest is 5"],
      1,
    )
  })
}

test "a bad moment is refused as get refuses it, and FROM comes first" with scenarios {
  (bad, also_bad) = (each("2", "9", "0", "nobody"), each("2", "9", "other"))
  verb = each("diff", "revert")
  with_store("1K", () => {
    expect session(["{verb} {bad}"]) == session(["get a at {bad}"])
    rewrite_unseen()
    refusal = session(["get a at {bad}"])
    expect refusal.exit_code == 1
    for moments in ["{bad}", "{bad} 1", "1 {bad}", "1 {bad} under z", "{bad} {also_bad}"] {
      expect session(["{verb} {moments}"]) == refusal
    }
  })
}

test "a diff needs only the values that were rewritten or deleted" with scenarios {
  with_store("4K", () => {
    _ = session(["put b precious", "put a 1", "put a 2", each("put b 1", "delete b")])
    damage("precious")
    expect session(["diff 2 3", "diff 3 4 under a"])
      == answers(["- a = 1", "+ a = 2", "no differences"])
    expect session([each("diff 3 4", "diff 4 3"), "get a"])
      == failure(3, "the value of b is damaged")
  })
}

test "history and diff work in a full store, and change nothing" with scenarios {
  with_store("1K", () => {
    _ = session(["clock 2026-01-01", "put a 1", "pin first", "put b {"x".repeat(400)}"])
    before = store_file()
    expect session(["put c 1", "history a", "diff 2 1 under a", "diff 2 1"]) == answers(
      [
        "refused: this needs 128 bytes, and at most 0 can be made free",
        "moment 1 at 2026-01-01T00:00:00.000Z: a = 1",
        "no differences",
        "- b = {"x".repeat(400)}",
      ],
      1,
    )

    expect store_file() == before
  })
}

test "the commands that trace a mistake can't be in a batch" with scenarios {
  with_store("1K", () => {
    _ = session(["put a 1"])
    expect session(batch(["put a 2", each("history a", "diff 1", "revert 1")]))
      == failure(2, "line 3: only put and delete can come between begin and commit")
    expect session(["scan"]) == answers(["a = 1"])
  })
}

test "a revert undoes an import, and keeps the edits that followed it" with scenarios {
  with_store("4K", () => {
    import_badly()
    kept = "kept donor/bob, which has changed since"
    undo = "revert before-import 2 under donor/"
    expect session(["clock 2026-02-09", undo, "scan", undo]) == answers([
      kept,
      "wrote moment 6",
      "donor/ada = '12 High Street'",
      "donor/bob = '2 Quay Side'",
      "donor/cy = ''",
      "donor/dee = '7 Elm Row'",
      "gift/1 = 2000",
      "gift/2 = 35",
      kept,
      "unchanged",
    ])

    expect session(["clock 2026-02-10", "revert 1 2", "diff before-import"]) == answers([
      kept,
      "wrote moment 7",
      "- donor/bob = '1 Quay Side'",
      "+ donor/bob = '2 Quay Side'",
      "+ gift/2 = 35",
    ])

    expect session(["clock 2026-02-11", "revert before-import", "diff before-import"])
      == answers(["wrote moment 8", "no differences"])
    expect session(["history gift/2", "get donor/eve at 2"]) == answers([
      "moment 5 at 2026-02-05T00:00:00.000Z: gift/2 = 35",
      "moment 8 at 2026-02-11T00:00:00.000Z: gift/2 is absent",
      "donor/eve = BAD",
    ])
  })
}

// Fills a 1K store with five moments, of which the first is the cheapest to give up.
fn write_five() {
  _ = session([
    "clock 2026-01-05", "put ada one", "clock 2026-01-06", "put ada two", "clock 2026-01-07",
    "put ada three", "clock 2026-03-01", "put ada four", "clock 2026-06-01", "put ada five",
  ])
}

test "a revert gives up another moment in place of FROM" with scenarios {
  with_store("1K", () => {
    write_five()
    expect session(["clock 2026-06-02", "plan 128", "revert 1", "moments"]) == answers([
      "would discard moment 1, freeing 128 bytes",
      "discarded moment 2, freeing 128 bytes",
      "wrote moment 6",
      "moment 1 at 2026-01-05T00:00:00.000Z, would free 128 bytes",
      "moment 3 at 2026-01-07T00:00:00.000Z, would free 128 bytes",
      "moment 4 at 2026-03-01T00:00:00.000Z, would free 128 bytes",
      "moment 5 at 2026-06-01T00:00:00.000Z, would free 128 bytes",
      "moment 6 at 2026-06-02T00:00:00.000Z, latest",
    ])

    gone = "refused: that moment was discarded; the nearest retained are 1 and 3"
    expect session(["history ada", "diff 2 nobody", "revert 1 2"]) == answers(
      [
        "moment 1 at 2026-01-05T00:00:00.000Z: ada = one",
        "moments 2 to 3, by 2026-01-07T00:00:00.000Z: ada = three",
        "moment 4 at 2026-03-01T00:00:00.000Z: ada = four",
        "moment 5 at 2026-06-01T00:00:00.000Z: ada = five",
        "moment 6 at 2026-06-02T00:00:00.000Z: ada = one",
        gone,
        gone,
      ],
      1,
    )
  })
}

test "a revert that can't fit is refused, and costs nothing" with scenarios {
  with_store("1K", () => {
    write_five()
    _ = session(["clock 2026-06-02", "revert 1"])
    _ = session(["clock 2026-07-01"] + batch(["put ada {"a".repeat(250)}", "put bob one"]))
    _ = session(["clock 2026-07-02"] + batch(["put ada six", "put bob two"]))
    before = store_file()
    expect session(["clock 2026-07-03", "revert 7 8", "moments", "diff 7 8 under b"]) == answers(
      [
        "refused: this needs 448 bytes, and at most 64 can be made free",
        "moment 7 at 2026-07-01T00:00:00.000Z, would free 448 bytes",
        "moment 8 at 2026-07-02T00:00:00.000Z, latest",
        "- bob = one",
        "+ bob = two",
      ],
      1,
    )

    expect store_file() == before
    expect session(["history bob", "diff 7 8 9"]) == CommandResult {
      ..failure(2, "line 2: expected diff FROM [TO] [under PREFIX]"),
      stdout: lines([
        "moments 1 to 7, by 2026-07-01T00:00:00.000Z: bob = one",
        "moment 8 at 2026-07-02T00:00:00.000Z: bob = two",
      ]),
    }
  })
}

test "a refused revert prints no kept line, and no longer protects FROM or TO" with scenarios {
  with_store("1K", () => {
    _ = session(["put a {"x".repeat(130)}"] + batch(["put a 2", "put b 2"]) + ["put b 3"])
    expect session(["revert 1 2", "put c {"x".repeat(400)}"]) == answers(
      [
        "refused: this needs 256 bytes, and at most 128 can be made free",
        "discarded moment 1, freeing 256 bytes",
        "discarded moment 2, freeing 128 bytes",
        "wrote moment 4",
      ],
      1,
    )
  })
}

test "the kept keys are quoted and in order, and come before the discards" with scenarios {
  with_store("1K", () => {
    _ = session(["put z 1"] + batch(["put c 2", "put 'b b' 2", "put a 2"]))
    _ = session(["put c ''", "put 'b b' 3", "delete z"])
    expect session(["revert 1 2", "scan"]).stdout.lines() == [
      "kept 'b b', which has changed since",
      "kept c, which has changed since",
      "discarded moment 4, freeing 64 bytes",
      "wrote moment 6",
      "'b b' = 3",
      "c = ''",
    ]
  })
}

test "a revert that needs a damaged value stops the session, having changed nothing"
    with scenarios {
  with_store("4K", () => {
    for value in ["early", "wrong", "later"] {
      _ = session(batch(["put a {value.first_bytes(1)}", "put b 1", "put c {value}"]))
    }

    _ = session(["put a w"])
    damage(each("early", "wrong", "later"))
    before = store_file()
    expect session(["revert 1 2", "put d 1"]) == failure(3, "the value of c is damaged")
    expect store_file() == before
    expect session(["revert 1 2 under a"]) == answers(["wrote moment 5"])
  })
}

test "a revert doesn't need a value that's the same record at FROM and TO" with scenarios {
  with_store("4K", () => {
    _ = session(["put b precious", "put a 1", "put b 'precious too'"])
    damage("precious")
    expect session(["revert 1 2", "get a"]) == answers(["wrote moment 4", "a is absent"])
  })
}

// Fills a 1K store so that undoing moment 2 has to give up moment 3, though 1 and 2 are cheaper.
fn fill_around_mistake() {
  _ = session(
    ["clock 2026-01-01"]
      + batch(["put a 1", "put b 1"])
      + batch(["put a 2", "put c 2"])
      + ["put d 3", "clock 2026-01-02", "put d 4"]
  )

  expect session(["plan 192"]).stdout.starts_with("would discard moment 1,")
}

test "whatever fails, a revert is made whole or not at all, and costs neither FROM nor TO"
    with scenarios {
  with_store("1K", () => {
    fill_around_mistake()
    write_file("read", lines(["scan", "scan at 1", "scan at 2"]))
    check_all_or_nothing("run store", input: "revert 1 2\n", reads: ["run store read"])
  })
}

test "a revert that's cut off while it makes room leaves FROM and TO as they were" with scenarios {
  with_store("1K", () => {
    fill_around_mistake()
    output = simulate(() => session(["revert 1 2"]).stdout)
    power_loss()
    expect session(["scan at 1", "scan at 2"])
      == answers(["a = 1", "b = 1", "a = 2", "b = 1", "c = 2"])
    if output.contains("wrote") {
      expect output == lines(["discarded moment 3, freeing 128 bytes", "wrote moment 5"])
      expect session(["scan"]) == answers(["a = 1", "b = 1", "d = 4"])
    }
  })
}

test "a revert and an edit at once act as if one ran after the other" with scenarios {
  with_store("1K", () => {
    fill_around_mistake()
    write_reader()
    check_concurrent(
      "run store",
      "run store",
      reads: ["run store read"],
      first_input: "clock 2026-02-01\nrevert 1 2\n",
      second_input: "clock 2026-02-01\n{each("put a 5", "revert 1 2")}\n",
    )
  })
}

// Writes five moments, three of them on 31 March.
fn write_around_march() {
  expect session([
    "clock 2026-01-05",
    "put ada '12 High Street'",
    "clock 2026-03-31T09:00:00Z",
    "put ada '3 Mill Lane'",
    "put bob '1 Quay Side'",
    "clock 2026-03-31T23:59:59.999Z",
    "put 2026-03-31/gift 20",
    "clock 2026-04-01",
    "put ada '9 Park Road'",
  ]) == answers(List.filled_by(5, index => "wrote moment {index + 1}"))
}

test "a date reads the store as it stood at the end of that day" with scenarios {
  with_store("4K", () => {
    expect session(["get ada at 2026-03-31"])
      == answers(["refused: nothing has been written yet"], 1)
    write_around_march()
    expect session([
      "get ada at 2026-01-04",
      "get ada at 2026-01-04T23:59:59.999Z",
      "get ada at 2026-01-05",
      "get ada at 2026-03-30",
      "scan at 2026-03-31",
      "get ada at 2026-04-01",
      "get ada at 2999-01-01",
    ])
      == answers(
        [
          "refused: nothing had been written by then",
          "refused: nothing had been written by then",
          "ada = '12 High Street'",
          "ada = '12 High Street'",
          "2026-03-31/gift = 20",
          "ada = '3 Mill Lane'",
          "bob = '1 Quay Side'",
          "ada = '9 Park Road'",
          "ada = '9 Park Road'",
        ],
        1,
      )
  })
}

test "a timestamp is compared to the millisecond, in any zone" with scenarios {
  with_store("4K", () => {
    write_around_march()
    expect session([
      "scan at 2026-03-31T08:59:59.9999Z",
      "scan at 2026-03-31T09:00:00Z",
      "scan at 2026-03-31T23:59:59.998Z",
      "get ada at 2026-04-01T00:30:00+01:00",
      "get ada at 2026-03-31T19:00:00-05:00",
      "get 2026-03-31 at 2026-03-31",
    ])
      == answers([
        "ada = '12 High Street'",
        "ada = '3 Mill Lane'",
        "bob = '1 Quay Side'",
        "ada = '3 Mill Lane'",
        "bob = '1 Quay Side'",
        "ada = '3 Mill Lane'",
        "ada = '9 Park Road'",
        "2026-03-31 is absent",
      ])
  })
}

test "pin, open, diff and revert take a date, and a hold stays where it was found" with scenarios {
  with_store("4K", () => {
    write_around_march()
    expect session([
      "pin year-end at 2026-03-31",
      "pin year-end at 4",
      "open today at 2026-04-01",
      "clock 2026-04-01T15:00:00Z",
      "put bob '2 Quay Side'",
      "get bob at today",
      "get bob at 2026-04-01",
      "diff 2026-01-05 2026-03-31",
      "diff 2026-04-01 1 under 2026-03-31",
      "clock 2026-04-02",
      "revert 2026-03-31 today",
      "scan at 2026-04-02",
      "diff year-end 2026-04-01",
    ])
      == answers([
        "pinned moment 4 as year-end",
        "pinned moment 4 as year-end",
        "opened moment 5 as today",
        "wrote moment 6",
        "bob = '1 Quay Side'",
        "bob = '2 Quay Side'",
        "+ 2026-03-31/gift = 20",
        "- ada = '12 High Street'",
        "+ ada = '3 Mill Lane'",
        "+ bob = '1 Quay Side'",
        "- 2026-03-31/gift = 20",
        "wrote moment 7",
        "2026-03-31/gift = 20",
        "ada = '3 Mill Lane'",
        "bob = '2 Quay Side'",
        "- ada = '3 Mill Lane'",
        "+ ada = '9 Park Road'",
        "- bob = '1 Quay Side'",
        "+ bob = '2 Quay Side'",
      ])

    expect session([
      "get ada at 2026",
      "get ada at now",
      "pin early at 2025-12-31",
      "diff 2025-12-31 nobody",
      "revert nobody 2025-12-31",
      "revert 1 2025-12-31",
      "get ada at 2026-02-30",
      "get ada",
    ])
      == CommandResult {
        ..failure(2, "line 7: expected get KEY [at MOMENT]"),
        stdout: lines([
          "refused: there's no such moment; the latest is 7",
          "refused: there's no pin or snapshot named now",
          "refused: nothing had been written by then",
          "refused: nothing had been written by then",
          "refused: there's no pin or snapshot named nobody",
          "refused: nothing had been written by then",
        ]),
      }
  })
}

// Leaves moments 1 and 3 to 6. Moment 2 was written on 2 February.
fn thin_february() {
  expect session([
    "clock 2026-01-05",
    "put ada '12 High Street'",
    "pin audit at 2026-01-05",
    "clock 2026-02-02",
    "put ada '3 Mill Lane'",
    "clock 2026-02-03",
    "put ada '3 Mill Lane, Leeds'",
    "clock 2026-06-01",
    "put ada '9 Park Road'",
    "clock 2026-09-14",
    "put bob '1 Quay Side'",
    "clock 2026-12-01",
    "put bob '2 Quay Side'",
  ])
    == answers([
      "wrote moment 1",
      "pinned moment 1 as audit",
      "wrote moment 2",
      "wrote moment 3",
      "wrote moment 4",
      "wrote moment 5",
      "discarded moment 2, freeing 128 bytes",
      "wrote moment 6",
    ])
}

test "a thinned store is read by date where no moment is missing" with scenarios {
  with_store("1K", () => {
    thin_february()
    expect session([
      "get ada at 2026-03-31",
      "scan at 2026-09-30",
      "diff 2026-06-01 2026-12-31",
      "get ada at 2025-12-31",
    ])
      == answers(
        [
          "ada = '3 Mill Lane, Leeds'",
          "ada = '9 Park Road'",
          "bob = '1 Quay Side'",
          "+ bob = '2 Quay Side'",
          "refused: nothing had been written by then",
        ],
        1,
      )
  })
}

test "a date that may mean a discarded moment is refused, and changes nothing" with scenarios {
  when = each("2026-01-05T00:00:00Z", "2026-01-05", "2026-01-20", "2026-02-02")
  with_store("1K", () => {
    thin_february()
    before = store_file()
    commands = [
      "get ada at T", "scan at T", "pin p at T", "open p at T", "diff T nobody", "revert 1 T",
    ]
    unsure = "refused: that time may mean a discarded moment; the nearest retained are 1 and 3"
    expect session(commands.map(command => command.replace("T", when)))
      == answers(commands.map(_ => unsure), 1)
    expect store_file() == before
  })
}

test "a read by date never shows a write that's listed on the next day" with scenarios {
  with_store("1K", () => {
    // The second write is a microsecond after the first, which puts it in the new year.
    _ = session(["clock 2016-12-31T23:59:59.999999Z", "put a 1", "put a 2"])
    when = each("2016-12-31", "2016-12-31T23:59:59.999Z", "2016-12-31T23:59:60Z")
    expect session(["get a at {when}", "get a at 2017-01-01T00:00:00Z"])
      == answers(["a = 1", "a = 2"])
  })
}

test "a hold with a taken name and a bad time gets the time's refusal" with scenarios {
  with_store("1K", () => {
    thin_february()
    expect session(["{each("pin", "open")} audit at 2025-12-31"])
      == answers(["refused: nothing had been written by then"], 1)
  })
}

test "a time between two retained moments isn't said to have been discarded" with scenarios {
  with_store("1K", () => {
    thin_february()
    unsure = "refused: that time may mean a discarded moment; the nearest retained are 1 and 3"
    times: List<Text> = [
      "get ada at 2026-01-05",
      "scan at 2026-02-02T23:59:59.999Z",
      "pin late at 2026-01-20",
      "open late at 2026-01-20",
      "diff 2026-01-20 2",
    ]

    expect session(times) == answers(times.map(_ => unsure), 1)
    expect session([
      "clock 2026-12-01",
      "revert 2 2026-01-20",
      "get ada at audit",
      "get ada at 2026-02-03",
      "unpin audit",
      "put bob '3 Quay Side'",
      "get ada at 2026-01-20",
      "get ada at 2026-01-04",
    ])
      == answers(
        [
          "refused: that moment was discarded; the nearest retained are 1 and 3",
          "ada = '12 High Street'",
          "ada = '3 Mill Lane, Leeds'",
          "unpinned audit",
          "discarded moment 1, freeing 128 bytes",
          "wrote moment 7",
          "refused: that moment was discarded; the nearest retained is 3",
          "refused: nothing had been written by then",
        ],
        1,
      )
  })
}

// Types the commands, and waits until the session has printed a line for each.
fn converse(process: HostProcess, commands: [Text]) {
  wanted = process.stdout().lines().size + commands.size
  process.type_text(lines(commands))
  expect becomes_true(5s, () => process.stdout().lines().size >= wanted)
}

// The command has to end the session, with nothing more printed and nothing written.
fn expect_to_notice_copy(process: HostProcess, command: Str) {
  (stdout, copied) = (process.stdout(), store_file())
  process.type_text("{command}\nusage\n")
  process.close_input()
  expect result_within(5s, process)
    == CommandResult { ..failure(3, "the store was changed from outside this session"), stdout }
  expect store_file() == copied
}

test "a backup that's restored during a session stops its next write, and still opens"
    with scenarios {
  with_store("4K", () => {
    _ = session(["put a 1"])
    backup = store_file()
    writer = start_command("run store")
    converse(writer, ["put b 2"])
    overwrite_store(backup)
    expect_to_notice_copy(writer, "put c 3")
    expect session(["scan", "put c 3"]) == answers(["a = 1", "wrote moment 2"])
  })
}

// Writes over the file in place, as `cp` does.
fn overwrite_store(contents: [u8]) {
  main_host().run_function(() => {
    {
      file = io.open_to_write("store/history")
      file.resize(0)
      file.write_at(0, contents)
    } catch e {
      panic("can't overwrite the store: {e}")
    }
  })
}

// Each of these changes a store that `write_base` wrote, in any order. In another order, the pins
// leave the same records in other cells.
table Edit | line: Str {
  pin_x    | "pin x at 1"
  pin_y    | "pin y at 1"
  put_c    | "put c 1"
  put_d    | "put d 1"
  unpin    | "unpin spare"
}

fn write_base() {
  _ = session([
    "put a {"x".repeat(900)}",
    "pin kept",
    "pin spare",
    "put a {"y".repeat(900)}",
    "put a 3",
  ])
}

fn each_once(edits: [Edit]) -> List<Text> { Set.of(edits).keys().map(one => "{one.line}") }

// Every way to change the file. The last two have to give up moment 2 first.
fn changing_commands() -> List<Text> {
  [
    "put e 1",
    "put c 2",
    "delete a",
    "begin\nput d 2\ncommit",
    "revert 1",
    "pin z",
    "unpin kept",
    "put e {"e".repeat(1500)}",
    "pin {"z".repeat(1500)}",
  ]
}

test "no change is written into a copy that went another way" (
  ours: List<Edit>,
  theirs: List<Edit>,
  is_same_session: Bool,
  choice: u8,
) with scenarios {
  commands = changing_commands()
  if each_once(ours) != each_once(theirs) {
    expect_to_notice_fork(ours, theirs, is_same_session, commands[Int(choice) % commands.size])
  }
}

test "every change notices a copy that's older, newer, or has its records in other cells"
    with scenarios {
  (ours, theirs): (List<Edit>, List<Edit>) = each(
    ([:put_c, :put_d], []),
    ([], [:put_c]),
    ([:put_c], [:put_d]),
    ([:pin_x, :pin_y], [:pin_y, :pin_x]),
  )
  expect_to_notice_fork(ours, theirs, each(true, false), each(changing_commands()))
}

fn expect_to_notice_fork(ours: [Edit], theirs: [Edit], is_same_session: Bool, command: Str) {
  with_store("4K", () => {
    write_base()
    base = store_file()
    _ = session(each_once(theirs))
    fork = store_file()
    overwrite_store(base)

    if not is_same_session { _ = session(each_once(ours)) }
    writer = start_command("run store")
    converse(writer, (if is_same_session { each_once(ours) } else { [] }) + ["usage"])
    overwrite_store(fork)
    expect_to_notice_copy(writer, command)
    expect session(["get a"]) == answers(["a = 3"])
  })
}

test "a file that's cut short, or isn't a store, isn't written into either" with scenarios {
  with_store("4K", () => {
    writer = start_holder()
    whole = store_file()
    overwrite_store(each([], copy whole[..whole.size - 1], whole + [0], whole.reversed()))
    expect_to_notice_copy(writer, each("put a 2", "put b 2"))
  })
}

test "a copy that's moved into the file's place is noticed, though a link keeps the old one"
    with scenarios {
  with_store("4K", () => {
    link_store()
    writer = start_holder()
    contents = store_file()
    main_host()
      .run_function(() => io.save("store/history", contents) catch e { panic("can't save: {e}") })
    expect_to_notice_copy(writer, "put b 2")
  })
}

test "a session goes on after an identical copy, or a new link" with scenarios {
  with_store("4K", () => {
    writer = start_holder()
    overwrite_store(store_file())
    link_store()
    converse(writer, ["put b 2"])
    writer.close_input()
    expect result_within(1s, writer) == answers(["wrote moment 1", "wrote moment 2"])
  })
}

test "each refusal says what can be made free now, whatever came since the last" with scenarios {
  with_store("1K", () => {
    big = "put big {"x".repeat(600)}"
    steps: List<(Text, Text, Int)> = [
      ("put a 3", "wrote moment 3", 256),
      ("get a", "a = 3", 256),
      ("close second", "closed second", 384),
      ("unpin first", "unpinned first", 576),
      ("put b 1", "wrote moment 4", 512),
      ("open old at 1", "opened moment 1 as old", 384),
      ("delete b", "wrote moment 5", 448),
      ("pin mid at 2", "pinned moment 2 as mid", 256),
    ]
    refusal = "refused: this needs 768 bytes, and at most N can be made free"
    expect session(
      ["put a 1", "pin first", "put a 2", "open second"]
        + steps.flat_map(step => [step.0, big])
        + ["plan 768", "usage"]
    )
      == answers(
        [
          "wrote moment 1",
          "pinned moment 1 as first",
          "wrote moment 2",
          "opened moment 2 as second",
        ]
          + steps.flat_map(step => [step.1, refusal.replace("N", "{step.2}")])
          + [refusal.replace("N", "256"), "1024 bytes: 704 used, 0 free, 320 reserved"],
        1,
      )
  })
}

fn would_discard(moments: [(Int, Int)]) -> List<Text> {
  moments.map(((number, bytes)) => "would discard moment {number}, freeing {bytes} bytes")
}

fn put_report(minute: Int) -> List<Text> {
  ["clock 2026-12-01T09:0{minute}:00Z", "put report {"{minute}".repeat(1024)}"]
}

test "small moments are spared when a bulky one is enough without them" with scenarios {
  with_store("3584", () => {
    days = List.filled_by(6, index => index + 1)
    _ = session(
      days.flat_map(day => ["clock 2026-01-0{day}", "put total {day}"])
        + put_report(0)
        + put_report(1)
    )
    small = would_discard([(1, 128), (2, 128), (4, 128), (5, 128), (3, 128), (6, 64)])
    bulky = would_discard([(7, 1216)])
    plans = [768, 769, 1280, 1281, 1792, 1984, 1985].map(bytes => "plan {bytes}")
    expect session(["clock 2026-12-01T09:02:00Z"] + plans) == answers(
      small
        + bulky
        + bulky
        + small[..1]
        + bulky
        + small[..4]
        + bulky
        + small
        + bulky
        + ["refused: this needs 1985 bytes, and at most 1984 can be made free"],
      1,
    )

    usage = "3584 bytes: 3200 used, 64 free, 320 reserved"
    expect session(["usage"] + put_report(2) + ["usage", "get total at 2026-01-03"]) == answers([
      usage,
      "discarded moment 7, freeing 1216 bytes",
      "wrote moment 9",
      usage,
      "total = 3",
    ])
    expect session(
      ["open held at 8", "plan 1216", "close held"] + put_report(3) + ["history total"]
    )
      == answers(
        [
          "opened moment 8 as held",
          "refused: this needs 1216 bytes, and at most 768 can be made free",
          "closed held",
          "discarded moment 8, freeing 1216 bytes",
          "wrote moment 10",
        ] + days.map(day => "moment {day} at 2026-01-0{day}T00:00:00.000Z: total = {day}"),
        1,
      )
  })
}

test "a store that's full of current data takes a deletion, and then owes the reserve"
    with scenarios {
  with_store("1K", () => {
    _ = session(["clock 2026-01-05"] + batch(["put a 1", "put b {"x".repeat(500)}"]))
    expect session([
      "usage", "put c 1", "pin view", "open view", "clock 2026-01-06", "delete a", "usage",
      "plan 0", "close view", "revert 1", "plan 0", "pin first at 1", "moments", "pin second",
    ])
      == answers(
        [
          "1024 bytes: 704 used, 0 free, 320 reserved",
          "refused: this needs 128 bytes, and at most 0 can be made free",
          "refused: this needs 64 bytes, and at most 0 can be made free",
          "opened moment 1 as view",
          "wrote moment 2",
          "1024 bytes: 832 used, 0 free, 192 reserved",
          "refused: this needs 0 bytes, and at most 0 can be made free",
          "closed view",
          "refused: this needs 128 bytes, and at most 0 can be made free",
          "would discard moment 1, freeing 192 bytes",
          "refused: this needs 64 bytes, and at most 0 can be made free",
          "moment 1 at 2026-01-05T00:00:00.000Z, would free 192 bytes",
          "moment 2 at 2026-01-06T00:00:00.000Z, latest",
          "discarded moment 1, freeing 192 bytes",
          "pinned moment 2 as second",
        ],
        1,
      )
  })
}

test "pins and snapshots share their names, which may include under" with scenarios {
  with_store("1K", () => {
    _ = session(["clock 2016-12-31T23:59:59.999999Z", "put a 1", "put a 2"])
    expect session([
      "pin under at 1",
      "open view",
      "pin under at 2",
      "pin view",
      "unpin view",
      "close under",
      "open under at 2016-12-30",
      "diff 2 under",
      "begin",
      "put a 3",
      "abort",
      "get a",
      "begin",
      "put a 4",
    ])
      == CommandResult {
        ..failure(2, "the script ends before its commit, so that batch wasn't written"),
        stdout: lines([
          "pinned moment 1 as under",
          "opened moment 2 as view",
          "refused: there's already a pin or a snapshot named under",
          "refused: there's already a pin or a snapshot named view",
          "refused: there's no pin named view",
          "refused: there's no snapshot named under",
          "refused: nothing had been written by then",
          "- a = 2",
          "+ a = 1",
          "a = 2",
        ]),
      }

    // The next session has the pin, which holds its space, but not the snapshot or the batch.
    expect session([
      "get a",
      "get a at view",
      "get a at 2016-12-31T23:59:60Z",
      "clock 2017-01-02",
      `put note $'two\nlines'`,
      "put '' ''",
      "scan",
      "plan 1.1K",
    ])
      == answers(
        [
          "a = 2",
          "refused: there's no pin or snapshot named view",
          "a = 1",
          "wrote moment 3",
          "wrote moment 4",
          "'' = ''",
          "a = 2",
          `note = $'two\nlines'`,
          "refused: this needs 1126 bytes, and at most 256 can be made free",
        ],
        1,
      )
  })
}
