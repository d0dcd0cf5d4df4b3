// Kills, power cuts and disk errors.
import server/scenarios { CommandResult, check_all_or_nothing, power_loss, run_command, write_file }
import /src/main
import ./helpers {
  Change, answers, batch, fill_around_mistake, lines, numbers_after, save_read_script, session,
  store_file, with_store, write_mixed_history,
}

test "whatever fails, a store is created whole or not at all" with scenarios {
  scenarios.run(main.main, autostart: false, files: [("read", "usage\n")], () => {
    check_all_or_nothing("create store --budget 1K", reads: ["run store read"])
  })
}

test "a write lasts even if the store's creation was cut off at its last step" with scenarios {
  scenarios.run(main.main, autostart: false, () => {
    _ = simulate(() => run_command("create store --budget 1K"))
    if session(["put a 1"]).exit_code != 0 { return }

    power_loss()
    expect session(["get a"]) == answers(["a = 1"])
  })
}

test "whatever fails, a change that has room is made whole or not at all" with scenarios {
  set_time_limit(120s)
  change = each(Change.all)
  with_store("4K", () => {
    write_mixed_history()
    save_read_script()
    check_all_or_nothing("run store", input: change.script, reads: ["run store read"])
  })
}

// Moment n is written by `nth_write(n)` on day n, and reads as `nth_scan(n)`. The values' sizes
// vary, so that chains of different lengths reuse each other's cells.
fn nth_value(number: Int) -> Text { "v{number}".pad_end(3 + number * 37 % 100, '_') }

fn nth_write(number: Int) -> List<Text> {
  odd = if number % 2 == 1 { "put odd {number}" } else { "delete odd" }
  ["clock 2026-01-{number.zero_pad(2)}"] + batch(["put a {nth_value(number)}", odd])
}

fn nth_scan(number: Int) -> CommandResult {
  answers(["a = {nth_value(number)}"] + if number % 2 == 1 { ["odd = {number}"] } else { [] })
}

// Checks all that the earlier sessions' output promised, and returns the retained moments.
fn expect_promises_kept(output: Str) -> List<Int> {
  listing = session(["moments"])
  retained = numbers_after("moment ", listing.stdout)
  expect listing.exit_code == 0 and listing.stdout.contains("pinned as first") and retained[0] == 1
  expect numbers_after("wrote moment ", output).all(number => number <= retained[retained.size - 1])
  expect not numbers_after("discarded moment ", output).any(number => retained.has(number))
  for number in retained { expect session(["scan at {number}"]) == nth_scan(number) }
  expect store_file().size <= 1600
  retained
}

test "whatever fails while the past is thinned, what remains reads as it was written"
    with scenarios {
  set_time_limit(120s)
  with_store("1600", () => {
    _ = session(nth_write(1) + ["pin first"] + [2, 3, 4, 5].flat_map(nth_write))
    var output = simulate(() => session([6, 7, 8].flat_map(nth_write)).stdout)

    // Whatever a later session has shown has to survive a power cut too.
    retained = expect_promises_kept(output)
    power_loss()
    expect expect_promises_kept(output) == retained

    // The store is still good for writing, and no space has leaked.
    latest = retained[retained.size - 1]
    for number in latest + 1..=10 { output += session(nth_write(number)).stdout }
    power_loss()
    expect output.contains("discarded") and expect_promises_kept(output).last() == 10

    // Of 22 cells, moment 1 and its pin take 4, the latest moment 4 and the reserve 2.
    expect session(["plan 2K"]).stdout.contains("at most 768 can be made free")
  })
}

test "whatever fails, a revert is made whole or not at all, and costs neither FROM nor TO"
    with scenarios {
  with_store("1K", () => {
    fill_around_mistake()
    write_file("read", lines(["scan", "scan at 1", "scan at 2"]))
    check_all_or_nothing("run store", input: "revert 1 2\n", reads: ["run store read"])
  })
}

test "a revert that's cut off while it makes room leaves FROM and TO as they were" with scenarios {
  with_store("1K", () => {
    fill_around_mistake()
    output = simulate(() => session(["revert 1 2"]).stdout)
    power_loss()
    expect session(["scan at 1", "scan at 2"])
      == answers(["a = 1", "b = 1", "a = 2", "b = 1", "c = 2"])
    if output.contains("wrote") {
      expect output == lines(["discarded moment 3, freeing 128 bytes", "wrote moment 5"])
      expect session(["scan"]) == answers(["a = 1", "b = 1", "d = 4"])
    }
  })
}
