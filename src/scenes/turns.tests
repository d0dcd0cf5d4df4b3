// Sessions that want one store at the same time.
import server/scenarios { CommandResult, check_concurrent, run_command, start_command }
import ./helpers {
  Change, Route, answers, failure, fill_around_mistake, link_store, numbers_after, result_within,
  save_read_script, session, start_holder, store_file, with_store, write_mixed_history,
}

test "two sessions at once act as if one ran after the other" with scenarios {
  (first, second) = (each(Change.all), each(Change.all))
  with_store("1K", () => {
    write_mixed_history()
    save_read_script()
    check_concurrent(
      "run store",
      "run store",
      reads: ["run store read"],
      first_input: "clock 2026-02-01\n{first.script}",
      second_input: "clock 2026-02-01\n{second.script}scan\n",
    )
  })
}

test "a revert and an edit at once act as if one ran after the other" with scenarios {
  with_store("1K", () => {
    fill_around_mistake()
    save_read_script()
    check_concurrent(
      "run store",
      "run store",
      reads: ["run store read"],
      first_input: "clock 2026-02-01\nrevert 1 2\n",
      second_input: "clock 2026-02-01\n{each("put a 5", "revert 1 2")}\n",
    )
  })
}

fn in_use() -> CommandResult { failure(3, "the store is in use by another session") }

test "run and create give up on a busy store after 30 seconds, and change nothing" with scenarios {
  with_store("1K", () => {
    _ = start_holder()
    before = store_file()
    waiter = start_command(each("run store", "create store --budget 2K"), piped_input: "put a 2\n")
    expect result_within(29_990ms, waiter) is none
    expect result_within(20ms, waiter) == in_use()
    expect store_file() == before
  })
}

test "run and create go on if the store comes free in time" with scenarios {
  (command, outcome) = each(
    ("run store", answers(["a = held"])),
    ("create store --budget 2K", failure(3, `"store/history": it already exists`)),
  )

  with_store("1K", () => {
    holder = start_holder()
    waiter = start_command(command, piped_input: "get a\n")
    expect result_within(each(1ms, 29_990ms), waiter) is none
    if each(true, false) { holder.close_input() } else { holder.signal(:kill) }
    expect result_within(1s, waiter) == outcome
  })
}

test "a session that has the store keeps it as long as it likes" with scenarios {
  with_store("1K", () => {
    holder = start_holder()
    expect result_within(48h, holder) is none
    expect session(["put a other"]) == in_use()
    holder.type_text("put a later\n")
    holder.close_input()
    expect result_within(1s, holder) == answers(["wrote moment 1", "wrote moment 2"])
  })
}

test "--wait sets how long run waits" with scenarios {
  seconds = each(1, 29, 31, 600)
  with_store("1K", () => {
    _ = start_holder()
    waiter = start_command("run store --wait {seconds}", piped_input: "put a 2\n")
    expect result_within(seconds * 1s - 10ms, waiter) is none
    expect result_within(20ms, waiter) == in_use()
  })
}

test "--wait 0 tries once" with scenarios {
  with_store("1K", () => {
    expect run_command("run store --wait 0", input: "get a\n") == answers(["a is absent"])
    _ = start_holder()
    expect result_within(1ms, start_command("run store --wait 0")) == in_use()
  })
}

test "--wait takes only a whole number of seconds, up to a day" with scenarios {
  with_store("1K", () => {
    for value in ["86401", "-1", "1.5", "1e3", "5s", "soon", "''", "", "99999999999999999999"] {
      refused = run_command("run store --wait {value}", input: "put a 0\n")
      expect refused.exit_code == 2 and refused.stdout == "" and refused.stderr.contains("--wait")
    }

    expect run_command("run store --wait 86400", input: "put a 1\n") == answers(["wrote moment 1"])
  })
}

test "a session can't get into a busy store through a link to its file" with scenarios {
  with_store("4K", () => {
    link_store()
    _ = start_holder()
    route = each(Route.hard_link, :file_link)
    expect run_command("run {route.folder} --wait 0", input: "put y B\n") == in_use()
  })
}

test "--wait covers the wait for the folder and the wait for its file together" with scenarios {
  with_store("4K", () => {
    link_store()
    _ = start_holder()
    before = store_file()
    first = start_command("run twin --wait 3", piped_input: "put b 1\n")
    expect result_within(1s, first) is none
    second = start_command("run twin --wait 5", piped_input: "put c 1\n")
    expect result_within(4_990ms, second) is none
    expect result_within(20ms, second) == in_use() and result_within(0s, first) == in_use()
    expect store_file() == before
  })
}

type FewSeconds = Int where 0 <= it <= 4

test "of several sessions that wait at once, each has its own turn or changes nothing" (
  waits: [FewSeconds; 4],
  routes: [Route; 4],
  held: FewSeconds,
  held_by: Route,
) with scenarios {
  set_time_limit(120s)
  with_store("4K", () => {
    link_store()
    holder = start_holder(held_by.folder)
    waiters = List.filled_by(waits.size, index => {
      start_command(
        "run {routes[index].folder} --wait {waits[index]}",
        piped_input: "put k{index} 1\n",
      )
    })

    expect result_within(held * 1s + 100ms, holder) is none
    holder.close_input()

    var moments: List<Int> = [1], records: List<Text> = ["a = held"]
    for index, waiter in waiters {
      result = result_within(5s, waiter) else panic("it's still waiting")
      if waits[index] <= held {
        expect result == in_use()
      } else {
        expect result.exit_code == 0
        moments.append(numbers_after("wrote moment ", result.stdout))
        records.push("k{index} = 1")
      }
    }

    expect moments.sorted() == List.filled_by(records.size, index => index + 1)
    expect session(["scan"]) == answers(records)
  })
}
