// How the command starts and stops. The tests of what a session does are in scenes/.
import server/scenarios { CommandResult, run_command, write_file }
import ./scenes/helpers { answers, failure, session, with_store }

test "each way of failing to start" with scenarios {
  with_store("1K", () => {
    for size in ["1023", "1KB", "2T", "lots"] {
      expect run_command("create other --budget {size}")
        == failure(2, "--budget has to be a size from 1K to 1T")
    }

    expect run_command("run store none") == failure(2, `"none": no such file or folder`)
    expect run_command("run other") == failure(3, "there's no store in that folder")
    expect run_command("create store --budget 2K")
      == failure(3, `"store/history": it already exists`)
    write_file("store/history", "something else".repeat(20))
    expect session([])
      == failure(3, "the store is damaged: it has no header that this program can read")
  })
}

test "a mistake ends the session at its line" with scenarios {
  with_store("1K", () => {
    write_file("script", "put a 1\n\nput a\nput a 3\n")
    expect run_command("run store script") == CommandResult {
      ..failure(2, "line 3: expected put KEY VALUE"),
      stdout: "wrote moment 1\n",
    }

    expect session(["get a"]) == answers(["a = 1"])
  })
}
