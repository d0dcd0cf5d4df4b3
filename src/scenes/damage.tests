// What a damaged value stops.
import server/scenarios { CommandResult, write_file }
import ./helpers { answers, batch, failure, lines, session, store_file, with_store }

// Changes this text wherever it's in the store's file, so that it fails its checksum.
fn damage(value: Str) {
  write_file("store/history", store_file().replace(value, value.upper_ascii()))
}

test "a scan shows the other values before it reports a damaged one" with scenarios {
  with_store("1K", () => {
    _ = session(["put 'a b' precious", "put c fine"])
    damage("precious")
    expect session(["scan"])
      == CommandResult { ..failure(3, "the value of 'a b' is damaged"), stdout: "c = fine\n" }
  })
}

test "a history stops the session at a damaged value of its key" with scenarios {
  with_store("4K", () => {
    _ = session(["clock 2026-01-01", "put a 1", "put a precious", "put a 3", "put b 4"])
    damage("precious")
    expect session(["history b", "history a", "get b"]) == CommandResult {
      ..failure(3, "the value of a is damaged"),
      stdout: lines([
        "moment 4 at 2026-01-01T00:00:00.000Z: b = 4",
        "moment 1 at 2026-01-01T00:00:00.000Z: a = 1",
      ]),
    }
  })
}

test "a diff needs only the values that were rewritten or deleted" with scenarios {
  with_store("4K", () => {
    _ = session(["put b precious", "put a 1", "put a 2", each("put b 1", "delete b")])
    damage("precious")
    expect session(["diff 2 3", "diff 3 4 under a"])
      == answers(["- a = 1", "+ a = 2", "no differences"])
    expect session([each("diff 3 4", "diff 4 3"), "get a"])
      == failure(3, "the value of b is damaged")
  })
}

test "a revert that needs a damaged value stops the session, having changed nothing"
    with scenarios {
  with_store("4K", () => {
    for value in ["early", "wrong", "later"] {
      _ = session(batch(["put a {value.first_bytes(1)}", "put b 1", "put c {value}"]))
    }

    _ = session(["put a w"])
    damage(each("early", "wrong", "later"))
    before = store_file()
    expect session(["revert 1 2", "put d 1"]) == failure(3, "the value of c is damaged")
    expect store_file() == before
    expect session(["revert 1 2 under a"]) == answers(["wrote moment 5"])
  })
}

test "a revert doesn't need a value that's the same record at FROM and TO" with scenarios {
  with_store("4K", () => {
    _ = session(["put b precious", "put a 1", "put b 'precious too'"])
    damage("precious")
    expect session(["revert 1 2", "get a"]) == answers(["wrote moment 4", "a is absent"])
  })
}
