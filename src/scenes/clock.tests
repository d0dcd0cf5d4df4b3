// The times that `clock` accepts.
import server/scenarios { CommandResult }
import ./helpers { answers, failure, session, with_store }

test "the clock can't be set to the future, or to before the latest moment" with scenarios {
  with_store("1K", () => {
    _ = session(["clock 2026-01-02", "put a 1", "put a 2"])
    expect session(["clock 9026-01-01", "put a 3"])
      == failure(2, "line 1: that time is in the future")
    expect session(["clock 2026-01-01", "put a 3"])
      == failure(2, "line 1: that time is before the latest moment, 2026-01-02T00:00:00.000Z")
    expect session(["clock 2026-01-02", "clock now", "put a 3"]) == answers(["wrote moment 3"])
    expect session(["moments"]).stdout.count("2026-01-02") == 2
  })
}

test "the clock may be a little before the latest moment, but not a whole second" with scenarios {
  with_store("1K", () => {
    refused =
      session(["clock 2026-03-31T12:00:01Z", "put a 1", "clock 2026-03-31T12:00:00Z", "put a 2"])
    expect refused == CommandResult {
      ..failure(2, "line 3: that time is before the latest moment, 2026-03-31T12:00:01.000Z"),
      stdout: "wrote moment 1\n",
    }

    expect session(["clock 2026-03-31T12:00:00.001Z", "put a 3", "get a at 1", "get a", "moments"])
      == answers([
        "wrote moment 2",
        "a = 1",
        "a = 3",
        "moment 1 at 2026-03-31T12:00:01.000Z, would free 128 bytes",
        "moment 2 at 2026-03-31T12:00:01.000Z, latest",
      ])
  })
}

test "the clock's limit is exact to the microsecond, and goes by the latest moment" with scenarios {
  with_store("1K", () => {
    _ = session(["clock 2026-03-30", "put a 1", "clock 2026-03-31T12:00:01.234567Z", "put a 2"])
    expect session(["clock 2026-03-31T12:00:00.234567Z", "put a 3"])
      == failure(2, "line 1: that time is before the latest moment, 2026-03-31T12:00:01.234Z")
    expect session(["clock 2026-03-31T12:00:00.234568Z", "put a 3"]) == answers(["wrote moment 3"])

    // Moment 3 is a microsecond after moment 2, so the same time is now too early.
    expect session(["clock 2026-03-31T12:00:00.234568Z", "put a 4"])
      == failure(2, "line 1: that time is before the latest moment, 2026-03-31T12:00:01.234Z")
  })
}
