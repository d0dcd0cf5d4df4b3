// Pins and snapshots.
import server/scenarios { CommandResult }
import ./helpers { answers, failure, lines, session, with_store }

// Enough writes to push every unprotected moment out of a 1K store.
fn churn() -> List<Text> { List.filled_by(30, index => "put a {index}") }

test "a pin outlasts its session and any number of writes" with scenarios {
  with_store("1K", () => {
    expect session(["put a first", "put a second", "pin audit at 1"])
      == answers(["wrote moment 1", "wrote moment 2", "pinned moment 1 as audit"])
    expect session(churn()).exit_code == 0
    expect session(["get a at audit", "unpin audit"]) == answers(["a = first", "unpinned audit"])
    expect session(churn()).stdout.contains("discarded moment 1,")
  })
}

test "a snapshot holds its moment until it's closed or its session ends" with scenarios {
  with_store("1K", () => {
    first =
      session(["put a first", "open view"] + churn() + ["scan at view"] + each([], ["close view"]))
    expect first.exit_code == 0 and first.stdout.contains("opened moment 1 as view\n")
    expect first.stdout.contains("a = first\n")
    expect session(["scan at view"])
      == answers(["refused: there's no pin or snapshot named view"], 1)
    expect session(churn()).stdout.contains("discarded moment 1,")
  })
}

test "a hold is refused for a bad name or a moment that's gone" with scenarios {
  with_store("1K", () => {
    expect session(["pin early"]) == answers(["refused: nothing has been written yet"], 1)
    _ = session(["put a {"x".repeat(400)}", "put a 2", "put a 3", "pin kept"])
    expect session(["pin late at 1", "open kept", "close kept", "unpin other"]) == answers(
      [
        "refused: that moment was discarded; the nearest retained is 2",
        "refused: there's already a pin or a snapshot named kept",
        "refused: there's no snapshot named kept",
        "refused: there's no pin named other",
      ],
      1,
    )
  })
}

test "pins and snapshots share their names, which may include under" with scenarios {
  with_store("1K", () => {
    _ = session(["clock 2016-12-31T23:59:59.999999Z", "put a 1", "put a 2"])
    expect session([
      "pin under at 1",
      "open view",
      "pin under at 2",
      "pin view",
      "unpin view",
      "close under",
      "open under at 2016-12-30",
      "diff 2 under",
      "begin",
      "put a 3",
      "abort",
      "get a",
      "begin",
      "put a 4",
    ])
      == CommandResult {
        ..failure(2, "the script ends before its commit, so that batch wasn't written"),
        stdout: lines([
          "pinned moment 1 as under",
          "opened moment 2 as view",
          "refused: there's already a pin or a snapshot named under",
          "refused: there's already a pin or a snapshot named view",
          "refused: there's no pin named view",
          "refused: there's no snapshot named under",
          "refused: nothing had been written by then",
          "- a = 2",
          "+ a = 1",
          "a = 2",
        ]),
      }

    // The next session has the pin, which holds its space, but not the snapshot or the batch.
    expect session([
      "get a",
      "get a at view",
      "get a at 2016-12-31T23:59:60Z",
      "clock 2017-01-02",
      `put note $'two\nlines'`,
      "put '' ''",
      "scan",
      "plan 1.1K",
    ])
      == answers(
        [
          "a = 2",
          "refused: there's no pin or snapshot named view",
          "a = 1",
          "wrote moment 3",
          "wrote moment 4",
          "'' = ''",
          "a = 2",
          `note = $'two\nlines'`,
          "refused: this needs 1126 bytes, and at most 256 can be made free",
        ],
        1,
      )
  })
}

test "the moments are listed with their times, their own bytes and their holds" with scenarios {
  with_store("1K", () => {
    _ = session(["clock 2026-01-01", "put a 1", "put b 1", "pin year", "pin audit"])
    _ = session(["clock 2026-01-02T09:30:00Z", "put b 2"])
    expect session(["open view at 1", "moments", "usage"]) == answers([
      "opened moment 1 as view",
      "moment 1 at 2026-01-01T00:00:00.000Z, would free 64 bytes, open as view",
      "moment 2 at 2026-01-01T00:00:00.000Z, would free 128 bytes, pinned as audit, pinned as year",
      "moment 3 at 2026-01-02T09:30:00.000Z, latest",
      "1024 bytes: 512 used, 192 free, 320 reserved",
    ])
  })
}
