// Tracing a mistake with `history` and `diff`, and undoing it with `revert`.
import server/scenarios { CommandResult }
import ./helpers { answers, batch, failure, lines, session, store_file, with_store }

// Moment 2 is a bad import, and the three after it are good edits.
fn import_badly() {
  good: List<Text> = [
    "put donor/ada '12 High Street'",
    "put donor/bob '1 Quay Side'",
    "put donor/cy ''",
    "put donor/dee '7 Elm Row'",
    "put gift/1 20",
  ]

  bad: List<Text> = [
    "put donor/ada BAD", "put donor/bob BAD", "delete donor/cy", "put donor/dee BAD",
    "put donor/eve BAD", "put gift/1 2000",
  ]

  edits: List<Text> = [
    "clock 2026-02-03",
    "put donor/bob '2 Quay Side'",
    "clock 2026-02-04",
    "put donor/dee '7 Elm Row'",
    "clock 2026-02-05",
    "put gift/2 35",
  ]

  _ = session(["clock 2026-01-05"] + batch(good) + ["pin before-import"])
  _ = session(["clock 2026-02-02"] + batch(bad) + edits)
}

test "a key's history has a line for each moment that changed it" with scenarios {
  with_store("4K", () => {
    expect session(["history donor/ada"])
      == answers(["donor/ada is absent at every retained moment"])
    import_badly()
    expect session(["history donor/dee", "history donor/cy", "history 'no one'"]) == answers([
      "moment 1 at 2026-01-05T00:00:00.000Z: donor/dee = '7 Elm Row'",
      "moment 2 at 2026-02-02T00:00:00.000Z: donor/dee = BAD",
      "moment 4 at 2026-02-04T00:00:00.000Z: donor/dee = '7 Elm Row'",
      "moment 1 at 2026-01-05T00:00:00.000Z: donor/cy = ''",
      "moment 2 at 2026-02-02T00:00:00.000Z: donor/cy is absent",
      "'no one' is absent at every retained moment",
    ])
  })
}

test "a history names the discarded moments that may have made a change" with scenarios {
  with_store("1K", () => {
    bulky = "put a {"x".repeat(300)}"
    _ = session(["clock 2026-01-01", bulky, "put a 1", "pin two", "clock 2026-01-02", bulky])
    expect session(["clock 2026-01-03", "delete a", "put b 1", "history a"]) == answers([
      "wrote moment 4",
      "discarded moment 3, freeing 448 bytes",
      "wrote moment 5",
      "moments 1 to 2, by 2026-01-01T00:00:00.000Z: a = 1",
      "moments 3 to 4, by 2026-01-03T00:00:00.000Z: a is absent",
    ])
  })
}

test "a diff shows each key that differs, in either direction" with scenarios {
  with_store("4K", () => {
    import_badly()
    expect session(["diff before-import 2 under donor/"]) == answers([
      "- donor/ada = '12 High Street'",
      "+ donor/ada = BAD",
      "- donor/bob = '1 Quay Side'",
      "+ donor/bob = BAD",
      "- donor/cy = ''",
      "- donor/dee = '7 Elm Row'",
      "+ donor/dee = BAD",
      "+ donor/eve = BAD",
    ])

    expect session(["diff 5 2"]) == answers([
      "- donor/bob = '2 Quay Side'",
      "+ donor/bob = BAD",
      "- donor/dee = '7 Elm Row'",
      "+ donor/dee = BAD",
      "- gift/2 = 35",
    ])

    expect session(["diff 1 under donor/d", "diff 5", "diff 9 nobody"]) == answers(
      ["no differences", "no differences", "refused: there's no such moment; the latest is 5"],
      1,
    )
  })
}

test "history and diff work in a full store, and change nothing" with scenarios {
  with_store("1K", () => {
    _ = session(["clock 2026-01-01", "put a 1", "pin first", "put b {"x".repeat(400)}"])
    before = store_file()
    expect session(["put c 1", "history a", "diff 2 1 under a", "diff 2 1"]) == answers(
      [
        "refused: this needs 128 bytes, and at most 0 can be made free",
        "moment 1 at 2026-01-01T00:00:00.000Z: a = 1",
        "no differences",
        "- b = {"x".repeat(400)}",
      ],
      1,
    )

    expect store_file() == before
  })
}

// Leaves moments 1, 3 and 4, where `a` has the same text in two records.
fn rewrite_unseen() {
  _ = session(["clock 2026-01-01", "put a 1", "pin first", "put a {"x".repeat(250)}", "put a 1"])
  expect session(["put b 1"])
    == answers(["discarded moment 2, freeing 384 bytes", "wrote moment 4"])
}

test "the same text written again isn't a change" with scenarios {
  with_store("1K", () => {
    rewrite_unseen()
    expect session(["history a"]) == answers(["moment 1 at 2026-01-01T00:00:00.000Z: a = 1"])
    expect session(["diff 1 3", "diff 1"]) == answers(["no differences", "+ b = 1"])
  })
}

test "a bad moment is refused as get refuses it, and FROM comes first" with scenarios {
  (bad, also_bad) = (each("2", "9", "0", "nobody"), each("2", "9", "other"))
  verb = each("diff", "revert")
  with_store("1K", () => {
    expect session(["{verb} {bad}"]) == session(["get a at {bad}"])
    rewrite_unseen()
    refusal = session(["get a at {bad}"])
    expect refusal.exit_code == 1
    for moments in ["{bad}", "{bad} 1", "1 {bad}", "1 {bad} under z", "{bad} {also_bad}"] {
      expect session(["{verb} {moments}"]) == refusal
    }
  })
}

test "a revert undoes an import, and keeps the edits that followed it" with scenarios {
  with_store("4K", () => {
    import_badly()
    kept = "kept donor/bob, which has changed since"
    undo = "revert before-import 2 under donor/"
    expect session(["clock 2026-02-09", undo, "scan", undo]) == answers([
      kept,
      "wrote moment 6",
      "donor/ada = '12 High Street'",
      "donor/bob = '2 Quay Side'",
      "donor/cy = ''",
      "donor/dee = '7 Elm Row'",
      "gift/1 = 2000",
      "gift/2 = 35",
      kept,
      "unchanged",
    ])

    expect session(["clock 2026-02-10", "revert 1 2", "diff before-import"]) == answers([
      kept,
      "wrote moment 7",
      "- donor/bob = '1 Quay Side'",
      "+ donor/bob = '2 Quay Side'",
      "+ gift/2 = 35",
    ])

    expect session(["clock 2026-02-11", "revert before-import", "diff before-import"])
      == answers(["wrote moment 8", "no differences"])
    expect session(["history gift/2", "get donor/eve at 2"]) == answers([
      "moment 5 at 2026-02-05T00:00:00.000Z: gift/2 = 35",
      "moment 8 at 2026-02-11T00:00:00.000Z: gift/2 is absent",
      "donor/eve = BAD",
    ])
  })
}

// Fills a 1K store with five moments, of which the first is the cheapest to give up.
fn fill_with_oldest_cheapest() {
  _ = session([
    "clock 2026-01-05", "put ada one", "clock 2026-01-06", "put ada two", "clock 2026-01-07",
    "put ada three", "clock 2026-03-01", "put ada four", "clock 2026-06-01", "put ada five",
  ])
}

test "a revert gives up another moment in place of FROM" with scenarios {
  with_store("1K", () => {
    fill_with_oldest_cheapest()
    expect session(["clock 2026-06-02", "plan 128", "revert 1", "moments"]) == answers([
      "would discard moment 1, freeing 128 bytes",
      "discarded moment 2, freeing 128 bytes",
      "wrote moment 6",
      "moment 1 at 2026-01-05T00:00:00.000Z, would free 128 bytes",
      "moment 3 at 2026-01-07T00:00:00.000Z, would free 128 bytes",
      "moment 4 at 2026-03-01T00:00:00.000Z, would free 128 bytes",
      "moment 5 at 2026-06-01T00:00:00.000Z, would free 128 bytes",
      "moment 6 at 2026-06-02T00:00:00.000Z, latest",
    ])

    gone = "refused: that moment was discarded; the nearest retained are 1 and 3"
    expect session(["history ada", "diff 2 nobody", "revert 1 2"]) == answers(
      [
        "moment 1 at 2026-01-05T00:00:00.000Z: ada = one",
        "moments 2 to 3, by 2026-01-07T00:00:00.000Z: ada = three",
        "moment 4 at 2026-03-01T00:00:00.000Z: ada = four",
        "moment 5 at 2026-06-01T00:00:00.000Z: ada = five",
        "moment 6 at 2026-06-02T00:00:00.000Z: ada = one",
        gone,
        gone,
      ],
      1,
    )
  })
}

test "a revert that can't fit is refused, and costs nothing" with scenarios {
  with_store("1K", () => {
    fill_with_oldest_cheapest()
    _ = session(["clock 2026-06-02", "revert 1"])
    _ = session(["clock 2026-07-01"] + batch(["put ada {"a".repeat(250)}", "put bob one"]))
    _ = session(["clock 2026-07-02"] + batch(["put ada six", "put bob two"]))
    before = store_file()
    expect session(["clock 2026-07-03", "revert 7 8", "moments", "diff 7 8 under b"]) == answers(
      [
        "refused: this needs 448 bytes, and at most 64 can be made free",
        "moment 7 at 2026-07-01T00:00:00.000Z, would free 448 bytes",
        "moment 8 at 2026-07-02T00:00:00.000Z, latest",
        "- bob = one",
        "+ bob = two",
      ],
      1,
    )

    expect store_file() == before
    expect session(["history bob", "diff 7 8 9"]) == CommandResult {
      ..failure(2, "line 2: expected diff FROM [TO] [under PREFIX]"),
      stdout: lines([
        "moments 1 to 7, by 2026-07-01T00:00:00.000Z: bob = one",
        "moment 8 at 2026-07-02T00:00:00.000Z: bob = two",
      ]),
    }
  })
}

test "a refused revert prints no kept line, and no longer protects FROM or TO" with scenarios {
  with_store("1K", () => {
    _ = session(["put a {"x".repeat(130)}"] + batch(["put a 2", "put b 2"]) + ["put b 3"])
    expect session(["revert 1 2", "put c {"x".repeat(400)}"]) == answers(
      [
        "refused: this needs 256 bytes, and at most 128 can be made free",
        "discarded moment 1, freeing 256 bytes",
        "discarded moment 2, freeing 128 bytes",
        "wrote moment 4",
      ],
      1,
    )
  })
}

test "the kept keys are quoted and in order, and come before the discards" with scenarios {
  with_store("1K", () => {
    _ = session(["put z 1"] + batch(["put c 2", "put 'b b' 2", "put a 2"]))
    _ = session(["put c ''", "put 'b b' 3", "delete z"])
    expect session(["revert 1 2", "scan"]).stdout.lines() == [
      "kept 'b b', which has changed since",
      "kept c, which has changed since",
      "discarded moment 4, freeing 64 bytes",
      "wrote moment 6",
      "'b b' = 3",
      "c = ''",
    ]
  })
}
