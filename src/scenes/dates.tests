// Naming a moment by its date or time.
import server/scenarios { CommandResult }
import ./helpers { answers, failure, lines, session, store_file, with_store }

// Writes five moments, three of them on 31 March.
fn write_around_march() {
  expect session([
    "clock 2026-01-05",
    "put ada '12 High Street'",
    "clock 2026-03-31T09:00:00Z",
    "put ada '3 Mill Lane'",
    "put bob '1 Quay Side'",
    "clock 2026-03-31T23:59:59.999Z",
    "put 2026-03-31/gift 20",
    "clock 2026-04-01",
    "put ada '9 Park Road'",
  ]) == answers(List.filled_by(5, index => "wrote moment {index + 1}"))
}

test "a date reads the store as it stood at the end of that day" with scenarios {
  with_store("4K", () => {
    expect session(["get ada at 2026-03-31"])
      == answers(["refused: nothing has been written yet"], 1)
    write_around_march()
    expect session([
      "get ada at 2026-01-04",
      "get ada at 2026-01-04T23:59:59.999Z",
      "get ada at 2026-01-05",
      "get ada at 2026-03-30",
      "scan at 2026-03-31",
      "get ada at 2026-04-01",
      "get ada at 2999-01-01",
    ])
      == answers(
        [
          "refused: nothing had been written by then",
          "refused: nothing had been written by then",
          "ada = '12 High Street'",
          "ada = '12 High Street'",
          "2026-03-31/gift = 20",
          "ada = '3 Mill Lane'",
          "bob = '1 Quay Side'",
          "ada = '9 Park Road'",
          "ada = '9 Park Road'",
        ],
        1,
      )
  })
}

test "a timestamp is compared to the millisecond, in any zone" with scenarios {
  with_store("4K", () => {
    write_around_march()
    expect session([
      "scan at 2026-03-31T08:59:59.9999Z",
      "scan at 2026-03-31T09:00:00Z",
      "scan at 2026-03-31T23:59:59.998Z",
      "get ada at 2026-04-01T00:30:00+01:00",
      "get ada at 2026-03-31T19:00:00-05:00",
      "get 2026-03-31 at 2026-03-31",
    ])
      == answers([
        "ada = '12 High Street'",
        "ada = '3 Mill Lane'",
        "bob = '1 Quay Side'",
        "ada = '3 Mill Lane'",
        "bob = '1 Quay Side'",
        "ada = '3 Mill Lane'",
        "ada = '9 Park Road'",
        "2026-03-31 is absent",
      ])
  })
}

test "pin, open, diff and revert take a date, and a hold stays where it was found" with scenarios {
  with_store("4K", () => {
    write_around_march()
    expect session([
      "pin year-end at 2026-03-31",
      "pin year-end at 4",
      "open today at 2026-04-01",
      "clock 2026-04-01T15:00:00Z",
      "put bob '2 Quay Side'",
      "get bob at today",
      "get bob at 2026-04-01",
      "diff 2026-01-05 2026-03-31",
      "diff 2026-04-01 1 under 2026-03-31",
      "clock 2026-04-02",
      "revert 2026-03-31 today",
      "scan at 2026-04-02",
      "diff year-end 2026-04-01",
    ])
      == answers([
        "pinned moment 4 as year-end",
        "pinned moment 4 as year-end",
        "opened moment 5 as today",
        "wrote moment 6",
        "bob = '1 Quay Side'",
        "bob = '2 Quay Side'",
        "+ 2026-03-31/gift = 20",
        "- ada = '12 High Street'",
        "+ ada = '3 Mill Lane'",
        "+ bob = '1 Quay Side'",
        "- 2026-03-31/gift = 20",
        "wrote moment 7",
        "2026-03-31/gift = 20",
        "ada = '3 Mill Lane'",
        "bob = '2 Quay Side'",
        "- ada = '3 Mill Lane'",
        "+ ada = '9 Park Road'",
        "- bob = '1 Quay Side'",
        "+ bob = '2 Quay Side'",
      ])

    expect session([
      "get ada at 2026",
      "get ada at now",
      "pin early at 2025-12-31",
      "diff 2025-12-31 nobody",
      "revert nobody 2025-12-31",
      "revert 1 2025-12-31",
      "get ada at 2026-02-30",
      "get ada",
    ])
      == CommandResult {
        ..failure(2, "line 7: expected get KEY [at MOMENT]"),
        stdout: lines([
          "refused: there's no such moment; the latest is 7",
          "refused: there's no pin or snapshot named now",
          "refused: nothing had been written by then",
          "refused: nothing had been written by then",
          "refused: there's no pin or snapshot named nobody",
          "refused: nothing had been written by then",
        ]),
      }
  })
}

test "a read by date never shows a write that's listed on the next day" with scenarios {
  with_store("1K", () => {
    // The second write is a microsecond after the first, which puts it in the new year.
    _ = session(["clock 2016-12-31T23:59:59.999999Z", "put a 1", "put a 2"])
    when = each("2016-12-31", "2016-12-31T23:59:59.999Z", "2016-12-31T23:59:60Z")
    expect session(["get a at {when}", "get a at 2017-01-01T00:00:00Z"])
      == answers(["a = 1", "a = 2"])
  })
}

// Leaves moments 1 and 3 to 6. Moment 2 was written on 2 February.
fn thin_february() {
  expect session([
    "clock 2026-01-05",
    "put ada '12 High Street'",
    "pin audit at 2026-01-05",
    "clock 2026-02-02",
    "put ada '3 Mill Lane'",
    "clock 2026-02-03",
    "put ada '3 Mill Lane, Leeds'",
    "clock 2026-06-01",
    "put ada '9 Park Road'",
    "clock 2026-09-14",
    "put bob '1 Quay Side'",
    "clock 2026-12-01",
    "put bob '2 Quay Side'",
  ])
    == answers([
      "wrote moment 1",
      "pinned moment 1 as audit",
      "wrote moment 2",
      "wrote moment 3",
      "wrote moment 4",
      "wrote moment 5",
      "discarded moment 2, freeing 128 bytes",
      "wrote moment 6",
    ])
}

test "a thinned store is read by date where no moment is missing" with scenarios {
  with_store("1K", () => {
    thin_february()
    expect session([
      "get ada at 2026-03-31",
      "scan at 2026-09-30",
      "diff 2026-06-01 2026-12-31",
      "get ada at 2025-12-31",
    ])
      == answers(
        [
          "ada = '3 Mill Lane, Leeds'",
          "ada = '9 Park Road'",
          "bob = '1 Quay Side'",
          "+ bob = '2 Quay Side'",
          "refused: nothing had been written by then",
        ],
        1,
      )
  })
}

test "a date that may mean a discarded moment is refused, and changes nothing" with scenarios {
  when = each(
    "2026-01-05T00:00:00Z",
    "2026-01-05",
    "2026-01-20",
    "2026-02-02",
    "2026-02-02T23:59:59.999Z",
  )
  with_store("1K", () => {
    thin_february()
    before = store_file()
    commands = [
      "get ada at T", "scan at T", "pin p at T", "open p at T", "diff T nobody", "diff T 2",
      "revert 1 T",
    ]
    unsure = "refused: that time may mean a discarded moment; the nearest retained are 1 and 3"
    expect session(commands.map(command => command.replace("T", when)))
      == answers(commands.map(_ => unsure), 1)
    expect store_file() == before
  })
}

test "a time is only said to have been discarded once it's before every retained moment"
    with scenarios {
  with_store("1K", () => {
    thin_february()
    expect session([
      "clock 2026-12-01",
      "revert 2 2026-01-20",
      "get ada at audit",
      "get ada at 2026-02-03",
      "unpin audit",
      "put bob '3 Quay Side'",
      "get ada at 2026-01-20",
      "get ada at 2026-01-04",
    ])
      == answers(
        [
          "refused: that moment was discarded; the nearest retained are 1 and 3",
          "ada = '12 High Street'",
          "ada = '3 Mill Lane, Leeds'",
          "unpinned audit",
          "discarded moment 1, freeing 128 bytes",
          "wrote moment 7",
          "refused: that moment was discarded; the nearest retained is 3",
          "refused: nothing had been written by then",
        ],
        1,
      )
  })
}

test "a hold with a taken name and a bad time gets the time's refusal" with scenarios {
  with_store("1K", () => {
    thin_february()
    expect session(["{each("pin", "open")} audit at 2025-12-31"])
      == answers(["refused: nothing had been written by then"], 1)
  })
}
