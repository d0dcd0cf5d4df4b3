// What a full store gives up, plans to give up, and refuses.
import server/scenarios
import ./helpers { answers, batch, session, with_store }

test "a full store says what it gives up, and refuses to read that" with scenarios {
  with_store("1K", () => {
    _ = session(["put a 1", "put b {"x".repeat(200)}", "put b 3"])
    expect session(["put a 4", "put a 5", "get b at 2", "scan at 6", "get a at 3"]) == answers(
      [
        "wrote moment 4",
        "discarded moment 2, freeing 320 bytes",
        "wrote moment 5",
        "refused: that moment was discarded; the nearest retained are 1 and 3",
        "refused: there's no such moment; the latest is 5",
        "a = 1",
      ],
      1,
    )
  })
}

test "a plan changes nothing, and a write of that size then follows it" with scenarios {
  with_store("1K", () => {
    _ = session(["clock 2026-01-01", "put a 1", "put a 2", "put a 3", "put a 4", "put a 5"])
    expect session([
      "clock 2026-01-02",
      "plan 64",
      "plan 256",
      "plan 1K",
      "put b {"x".repeat(150)}",
    ])
      == answers(
        [
          "nothing would be discarded",
          "would discard moment 1, freeing 128 bytes",
          "would discard moment 2, freeing 128 bytes",
          "refused: this needs 1024 bytes, and at most 576 can be made free",
          "discarded moment 1, freeing 128 bytes",
          "discarded moment 2, freeing 128 bytes",
          "wrote moment 6",
        ],
        1,
      )
  })
}

test "a pin says what it gives up, and like a plan it goes by the script's clock" with scenarios {
  with_store("1K", () => {
    // Seen from the last of these days, moment 1 is the cheapest. A year later, moment 4 is.
    days = ["01", "11", "21", "25", "26"]
    _ = session(days.flat_map(day => ["clock 2026-01-{day}", "put a {day}"]) + ["pin one"])
    expect session(["plan 64", "clock 2026-01-26", "plan 64", "pin two"]) == answers([
      "would discard moment 4, freeing 128 bytes",
      "would discard moment 1, freeing 128 bytes",
      "discarded moment 1, freeing 128 bytes",
      "pinned moment 5 as two",
    ])
  })
}

fn would_discard(moments: [(Int, Int)]) -> List<Text> {
  moments.map(((number, bytes)) => "would discard moment {number}, freeing {bytes} bytes")
}

fn put_report(minute: Int) -> List<Text> {
  ["clock 2026-12-01T09:0{minute}:00Z", "put report {"{minute}".repeat(1024)}"]
}

test "small moments are spared when a bulky one is enough without them" with scenarios {
  with_store("3584", () => {
    days = List.filled_by(6, index => index + 1)
    _ = session(
      days.flat_map(day => ["clock 2026-01-0{day}", "put total {day}"])
        + put_report(0)
        + put_report(1)
    )
    small = would_discard([(1, 128), (2, 128), (4, 128), (5, 128), (3, 128), (6, 64)])
    bulky = would_discard([(7, 1216)])
    plans = [768, 769, 1280, 1281, 1792, 1984, 1985].map(bytes => "plan {bytes}")
    expect session(["clock 2026-12-01T09:02:00Z"] + plans) == answers(
      small
        + bulky
        + bulky
        + small[..1]
        + bulky
        + small[..4]
        + bulky
        + small
        + bulky
        + ["refused: this needs 1985 bytes, and at most 1984 can be made free"],
      1,
    )

    usage = "3584 bytes: 3200 used, 64 free, 320 reserved"
    expect session(["usage"] + put_report(2) + ["usage", "get total at 2026-01-03"]) == answers([
      usage,
      "discarded moment 7, freeing 1216 bytes",
      "wrote moment 9",
      usage,
      "total = 3",
    ])
    expect session(
      ["open held at 8", "plan 1216", "close held"] + put_report(3) + ["history total"]
    )
      == answers(
        [
          "opened moment 8 as held",
          "refused: this needs 1216 bytes, and at most 768 can be made free",
          "closed held",
          "discarded moment 8, freeing 1216 bytes",
          "wrote moment 10",
        ] + days.map(day => "moment {day} at 2026-01-0{day}T00:00:00.000Z: total = {day}"),
        1,
      )
  })
}

test "a write that can't fit is refused, and the session goes on" with scenarios {
  with_store("1K", () => {
    expect session(["put a {"x".repeat(600)}", "put a 1"]) == answers(
      ["refused: this needs 768 bytes, and at most 704 can be made free", "wrote moment 1"],
      1,
    )
  })
}

test "each refusal says what can be made free now, whatever came since the last" with scenarios {
  with_store("1K", () => {
    big = "put big {"x".repeat(600)}"
    steps: List<(Text, Text, Int)> = [
      ("put a 3", "wrote moment 3", 256),
      ("get a", "a = 3", 256),
      ("close second", "closed second", 384),
      ("unpin first", "unpinned first", 576),
      ("put b 1", "wrote moment 4", 512),
      ("open old at 1", "opened moment 1 as old", 384),
      ("delete b", "wrote moment 5", 448),
      ("pin mid at 2", "pinned moment 2 as mid", 256),
    ]
    refusal = "refused: this needs 768 bytes, and at most N can be made free"
    expect session(
      ["put a 1", "pin first", "put a 2", "open second"]
        + steps.flat_map(step => [step.0, big])
        + ["plan 768", "usage"]
    )
      == answers(
        [
          "wrote moment 1",
          "pinned moment 1 as first",
          "wrote moment 2",
          "opened moment 2 as second",
        ]
          + steps.flat_map(step => [step.1, refusal.replace("N", "{step.2}")])
          + [refusal.replace("N", "256"), "1024 bytes: 704 used, 0 free, 320 reserved"],
        1,
      )
  })
}

test "a store that's full of current data takes a deletion, and then owes the reserve"
    with scenarios {
  with_store("1K", () => {
    _ = session(["clock 2026-01-05"] + batch(["put a 1", "put b {"x".repeat(500)}"]))
    expect session([
      "usage", "put c 1", "pin view", "open view", "clock 2026-01-06", "delete a", "usage",
      "plan 0", "close view", "revert 1", "plan 0", "pin first at 1", "moments", "pin second",
    ])
      == answers(
        [
          "1024 bytes: 704 used, 0 free, 320 reserved",
          "refused: this needs 128 bytes, and at most 0 can be made free",
          "refused: this needs 64 bytes, and at most 0 can be made free",
          "opened moment 1 as view",
          "wrote moment 2",
          "1024 bytes: 832 used, 0 free, 192 reserved",
          "refused: this needs 0 bytes, and at most 0 can be made free",
          "closed view",
          "refused: this needs 128 bytes, and at most 0 can be made free",
          "would discard moment 1, freeing 192 bytes",
          "refused: this needs 64 bytes, and at most 0 can be made free",
          "moment 1 at 2026-01-05T00:00:00.000Z, would free 192 bytes",
          "moment 2 at 2026-01-06T00:00:00.000Z, latest",
          "discarded moment 1, freeing 192 bytes",
          "pinned moment 2 as second",
        ],
        1,
      )
  })
}
