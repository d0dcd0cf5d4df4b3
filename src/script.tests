import ./words { quote }

expect parse("") is none and parse("  # a comment") is none
expect parse(`put 'Ada L' "12 High St"  # moved`) == :put("Ada L", "12 High St")
expect parse("get at") == :get("at", :latest)
expect parse("get at at 3") == :get("at", :number(3))
expect parse("scan at 3") == :scan(:number(3))
expect parse("history at") == :history("at")
expect parse("history a at 3") fails Mistake { message: "expected history KEY" }
expect parse("history") fails Mistake { message: "expected history KEY" }
expect parse("pin audit at view") == :pin("audit", :named("view"))
expect parse("open 2026") fails Mistake { .. } and parse("pin ''") fails Mistake { .. }
expect parse("clock 1970-01-02") == :clock(Moment.from_seconds(86_400))
expect parse("clock 1970-01-01T01:00:05+01:00") == :clock(Moment.from_seconds(5))
expect parse("clock 2026-02-30") fails Mistake { .. }
expect parse("put a b c") fails Mistake { message: "expected put KEY VALUE" }
expect parse("get a at") fails Mistake { message: "expected get KEY [at MOMENT]" }
expect parse("scan at 99999999999999999999") fails Mistake { message: "expected scan [at MOMENT]" }

expect parse("put a 'b") fails Mistake {
  message: "a quote is left open, or a backslash is misused",
}

expect parse([0xff]) fails Mistake { message: "the line isn't UTF-8" }
expect parse("fetch a") fails Mistake { .. }

expect parse("scan at 2026") == :scan(:number(2026))
expect parse("scan at now") == :scan(:named("now"))

test "as a moment, a date means the end of its day, and so does its leap second" {
  word = each("1972-12-31", "1972-12-31T23:59:60Z", "'1973-01-01 00:59:60.5+01'")
  next_day = Moment.epoch() + 24h * (365 + 365 + 366)
  expect parse("scan at {word}") == :scan(:as_of(next_day - 1us))
}

test "a moment may be a timestamp in any form that clock takes" {
  word = each(
    "2026-03-31T17:00:59Z",
    "2026-03-31t17:00:00.123456789z",
    "'2026-03-31 17:00:00+01'",
    "2026-03-31T17:00:00-0530",
    "0000-01-01T00:00:00Z",
    "9999-12-31T23:59:59.999999Z",
  )

  some(:clock(some(when))) = parse("clock {word}") else panic("clock doesn't take it")
  expect parse("scan at {word}") == :scan(:as_of(when))
}

test "a date or a time that doesn't exist is a mistake" {
  word = each(
    "2026-02-30",
    "2026-13-01",
    "2026-3-31",
    "2026-03",
    "2026-03-31T24:00:00Z",
    "2026-03-31T23:59:60Z",
    "2026-03-31T17:00:00",
  )

  command = each("clock", "get a at", "scan at", "pin p at", "open p at", "diff", "revert 1")
  expect parse("{command} {word}") fails Mistake { .. }
}

test "a comparison's words are told apart by their number" {
  (words, from, to, prefix) = each(
    ("3", Target.number(3), Target.latest, ""),
    ("audit -1", :named("audit"), :number(-1), ""),
    ("3 under a/", :number(3), :latest, "a/"),
    ("3 2 under ''", :number(3), :number(2), ""),
    ("3 under", :number(3), :named("under"), ""),
    ("under a", :named("under"), :named("a"), ""),
    ("under under under under", :named("under"), :named("under"), "under"),
  )

  expect parse("diff {words}") == :diff(Comparison { from, to, prefix })
  expect parse("revert {words}") == :revert(Comparison { from, to, prefix })
}

test "any other form of a comparison is a mistake" {
  words =
    each("", "''", "1x", "1 2x", "7 8 9", "1 2 under", "1 at 2", "1 under a b", "1 2 3 under a")
  verb = each("diff", "revert")
  message = "expected {verb} FROM [TO] [under PREFIX]"
  expect parse("{verb} {words}") fails Mistake { message }
}

test "a key and a value read back from the way that they're printed" (key: Text, value: Text) {
  expect parse("put {quote(key)} {quote(value)}") == :put(key, value)
}

test "a line that can't be split isn't blamed on a quote alone" {
  line = each(`put folder C:\`, `put a $'\xff'`)
  expect parse(line) fails Mistake { message: "a quote is left open, or a backslash is misused" }
}
