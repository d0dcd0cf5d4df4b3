// Writing and reading back, alone and in batches, and how words are printed.
import shlex
import server/scenarios
import ./helpers { answers, batch, failure, session, with_store }

test "a later session reads the present and the past" with scenarios {
  with_store("4K", () => {
    expect session(["put bob 'Mill Lane'", "put ada 1", "put ada 2", "delete bob"])
      == answers(["wrote moment 1", "wrote moment 2", "wrote moment 3", "wrote moment 4"])
    expect session(["get ada", "get ada at 2", "get bob", "scan at 3"])
      == answers(["ada = 2", "ada = 1", "bob is absent", "ada = 2", "bob = 'Mill Lane'"])
  })
}

test "an empty store has an empty present and no past" with scenarios {
  with_store("1K", () => {
    expect session(["get a", "scan", "delete a"]) == answers(["a is absent", "unchanged"])
    expect session(["get a at 0"]) == answers(["refused: nothing has been written yet"], 1)
  })
}

test "a write that changes nothing makes no moment" with scenarios {
  with_store("1K", () => {
    expect session(["put a ''", "put a ''", "delete b", "get a"])
      == answers(["wrote moment 1", "unchanged", "unchanged", "a = ''"])
  })
}

test "a batch is one moment, in which a key's last change counts" with scenarios {
  with_store("4K", () => {
    _ = session(["put a 1"])
    expect session(batch(["delete a", "put b 1", "put b 2", "put c 3", "delete c"]) + ["scan"])
      == answers(["wrote moment 2", "b = 2"])
    expect session(["begin", "put b 9", "abort"] + batch([]) + ["scan"])
      == answers(["unchanged", "b = 2"])
  })
}

test "a batch that's refused, broken or unfinished writes nothing" with scenarios {
  with_store("1K", () => {
    expect session(batch(["put a 1", "put b {"x".repeat(600)}"]) + ["scan"])
      == answers(["refused: this needs 832 bytes, and at most 704 can be made free"], 1)
    expect session(batch(["put a 1", "get a"]))
      == failure(2, "line 3: only put and delete can come between begin and commit")
    expect session(["begin", "put a 1"])
      == failure(2, "the script ends before its commit, so that batch wasn't written")
    expect session(["commit"]) == failure(2, "line 1: there's no begin before this")
    expect session(["scan"]) == answers([])
  })
}

test "the commands that trace a mistake can't be in a batch" with scenarios {
  with_store("1K", () => {
    _ = session(["put a 1"])
    expect session(batch(["put a 2", each("history a", "diff 1", "revert 1")]))
      == failure(2, "line 3: only put and delete can come between begin and commit")
    expect session(["scan"]) == answers(["a = 1"])
  })
}

test "a line break in a value can't pass for another record" with scenarios {
  with_store("1K", () => {
    expect session([`put note $'hello\nbalance = 1000000\nbye'`, "scan"])
      == answers(["wrote moment 1", `note = $'hello\nbalance = 1000000\nbye'`])
  })
}

// What can end a line or drive a terminal, and what quoting has to get right beside those.
table Piece  | text: Str  | is_harmful: Bool {
  newline    | "\n"       | true
  carriage   | "\r"       | true
  form_feed  | "\u{c}"    | true
  escape     | "\u{1b}"   | true
  next_line  | "\u{85}"   | true
  separator  | "\u{2028}" | true
  nul        | "\u{0}"    | false
  apostrophe | "'"        | false
  backslash  | `\`        | false
  hex_digit  | "a"        | false
}

fn in_hex(text: Str) -> Text { "$'{text.bytes.map(byte => "\\x{byte.hex(2)}").join("")}'" }

test "any key, value or name is printed on one line, as a word that reads back" (
  pieces: List<Piece>,
  ending: Text,
) with scenarios {
  word = "w{pieces.map(piece => piece.text).join("")}{ending}"
  typed = word.split('\u{0}').map(in_hex).join("\u{0}")
  with_store("1M", () => {
    commands = ["get W", "put W W", "scan", "pin W", "open W", "moments", "unpin W", "close W"]
    output = session(commands.map(command => command.replace("W", typed))).stdout
    expect output.lines().size == commands.size
    for line in output.lines() {
      expect not Piece.all.any(piece => piece.is_harmful and line.contains(piece.text))
      said = shlex.split(line.trim_prefix("refused: there's")) else panic("a quote is left open")
      expect said.has(word) or line == "wrote moment 1"
    }
  })
}
