// Another copy that replaces the store's file during a session.
import io
import server/scenarios { CommandResult, HostProcess, becomes_true, main_host, start_command }
import ./helpers {
  answers, batch, failure, lines, link_store, result_within, session, start_holder, store_file,
  with_store,
}

// Writes over the file in place, as `cp` does.
fn overwrite_store(contents: [u8]) {
  main_host().run_function(() => {
    {
      file = io.open_to_write("store/history")
      file.resize(0)
      file.write_at(0, contents)
    } catch e {
      panic("can't overwrite the store: {e}")
    }
  })
}

// Types the commands, and waits until the session has printed a line for each.
fn converse(process: HostProcess, commands: [Text]) {
  wanted = process.stdout().lines().size + commands.size
  process.type_text(lines(commands))
  expect becomes_true(5s, () => process.stdout().lines().size >= wanted)
}

// The command has to end the session, with nothing more printed and nothing written.
fn expect_to_notice_copy(process: HostProcess, command: Str) {
  (stdout, copied) = (process.stdout(), store_file())
  process.type_text("{command}\nusage\n")
  process.close_input()
  expect result_within(5s, process)
    == CommandResult { ..failure(3, "the store was changed from outside this session"), stdout }
  expect store_file() == copied
}

test "a backup that's restored during a session stops its next write, and still opens"
    with scenarios {
  with_store("4K", () => {
    _ = session(["put a 1"])
    backup = store_file()
    writer = start_command("run store")
    converse(writer, ["put b 2"])
    overwrite_store(backup)
    expect_to_notice_copy(writer, "put c 3")
    expect session(["scan", "put c 3"]) == answers(["a = 1", "wrote moment 2"])
  })
}

test "a file that's cut short, or isn't a store, isn't written into either" with scenarios {
  with_store("4K", () => {
    writer = start_holder()
    whole = store_file()
    overwrite_store(each([], copy whole[..whole.size - 1], whole + [0], whole.reversed()))
    expect_to_notice_copy(writer, each("put a 2", "put b 2"))
  })
}

test "a copy that's moved into the file's place is noticed, though a link keeps the old one"
    with scenarios {
  with_store("4K", () => {
    link_store()
    writer = start_holder()
    contents = store_file()
    main_host()
      .run_function(() => io.save("store/history", contents) catch e { panic("can't save: {e}") })
    expect_to_notice_copy(writer, "put b 2")
  })
}

test "a session goes on after an identical copy, or a new link" with scenarios {
  with_store("4K", () => {
    writer = start_holder()
    overwrite_store(store_file())
    link_store()
    converse(writer, ["put b 2"])
    writer.close_input()
    expect result_within(1s, writer) == answers(["wrote moment 1", "wrote moment 2"])
  })
}

fn write_before_fork() {
  _ = session([
    "put a {"x".repeat(900)}",
    "pin kept",
    "pin spare",
    "put a {"y".repeat(900)}",
    "put a 3",
  ])
}

// Each of these changes a store that `write_before_fork` wrote, in any order. In another order, the
// pins leave the same records in other cells.
table Edit | line: Str {
  pin_x    | "pin x at 1"
  pin_y    | "pin y at 1"
  put_c    | "put c 1"
  put_d    | "put d 1"
  unpin    | "unpin spare"
}

fn each_once(edits: [Edit]) -> List<Text> { Set.of(edits).keys().map(one => "{one.line}") }

// Every way to change the file. The last two have to give up moment 2 first.
fn changing_commands() -> List<Text> {
  [
    "put e 1",
    "put c 2",
    "delete a",
    batch(["put d 2"]).join("\n"),
    "revert 1",
    "pin z",
    "unpin kept",
    "put e {"e".repeat(1500)}",
    "pin {"z".repeat(1500)}",
  ]
}

fn expect_to_notice_fork(ours: [Edit], theirs: [Edit], is_same_session: Bool, command: Str) {
  with_store("4K", () => {
    write_before_fork()
    base = store_file()
    _ = session(each_once(theirs))
    fork = store_file()
    overwrite_store(base)

    if not is_same_session { _ = session(each_once(ours)) }
    writer = start_command("run store")
    converse(writer, (if is_same_session { each_once(ours) } else { [] }) + ["usage"])
    overwrite_store(fork)
    expect_to_notice_copy(writer, command)
    expect session(["get a"]) == answers(["a = 3"])
  })
}

test "no change is written into a copy that went another way" (
  ours: List<Edit>,
  theirs: List<Edit>,
  is_same_session: Bool,
  choice: u8,
) with scenarios {
  commands = changing_commands()
  if each_once(ours) != each_once(theirs) {
    expect_to_notice_fork(ours, theirs, is_same_session, commands[Int(choice) % commands.size])
  }
}

test "every change notices a copy that's older, newer, or has its records in other cells"
    with scenarios {
  (ours, theirs): (List<Edit>, List<Edit>) = each(
    ([:put_c, :put_d], []),
    ([], [:put_c]),
    ([:put_c], [:put_d]),
    ([:pin_x, :pin_y], [:pin_y, :pin_x]),
  )
  expect_to_notice_fork(ours, theirs, each(true, false), each(changing_commands()))
}
