// The units of `--budget` and `plan`.
import server/scenarios { run_command }
import ./helpers { answers, failure, session, store_file, with_store }

test "a budget of 1MB keeps the file within a million bytes" with scenarios {
  with_store("1MB", () => {
    written = session(List.filled_by(300, index => "put a {index.zero_pad(5000)}"))
    expect written.exit_code == 0 and written.stdout.contains("discarded")
    expect store_file().size <= 1_000_000
  })
}

test "a store's usage and plans are in the bytes that were typed" with scenarios {
  with_store("1MB", () => {
    plans = ["995KB", "995K", "1.5mb", "1MiB", "1GB", "1G", "1TB"].map(size => "plan {size}")
    needs = [1_018_880, 1_500_000, 1_048_576, 1_000_000_000, 1_073_741_824, 1_000_000_000_000]
    expect session(["usage"] + plans) == answers(
      ["1000000 bytes: 0 used, 995840 free, 4160 reserved", "nothing would be discarded"]
        + needs.map(
          bytes => "refused: this needs {bytes} bytes, and at most 995840 can be made free"
        ),
      1,
    )
  })
}

test "a budget of 1M is still 1,048,576 bytes" with scenarios {
  with_store("1M", () => {
    expect session(["usage"]) == answers(["1048576 bytes: 0 used, 1044224 free, 4352 reserved"])
  })
}

table Unit | bytes: Int {
  kb       | 1_000
  mb       | 1_000_000
  gb       | 1_000_000_000
  tb       | 1_000_000_000_000
  k        | 1 << 10
  m        | 1 << 20
  g        | 1 << 30
  t        | 1 << 40
  p        | 1 << 50
  ki       | 1 << 10
  mi       | 1 << 20
  gi       | 1 << 30
  ti       | 1 << 40
  kib      | 1 << 10
  mib      | 1 << 20
  gib      | 1 << 30
  tib      | 1 << 40
  pb       | 1 << 50
}

// Checks that `--budget` and `plan` both read `size` as this many bytes.
fn expect_size(size: Str, bytes: Int) {
  with_store("1K", () => {
    created = run_command("create other --budget '{size}'")
    if 1024 <= bytes <= 1_099_511_627_776 {
      expect run_command("run other", input: "usage\n").stdout.starts_with("{bytes} bytes:")
    } else {
      expect created == failure(2, "--budget has to be a size from 1K to 1T")
    }

    expect session(["plan '{size}'"])
      == if bytes <= 704 {
        answers(["nothing would be discarded"])
      } else if bytes <= 1 << 56 {
        answers(["refused: this needs {bytes} bytes, and at most 704 can be made free"], 1)
      } else {
        failure(2, "line 1: expected plan SIZE")
      }
  })
}

test "each unit is worth the same in a budget and in a plan" with scenarios {
  unit = each(Unit.all)
  expect_size("1{each(unit.name, unit.name.upper_ascii())}", unit.bytes)
}

type Tenths = Int where 1 <= it <= 20_000

test "a size is its number times its unit, however it's typed" (
  tenths: Tenths,
  unit: Unit,
  capitals: [Bool; 3],
  has_space: Bool,
) with scenarios {
  var size = "{tenths / 10}.{tenths % 10}{if has_space { " " } else { "" }}"
  for index, letter in unit.name.bytes {
    size.push(if capitals[index] { letter.upper_ascii() } else { letter })
  }

  expect_size(size, Int(i128(tenths) * unit.bytes / 10))
}
