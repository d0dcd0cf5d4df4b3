// How a size that the user typed is read.
import settings { SizeBase }

// Hosts state their caps in these, and often count in 1,000s. The other units count in 1,024s.
const decimal_units: List<Text> = ["kb", "mb", "gb", "tb"]

// Returns the number of bytes, or none if the text isn't a size.
pub fn parse(text: Str) -> Int? {
  base: SizeBase = if decimal_units.has(text.last_bytes(2).lower_ascii()) {
    :decimal
  } else {
    :binary
  }

  base.parse_size(text)
}

expect parse("1.5mb") == 1_500_000 and parse("1e3KB") == 1_000_000
expect parse("4096") == 4096 and parse("4096B") == 4096 and parse("1e9") == 1_000_000_000
expect parse("") is none and parse("MB") is none and parse("1MB ") is none and parse("1€") is none
