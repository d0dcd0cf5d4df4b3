import ./place { Place }
import ./timeline { Retained }

// Takes each moment's time in seconds and its own bytes, and returns the chosen moment's number.
fn chosen(moments: [(Int, Int)], now: Int, protected: [Int] = []) -> Int? {
  var retained = List<Retained>()
  record = Place { first_cell: 0, checksum: 0, bytes: 1 }
  for index, (seconds, own_bytes) in moments {
    time = Moment.from_seconds(seconds)
    retained.push(Retained { number: index + 1, time, record, own_bytes })
  }

  span = Span { began: Moment.epoch(), now: Moment.from_seconds(now) }
  (try cheapest(retained, Set.of(protected), span)) + 1
}

test "of moments that are otherwise alike, the older goes" {
  expect chosen([(10, 5), (20, 5), (30, 5), (40, 5)], now: 50) == 1
}

test "a moment that frees much more goes before an older one" {
  expect chosen([(10, 5), (20, 5), (30, 50), (40, 5)], now: 50) == 3
}

test "a moment with close neighbors goes before an older one that would leave a wide gap" {
  expect chosen([(100, 5), (200, 5), (201, 5), (202, 5), (300, 5)], now: 400) == 3
}

test "a tie goes to the oldest" { expect chosen([(10, 10), (20, 15), (30, 5)], now: 40) == 1 }

test "protected moments and the latest are passed over" {
  moments = [(10, 500), (20, 5), (30, 500)]
  expect chosen(moments, now: 50, protected: [1]) == 2
  expect chosen(moments, now: 50, protected: [1, 2]) is none
  expect chosen([], now: 50) is none
}

test "times that are thousands of years apart can still be weighed" {
  far = 250_000_000_000
  expect chosen([(1, 1 << 50), (far - 1, 5), (far, 5)], now: far) == 1
}
