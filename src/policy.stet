// Chooses which moment to give up next.
import ./timeline { Retained }

// The stretch of time that a history covers, from its very first write.
pub data Span { began: Moment, now: Moment }

// Returns what's lost for each byte that giving up this moment frees. The loss is the gap that it
// leaves between its neighbors, as a share of its age: an hour's gap today is as bad as a day's gap
// 24 times as long ago. The oldest moment's gap reaches back to the first write.
//
// Moments' times strictly increase and `now` isn't before the latest, so nothing here is zero.
fn loss_per_byte(moments: [Retained], index: Int, span: Span) -> F64 {
  gap = moments[index + 1].time - if index == 0 { span.began } else { moments[index - 1].time }
  age = span.now - moments[index].time
  F64(gap.micros()) / (F64(age.micros()) * F64(moments[index].own_bytes))
}

// Returns the index of the unprotected moment that loses least for each byte, and the oldest of
// those that tie. The latest moment is never chosen.
pub fn cheapest(moments: [Retained], protected: Set<Int>, span: Span) -> Int? {
  claim if result is some(index) {
    0 <= index < moments.size - 1 and not protected.has(moments[index].number)
  }

  claim if result is none {
    every i in 0..moments.size - 1 { protected.has(moments[i].number) }
  }

  var best: Int? = none, least = 0.0
  for index in 0..moments.size - 1 {
    loss = loss_per_byte(moments, index, span)
    if (best is none or loss < least) and not protected.has(moments[index].number) {
      (best, least) = (index, loss)
    }
  }

  best
}
