// Lemmas about the moment that a time means.
part of timeline

// Whenever the discarded moments were written, a time never gets another moment in place of one of
// them, and never sees a later write. `times` has the time of each moment ever written, in order.
pub proof fn a_time_is_never_guessed(timeline: Timeline, times: [Moment], time: Moment) {
  require times.size == timeline.latest() and times.size > 0
  require every i in 0..times.size {
    every j in 0..i { times[j] < times[i] }
  }

  require every retained in timeline.moments { times[retained.number - 1] == retained.time }

  claim if (some(timeline.moment_at(time, times[0])) catch _ { none }) is some(number) {
    every i in 0..times.size { (i + 1 <= number) == (times[i].ms() <= time.ms()) }
  }
}
