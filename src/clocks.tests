import random

test "clocks agree with plain lists, and an earlier one never changes" (seed: u64) {
  var rng = random.new(seed), clocks = Clocks.new()
  var made: List<(ClockId, List<Size>)> = [(blank, List.filled(20, 0))]
  for _ in 0..60 {
    (a, ours) = made[rng.below(made.size)]
    (b, theirs) = made[rng.below(made.size)]
    if rng.chance(0.6) {
      task = rng.below(20)
      var times = copy ours
      times[task] = rng.below(50)
      made.push((clocks.with_time(a, task, times[task]), times))
    } else {
      earlier =
        made.filter(((_, times)) => List.filled_by(20, at => times[at] <= ours[at]).all(it => it))
      (known, _) = earlier[rng.below(earlier.size)]
      made.push((clocks.merge(a, b, known), List.filled_by(20, at => max(ours[at], theirs[at]))))
    }
  }

  for (clock, times) in made {
    expect List.filled_by(20, task => clocks.get(clock, task)) == times
  }
}
