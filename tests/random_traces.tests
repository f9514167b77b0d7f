// Compares the package with the model, on random traces that include impossible events.

import nearmiss
import random { Rng }
import ./comparisons { compare, compare_known, gist, habits }
import ./generators {
  crowded_trace, family_trace, random_bugs, random_trace, readers_and_writers, tangled_trace,
  trace_of_functions, trace_of_mixed_rules,
}
import ./traces { Trace, without_waits }

test "the package agrees with the model" (seed: u64) {
  var rng = random.new(seed)
  _ = compare(random_trace(edit rng, prefers_writers: each(false, true)), rng.between(2, 5))
}

test "random traces reach every verdict, and long cycles" {
  set_time_limit(120s)
  var rng = random.new(1), kinds = Set<Text>()
  for _ in 0..1500 {
    kinds.add(compare(random_trace(edit rng, prefers_writers: false), rng.between(2, 5)))
  }

  expect kinds.has_all(Set.of(["order", "all dismissed", "inconclusive"]))
  expect kinds.has_all(Set.of(["suspects of 2", "suspects of 3", "suspects of 4", "suspects of 5"]))
}

test "the package agrees with the model on crowded traces" (seed: u64) {
  set_time_limit(120s)
  var rng = random.new(seed)
  _ = compare(crowded_trace(edit rng, prefers_writers: false), rng.between(2, 3))
}

test "crowded traces are often dismissed, and often not" {
  set_time_limit(120s)
  var rng = random.new(1), kinds = Map<Text, Int>()
  for _ in 0..300 {
    kinds.increment(compare(crowded_trace(edit rng, prefers_writers: false), 3))
  }

  expect kinds["all dismissed"] >= 100
  expect kinds["suspects of 2"] >= 50 and kinds["suspects of 3"] >= 5
}

test "the package agrees with the model on cycles with up to three queued writers" {
  set_time_limit(120s)
  var rng = random.new(1), kinds = Set<Text>()
  for _ in 0..1500 {
    kinds.add(compare(random_trace(edit rng, prefers_writers: true), rng.between(2, 5)))
    kinds.add(compare(readers_and_writers(edit rng), rng.between(2, 6)))
  }

  expect kinds.has_all(Set.of(["order", "all dismissed", "inconclusive", "suspects of 3"]))
  for length, queued in [0, 0, 1, 1, 2, 2, 3] {
    expect queued == 0 or kinds.has("suspects of {length}, {queued} queued")
  }
}

test "the package agrees with the model on crowds of readers and writers" {
  set_time_limit(120s)
  var rng = random.new(1), kinds = Map<Text, Int>()
  for _ in 0..300 {
    kinds.increment(compare(crowded_trace(edit rng, prefers_writers: true), 4))
  }

  expect kinds["all dismissed"] >= 100 and kinds["suspects of 2, 1 queued"] >= 25
}

// The generator draws the same events either way.
fn expect_writers_lose_no_suspect(
  generate: fn(edit Rng, Bool) -> Trace,
  seed: u64,
  max_length: Int,
) {
  var rng = random.new(seed), same_rng = random.new(seed)
  plain = generate(edit rng, false).recorder.analyze(max_length)
  queuing = generate(edit same_rng, true).recorder.analyze(max_length)
  expect habits(queuing).has_all(habits(plain))
}

test "saying that locks prefer writers loses no suspect" (seed: u64) {
  expect_writers_lose_no_suspect(random_trace, seed, max_length: each(2, 5))
}

test "the package agrees with the model when tasks start and join each other" (seed: u64) {
  set_time_limit(120s)
  var rng = random.new(seed)
  _ = compare(tangled_trace(edit rng, prefers_writers: each(false, true)), rng.between(2, 4))
}

test "the package agrees with the model on families of tasks, which are often dismissed and often not" {
  set_time_limit(120s)
  prefers_writers = each(false, true)
  var rng = random.new(1), kinds = Map<Text, Int>()
  for _ in 0..400 {
    kinds.increment(compare(family_trace(edit rng, prefers_writers), 3))
  }

  expect kinds["all dismissed"] >= 50 and kinds["suspects of 2"] >= 25
}

test "preferring writers loses no suspect among tasks that start and join each other" (seed: u64) {
  set_time_limit(120s)
  expect_writers_lose_no_suspect(tangled_trace, seed, max_length: 4)
}

test "the package agrees with the model on which suspects are new" (seed: u64) {
  var rng = random.new(seed)
  trace = trace_of_functions(edit rng, prefers_writers: each(false, true))
  _ = compare_known(trace, rng.between(2, 4), random_bugs(edit rng))
}

test "random known bugs reach every verdict, and hide no longer suspect that's new" {
  set_time_limit(120s)
  prefers_writers = each(false, true)
  var rng = random.new(1), kinds = Map<Text, Int>()
  for _ in 0..3000 {
    trace = trace_of_functions(edit rng, prefers_writers)
    kinds.increment(compare_known(trace, rng.between(2, 3), random_bugs(edit rng)))
  }

  for kind in ["none known", "some new", "nothing new", "longer ones known"] {
    expect kinds[kind] >= 10
  }

  expect kinds["inconclusive, then some new"] >= 10
    and kinds["inconclusive, then nothing new"] >= 10
}

test "requests that are dismissed beside all that they could wait for change no verdict" {
  set_time_limit(120s)
  prefers_writers = each(false, true)
  var rng = random.new(1)
  for round in 0..1200 {
    trace = match round % 4 {
      0 => tangled_trace(edit rng, prefers_writers)
      1 => trace_of_functions(edit rng, prefers_writers)
      else => trace_of_mixed_rules(edit rng, prefers_writers)
    }

    left_out = trace.model.harmless_requests().filter(_ => rng.chance(0.7)).flat_map(it => it)
    known_bugs = random_bugs(edit rng) + [["s0"]]
    max_length = rng.between(2, 3)
    expect gist(trace.recorder.analyze(max_length, known_bugs))
      == gist(without_waits(trace, left_out, prefers_writers).analyze(max_length, known_bugs))
  }
}

test "the package agrees with the model when the rules are mixed" (seed: u64) {
  var rng = random.new(seed)
  _ = compare(trace_of_mixed_rules(edit rng, prefers_writers: each(false, true)), rng.between(2, 4))
}
