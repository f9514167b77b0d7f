// Puts random modules together, and compares the verdict with what each gets alone.

import nearmiss { Verdict }
import random { Rng }
import ./scripts { recorded }

// The names of its tasks, locks and sites all start with its own.
data Module { name: Text, lines: List<Text>, known_bugs: List<List<Text>> }

// Its tasks nest locks around a ring, and then any two, mostly in a function that may be known.
fn random_module(edit rng: Rng, name: Str) -> Module {
  locks = List.filled_by(rng.between(2, 5), at => "{name}.l{at}")
  task_count = rng.between(1, 5)
  share_rate = [0.0, 0.3][rng.below(2)]
  lines = List.filled_by(locks.size + rng.below(6), at => {
    inner = if at < locks.size { (at + 1) % locks.size } else { rng.below(locks.size) }
    site = "{name}.{if rng.chance(0.95) { "usual" } else { "rare" }}"
    taken = [at % locks.size, inner].map(lock => {
      "+{locks[lock]}{if rng.chance(share_rate) { "/s" } else { "" }}@{site}"
    })

    "{name}.t{rng.below(task_count)}: ( {taken.join(" ")} )"
  })

  Module { name, lines, known_bugs: if rng.chance(0.7) { [["{name}.usual"]] } else { [] } }
}

fn judged(modules: [Module], max_length: Int) -> Verdict {
  lines = modules.flat_map(module => module.lines)
  known_bugs = modules.flat_map(module => module.known_bugs)
  recorded(lines.map(line => line[..])).analyze(max_length, known_bugs)
}

test "a search that's too short shows a module that needs just the length that it asks for" {
  var rng = random.new(1), short_count = 0
  for _ in 0..1000 {
    modules = ["a", "b", "c"].map(name => random_module(edit rng, name))
    max_length = rng.between(2, 3)
    verdict = judged(modules, max_length)
    :inconclusive(rest) = verdict else continue
    short_count += 1
    shown = modules.filter(module => {
      rest.example.participants.all(one => one.holds.lock.starts_with(module.name))
    })

    expect judged(shown, max_length) is :inconclusive(alone)
      and alone.length_needed == rest.length_needed
    expect "{verdict}".lines()[0]
      == "This search can't rule out a longer suspect, of up to {rest.length_needed} tasks."
  }

  expect short_count > 50
}
