// Puts random modules together, and compares the verdict with what each gets alone.

import nearmiss { Verdict }
import random { Rng }
import ./scripts { recorded }

// The names of its tasks, locks and sites all start with its own.
data Module { name: Text, lines: List<Text>, known_bugs: List<List<Text>> }

// Its tasks nest locks around a ring, and then any two, mostly in a function that may be known.
fn random_module(edit rng: Rng, name: Str) -> Module {
  locks = List.filled_by(rng.between(2, 5), at => "{name}.l{at}")
  task_count = rng.between(1, 5)
  share_rate = [0.0, 0.3][rng.below(2)]
  lines = List.filled_by(locks.size + rng.below(6), at => {
    inner = if at < locks.size { (at + 1) % locks.size } else { rng.below(locks.size) }
    site = "{name}.{if rng.chance(0.95) { "usual" } else { "rare" }}"
    taken = [at % locks.size, inner].map(lock => {
      "+{locks[lock]}{if rng.chance(share_rate) { "/s" } else { "" }}@{site}"
    })

    "{name}.t{rng.below(task_count)}: ( {taken.join(" ")} )"
  })

  Module { name, lines, known_bugs: if rng.chance(0.7) { [["{name}.usual"]] } else { [] } }
}

fn judged(modules: [Module], max_length: Int, prefers_writers: Bool = false) -> Verdict {
  lines = modules.flat_map(module => module.lines)
  known_bugs = modules.flat_map(module => module.known_bugs)
  recorded(lines, prefers_writers).analyze(max_length, known_bugs)
}

test "a search that's too short shows a module that needs just the length that it asks for" {
  var rng = random.new(1), short_count = 0
  for _ in 0..1000 {
    modules = ["a", "b", "c"].map(name => random_module(edit rng, name))
    max_length = rng.between(2, 3)
    verdict = judged(modules, max_length)
    :inconclusive(rest) = verdict else continue
    short_count += 1
    shown = modules.filter(module => {
      rest.example.participants.all(one => one.holds.lock.starts_with(module.name))
    })

    expect judged(shown, max_length) is :inconclusive(alone)
      and alone.length_needed == rest.length_needed
    expect "{verdict}".lines()[0]
      == "This search can't rule out a longer suspect, of up to {rest.length_needed} tasks."
  }

  expect short_count > 50
}

fn passes(verdict: Verdict) -> Bool { verdict is :order(_) | :all_dismissed(_) | :nothing_new(_) }

// The module, with that lock in place of its first.
fn Module.attached_to(self, lock: Str) -> Module {
  Module { ..self, lines: @lines.map(line => line.replace("{@name}.l0", lock)) }
}

fn Module.reads(self, lock: Str) -> Bool { @lines.any(line => line.contains("{lock}/s")) }

fn Module.upgrades(self, lock: Str) -> Bool {
  @lines.any(line => line.contains("( +{lock}/s") and line.contains("+{lock}@"))
}

test "modules that meet at single locks pass together if each passes alone" {
  set_time_limit(120s)
  prefers_writers = each(false, true)
  var rng = random.new(2), pass_count = 0
  for _ in 0..3000 {
    max_length = rng.between(2, 3)
    joints = ["a.l0", ["a.l0", "a.l1", "b.l1"][rng.below(3)]]
    modules = [
      random_module(edit rng, "a"),
      random_module(edit rng, "b").attached_to(joints[0]),
      random_module(edit rng, "c").attached_to(joints[1]),
    ]

    // One module's writer could hold up another's reader, and that would link them.
    if prefers_writers and modules.any(module => joints.any(lock => module.reads(lock))) {
      continue
    }

    if not modules.all(module => passes(judged([module], max_length, prefers_writers))) { continue }
    verdict = judged(modules, max_length, prefers_writers)
    if joints.any(lock => modules.count(module => module.upgrades(lock)) > 1) {
      expect verdict is :suspects(_)
    } else {
      pass_count += 1
      expect passes(verdict)
    }
  }

  expect pass_count > 100
}
