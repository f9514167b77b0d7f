// Runs small programs under every schedule, with no notion of a cycle or a guard. If one schedule
// gets stuck, the trace of a schedule that didn't has to yield a suspect.

import nearmiss { Mode, Recorder }
import random { Rng }

data Claim { lock: Int, mode: Mode }
type Instruction = lock(Claim) | unlock(Int)
type Program = List<Instruction>

fn random_program(edit rng: Rng, lock_count: Int, share_rate: F64) -> Program {
  var program = Program(), held = List<Int>()
  for _ in 0..rng.between(2, 4) {
    lock = rng.below(lock_count)
    program.push(:lock(Claim {
      lock,
      mode: if rng.chance(share_rate) { :shared } else { :exclusive },
    }))

    held.push(lock)
    if rng.chance(0.25) { program.push(:unlock(held.remove(rng.below(held.size)))) }
  }

  for lock in held { program.push(:unlock(lock)) }
  program
}

fn claims_after(done: [Instruction]) -> List<Claim> {
  var claims = List<Claim>()
  for instruction in done {
    match instruction {
      :lock(wanted) => claims.push(wanted)
      :unlock(lock) =>
        _ = claims.remove(claims.find_last_where(it => it.lock == lock) else panic("held"))
    }
  }

  claims
}

// `progress` says how many instructions each task has run.
fn can_step(programs: [Program], progress: [Int], task: Size) -> Bool {
  next = programs[task].get(progress[task]) else return false
  :lock(wanted) = next else return true
  for other, program in programs {
    if other == task { continue }
    for held in claims_after(program[..progress[other]]) {
      if held.lock == wanted.lock and (held.mode, wanted.mode) != (:shared, :shared) {
        return false
      }
    }
  }

  true
}

// Whether the task is about to read a lock that it doesn't have exclusively, and another task is
// about to write it. That task may have joined the queue by now, or may not have.
fn may_be_behind_a_writer(programs: [Program], progress: [Int], task: Size) -> Bool {
  programs[task].get(progress[task]) is some(:lock(wanted))
    and wanted.mode is :shared
    and not claims_after(programs[task][..progress[task]]).has(Claim { ..wanted, mode: :exclusive })
    and List
      .filled_by(programs.size, other => programs[other].get(progress[other]))
      .has(some(:lock(Claim { ..wanted, mode: :exclusive })))
}

fn can_get_stuck(programs: [Program], prefers_writers: Bool) -> Bool {
  start = List.filled(programs.size, 0)
  var seen = Set.of([start]), pending: List<List<Int>> = [start]
  while pending.pop() is some(progress) {
    var can_move = false
    for task in 0..programs.size {
      if not can_step(programs, progress, task) { continue }
      if not (prefers_writers and may_be_behind_a_writer(programs, progress, task)) {
        can_move = true
      }

      var next = copy progress
      next[task] += 1
      if seen.add(next) { pending.push(next) }
    }

    if not can_move and progress != programs.map(program => Int(program.size)) { return true }
  }

  false
}

// The tasks all begin together, and happen to run one at a time.
fn lucky_run(programs: [Program], prefers_writers: Bool) -> Recorder {
  var recorder = Recorder.new(prefers_writers)
  for task in 0..programs.size { recorder.begin("{task}") }
  for task, program in programs {
    for at, instruction in program {
      match instruction {
        :lock(wanted) => recorder.acquire("{task}", "{wanted.lock}", "{task}:{at}", wanted.mode)
        :unlock(lock) => recorder.release("{task}", "{lock}")
      }
    }

    recorder.finish("{task}")
  }

  recorder
}

test "a program that can deadlock has a suspect, even in a run that didn't" {
  set_time_limit(120s)
  var rng = random.new(2), stuck_count = 0
  for _ in 0..600 {
    programs = List.filled_by(
      rng.between(2, 3),
      _ => random_program(edit rng, lock_count: 4, share_rate: 0.4),
    )
    if not can_get_stuck(programs, prefers_writers: false) { continue }
    stuck_count += 1
    expect lucky_run(programs, prefers_writers: false).analyze(max_length: programs.size)
      is :suspects(_)
  }

  expect stuck_count > 100
}

test "a program that can only deadlock through a queued writer has a suspect with one" {
  set_time_limit(120s)
  var rng = random.new(3), stuck_count = 0
  for _ in 0..600 {
    programs = List.filled_by(
      rng.between(2, 4),
      _ => random_program(edit rng, lock_count: 5, share_rate: 0.75),
    )
    if not can_get_stuck(programs, prefers_writers: true)
        or can_get_stuck(programs, prefers_writers: false) {
      continue
    }

    stuck_count += 1
    expect lucky_run(programs, prefers_writers: true).analyze(max_length: programs.size)
        is :suspects(cycles)
      and cycles.any(cycle => cycle.participants.any(one => one.is_queued()))
  }

  expect stuck_count > 100
}
