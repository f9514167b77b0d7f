// Runs small programs under every schedule, with no notion of a cycle or a guard. If one schedule
// gets stuck, the trace of a schedule that didn't has to yield a suspect.

import nearmiss { Mode, Recorder }
import random { Rng }

data Claim { lock: Int, mode: Mode }

type Instruction =
  | lock(Claim)
  | unlock(Int)
  | start(Size)
  | join(Size)

  // Takes the results that are in, once there are this many. A poll or a timed wait needs none.
  | collect(Size)

type Program = List<Instruction>

fn random_program(edit rng: Rng, lock_count: Int, share_rate: F64) -> Program {
  var program = Program(), held = List<Int>()
  for _ in 0..rng.between(2, 4) {
    lock = rng.below(lock_count)
    program.push(:lock(Claim {
      lock,
      mode: if rng.chance(share_rate) { :shared } else { :exclusive },
    }))

    held.push(lock)
    if rng.chance(0.25) { program.push(:unlock(held.remove(rng.below(held.size)))) }
  }

  for lock in held { program.push(:unlock(lock)) }
  program
}

fn claims_after(done: [Instruction]) -> List<Claim> {
  var claims = List<Claim>()
  for instruction in done {
    match instruction {
      :lock(wanted) => claims.push(wanted)
      :unlock(lock) =>
        _ = claims.remove(claims.find_last_where(it => it.lock == lock) else panic("held"))
      :start(_) | :join(_) | :collect(_) => {}
    }
  }

  claims
}

// `progress` says how many instructions each task has run.
fn is_started(programs: [Program], progress: [Int], task: Size) -> Bool {
  for other, program in programs {
    if program[progress[other]..].has(:start(task)) { return false }
  }

  true
}

fn next_instruction(programs: [Program], progress: [Int], task: Size) -> Instruction? {
  if is_started(programs, progress, task) { programs[task].get(progress[task]) } else { none }
}

fn ended_tasks(programs: [Program], progress: [Int]) -> List<Int> {
  List.filled_by(programs.size, task => task).filter(task => progress[task] == programs[task].size)
}

fn can_step(programs: [Program], progress: [Int], task: Size) -> Bool {
  next = next_instruction(programs, progress, task) else return false
  if next is :join(other) { return progress[other] == programs[other].size }
  if next is :collect(count) { return ended_tasks(programs, progress).size >= count }
  :lock(wanted) = next else return true
  for other, program in programs {
    if other == task { continue }
    for held in claims_after(program[..progress[other]]) {
      if held.lock == wanted.lock and (held.mode, wanted.mode) != (:shared, :shared) {
        return false
      }
    }
  }

  true
}

// Whether the task is about to read a lock that it doesn't have exclusively, and another task is
// about to write it. That task may have joined the queue by now, or may not have.
fn may_be_behind_a_writer(programs: [Program], progress: [Int], task: Size) -> Bool {
  programs[task].get(progress[task]) is some(:lock(wanted))
    and wanted.mode is :shared
    and not claims_after(programs[task][..progress[task]]).has(Claim { ..wanted, mode: :exclusive })
    and List
      .filled_by(programs.size, other => next_instruction(programs, progress, other))
      .has(some(:lock(Claim { ..wanted, mode: :exclusive })))
}

fn can_get_stuck(programs: [Program], prefers_writers: Bool) -> Bool {
  start = List.filled(programs.size, 0)
  var seen = Set.of([start]), pending: List<List<Int>> = [start]
  while pending.pop() is some(progress) {
    var can_move = false
    for task in 0..programs.size {
      if not can_step(programs, progress, task) { continue }
      if not (prefers_writers and may_be_behind_a_writer(programs, progress, task)) {
        can_move = true
      }

      var next = copy progress
      next[task] += 1
      if seen.add(next) { pending.push(next) }
    }

    if not can_move and progress != programs.map(program => Int(program.size)) { return true }
  }

  false
}

fn record(edit recorder: Recorder, task: Size, instruction: Instruction, site: Str) {
  match instruction {
    :lock(wanted) => recorder.acquire("{task}", "{wanted.lock}", site, wanted.mode)
    :unlock(lock) => recorder.release("{task}", "{lock}")
    :start(other) => recorder.start("{task}", "{other}")
    :join(other) => recorder.join("{task}", "{other}")

    // It's luck which results are in, so README.md says to record no join.
    :collect(_) => {}
  }
}

// The tasks all begin together, and happen to run one at a time.
fn lucky_run(programs: [Program], prefers_writers: Bool) -> Recorder {
  var recorder = Recorder.new(prefers_writers)
  for task in 0..programs.size { recorder.begin("{task}") }
  for task, program in programs {
    for at, instruction in program {
      record(edit recorder, task, instruction, site: "{task}:{at}")
    }

    recorder.finish("{task}")
  }

  recorder
}

test "a program that can deadlock has a suspect, even in a run that didn't" {
  set_time_limit(120s)
  var rng = random.new(2), stuck_count = 0
  for _ in 0..600 {
    programs = List.filled_by(
      rng.between(2, 3),
      _ => random_program(edit rng, lock_count: 4, share_rate: 0.4),
    )
    if not can_get_stuck(programs, prefers_writers: false) { continue }
    stuck_count += 1
    expect lucky_run(programs, prefers_writers: false).analyze(max_length: programs.size)
      is :suspects(_)
  }

  expect stuck_count > 100
}

test "a program that can only deadlock through a queued writer has a suspect with one" {
  set_time_limit(120s)
  var rng = random.new(3), stuck_count = 0
  for _ in 0..600 {
    programs = List.filled_by(
      rng.between(2, 4),
      _ => random_program(edit rng, lock_count: 5, share_rate: 0.75),
    )
    if not can_get_stuck(programs, prefers_writers: true)
        or can_get_stuck(programs, prefers_writers: false) {
      continue
    }

    stuck_count += 1
    expect lucky_run(programs, prefers_writers: true).analyze(max_length: programs.size)
        is :suspects(cycles)
      and cycles.any(cycle => cycle.participants.any(one => one.is_queued()))
  }

  expect stuck_count > 100
}

// Each task but the first is started by an earlier one, at any point. That task may join it later,
// while holding no lock, since a join isn't judged as a wait. A task may run its code twice.
fn random_family(edit rng: Rng) -> List<Program> {
  var programs = List.filled_by(rng.between(2, 3), _ => {
    program = random_program(edit rng, lock_count: 3, share_rate: 0.4)
    if rng.chance(0.3) { program + program } else { program }
  })

  for task in reverse 1..programs.size {
    edit starter = programs[rng.below(task)]
    start_at = rng.below(starter.size + 1)
    starter.insert(start_at, :start(task))
    join_at = rng.between(start_at + 1, starter.size)
    if claims_after(starter[..join_at]).is_empty() { starter.insert(join_at, :join(task)) }
  }

  programs
}

// Records a random schedule, unless it gets stuck. Every site is the same, so that requests repeat.
fn random_run(edit rng: Rng, programs: [Program], prefers_writers: Bool) -> Recorder? {
  var recorder = Recorder.new(prefers_writers), progress = List.filled(programs.size, 0)
  for _ in 0..programs.sum(program => program.size) {
    ready = List
      .filled_by(programs.size, task => Size(task))
      .filter(task => can_step(programs, progress, task))
    task = try rng.choice(ready)
    record(edit recorder, task, programs[task][progress[task]], site: "here")
    progress[task] += 1
  }

  recorder
}

test "starts and joins hide no deadlock that another schedule could reach" {
  set_time_limit(120s)
  prefers_writers = each(false, true)
  var rng = random.new(4), stuck_count = 0, dismissed_count = 0
  for _ in 0..2000 {
    programs = random_family(edit rng)
    recorder = random_run(edit rng, programs, prefers_writers) else continue
    verdict = recorder.analyze(max_length: programs.size)
    if verdict is :all_dismissed(_) { dismissed_count += 1 }
    if not can_get_stuck(programs, prefers_writers) { continue }
    stuck_count += 1
    expect verdict is :suspects(_)
  }

  expect stuck_count > 100 and dismissed_count > 100
}

// Task 0 submits the jobs, and waits in some way before each. At the end it waits for them all.
fn random_pool(edit rng: Rng) -> List<Program> {
  var programs: List<Program> = [[]]
  job_count = rng.between(2, 4)
  for job in 1..=job_count {
    programs.push(random_program(edit rng, lock_count: 4, share_rate: 0.2))
    ended = rng.below(job)
    programs[0].push(if ended > 0 and rng.chance(0.4) { :join(ended) } else { :collect(ended) })
    programs[0].push(:start(job))
  }

  for job in 1..=job_count { programs[0].push(:join(job)) }
  programs[0].append(random_program(edit rng, lock_count: 4, share_rate: 0.2))
  programs
}

test "a pool that's recorded as README.md says hides no deadlock, however it waits for its jobs" {
  set_time_limit(120s)
  var rng = random.new(5), stuck_count = 0, dismissed_count = 0
  for _ in 0..600 {
    programs = random_pool(edit rng)
    recorder = random_run(edit rng, programs, prefers_writers: false) else continue
    verdict = recorder.analyze(max_length: programs.size)
    if verdict is :all_dismissed(_) { dismissed_count += 1 }
    if not can_get_stuck(programs, prefers_writers: false) { continue }
    stuck_count += 1
    expect verdict is :suspects(_)
  }

  expect stuck_count > 50 and dismissed_count > 50
}
