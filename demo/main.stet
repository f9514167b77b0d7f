// A bank whose test run passes, although its transfers could deadlock, and three ways to mend it.

import nearmiss { Recorder, Verdict }

table Design  | title: Str {
  naive       | "Each transfer locks the payer, and then the payee"
  guarded     | "Each transfer first takes one lock on the whole bank"
  backing_off | "Each transfer only tries for the payee's lock"
  sorted      | "Each transfer locks its accounts in alphabetical order"
}

fn main() {
  for design in Design.all { Console.print("## {design.title}\n{judge(design)}\n") }
}

// Three tellers are at work together. In this run their transfers happened not to overlap.
fn judge(design: Design) -> Verdict {
  var recorder = Recorder.new()
  transfer(edit recorder, design, "teller 1", payer: "ann", payee: "bob")
  transfer(edit recorder, design, "teller 2", payer: "bob", payee: "cy")
  transfer(edit recorder, design, "teller 3", payer: "cy", payee: "ann")
  recorder.analyze(max_length: 3)
}

// Records what a transfer does with its locks. A real program would do this in its lock wrapper.
fn transfer(edit recorder: Recorder, design: Design, teller: Str, payer: Str, payee: Str) {
  (first, second) = if design is :sorted and payee < payer {
    (payee, payer)
  } else {
    (payer, payee)
  }

  if design is :guarded { recorder.acquire(teller, "bank", site: "transfer:10") }
  recorder.acquire(teller, first, site: "transfer:11")
  if design is :backing_off {
    recorder.try_acquire(teller, second, site: "transfer:12", succeeded: true)
  } else {
    recorder.acquire(teller, second, site: "transfer:12")
  }

  recorder.release(teller, second)
  recorder.release(teller, first)
  if design is :guarded { recorder.release(teller, "bank") }
}
