// Why a ring whose nestings fit a layout stays in one block.

part of layout

pub proof fn ring_stays_in_one_block(layout: Layout, cycle: [Step], timeline: Timeline) {
  require is_ring(cycle, timeline) and every step in cycle { layout.fits(step.link.nesting()) }
  require cycle.size <= Size.max_items()
  claim every a in cycle {
    every b in cycle {
      a.link.is_queued()
        or b.link.is_queued()
        or (layout.block(a.link.nesting()) is some(block)
          and layout.block(b.link.nesting()) == block)
    }
  }

  levels = cycle.map(step => -layout.component_of(step.link.held.lock))
  deadlocks.rises_throughout(levels)
  prove every at, step in cycle {
    levels[at] == levels[0]
      and levels[after(cycle, at)] == levels[0]
      and layout.component_of(step.link.held.lock) == layout.component_of(step.link.wanted.lock)
  }

  numbers = range_list(0, cycle.size).map(at => layout.number_at(cycle, at))
  lowest = numbers.min() else 0

  // To leave the lowest block and come back, the ring would have to pass its joint twice.
  prove every out in 0..cycle.size {
    every back in 0..cycle.size {
      not (numbers[out] == lowest
        and numbers[after(cycle, out)] > lowest
        and numbers[back] > lowest
        and numbers[after(cycle, back)] == lowest)
    }
  } by {
    changes_blocks_at_a_joint(layout, cycle, timeline, out)
    changes_blocks_at_a_joint(layout, cycle, timeline, back)
  }

  never_leaves(numbers, lowest)
  prove every at, step in cycle {
    step.link.is_queued()
      or (numbers[at] == lowest
        and layout.block(step.link.nesting()) is some(block)
        and block == lowest)
  }
}

proof fn changes_blocks_at_a_joint(layout: Layout, cycle: [Step], timeline: Timeline, at: Int) {
  require is_ring(cycle, timeline) and every step in cycle { layout.fits(step.link.nesting()) }
  require 0 <= at < cycle.size and every step in cycle {
    layout.component_of(step.link.held.lock) == layout.component_of(step.link.wanted.lock)
  }

  spec link = cycle[holder_at(cycle, at)].link
  spec ours = layout.number_at(cycle, at)
  spec next = layout.number_at(cycle, after(cycle, at))
  claim not link.is_queued()
  claim ours == next or layout.joints.get(min(ours, next)) == link.wanted.lock

  prove deadlocks.is_held_up_by(cycle[before(cycle, at)].link, cycle[at].link)
  prove deadlocks.is_held_up_by(cycle[at].link, cycle[after(cycle, at)].link)
}

// Numbers around a ring that don't both rise from the lowest and fall to it are all the same.
proof fn never_leaves(numbers: [Int], lowest: Int) {
  require numbers.has(lowest) and every number in numbers { number >= lowest }
  require every out in 0..numbers.size {
    every back in 0..numbers.size {
      not (numbers[out] == lowest
        and numbers[after(numbers, out)] > lowest
        and numbers[back] > lowest
        and numbers[after(numbers, back)] == lowest)
    }
  }

  claim every number in numbers { number == lowest }

  rises = any out in 0..numbers.size {
    numbers[out] == lowest and numbers[after(numbers, out)] > lowest
  }

  // Whichever of the two they don't do, these levels never descend.
  levels = numbers.map(number => Int((number > lowest) == rises))
  prove every at in 1..levels.size { levels[at - 1] <= levels[at] }
}

spec fn Layout.component_of(self, lock: LockId) -> Int {
  if @places.get(lock) is some(place) { Int(place.component) } else { 0 }
}

// The block of the step at that position, or for a queued writer, of the reader behind it.
spec fn Layout.number_at(self, cycle: [Step], at: Int) -> Int {
  step = cycle.get(holder_at(cycle, at)) else return 0
  held = @places.get(step.link.held.lock) else return 0
  wanted = @places.get(step.link.wanted.lock) else return 0
  min(held.block, wanted.block)
}

spec fn holder_at(cycle: [Step], at: Int) -> Int {
  if cycle.get(at) is some(step) and step.link.is_queued() { before(cycle, at) } else { at }
}
