// Takes the dead ends out of a block.
//
// A request is a dead end if it's dismissed beside everything that it could wait for, apart from
// other dead ends. A link or a task that has nothing else counts for as little as if it were never
// recorded.

import ./blocks { Block, are_among }
import ./budget { Budget }
import ./deadlocks
import ./groups { GroupId, Groups }
import ./links { LinkId, Links }
import ./locks { Step, TaskId }
import ./waits { Waits }

type Sieve {
  // The groups that are known to have only dead ends.
  dead: Set<GroupId> = Set(),

  // The requests that have been followed. Each is dead, or leads to a cycle, or is being followed
  // now.
  followed: Set<GroupId> = Set(),

  // The tasks of some requests that lead to a cycle. More than `enough` would make no difference.
  tasks: Set<TaskId> = Set(),
  enough: Size,
  budget: Budget,
}

// Some may be left if the budget is used up.
pub fn without_dead_ends(block: Block, edit links: Links, edit budget: Budget) -> Block {
  proved require block.is_in(links)
  claim links.extends(old links) and result.is_in(links)
  claim every cycle: List<Step> {
    if links.is_ring(cycle) and block.has_room_for(cycle, links) {
      result.has_room_for(cycle, links)
    }
  }

  waits = Waits.of(block.ids, edit links)
  var sieve = Sieve { enough: block.length_bound, budget }, ids = List<LinkId>()
  for at, id in block.ids {
    invariant sieve.is_sound(waits, links.groups) and sieve.enough == block.length_bound
    invariant every kept in ids { kept < links.count() }
    invariant every done in block.ids[..at] {
      every request in links.groups.requests(links.group(done)) {
        if waits.is_needed(request, links.groups) { ids.has(done) and sieve.counts(request.task) }
      }
    }

    if sieve.sift(links.group(id), is_kept: false, waits, links.groups) { ids.push(id) }
  }

  prove every cycle: List<Step> {
    if links.is_ring(cycle) and block.has_room_for(cycle, links) {
      are_among(cycle, ids, links) and cycle.size <= sieve.tasks.size
    }
  } by {
    prove waits.has_ring(cycle, links.groups)
    prove every step in cycle { waits.is_needed(step.request, links.groups) }
    prove every step in cycle { sieve.counts(step.request.task) }
    deadlocks.needs_a_task_for_each_step(cycle, links.timeline(), sieve.tasks)
  }

  budget = sieve.budget
  Block.new(ids, links).limited_to(sieve.tasks.size)
}

// Returns whether the link is kept, after this part of its group. Requests are only followed while
// they could make a difference: by keeping the link, or by adding a task.
// allow(deep-input): each call takes one of the group's halves.
fn Sieve.sift(edit self, group: GroupId, is_kept: Bool, waits: Waits, groups: Groups) -> Bool {
  decreases group
  proved require @is_sound(waits, groups) and group < groups.count()
  proved require every request in groups.requests(group) {
    request.wait() == groups.requests(group)[0].wait()
  }

  claim terminates
  claim @is_sound(waits, groups) and @enough == old @enough and (result or not is_kept)
  claim every task: TaskId { @counts(task) or not (old self).counts(task) }
  claim every request in groups.requests(group) {
    if waits.is_needed(request, groups) { result and @counts(request.task) }
  }

  task = groups.only_task(group)
  if is_kept and (@tasks.size >= @enough or task is some(only) and @tasks.has(only)) { return true }
  if groups.halves(group) is some((left, right)) {
    if waits.find_holder(group, edit @dead, edit @budget, groups) is none { return is_kept }
    return @sift(right, @sift(left, is_kept, waits, groups), waits, groups)
  }

  @follow(group, waits, groups)
  if @dead.has(group) { return is_kept }
  @tasks.add(task else never)
  true
}

// Follows waits from the request, depth first, until it meets a cycle or the request is dead.
fn Sieve.follow(edit self, first: GroupId, waits: Waits, groups: Groups) {
  proved require @is_sound(waits, groups)
    and first < groups.count()
    and groups.requests(first).size == 1
  claim terminates
  claim @is_sound(waits, groups) and @enough == old @enough and identical(@tasks, old @tasks)

  if not @followed.add(first) { return }
  var path: List<GroupId> = [first]
  while path.pop() is some(waiter) {
    decreases 2 * (groups.count() - @followed.size) + path.size
    invariant @is_sound(waits, groups)
    invariant every group in path { group < groups.count() and groups.requests(group).size == 1 }

    proof pigeonhole_in_range(@followed.keys(), group => group, 0, groups.count())
    if waits.find_holder(waiter, edit @dead, edit @budget, groups) is some(holder) {
      if not @followed.add(holder) { return }
      path.extend([waiter, holder])
    } else {
      @dead.add(waiter)
    }
  }
}

spec fn Sieve.is_sound(self, waits: Waits, groups: Groups) -> Bool {
  waits.is_in(groups)
    and waits.are_needless(@dead, groups)
    and every group in @followed { group < groups.count() }
}

spec fn Sieve.counts(self, task: TaskId) -> Bool { @tasks.size >= @enough or @tasks.has(task) }
