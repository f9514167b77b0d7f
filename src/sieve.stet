// The second and more thorough way to leave out harmless requests. isolation.stet has the first,
// and says why both are needed.
//
// A request is a *dead end* if it's dismissed beside everything that it could wait for, apart from
// other dead ends. So it's in no ring. A link or a task that has nothing else counts for as little
// as if it were never recorded.

import ./blocks { Block, are_among }
import ./budget { Budget }
import ./deadlocks
import ./groups { GroupId, Groups }
import ./links { LinkId, Links }
import ./locks { Step, TaskId }
import ./waits { Waits }

type Sieve {
  // The groups that are known to have only dead ends.
  dead_ends: Set<GroupId> = Set(),

  // The requests that have been followed. Each is a dead end, or leads to a cycle, or is being
  // followed now.
  followed: Set<GroupId> = Set(),

  // The links that have a request which leads to a cycle, in the order that they were sifted.
  kept: List<LinkId> = [],

  // The tasks of some requests that lead to a cycle. More than `enough` would make no difference.
  tasks: Set<TaskId> = Set(),
  enough: Size,
  budget: Budget,
}

// Takes the dead ends out of a block. Some may be left if the budget is used up.
pub fn without_dead_ends(block: Block, edit links: Links, edit budget: Budget) -> Block {
  proved require block.is_in(links)
  claim links.extends(old links) and result.is_in(links)
  claim every cycle: List<Step> {
    if links.is_ring(cycle) and block.has_room_for(cycle, links) {
      result.has_room_for(cycle, links)
    }
  }

  waits = Waits.of(block.ids, edit links)
  var sieve = Sieve { enough: block.length_bound, budget }
  for at, id in block.ids {
    invariant sieve.is_sound(waits, links.groups) and sieve.enough == block.length_bound
    invariant every kept in sieve.kept { kept < links.count() }
    invariant every done in block.ids[..at] {
      every request in links.groups.requests(links.group(done)) {
        if waits.is_in_a_ring(request, links.groups) {
          sieve.kept.has(done) and sieve.counts(request.task)
        }
      }
    }

    sieve.sift(id, links.group(id), waits, links.groups)
  }

  prove every cycle: List<Step> {
    if links.is_ring(cycle) and block.has_room_for(cycle, links) {
      are_among(cycle, sieve.kept, links) and cycle.size <= sieve.tasks.size
    }
  } by {
    prove waits.has_ring(cycle, links.groups)
    prove every step in cycle { waits.is_in_a_ring(step.request, links.groups) }
    prove every step in cycle { sieve.counts(step.request.task) }
    deadlocks.needs_a_task_for_each_step(cycle, links.timeline(), sieve.tasks)
  }

  budget = sieve.budget

  // Each link of a ring needs a task of its own.
  Block.new(take sieve.kept, links).limited_to(length: sieve.tasks.size)
}

// Keeps the link, and notes the task, for each request in this part of the link's group that isn't
// a dead end. Requests are only followed while that could make a difference.
// allow(deep-input): each call takes one of the group's halves.
fn Sieve.sift(edit self, link: LinkId, group: GroupId, waits: Waits, groups: Groups) {
  decreases group
  proved require @is_sound(waits, groups) and group < groups.count()
  proved require every request in groups.requests(group) {
    request.wait() == groups.requests(group)[0].wait()
  }

  claim terminates
  claim @is_sound(waits, groups) and @enough == old @enough
  claim every id in old @kept { @kept.has(id) }
  claim every id in @kept { id == link or (old @kept).has(id) }
  claim every task: TaskId { @counts(task) or not (old self).counts(task) }
  claim every request in groups.requests(group) {
    if waits.is_in_a_ring(request, groups) { @kept.has(link) and @counts(request.task) }
  }

  task = groups.only_task(group)
  is_kept = @kept.last() == link
  if is_kept and (@tasks.size >= @enough or task is some(only) and @tasks.has(only)) { return }
  if groups.halves(group) is some((left, right)) {
    if waits.find_holder(group, edit @dead_ends, edit @budget, groups) is none { return }
    @sift(link, left, waits, groups)
    @sift(link, right, waits, groups)
    return
  }

  @follow(group, waits, groups)
  if @dead_ends.has(group) { return }
  if not is_kept { @kept.push(link) }
  @tasks.add(task else never)
}

// Follows waits from the request, depth first, until it meets a cycle or the request is a dead end.
fn Sieve.follow(edit self, first: GroupId, waits: Waits, groups: Groups) {
  proved require @is_sound(waits, groups)
    and first < groups.count()
    and groups.requests(first).size == 1
  claim terminates
  claim @is_sound(waits, groups) and @enough == old @enough
  claim identical(@tasks, old @tasks) and identical(@kept, old @kept)

  if not @followed.add(first) { return }
  var path: List<GroupId> = [first]
  while path.pop() is some(waiter) {
    decreases 2 * (groups.count() - @followed.size) + path.size
    invariant @is_sound(waits, groups)
    invariant every group in path { group < groups.count() and groups.requests(group).size == 1 }

    proof pigeonhole_in_range(@followed.keys(), group => group, 0, groups.count())
    if waits.find_holder(waiter, edit @dead_ends, edit @budget, groups) is some(holder) {
      if not @followed.add(holder) { return }
      path.extend([waiter, holder])
    } else {
      @dead_ends.add(waiter)
    }
  }
}

spec fn Sieve.is_sound(self, waits: Waits, groups: Groups) -> Bool {
  waits.is_in(groups)
    and waits.are_in_no_ring(@dead_ends, groups)
    and every group in @followed { group < groups.count() }
}

spec fn Sieve.counts(self, task: TaskId) -> Bool { @tasks.size >= @enough or @tasks.has(task) }
