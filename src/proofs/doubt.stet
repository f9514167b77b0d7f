// Why the search that a doubt asks for settles it.

part of doubt

// Whether the doubt is about one block, which has that bound, and whose sites aren't all one bug's.
pub spec fn bears_out(survey: Survey, doubt: Doubt, bugs: [List<SiteId>]) -> Bool {
  any block in survey.blocks {
    block.length_bound == doubt.length_bound
      and not is_one_bug(block, survey.links, bugs)
      and block.has_links_of(doubt.example, survey.links)
  }
}

// A longer search sees each bug that a shorter one does.
pub proof fn longer_search_sees_more(
  known: KnownBugs,
  short: Survey,
  long: Survey,
  first: Int,
  second: Int,
) {
  require shortest_search <= first <= second and short.agrees_with(long)
  claim if short.find_suspects(first) returns earlier
      and long.find_suspects(second) returns later
      and known.set_aside(earlier) returns before
      and known.set_aside(later) returns after {
    after.seen_bugs.has_all(before.seen_bugs)
  }

  if short.find_suspects(first) returns earlier and long.find_suspects(second) returns later {
    prove every cycle in earlier {
      any same in later {
        every bug in known.bugs { is_covered_by(cycle, bug) == is_covered_by(same, bug) }
      }
    } by {
      prove is_suspect(long.links, cycle)
      prove every same in later {
        if deadlocks.have_same_links(cycle, same) {
          every bug in known.bugs { is_covered_by(cycle, bug) == is_covered_by(same, bug) }
        }
      } by {
        deadlocks.same_links_have_same_sites(cycle, same)
      }
    }
  }
}

// The search that a doubt asks for leaves no doubt.
pub proof fn longer_search_settles_it(
  short: Survey,
  long: Survey,
  first: Int,
  second: Int,
  fewer: List<List<SiteId>>,
  more: List<List<SiteId>>,
) {
  require shortest_search <= first <= second and every bug in fewer { more.has(bug) }
  require if short.refined_to(:hasty) returns ours and long.refined_to(:hasty) returns theirs {
    identical(ours, theirs)
  }

  claim if find_doubt(short, first, fewer) returns some(doubt)
      and find_doubt(long, second, more) returns some(_) {
    second < doubt.length_bound
  }

  if find_doubt(short, first, fewer) returns some(doubt)
      and find_doubt(long, second, more) returns some(left) {
    if short.refined_to(:fine) returns ours and long.refined_to(:fine) returns theirs {
      prove identical(ours, theirs)
      prove ours.is_settled_by(doubt.length_bound, fewer)
      prove ours.is_settled_by(doubt.length_bound, more)
      prove bears_out(ours, left, more)
    }
  }
}
