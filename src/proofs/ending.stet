// The search ends, since each round but the last finds a pair of tasks that wasn't known before.
part of search

spec fn has_new_pair(preemptors: [BitSet], earlier: [BitSet], all: [Task]) -> Bool {
  any started in all { has_new_rival(preemptors, earlier, started, all) }
}

spec fn has_new_rival(
  preemptors: [BitSet],
  earlier: [BitSet],
  started: Task,
  rivals: [Task],
) -> Bool {
  any rival in rivals {
    is_known(preemptors, rival.id, started.id) and not is_known(earlier, rival.id, started.id)
  }
}

spec fn unknown_rivals(preemptors: [BitSet], started: Task, rivals: [Task]) -> Int {
  rivals.count(rival => not is_known(preemptors, rival.id, started.id))
}

spec fn unknown_pairs(preemptors: [BitSet], all: [Task]) -> Int {
  all.sum(started => unknown_rivals(preemptors, started, all))
}

proof fn fewer_pairs_are_unknown(preemptors: [BitSet], earlier: [BitSet], all: [Task]) {
  require knows_all_of(preemptors, earlier), has_new_pair(preemptors, earlier, all)

  claim 0 <= unknown_pairs(preemptors, all) < unknown_pairs(earlier, all)

  prove every started in all {
    unknown_rivals(preemptors, started, all) <= unknown_rivals(earlier, started, all)
      and if has_new_rival(preemptors, earlier, started, all) {
        unknown_rivals(preemptors, started, all) < unknown_rivals(earlier, started, all)
      }
  }
}
