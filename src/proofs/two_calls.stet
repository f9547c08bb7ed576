// Why styles don't change who's reached, and why the time matters only through who's open.
part of routing

proof fn reach_the_same_within(a: Call, b: Call, hops: Int) {
  require differ_only_in_styles(a.directory, b.directory), a.start == b.start, a.now == b.now
  decreases hops
  claim every target: Target {
    a.reaches_within(target, hops) == b.reaches_within(target, hops)
  }

  if hops > 0 { reach_the_same_within(a, b, hops - 1) }
}

proof fn reach_the_same(a: Call, b: Call) {
  require differ_only_in_styles(a.directory, b.directory), a.start == b.start, a.now == b.now
  claim every address: Address {
    if a.reaches_address(address) { b.reaches_address(address) }
  }

  prove every hops: Hops {
    every target: Target {
      a.reaches_within(target, hops.count) == b.reaches_within(target, hops.count)
    }
  } by {
    reach_the_same_within(a, b, hops.count)
  }
}

proof fn visit_is_alike(
  call: Call,
  later: LocalTime,
  targets: [Target],
  tie_group: Size?,
  before: Progress,
) {
  require call.is_alike_at(later)
  decreases (before.names_left(), targets.size)
  claim call.visit(targets, tie_group, before)
    == Call { ..call, now: later }.visit(targets, tie_group, before)

  if targets.first() is some(target) {
    visit_first(call, targets, tie_group, before)
    visit_first(Call { ..call, now: later }, targets, tie_group, before)
    if call.inner_visit(target, tie_group, before) is some(inner) {
      visit_is_alike(call, later, inner.targets, inner.tie_group, inner.before)
    }

    visit_is_alike(call, later, targets[1..], tie_group, call.visit([target], tie_group, before))
  }
}

proof fn finish_is_alike(call: Call, later: LocalTime, progress: Progress) {
  require call.is_alike_at(later)
  decreases (progress.names_left(), progress.next_round.size)
  claim call.finish(progress) == Call { ..call, now: later }.finish(progress)

  if not progress.next_round.is_empty() {
    emptied = Progress { ..progress, next_round: [] }
    visit_is_alike(call, later, progress.next_round, none, emptied)
    finish_is_alike(call, later, call.visit(progress.next_round, none, emptied))
  }
}
