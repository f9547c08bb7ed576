// Why the expansion begins with all the templates that need no fallback, and no others.
part of routing

spec fn Progress.has(self, target: Target) -> Bool { is_done(target, @found, @is_expanded) }

// Nothing is forgotten, and a name is only expanded along with all of its first choices.
spec fn Call.is_continued(self, before: Progress, after: Progress) -> Bool {
  before.found.is_prefix_of(after.found)
    and after.is_expanded.size == before.is_expanded.size
    and (every target: Target {
      if before.has(target) { after.has(target) }
    })
    and every position, entry in @directory.entries {
      if after.has(:name(position)) and not before.has(:name(position)) {
        every target in entry.first_choices(@now) { after.has(target) }
      }
    }
}

proof fn visit_misses_nothing(call: Call, targets: [Target], tie_group: Size?, before: Progress) {
  require before.is_expanded.size == call.directory.entries.size
  require every target in targets { target.is_below(call.directory.entries.size) }
  decreases (before.names_left(), targets.size)
  claim call.is_continued(before, call.visit(targets, tie_group, before))
  claim every target in targets { call.visit(targets, tie_group, before).has(target) }

  if targets.first() is some(target) {
    visit_first(call, targets, tie_group, before)
    middle = call.visit([target], tie_group, before)
    if call.inner_visit(target, tie_group, before) is some(inner) {
      visit_misses_nothing(call, inner.targets, inner.tie_group, inner.before)
      prove every other: Target {
        inner.before.has(other) == (before.has(other) or other == target)
      }
    }

    prove call.is_continued(before, middle) and middle.has(target)
    visit_misses_nothing(call, targets[1..], tie_group, middle)
  }
}

proof fn visit_adds_no_fallback(
  call: Call,
  targets: [Target],
  tie_group: Size?,
  before: Progress,
  hops: Hops,
) {
  require every target in targets { call.rings_within(target, hops.count) }
  require every one in before.found { call.rings_first(:template(one.template)) }
  decreases (before.names_left(), targets.size)
  claim every one in call.visit(targets, tie_group, before).found {
    call.rings_first(:template(one.template))
  }

  if targets.first() is some(target) {
    if call.inner_visit(target, tie_group, before) is some(inner) {
      further = Hops { count: max(hops.count, 0) + 1 }
      visit_adds_no_fallback(call, inner.targets, inner.tie_group, inner.before, further)
    }

    visit_adds_no_fallback(
      call,
      targets[1..],
      tie_group,
      call.visit([target], tie_group, before),
      hops,
    )
  }
}

proof fn visit_keeps_found(call: Call, targets: [Target], tie_group: Size?, before: Progress) {
  decreases (before.names_left(), targets.size)
  claim before.found.is_prefix_of(call.visit(targets, tie_group, before).found)

  if targets.first() is some(target) {
    if call.inner_visit(target, tie_group, before) is some(inner) {
      visit_keeps_found(call, inner.targets, inner.tie_group, inner.before)
    }

    visit_keeps_found(call, targets[1..], tie_group, call.visit([target], tie_group, before))
  }
}

proof fn finish_keeps_found(call: Call, progress: Progress) {
  decreases (progress.names_left(), progress.next_round.size)
  claim progress.found.is_prefix_of(call.finish(progress))

  if not progress.next_round.is_empty() {
    emptied = Progress { ..progress, next_round: [] }
    visit_keeps_found(call, progress.next_round, none, emptied)
    finish_keeps_found(call, call.visit(progress.next_round, none, emptied))
  }
}

spec fn Call.first_round(self) -> Progress {
  @visit([:name(@start)], none, Progress { ..@at_start(), next_round: [] })
}

proof fn first_round_has(call: Call, hops: Int) {
  require call.start < call.directory.entries.size
  decreases hops
  claim every target: Target {
    if call.rings_within(target, hops) { call.first_round().has(target) }
  }

  visit_misses_nothing(call, [:name(call.start)], none, Progress {
    ..call.at_start(),
    next_round: [],
  })

  if hops > 0 { first_round_has(call, hops - 1) }
}

proof fn first_round_comes_first(call: Call) {
  require call.start < call.directory.entries.size
  claim call.first_round().found.is_prefix_of(call.expansion())
  claim every template: Template {
    call.first_round().has(:template(template)) == call.rings_first(:template(template))
  }

  finish_keeps_found(call, call.first_round())
  visit_adds_no_fallback(
    call,
    [:name(call.start)],
    none,
    Progress { ..call.at_start(), next_round: [] },
    Hops { count: 0 },
  )
  prove every hops: Hops {
    every target: Target {
      if call.rings_within(target, hops.count) { call.first_round().has(target) }
    }
  } by {
    first_round_has(call, hops.count)
  }
}

// An address needs no fallback just if its best place is in the first round.
proof fn first_choice_comes_early(call: Call, offers: [Offer], address: Address) {
  require call.start < call.directory.entries.size
  require are_offers_of(offers, call.expansion(), call.name())

  spec place = best_place(offers, address.uri)
  claim if call.rings_address_first(address) { place < call.first_round().found.size }
  claim if place < call.first_round().found.size and offers.get(place)?.address == address {
    call.rings_address_first(address)
  }

  first_round_comes_first(call)
  early = call.first_round().found
  prove every at in 0..early.size {
    early[at].template.gives(offers[at].address, call.name())
      and call.rings_first(:template(early[at].template))
  }

  prove every at in 0..early.size {
    if early[at].template.gives(address, call.name()) { offers[at].address.uri == address.uri }
  }
}

proof fn precedes_fallback(call: Call, offers: [Offer], first: Address, later: Address) {
  require call.start < call.directory.entries.size
  require are_offers_of(offers, call.expansion(), call.name())
  require offers.get(best_place(offers, later.uri))?.address == later
  require call.rings_address_first(first), not call.rings_address_first(later)
  claim best_place(offers, first.uri) < best_place(offers, later.uri)

  first_choice_comes_early(call, offers, first)
  first_choice_comes_early(call, offers, later)
}
