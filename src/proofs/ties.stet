// Why no fallback ties with a first choice: a tie group belongs to the round that expands it.
part of routing

// Whether each template that's been added is in this tie group, or one that was expanded meanwhile.
spec fn Call.adds_new_groups(self, before: Progress, after: Progress, tie_group: Size?) -> Bool {
  before.found.is_prefix_of(after.found)
    and (every position: Size {
      if before.has(:name(position)) { after.has(:name(position)) }
    })
    and every at in before.found.size..after.found.size {
      after.found[at].tie_group == tie_group
        or (after.found[at].tie_group is some(position)
          and @is_new_group(position, before)
          and after.has(:name(position)))
    }
}

spec fn Call.is_new_group(self, position: Size, before: Progress) -> Bool {
  not before.has(:name(position)) and @directory.entries.get(position)?.style == :together
}

proof fn visit_adds_new_groups(call: Call, targets: [Target], tie_group: Size?, before: Progress) {
  decreases (before.names_left(), targets.size)
  claim call.adds_new_groups(before, call.visit(targets, tie_group, before), tie_group)

  if targets.first() is some(target) {
    middle = call.visit([target], tie_group, before)
    if call.inner_visit(target, tie_group, before) is some(inner) {
      visit_adds_new_groups(call, inner.targets, inner.tie_group, inner.before)
    }

    prove call.adds_new_groups(before, middle, tie_group)
    visit_adds_new_groups(call, targets[1..], tie_group, middle)
  }
}

proof fn finish_adds_new_groups(call: Call, progress: Progress) {
  decreases (progress.names_left(), progress.next_round.size)
  claim every at in progress.found.size..call.finish(progress).size {
    if call.finish(progress)[at].tie_group is some(position) {
      call.is_new_group(position, progress)
    }
  }

  if not progress.next_round.is_empty() {
    emptied = Progress { ..progress, next_round: [] }
    next = call.visit(progress.next_round, none, emptied)
    visit_adds_new_groups(call, progress.next_round, none, emptied)
    finish_keeps_found(call, next)
    finish_adds_new_groups(call, next)
  }
}

proof fn rounds_share_no_group(call: Call, early: Int, late: Int) {
  require call.start < call.directory.entries.size
  require 0 <= early < call.first_round().found.size <= late < call.expansion().size
  claim call.expansion()[early].tie_group is none
    or call.expansion()[early].tie_group != call.expansion()[late].tie_group

  first_round_comes_first(call)
  visit_adds_new_groups(call, [:name(call.start)], none, Progress {
    ..call.at_start(),
    next_round: [],
  })

  finish_adds_new_groups(call, call.first_round())
}

proof fn outranks_fallback(
  call: Call,
  offers: [Offer],
  kept: [Contact],
  first: Contact,
  later: Contact,
) {
  require call.start < call.directory.entries.size
  require are_offers_of(offers, call.expansion(), call.name())
  require keeps_best_places(kept, offers), ties_only_in_groups(kept, offers)
  require kept.has(first), kept.has(later)
  require call.rings_address_first(first.address), not call.rings_address_first(later.address)
  claim first.rank < later.rank

  first_choice_comes_early(call, offers, first.address)
  first_choice_comes_early(call, offers, later.address)
  early = best_place(offers, first.address.uri)
  late = best_place(offers, later.address.uri)

  // The first round ends between the two.
  prove early < call.first_round().found.size <= late
  rounds_share_no_group(call, early, late)
}

proof fn ranking_puts_fallbacks_last(call: Call, offers: [Offer], kept: [Contact], dialed: Uri) {
  require call.start < call.directory.entries.size
  require call.ranks_as(kept, offers, dialed)
  claim call.puts_fallbacks_last(kept, dialed)

  prove every later in kept {
    every address: Address {
      if call.rings_address_first(address) and not call.rings_address_first(later.address) {
        best_place(offers, address.uri) < best_place(offers, later.address.uri)
      }
    }
  } by {
    precedes_fallback(call, offers, address, later.address)
  }

  prove every first in kept {
    every later in kept {
      if call.rings_address_first(first.address) and not call.rings_address_first(later.address) {
        first.rank < later.rank
      }
    }
  } by {
    outranks_fallback(call, offers, kept, first, later)
  }
}

proof fn no_groups_no_ties(call: Call, offers: [Offer], kept: [Contact]) {
  require are_offers_of(offers, call.expansion(), call.name()), has_ranks_of(kept, offers)
  decreases kept.size
  claim if every entry in call.directory.entries { entry.style is not :together } {
    every at, listed in kept { listed.rank == at }
  }

  finish_adds_new_groups(call, call.at_start())
  if not kept.is_empty() { no_groups_no_ties(call, offers, kept[..kept.size - 1]) }
}
