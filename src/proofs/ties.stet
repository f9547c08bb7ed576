// Why no fallback ties with a first choice: a team's rank belongs to the round that expands it.
part of routing

// Whether each address that's been added has this team, or one that's been expanded meanwhile.
spec fn Call.adds_new_teams(self, before: Progress, after: Progress, team: Size?) -> Bool {
  before.found.is_prefix_of(after.found)
    and (every position: Size {
      if before.has(:name(position)) { after.has(:name(position)) }
    })
    and every at in before.found.size..after.found.size {
      after.found[at].team == team
        or (after.found[at].team is some(position)
          and @is_new_team(position, before)
          and after.has(:name(position)))
    }
}

spec fn Call.is_new_team(self, position: Size, before: Progress) -> Bool {
  not before.has(:name(position)) and @directory.entries.get(position)?.style == :together
}

proof fn visit_adds_new_teams(call: Call, targets: [Target], team: Size?, before: Progress) {
  decreases (before.names_left(), targets.size)
  claim call.adds_new_teams(before, call.visit(targets, team, before), team)

  if targets.first() is some(target) {
    middle = call.visit([target], team, before)
    if target is :name(position)
        and before.is_expanded.get(position) == false
        and call.directory.entries.get(position) is some(entry) {
      marked = Progress { ..before, is_expanded: before.is_expanded.with_item_at(position, true) }
      visit_adds_new_teams(call, call.choices(entry), call.team_under(position, team), marked)
    }

    prove call.adds_new_teams(before, middle, team)
    visit_adds_new_teams(call, targets[1..], team, middle)
  }
}

proof fn finish_adds_new_teams(call: Call, progress: Progress) {
  decreases (progress.names_left(), progress.next_round.size)
  claim every at in progress.found.size..call.finish(progress).size {
    if call.finish(progress)[at].team is some(position) { call.is_new_team(position, progress) }
  }

  if not progress.next_round.is_empty() {
    emptied = Progress { ..progress, next_round: [] }
    next = call.visit(progress.next_round, none, emptied)
    visit_adds_new_teams(call, progress.next_round, none, emptied)
    finish_keeps_found(call, next)
    finish_adds_new_teams(call, next)
  }
}

proof fn rounds_share_no_team(call: Call, early: Int, late: Int) {
  require call.start < call.directory.entries.size
  require 0 <= early < call.first_round().found.size <= late < call.ranking().size
  claim call.ranking()[early].team is none
    or call.ranking()[early].team != call.ranking()[late].team

  first_round_comes_first(call)
  visit_adds_new_teams(call, [:name(call.start)], none, Progress {
    ..call.at_start(),
    next_round: [],
  })

  finish_adds_new_teams(call, call.first_round())
}

proof fn outranks_fallback(
  call: Call,
  offers: [Offer],
  kept: [Contact],
  first: Contact,
  later: Contact,
) {
  require call.start < call.directory.entries.size
  require are_offers_of(offers, call.ranking(), call.name())
  require keeps_best_places(kept, offers), ties_only_teams(kept, offers)
  require kept.has(first), kept.has(later)
  require call.rings_address_first(first.address), not call.rings_address_first(later.address)
  claim first.rank < later.rank

  first_choice_comes_early(call, offers, first.address)
  first_choice_comes_early(call, offers, later.address)
  early = best_place(offers, first.address.uri)
  late = best_place(offers, later.address.uri)

  // The first round ends between the two.
  prove early < call.first_round().found.size <= late
  rounds_share_no_team(call, early, late)
}

proof fn no_teams_no_ties(call: Call, offers: [Offer], kept: [Contact]) {
  require are_offers_of(offers, call.ranking(), call.name()), has_ranks_of(kept, offers)
  decreases kept.size
  claim if every entry in call.directory.entries { entry.style is not :together } {
    every at, listed in kept { listed.rank == at }
  }

  finish_adds_new_teams(call, call.at_start())
  if not kept.is_empty() { no_teams_no_ties(call, offers, kept[..kept.size - 1]) }
}
