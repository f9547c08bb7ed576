// Expands a dialed name into the addresses to try, with the best first.
part proofs/first_round, proofs/order, proofs/routing, proofs/ties, proofs/two_calls

import zone { LocalTime }
import ./address { Address }
import ./destination { Destination, may_go_to }
import ./directory { Directory, Entry, Target }
import ./lottery { Draw }
import ./response { Contact }
import ./template { Template }
import ./uri { Uri }

pub spec data Call { directory: Directory, start: Size, now: LocalTime, draw: Draw }
spec data Hops { count: Int }

spec fn Call.reaches_within(self, target: Target, hops: Int) -> Bool {
  decreases hops

  if hops <= 0 { return target == :name(@start) }
  any position in 0..@directory.entries.size {
    @reaches_within(:name(position), hops - 1)
      and @directory.entries[position].leads_to(target, @now)
  }
}

// Whether some chain of teams, forwards and fallbacks leads from the dialed name to the target.
pub spec fn Call.reaches(self, target: Target) -> Bool {
  any hops: Hops { @reaches_within(target, hops.count) }
}

spec fn Call.rings_within(self, target: Target, hops: Int) -> Bool {
  decreases hops

  if hops <= 0 { return target == :name(@start) }
  any position in 0..@directory.entries.size {
    @rings_within(:name(position), hops - 1)
      and @directory.entries[position].first_choices(@now).has(target)
  }
}

// Whether teams and forwards lead to the target with no fallback on the way.
pub spec fn Call.rings_first(self, target: Target) -> Bool {
  any hops: Hops { @rings_within(target, hops.count) }
}

// The dialed name, as the directory spells it.
spec fn Call.name(self) -> [u8] {
  entry = @directory.entries.get(@start) else return ""
  entry.name
}

// Whether the call reaches something that becomes this address once the dialed name is filled in.
pub spec fn Call.reaches_address(self, address: Address) -> Bool {
  any listed: Template {
    @reaches(:template(listed)) and listed.gives(address, @name())
  }
}

pub spec fn Call.rings_address_first(self, address: Address) -> Bool {
  any listed: Template {
    @rings_first(:template(listed)) and listed.gives(address, @name())
  }
}

// A tie group is all that the `ring` of one `together` team leads to, and it shares one rank. It's
// known by the position of the outermost such team. Other teams have no tie group.
data Found { template: Template, tie_group: Size? }

// The same, with the dialed name filled in.
data Offer { address: Address, tie_group: Size? }

spec fn are_offers_of(offers: [Offer], found: [Found], name: [u8]) -> Bool {
  offers.size == found.size and every at in 0..found.size {
    found[at].template.gives(offers[at].address, name)
      and offers[at].tie_group == found[at].tie_group
  }
}

// How far the expansion has got. `next_round` has the fallbacks that it has put off.
spec data Progress { found: List<Found>, is_expanded: List<Bool>, next_round: List<Target> }

spec fn Progress.names_left(self) -> Int { @is_expanded.count(is_done => not is_done) }

spec fn Progress.with_expanded(self, position: Size) -> Progress {
  require position < @is_expanded.size

  Progress { ..self, is_expanded: @is_expanded.with_item_at(position, true) }
}

// An entry's first choices, in their order for this call.
spec fn Call.choices(self, entry: Entry) -> [Target] {
  if entry.rings_as(:shared, @now) { entry.drawn_ring(@draw) } else { entry.first_choices(@now) }
}

// The tie group of this name's first choices, if it was met inside `outer`.
spec fn Call.tie_group_under(self, position: Size, outer: Size?) -> Size? {
  if outer is not none { return outer }
  entry = @directory.entries.get(position) else return none
  if entry.rings_as(:together, @now) { position } else { none }
}

// Takes the targets in order. A name that's new is expanded where it stands, and its fallbacks are
// put off until after those of its members.
spec fn Call.visit(self, targets: [Target], tie_group: Size?, before: Progress) -> Progress {
  decreases (before.names_left(), targets.size)
  claim result.names_left() < before.names_left()
    or (result.is_expanded == before.is_expanded and result.next_round == before.next_round)

  target = targets.first() else return before
  match target {
    :template(template) => @visit(targets[1..], tie_group, Progress {
      ..before,
      found: before.found + [Found { template, tie_group }],
    })
    :name(position) => {
      if before.is_expanded.get(position) != false {
        return @visit(targets[1..], tie_group, before)
      }

      entry = @directory.entries.get(position) else return @visit(targets[1..], tie_group, before)
      marked = before.with_expanded(position)
      members = @visit(@choices(entry), @tie_group_under(position, tie_group), marked)
      @visit(targets[1..], tie_group, Progress {
        ..members,
        next_round: members.next_round + entry.fallbacks(@now),
      })
    }
  }
}

spec fn Call.finish(self, progress: Progress) -> [Found] {
  decreases (progress.names_left(), progress.next_round.size)

  if progress.next_round.is_empty() { return progress.found }
  @finish(@visit(progress.next_round, none, Progress { ..progress, next_round: [] }))
}

spec fn Call.at_start(self) -> Progress {
  Progress {
    found: [],
    is_expanded: @directory.entries.map(_ => false),
    next_round: [:name(@start)],
  }
}

// The templates in the order that README.md's "Ranking" gives, with their repeats.
spec fn Call.expansion(self) -> [Found] { @finish(@at_start()) }

pub spec fn has_no_repeats(contacts: [Contact]) -> Bool {
  every i in 0..contacts.size {
    every j in 0..i { contacts[i].address.uri != contacts[j].address.uri }
  }
}

spec fn loses_no_offer(kept: [Contact], offers: [Offer], dialed: Uri) -> Bool {
  every offer in offers {
    offer.address.uri == dialed or any listed in kept { listed.address.uri == offer.address.uri }
  }
}

spec fn best_place(offers: [Offer], uri: Uri) -> Int {
  offers.find_where(offer => offer.address.uri == uri) else offers.size
}

// Whether each address is spelled as it is in its best place among the offers, and they're in the
// order of those places.
spec fn keeps_best_places(kept: [Contact], offers: [Offer]) -> Bool {
  every i in 0..kept.size {
    offers.get(best_place(offers, kept[i].address.uri))?.address == kept[i].address
      and every j in 0..i {
        best_place(offers, kept[j].address.uri) < best_place(offers, kept[i].address.uri)
      }
  }
}

spec fn tie_group_of(contact: Contact, offers: [Offer]) -> Size? {
  (try offers.get(best_place(offers, contact.address.uri))).tie_group
}

// Whether the ranks count up from 0 with no gaps, and neighbors tie just if they're in one group.
spec fn has_ranks_of(kept: [Contact], offers: [Offer]) -> Bool {
  (kept.is_empty() or kept[0].rank == 0) and every i in 1..kept.size {
    tie_group = tie_group_of(kept[i], offers)
    is_tied = tie_group is not none and tie_group == tie_group_of(kept[i - 1], offers)
    kept[i].rank == kept[i - 1].rank + if is_tied { 0 } else { 1 }
  }
}

// Whether the ranks never go back, and only addresses of one tie group ever share one.
spec fn ties_only_in_groups(kept: [Contact], offers: [Offer]) -> Bool {
  every i in 0..kept.size {
    every j in 0..i {
      tie_group = tie_group_of(kept[i], offers)
      kept[j].rank < kept[i].rank
        or (kept[j].rank == kept[i].rank
          and tie_group is not none
          and tie_group == tie_group_of(kept[j], offers))
    }
  }
}

// Whether `offers` is the call's expansion once it's filled in, and `kept` is ranked from that.
spec fn Call.ranks_as(self, kept: [Contact], offers: [Offer], dialed: Uri) -> Bool {
  are_offers_of(offers, @expansion(), @name())
    and loses_no_offer(kept, offers, dialed)
    and keeps_best_places(kept, offers)
    and has_ranks_of(kept, offers)
    and ties_only_in_groups(kept, offers)
}

// Whether these are all the addresses that the call reaches, apart from the dialed URI.
spec fn Call.reaches_just(self, kept: [Contact], dialed: Uri) -> Bool {
  (every listed in kept {
    listed.address.uri != dialed and @reaches_address(listed.address)
  })
    and every address: Address {
      if address.uri != dialed and @reaches_address(address) {
        any listed in kept { listed.address.uri == address.uri }
      }
    }
}

// Whether each address that needs a fallback is listed after, and ranked below, all that need none.
spec fn Call.puts_fallbacks_last(self, kept: [Contact], dialed: Uri) -> Bool {
  every at, later in kept {
    if not @rings_address_first(later.address) {
      (every first in kept {
        if @rings_address_first(first.address) { first.rank < later.rank }
      })
        and every address: Address {
          if address.uri != dialed and @rings_address_first(address) {
            any better in 0..at { kept[better].address.uri == address.uri }
          }
        }
    }
  }
}

// Leaves out the URI that was dialed, since the phone would only come back here with the same
// request (RFC 3261, section 8.3).
pub fn ranked_addresses(
  directory: Directory,
  start: Size,
  now: LocalTime,
  draw: Draw,
  dialed: Uri,
) -> List<Contact> {
  require start < directory.entries.size
  claim terminates
  spec call = Call { directory, start, now, draw }

  // It has all the addresses that the rules lead to, once each, and no others.
  claim call.reaches_just(result, dialed) and has_no_repeats(result)

  // They have the order and the ranks that README.md's "Ranking" gives.
  claim any offers: List<Offer> { call.ranks_as(result, offers, dialed) }

  // No rank is skipped, so there are enough q-values for any reply.
  claim every at, listed in result { listed.rank <= at }

  // No phone is sent back to this server.
  claim every listed in result {
    every own in directory.own_hosts { not may_go_to(listed.address.uri, own) }
  } by {
    is_elsewhere(call, listed.address)
  }

  offers = filled_in(expand(directory, start, now, draw), directory.entries[start].name)
  without_repeats(offers, dialed)
}

// Nobody's voicemail is tried before the rest of the team has rung, or at the same time.
pub proof fn fallbacks_come_last(call: Call, dialed: Uri) {
  require call.start < call.directory.entries.size
  claim if ranked_addresses(call.directory, call.start, call.now, call.draw, dialed) returns kept {
    call.puts_fallbacks_last(kept, dialed)
  }

  prove every kept: List<Contact> {
    every offers: List<Offer> {
      if call.ranks_as(kept, offers, dialed) { call.puts_fallbacks_last(kept, dialed) }
    }
  } by {
    ranking_puts_fallbacks_last(call, offers, kept, dialed)
  }
}

// Nothing ties unless the directory asks for it.
pub proof fn only_together_makes_ties(call: Call, dialed: Uri) {
  require call.start < call.directory.entries.size
  require every entry in call.directory.entries { entry.style is not :together }
  claim if ranked_addresses(call.directory, call.start, call.now, call.draw, dialed) returns kept {
    every at, listed in kept { listed.rank == at }
  }

  prove every kept: List<Contact> {
    every offers: List<Offer> {
      if call.ranks_as(kept, offers, dialed) {
        every at, listed in kept { listed.rank == at }
      }
    }
  } by {
    no_groups_no_ties(call, offers, kept)
  }
}

spec fn differ_only_in_styles(a: Directory, b: Directory) -> Bool {
  a.entries.size == b.entries.size and every at, entry in a.entries {
    other = b.entries[at]
    identical(other, Entry { ..entry, style: other.style, tickets: other.tickets })
  }
}

// Neither styles nor the Call-ID change which addresses are listed.
pub proof fn styles_change_only_order(a: Call, b: Call, dialed: Uri) {
  require differ_only_in_styles(a.directory, b.directory), a.start == b.start, a.now == b.now
  require a.start < a.directory.entries.size
  claim if ranked_addresses(a.directory, a.start, a.now, a.draw, dialed) returns of_a
      and ranked_addresses(b.directory, b.start, b.now, b.draw, dialed) returns of_b {
    every listed in of_a {
      any other in of_b { other.address.uri == listed.address.uri }
    }
  }

  reach_the_same(a, b)
}

spec fn Call.is_alike_at(self, later: LocalTime) -> Bool {
  every entry in @directory.entries {
    entry.is_outside_hours(@now) == entry.is_outside_hours(later)
  }
}

// A request that's sent again gets the same list, unless someone has opened or closed.
pub proof fn same_call_same_ranking(call: Call, later: LocalTime, dialed: Uri) {
  require call.start < call.directory.entries.size, call.is_alike_at(later)
  claim if ranked_addresses(call.directory, call.start, call.now, call.draw, dialed) returns first
      and ranked_addresses(call.directory, call.start, later, call.draw, dialed) returns again {
    first == again
  }

  finish_is_alike(call, later, call.at_start())
}

// A deferred target goes to the back of the queue when its turn comes.
data Step { target: Target, is_deferred: Bool, tie_group: Size? = none }

// Goes depth first through the first choices, then through the fallbacks of all the names that it
// met, then through those names' fallbacks, and so on. A team's fallbacks follow its members' own.
// Each name is expanded only once, which ends loops, and keeps the work linear in the directory.
fn expand(directory: Directory, start: Size, now: LocalTime, draw: Draw) -> List<Found> {
  require start < directory.entries.size
  claim terminates
  spec call = Call { directory, start, now, draw }
  claim every template: Template {
    has_template(result, template) == call.reaches(:template(template))
  }

  claim result == call.expansion()

  proof reaches_start(call)
  var found = List<Found>(), is_expanded = List.filled(directory.entries.size, false)
  var queue = Deque<Step>()
  queue.push_back(Step { target: :name(start), is_deferred: false })
  spec var plan = Plan { steps: [], progress: call.at_start() }
  while queue.pop_front() is some(step) {
    invariant plan.queue() == queue.items() and call.outcome(plan) == call.expansion()
    invariant plan.progress.found == found and plan.progress.is_expanded == is_expanded
    invariant is_expanded.size == directory.entries.size
    invariant every one in found { call.reaches(:template(one.template)) }
    invariant every waiting in queue { call.reaches(waiting.target) }
    invariant every waiting in queue { waiting.target.is_below(directory.entries.size) }
    invariant is_covered(:name(start), found, is_expanded, queue.items())
    invariant every position in 0..directory.entries.size {
      every target: Target {
        if is_expanded[position] and directory.entries[position].leads_to(target, now) {
          is_covered(target, found, is_expanded, queue.items())
        }
      }
    }

    decreases (
      is_expanded.count(is_done => not is_done),
      queue.items().count(waiting => waiting.is_deferred),
      queue.size,
    )

    proof refill_keeps_outcome(call, plan)
    spec plan = plan.refilled()
    prove plan.steps.first() == step
    prove queue.items() == plan.steps[1..] + steps_for(plan.progress.next_round, false, none)
    proof step_keeps_outcome(call, plan)
    spec plan = call.after_step(plan)
    if step.is_deferred {
      queue.push_back(Step { target: step.target, is_deferred: false })
      continue
    }

    match step.target {
      :template(template) => found.push(Found { template, tie_group: step.tie_group })
      :name(position) => if not is_expanded[position] {
        is_expanded[position] = true
        entry = directory.entries[position]
        route = entry.route(now)
        proof reaches_next(call, position)
        push_in_front(edit queue, route.fallbacks, is_deferred: true, tie_group: none)
        tie_group = if step.tie_group is none and route.style is :together {
          position
        } else {
          step.tie_group
        }

        if route.style is :shared {
          push_in_front(edit queue, entry.drawn_ring(draw), is_deferred: false, tie_group)
        } else {
          push_in_front(edit queue, route.first, is_deferred: false, tie_group)
        }
      }
    }
  }

  proof all_are_done(call, found, is_expanded)
  found
}

fn push_in_front(edit queue: Deque<Step>, targets: [Target], is_deferred: Bool, tie_group: Size?) {
  claim queue.items() == steps_for(targets, is_deferred, tie_group) + (old queue).items()
  claim every step: Step {
    queue.items().has(step)
      == ((old queue).items().has(step)
        or (step.is_deferred == is_deferred
          and step.tie_group == tie_group
          and targets.has(step.target)))
  }

  claim every target: Target {
    is_waiting(target, queue.items())
      == (is_waiting(target, (old queue).items()) or targets.has(target))
  }

  for target in reverse targets { queue.push_front(Step { target, is_deferred, tie_group }) }
}

fn filled_in(found: [Found], name: Str) -> List<Offer> {
  claim are_offers_of(result, found, name)

  found.map(one => Offer { address: one.template.filled(name), tie_group: one.tie_group })
}

// Ranks are given as the repeats are dropped, so that those leave no gaps.
fn without_repeats(offers: [Offer], dialed: Uri) -> List<Contact> {
  claim has_no_repeats(result) and loses_no_offer(result, offers, dialed)
  claim keeps_best_places(result, offers) and has_ranks_of(result, offers)
  claim ties_only_in_groups(result, offers)
  claim every kept in result {
    kept.address.uri != dialed and any offer in offers { offer.address == kept.address }
  }

  var seen = Set<read Uri>(), kept = List<Contact>(), last_group: Size? = none
  for at, offer in offers {
    invariant every earlier in kept { best_place(offers, earlier.address.uri) < at }
    invariant every i in 0..at {
      offers[i].address.uri == dialed or seen.has(offers[i].address.uri)
    }

    invariant has_ranks_of(kept, offers) and ties_only_in_groups(kept, offers)
    invariant if kept.last() is some(last) { last_group == tie_group_of(last, offers) }

    if offer.address.uri == dialed or not seen.add(offer.address.uri) { continue }
    is_tied = offer.tie_group is not none and offer.tie_group == last_group
    rank = if kept.last() is some(last) {
      last.rank + if is_tied { 0 } else { 1 }
    } else {
      0
    }

    kept.push(Contact { address: offer.address, rank })
    last_group = offer.tie_group
  }

  kept
}
