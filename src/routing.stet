// Expands a dialed name into the addresses to try, with the best first.
part proofs/routing

import zone { LocalTime }
import ./directory { Directory, Target }
import ./uri { Address, Uri }

pub spec data Call { directory: Directory, start: Size, now: LocalTime }
spec data Hops { count: Int }

spec fn Call.reaches_within(self, target: Target, hops: Int) -> Bool {
  decreases hops

  if hops <= 0 { return target == :name(@start) }
  any position in 0..@directory.entries.size {
    @reaches_within(:name(position), hops - 1)
      and @directory.entries[position].leads_to(target, @now)
  }
}

// Whether some chain of teams, forwards and fallbacks leads from the dialed name to the target.
pub spec fn Call.reaches(self, target: Target) -> Bool {
  any hops: Hops { @reaches_within(target, hops.count) }
}

pub spec fn has_no_repeats(addresses: [Address]) -> Bool {
  every i in 0..addresses.size {
    every j in 0..i { addresses[i].uri != addresses[j].uri }
  }
}

// Leaves out the URI that was dialed, since the phone would only come back here with the same
// request (RFC 3261, section 8.3).
pub fn ranked_addresses(
  directory: Directory,
  start: Size,
  now: LocalTime,
  dialed: Uri,
) -> List<Address> {
  require start < directory.entries.size
  claim terminates
  claim has_no_repeats(result)
  claim every address in result {
    address.uri != dialed and Call { directory, start, now }.reaches(:address(address))
  }

  claim every address: Address {
    if address.uri != dialed and Call { directory, start, now }.reaches(:address(address)) {
      any listed in result { listed.uri == address.uri }
    }
  }

  without_repeats(expand(directory, start, now), dialed)
}

// A deferred target goes to the back of the queue when its turn comes.
data Step { target: Target, is_deferred: Bool }

// Goes depth first through the first choices, then through the fallbacks of all the names that it
// met, then through those names' fallbacks, and so on. A team's fallbacks follow its members' own.
// Each name is expanded only once, which ends loops, and keeps the work linear in the directory.
fn expand(directory: Directory, start: Size, now: LocalTime) -> List<Address> {
  require start < directory.entries.size
  claim terminates
  spec call = Call { directory, start, now }
  claim every address: Address { result.has(address) == call.reaches(:address(address)) }

  proof reaches_start(call)
  var found = List<Address>(), is_expanded = List.filled(directory.entries.size, false)
  var queue = Deque<Step>()
  queue.push_back(Step { target: :name(start), is_deferred: false })
  while queue.pop_front() is some(step) {
    invariant is_expanded.size == directory.entries.size
    invariant every address in found { call.reaches(:address(address)) }
    invariant every waiting in queue { call.reaches(waiting.target) }
    invariant every waiting in queue { waiting.target.is_below(directory.entries.size) }
    invariant is_covered(:name(start), found, is_expanded, queue.items())
    invariant every position in 0..directory.entries.size {
      every target: Target {
        if is_expanded[position] and directory.entries[position].leads_to(target, now) {
          is_covered(target, found, is_expanded, queue.items())
        }
      }
    }

    decreases (
      is_expanded.count(is_done => not is_done),
      queue.items().count(waiting => waiting.is_deferred),
      queue.size,
    )

    if step.is_deferred {
      queue.push_back(Step { target: step.target, is_deferred: false })
      continue
    }

    match step.target {
      :address(address) => found.push(address)
      :name(position) => if not is_expanded[position] {
        is_expanded[position] = true
        route = directory.entries[position].route(now)
        proof reaches_next(call, position)
        push_in_front(edit queue, route.fallbacks, is_deferred: true)
        push_in_front(edit queue, route.first, is_deferred: false)
      }
    }
  }

  proof all_are_done(call, found, is_expanded)
  found
}

fn push_in_front(edit queue: Deque<Step>, targets: [Target], is_deferred: Bool) {
  claim every step: Step {
    queue.items().has(step)
      == ((old queue).items().has(step)
        or (step.is_deferred == is_deferred and targets.has(step.target)))
  }

  for target in reverse targets { queue.push_front(Step { target, is_deferred }) }
}

// An address keeps the best of its ranks.
fn without_repeats(addresses: [Address], dialed: Uri) -> List<Address> {
  claim has_no_repeats(result)
  claim every kept in result { kept.uri != dialed and addresses.has(kept) }
  claim every address in addresses {
    address.uri == dialed or any kept in result { kept.uri == address.uri }
  }

  var seen = Set<Uri>(), kept = List<Address>()
  for address in addresses {
    if address.uri != dialed and seen.add(address.uri) { kept.push(address) }
  }

  kept
}
