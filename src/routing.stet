// Expands a dialed name into the addresses to try, with the best first.
import zone { LocalTime }
import ./directory { Directory, Target }
import ./uri { Address, Uri }

pub spec fn has_no_repeats(addresses: [Address]) -> Bool {
  every i in 0..addresses.size {
    every j in 0..i { addresses[i].uri != addresses[j].uri }
  }
}

// Leaves out the URI that was dialed, since the phone would only come back here with the same
// request (RFC 3261, section 8.3).
pub fn ranked_addresses(
  directory: Directory,
  start: Size,
  now: LocalTime,
  dialed: Uri,
) -> List<Address> {
  require start < directory.entries.size
  claim terminates
  claim has_no_repeats(result)
  claim every address in result { address.uri != dialed }

  without_repeats(expand(directory, start, now), dialed)
}

// A deferred target goes to the back of the queue when its turn comes.
data Step { target: Target, is_deferred: Bool }

// Goes depth first through the first choices, then through the fallbacks of all the names that it
// met, then through those names' fallbacks, and so on. A team's fallbacks follow its members' own.
// Each name is expanded only once, which ends loops, and keeps the work linear in the directory.
fn expand(directory: Directory, start: Size, now: LocalTime) -> List<Address> {
  require start < directory.entries.size
  claim terminates

  var found = List<Address>(), is_expanded = List.filled(directory.entries.size, false)
  var queue = Deque<Step>()
  queue.push_back(Step { target: :name(start), is_deferred: false })
  while queue.pop_front() is some(step) {
    decreases (
      is_expanded.count(is_done => not is_done),
      queue.items().count(waiting => waiting.is_deferred),
      queue.size,
    )

    if step.is_deferred {
      queue.push_back(Step { target: step.target, is_deferred: false })
      continue
    }

    match step.target {
      :address(address) => found.push(address)
      :name(position) => if not is_expanded[position] {
        is_expanded[position] = true
        route = directory.entries[position].route(now)
        for target in reverse route.fallbacks {
          queue.push_front(Step { target, is_deferred: true })
        }

        for target in reverse route.first { queue.push_front(Step { target, is_deferred: false }) }
      }
    }
  }

  found
}

// An address keeps the best of its ranks.
fn without_repeats(addresses: [Address], dialed: Uri) -> List<Address> {
  claim has_no_repeats(result)
  claim every kept in result { kept.uri != dialed and addresses.has(kept) }
  claim every address in addresses {
    address.uri == dialed or any kept in result { kept.uri == address.uri }
  }

  var seen = Set<Uri>(), kept = List<Address>()
  for address in addresses {
    if address.uri != dialed and seen.add(address.uri) { kept.push(address) }
  }

  kept
}
