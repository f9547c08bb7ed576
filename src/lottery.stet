// Puts a shared team in an order for one call. It's worked out from the Call-ID, so nothing has to
// be remembered, and a request that's sent again gets the same order.
import random
import xxh

// What an item of a team's `ring` draws with. Items that have the same ticket draw the same lot.
pub data Ticket { seed: u64 }

// `place` is where the item is first listed in that team's `ring`. A name has no colon, so each
// team and place hashes a different text.
pub fn Ticket.new(team: Str, place: Size) -> Ticket { Ticket { seed: xxh.xxh64("{team}:{place}") } }

// A Call-ID can be long, so it's hashed once for all the teams that its call meets.
pub data Draw { seed: u64 }

pub fn Draw.new(call_id: [u8]) -> Draw { Draw { seed: xxh.xxh64(call_id) } }

// The lowest lot goes first.
fn Draw.lot(self, ticket: Ticket) -> u64 {
  var rng = random.new(@seed ^ ticket.seed)
  rng.next()
}

// Returns the tickets' positions, with the winner's first. Those that tie stay in their order.
pub fn Draw.order(self, tickets: [Ticket]) -> List<Size> {
  List.filled_by(tickets.size, at => Size(at)).sorted_by(at => @lot(tickets[at]))
}
