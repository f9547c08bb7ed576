// Puts a shared team in an order for one call. It's worked out from the Call-ID, so nothing has to
// be remembered, and a request that's sent again gets the same order.
import random
import xxh

pub type Share = Int where 1 <= it <= 10

// What an item of a team's `ring` draws with. Items that have the same ticket draw the same lot.
pub data Ticket { seed: u64, share: Share }

// `place` is where the item is first listed in that team's `ring`. A name has no colon, so each
// team and place hashes a different text.
pub fn Ticket.new(team: Str, place: Size, share: Share) -> Ticket {
  Ticket { seed: xxh.xxh64("{team}:{place}"), share }
}

// A Call-ID can be long, so it's hashed once for all the teams that its call meets.
pub data Draw { seed: u64 }

pub fn Draw.new(call_id: [u8]) -> Draw { Draw { seed: xxh.xxh64(call_id) } }

// A ticket draws a number for each of its shares, and keeps the lowest. Every number is as likely
// as any other to be the lowest that's left, so each place goes to a ticket in proportion to its
// share.
fn Draw.lot(self, ticket: Ticket) -> u64 {
  var rng = random.new(@seed ^ ticket.seed)
  var lowest = rng.next()
  for _ in 1..ticket.share { lowest = min(lowest, rng.next()) }
  lowest
}

// Returns the tickets' positions, from the lowest lot up. Those that tie stay in their order.
pub fn Draw.order(self, tickets: [Ticket]) -> List<Size> {
  claim result.size == tickets.size and every at in result { at < tickets.size }
  claim every at in 0..tickets.size { result.has(at) }

  lots = List.filled_by(tickets.size, at => (@lot(tickets[at]), Size(at)))
  lots.sorted().map(((_, at)) => at)
}
