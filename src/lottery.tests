type Shares = List<Share> where 1 <= it.size <= 6

test "each ticket comes first as often as its share says" (
  team: Text,
  prefix: Text,
  shares: Shares,
) {
  tickets = List.filled_by(shares.size, at => Ticket(team, at, shares[at]))
  var wins = List.filled(shares.size, 0)
  for call in 0..10_000 { wins[Draw("{prefix}{call}").order(tickets)[0]] += 1 }
  for at, share in shares {
    expect (wins[at] - 10_000 * share / shares.sum()).abs() <= 300
  }
}
