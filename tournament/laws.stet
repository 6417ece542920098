// The rules that are about two calls in a row. Nothing calls these functions. They make the real
// calls, so that their claims are proved of those.

part of knockout

// If I'm withdrawn by mistake and it's taken back at once, the tournament is exactly as it was.
pub fn mistake_leaves_no_trace(before: Tournament, player: PlayerId) -> ProofOnly<Bool>
    fails Problem {
  proved require before.seeding.has(player) and not before.is_withdrawn(player)
  claim succeeds and result

  var after = copy before
  after.withdraw(player)
  spec between = after
  voided = after.correct(:reinstate(player))
  spec first = between.match_of(:reinstate(player)) - 1
  spec count = before.bracket.games.size
  proof games_come_back(before.bracket, between.bracket.games, after.bracket, first, count)
  prove if voided.first() is some(listed) {
    is_voided(between.bracket.games[listed.number - 1], after.bracket.games[listed.number - 1])
  }

  (queue, old_queue) = (after.queue(), before.queue())
  proof queues_agree(before, after, old_queue, queue)

  // Unlike a swap, these calls edit the withdrawn players' Set and the bookings' Map. `identical`
  // would also compare the order of their keys, which no claim gives and no caller can see.
  proof_only(voided.is_empty() and after == before and queue == old_queue)
}

// Swapping the same two again at once, in either order, leaves the tournament exactly as it was.
pub fn second_swap_undoes_first(
  before: Tournament,
  one: PlayerId,
  other: PlayerId,
  is_reversed: Bool,
) -> ProofOnly<Bool> fails Problem {
  proved require before.can_swap(one, other)
  claim succeeds and result

  var after = copy before
  after.swap(one, other)
  if is_reversed { after.swap(other, one) } else { after.swap(one, other) }
  proof_only(identical(after, before))
}
