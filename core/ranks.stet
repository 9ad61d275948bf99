// Works out how urgent each group of changes is, once the loans between them are counted.

part of selection

// A packet with late removals is filled in two stages, and each ranks the groups in its own way.
// Any other packet has just the usual stage.
type Stage =
  // Late removals are as urgent as their levels and delays say, until they have half of the room.
  | removals_share
  // They yield to every other change.
  | usual

// A rank beats all those of the tiers before it here, whatever their urgencies.
type Tier = yielding | ordinary | hurried

// A group's place in the order. It comes from one change, which is a member or else needs the
// group.
data Rank {
  // The change's tier and urgency as one number.
  weight: Int = 0,
  packets_missed: u32 = 0,
  is_lent: Bool = false,
}

fn weight_of(tier: Tier, own_urgency: Int) -> Int { Int(tier) * urgency_limit + own_urgency }

fn Rank.is_hurried(self) -> Bool { @weight >= weight_of(:hurried, 0) }

// Takes the other rank if it's higher. If they tie, the group holds both, so it has the earlier
// turn of the two, and lends as far as either would.
fn Rank.raise(edit self, other: Rank) {
  if other.weight < @weight { return }
  if other.weight > @weight {
    self = other
    return
  }

  @packets_missed = min(@packets_missed, other.packets_missed)
  @is_lent = @is_lent and other.is_lent
}

// A change that yields can't hurry any other, apart from those that yield too.
fn Candidate.rank(self, stage: Stage) -> Rank {
  if @is_repeat { return Rank { weight: weight_of(:yielding, @urgency) } }
  tier: Tier = if stage == :usual and @is_late_removal() { :yielding } else { :ordinary }
  Rank { weight: weight_of(tier, @urgency), packets_missed: @packets_missed }
}

// Each group's rank in each stage. There's no share unless some removal is late.
data Ranks { usual: List<Rank>, in_share: List<Rank>? }

// Each candidate's label is the number of its group, and the needs are between the groups.
fn Ranks.of(
  candidates: [Candidate],
  labels: [u32],
  groups: [Group],
  needs: Needs,
  room: Room,
) -> Ranks {
  usual = ranks_in(:usual, candidates, labels, groups, needs, room)
  if not has_late_removals(groups, needs.releases, usual) { return Ranks { usual, in_share: none } }
  Ranks { usual, in_share: ranks_in(:removals_share, candidates, labels, groups, needs, room) }
}

fn ranks_in(
  stage: Stage,
  candidates: [Candidate],
  labels: [u32],
  groups: [Group],
  needs: Needs,
  room: Room,
) -> List<Rank> {
  var ranks = groups.map(group => {
    if group.must_hurry(room) {
      Rank { weight: weight_of(:hurried, 0), packets_missed: group.packets_missed }
    } else {
      Rank {}
    }
  })

  for node, candidate in candidates { ranks[labels[node]].raise(candidate.rank(stage)) }
  lend_urgency(edit ranks, groups, needs, stage)
  ranks
}

// The dead part of a doubly linked list is a cycle that grows as it waits, and would stay for good
// if it outgrew a packet. So a cycle among objects that the player holds goes first once it takes
// over half the budget. It has to miss a packet for that, so that one which recurs on every tick
// can't take them all.
fn Group.must_hurry(self, room: Room) -> Bool {
  @tally.edits >= 2
    and @packets_missed > 0
    and packets.size_in_bytes(room.frame_bits, @tally) > room.budget / 2
}

// Makes each group as urgent as any that needs it, which hurries needs that take several packets.
//
// A change that never goes grows more urgent forever, and its needs mustn't crowd out everything
// else. So one that's impossible lends nothing, and a loan only reaches needs that have waited half
// as long as the lender. Needs that stay the same come to that, and those that are replaced don't.
//
// A release gets the loan however fresh it is, or else a trail's oldest dead pieces would wait
// forever behind its newest. It cuts a reference in a copy that the player could hold, whether in
// the baseline or in flight. Those run out, since no later copy refers to an object that has left.
fn lend_urgency(edit ranks: [Rank], groups: [Group], needs: Needs, stage: Stage) {
  for i in reverse 0..groups.size {
    if needs.all.successors(i).is_empty() or groups[i].left_out is not none { continue }
    if stage == :usual and is_late_replacement(groups, needs.releases, ranks, i) { continue }

    loan = Rank { ..ranks[i], is_lent: true }
    for holder in needs.releases.successors(i) { ranks[holder].raise(loan) }
    for needed in needs.all.successors(i) {
      if groups[needed].has_earned(loan) { ranks[needed].raise(loan) }
    }
  }
}

fn Group.has_earned(self, loan: Rank) -> Bool { 2 * Int(@packets_missed) >= loan.packets_missed }

// Puts the numbers of groups in order of rank. Those that tie stay in the order that they had.
fn sort_by_rank(edit order: [Int], groups: [Group], ranks: [Rank]) {
  claim is_permutation(order, old order)

  keys = List.filled_by(groups.size, i => groups[i].sort_key(ranks[i]))
  order.sort_by_int(i => keys[i])
}

// A lender sorts before its needs, so that they don't go without it when all could go together.
// Repeats come last whatever they've been lent, so they only get room that nothing else can use.
fn Group.sort_key(self, rank: Rank) -> Int {
  -2 * rank.weight + Int(rank.is_lent) + if @only_repeats { 4 * urgency_limit } else { 0 }
}
