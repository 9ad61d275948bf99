import ./samples { ship, world }

test "a newcomer waits only until it's 128 packets older than the piles' delay" {
  (baseline, current) = (world(0, [ship(1), ship(2)]), world(1, [ship(1, target: 2), ship(2)]))
  changes = baseline.changes_to(current)
  candidates = [Candidate { action: :update, tally: Tally {}, urgency: 1, packets_missed: 0 }]
  found = Piles { members: [], packets_missed: 10 }

  // The player no longer holds object 3.
  earlier = [1, 3].map(id => Newcomer { id, age: 137, is_behind_pile: true })
  cuts = found.cuts(baseline, [], changes, candidates, earlier)
  expect cuts == Cuts { held_back: [0], newcomers: [Newcomer { ..earlier[0], age: 138 }] }
  expect found.cuts(baseline, [], changes, candidates, cuts.newcomers) == Cuts {}
}
