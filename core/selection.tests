// Selects among changes that are given as (bytes, urgency), with room for 100 bytes of them.
fn choose(
  changes: [(Int, Int)],
  edges: [(Int, Int)] = [],
  missed: [u32] = [],
  lead: Lead = :most_urgent,
  releases: [(Int, Int)] = [],
  repeats: [Int] = [],
  blocked: [Int] = [],
  removals: [Int] = [],
  held_back: [Int] = [],
) -> Text {
  var candidates = changes.map(((bytes, urgency)) => {
    Candidate { action: :update, tally: Tally { own_bits: 8 * bytes }, urgency, packets_missed: 0 }
  })

  for i, count in missed { candidates[i].packets_missed = count }
  for i in repeats { candidates[i].is_repeat = true }
  for i in blocked { candidates[i].is_blocked = true }
  for i in removals { candidates[i].action = :remove }

  needs = Needs {
    all: Graph.from_edges(changes.size, edges + releases) else panic("an edge names no change"),
    releases: Graph.from_edges(changes.size, releases) else panic("an edge names no change"),
  }

  room = Room { frame_bits: 16 - Tally {}.bits(), budget: 102 }
  select(candidates, needs, room, lead, held_back).map(reason => reason?.name else "sent").join(" ")
}

test "the most urgent changes go first, and the earlier wins a tie" {
  expect choose([(50, 1), (50, 3), (50, 2)]) == "no_room sent sent"
  expect choose([(50, 1), (50, 1), (50, 1)]) == "sent sent no_room"
  expect choose([]) == ""
}

test "a small change takes the room that a larger one can't use" {
  expect choose([(70, 3), (31, 2), (30, 1)]) == "sent no_room sent"
}

test "what an urgent change needs is just as urgent" {
  expect choose([(30, 9), (30, 5), (30, 1), (30, 1)], [(0, 2), (2, 3)]) == "sent no_room sent sent"
}

test "a chain that's longer than a packet goes from its far end" {
  expect choose([(1, 9), (60, 1), (60, 1)], [(0, 1), (1, 2)]) == "no_room no_room sent"
}

test "a cycle goes whole or not at all, as urgently as any of its members" {
  cycle = [(0, 1), (1, 0)]
  expect choose([(30, 1), (30, 4), (50, 5)], cycle) == "no_room no_room sent"
  expect choose([(30, 6), (30, 1), (50, 5)], cycle) == "sent sent no_room"
}

test "what can never fit is reported, and so is what needs it" {
  expect choose([(101, 9), (100, 1)]) == "too_large sent"
  expect choose([(60, 1), (60, 1), (1, 1), (1, 1)], [(0, 1), (1, 0), (2, 0), (3, 2)])
    == "too_large too_large blocked blocked"
}

test "what can never fit lends no urgency" {
  expect choose([(101, 9), (60, 1), (60, 2)], [(0, 1)]) == "too_large no_room sent"
}

test "a change goes with its needs, before the needs of others" {
  expect choose([(50, 1), (50, 1), (10, 9), (10, 9)], [(2, 0), (3, 1)])
    == "sent no_room sent no_room"
}

test "a need that goes on a loan brings its own needs, however new they are" {
  changes = [(30, 99), (40, 1), (40, 1), (60, 9)]
  expect choose(changes, [(0, 1), (1, 2)], missed: [8, 4]) == "no_room sent sent no_room"
}

test "a need that's reached in two ways is counted once" {
  diamond = [(0, 1), (0, 2), (1, 3), (2, 3)]
  expect choose([(10, 9), (10, 1), (10, 1), (70, 1), (1, 5)], diamond, missed: [8])
    == "sent sent sent sent no_room"
}

test "a change lends its urgency only as far as its needs have waited half as long" {
  (changes, chain) = ([(1, 99), (60, 1), (60, 1), (60, 9)], [(0, 1), (1, 2)])
  expect choose(changes, chain, missed: [8, 4, 4]) == "no_room no_room sent no_room"
  expect choose(changes, chain, missed: [8, 4, 3]) == "no_room no_room no_room sent"
  expect choose(changes, chain, missed: [8, 3, 4]) == "no_room no_room no_room sent"
}

test "a release gets a loan however fresh it is, but the new objects that it needs don't" {
  changes = [(1, 99), (60, 1), (60, 1), (60, 9)]
  expect choose(changes, missed: [8], releases: [(0, 1), (1, 2)]) == "no_room no_room sent no_room"
  expect choose(changes, [(1, 2)], [8], releases: [(0, 1)]) == "no_room no_room no_room sent"
}

test "a change that doesn't fit leaves its needs free to go with another" {
  edges = [(0, 1), (0, 2), (3, 2)]
  expect choose([(1, 9), (60, 1), (60, 1), (40, 5)], edges, missed: [8])
    == "no_room no_room sent sent"
}

test "when the longest wait leads, just one change that fits jumps the queue" {
  changes = [(60, 1), (60, 1), (50, 2), (50, 3), (50, 9)]
  expect choose(changes, [(0, 1)], [9, 0, 8, 7], :longest_waiting)
    == "no_room no_room sent no_room sent"
  expect choose([(60, 1), (60, 2)], [], [5, 5], :longest_waiting) == "no_room sent"
}

test "the longest wait leads only in a packet that enters a new period" {
  expect lead_between(each(0, 127), each(128, 129, 1000)) == :longest_waiting
  expect lead_between(128, each(129, 255)) == :most_urgent
}

test "repeats share the room that other changes can't use, most urgent first" {
  expect choose([(60, 9), (60, 1)], repeats: [0]) == "no_room sent"
  expect choose([(40, 8), (40, 9), (60, 1), (60, 1)], repeats: [0, 1])
    == "no_room sent sent no_room"
}

test "a repeat goes with a change that needs it, but not on that change's loan" {
  expect choose([(40, 9), (60, 1), (60, 5)], [(0, 1)], repeats: [1]) == "sent sent no_room"
  expect choose([(41, 9), (60, 1), (60, 5)], [(0, 1)], repeats: [1]) == "no_room no_room sent"
}

test "a repeat hurries neither its needs nor its cycle" {
  edges: List<(Int, Int)> = each([(0, 1)], [(0, 1), (1, 0)])
  expect choose([(1, 9), (60, 1), (60, 5)], edges, repeats: [0]) == "no_room no_room sent"
}

test "a repeat doesn't jump the queue" {
  expect choose([(60, 9), (60, 1)], [], [9, 0], :longest_waiting, repeats: [0]) == "no_room sent"
}

test "a blocked change holds up its cycle and what needs it, but not its own needs" {
  edges = [(0, 1), (1, 0), (2, 1), (0, 3)]
  expect choose([(1, 1), (1, 1), (1, 1), (1, 1)], edges, blocked: [each(0, 1)])
    == "blocked blocked blocked sent"
  expect choose([(101, 1)], blocked: [0]) == "too_large"
}

test "a blocked change neither lends urgency nor jumps the queue" {
  expect choose([(1, 9), (60, 1), (60, 2)], [(0, 1)], [9, 8, 8], each(Lead.all), blocked: [0])
    == "blocked no_room sent"
}

test "late removals go first until they have half of the room, and then take what's left" {
  changes = [(26, 9), (26, 9), (26, 9), (26, 1), (10, 8)]
  expect choose(changes, removals: [0, 1, 2, 4]) == "sent sent sent no_room sent"
  expect choose(changes, missed: [2, 2, 2, 0, 2], removals: [0, 1, 2, 4])
    == "sent sent no_room sent sent"
}

test "a late removal's loans count toward that half, and go to the most urgent holders" {
  changes = [(1, 99), (30, 1), (30, 3), (30, 4), (30, 5), (30, 2)]
  expect choose(changes, missed: [2], releases: [(0, 1), (0, 3), (0, 4), (0, 5)], removals: [0])
    == "no_room no_room sent sent sent no_room"
}

test "an update goes before a late removal in every other packet, if it's important enough" {
  expect choose([(60, 99), (60, 5)], missed: [3], removals: [0]) == "no_room sent"
  expect choose([(60, 99), (60, 5)], missed: [each(0, 2, 5)], removals: [0]) == "sent no_room"
}

test "a removal that has missed two packets waits for one in flight, unless everything fits" {
  (missed, size, expected) =
    each((1, 90, "sent sent no_room"), (2, 90, "no_room sent sent"), (2, 80, "sent sent sent"))

  changes = [(10, 9), (10, 9), (size, 1)]
  expect choose(changes, missed: [u32(missed)], releases: [(0, 1)], repeats: [1], removals: [0, 1])
    == expected
}

test "a change that's held back waits with what needs it, even to jump, unless everything fits" {
  (size, expected) = each((99, "no_room no_room sent"), (98, "sent sent sent"))
  expect choose([(1, 9), (1, 9), (size, 1)], [(0, 1)], [9, 9], each(Lead.all), held_back: [1])
    == expected
}
