// Fills a packet in the slow encoder's order. That leaves ties open, so this searches for a way to
// break them that gives the real encoder's choice.

import ./plain_format { fits, packet }
import ./plain_order { Offer, Plans, delay, only_repeats, orders }
import ./plain_worlds { Worlds }

// Whether some way of breaking ties sends just these ids.
pub fn could_choose(
  worlds: Worlds,
  plans: Plans,
  budget: Int,
  may_jump: Bool,
  sent: [Int],
) -> Bool {
  var search = Search { plans, budget, sent }
  search.start(worlds, may_jump)
}

data Search { plans: Plans, budget: Int, sent: List<Int>, tried: Set<List<Int>> = Set() }

fn Search.with_needs(self, packed: [Int], id: Int) -> List<Int> {
  Set.of(packed + @plans[id].needs).keys().sorted()
}

fn Search.can_add(self, worlds: Worlds, packed: [Int], id: Int) -> Bool {
  @plans[id].reason != :blocked
    and not @plans[id].needs.any(it => @plans[it].is_held_back)
    and not packed.has(id)
    and fits(worlds, @with_needs(packed, id), @budget)
}

// The changes that may jump the queue. There are several if they tie.
fn Search.leaders(self, worlds: Worlds, order: [Offer]) -> List<Offer> {
  fitting = order.filter(it => not only_repeats(@plans, it.id) and @can_add(worlds, [], it.id))
  oldest =
    fitting.filter(it => fitting.all(other => delay(@plans, it.id) >= delay(@plans, other.id)))
  oldest.filter(it => oldest.all(other => it.turns <= other.turns))
}

fn Search.start(edit self, worlds: Worlds, may_jump: Bool) -> Bool {
  for order in orders(@plans) {
    leaders = if may_jump { @leaders(worlds, order) } else { List<Offer>() }
    starts = if leaders.is_empty() {
      [List<Int>()]
    } else {
      leaders.map(it => @with_needs([], it.id))
    }

    for packed in starts {
      @tried.clear()
      if @share(worlds, order, packed, 0) { return true }
    }
  }

  false
}

// Late removals have taken so many bits of what's packed.
fn Search.share(edit self, worlds: Worlds, order: [Offer], packed: List<Int>, taken: Int) -> Bool {
  if @tried.has(packed) or not packed.all(id => @sent.has(id)) { return false }
  @tried.add(packed)
  if 2 * taken > 8 * (@budget - 4) - packet(worlds, []).size { return @finish(worlds, packed) }

  at = order.find_where(it => @can_add(worlds, packed, it.id)) else return packed == @sent
  for offer in order[at..] {
    if offer.turns != order[at].turns or not @can_add(worlds, packed, offer.id) { continue }
    more = @with_needs(packed, offer.id)
    added = if offer.serves_removal {
      packet(worlds, more).size - packet(worlds, packed).size
    } else {
      0
    }

    if @share(worlds, order[at..], more, taken + added) { return true }
  }

  false
}

// From here on, if some order gives the encoder's choice, so does the one with its choices first.
fn Search.finish(self, worlds: Worlds, take packed: List<Int>) -> Bool {
  for id in @plans.keys().sorted_by(it => (@plans[it].usual_turn, not @sent.has(it))) {
    if @can_add(worlds, packed, id) { packed = @with_needs(packed, id) }
  }

  packed == @sent
}
