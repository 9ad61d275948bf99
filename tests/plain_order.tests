// The slow encoder's order of changes, with its loans and the late removals' share.

import /core/selection { Reason }
import /snappack { Priority }
import ./plain_format { fits, packet_size }
import ./plain_worlds { Request, Update, Worlds }

// What the plain encoder knows of one change. The lists hold ids.
pub data Plan {
  is_removal: Bool,
  is_update: Bool,
  is_repeat: Bool,
  missed: Int,
  urgency: Int,
  direct_needs: List<Int>,
  // Those of its direct needs that let go of it.
  releases: List<Int>,
  // Itself, and all that it needs at any distance.
  needs: List<Int> = [],
  // Those of its needs that need it too.
  cycle: List<Int> = [],
  // Why it waits, if it does.
  reason: Reason = :no_room,
  // The changes whose urgency it has. There are several if they tie.
  lenders: List<Int> = [],
  // Its turn once late removals have had their share.
  usual_turn: Turn = (false, 0, false),
  // Whether it waits even if there's room for it.
  is_held_back: Bool = false,
}

pub type Plans = Map<Int, Plan>

// Whether it's only repeats, its urgency negated, and whether that's lent. Lower turns come first.
pub type Turn = (Bool, Int, Bool)

fn Worlds.level(self, id: Int, priorities: [Priority]) -> Int {
  highest = priorities.filter(it => @could_know(it.id)).map(it => it.level).max() else 0
  listed = priorities.filter(it => it.id == id).map(it => it.level).max()
  listed else if @becomes(id) is none { highest } else { 0 }
}

pub fn plans_for(worlds: Worlds, request: Request) -> Plans {
  var plans = worlds.ranked(request, has_shared: false)
  usual = worlds.ranked(request, has_shared: true)
  for id, _ in usual { plans[id].usual_turn = turn(usual, id) }
  if fits(worlds, plans.keys(), request.budget) { return plans }
  for id, _ in usual {
    plans[id].is_held_back = worlds.held_back.has(id) or awaits_removal(plans, id)
  }

  plans
}

fn awaits_removal(plans: Plans, id: Int) -> Bool {
  only_removals(plans, id)
    and delay(plans, id) >= 2
    and not is_hurried(plans, id)
    and plans[id].direct_needs.any(it => only_removals(plans, it) and only_repeats(plans, it))
}

fn Worlds.ranked(self, request: Request, has_shared: Bool) -> Plans {
  ids = @changed()
  var plans = Map.of(ids, id => {
    is_repeat = @in_flight.last_where(it => it.id == id) == Update { id, thing: @becomes(id) }
    var missed = request.missed(id), urgency = (@level(id, request.priorities) + 1) * (missed + 1)

    // A repeat's urgency and delay only count against other repeats.
    if is_repeat { (missed, urgency) = (0, urgency - (1 << 60)) }
    is_removal = @becomes(id) is none
    is_update = not is_removal and @was(id)?.kind == @becomes(id)?.kind
    if has_shared and is_removal and missed > 0 { urgency -= 1 << 60 }
    direct_needs = ids.filter(other => @needs(id, other))
    releases = ids.filter(other => @needs_release(id, other))
    (id, Plan { is_removal, is_update, is_repeat, missed, urgency, direct_needs, releases })
  })

  for id in ids { plans[id].needs = closure(plans, id) }
  for id in ids {
    plans[id].cycle = plans[id].needs.filter(it => plans[it].needs.has(id))
  }

  too_large = ids.filter(id => not fits(self, plans[id].cycle, request.budget))
  impossible = too_large + ids.filter(id => @is_blocked(id))
  for id in ids {
    if plans[id].needs.any(it => impossible.has(it)) { plans[id].reason = :blocked }
    if too_large.has(id) { plans[id].reason = :too_large }
  }

  for id in ids {
    cycle = plans[id].cycle
    is_large = 2 * packet_size(self, cycle) > request.budget
    must_hurry = is_large and delay(plans, id) > 0 and cycle.count(it => @was(it) is not none) > 1
    if must_hurry and plans[id].missed == delay(plans, id) { plans[id].urgency = Int.max_value() }
  }

  // A change has more needs than any that it needs outside its cycle, so it comes before them.
  for id in ids.sorted_by(it => -plans[it].needs.size) {
    plans[id].lenders = lenders(plans, id, has_shared)
  }

  plans
}

// Returns the ids that are in any pile.
pub fn piled(worlds: Worlds, request: Request) -> List<Int> {
  if fits(worlds, worlds.changed().filter(id => worlds.becomes(id) is none), request.budget) {
    return []
  }

  plans = worlds.ranked(request, has_shared: false)
  stuck = request.waiting.filter(it => it.reason is :too_large | :blocked).map(it => it.id)
  free = plans.keys().filter(id => {
    plans[id].is_removal
      and plans[id].needs.all(
        it => (plans[it].is_removal or plans[it].is_repeat) and not stuck.has(it)
      )
  })

  var links = copy plans
  for id in free {
    links[id].direct_needs = free.filter(it => worlds.needs(id, it) or worlds.needs(it, id))
  }

  free.filter(id => not fits(worlds, closure(links, id), request.budget))
}

fn closure(plans: Plans, id: Int) -> List<Int> {
  var found: List<Int> = [id], done = 0
  while found.get(done) is some(next) {
    for need in plans[next].direct_needs { found.push_unique(need) }
    done += 1
  }

  found
}

pub fn delay(plans: Plans, id: Int) -> Int {
  plans[id].cycle.map(it => plans[it].missed).max() else 0
}

fn lenders(plans: Plans, id: Int, has_shared: Bool) -> List<Int> {
  cycle = plans[id].cycle
  needy = plans.keys()
    .filter(
      it => plans[it].reason == :no_room and plans[it].direct_needs.any(need => cycle.has(need))
    )
    .filter(it => not (has_shared and is_late_replacement(plans, it)))
    .map(it => plans[it])
  offered = needy.flat_map(it => it.lenders)
  earned = offered.filter(it => 2 * delay(plans, id) >= plans[it].missed)
  leaving = needy.filter(plan => plan.releases.any(it => cycle.has(it)))
  held = Set.of(cycle + earned + leaving.flat_map(it => it.lenders)).keys()
  held.filter(it => held.all(other => plans[it].urgency >= plans[other].urgency))
}

fn is_hurried(plans: Plans, id: Int) -> Bool {
  plans[id].lenders.any(it => plans[it].urgency == Int.max_value())
}

fn is_late_replacement(plans: Plans, id: Int) -> Bool {
  cycle = plans[id].cycle
  has_holders = cycle.any(member => plans[member].releases.any(it => not cycle.has(it)))
  has_holders
    and not only_removals(plans, id)
    and delay(plans, id) > 0
    and not is_hurried(plans, id)
}

pub fn only_repeats(plans: Plans, id: Int) -> Bool {
  plans[id].cycle.all(it => plans[it].is_repeat)
}

fn only_removals(plans: Plans, id: Int) -> Bool { plans[id].cycle.all(it => plans[it].is_removal) }

fn turn(plans: Plans, id: Int) -> Turn {
  plan = plans[id]
  is_lent = not plan.lenders.any(it => plan.cycle.has(it))
  (only_repeats(plans, id), -plans[plan.lenders[0]].urgency, is_lent)
}

// A change's place in the order until late removals have had their share.
pub data Offer { id: Int, turns: (Turn, Turn, Int), serves_removal: Bool }

// There's an order for each update that may cut in, since several can tie.
pub fn orders(plans: Plans) -> List<List<Offer>> {
  order = plans
    .map((id, plan) => {
      in_share = turn(plans, id)
      Offer {
        id,
        turns: (in_share, plan.usual_turn, 0),
        serves_removal: in_share.1 < plan.usual_turn.1,
      }
    })
    .sorted_by(offer => offer.turns)

  removal = order.first_where(offer => offer.serves_removal) else return [order]
  possible = order.filter(it => plans[it.id].reason == :no_room)
  removals = possible.filter(it => only_removals(plans, it.id))
  longest = removals.map(it => delay(plans, it.id)).max() else 0
  updates = possible.filter(it => plans[it.id].is_update and plans[it.id].needs.size == 1)
  cutting_in = updates.filter(it => {
    usual = plans[it.id].usual_turn
    -usual.1 > longest + 1 and updates.all(other => usual <= plans[other.id].usual_turn)
  })

  if longest % 2 == 0 or cutting_in.is_empty() { return [order] }
  turns = (removal.turns.0, removal.turns.1, -1)
  cutting_in.map(it => (order + [Offer { ..it, turns }]).sorted_by(offer => offer.turns))
}
