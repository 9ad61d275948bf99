// What the slow encoder is given, and which changes need which.

import /core/samples { Thing, kinds, with_id }
import /snappack { Deferred, Priority }
import ./games { Game }

// What a packet leaves under an id.
pub data Update { id: Int, thing: Thing? }

pub data Worlds {
  game: Game = Game { kinds },
  before: List<Thing>,
  now: List<Thing>,
  baseline_tick: Int = 0,
  tick: Int = 1,
  // Only a sender has these.
  in_flight: List<Update> = [],
  mark: u32? = none,
  unsettled_empty_packets: Int = 0,
  // These are left out of `now`, whose objects may still refer to them.
  hidden: List<Int> = [],
  // These wait so as to cut a queue.
  held_back: List<Int> = [],
}

pub fn Worlds.was(self, id: Int) -> Thing? { with_id(@before, id) }
pub fn Worlds.becomes(self, id: Int) -> Thing? { with_id(@now, id) }

// All that the player could hold under an id, oldest first.
pub fn Worlds.copies(self, id: Int) -> List<Thing?> {
  [@was(id)] + @in_flight.filter(it => it.id == id).map(it => it.thing)
}

// The numbers of an object's fields that refer to `target`.
fn Worlds.references(self, thing: Thing?, target: Int) -> List<Int> {
  Thing { kind, values, .. } = thing else return []
  fields = List.filled_by(values.size, i => i)
  fields.filter(i => @game.kinds[kind][i] == :reference and values[i] == target)
}

pub fn Worlds.refers(self, thing: Thing?, target: Int) -> Bool {
  not @references(thing, target).is_empty()
}

// The copies that aren't of the object that has this id now.
fn Worlds.strangers(self, id: Int) -> List<Thing?> {
  @copies(id).filter(held => held?.kind != @becomes(id)?.kind)
}

pub fn Worlds.needs(self, id: Int, other: Int) -> Bool {
  arrives = @becomes(other) is not none and not @strangers(other).is_empty()
  (@refers(@becomes(id), other) and arrives) or @needs_release(id, other)
}

// Whether an object leaves, and the other has to let go of it.
pub fn Worlds.needs_release(self, id: Int, other: Int) -> Bool {
  @strangers(id).any(held => held is not none) and @copies(other).any(held => {
    is_same = held?.kind == @becomes(other)?.kind
    kept = if is_same { @references(@becomes(other), id) } else { List<Int>() }
    @references(held, id).any(field => not kept.has(field))
  })
}

// Whether a change could give the player a reference to a hidden object, or take away its target.
pub fn Worlds.is_blocked(self, id: Int) -> Bool {
  adds_reference = @hidden.any(target => {
    @refers(@becomes(id), target) and @copies(id).any(held => not @refers(held, target))
  })

  is_target = @hidden.has(id)
    and @now.any(it => @refers(it, id) and @copies(it.id).any(held => @refers(held, id)))
  adds_reference or is_target
}

pub fn Worlds.changed(self) -> List<Int> {
  differing = @before.filter(it => not @now.has(it)) + @now.filter(it => not @before.has(it))
  outdated = @in_flight.filter(it => it.thing != @becomes(it.id))
  Set.of(differing.map(it => it.id) + outdated.map(it => it.id)).keys().sorted()
}

// Whether the player sees an object, or could be holding it.
pub fn Worlds.could_know(self, id: Int) -> Bool {
  @becomes(id) is not none or @copies(id).any(held => held is not none)
}

pub data Request { priorities: List<Priority>, waiting: List<Deferred>, budget: Int }

pub fn Request.missed(self, id: Int) -> Int {
  @waiting.first_where(it => it.id == id)?.packets_missed else 0
}
