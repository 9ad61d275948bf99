// Plays lists of linked objects that die off while a crowd fills the packets. What a removal needs
// then grows as it waits, and it still has to arrive.

import /core/samples { Thing, rock, ship, world }
import ./links { Link }

// Rocks that all move on every tick. They're small, so they leave no room in a packet.
fn crowd(count: Size, tick: Int) -> List<Thing> {
  List.filled_by(count, i => rock(i + 1, x: i16.wrap(100 * tick)))
}

const first_piece = 1000

// The pieces from `start` up to `end`, each of which refers to the one before.
fn pieces(start: Int, end: Int) -> List<Thing> {
  List.filled_by(end - start, i => {
    id = first_piece + start + i
    ship(id, target: if i > 0 { id - 1 } else { 0 })
  })
}

test "a trail's dead pieces don't pile up behind a crowd" {
  var link = Link { budget: 40 }
  for tick in 1..=1000 {
    trail = pieces(3 * max(0, tick - 200), 3 * tick)
    held = link.send(world(tick, crowd(300, tick) + trail), [])
    expect held.count() <= 2 * 900
  }
}
