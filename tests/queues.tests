// Plays queues that are linked from old to new, and that die faster than one chain can be removed.

import /core/samples { Thing }
import /core/snapshots { Snapshot }
import ./games { Game }
import ./sessions { Session }

// The ids up to `still` never change. Ten pieces join the queue on each tick, and last for 100.
fn queue_world(still: Int, tick: Int) -> Snapshot {
  (first, last) = (first_living(still, tick), still + 10 * tick)
  things = List.filled_by(still, i => Thing { id: i + 1, kind: 0, values: [5, 0] })
    + List.filled_by(last - first + 1, i => {
      id = first + i
      Thing { id, kind: 0, values: [5, if id < last { id + 1 } else { 0 }] }
    })

  Game { kinds: [[:signed_bits(20), :reference]] }.world(tick, things)
}

fn first_living(still: Int, tick: Int) -> Int { still + 1 + 10 * max(0, tick - 100) }

test "a queue's dead pieces don't pile up on a slow link, and its new ones keep coming" {
  set_time_limit(300s)
  (still, round_trip) = each((5000, 24), (2000, 40))
  is_lossy = each(false, true)
  var session = Session.new(queue_world(still, 0), round_trip, budget: 200), living = 0
  for tick in 1..=2000 {
    is_lost = is_lossy and tick % 10 == 0
    _ = session.send(queue_world(still, tick), [], if is_lost { :lost } else { :acknowledged })

    front = session.held.position_for(first_living(still, tick))
    expect front - still <= 2000
    if tick > 1000 { living += session.held.count() - front }
  }

  expect living >= 400 * 1000
}

test "on a faster link, the player has just that queue after every packet" {
  set_time_limit(300s)
  var session = Session.new(queue_world(5000, 0), round_trip: 6, budget: 200)
  for tick in 1..=2000 {
    current = queue_world(5000, tick)
    _ = session.send(current)
    expect session.held == current
  }
}
