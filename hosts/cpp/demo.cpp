// A server and one player, joined by a simulated link that loses, repeats and reorders packets.
// Ships fly and fire missiles for ten seconds, and then the world stops while the player catches up.
// Some ships cloak now and then, and are hidden from the player.
#include <cstdio>
#include <map>
#include <random>
#include <set>

#include "snappack.hpp"

using namespace snappack;

constexpr Id ship_count = 300;
constexpr Id near_ship_count = 20;
constexpr size_t budget = 500;
constexpr Tick last_moving_tick = 600;
constexpr Tick last_tick = 700;

// A missile's target is in an aim of its own, which can be hidden while the missile flies on.
enum Kind { ship, missile, aim };
enum Position { x, y };
enum Aim { owner, target };
static const Schema schema{
    {signed_bits(20), signed_bits(20)},
    {signed_bits(20), signed_bits(20)},
    {reference(), reference()},
};

static int64_t random_below(int64_t limit) {
  static std::mt19937 generator(1);
  return static_cast<int64_t>(generator()) % limit;
}

static void require(bool holds, const char* rule) {
  if (!holds) throw std::logic_error(rule);
}

struct Game {
  std::vector<Object> objects;
  Id next_id = 1;

  Game() {
    while (next_id <= ship_count) {
      objects.push_back({next_id++, ship, {random_below(9000), random_below(9000)}});
    }
  }

  void step() {
    std::set<Id> spent;
    for (auto& object : objects) {
      if (object.kind == aim) continue;
      object.values[x] += object.id % 7 - 3;
      object.values[y] += 1 + object.id % 3;
      if (object.kind == missile && !random_below(40)) spent.insert(object.id);
    }
    std::erase_if(objects, [&](auto& each) {
      return spent.contains(each.kind == aim ? each.values[owner] : each.id);
    });

    const Id fired = next_id++;
    objects.push_back({fired, missile, {0, 0}});
    objects.push_back({next_id++, aim, {fired, 1 + random_below(ship_count)}});
  }
};

// Every tenth ship is cloaked half the time. An aim is hidden whenever its target is, and would be
// with its missile too, if those could cloak.
static bool is_hidden(const Object& object, Tick now) {
  if (object.kind == missile) return false;
  const Id ship_id = object.kind == ship ? object.id : object.values[target];
  return ship_id % 10 == 0 && now % 300 < 150;
}

// Loses one message in five, repeats one in five, and delays each copy by one to four ticks.
struct Link {
  std::multimap<Tick, std::vector<uint8_t>> in_flight;

  void send(Tick now, const std::vector<uint8_t>& message) {
    const int64_t luck = random_below(5);
    if (luck != 0) in_flight.emplace(now + 1 + random_below(4), message);
    if (luck == 1) in_flight.emplace(now + 1 + random_below(4), message);
  }

  void deliver(Tick now, auto receive) {
    while (auto arrived = in_flight.extract(now)) receive(arrived.mapped());
  }
};

static void report(const Snapshot& world, size_t hidden_count, const Sent& sent) {
  uint32_t near = 0, far = 0;
  for (auto deferred : sent.deferred) {
    auto& longest = deferred.id <= near_ship_count ? near : far;
    longest = std::max(longest, deferred.packets_missed);
  }
  std::printf("%4d  %7zu  %6zu  %5zu  %8zu  %17u  %3u\n", static_cast<int>(world.tick()),
              world.size(), hidden_count, sent.packet.size(), sent.deferred.size(), near, far);
}

int main() {
  Game game;
  const Snapshot start(schema);
  Sender sender(start);
  Receiver receiver(start);
  Link packets, acknowledgments;
  Snapshot shown = start;

  std::vector<Priority> priorities;
  for (Id id = 1; id <= near_ship_count; ++id) priorities.push_back({.id = id, .level = 9});

  std::puts("tick  objects  hidden  bytes  deferred  most missed: near  far");
  for (Tick now = 1; now <= last_tick; ++now) {
    if (now <= last_moving_tick) game.step();
    Snapshot world(schema, now, game.objects);

    std::vector<Id> hidden;
    for (const auto& object : game.objects) {
      if (is_hidden(object, now)) hidden.push_back(object.id);
    }

    Sent sent = sender.send(world, priorities, budget, hidden);
    require(sent.packet.size() <= budget, "no packet exceeds the budget");
    if (now % 100 == 0 || now == 1) report(world, hidden.size(), sent);
    packets.send(now, sent.packet);

    // On a real network, catch BadPacket here and BadAcknowledgment below, and drop the bytes.
    packets.deliver(now, [&](auto& packet) {
      auto taken = receiver.receive(packet);
      if (!taken) return;  // It's late or repeated.

      for (Id id : taken->changed) {
        auto before = shown.find(id), after = taken->world.find(id);
        if (before && after) require(after->values[y] > before->values[y], "nothing steps back");
      }
      shown = taken->world;
      acknowledgments.send(now, taken->acknowledgment);
    });
    acknowledgments.deliver(now, [&](auto& bytes) { sender.acknowledge(bytes); });
  }

  auto visible = game.objects;
  std::erase_if(visible, [](auto& each) { return is_hidden(each, last_tick); });
  require(shown.objects() == visible, "the player catches up, and holds nothing that's hidden");
  require(sender.acknowledged().objects() == visible, "the server knows that");
  std::puts("The player has caught up with all that they may see.");
}
