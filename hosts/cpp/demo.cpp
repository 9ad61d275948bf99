// A server and one player, joined by a simulated link that loses, delays and reorders packets.
// Ships fly and fire missiles for ten seconds, and then the world stops while the player catches up.
#include <cstdio>
#include <map>
#include <random>

#include "snappack.hpp"

using namespace snappack;

constexpr Id ship_count = 300;
constexpr Id near_ship_count = 20;
constexpr size_t budget = 500;
constexpr Tick last_moving_tick = 600;

enum Kind { ship, missile };
enum FieldName { x, y };
static const Schema schema{
    {signed_bits(20), signed_bits(20)},
    {signed_bits(20), signed_bits(20), reference()},
};

static int64_t random_below(int64_t limit) {
  static std::mt19937 generator(1);
  return static_cast<int64_t>(generator()) % limit;
}

static void require(bool holds, const char* rule) {
  if (!holds) throw std::logic_error(rule);
}

struct Game {
  std::vector<Object> objects;
  Id next_id = 1;

  Game() {
    while (next_id <= ship_count) {
      objects.push_back({next_id++, ship, {random_below(9000), random_below(9000)}});
    }
  }

  void step() {
    for (auto& object : objects) {
      object.values[x] += object.id % 7 - 3;
      object.values[y] += 1 + object.id % 3;
    }
    std::erase_if(objects, [](auto& each) { return each.kind == missile && !random_below(40); });
    objects.push_back({next_id++, missile, {0, 0, 1 + random_below(ship_count)}});
  }
};

struct Server {
  // What the player would hold after each packet. The first is the latest that was acknowledged.
  std::map<Tick, PlayerState> history{{0, {Snapshot(schema)}}};

  std::vector<uint8_t> send(const Snapshot& world, const std::vector<Priority>& priorities) {
    auto [packet, state] = encode(history.begin()->second, world, priorities, budget);
    history.emplace(world.tick(), std::move(state));
    return packet;
  }

  void acknowledge(Tick tick) {
    if (history.contains(tick)) history.erase(history.begin(), history.find(tick));
  }
};

struct Player {
  std::map<Tick, Snapshot> history{{0, Snapshot(schema)}};

  const Snapshot& newest() const { return history.rbegin()->second; }

  // Returns the tick to acknowledge, unless the packet is late or damaged.
  std::optional<Tick> receive(std::span<const uint8_t> packet) try {
    auto [tick, baseline_tick] = header(packet);
    auto baseline = history.find(baseline_tick);
    if (tick <= newest().tick() || baseline == history.end()) return std::nullopt;

    history.emplace(tick, decode(baseline->second, packet).snapshot);
    history.erase(history.begin(), baseline);  // The server never goes back to an older one.
    return tick;
  } catch (const BadPacket&) {
    return std::nullopt;
  }
};

// Loses one message in five, and delays the others by one to four ticks.
template <class Message>
struct Link {
  std::multimap<Tick, Message> in_flight;

  void send(Tick now, Message message) {
    if (random_below(5) != 0) in_flight.emplace(now + 1 + random_below(4), std::move(message));
  }

  void deliver(Tick now, auto receive) {
    while (auto arrived = in_flight.extract(now)) receive(arrived.mapped());
  }
};

static void report(const Snapshot& world, size_t bytes, const PlayerState& state) {
  uint32_t near = 0, far = 0;
  for (auto deferred : state.deferred) {
    auto& longest = deferred.id <= near_ship_count ? near : far;
    longest = std::max(longest, deferred.packets_missed);
  }
  std::printf("%4d  %7zu  %5zu  %8zu  %17u  %3u\n", static_cast<int>(world.tick()), world.size(),
              bytes, state.deferred.size(), near, far);
}

int main() {
  Game game;
  Server server;
  Player player;
  Link<std::vector<uint8_t>> packets;
  Link<Tick> acknowledgments;

  std::vector<Priority> priorities;
  for (Id id = 1; id <= near_ship_count; ++id) priorities.push_back({.id = id, .level = 9});

  std::puts("tick  objects  bytes  deferred  most missed: near  far");
  for (Tick now = 1; now <= last_moving_tick + 100; ++now) {
    if (now <= last_moving_tick) game.step();
    Snapshot world(schema, now, game.objects);

    auto sent = server.send(world, priorities);
    require(sent.size() <= budget, "no packet exceeds the budget");
    if (now % 100 == 0 || now == 1) report(world, sent.size(), server.history.at(now));
    packets.send(now, sent);

    packets.deliver(now, [&](auto& packet) {
      auto tick = player.receive(packet);
      if (!tick) return;
      require(player.newest().objects() == server.history.at(*tick).snapshot.objects(),
              "the player holds what the server predicted");
      acknowledgments.send(now, *tick);
    });
    acknowledgments.deliver(now, [&](Tick tick) { server.acknowledge(tick); });
  }

  require(player.newest().objects() == game.objects, "the player catches up");
  std::puts("The player has caught up with the world.");
}
