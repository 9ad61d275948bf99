// Times the library on worlds of several sizes. Each object has eight numbers and a reference.
#include <algorithm>
#include <chrono>
#include <cstdio>
#include <random>

#include "snappack.hpp"

using namespace snappack;

using Clock = std::chrono::steady_clock;

// Returns the time of the fastest call in a fifth of a second.
static double microseconds(auto call) {
  auto best = Clock::duration::max();
  const auto deadline = Clock::now() + std::chrono::milliseconds(200);
  do {
    const auto start = Clock::now();
    call();
    best = std::min(best, Clock::now() - start);
  } while (Clock::now() < deadline);
  return std::chrono::duration<double, std::micro>(best).count();
}

// Times calls that change state, and so can't be repeated.
struct Stopwatch {
  std::vector<double> microseconds;

  auto time(auto call) {
    const auto start = Clock::now();
    auto result = call();
    microseconds.push_back(std::chrono::duration<double, std::micro>(Clock::now() - start).count());
    return result;
  }

  double median() {
    std::ranges::sort(microseconds);
    return microseconds[microseconds.size() / 2];
  }
};

// A quarter of the objects keep moving, and acknowledgments take six ticks.
static void measure_sender(const Schema& schema, std::vector<Object> objects,
                           const std::vector<Priority>& priorities, auto below) {
  const Snapshot start(schema, 0, objects);
  Sender sender(start);
  Receiver receiver(start);
  Stopwatch sending, receiving, acknowledging;
  std::vector<std::vector<uint8_t>> replies;
  for (Tick tick = 1; tick <= 40; ++tick) {
    for (auto& object : objects) {
      if (object.id % 4 != 0) continue;
      for (size_t field = 0; field < 3; ++field) object.values[field] += below(64) - 32;
    }
    const Snapshot world(schema, tick, objects);

    if (tick > 6) acknowledging.time([&] { return sender.acknowledge(replies[tick - 7]); });
    const auto packet = sending.time([&] { return sender.send(world, priorities, 1200).packet; });
    replies.push_back(receiving.time([&] { return receiver.receive(packet)->acknowledgment; }));
  }
  std::printf("  %9.1f  %9.1f  %11.1f\n", sending.median(), receiving.median(),
              acknowledging.median());
}

static void measure(Id count) {
  std::vector<Field> fields(8, signed_bits(20));
  fields.push_back(reference());
  const Schema schema{fields};

  std::mt19937 generator(1);
  auto below = [&](int64_t limit) { return static_cast<int64_t>(generator()) % limit; };
  std::vector<Object> objects;
  std::vector<Priority> priorities;
  for (Id id = 1; id <= count; ++id) {
    Object object{id, 0, {}};
    for (int field = 0; field < 8; ++field) object.values.push_back(below(100'000));
    object.values.push_back(below(10) == 0 ? 1 + below(count - 5) : no_object);
    objects.push_back(object);
    priorities.push_back({.id = id, .level = static_cast<uint16_t>(below(100))});
  }
  const PlayerState joining{Snapshot(schema)}, playing{Snapshot(schema, 1, objects)};

  // A quarter of the objects move, and five that nothing refers to make way for new ones.
  for (auto& object : objects) {
    if (object.id > count - 5) object.id += 5;
    if (below(4) != 0) continue;
    for (size_t field = 0; field < 3; ++field) object.values[field] += below(64) - 32;
  }
  const Snapshot world(schema, 2, objects);
  const auto packet = encode(playing, world, priorities, 1200).packet;

  std::printf("%7d  %4zu  %9.1f  %9.1f  %9.1f  %9.1f", static_cast<int>(count),
              decode(playing.snapshot, packet).changed.size(),
              microseconds([&] { Snapshot(schema, 2, objects); }),
              microseconds([&] { encode(playing, world, priorities, 1200); }),
              microseconds([&] { encode(joining, world, priorities, 1200); }),
              microseconds([&] { decode(playing.snapshot, packet); }));
  measure_sender(schema, objects, priorities, below);
}

int main() {
  std::puts("objects  sent   snapshot     encode       join     decode"
            "       send    receive  acknowledge  (microseconds)");
  for (Id count : {100, 1'000, 10'000, 100'000, 1'000'000}) measure(count);
}
