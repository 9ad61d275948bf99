// Tests that whatever the library makes is freed once the caller has let go of it, and that memory
// doesn't grow with the number of calls.
#include <cstdio>

#include "checks.hpp"
#include "counted_memory.hpp"
#include "snappack.hpp"

using namespace snappack;

#define RUN(test) run(test, #test)

// A test has let go of everything by the time it returns, so not a byte may be left.
static void run(void (*test)(), const char* name) {
  counted_memory::peak = 0;
  test();
  std::fprintf(stderr, "%s: %zu bytes at most, %zu left\n", name, counted_memory::peak,
               counted_memory::in_use);
  CHECK(counted_memory::in_use == 0);
}

// Catches growth that's freed in the end, as it would be if each snapshot kept its baseline alive.
static void repeat_without_growth(int rounds, auto play_round) {
  const int early_rounds = 1000;
  for (int round = 1; round <= early_rounds; ++round) play_round(round);
  const size_t early_peak = counted_memory::peak;
  for (int round = early_rounds + 1; round <= rounds; ++round) {
    play_round(round);
    CHECK(counted_memory::peak == early_peak);
  }
}

static Schema one_field() { return Schema{{signed_bits(20)}}; }

// If it weren't, the other tests would pass whatever the library leaked.
static void library_memory_is_counted() {
  auto made = snappack_Schema_new({nullptr, 0});
  CHECK(made.kind == snappack_SchemaOrBadWidth_ok && counted_memory::in_use > 0);
  snappack_drop_Schema(&made.ok);
}

static void a_long_game() {
  Schema schema = one_field();
  PlayerState acknowledged{Snapshot(schema)};
  Snapshot held(schema);
  repeat_without_growth(10'000, [&](Tick tick) {
    std::vector<Object> objects;
    for (Id id = 1; id <= 1000; ++id) objects.push_back({id, 0, {9 * tick}});
    auto [packet, state] = encode(acknowledged, Snapshot(schema, tick, objects), {}, 1200);
    CHECK(!state.deferred.empty());
    acknowledged = state;
    held = decode(held, packet).snapshot;
  });
}

static void damaged_packets() {
  Schema schema = one_field();
  Snapshot empty(schema);
  auto packet = encode({empty}, Snapshot(schema, 1, {{1, 0, {9}}}), {}, 1200).packet;
  packet.back() ^= 1;
  repeat_without_growth(100'000, [&](int) {
    failure_of<BadPacket>([&] { decode(empty, packet); });
    failure_of<BadPacket>([] { header({}); });
  });
}

static void refused_calls() {
  Schema schema = one_field();
  Snapshot empty(schema), world(schema, 1, {{1, 0, {9}}});
  repeat_without_growth(100'000, [&](int) {
    failure_of<BadWidth>([] { Schema{{signed_bits(65)}}; });
    failure_of<BadWorld>([&] { Snapshot(schema, 1, {{1, 0, {9}}, {1, 0, {9}}}); });
    failure_of<CannotEncode>([&] { encode({empty}, world, {}, 1); });
  });
}

static void new_schemas() {
  repeat_without_growth(100'000, [](Tick tick) {
    Schema schema{{signed_bits(20), reference()}};
    CHECK(Snapshot(schema, tick, {{1, 0, {9, no_object}}}).size() == 1);
  });
}

int main() {
  snappack_use_allocator(&counted_memory::allocator);
  RUN(library_memory_is_counted);
  RUN(a_long_game);
  RUN(damaged_packets);
  RUN(refused_calls);
  RUN(new_schemas);
  std::puts("The memory tests passed.");
}
