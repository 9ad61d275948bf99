// Tests that whatever the library makes is freed once the caller has let go of it, and that memory
// doesn't grow with the number of calls.
#include <cstdio>

#include "checks.hpp"
#include "counted_memory.hpp"
#include "snappack.hpp"

using namespace snappack;

#define RUN(test) run(test, #test)

// A test has let go of everything by the time it returns, so not a byte may be left.
static void run(void (*test)(), const char* name) {
  counted_memory::peak = 0;
  test();
  std::fprintf(stderr, "%s: %zu bytes at most, %zu left\n", name, counted_memory::peak,
               counted_memory::in_use);
  CHECK(counted_memory::in_use == 0);
}

// Catches growth that's freed in the end, as it would be if each snapshot kept its baseline alive.
static void repeat_without_growth(int rounds, auto play_round) {
  const int early_rounds = 1000;
  for (int round = 1; round <= early_rounds; ++round) play_round(round);
  const size_t early_peak = counted_memory::peak;
  for (int round = early_rounds + 1; round <= rounds; ++round) {
    play_round(round);
    CHECK(counted_memory::peak == early_peak);
  }
}

static Schema one_field() { return Schema{{signed_bits(20)}}; }

// If it weren't, the other tests would pass whatever the library leaked.
static void library_memory_is_counted() {
  auto made = snappack_Schema_new({nullptr, 0});
  CHECK(made.kind == snappack_SchemaOrBadWidth_ok && counted_memory::in_use > 0);
  snappack_drop_Schema(&made.ok);
}

static void a_long_game() {
  Schema schema = one_field();
  PlayerState acknowledged{Snapshot(schema)};
  Snapshot held(schema);
  repeat_without_growth(10'000, [&](Tick tick) {
    std::vector<Object> objects;
    for (Id id = 1; id <= 1000; ++id) objects.push_back({id, 0, {9 * tick}});
    auto [packet, state] = encode(acknowledged, Snapshot(schema, tick, objects), {}, 1200);
    CHECK(!state.deferred.empty());
    acknowledged = state;
    held = decode(held, packet).snapshot;
  });
}

// Objects keep coming and going, and some packets and acknowledgments are lost.
static void a_long_game_with_a_sender() {
  Schema schema = one_field();
  Sender sender{Snapshot(schema)};
  Receiver receiver{Snapshot(schema)};
  repeat_without_growth(10'000, [&](int round) {
    const Tick tick = (1 << 20) + round;  // These all take the same number of bits.
    std::vector<Object> objects;
    for (Id id = tick; id < tick + 100; ++id) objects.push_back({id, 0, {9}});
    auto packet = sender.send(Snapshot(schema, tick, objects), {}, 40).packet;
    if (round % 10 == 0) return;

    auto acknowledgment = receiver.receive(packet).value().acknowledgment;
    if (round % 7 == 0) CHECK(sender.acknowledge(acknowledgment));
    CHECK(!receiver.receive(packet) && sender.acknowledged().tick() <= tick);
    failure_of<CannotSend>([&] { sender.send(Snapshot(schema), {}, 1200); });
    failure_of<BadPacket>([&] { receiver.receive(acknowledgment); });
    failure_of<BadAcknowledgment>([&] { sender.acknowledge(packet); });
  });
}

// The world's one object may keep its id, or have a new one on every tick.
static void a_long_silence(bool packets_arrive, bool id_changes) {
  Schema schema{{signed_bits(20), signed_bits(20), signed_bits(20), reference()}};
  Sender sender{Snapshot(schema)};
  Receiver receiver{Snapshot(schema)};
  size_t kept_early = 0;
  for (Tick tick = 1; tick <= 10'000; ++tick) {
    {
      Snapshot world(schema, tick, {{id_changes ? tick : 1, 0, {tick, tick, tick, no_object}}});
      auto packet = sender.send(world, {}, 1200).packet;
      if (packets_arrive) CHECK(receiver.receive(packet).has_value());
    }
    if (tick == 1000) kept_early = counted_memory::in_use;
    CHECK(tick < 1000 || counted_memory::in_use == kept_early);
  }
}

static void long_silences() {
  for (bool packets_arrive : {false, true}) {
    for (bool id_changes : {false, true}) a_long_silence(packets_arrive, id_changes);
  }
}

// Other ids are hidden on every tick, and an object that's visible refers to one of them.
static void a_long_game_with_hiding() {
  Schema schema{{reference()}};
  Sender sender{Snapshot(schema)};
  Receiver receiver{Snapshot(schema)};
  repeat_without_growth(10'000, [&](int round) {
    const Tick tick = (1 << 20) + round;
    Snapshot world(schema, tick, {{1, 0, {tick}}, {tick, 0, {0}}, {tick + 1, 0, {0}}});
    auto sent = sender.send(world, {}, 1200, {tick, -tick});
    CHECK(sent.deferred.size() == 1 && sent.state.size() == 1);
    CHECK(sender.acknowledge(receiver.receive(sent.packet).value().acknowledgment));
  });
}

static void damaged_packets() {
  Schema schema = one_field();
  Snapshot empty(schema);
  auto packet = encode({empty}, Snapshot(schema, 1, {{1, 0, {9}}}), {}, 1200).packet;
  packet.back() ^= 1;
  repeat_without_growth(100'000, [&](int) {
    failure_of<BadPacket>([&] { decode(empty, packet); });
    failure_of<BadPacket>([] { header({}); });
  });
}

static void refused_calls() {
  Schema schema = one_field();
  Snapshot empty(schema), world(schema, 1, {{1, 0, {9}}});
  repeat_without_growth(100'000, [&](int) {
    failure_of<BadWidth>([] { Schema{{signed_bits(65)}}; });
    failure_of<BadWorld>([&] { Snapshot(schema, 1, {{1, 0, {9}}, {1, 0, {9}}}); });
    failure_of<CannotEncode>([&] { encode({empty}, world, {}, 1); });
  });
}

static void new_schemas() {
  repeat_without_growth(100'000, [](Tick tick) {
    Schema schema{{signed_bits(20), reference()}};
    CHECK(Snapshot(schema, tick, {{1, 0, {9, no_object}}}).size() == 1);
  });
}

// Two worlds that differ by a change of each sort.
struct Battle {
  enum Kind { rock, ship };
  Schema schema{{signed_bits(20)}, {signed_bits(20), reference()}};
  Snapshot before{schema, 1, {{1, rock, {9}}, {2, ship, {9, 1}}, {3, rock, {9}}, {4, rock, {9}}}};
  Snapshot now{schema, 2, {{2, ship, {8, 5}}, {3, ship, {9, 4}}, {4, rock, {9}}, {5, rock, {9}}}};
};

static void every_bad_world() {
  Schema schema{{signed_bits(20), reference()}};
  auto refusal = [&](Tick tick, Object second) {
    auto make = [&] { Snapshot(schema, tick, {{1, 0, {9, 1}}, second}); };
    return failure_of<BadWorld>(make).cause.kind;
  };
  CHECK(refusal(-1, {2, 0, {9, 1}}) == snappack_BadWorld_negative_tick);
  CHECK(refusal(1, {0, 0, {9, 1}}) == snappack_BadWorld_id_not_positive);
  CHECK(refusal(1, {1, 0, {9, 1}}) == snappack_BadWorld_duplicate_id);
  CHECK(refusal(1, {2, 1, {9, 1}}) == snappack_BadWorld_unknown_kind);
  CHECK(refusal(1, {2, 0, {9}}) == snappack_BadWorld_wrong_value_count);
  CHECK(refusal(1, {2, 0, {1 << 20, 1}}) == snappack_BadWorld_out_of_range);
  CHECK(refusal(1, {2, 0, {9, 3}}) == snappack_BadWorld_dangling_reference);
}

static void every_refusal_to_encode() {
  auto [schema, before, now] = Battle();
  auto refusal = [](PlayerState acknowledged, Snapshot world, int64_t budget) {
    return failure_of<CannotEncode>([&] { encode(acknowledged, world, {}, budget); }).cause.kind;
  };
  std::vector<Deferred> twice(2, {.id = 1, .packets_missed = 1, .reason = snappack_Reason_no_room});
  CHECK(refusal({Snapshot(one_field())}, now, 1200) == snappack_CannotEncode_different_schemas);
  CHECK(refusal({now}, before, 1200) == snappack_CannotEncode_tick_not_later);
  CHECK(refusal({before, twice}, now, 1200) == snappack_CannotEncode_waiting_out_of_order);
  CHECK(refusal({before}, now, 1) == snappack_CannotEncode_budget_too_small);
}

constexpr size_t checksum_bytes = 4;

// Flips a bit and mends the checksum. A CRC changes by the CRC of the difference, so that doesn't
// take the baseline's fingerprint.
static std::vector<uint8_t> forged(std::vector<uint8_t> packet, size_t bit) {
  const size_t body_size = packet.size() - checksum_bytes;
  const uint32_t crc32c_polynomial = 0x82f63b78;
  uint32_t difference = 1;
  for (size_t later = bit; later < 8 * body_size; ++later) {
    difference = (difference >> 1) ^ (difference & 1 ? crc32c_polynomial : 0);
  }
  packet[bit / 8] ^= 1 << (bit % 8);
  for (size_t i = 0; i < checksum_bytes; ++i) packet[body_size + i] ^= difference >> (8 * i);
  return packet;
}

// Unlike a damaged packet, a forged one can be refused when its snapshot is half built.
static void forged_packets() {
  auto [schema, before, now] = Battle();
  auto packet = encode({before}, now, {}, 1200).packet;
  int refusals = 0;
  for (size_t bit = 0; bit < 8 * (packet.size() - checksum_bytes); ++bit) {
    try {
      decode(before, forged(packet, bit));
    } catch (const BadPacket& failure) {
      CHECK(failure.cause.kind != snappack_BadPacket_bad_checksum);
      ++refusals;
    }
  }
  CHECK(refusals > 0);
}

static void forged_messages_to_a_sender_and_a_receiver() {
  auto [schema, before, now] = Battle();
  auto packet = Sender(before).send(now, {}, 1200).packet;
  int malformed = 0, mismatched = 0;
  for (size_t bit = 0; bit < 8 * (packet.size() - checksum_bytes); ++bit) {
    try {
      Receiver(before).receive(forged(packet, bit));
    } catch (const BadPacket& failure) {
      malformed += failure.cause.kind == snappack_BadPacket_malformed;
    }
  }

  auto acknowledgment = Receiver(before).receive(packet).value().acknowledgment;
  for (size_t bit = 0; bit < 8 * (acknowledgment.size() - checksum_bytes); ++bit) {
    Sender sender(before);
    sender.send(now, {}, 1200);
    try {
      sender.acknowledge(forged(acknowledgment, bit));
    } catch (const BadAcknowledgment& failure) {
      mismatched += failure.cause.kind == snappack_BadAcknowledgment_mismatched;
    }
  }
  CHECK(malformed > 0 && mismatched > 0);
}

// Each `new` throws in turn, which would lose any result that didn't have its owner yet.
static void calls_whose_new_throws() {
  for (int nth = 1; counted_memory::countdown_to_failure == 0; ++nth) {
    counted_memory::countdown_to_failure = nth;
    try {
      auto [schema, before, now] = Battle();
      Snapshot empty(schema);
      auto [packet, state] = encode({empty}, now, {}, 12);
      auto [held, changed] = decode(empty, packet);
      CHECK(!state.deferred.empty() && !changed.empty());
      failure_of<BadPacket>([] { header({}); });

      Sender sender(empty);
      auto sent = sender.send(now, {}, 17);
      auto taken = Receiver(empty).receive(sent.packet).value();
      CHECK(!sent.deferred.empty() && !taken.changed.empty());
      CHECK(sender.acknowledge(taken.acknowledgment) && sender.acknowledged().size() > 0);
    } catch (const std::bad_alloc&) {
      CHECK(counted_memory::in_use == 0);
    }
  }
  counted_memory::countdown_to_failure = 0;
}

int main() {
  snappack_use_allocator(&counted_memory::allocator);
  RUN(library_memory_is_counted);
  RUN(a_long_game);
  RUN(a_long_game_with_a_sender);
  RUN(long_silences);
  RUN(a_long_game_with_hiding);
  RUN(damaged_packets);
  RUN(refused_calls);
  RUN(new_schemas);
  RUN(every_bad_world);
  RUN(every_refusal_to_encode);
  RUN(forged_packets);
  RUN(forged_messages_to_a_sender_and_a_receiver);
  RUN(calls_whose_new_throws);
  std::puts("The memory tests passed.");
}
