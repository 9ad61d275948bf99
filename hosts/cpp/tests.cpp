// Tests the built library through its C++ interface.
#include <cstdio>
#include <thread>

#include "checks.hpp"
#include "snappack.hpp"

using namespace snappack;

enum Kind { rock, ship };
static const Schema schema{{signed_bits(64)}, {unsigned_bits(8), reference()}};

static void a_world_arrives() {
  std::vector<Object> objects{{3, rock, {INT64_MIN}}, {INT64_MAX, ship, {255, 3}}};
  Snapshot empty(schema);
  auto [packet, state] = encode({empty}, Snapshot(schema, 5, objects), {}, 1200);
  CHECK(state.deferred.empty() && state.snapshot.objects() == objects);
  CHECK(header(packet).tick == 5 && header(packet).baseline_tick == 0);

  auto [held, changed] = decode(empty, packet);
  CHECK(held.tick() == 5 && held.objects() == objects);
  CHECK(changed == std::vector<Id>{3, INT64_MAX});
  CHECK(held.find(3)->values[0] == INT64_MIN && !held.find(4));
}

static void what_does_not_fit_is_deferred() {
  Snapshot world(schema, 1, {{1, rock, {INT64_MAX}}, {2, rock, {INT64_MAX}}});
  auto [packet, state] = encode({Snapshot(schema)}, world, {{.id = 2, .level = 1}}, 20);
  CHECK(packet.size() <= 20 && state.snapshot.find(2) && state.deferred.size() == 1);
  auto [id, packets_missed, reason] = state.deferred[0];
  CHECK(id == 1 && packets_missed == 1 && reason == snappack_Reason_no_room);
}

static void a_delay_counts_in_the_next_packet() {
  PlayerState acknowledged{Snapshot(schema)};
  for (Tick tick = 1; tick <= 3; ++tick) {
    Snapshot world(schema, tick, {{2, rock, {INT64_MAX}}});
    acknowledged = encode(acknowledged, world, {}, 8).state;
    CHECK(acknowledged.deferred.at(0).packets_missed == tick);
  }
  Snapshot world(schema, 4, {{1, rock, {INT64_MAX}}, {2, rock, {INT64_MAX}}});
  auto held = encode(acknowledged, world, {{.id = 1, .level = 2}}, 20).state.snapshot;
  CHECK(held.find(2) && !held.find(1));
}

static void failures_have_causes_and_messages() {
  CHECK(failure_of<BadWidth>([] { Schema{{reference(), signed_bits(65)}}; }).cause.field == 1);

  auto dangling = failure_of<BadWorld>([] { Snapshot(schema, 1, {{7, ship, {0, 8}}}); });
  CHECK(std::string(dangling.what()) == "field 1 of object 7 refers to a missing object");

  Snapshot empty(schema), world(schema, 1, {{1, rock, {1}}});
  auto cramped = failure_of<CannotEncode>([&] { encode({empty}, world, {}, -1); }).cause;
  CHECK(cramped.kind == snappack_CannotEncode_budget_too_small && cramped.budget_too_small == 7);

  auto packet = encode({empty}, world, {}, 100).packet;
  auto refusal = [](auto call) { return failure_of<BadPacket>(call).cause.kind; };
  Snapshot other_game(Schema{{signed_bits(63)}, {}});
  CHECK(refusal([&] { decode(other_game, packet); }) == snappack_BadPacket_bad_checksum);
  CHECK(refusal([&] { decode(world, packet); }) == snappack_BadPacket_wrong_baseline);
  CHECK(refusal([&] { decode(empty, {}); }) == snappack_BadPacket_malformed);
  CHECK(refusal([&] { header({}); }) == snappack_BadPacket_malformed);
  failure_of<std::out_of_range>([&] { world.at(1); });
}

// Each ship refers to the next, which gives the longest chain of needs.
static std::vector<Object> ships_in_line(Id count) {
  std::vector<Object> objects;
  for (Id id = 1; id <= count; ++id) {
    objects.push_back({id, ship, {id % 256, id < count ? id + 1 : no_object}});
  }
  return objects;
}

static void threads_share_snapshots() {
  const Snapshot empty(schema), world(schema, 1, ships_in_line(1000));
  const auto expected = encode({empty}, world, {}, 1200);
  std::vector<std::jthread> threads;
  for (int i = 0; i < 4; ++i) {
    threads.emplace_back([&] {
      for (int round = 0; round < 200; ++round) {
        CHECK(encode({empty}, world, {}, 1200).packet == expected.packet);
        auto held = decode(empty, expected.packet).snapshot;
        CHECK(held.objects() == expected.state.snapshot.objects());
      }
    });
  }
}

static void a_large_world_arrives_and_leaves() {
  const size_t budget = 100'000;
  PlayerState acknowledged{Snapshot(schema)};
  Snapshot held(schema);
  for (const auto& objects : {ships_in_line(200'000), {}}) {
    do {
      auto next = encode(acknowledged, Snapshot(schema, held.tick() + 1, objects), {}, budget);
      held = decode(held, next.packet).snapshot;
      acknowledged = next.state;
      CHECK(next.packet.size() <= budget && held.tick() < 20);
    } while (!acknowledged.deferred.empty());
    CHECK(held.objects() == objects);
  }
}

// A packet has room for one rock, and the first is lost.
static void a_sender_makes_up_for_a_loss() {
  Sender sender{Snapshot(schema)};
  Receiver receiver{Snapshot(schema)};
  std::vector<Object> rocks{{1, rock, {INT64_MAX}}, {2, rock, {INT64_MAX}}};
  auto send = [&](Tick tick) {
    return sender.send(Snapshot(schema, tick, rocks), {{.id = 2, .level = 9}}, 25);
  };

  auto lost = send(1);
  auto [packet, deferred, state] = send(2);
  CHECK(packet.size() <= 25 && state.objects() == rocks && deferred.size() == 1);
  CHECK(deferred[0].id == 2 && deferred[0].reason == snappack_Reason_in_flight);

  auto [held, changed, acknowledgment] = receiver.receive(packet).value();
  CHECK(held.objects() == std::vector{rocks[0]} && changed == std::vector<Id>{1});
  CHECK(!receiver.receive(lost.packet) && !receiver.receive(packet));
  CHECK(sender.acknowledge(acknowledgment) && !sender.acknowledge(acknowledgment));
  CHECK(sender.acknowledged().tick() == 2 && sender.acknowledged().objects() == held.objects());
  CHECK(receiver.receive(send(3).packet).value().world.objects() == rocks);

  CHECK(failure_of<CannotSend>([&] { send(3); }).cause.kind == snappack_CannotSend_tick_not_later);
  failure_of<BadPacket>([&] { receiver.receive({}); });
  sender = Sender(Snapshot(schema));
  auto early = failure_of<BadAcknowledgment>([&] { sender.acknowledge(acknowledgment); });
  CHECK(std::string(early.what()) == "the acknowledgment is of tick 2, which hasn't been sent");
}

static void a_large_world_arrives_and_leaves_on_a_lossy_link() {
  const size_t budget = 100'000;
  Sender sender{Snapshot(schema)};
  Receiver receiver{Snapshot(schema)};
  Tick tick = 0;
  for (const auto& objects : {ships_in_line(200'000), {}}) {
    while (sender.acknowledged().size() != objects.size()) {
      auto packet = sender.send(Snapshot(schema, ++tick, objects), {}, budget).packet;
      CHECK(packet.size() <= budget && tick < 30);
      if (tick % 3 != 0) sender.acknowledge(receiver.receive(packet).value().acknowledgment);
    }
    CHECK(sender.acknowledged().objects() == objects);
  }
}

static void senders_on_threads_share_snapshots() {
  const Snapshot empty(schema), world(schema, 1, ships_in_line(1000));
  const auto expected = Sender(empty).send(world, {}, 1200);
  std::vector<std::jthread> threads;
  for (int i = 0; i < 4; ++i) {
    threads.emplace_back([&] {
      for (int round = 0; round < 200; ++round) {
        auto taken = Receiver(empty).receive(Sender(empty).send(world, {}, 1200).packet);
        CHECK(taken.value().world.objects() == expected.state.objects());
      }
    });
  }
}

static void senders_on_threads_hide_different_objects() {
  const auto ships = ships_in_line(100);
  const Snapshot empty(schema), world(schema, 1, ships);
  std::vector<std::jthread> threads;
  std::vector<Id> hidden{999, 0, -1, 999};
  for (Id count = 0; count < 4; hidden.push_back(++count)) {
    threads.emplace_back([&, hidden, count] {
      const Snapshot seen(schema, 1, {ships.begin() + count, ships.end()});
      const auto expected = Sender(empty).send(seen, {}, 1200).packet;
      for (int round = 0; round < 200; ++round) {
        auto sent = Sender(empty).send(world, {}, 1200, hidden);
        CHECK(sent.packet == expected && sent.deferred.empty());
      }
    });
  }
}

// Hiding just the last ship leaves it in place, since the one before refers to it.
static void a_large_world_is_hidden() {
  const Id count = 200'000;
  const auto ships = ships_in_line(count);
  const Snapshot start(schema, 0, ships);
  Sender sender(start);
  Receiver receiver(start);
  auto deferred = sender.send(Snapshot(schema, 1, ships), {}, 1200, {count}).deferred;
  CHECK(deferred.size() == 1 && deferred[0].reason == snappack_Reason_blocked);

  std::vector<Id> hidden;
  for (Id id = count; id > 0; --id) hidden.push_back(id);
  for (Tick tick = 2; sender.acknowledged().size() > 0; ++tick) {
    auto packet = sender.send(Snapshot(schema, tick, ships), {}, 30'000, hidden).packet;
    CHECK(sender.acknowledge(receiver.receive(packet).value().acknowledgment) && tick < 10);
  }
}

static void c_callers_can_send_without_a_hidden_list() {
  const Snapshot empty(schema), world(schema, 1, ships_in_line(3));
  snappack_Sender made;
  snappack_Sender_new(empty.raw(), &made);
  detail::Owner sender(made);
  auto result = snappack_Sender_send(&sender.value, world.raw(), {nullptr, 0}, 1200);
  CHECK(result.kind == snappack_EncodedOrCannotSend_ok);
  CHECK(snappack_Snapshot_count(&result.ok.state) == 3);
  snappack_drop_Encoded(&result.ok);
}

int main() {
  a_world_arrives();
  what_does_not_fit_is_deferred();
  a_delay_counts_in_the_next_packet();
  failures_have_causes_and_messages();
  threads_share_snapshots();
  a_large_world_arrives_and_leaves();
  a_sender_makes_up_for_a_loss();
  a_large_world_arrives_and_leaves_on_a_lossy_link();
  senders_on_threads_share_snapshots();
  senders_on_threads_hide_different_objects();
  a_large_world_is_hidden();
  c_callers_can_send_without_a_hidden_list();
  std::puts("The C++ tests passed.");
}
