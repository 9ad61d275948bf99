// A C++20 interface to snappack, over its generated C header. It frees what the library makes, and
// throws its failures. Schemas and snapshots never change, so copies share their memory, and any
// number of threads may use one at once. A sender or a receiver can be moved but not copied, and is
// for one thread at a time.
#pragma once

#include <cstdint>
#include <memory>
#include <optional>
#include <span>
#include <stdexcept>
#include <string>
#include <vector>

// Otherwise the C types are hidden, and GCC warns about every class that holds one.
#ifndef STET_HIDES_NOTHING
#define STET_HIDES_NOTHING
#endif
#include "snappack.h"

namespace snappack {

namespace detail {

inline void drop(snappack_Text* value) { snappack_drop_Text(value); }
inline void drop(snappack_U8List* value) { snappack_drop_U8List(value); }
inline void drop(snappack_IntList* value) { snappack_drop_IntList(value); }
inline void drop(snappack_DeferredList* value) { snappack_drop_DeferredList(value); }
inline void drop(snappack_Schema* value) { snappack_drop_Schema(value); }
inline void drop(snappack_Snapshot* value) { snappack_drop_Snapshot(value); }
inline void drop(snappack_Sender* value) { snappack_drop_Sender(value); }
inline void drop(snappack_Receiver* value) { snappack_drop_Receiver(value); }

// Owns a value that the library made.
template <class T>
struct Owner {
  T value;
  bool must_drop = true;

  explicit Owner(T made) : value(made) {}
  Owner(Owner&& other) noexcept : value(other.value) { other.must_drop = false; }
  ~Owner() {
    if (must_drop) drop(&value);
  }
};

template <class T>
std::shared_ptr<const T> share(Owner<T> owner) {
  auto shared = std::make_shared<Owner<T>>(std::move(owner));
  return {shared, &shared->value};
}

template <class Container, class List>
Container copy(const Owner<List>& list) {
  return Container(list.value.data, list.value.data + list.value.size);
}

}  // namespace detail

// ---- Failures ----

struct Error : std::runtime_error {
  using std::runtime_error::runtime_error;
};

// snappack.h lists the cases of each cause.
template <class Cause>
struct Failure : Error {
  Cause cause;

  Failure(Cause why, snappack_Text message)
      : Error(detail::copy<std::string>(detail::Owner(message))), cause(why) {}
};

using BadWidth = Failure<snappack_BadWidth>;
using BadWorld = Failure<snappack_BadWorld>;
using CannotEncode = Failure<snappack_CannotEncode>;
using CannotSend = Failure<snappack_CannotSend>;
using BadPacket = Failure<snappack_BadPacket>;
using BadAcknowledgment = Failure<snappack_BadAcknowledgment>;

// ---- Schemas ----

using Field = snappack_FieldType;

inline Field unsigned_bits(int bits) {
  return {.kind = snappack_FieldType_unsigned_bits, .unsigned_bits = bits};
}

inline Field signed_bits(int bits) {
  return {.kind = snappack_FieldType_signed_bits, .signed_bits = bits};
}

inline Field reference() { return {.kind = snappack_FieldType_reference, .unsigned_bits = 0}; }

class Schema {
 public:
  // Takes the fields of each kind of object. Throws BadWidth.
  explicit Schema(const std::vector<std::vector<Field>>& kinds) {
    std::vector<snappack_Kind> lent;
    for (const auto& fields : kinds) lent.push_back({.fields = {fields.data(), fields.size()}});
    auto result = snappack_Schema_new({lent.data(), lent.size()});
    if (result.kind != snappack_SchemaOrBadWidth_ok) {
      throw BadWidth(result.failed, snappack_describe_bad_width(&result.failed));
    }
    raw_ = detail::share(detail::Owner(result.ok));
  }

  Schema(std::initializer_list<std::vector<Field>> kinds) : Schema(std::vector(kinds)) {}

  const snappack_Schema* raw() const { return raw_.get(); }

 private:
  std::shared_ptr<const snappack_Schema> raw_;
};

// ---- Snapshots ----

using Id = int64_t;
using Tick = int64_t;
inline constexpr Id no_object = snappack_no_object;

struct Object {
  Id id;
  int64_t kind;
  std::vector<int64_t> values;

  bool operator==(const Object&) const = default;
};

// An object inside a snapshot. It's valid for as long as any copy of that snapshot is.
struct ObjectView {
  Id id;
  int64_t kind;
  std::span<const int64_t> values;
};

class Snapshot {
 public:
  // The world with no objects at tick 0, which is the baseline of a player who has just joined.
  explicit Snapshot(const Schema& schema) {
    snappack_Snapshot made;
    snappack_Snapshot_empty(schema.raw(), &made);
    raw_ = detail::share(detail::Owner(made));
  }

  // Checks and copies a world. The objects may be in any order. Throws BadWorld.
  Snapshot(const Schema& schema, Tick tick, const std::vector<Object>& objects) {
    std::vector<snappack_Object> lent;
    lent.reserve(objects.size());
    for (const auto& [id, kind, values] : objects) {
      lent.push_back({.id = id, .kind = kind, .values = {values.data(), values.size()}});
    }
    auto result = snappack_Snapshot_new(schema.raw(), tick, {lent.data(), lent.size()});
    if (result.kind != snappack_SnapshotOrBadWorld_ok) {
      throw BadWorld(result.failed, snappack_describe_bad_world(&result.failed));
    }
    raw_ = detail::share(detail::Owner(result.ok));
  }

  explicit Snapshot(detail::Owner<snappack_Snapshot> made) : raw_(detail::share(std::move(made))) {}

  Tick tick() const { return snappack_Snapshot_tick(raw()); }
  size_t size() const { return static_cast<size_t>(snappack_Snapshot_count(raw())); }

  // The objects are in order of id.
  ObjectView at(size_t position) const {
    if (position >= size()) throw std::out_of_range("the snapshot has no object at that position");
    return view(snappack_Snapshot_object(raw(), static_cast<int64_t>(position)));
  }

  std::optional<ObjectView> find(Id id) const {
    auto found = snappack_Snapshot_find(raw(), id);
    return found.is_some ? std::optional(view(found.value)) : std::nullopt;
  }

  // Copies every object out.
  std::vector<Object> objects() const {
    std::vector<Object> copies;
    for (size_t position = 0; position < size(); ++position) {
      auto [id, kind, values] = at(position);
      copies.push_back({id, kind, {values.begin(), values.end()}});
    }
    return copies;
  }

  const snappack_Snapshot* raw() const { return raw_.get(); }

 private:
  static ObjectView view(snappack_Object object) {
    return {object.id, object.kind, {object.values.data, object.values.size}};
  }

  std::shared_ptr<const snappack_Snapshot> raw_;
};

// ---- The server's side ----

using Priority = snappack_Priority;
using Deferred = snappack_Deferred;

struct Sent {
  std::vector<uint8_t> packet;
  // The objects whose copy at the player could still differ from the world's, in order of id.
  std::vector<Deferred> deferred;
  // What the player will hold if everything in flight arrives in order.
  Snapshot state;
};

namespace detail {

// Takes over what `send` or `encode` made. Each part has an owner before anything can throw.
inline Sent unpack(const snappack_Encoded& made) {
  Owner packet(made.packet);
  Owner deferred(made.deferred);
  Snapshot state(Owner(made.state));
  return {copy<std::vector<uint8_t>>(packet), copy<std::vector<Deferred>>(deferred), state};
}

}  // namespace detail

// Makes one player's packets, and takes account of those in flight.
class Sender {
 public:
  // The receiver has to start from the same snapshot.
  explicit Sender(const Snapshot& start) {
    snappack_Sender made;
    snappack_Sender_new(start.raw(), &made);
    owner_ = std::make_unique<detail::Owner<snappack_Sender>>(detail::Owner(made));
  }

  // Packs the most urgent changes that fit in `budget` bytes. Throws CannotSend.
  //
  // The `hidden` objects have left this player's world, for this packet alone. If a visible object
  // refers to one of them, its change or the hidden one's removal is deferred as `blocked`.
  Sent send(const Snapshot& current, const std::vector<Priority>& priorities, int64_t budget,
            const std::vector<Id>& hidden = {}) {
    auto result = snappack_Sender_send_hiding(&owner_->value, current.raw(),
                                              {priorities.data(), priorities.size()}, budget,
                                              {hidden.data(), hidden.size()});
    if (result.kind != snappack_EncodedOrCannotSend_ok) {
      throw CannotSend(result.failed, snappack_describe_cannot_send(&result.failed));
    }
    return detail::unpack(result.ok);
  }

  // Settles every packet up to the acknowledgment's tick as taken or lost. Returns false for one
  // that's late or repeated. Throws BadAcknowledgment.
  bool acknowledge(std::span<const uint8_t> bytes) {
    auto result = snappack_Sender_acknowledge(&owner_->value, {bytes.data(), bytes.size()});
    if (result.kind != snappack_BoolOrBadAcknowledgment_ok) {
      throw BadAcknowledgment(result.failed, snappack_describe_bad_acknowledgment(&result.failed));
    }
    return result.ok;
  }

  // Copies out what the player held at the latest tick that's acknowledged, or else at the start.
  Snapshot acknowledged() const {
    snappack_Snapshot made;
    snappack_Sender_acknowledged(&owner_->value, &made);
    return Snapshot(detail::Owner(made));
  }

 private:
  std::unique_ptr<detail::Owner<snappack_Sender>> owner_;
};

// What a player holds once a packet has arrived, and what they're still owed.
struct PlayerState {
  Snapshot snapshot;
  std::vector<Deferred> deferred = {};
};

struct Encoded {
  std::vector<uint8_t> packet;
  // Keep this, and pass it to `encode` once the player has acknowledged its tick.
  PlayerState state;
};

// Packs the most urgent changes that fit in `budget` bytes. Throws CannotEncode.
inline Encoded encode(const PlayerState& acknowledged, const Snapshot& current,
                      const std::vector<Priority>& priorities, int64_t budget) {
  const auto& [baseline, waiting] = acknowledged;
  auto result = snappack_encode(baseline.raw(), {waiting.data(), waiting.size()}, current.raw(),
                                {priorities.data(), priorities.size()}, budget);
  if (result.kind != snappack_EncodedOrCannotEncode_ok) {
    throw CannotEncode(result.failed, snappack_describe_cannot_encode(&result.failed));
  }
  auto [packet, deferred, state] = detail::unpack(result.ok);
  return {std::move(packet), {std::move(state), std::move(deferred)}};
}

// ---- The player's side ----

struct Taken {
  // What the player now holds.
  Snapshot world;
  // The ids at which that differs from what they held before, in order.
  std::vector<Id> changed;
  // Give this to the sender.
  std::vector<uint8_t> acknowledgment;
};

// Takes one sender's packets, whichever of them are lost.
class Receiver {
 public:
  // The sender has to start from the same snapshot.
  explicit Receiver(const Snapshot& start) {
    snappack_Receiver made;
    snappack_Receiver_new(start.raw(), &made);
    owner_ = std::make_unique<detail::Owner<snappack_Receiver>>(detail::Owner(made));
  }

  // Returns nothing for a packet that's late or repeated. Throws BadPacket.
  std::optional<Taken> receive(std::span<const uint8_t> packet) {
    auto result = snappack_Receiver_receive(&owner_->value, {packet.data(), packet.size()});
    if (result.kind != snappack_TakenOrNoneOrBadPacket_ok) {
      throw BadPacket(result.failed, snappack_describe_bad_packet(&result.failed));
    }
    if (!result.ok.is_some) return std::nullopt;

    auto changed = detail::Owner(result.ok.value.changed);
    auto acknowledgment = detail::Owner(result.ok.value.acknowledgment);
    Snapshot world(detail::Owner(result.ok.value.world));
    return Taken{world, detail::copy<std::vector<Id>>(changed),
                 detail::copy<std::vector<uint8_t>>(acknowledgment)};
  }

 private:
  std::unique_ptr<detail::Owner<snappack_Receiver>> owner_;
};

using Header = snappack_Header;

// Says which baseline a packet needs. Only `decode` checks for damage. Throws BadPacket.
inline Header header(std::span<const uint8_t> packet) {
  auto result = snappack_header({packet.data(), packet.size()});
  if (result.kind != snappack_HeaderOrBadPacket_ok) {
    throw BadPacket(result.failed, snappack_describe_bad_packet(&result.failed));
  }
  return result.ok;
}

struct Decoded {
  Snapshot snapshot;
  // The objects that the packet created, changed or removed, in order. Others may differ from the
  // previous packet's too, unless that was the baseline.
  std::vector<Id> changed;
};

// Applies a packet to the baseline that it names. Throws BadPacket.
inline Decoded decode(const Snapshot& baseline, std::span<const uint8_t> packet) {
  auto result = snappack_decode(baseline.raw(), {packet.data(), packet.size()});
  if (result.kind != snappack_DecodedOrBadPacket_ok) {
    throw BadPacket(result.failed, snappack_describe_bad_packet(&result.failed));
  }
  auto changed = detail::Owner(result.ok.changed);
  Snapshot snapshot(detail::Owner(result.ok.snapshot));
  return {snapshot, detail::copy<std::vector<Id>>(changed)};
}

}  // namespace snappack
