// Counts every byte that the library or `new` has allocated and not yet freed. It replaces the
// global `new` and `delete`, so it's for a test program of one file and one thread.
#pragma once

#include <algorithm>
#include <cstddef>
#include <cstdlib>
#include <cstring>
#include <new>

#include "snappack.hpp"

namespace counted_memory {

inline size_t in_use = 0;
inline size_t peak = 0;

// Set this to n, and the nth `new` from then on throws.
inline int countdown_to_failure = 0;

// Comes just before each block.
struct alignas(std::max_align_t) Prefix {
  size_t size;
};

inline Prefix* prefix_of(void* block) { return static_cast<Prefix*>(block) - 1; }

inline void* allocate_zeros(size_t size) {
  auto prefix = static_cast<Prefix*>(std::calloc(1, sizeof(Prefix) + size));
  if (!prefix) return nullptr;
  prefix->size = size;
  in_use += sizeof(Prefix) + size;
  peak = std::max(peak, in_use);
  return prefix + 1;
}

// If this is inlined into `delete`, GCC takes the prefix to be out of bounds.
[[gnu::noinline]] inline void release(void* block) {
  if (!block) return;
  in_use -= sizeof(Prefix) + prefix_of(block)->size;
  std::free(prefix_of(block));
}

inline void* resize(void* block, size_t size) {
  void* moved = allocate_zeros(size);
  if (moved && block) {
    std::memcpy(moved, block, std::min(size, prefix_of(block)->size));
    release(block);
  }
  return moved;
}

// Pass this to snappack_use_allocator before any other call.
inline constexpr snappack_Allocator allocator{.allocate = allocate_zeros,
                                              .allocate_zeros = allocate_zeros,
                                              .resize = resize,
                                              .release = release};

}  // namespace counted_memory

void* operator new(size_t size) {
  int& countdown = counted_memory::countdown_to_failure;
  if (countdown > 0 && --countdown == 0) throw std::bad_alloc();

  void* block = counted_memory::allocate_zeros(size);
  if (!block) throw std::bad_alloc();
  return block;
}

void operator delete(void* block) noexcept { counted_memory::release(block); }
void operator delete(void* block, size_t) noexcept { counted_memory::release(block); }
