// Include this ahead of a program, to have it abort if the library frees a block that it doesn't
// own, or is left with one. If ALLOWED is set, memory runs out that many allocations into a
// correction.
#include <assert.h>
#include <stdlib.h>
#include <string.h>

#include "knockout.h"

enum { MAX_BLOCKS = 1000 };
static void *blocks[MAX_BLOCKS];
static long allowed = -1;  // This is no limit.
static bool ran_out;

// Takes NULL to find an entry that's free.
static void **entry_of(void *block) {
  for (size_t i = 0; i < MAX_BLOCKS; i++) {
    if (blocks[i] == block) return &blocks[i];
  }
  abort();
}

static void *resize(void *block, size_t size) {
  void **entry = entry_of(block);
  if (allowed == 0) {
    ran_out = true;
    return NULL;
  }
  if (allowed > 0) allowed--;
  return *entry = realloc(block, size);
}

static void *allocate(size_t size) { return resize(NULL, size); }

static void *allocate_zeros(size_t size) {
  void *block = allocate(size);
  return block ? memset(block, 0, size) : NULL;
}

static void release(void *block) {
  *entry_of(block) = NULL;
  free(block);
}

__attribute__((constructor)) static void watch_memory(void) {
  static const knockout_Allocator allocator = {allocate, allocate_zeros, resize, release};
  knockout_use_allocator(&allocator);
}

// A call that stops leaks its memory.
__attribute__((destructor)) static void look_for_leaks(void) {
  for (size_t i = 0; i < MAX_BLOCKS; i++) assert(ran_out || !blocks[i]);
}

#define knockout_Tournament_correct(...)                       \
  (allowed = getenv("ALLOWED") ? atol(getenv("ALLOWED")) : -1, \
   knockout_Tournament_correct(__VA_ARGS__))
