#include "counted_heap.h"

#include <stdbool.h>
#include <stdio.h>
#include <stdlib.h>

volatile long heap_calls, live_blocks, good_allocations = -1;

void *__real_malloc(size_t size);
void *__real_calloc(size_t count, size_t size);
void *__real_realloc(void *block, size_t size);
void __real_free(void *block);

// Counts an allocation, and returns whether there's room for it.
static bool try_allocation(int new_blocks) {
  heap_calls++;
  if (good_allocations == 0) return false;
  if (good_allocations > 0) good_allocations--;
  live_blocks += new_blocks;
  return true;
}

void *__wrap_malloc(size_t size) { return try_allocation(1) ? __real_malloc(size) : NULL; }

void *__wrap_calloc(size_t count, size_t size) {
  return try_allocation(1) ? __real_calloc(count, size) : NULL;
}

void *__wrap_realloc(void *block, size_t size) {
  return try_allocation(block ? 0 : 1) ? __real_realloc(block, size) : NULL;
}

void __wrap_free(void *block) {
  heap_calls++;
  if (block) live_blocks--;
  __real_free(block);
}

__attribute__((constructor)) static void read_limit(void) {
  const char *limit = getenv("GOOD_ALLOCATIONS");
  if (limit) good_allocations = atol(limit);
}

__attribute__((destructor)) static void expect_no_live_blocks(void) {
  if (live_blocks == 0) return;
  fprintf(stderr, "%ld blocks were left behind\n", live_blocks);
  _Exit(1);
}
