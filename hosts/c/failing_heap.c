// test/readme.sh links this into an example, and the linker's --wrap sends the library's use of the
// heap through it. Memory runs out after GOOD_ALLOCATIONS of them, if that's set. A program that
// leaves any memory behind exits with 1.
#include <stdbool.h>
#include <stdio.h>
#include <stdlib.h>

static long allocations, live_blocks;

void *__real_malloc(size_t size);
void *__real_calloc(size_t count, size_t size);
void *__real_realloc(void *block, size_t size);
void __real_free(void *block);

static bool has_room(int new_blocks) {
  const char *limit = getenv("GOOD_ALLOCATIONS");
  if (limit && allocations++ >= atol(limit)) return false;
  live_blocks += new_blocks;
  return true;
}

void *__wrap_malloc(size_t size) { return has_room(1) ? __real_malloc(size) : NULL; }

void *__wrap_calloc(size_t count, size_t size) {
  return has_room(1) ? __real_calloc(count, size) : NULL;
}

void *__wrap_realloc(void *block, size_t size) {
  return has_room(block ? 0 : 1) ? __real_realloc(block, size) : NULL;
}

void __wrap_free(void *block) {
  if (block) live_blocks--;
  __real_free(block);
}

__attribute__((destructor)) static void expect_no_live_blocks(void) {
  if (live_blocks == 0) return;
  fprintf(stderr, "%ld blocks were left behind\n", live_blocks);
  _Exit(1);
}
