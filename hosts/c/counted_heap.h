// A heap for tests, which counts its calls and can run out. Link counted_heap.c with
// -Wl,--wrap=malloc,--wrap=calloc,--wrap=realloc,--wrap=free, and the library's calls go through it.
// A program that leaves any memory behind then exits with 1.
#ifndef COUNTED_HEAP_H
#define COUNTED_HEAP_H

// These are volatile since the compiler assumes that malloc and free change no variable.
extern volatile long heap_calls, live_blocks;

// How many more allocations will succeed, or -1 for all. It starts as the environment's
// GOOD_ALLOCATIONS, if that's set, so that a program which doesn't know of this heap can run out too.
extern volatile long good_allocations;

#endif
