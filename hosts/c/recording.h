// Reads a recorded run, which stands in for the prober. README.md describes the format.
// A recording that can't be read ends the program with a message, and the status 1.
#ifndef RECORDING_H
#define RECORDING_H

#include <stdio.h>

#include "touchdown.h"

typedef enum { END_OF_WAFER, TOUCHDOWN, RELEASE, INK } StepKind;

typedef struct {
  StepKind kind;
  union {
    touchdown_DieOrNoneSlice dies;   // A touchdown's entry for each site, good until the next step.
    int64_t site;                    // A release's site, which may not exist.
    touchdown_Coordinates position;  // An ink's position, which may be off the map.
  };
} Step;

typedef struct {
  touchdown_Setup setup;

  // The rest is the reader's own.
  const char *path;
  FILE *file;
  char *line, *unread;
  size_t line_capacity;
  long line_number;
  const char *keyword;  // The current line's first word, or NULL at the end of the file.
  bool is_line_used;
  touchdown_Grade *grades;
  uint8_t *has_die;
  touchdown_DieOrNone *dies;
} Recording;

// Opens a recording, and reads its setup.
Recording recording_open(const char *path);

// Starts the next wafer, or returns false at the end of the recording.
bool recording_next_wafer(Recording *recording);

// Reads the wafer's next step, whose kind is END_OF_WAFER if it has no more.
Step recording_next_step(Recording *recording);

void recording_close(Recording *recording);

#endif
