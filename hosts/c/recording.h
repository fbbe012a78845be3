// Reads a recorded run, which stands in for the prober. README.md describes the format.
// A recording that can't be read ends the program with a message, and the status 1.
#ifndef RECORDING_H
#define RECORDING_H

#include <stdio.h>

#include "touchdown.h"

typedef enum { END_OF_WAFER, TOUCHDOWN, RELEASE, INK } Step;

typedef struct {
  touchdown_Setup setup;
  touchdown_DieOrNone *dies;  // The last touchdown that was read, with an entry for each site.
  int64_t released_site;      // The site that the last release named, which may not exist.
  touchdown_Coordinates ink;  // The position that the last ink named, which may be off the map.

  // The rest is the reader's own.
  const char *path;
  FILE *file;
  char *line, *unread;
  size_t line_capacity;
  long line_number;
  const char *keyword;  // The current line's first word, or NULL at the end of the file.
  bool is_line_used;
  touchdown_Grade *grades;
  uint8_t *has_die;
} Recording;

// Opens a recording, and reads its setup.
Recording recording_open(const char *path);

// Starts the next wafer, or returns false at the end of the recording.
bool recording_next_wafer(Recording *recording);

// Reads the wafer's next step: a touchdown into `dies`, a release into `released_site`, or an ink
// into `ink`.
Step recording_next_step(Recording *recording);

void recording_close(Recording *recording);

#endif
