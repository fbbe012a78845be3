// io_test.sh preloads this to make one read or one write fail, with EIO.
// FAIL_READ_AT is the offset of a byte in the recording, and FAIL_WRITE_AT of one in the report.
#define _GNU_SOURCE
#include <errno.h>
#include <fcntl.h>
#include <stdbool.h>
#include <stdio.h>
#include <stdlib.h>
#include <unistd.h>

typedef struct {
  int descriptor;
  long good_bytes;  // How many are left before the failure. It's negative if none is to come.
} Stream;

static Stream stream_of(int descriptor, const char *variable) {
  const char *offset = getenv(variable);
  return (Stream){descriptor, offset ? atol(offset) : -1};
}

// Whether the failure falls in the next `size` bytes.
static bool fails_within(Stream *stream, long size) {
  bool fails = 0 <= stream->good_bytes && stream->good_bytes < size;
  stream->good_bytes -= size;
  if (fails) errno = EIO;
  return fails;
}

// It reads a byte at a time, so that all those before the failure arrive.
static ssize_t read_byte(void *cookie, char *bytes, size_t size) {
  (void)size;
  Stream *stream = cookie;
  return fails_within(stream, 1) ? -1 : read(stream->descriptor, bytes, 1);
}

static ssize_t write_bytes(void *cookie, const char *bytes, size_t size) {
  Stream *stream = cookie;
  return fails_within(stream, (long)size) ? 0 : write(stream->descriptor, bytes, size);
}

FILE *fopen(const char *path, const char *mode) {
  static Stream recording;
  recording = stream_of(open(path, O_RDONLY), "FAIL_READ_AT");
  return fopencookie(&recording, mode, (cookie_io_functions_t){.read = read_byte});
}

// The report is written a line at a time, as it is to a terminal.
__attribute__((constructor)) static void replace_stdout(void) {
  static Stream report;
  report = stream_of(STDOUT_FILENO, "FAIL_WRITE_AT");
  stdout = fopencookie(&report, "w", (cookie_io_functions_t){.write = write_bytes});
  setlinebuf(stdout);
}
