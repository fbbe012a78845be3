#include "recording.h"

#include <errno.h>
#include <inttypes.h>
#include <stdarg.h>
#include <stdlib.h>
#include <string.h>

static const char blanks[] = " \t\r\n";

__attribute__((noreturn, format(printf, 2, 3)))
static void refuse(const Recording *recording, const char *format, ...) {
  va_list arguments;
  va_start(arguments, format);
  fprintf(stderr, "%s:%ld: ", recording->path, recording->line_number);
  vfprintf(stderr, format, arguments);
  fputc('\n', stderr);
  va_end(arguments);
  exit(1);
}

__attribute__((noreturn)) static void give_up(const char *path) {
  perror(path);
  exit(1);
}

static void *resize(const Recording *recording, void *block, size_t size) {
  block = realloc(block, size);
  if (!block) give_up(recording->path);
  return block;
}

static void need_end_of_line(Recording *recording) {
  if (strtok_r(NULL, blanks, &recording->unread)) refuse(recording, "the line has too many words");
}

// Whether this is a comment with more than blanks after a carriage return. An editor may show that
// text as a line of its own, which would be lost if the comment were skipped.
static bool is_comment_hiding_text(const char *line) {
  const char *start = line + strspn(line, blanks);
  const char *rest = *start == '#' ? strchr(start, '\r') : NULL;
  return rest && rest[strspn(rest, blanks)] != '\0';
}

// Moves to the next line that isn't blank or a comment.
static void read_line(Recording *recording) {
  if (recording->keyword) need_end_of_line(recording);

  do {
    ssize_t size = getline(&recording->line, &recording->line_capacity, recording->file);
    // If a read fails, getline still returns the part of the line that came before.
    if (ferror(recording->file)) give_up(recording->path);
    if (size < 0) {
      if (!feof(recording->file)) give_up(recording->path);  // It ran out of memory.
      recording->keyword = NULL;
      return;
    }
    recording->line_number++;
    if (strlen(recording->line) != (size_t)size) refuse(recording, "the line has a zero byte");
    if (is_comment_hiding_text(recording->line)) {
      refuse(recording, "the comment goes on after a carriage return, which doesn't end a line");
    }
    // Part of a line can look like a whole one, as when bin 12 is cut to 1.
    if (recording->line[size - 1] != '\n') {
      refuse(recording, "the line has no newline, so the recording may be cut off");
    }
    recording->keyword = strtok_r(recording->line, blanks, &recording->unread);
  } while (!recording->keyword || recording->keyword[0] == '#');
}

// Starts on the next line if it has this keyword, and otherwise leaves it for the next call.
static bool take_line(Recording *recording, const char *keyword) {
  if (recording->is_line_used) read_line(recording);
  recording->is_line_used = recording->keyword && strcmp(recording->keyword, keyword) == 0;
  return recording->is_line_used;
}

static void need_line(Recording *recording, const char *keyword) {
  if (take_line(recording, keyword)) return;
  refuse(recording, "expected %s '%s' line", strchr("aeiou", keyword[0]) ? "an" : "a", keyword);
}

static char *need_word(Recording *recording) {
  char *word = strtok_r(NULL, blanks, &recording->unread);
  if (!word) refuse(recording, "the line has too few words");
  return word;
}

static int64_t parse_number(const Recording *recording, const char *text, int64_t low,
                            int64_t high) {
  char *end;
  errno = 0;
  long long number = strtoll(text, &end, 10);
  if (end == text || *end || errno || number < low || number > high) {
    refuse(recording, "expected a number from %" PRId64 " to %" PRId64, low, high);
  }
  return number;
}

static int32_t parse_int32(const Recording *recording, const char *text) {
  return (int32_t)parse_number(recording, text, INT32_MIN, INT32_MAX);
}

// Reads "x,y,bin", or "-" for a site that tested nothing.
static touchdown_DieOrNone parse_die(const Recording *recording, char *word) {
  if (strcmp(word, "-") == 0) return (touchdown_DieOrNone){.is_some = false};

  char *x = strsep(&word, ","), *y = strsep(&word, ","), *bin = word;
  if (!bin) refuse(recording, "expected x,y,bin or -");
  touchdown_Die die = {
      .x = parse_int32(recording, x),
      .y = parse_int32(recording, y),
      .bin = parse_int32(recording, bin),
  };
  return (touchdown_DieOrNone){.is_some = true, .value = die};
}

// Reads "x,y".
static touchdown_Coordinates parse_coordinates(const Recording *recording, char *word) {
  char *x = strsep(&word, ","), *y = word;
  if (!y) refuse(recording, "expected x,y");
  return (touchdown_Coordinates){.x = parse_int32(recording, x), .y = parse_int32(recording, y)};
}

static void read_grades(Recording *recording) {
  need_line(recording, "bins");
  const char *letters = need_word(recording);
  size_t count = strlen(letters);
  if (strspn(letters, "PF") != count) refuse(recording, "expected P or F for each bin");

  recording->grades = resize(recording, NULL, count * sizeof *recording->grades);
  for (size_t bin = 0; bin < count; bin++) {
    bool passes = letters[bin] == 'P';
    recording->grades[bin] = passes ? touchdown_Grade_passing : touchdown_Grade_failing;
  }
  recording->setup.grades = (touchdown_GradeSlice){recording->grades, count};
}

static void read_layout(Recording *recording) {
  touchdown_Layout *layout = &recording->setup.layout;
  need_line(recording, "origin");
  layout->min_x = parse_int32(recording, need_word(recording));
  layout->min_y = parse_int32(recording, need_word(recording));

  size_t size = 0;
  need_line(recording, "row");
  do {
    const char *row = need_word(recording);
    size_t columns = strlen(row);
    if (strspn(row, "o.") != columns) refuse(recording, "expected o or . for each position");
    if (columns > INT32_MAX || layout->rows == INT32_MAX) refuse(recording, "the map is too large");
    if (layout->rows++ == 0) layout->columns = (int32_t)columns;
    if (columns != (size_t)layout->columns) refuse(recording, "the rows differ in length");

    recording->has_die = resize(recording, recording->has_die, size + columns);
    for (const char *mark = row; *mark; mark++) recording->has_die[size++] = *mark == 'o';
  } while (take_line(recording, "row"));
  layout->has_die = (touchdown_Bytes){recording->has_die, size};
}

Recording recording_open(const char *path) {
  Recording recording = {.path = path, .file = fopen(path, "r"), .is_line_used = true};
  if (!recording.file) give_up(path);

  touchdown_Setup *setup = &recording.setup;
  need_line(&recording, "sites");
  setup->site_count = (uint16_t)parse_number(&recording, need_word(&recording), 1, UINT16_MAX);
  recording.dies = resize(&recording, NULL, setup->site_count * sizeof *recording.dies);

  read_grades(&recording);

  need_line(&recording, "skew");
  setup->skew_rule.max_gap = parse_number(&recording, need_word(&recording), 0, INT64_MAX);
  setup->skew_rule.min_sample = parse_number(&recording, need_word(&recording), 0, INT64_MAX);

  if (take_line(&recording, "stuck")) {
    setup->stuck_limit = parse_number(&recording, need_word(&recording), INT64_MIN, INT64_MAX);
  }

  read_layout(&recording);
  return recording;
}

bool recording_next_wafer(Recording *recording) {
  if (take_line(recording, "wafer")) return true;
  if (recording->keyword) refuse(recording, "expected a 'wafer' line");
  return false;
}

Step recording_next_step(Recording *recording) {
  if (take_line(recording, "touchdown")) {
    for (size_t site = 0; site < recording->setup.site_count; site++) {
      recording->dies[site] = parse_die(recording, need_word(recording));
    }
    need_end_of_line(recording);
    return (Step){.kind = TOUCHDOWN, .dies = {recording->dies, recording->setup.site_count}};
  }

  if (take_line(recording, "release")) {
    int64_t site = parse_number(recording, need_word(recording), INT64_MIN, INT64_MAX);
    need_end_of_line(recording);
    return (Step){.kind = RELEASE, .site = site};
  }

  if (take_line(recording, "ink")) {
    touchdown_Coordinates position = parse_coordinates(recording, need_word(recording));
    need_end_of_line(recording);
    return (Step){.kind = INK, .position = position};
  }

  // A line that's garbled mustn't pass for the end of the wafer.
  if (recording->keyword && strcmp(recording->keyword, "wafer") != 0) {
    refuse(recording, "expected a 'touchdown', 'release', 'ink' or 'wafer' line");
  }
  return (Step){.kind = END_OF_WAFER};
}

void recording_close(Recording *recording) {
  fclose(recording->file);
  free(recording->line);
  free(recording->dies);
  free(recording->grades);
  free(recording->has_die);
}
