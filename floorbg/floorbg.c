#include "floorbg.h"

#include <stdlib.h>
#include <string.h>

#define MAX_NUMBER 65535UL
#define NO_READING 0

struct floorbg_model {
  unsigned short width, height, tolerance;
  unsigned short *background; /* Each cell's depth, or NO_READING if it couldn't be learned. */
  unsigned char digest[SHA256_SIZE];
};

/* The scans that have been read so far. Their depths follow one another in a single array. */
typedef struct {
  unsigned short width, height;
  size_t count;
  unsigned short *depths;
  size_t used, capacity;
  unsigned char digest[SHA256_SIZE]; /* Of the whole file, once that has been read. */
} scan_list;

/* A file, with the character that comes next in it. It's hashed as it's parsed, since a separate
 * pass could see other bytes. */
typedef struct {
  FILE *file;
  int next;
  unsigned char buffer[4096];
  size_t at, size;
  sha256 hash;
} reader;

const char *floorbg_message(floorbg_status status) {
  switch (status) {
    case FLOORBG_OK: return "no error";
    case FLOORBG_NO_MEMORY: return "out of memory";
    case FLOORBG_READ_FAILED: return "the file can't be read";
    case FLOORBG_NO_SCANS: return "the file has no scans";
    case FLOORBG_BAD_SIZE: return "expected a size such as 640x480, with sides from 1 to 65535";
    case FLOORBG_BAD_DEPTH: return "expected a depth from 0 to 65535";
    case FLOORBG_WRONG_COUNT: return "expected one depth for each cell";
    case FLOORBG_CUT_OFF: return "the line has no end, so the file may have been cut off";
    case FLOORBG_WRONG_SIZE: return "the size isn't the same as the first scan's";
    case FLOORBG_CHANGED: return "the file has changed";
  }
  return "unknown status";
}

/* Reading the saved file */

static void refill(reader *in) {
  in->at = 0;
  in->size = fread(in->buffer, 1, sizeof in->buffer, in->file);
  sha256_add(&in->hash, in->buffer, in->size);
}

static void advance(reader *in) {
  if (in->at == in->size) refill(in);
  in->next = in->at < in->size ? in->buffer[in->at++] : EOF;
}

static int is_digit(int c) { return c >= '0' && c <= '9'; }

static int is_blank(int c) { return c == ' ' || c == '\t' || c == '\r'; }

static int ends_word(int c) { return is_blank(c) || c == '\n' || c == EOF; }

static void skip_blanks(reader *in) {
  while (is_blank(in->next)) advance(in);
}

/* Returns 0 unless a number from 0 to MAX_NUMBER comes next. */
static int read_number(reader *in, unsigned short *number) {
  unsigned long value = 0;

  if (!is_digit(in->next)) return 0;
  for (; is_digit(in->next); advance(in)) {
    value = value * 10 + (unsigned long)(in->next - '0');
    if (value > MAX_NUMBER) return 0;
  }
  *number = (unsigned short)value;
  return 1;
}

static int read_size(reader *in, unsigned short *width, unsigned short *height) {
  if (!read_number(in, width) || in->next != 'x') return 0;
  advance(in);
  return read_number(in, height) && ends_word(in->next) && *width > 0 && *height > 0;
}

/* The array grows as depths arrive, so a damaged size can't make it ask for gigabytes. */
static int push_depth(scan_list *scans, unsigned short depth) {
  if (scans->used == scans->capacity) {
    size_t capacity = scans->capacity ? scans->capacity * 2 : 1024;
    unsigned short *depths;

    if (scans->capacity > (size_t)-1 / 2 / sizeof *depths) return 0;
    depths = realloc(scans->depths, capacity * sizeof *depths);
    if (!depths) return 0;
    scans->depths = depths;
    scans->capacity = capacity;
  }
  scans->depths[scans->used++] = depth;
  return 1;
}

static floorbg_status read_scan(reader *in, scan_list *scans) {
  unsigned short width, height, depth;
  size_t start = scans->used;

  skip_blanks(in);
  if (!read_size(in, &width, &height)) return FLOORBG_BAD_SIZE;
  if (scans->count > 0 && (width != scans->width || height != scans->height)) {
    return FLOORBG_WRONG_SIZE;
  }

  for (skip_blanks(in); in->next != '\n'; skip_blanks(in)) {
    if (in->next == EOF) return FLOORBG_CUT_OFF;
    if (!read_number(in, &depth) || !ends_word(in->next)) return FLOORBG_BAD_DEPTH;
    if (!push_depth(scans, depth)) return FLOORBG_NO_MEMORY;
  }
  if (scans->used - start != (size_t)width * height) return FLOORBG_WRONG_COUNT;

  advance(in);
  scans->width = width;
  scans->height = height;
  scans->count++;
  return FLOORBG_OK;
}

static floorbg_status read_scans(FILE *file, scan_list *scans, unsigned long *line) {
  floorbg_status status = FLOORBG_OK;
  reader in;

  in.file = file;
  in.at = in.size = 0;
  sha256_start(&in.hash);
  advance(&in);
  while (status == FLOORBG_OK && in.next != EOF) status = read_scan(&in, scans);

  /* A failed read looks like the end of the file, so this comes first. */
  if (ferror(file)) return FLOORBG_READ_FAILED;
  if (status != FLOORBG_OK) {
    *line = (unsigned long)scans->count + 1;
    return status;
  }
  sha256_finish(&in.hash, scans->digest);
  return scans->count > 0 ? FLOORBG_OK : FLOORBG_NO_SCANS;
}

/* Learning */

static int is_same_depth(unsigned short a, unsigned short b, unsigned short tolerance) {
  return a != NO_READING && b != NO_READING && (a > b ? a - b : b - a) <= tolerance;
}

static int order_depths(const void *left, const void *right) {
  unsigned short a = *(const unsigned short *)left, b = *(const unsigned short *)right;

  return (a > b) - (a < b);
}

/* A cell's background is the median of its real readings, provided that most of the scans agree
 * with it. So someone who walked through a few of them doesn't become part of the floor, as they
 * would with a mean or a range. This sorts `readings`, which puts the missing ones first. */
static unsigned short learn_cell(unsigned short *readings, size_t count, unsigned short tolerance) {
  size_t scan, missing = 0, agreeing = 0;
  unsigned short median;

  qsort(readings, count, sizeof *readings, order_depths);
  while (missing < count && readings[missing] == NO_READING) missing++;
  if (missing == count) return NO_READING;

  median = readings[missing + (count - missing) / 2];
  for (scan = 0; scan < count; scan++) {
    if (is_same_depth(readings[scan], median, tolerance)) agreeing++;
  }
  return agreeing > count / 2 ? median : NO_READING;
}

static floorbg_status learn(const scan_list *scans, unsigned short tolerance,
                            floorbg_model **learned) {
  size_t cells = (size_t)scans->width * scans->height, cell, scan;
  floorbg_model *model = malloc(sizeof *model);
  unsigned short *background = malloc(cells * sizeof *background);
  unsigned short *readings = malloc(scans->count * sizeof *readings);

  if (!model || !background || !readings) {
    free(model);
    free(background);
    free(readings);
    return FLOORBG_NO_MEMORY;
  }

  for (cell = 0; cell < cells; cell++) {
    for (scan = 0; scan < scans->count; scan++) readings[scan] = scans->depths[scan * cells + cell];
    background[cell] = learn_cell(readings, scans->count, tolerance);
  }
  free(readings);

  model->width = scans->width;
  model->height = scans->height;
  model->tolerance = tolerance;
  model->background = background;
  memcpy(model->digest, scans->digest, SHA256_SIZE);
  *learned = model;
  return FLOORBG_OK;
}

floorbg_status floorbg_load(FILE *file, unsigned short tolerance, const unsigned char *digest,
                            floorbg_model **model, unsigned long *line) {
  scan_list scans = {0, 0, 0, NULL, 0, 0, {0}};
  floorbg_status status;

  *line = 0;
  status = read_scans(file, &scans, line);
  if (status == FLOORBG_OK && digest && memcmp(scans.digest, digest, SHA256_SIZE) != 0) {
    status = FLOORBG_CHANGED;
  }
  if (status == FLOORBG_OK) status = learn(&scans, tolerance, model);
  free(scans.depths);
  return status;
}

void floorbg_free(floorbg_model *model) {
  if (model) free(model->background);
  free(model);
}

unsigned short floorbg_width(const floorbg_model *model) { return model->width; }

unsigned short floorbg_height(const floorbg_model *model) { return model->height; }

const unsigned char *floorbg_digest(const floorbg_model *model) { return model->digest; }

/* Comparing */

size_t floorbg_mask_size(const floorbg_model *model) {
  return ((size_t)model->width * model->height + 7) / 8;
}

static unsigned char bit_of(size_t cell) { return (unsigned char)(0x80 >> cell % 8); }

/* The search for dropouts uses a map with one of these for each cell. A GAP has a background but no
 * reading, and hasn't been judged yet. The map has a border that's FREE, so that a search needn't
 * test for the grid's edges. */
enum { FREE = 0, GAP = 1, OCCUPIED = 2 };

/* Makes this gap's patch FREE if it's a dropout. Otherwise it stops as soon as that's plain, and
 * makes the gaps that it found OCCUPIED, which will stop any search from the rest of the patch. So
 * no gap is searched twice, however large the limit is. `patch` has room for limit + 9 places. */
static void judge_patch(unsigned char *map, size_t stride, size_t start, size_t limit,
                        size_t *patch) {
  size_t size = 1, at, row, column;
  int seen = FREE;

  patch[0] = start;
  map[start] = FREE;
  for (at = 0; at < size && size <= limit && !(seen & OCCUPIED); at++) {
    size_t corner = patch[at] - stride - 1;

    /* In a noisy frame, a branch here would take most of the time. */
    for (row = 0; row < 3; row++) {
      for (column = 0; column < 3; column++) {
        size_t place = corner + row * stride + column;
        int kind = map[place];

        seen |= kind;
        patch[size] = place;
        size += kind == GAP;
        map[place] = (unsigned char)(kind & ~GAP);
      }
    }
  }

  if (size <= limit && !(seen & OCCUPIED)) return;
  for (at = 0; at < size; at++) map[patch[at]] = OCCUPIED;
}

static floorbg_status free_dropouts(const floorbg_model *model, const unsigned short *depths,
                                    unsigned short dropout, unsigned char *mask) {
  size_t width = model->width, height = model->height, cells = width * height;
  size_t limit = dropout < cells ? dropout : cells - 1; /* The whole grid is never a dropout. */
  size_t stride = width + 2, row, column, cell, *patch;
  unsigned char *map;

  if (limit == 0) return FLOORBG_OK;
  map = malloc(stride * (height + 2));
  patch = malloc((limit + 9) * sizeof *patch);
  if (!map || !patch) {
    free(map);
    free(patch);
    return FLOORBG_NO_MEMORY;
  }

  memset(map, FREE, stride * (height + 2));
  for (row = 1, cell = 0; row <= height; row++) {
    for (column = 1; column <= width; column++, cell++) {
      int is_gap = (depths[cell] == NO_READING) & (model->background[cell] != NO_READING);
      int is_set = (mask[cell / 8] & bit_of(cell)) != 0;

      map[row * stride + column] = (unsigned char)(is_set * (is_gap ? GAP : OCCUPIED));
    }
  }

  for (row = 1, cell = 0; row <= height; row++) {
    for (column = 1; column <= width; column++, cell++) {
      size_t place = row * stride + column;

      if (map[place] == GAP) judge_patch(map, stride, place, limit, patch);
      mask[cell / 8] &= (unsigned char)~((map[place] == FREE) * bit_of(cell));
    }
  }

  free(map);
  free(patch);
  return FLOORBG_OK;
}

floorbg_status floorbg_compare(const floorbg_model *model, unsigned short width,
                               unsigned short height, const unsigned short *depths,
                               unsigned short dropout, unsigned char *mask) {
  size_t cells = (size_t)width * height, cell;

  if (width != model->width || height != model->height) return FLOORBG_WRONG_SIZE;

  memset(mask, 0, floorbg_mask_size(model));
  for (cell = 0; cell < cells; cell++) {
    if (!is_same_depth(depths[cell], model->background[cell], model->tolerance)) {
      mask[cell / 8] |= bit_of(cell);
    }
  }
  return free_dropouts(model, depths, dropout, mask);
}
