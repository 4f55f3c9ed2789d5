/* Tests floorbg by itself. library.sh builds this with sanitizers, since the sandbox would let a
 * stray read pass for a depth. */
#include <assert.h>
#include <stdio.h>
#include <stdlib.h>
#include <string.h>

/* The allocation that finds this at 0 fails. It's negative when none should. */
static long allocations_left = -1;

static void *failing_realloc(void *old, size_t size) {
  return allocations_left-- == 0 ? NULL : realloc(old, size);
}

#define malloc(size) failing_realloc(NULL, size)
#define realloc failing_realloc
#include "../floorbg/floorbg.c"
#include "../floorbg/sha256.c"
#undef malloc
#undef realloc

static const char two_scans[] = "3x2 1 20 300 4000 65535 0\n3x2\t1 20 300 4000 65535 0\r\n";

static floorbg_status load_expecting(const unsigned char *digest, const char *text, size_t size,
                                     unsigned short tolerance, floorbg_model **model) {
  FILE *file = tmpfile();
  floorbg_status status;
  unsigned long line;

  assert(file && fwrite(text, 1, size, file) == size);
  rewind(file);
  *model = NULL;
  status = floorbg_load(file, tolerance, digest, model, &line);
  fclose(file);
  assert((status == FLOORBG_OK) == (*model != NULL));
  return status;
}

static floorbg_status load(const char *text, size_t size, unsigned short tolerance,
                           floorbg_model **model) {
  return load_expecting(NULL, text, size, tolerance, model);
}

/* With no readings at all, each cell is occupied, whatever was in the mask before. */
static void expect_blind_frame_is_occupied(const floorbg_model *model, unsigned short dropout) {
  unsigned short width = floorbg_width(model), height = floorbg_height(model);
  size_t cells = (size_t)width * height, size = floorbg_mask_size(model), bit;
  unsigned short *depths = calloc(cells, sizeof *depths);
  unsigned char *mask = malloc(size);

  assert(cells <= 8 * size && 8 * size < cells + 8);
  memset(mask, 0x55, size);
  assert(floorbg_compare(model, width, height, depths, dropout, mask) == FLOORBG_OK);
  for (bit = 0; bit < 8 * size; bit++) {
    assert(((mask[bit / 8] >> (7 - bit % 8)) & 1) == (bit < cells));
  }
  free(depths);
  free(mask);
}

static void test_a_cell_is_free_only_near_its_background(long floor, long tolerance) {
  floorbg_model *model;
  char scan[32];
  long depth;

  sprintf(scan, "1x1 %ld\n", floor);
  assert(load(scan, strlen(scan), (unsigned short)tolerance, &model) == FLOORBG_OK);
  for (depth = 0; depth <= 65535; depth++) {
    unsigned short reading = (unsigned short)depth;
    unsigned char mask = 0x55;
    int is_free = floor != 0 && depth != 0 && labs(depth - floor) <= tolerance;

    assert(floorbg_compare(model, 1, 1, &reading, 0, &mask) == FLOORBG_OK);
    assert(mask == (is_free ? 0 : 0x80));
  }
  floorbg_free(model);
}

static void test_a_file_thats_cut_off_inside_a_line_is_refused(void) {
  floorbg_model *model;
  size_t size;

  for (size = 0; size <= strlen(two_scans); size++) {
    int is_whole = size > 0 && two_scans[size - 1] == '\n';

    assert((load(two_scans, size, 50, &model) == FLOORBG_OK) == is_whole);
    floorbg_free(model);
  }
}

static void test_a_file_with_any_byte_damaged_is_refused_or_safe_to_use(void) {
  char damaged[sizeof two_scans];
  floorbg_model *model;
  size_t at;
  int byte;

  for (at = 0; at < strlen(two_scans); at++) {
    for (byte = 0; byte < 256; byte++) {
      strcpy(damaged, two_scans);
      damaged[at] = (char)byte;
      if (load(damaged, strlen(two_scans), 50, &model) != FLOORBG_OK) continue;

      assert(byte != 0 && strchr("0123456789x \t\r\n", byte));
      expect_blind_frame_is_occupied(model, 0);
      expect_blind_frame_is_occupied(model, 65535);
      floorbg_free(model);
    }
  }
}

/* The file is long enough to fill the reader's buffer twice. */
static void test_a_change_to_any_depth_is_noticed(void) {
  char scan[16 + 2 * 4200] = "100x42";
  floorbg_model *first, *model;
  size_t size, at;

  for (at = 0; at < 4200; at++) strcat(scan, " 7");
  size = strlen(strcat(scan, "\n"));
  assert(load(scan, size, 50, &first) == FLOORBG_OK);
  for (at = strlen("100x42 "); at < size; at += 2) {
    scan[at] = '8';
    assert(load_expecting(floorbg_digest(first), scan, size, 50, &model) == FLOORBG_CHANGED);
    scan[at] = '7';
  }

  assert(load_expecting(floorbg_digest(first), scan, size, 50, &model) == FLOORBG_OK);
  floorbg_free(first);
  floorbg_free(model);
}

/* The scan is long enough for the array of depths to grow twice. */
static void test_each_allocation_may_fail(void) {
  char scan[16 + 2 * 2049] = "683x3";
  floorbg_model *model;
  floorbg_status status;
  long index;

  for (index = 0; index < 2049; index++) strcat(scan, " 7");
  strcat(scan, "\n");
  for (index = 0;; index++) {
    allocations_left = index;
    status = load(scan, strlen(scan), 50, &model);
    if (allocations_left >= 0) break;
    assert(status == FLOORBG_NO_MEMORY);
  }

  allocations_left = -1;
  assert(index > 0 && status == FLOORBG_OK);
  expect_blind_frame_is_occupied(model, 0);
  expect_blind_frame_is_occupied(model, 65535);
  floorbg_free(model);
}

static void test_each_allocation_of_a_comparison_may_fail(void) {
  static const unsigned short depths[] = {0, 7};
  floorbg_model *model;
  floorbg_status status;
  unsigned char mask;
  long index;

  assert(load("2x1 7 7\n", 8, 50, &model) == FLOORBG_OK);
  for (index = 0;; index++) {
    allocations_left = index;
    status = floorbg_compare(model, 2, 1, depths, 1, &mask);
    if (allocations_left >= 0) break;
    assert(status == FLOORBG_NO_MEMORY);
  }

  allocations_left = -1;
  assert(index > 0 && status == FLOORBG_OK && mask == 0);
  floorbg_free(model);
}

/* Tries every frame of floor, people and gaps. Whatever a dropout is, it mustn't free a person, or
 * a gap that touches one. */
static void test_no_dropout_frees_a_person_or_a_gap_beside_one(unsigned short dropout) {
  static const char scan[] = "3x3 900 900 900 900 900 900 900 900 900\n";
  static const unsigned short kinds[] = {0, 100, 900};
  unsigned short depths[9];
  unsigned char mask[2];
  floorbg_model *model;
  int frame, digits, person, cell;

  assert(load(scan, strlen(scan), 50, &model) == FLOORBG_OK);
  for (frame = 0; frame < 19683; frame++) {
    for (cell = 0, digits = frame; cell < 9; cell++, digits /= 3) depths[cell] = kinds[digits % 3];
    assert(floorbg_compare(model, 3, 3, depths, dropout, mask) == FLOORBG_OK);
    for (person = 0; person < 9; person++) {
      for (cell = 0; cell < 9 && depths[person] == 100; cell++) {
        int is_near = abs(cell / 3 - person / 3) <= 1 && abs(cell % 3 - person % 3) <= 1;

        if (is_near && depths[cell] != 900) assert((mask[cell / 8] >> (7 - cell % 8)) & 1);
      }
    }
  }
  floorbg_free(model);
}

static void test_a_failed_read_isnt_taken_for_the_end_of_the_file(void) {
  FILE *unreadable = fopen("unreadable", "w");
  floorbg_model *model;
  unsigned long line;

  assert(unreadable && floorbg_load(unreadable, 50, NULL, &model, &line) == FLOORBG_READ_FAILED);
  fclose(unreadable);
}

int main(void) {
  static const long edges[] = {0, 1, 50, 3000, 32767, 32768, 65535};
  const size_t count = sizeof edges / sizeof *edges;
  size_t pair;

  for (pair = 0; pair < count * count; pair++) {
    test_a_cell_is_free_only_near_its_background(edges[pair / count], edges[pair % count]);
  }
  test_a_file_thats_cut_off_inside_a_line_is_refused();
  test_a_file_with_any_byte_damaged_is_refused_or_safe_to_use();
  test_a_change_to_any_depth_is_noticed();
  test_each_allocation_may_fail();
  test_each_allocation_of_a_comparison_may_fail();
  test_no_dropout_frees_a_person_or_a_gap_beside_one(2);
  test_no_dropout_frees_a_person_or_a_gap_beside_one(65535);
  test_a_failed_read_isnt_taken_for_the_end_of_the_file();
  return 0;
}
