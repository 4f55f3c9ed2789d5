/* floorbg: learns a floor's static background from depth scans, and marks what differs from it.
 *
 * Depths are in millimeters from the camera, in row order, and 0 means that there was no reading.
 * This is ANSI C with no global state. A model never changes once it's loaded, so several threads
 * may use it at once.
 */
#ifndef FLOORBG_H
#define FLOORBG_H

#include <stddef.h>
#include <stdio.h>

#include "sha256.h"

typedef struct floorbg_model floorbg_model;

typedef enum {
  FLOORBG_OK,
  FLOORBG_NO_MEMORY,
  FLOORBG_READ_FAILED,
  FLOORBG_NO_SCANS,
  FLOORBG_BAD_SIZE,
  FLOORBG_BAD_DEPTH,
  FLOORBG_WRONG_COUNT,
  FLOORBG_CUT_OFF,
  FLOORBG_WRONG_SIZE,
  FLOORBG_CHANGED
} floorbg_status;

const char *floorbg_message(floorbg_status status);

/* Learns the background from a file of scans of the empty floor, with one on each line, as in
 * "2x1 3000 1200". Two depths count as the same if they're no more than `tolerance` apart.
 *
 * Unless `digest` is NULL, the bytes that are read must have that SHA-256, or nothing is learned.
 *
 * On success, sets *model, which the caller frees with floorbg_free. On failure, sets *line to the
 * line at fault, or to 0 if no line is. */
floorbg_status floorbg_load(FILE *file, unsigned short tolerance, const unsigned char *digest,
                            floorbg_model **model, unsigned long *line);

void floorbg_free(floorbg_model *model);

unsigned short floorbg_width(const floorbg_model *model);
unsigned short floorbg_height(const floorbg_model *model);

/* The SHA-256 of the bytes that the model was learned from. */
const unsigned char *floorbg_digest(const floorbg_model *model);

/* The number of bytes in a mask for this model's grid. */
size_t floorbg_mask_size(const floorbg_model *model);

/* Compares a frame of width * height depths with the background, and fills `mask`, which has room
 * for floorbg_mask_size bytes. Each cell has one bit, in row order from the top bit of the first
 * byte, and unused trailing bits are 0. A cell's bit is 1 if its depth differs from the background,
 * if it has no reading, or if its background couldn't be learned.
 *
 * Such cells that are joined at sides or corners make a patch. A patch is a dropout, and its bits
 * are 0 after all, if it has at most `dropout` cells, each has a background but no reading, and it
 * isn't the whole grid.
 *
 * Returns FLOORBG_WRONG_SIZE, and leaves `mask` alone, if the frame's size isn't the model's. After
 * FLOORBG_NO_MEMORY, `mask` isn't the answer. */
floorbg_status floorbg_compare(const floorbg_model *model, unsigned short width,
                               unsigned short height, const unsigned short *depths,
                               unsigned short dropout, unsigned char *mask);

#endif
