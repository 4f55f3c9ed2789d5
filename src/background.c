// Connects background.stet to the floorbg library.
// files: floorbg
// cc: -Ifloorbg floorbg/floorbg.c
#include <errno.h>
#include <limits.h>
#include <stdio.h>
#include <stdlib.h>
#include <string.h>
#include <unistd.h>
#include "floorbg.h"
#include "stet.h"

static StetOutcome background_locate(Text name, StetOutcome ok(SavedFile result)) {
  char real_path[PATH_MAX];
  if (!realpath(name.data, real_path)) return stet_fail("%s", strerror(errno));
  return ok((SavedFile){.name = name, .real_path = stet_bytes(real_path, strlen(real_path))});
}

static bool leads_elsewhere(const char *name, const char *real_path) {
  char now[PATH_MAX];
  return realpath(name, now) && strcmp(now, real_path) != 0;
}

// The sandbox grants the file that had this path when the process started. If the file was missing
// then, or has been replaced since, this process can never open it, though the user may read it.
static bool needs_new_process(const char *path, int error) {
  return error == EACCES && access(path, R_OK) == 0;
}

static StetOutcome background_Model_load(SavedFile saved, uint16_t tolerance, StetOutcome ok(Model *result)) {
  // This copy ends with a zero byte.
  const char *path = stet_text((const char *)saved.real_path.data, saved.real_path.size).data;
  if (leads_elsewhere(saved.name.data, path)) {
    fprintf(stderr, "%s now leads to another file, which isn't read until the bridge is restarted\n",
            saved.name.data);
  }

  FILE *file = fopen(path, "rb");
  if (!file) {
    int error = errno;
    // Ending counts as a crash, so the rebuild starts again in a process that's granted the new file.
    if (needs_new_process(path, error)) _exit(1);
    return stet_fail("%s", strerror(error));
  }

  floorbg_model *model;
  unsigned long line;
  floorbg_status status = floorbg_load(file, tolerance, &model, &line);
  fclose(file);

  if (status == FLOORBG_OK) return ok((Model *)model);
  if (line == 0) return stet_fail("%s", floorbg_message(status));
  return stet_fail("line %lu: %s", line, floorbg_message(status));
}

static Grid background_Model_grid(Model *self) {
  const floorbg_model *model = (floorbg_model *)self;
  return (Grid){.width = floorbg_width(model), .height = floorbg_height(model)};
}

// A Frame's type guarantees that its sides fit in 16 bits, and that it has a depth for each cell.
static StetOutcome background_Model_compare(Model *self, Frame frame, StetOutcome ok(Bytes result)) {
  const floorbg_model *model = (floorbg_model *)self;
  size_t size = floorbg_mask_size(model);
  uint8_t *mask = stet_allocate(size);

  floorbg_status status =
      floorbg_compare(model, frame.grid.width, frame.grid.height, frame.depths.data, mask);
  if (status != FLOORBG_OK) return fail_with_WrongSize((WrongSize){});
  return ok((Bytes){.data = mask, .size = size});
}

static void background_free_Model(Model *self) { floorbg_free((floorbg_model *)self); }
