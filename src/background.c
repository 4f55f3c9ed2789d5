// Connects background.stet to the floorbg library.
// files: floorbg
// cc: -Ifloorbg floorbg/floorbg.c floorbg/sha256.c
#include <errno.h>
#include <limits.h>
#include <pthread.h>
#include <stdatomic.h>
#include <stdio.h>
#include <stdlib.h>
#include <string.h>
#include <unistd.h>
#include "floorbg.h"
#include "stet.h"

// The model that `learn` made, until the `load` that follows takes it. So the start reads the file
// just once, and only a new process has to read it again.
static floorbg_model *_Atomic first_model;

static atomic_bool has_refused_rebuild;

static bool leads_elsewhere(const char *name, const char *real_path) {
  char now[PATH_MAX];
  return realpath(name, now) && strcmp(now, real_path) != 0;
}

// The sandbox grants the file that had this path when the process started. If the file was missing
// then, or has been replaced since, this process can never open it, though the user may read it.
// A new process could, unless the path now has a link in it.
static bool needs_new_process(const char *path, int error) {
  return error == EACCES && access(path, R_OK) == 0 && !leads_elsewhere(path, path);
}

// Returns NULL, with errno set, if it can't.
static FILE *open_saved_file(const char *path) {
  FILE *file = fopen(path, "rb");
  int error = errno;
  // Ending counts as a crash, so the rebuild starts again in a process that's granted the new file.
  if (!file && needs_new_process(path, error)) _exit(1);
  errno = error;
  return file;
}

static StetOutcome fail_to_load(floorbg_status status, unsigned long line) {
  if (line == 0) return stet_fail("%s", floorbg_message(status));
  return stet_fail("line %lu: %s", line, floorbg_message(status));
}

static StetOutcome background_learn(Text name, uint16_t tolerance, StetOutcome ok(Learned result)) {
  char path[PATH_MAX];
  FILE *file = realpath(name.data, path) ? open_saved_file(path) : NULL;
  if (!file) return stet_fail("%s", strerror(errno));

  floorbg_model *model;
  unsigned long line;
  floorbg_status status = floorbg_load(file, tolerance, NULL, &model, &line);
  fclose(file);
  if (status != FLOORBG_OK) return fail_to_load(status, line);

  Learned learned = {
    .name = name,
    .real_path = stet_bytes(path, strlen(path)),
    .digest = stet_bytes(floorbg_digest(model), SHA256_SIZE),
    .tolerance = tolerance,
  };
  floorbg_free(atomic_exchange(&first_model, model));
  return ok(learned);
}

// Learned's type guarantees the size of its digest.
static StetOutcome background_Model_load(Learned learned, StetOutcome ok(Model *result)) {
  floorbg_model *model = atomic_exchange(&first_model, NULL);
  if (model) return ok((Model *)model);

  // This copy ends with a zero byte.
  const char *path = stet_text((const char *)learned.real_path.data, learned.real_path.size).data;
  if (leads_elsewhere(learned.name.data, path)) {
    fprintf(stderr, "%s now leads to another file, which isn't read until the bridge is restarted\n",
            learned.name.data);
  }

  FILE *file = open_saved_file(path);
  if (!file) {
    has_refused_rebuild = true;
    return stet_fail("%s", strerror(errno));
  }

  unsigned long line;
  floorbg_status status = floorbg_load(file, learned.tolerance, learned.digest.data, &model, &line);
  fclose(file);

  if (status == FLOORBG_OK) return ok((Model *)model);
  has_refused_rebuild = true;

  // A file that's damaged has changed too, since it was good at the start.
  if (status != FLOORBG_NO_MEMORY && status != FLOORBG_READ_FAILED) {
    fprintf(stderr, "%s: the file has changed, and a restart will learn it%s\n", learned.name.data,
            status == FLOORBG_CHANGED ? "" : " once it's mended");
  }
  return fail_to_load(status, line);
}

static bool background_has_refused_rebuild(void) { return has_refused_rebuild; }

static Grid background_Model_grid(Model *self) {
  const floorbg_model *model = (floorbg_model *)self;
  return (Grid){.width = floorbg_width(model), .height = floorbg_height(model)};
}

// Calls run on several threads, so without this, `wait_until_idle` could overtake a comparison.
static pthread_mutex_t comparing = PTHREAD_MUTEX_INITIALIZER;

// A Frame's type guarantees that its sides fit in 16 bits, and that it has a depth for each cell.
static StetOutcome background_Model_compare(Model *self, Frame frame, uint16_t dropout,
                                            StetOutcome ok(Bytes result)) {
  const floorbg_model *model = (floorbg_model *)self;
  size_t size = floorbg_mask_size(model);
  uint8_t *mask = stet_allocate(size);

  pthread_mutex_lock(&comparing);
  floorbg_status status =
      floorbg_compare(model, frame.grid.width, frame.grid.height, frame.depths.data, dropout, mask);
  pthread_mutex_unlock(&comparing);
  if (status == FLOORBG_WRONG_SIZE) return fail_with_WrongSize((WrongSize){});
  if (status != FLOORBG_OK) return stet_fail("%s", floorbg_message(status));
  return ok((Bytes){.data = mask, .size = size});
}

// The runtime rebuilds the model, if it has to, before it makes this call.
static void background_Model_wait_until_idle(Model *self) {
  pthread_mutex_lock(&comparing);
  pthread_mutex_unlock(&comparing);
}

static void background_free_Model(Model *self) { floorbg_free((floorbg_model *)self); }
