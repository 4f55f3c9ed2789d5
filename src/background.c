// Connects background.stet to the floorbg library.
// files: floorbg
// cc: -Ifloorbg floorbg/floorbg.c floorbg/sha256.c
#include <errno.h>
#include <limits.h>
#include <pthread.h>
#include <stdatomic.h>
#include <stdio.h>
#include <stdlib.h>
#include <string.h>
#include <sys/stat.h>
#include <unistd.h>
#include "floorbg.h"
#include "stet.h"

// The model that `learn` made, until the `load` that follows takes it. So the start reads the file
// just once, and only a new process has to read it again.
static floorbg_model *_Atomic first_model;

// Calls run on several threads, so without this, `wait_until_idle` could overtake a comparison.
static pthread_mutex_t busy = PTHREAD_MUTEX_INITIALIZER;

// This process's latest rebuild, until it has compared a frame. `busy` guards it.
static RebuildOrNone latest_rebuild;

// In a path, Stet spells each byte that isn't UTF-8 as the character U+10FE00 plus that byte (see
// `system.decode_file_name`). This returns the name as the system knows it.
static const char *raw_name(Text name) {
  char *raw = stet_allocate(name.size + 1), *end = raw;
  for (const unsigned char *at = (const unsigned char *)name.data; *at;) {
    bool is_escape = at[0] == 0xf4 && at[1] == 0x8f && (at[2] == 0xba || at[2] == 0xbb);
    *end++ = (char)(is_escape ? (at[2] & 0x03) << 6 | (at[3] & 0x3f) : at[0]);
    at += is_escape ? 4 : 1;
  }
  return raw;
}

static bool leads_elsewhere(const char *name, const char *real_path) {
  char now[PATH_MAX];
  return realpath(name, now) && strcmp(now, real_path) != 0;
}

// The sandbox grants the file that had this path when the process started. If the file was missing
// then, or has been replaced since, this process can never open it, though the user may read it.
// It keeps errno, which is from a failed `fopen`.
static bool is_not_granted(const char *path) {
  int error = errno;
  bool result = error == EACCES && access(path, R_OK) == 0;
  errno = error;
  return result;
}

static void background_end_process(void) { _exit(1); }

static StetOutcome background_learn(Text name, uint16_t tolerance, StetOutcome ok(Learned result)) {
  char path[PATH_MAX];
  if (!realpath(raw_name(name), path)) return stet_fail("%s", strerror(errno));

  struct stat found;
  FILE *file = fopen(path, "rb");
  if (!file && is_not_granted(path) && stat(path, &found) == 0) {
    return fail_with_NotGranted((NotGranted){
      .inode = found.st_ino,
      .changed_seconds = found.st_ctim.tv_sec,
      .changed_nanos = found.st_ctim.tv_nsec,
    });
  }
  if (!file) return stet_fail("%s", strerror(errno));

  floorbg_model *model;
  unsigned long line;
  floorbg_status status = floorbg_load(file, tolerance, NULL, &model, &line);
  fclose(file);
  if (status != FLOORBG_OK && line == 0) return stet_fail("%s", floorbg_message(status));
  if (status != FLOORBG_OK) return stet_fail("line %lu: %s", line, floorbg_message(status));

  Learned learned = {
    .name = name,
    .real_path = stet_bytes(path, strlen(path)),
    .digest = stet_bytes(floorbg_digest(model), SHA256_SIZE),
    .tolerance = tolerance,
  };
  floorbg_free(atomic_exchange(&first_model, model));
  return ok(learned);
}

// The reason is a constant, since it outlives the call.
static Refusal unreadable(const char *reason) {
  return (Refusal){.kind = Refusal_unreadable, .unreadable = {reason, strlen(reason)}};
}

// Sets *model, or else returns why it can't. Learned's type guarantees the size of its digest.
static RefusalOrNone learn_again(Learned learned, const char *path, floorbg_model **model) {
  FILE *file = fopen(path, "rb");
  if (!file && is_not_granted(path)) {
    // Ending counts as a crash, so the rebuild starts again in a process that's granted the new
    // file. But none is granted a path with a link in it.
    if (!leads_elsewhere(path, path)) background_end_process();
    return (RefusalOrNone){true, unreadable("its place now has a link in it")};
  }
  if (!file) return (RefusalOrNone){true, unreadable(strerror(errno))};

  unsigned long line;
  floorbg_status status = floorbg_load(file, learned.tolerance, learned.digest.data, model, &line);
  fclose(file);

  switch (status) {
    case FLOORBG_OK: return (RefusalOrNone){false};
    case FLOORBG_NO_MEMORY:
    case FLOORBG_READ_FAILED: return (RefusalOrNone){true, unreadable(floorbg_message(status))};
    case FLOORBG_CHANGED: return (RefusalOrNone){true, {.kind = Refusal_changed}};
    default: return (RefusalOrNone){true, {.kind = Refusal_damaged}};
  }
}

static StetOutcome background_Model_load(Learned learned, StetOutcome ok(Model *result)) {
  floorbg_model *model = atomic_exchange(&first_model, NULL);
  if (model) return ok((Model *)model);

  // This copy ends with a zero byte.
  const char *path = stet_text((const char *)learned.real_path.data, learned.real_path.size).data;
  Rebuild rebuild = {
    .refusal = learn_again(learned, path, &model),
    .name_leads_elsewhere = leads_elsewhere(raw_name(learned.name), path),
  };

  pthread_mutex_lock(&busy);
  latest_rebuild = (RebuildOrNone){true, rebuild};
  pthread_mutex_unlock(&busy);
  return rebuild.refusal.is_some ? stet_fail("the rebuild was refused") : ok((Model *)model);
}

static RebuildOrNone get_latest_rebuild(void) {
  pthread_mutex_lock(&busy);
  RebuildOrNone rebuild = latest_rebuild;
  pthread_mutex_unlock(&busy);
  return rebuild;
}

static RebuildOrNone background_refused_rebuild(void) {
  RebuildOrNone rebuild = get_latest_rebuild();
  return rebuild.value.refusal.is_some ? rebuild : (RebuildOrNone){false};
}

static Grid background_Model_grid(Model *self) {
  const floorbg_model *model = (floorbg_model *)self;
  return (Grid){.width = floorbg_width(model), .height = floorbg_height(model)};
}

// A Frame's type guarantees that its sides fit in 16 bits, and that it has a depth for each cell.
static StetOutcome background_Model_compare(Model *self, Frame frame, uint16_t dropout,
                                            StetOutcome ok(Bytes result)) {
  const floorbg_model *model = (floorbg_model *)self;
  size_t size = floorbg_mask_size(model);
  uint8_t *mask = stet_allocate(size);

  pthread_mutex_lock(&busy);
  latest_rebuild.is_some = false;
  floorbg_status status =
      floorbg_compare(model, frame.grid.width, frame.grid.height, frame.depths.data, dropout, mask);
  pthread_mutex_unlock(&busy);
  if (status == FLOORBG_WRONG_SIZE) return fail_with_WrongSize((WrongSize){});
  if (status != FLOORBG_OK) return stet_fail("%s", floorbg_message(status));
  return ok((Bytes){.data = mask, .size = size});
}

// The runtime rebuilds the model, if it has to, before it makes this call.
static RebuildOrNone background_Model_wait_until_idle(Model *self) { return get_latest_rebuild(); }

static void background_free_Model(Model *self) { floorbg_free((floorbg_model *)self); }
