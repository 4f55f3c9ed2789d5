// Connects background.stet to the floorbg library.
// files: floorbg
// cc: -Ifloorbg floorbg/floorbg.c floorbg/sha256.c
#include <errno.h>
#include <limits.h>
#include <pthread.h>
#include <stdatomic.h>
#include <stdio.h>
#include <stdlib.h>
#include <string.h>
#include <sys/stat.h>
#include <unistd.h>
#include "floorbg.h"
#include "stet.h"

// The model that `learn` made, until the `load` that follows takes it. So the start reads the file
// just once, and only a new process has to read it again.
static floorbg_model *_Atomic first_model;

// Each comparison holds this, so that `wait_until_idle`, on another thread, can wait for it.
static pthread_mutex_t comparing = PTHREAD_MUTEX_INITIALIZER;

// This process's latest rebuild, until it has compared a frame.
static RebuildOrNone latest_rebuild;
static pthread_mutex_t latest_rebuild_lock = PTHREAD_MUTEX_INITIALIZER;

static RebuildOrNone get_latest_rebuild(void) {
  pthread_mutex_lock(&latest_rebuild_lock);
  RebuildOrNone rebuild = latest_rebuild;
  pthread_mutex_unlock(&latest_rebuild_lock);
  return rebuild;
}

static void set_latest_rebuild(RebuildOrNone rebuild) {
  pthread_mutex_lock(&latest_rebuild_lock);
  latest_rebuild = rebuild;
  pthread_mutex_unlock(&latest_rebuild_lock);
}

// In a path, Stet spells each byte that isn't UTF-8 as the character U+10FE00 plus that byte (see
// `system.decode_file_name`). This returns the name as the system knows it.
static const char *raw_name(Text name) {
  char *raw = stet_allocate(name.size + 1), *end = raw;
  for (const unsigned char *at = (const unsigned char *)name.data; *at;) {
    bool is_escape = at[0] == 0xf4 && at[1] == 0x8f && (at[2] == 0xba || at[2] == 0xbb);
    *end++ = (char)(is_escape ? (at[2] & 0x03) << 6 | (at[3] & 0x3f) : at[0]);
    at += is_escape ? 4 : 1;
  }
  return raw;
}

static bool leads_elsewhere(const char *name, const char *real_path) {
  char now[PATH_MAX];
  return realpath(name, now) && strcmp(now, real_path) != 0;
}

// An absolute path with no . or .. in it is its own real path, unless it goes through a link.
static bool has_link_in_it(const char *path) {
  char real_path[PATH_MAX];
  return realpath(path, real_path) && strcmp(real_path, path) != 0;
}

// How a try at learning from the file came out.
typedef struct {
  int open_error;  // This is 0 if the file was opened, and otherwise an errno.

  // The sandbox grants the file that had this path when the process started. If the file was
  // missing then, or has been replaced since, this process can never open it, though the user may.
  bool is_not_granted;

  // These are from `floorbg_load`, if the file was opened.
  floorbg_status status;
  floorbg_model *model;
  unsigned long line;
} Loading;

static Loading load_file(const char *path, uint16_t tolerance, const uint8_t *digest) {
  Loading loading = {0};
  FILE *file = fopen(path, "rb");
  if (!file) {
    loading.open_error = errno;
    loading.is_not_granted = loading.open_error == EACCES && access(path, R_OK) == 0;
    return loading;
  }

  loading.status = floorbg_load(file, tolerance, digest, &loading.model, &loading.line);
  fclose(file);
  return loading;
}

static void background_end_process(void) { _exit(1); }

static StetOutcome fail_as_not_granted(const char *path) {
  struct stat found;
  if (stat(path, &found) != 0) return stet_fail("%s", strerror(errno));
  return fail_with_NotGranted((NotGranted){
    .inode = found.st_ino,
    .changed_seconds = found.st_ctim.tv_sec,
    .changed_nanos = found.st_ctim.tv_nsec,
  });
}

static StetOutcome background_learn(Text name, uint16_t tolerance, StetOutcome ok(Learned result)) {
  char path[PATH_MAX];
  if (!realpath(raw_name(name), path)) return stet_fail("%s", strerror(errno));

  Loading loading = load_file(path, tolerance, NULL);
  if (loading.is_not_granted) return fail_as_not_granted(path);
  if (loading.open_error) return stet_fail("%s", strerror(loading.open_error));
  if (loading.status != FLOORBG_OK) {
    const char *reason = floorbg_message(loading.status);
    if (loading.line == 0) return stet_fail("%s", reason);
    return stet_fail("line %lu: %s", loading.line, reason);
  }

  Learned learned = {
    .name = name,
    .real_path = stet_bytes(path, strlen(path)),
    .digest = stet_bytes(floorbg_digest(loading.model), SHA256_SIZE),
    .tolerance = tolerance,
  };
  floorbg_free(atomic_exchange(&first_model, loading.model));
  return ok(learned);
}

// The reason is a constant, since it outlives the call.
static RefusalOrNone unreadable(const char *reason) {
  Refusal refusal = {.kind = Refusal_unreadable, .unreadable = {reason, strlen(reason)}};
  return (RefusalOrNone){true, refusal};
}

// Sets *model, or else returns why it can't. Learned's type guarantees the size of its digest.
static RefusalOrNone learn_again(Learned learned, const char *path, floorbg_model **model) {
  Loading loading = load_file(path, learned.tolerance, learned.digest.data);
  if (loading.is_not_granted) {
    // Ending counts as a crash, so the rebuild starts again in a process that's granted the new
    // file. But none is granted a path with a link in it.
    if (has_link_in_it(path)) return unreadable("its place now has a link in it");
    background_end_process();
  }
  if (loading.open_error) return unreadable(strerror(loading.open_error));

  *model = loading.model;
  switch (loading.status) {
    case FLOORBG_OK: return (RefusalOrNone){false};
    case FLOORBG_NO_MEMORY:
    case FLOORBG_READ_FAILED: return unreadable(floorbg_message(loading.status));
    case FLOORBG_CHANGED: return (RefusalOrNone){true, {.kind = Refusal_changed}};
    default: return (RefusalOrNone){true, {.kind = Refusal_damaged}};
  }
}

static StetOutcome background_Model_load(Learned learned, StetOutcome ok(Model *result)) {
  floorbg_model *model = atomic_exchange(&first_model, NULL);
  if (model) return ok((Model *)model);

  // This copy ends with a zero byte.
  const char *path = stet_text((const char *)learned.real_path.data, learned.real_path.size).data;
  Rebuild rebuild = {
    .refusal = learn_again(learned, path, &model),
    .name_leads_elsewhere = leads_elsewhere(raw_name(learned.name), path),
  };

  set_latest_rebuild((RebuildOrNone){true, rebuild});
  return rebuild.refusal.is_some ? stet_fail("the rebuild was refused") : ok((Model *)model);
}

static RebuildOrNone background_refused_rebuild(void) {
  RebuildOrNone rebuild = get_latest_rebuild();
  bool is_refused = rebuild.is_some && rebuild.value.refusal.is_some;
  return is_refused ? rebuild : (RebuildOrNone){false};
}

static Grid background_Model_grid(Model *self) {
  const floorbg_model *model = (floorbg_model *)self;
  return (Grid){.width = floorbg_width(model), .height = floorbg_height(model)};
}

// A Frame's type guarantees that its sides fit in 16 bits, and that it has a depth for each cell.
static StetOutcome background_Model_compare(Model *self, Frame frame, uint16_t dropout,
                                            StetOutcome ok(Bytes result)) {
  const floorbg_model *model = (floorbg_model *)self;
  size_t size = floorbg_mask_size(model);
  uint8_t *mask = stet_allocate(size);

  pthread_mutex_lock(&comparing);
  set_latest_rebuild((RebuildOrNone){false});
  floorbg_status status =
      floorbg_compare(model, frame.grid.width, frame.grid.height, frame.depths.data, dropout, mask);
  pthread_mutex_unlock(&comparing);
  if (status == FLOORBG_WRONG_SIZE) return fail_with_WrongSize((WrongSize){});
  if (status != FLOORBG_OK) return stet_fail("%s", floorbg_message(status));
  return ok((Bytes){.data = mask, .size = size});
}

// The runtime rebuilds the model, if it has to, before it makes this call. So all that's left to
// wait for is a comparison.
static RebuildOrNone background_Model_wait_until_idle(Model *self) {
  pthread_mutex_lock(&comparing);
  pthread_mutex_unlock(&comparing);
  return get_latest_rebuild();
}

static void background_free_Model(Model *self) { floorbg_free((floorbg_model *)self); }
