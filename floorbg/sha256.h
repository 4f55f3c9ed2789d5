/* SHA-256, as in FIPS 180-4. */
#ifndef SHA256_H
#define SHA256_H

#include <stddef.h>
#include <stdint.h>

#define SHA256_SIZE 32

typedef struct {
  uint32_t state[8];
  uint64_t size;           /* The number of bytes added so far. */
  unsigned char block[64]; /* The last size % 64 of them, which aren't in the state yet. */
} sha256;

void sha256_start(sha256 *hash);
void sha256_add(sha256 *hash, const unsigned char *bytes, size_t size);

/* Nothing may be added after this. */
void sha256_finish(sha256 *hash, unsigned char digest[SHA256_SIZE]);

#endif
