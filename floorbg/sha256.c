#include "sha256.h"

#include <string.h>

static const uint32_t first_state[8] = {
  0x6a09e667, 0xbb67ae85, 0x3c6ef372, 0xa54ff53a, 0x510e527f, 0x9b05688c, 0x1f83d9ab, 0x5be0cd19
};

static const uint32_t round_constants[64] = {
  0x428a2f98, 0x71374491, 0xb5c0fbcf, 0xe9b5dba5, 0x3956c25b, 0x59f111f1, 0x923f82a4, 0xab1c5ed5,
  0xd807aa98, 0x12835b01, 0x243185be, 0x550c7dc3, 0x72be5d74, 0x80deb1fe, 0x9bdc06a7, 0xc19bf174,
  0xe49b69c1, 0xefbe4786, 0x0fc19dc6, 0x240ca1cc, 0x2de92c6f, 0x4a7484aa, 0x5cb0a9dc, 0x76f988da,
  0x983e5152, 0xa831c66d, 0xb00327c8, 0xbf597fc7, 0xc6e00bf3, 0xd5a79147, 0x06ca6351, 0x14292967,
  0x27b70a85, 0x2e1b2138, 0x4d2c6dfc, 0x53380d13, 0x650a7354, 0x766a0abb, 0x81c2c92e, 0x92722c85,
  0xa2bfe8a1, 0xa81a664b, 0xc24b8b70, 0xc76c51a3, 0xd192e819, 0xd6990624, 0xf40e3585, 0x106aa070,
  0x19a4c116, 0x1e376c08, 0x2748774c, 0x34b0bcb5, 0x391c0cb3, 0x4ed8aa4a, 0x5b9cca4f, 0x682e6ff3,
  0x748f82ee, 0x78a5636f, 0x84c87814, 0x8cc70208, 0x90befffa, 0xa4506ceb, 0xbef9a3f7, 0xc67178f2
};

static uint32_t rotate(uint32_t word, int bits) { return word >> bits | word << (32 - bits); }

static void add_block(sha256 *hash) {
  uint32_t *state = hash->state, words[64];
  uint32_t a = state[0], b = state[1], c = state[2], d = state[3];
  uint32_t e = state[4], f = state[5], g = state[6], h = state[7];
  int at;

  for (at = 0; at < 16; at++) {
    const unsigned char *bytes = hash->block + 4 * at;

    words[at] = (uint32_t)bytes[0] << 24 | bytes[1] << 16 | bytes[2] << 8 | bytes[3];
  }

  for (; at < 64; at++) {
    uint32_t early = words[at - 15], late = words[at - 2];

    words[at] = words[at - 16] + (rotate(early, 7) ^ rotate(early, 18) ^ early >> 3) +
                words[at - 7] + (rotate(late, 17) ^ rotate(late, 19) ^ late >> 10);
  }

  for (at = 0; at < 64; at++) {
    uint32_t first = h + (rotate(e, 6) ^ rotate(e, 11) ^ rotate(e, 25)) + ((e & f) ^ (~e & g)) +
                     round_constants[at] + words[at];
    uint32_t second =
        (rotate(a, 2) ^ rotate(a, 13) ^ rotate(a, 22)) + ((a & b) ^ (a & c) ^ (b & c));

    h = g, g = f, f = e, e = d + first;
    d = c, c = b, b = a, a = first + second;
  }

  state[0] += a, state[1] += b, state[2] += c, state[3] += d;
  state[4] += e, state[5] += f, state[6] += g, state[7] += h;
}

void sha256_start(sha256 *hash) {
  memcpy(hash->state, first_state, sizeof first_state);
  hash->size = 0;
}

void sha256_add(sha256 *hash, const unsigned char *bytes, size_t size) {
  while (size > 0) {
    size_t used = hash->size % 64, taken = size < 64 - used ? size : 64 - used;

    memcpy(hash->block + used, bytes, taken);
    hash->size += taken;
    bytes += taken;
    size -= taken;
    if (used + taken == 64) add_block(hash);
  }
}

static void add_byte(sha256 *hash, unsigned char byte) { sha256_add(hash, &byte, 1); }

void sha256_finish(sha256 *hash, unsigned char digest[SHA256_SIZE]) {
  uint64_t bits = 8 * hash->size;
  int at;

  add_byte(hash, 0x80);
  while (hash->size % 64 != 56) add_byte(hash, 0);
  for (at = 56; at >= 0; at -= 8) add_byte(hash, (unsigned char)(bits >> at));

  for (at = 0; at < SHA256_SIZE; at++) {
    digest[at] = (unsigned char)(hash->state[at / 4] >> (24 - at % 4 * 8));
  }
}
