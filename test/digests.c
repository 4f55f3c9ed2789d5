/* Prints the SHA-256 of standard input, which it adds in pieces of the size that it's given.
 * library.sh compares that with sha256sum's. */
#include <stdio.h>
#include <stdlib.h>

#include "../floorbg/sha256.h"

int main(int count, char **arguments) {
  size_t piece_size = (size_t)atol(arguments[count - 1]), size;
  unsigned char *piece = malloc(piece_size), digest[SHA256_SIZE];
  sha256 hash;
  int at;

  sha256_start(&hash);
  while ((size = fread(piece, 1, piece_size, stdin)) > 0) sha256_add(&hash, piece, size);
  sha256_finish(&hash, digest);
  free(piece);

  for (at = 0; at < SHA256_SIZE; at++) printf("%02x", digest[at]);
  puts("  -");
  return 0;
}
