#!/bin/sh
# Tests the C library by itself, and fails on a bad access, a leak or undefined behavior in it.
set -eu

# Some versions of the address sanitizer crash at random in a position-independent program.
sanitized_cc() { ${CC:-cc} -g -no-pie -fsanitize=address,undefined -fno-sanitize-recover=all "$@"; }

echo 'int main(void) { return 0; }' > probe.c
if ! { sanitized_cc probe.c -o probe && ./probe; }; then
  echo "the C compiler's sanitizers don't work here" > "$SKIP_FILE"
  exit 0
fi

tests=$(dirname "$0")
sanitized_cc -ansi -pedantic-errors "$tests/library.c" -o library
./library

# The program itself serves as bytes of every value.
sanitized_cc -ansi -pedantic-errors "$tests/digests.c" "$tests/../floorbg/sha256.c" -o digests
for size in $(seq 0 130) 20000; do
  head -c "$size" digests > input
  for piece_size in 7 4096; do
    ./digests "$piece_size" < input > digest
    sha256sum < input | diff - digest
  done
done
