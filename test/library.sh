#!/bin/sh
# Runs library.c, and fails on a bad access, a leak or undefined behavior in the C library.
set -eu

# Some versions of the address sanitizer crash at random in a position-independent program.
sanitized_cc() { ${CC:-cc} -g -no-pie -fsanitize=address,undefined -fno-sanitize-recover=all "$@"; }

echo 'int main(void) { return 0; }' > probe.c
if ! { sanitized_cc probe.c -o probe && ./probe; }; then
  echo "the C compiler's sanitizers don't work here" > "$SKIP_FILE"
  exit 0
fi

sanitized_cc -ansi -pedantic-errors "$(dirname "$0")/library.c" -o library
./library
