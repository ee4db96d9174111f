#!/bin/sh
# Builds the old C module by itself, with the sanitizers, and runs damage_cues.c on it.
set -eu
project="$(dirname "$0")/.."
sanitize="-fsanitize=address,undefined -fno-sanitize-recover=all"

echo 'int main(void) { return 0; }' > empty.c
if ! { ${CC:-cc} $sanitize empty.c -o empty && ./empty; }; then
  echo "the C sanitizers don't work on this machine" > "$SKIP_FILE"
  exit 0
fi

${CC:-cc} -std=c99 -Wall -Wextra -Werror -g $sanitize -I"$project/legacy" \
  "$project/legacy/cues.c" "$project/test/damage_cues.c" -o damage_cues
./damage_cues
