#!/bin/sh
# Checks that README.md's example prints what it says, and that the tests below it pass.
set -eu
. test/importing.sh

# Prints the code blocks that are marked with a language.
blocks() {
  awk -v opening="\`\`\`$1" '/^```/ { is_inside = $0 == opening; next } is_inside' \
    "$package/README.md"
}

blocks stet > src/main.stet
stet run > answers
blocks text | diff - answers
stet test
