#!/bin/sh
set -e
# Builds the library for C, and runs its callers. It runs in the package's folder.

stet build --lib c platformer.stet -o dist/c

# Builds the caller with this name, from hosts/c or the folder that's given after it.
compile() {
  cc -O2 -Wall -Wextra -Werror -iquote dist/c "${2:-hosts/c}/$1.c" dist/c/libplatformer.a \
    -pthread -o "dist/$1"
}

# Prints the README's block of code in this language.
block() {
  sed -n "/^\`\`\`$1\$/,/^\`\`\`\$/p" README.md | sed '1d;$d'
}

block c > dist/game.c
compile game dist
dist/game > dist/game.out
block text | diff - dist/game.out

compile tests
dist/tests

compile demo
dist/demo > dist/demo.out
diff hosts/c/demo.expected dist/demo.out

compile changes
dist/changes > dist/changes.out
diff hosts/c/changes.expected dist/changes.out

compile load
dist/load
