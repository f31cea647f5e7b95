#!/bin/sh
set -e
# Builds the library for C, and runs its callers. It runs in the package's folder.

stet build --lib c platformer.stet -o dist/c

compile() {
  cc -O2 -Wall -Wextra -Werror -iquote dist/c "hosts/c/$1.c" dist/c/libplatformer.a -pthread -o "dist/$1"
}

compile tests
dist/tests

compile demo
dist/demo > dist/demo.out
diff hosts/c/demo.expected dist/demo.out

compile changes
dist/changes > dist/changes.out
diff hosts/c/changes.expected dist/changes.out

compile load
dist/load
