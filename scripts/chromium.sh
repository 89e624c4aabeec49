#!/bin/sh
# Starts Chromium for test/play.sh, with a new profile under $PLAY_PROFILES in place of the given one.
profile=$(mktemp -d "$PLAY_PROFILES/XXXXXX") || exit
for argument; do
  shift
  case $argument in --user-data-dir=*) argument=--user-data-dir=$profile ;; esac
  set -- "$@" "$argument"
done
exec "$PLAY_CHROMIUM" "$@"
