#!/bin/sh
# Starts Chromium for test/play.sh, with a profile of its own in place of the one that it's given.
# The given one is removed the moment the browser exits, while its helper processes may still be
# writing there, and on a busy machine that removal fails with ENOTEMPTY.
# This one is in the script's TMPDIR, which stet removes afterwards.
profile=$(mktemp -d) || exit
for argument do
  shift
  case $argument in
    --user-data-dir=*) set -- "$@" "--user-data-dir=$profile" ;;
    *) set -- "$@" "$argument" ;;
  esac
done
exec "$REAL_CHROME" "$@"
