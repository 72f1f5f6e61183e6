#!/bin/sh
# Kills one copy and freezes another at each step of the same round, which takes about two minutes.
# It needs what full_size.sh does, with seven free ports.
set -e
exec "$(dirname "$0")/../test/takeover.py" \
  KILL:beginning STOP:beginning KILL:reading STOP:reading KILL:saving STOP:saving
