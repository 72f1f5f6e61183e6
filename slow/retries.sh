#!/bin/sh
# Has a client hang up on a long search and retry it for four minutes. It needs what full_size.sh does.
set -e
exec "$(dirname "$0")/../test/abandoned.py" 240
