#!/bin/sh
# Keeps one agent's quota of endpoints up under slow searches, and then lets them all be removed,
# which takes about two minutes. It needs what full_size.sh does.
set -e
exec "$(dirname "$0")/../test/heartbeats.py" 10000 30
