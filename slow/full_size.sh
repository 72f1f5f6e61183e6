#!/bin/sh
# Fills one agent's quota of endpoints, with 32 peers each, which takes about a minute.
# It needs PROGRAM, two free ports from PORT, and an empty database in DATABASE_URL.
set -e
exec "$(dirname "$0")/../test/replicas.py" 10000 32
