#!/usr/bin/env python3
"""Checks that a bad setting stops the server, by name, before it has made any table."""
import os
import subprocess

from service import OPERATOR, sql

BAD_SETTINGS = {"ADMIN_TOKEN": "a" * 15, "SQL_POOL": "3", "ROUND_SECONDS": "0", "DAMPING": "1.5"}

for name, value in BAD_SETTINGS.items():
    settings = {**os.environ, "ADMIN_TOKEN": OPERATOR.token, name: value}
    ended = subprocess.run([os.environ["PROGRAM"]], env=settings, capture_output=True, text=True, timeout=60)
    assert ended.returncode == 2 and name in ended.stderr, ended
    assert sql("select tablename from pg_tables where schemaname not in ('pg_catalog', 'information_schema')") == "", name
