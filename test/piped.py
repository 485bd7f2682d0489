#!/usr/bin/env python3
"""Exports from standings that come through a pipe, as in `$PROGRAM <(command)`."""
import os

from window import run_with_keys

reader, writer = os.pipe()
os.write(writer, b"team,group,place,rating\nOwls,A,1,1900\nFoxes,B,1,1500\n")
os.close(writer)

run_with_keys("e", f"/dev/fd/{reader}", "--out", "piped.txt", columns=80, pass_fds=[reader])

with open("piped.txt", encoding="utf-8") as file:
    assert "Owls (1)" in file.read()
