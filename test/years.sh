#!/bin/sh
# Grows a vine for five years, and checks that it's alive and that the shelves are whole.
set -e
"$PROGRAM" --preview 1826 > picture
test "$(wc -l < picture)" -eq 22
grep -q '♠' picture
grep -q '═══════════════════════════' picture
