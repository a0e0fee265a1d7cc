#!/bin/sh
# Checks what an emptied album regains after drawn steps. It takes too long for the gate.
exec "$(dirname "$0")/../test/slow_gpu_drawn.py" --emptied --games 20 "$@"
