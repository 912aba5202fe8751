#!/bin/sh
# Runs the built program, $PROGRAM, on real files. It starts in an empty folder.
set -eu

"$PROGRAM" init store --threshold 70
"$PROGRAM" status store | grep -qx 'threshold: 70%'
