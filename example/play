#!/bin/sh
# A player for ALSA. The daemon runs it as: play SPEAKER SONG
exec aplay --quiet --device="$1" -- "$2"
