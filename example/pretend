#!/bin/sh
# A player that needs no speaker and no song file. The daemon runs it as: pretend SPEAKER SONG
echo "$1 plays $2" >&2
exec sleep 0.5
