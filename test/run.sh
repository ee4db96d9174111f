#!/bin/sh
# Runs the built program, $PROGRAM, on the example nights and a real disk. It starts in an empty folder.
set -eu
cp "$(dirname "$0")"/../examples/*.csv .

expect_exit() {
  expected_code=$1
  shift
  code=0
  "$@" > out 2> err || code=$?
  if [ "$code" != "$expected_code" ]; then
    echo "$*: expected exit code $expected_code, but got $code: $(cat err)"
    exit 1
  fi
}

# An empty folder is filled.
mkdir tonight
expect_exit 0 "$PROGRAM" write night.csv tonight
echo 'Wrote 6 items in 0:10:32.900, with no dead air. The old reader agrees.' | diff - out

expect_exit 0 "$PROGRAM" timeline tonight
diff - out <<'END'
      Start          End  Player  File
0:00:00.000  0:00:21.400  A       links/ann-1.wav
0:00:08.900  0:03:43.900  B       music/harbour.flac
0:03:33.900  0:07:36.150  A       music/tram.flac
0:07:28.900  0:07:37.900  B       links/ben-1.wav
0:07:28.900  0:10:26.900  C       music/moons.flac
0:10:18.900  0:10:32.900  B       links/ann-2.wav
END

# README.md's breath comes between Ann's last word and the singing.
expect_exit 0 "$PROGRAM" write night.csv relaxed --breath 1.5
echo 'Wrote 6 items in 0:10:35.900, with no dead air. The old reader agrees.' | diff - out
grep -q ' 0:00:10.400 .* song  0:00:22.900 ' relaxed/running-order.txt

# README.md's hour is filled up to the news.
expect_exit 0 "$PROGRAM" write hour.csv hour
diff - out <<'END'
Left out music/tram.flac (line 5).
Cut music/drift.flac (line 6) to 0:02:40.000.
Wrote 5 items in 1:02:00.000, with no dead air. The old reader agrees.
END

# Neither a night nor the playlist is ever written over.
cp night.csv before.csv
expect_exit 3 "$PROGRAM" write night.csv tonight
expect_exit 3 "$PROGRAM" write night.csv night.csv
cmp before.csv night.csv

# A cue that was edited by hand is refused.
mkdir edited
sed 's/^B 8900 /B 8901 /' tonight/hour-01.cue > edited/hour-01.cue
expect_exit 1 "$PROGRAM" timeline edited
grep -q 'hour-01.cue: line 8: the checksum is wrong' err
