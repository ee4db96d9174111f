// These tests run `timeline` on a simulated machine.
import server/scenarios { CommandResult, read_file_bytes, remove_file, run_command, write_file }
import ./legacy { Legacy, Track }
import ./main { refusal, with_tool }

// Has the old writer fill the folder `old` with items of these lengths.
fn write_old_night(lengths: [Int]) {
  files = Legacy.write_back_to_back(lengths.map(length => Track {
    audio: "{length}.wav",
    length,
  })) catch e {
    panic("{e}")
  }

  for file in files { write_file("old/{file.name}", file.contents) }
}

test "timeline prints a night from the old writer, even one of over 99 hours" with scenarios {
  with_tool(() => {
    write_old_night([352_800_000, 3_600_001, 1500])
    expect run_command("timeline old") == CommandResult {
      stdout: """
               Start           End  Player  File
         0:00:00.000  98:00:00.000  A       352800000.wav
        98:00:00.000  99:00:00.001  B       3600001.wav
        99:00:00.001  99:00:01.501  C       1500.wav

        """,
    }
  })
}

test "timeline says why it can't read a night" with scenarios {
  with_tool(() => {
    write_old_night([3_600_000, 1])
    remove_file("old/hour-02.cue")
    expect run_command("timeline old")
      == refusal(1, "hour-01.cue: line 3: the next file is missing")
    expect run_command("timeline other") == refusal(1, "other: there are no cue files here")
    expect run_command("timeline missing") == refusal(2, "missing: no such file or folder")
  })
}

test "timeline refuses a cue file that's named for another hour" with scenarios {
  with_tool(() => {
    write_old_night([3_600_000, 1])
    write_file("old/hour-07.cue", read_file_bytes("old/hour-02.cue") else panic("it was written"))
    remove_file("old/hour-02.cue")
    expect run_command("timeline old")
      == refusal(1, "hour-07.cue: line 2: this cue belongs in hour-02.cue")
  })
}

test "timeline refuses a cue that was edited by hand" with scenarios {
  with_tool(() => {
    write_file(
      "edited/hour-01.cue",
      "CUES 1\nA 0 20000 ann.wav\nB 15000 180000 tide.flac\nEND 3e85bf99\n",
    )
    expect run_command("timeline edited") == refusal(
      1,
      "hour-01.cue: line 4: the checksum is wrong, so this file is damaged or doesn't follow the one before",
    )
  })
}
