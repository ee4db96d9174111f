// These tests run the real main on a simulated machine, with the real C code.
import server/scenarios {
  CommandResult, read_file, read_file_bytes, remove_file, run_command, write_file,
}
import ./legacy { Track }
import ./samples { filler_header, header, timed_header }

pub fn with_tool(scene: fn()) {
  night = "{header}song,Mix,mix.flac,1:00:10,,59:50,1:00:00,\nlink,Ann,ann.wav,20,,,,\n"
  stings = header + "link,Sting,sting.wav,1,,,,\n".repeat(4)
  files: [(Str, [u8])] = [("other/notes", "mine"), ("night.csv", night), ("stings.csv", stings)]
  scenarios.run(main, autostart: false, files: files, scene)
}

pub fn refusal(exit_code: Int, message: Str) -> CommandResult {
  CommandResult { exit_code, stderr: "segue: {message}\n" }
}

// Has the old writer fill the folder `old` with items of these lengths.
fn write_old_night(lengths: [Int]) {
  files = Legacy.write_back_to_back(lengths.map(length => Track {
    audio: "{length}.wav",
    length,
  })) catch e {
    panic("{e}")
  }

  for file in files { write_file("old/{file.name}", file.contents) }
}

test "timeline prints a night from the old writer, even one of over 99 hours" with scenarios {
  with_tool(() => {
    write_old_night([352_800_000, 3_600_001, 1500])
    expect run_command("timeline old") == CommandResult {
      stdout: """
               Start           End  Player  File
         0:00:00.000  98:00:00.000  A       352800000.wav
        98:00:00.000  99:00:00.001  B       3600001.wav
        99:00:00.001  99:00:01.501  C       1500.wav

        """,
    }
  })
}

test "timeline says why it can't read a night" with scenarios {
  with_tool(() => {
    write_old_night([3_600_000, 1])
    remove_file("old/hour-02.cue")
    expect run_command("timeline old")
      == refusal(1, "hour-01.cue: line 3: the next file is missing")
    expect run_command("timeline other") == refusal(1, "other: there are no cue files here")
    expect run_command("timeline missing") == refusal(2, "missing: no such file or folder")
  })
}

test "timeline refuses a cue file that's named for another hour" with scenarios {
  with_tool(() => {
    write_old_night([3_600_000, 1])
    write_file("old/hour-07.cue", read_file_bytes("old/hour-02.cue") else panic("it was written"))
    remove_file("old/hour-02.cue")
    expect run_command("timeline old")
      == refusal(1, "hour-07.cue: line 2: this cue belongs in hour-02.cue")
  })
}

test "write makes cue files that the old reader reads as the running order has them"
    with scenarios {
  with_tool(() => {
    expect run_command("write night.csv out") == CommandResult {
      stdout: "Wrote 2 items in 1:00:20.000, with no dead air. The old reader agrees.\n",
    }

    expect read_file("out/running-order.txt") == """
      Running order: 2 items in 1:00:20.000, with no dead air

      No.        Start          End  Player  Kind     Voice in    Voice out  Title  File
        1  0:00:00.000  1:00:10.000  A       song  0:00:00.000  0:59:50.000  Mix    mix.flac
        2  1:00:00.000  1:00:20.000  B       link  1:00:00.000  1:00:20.000  Ann    ann.wav

      """
    expect read_file("out/hour-02.cue") is some(text) and text.contains("B 3600000 20000 ann.wav\n")
    expect run_command("timeline out").stdout == """
            Start          End  Player  File
      0:00:00.000  1:00:10.000  A       mix.flac
      1:00:00.000  1:00:20.000  B       ann.wav

      """
  })
}

test "--load sets the loading time, and dead air gets a warning" with scenarios {
  with_tool(() => {
    expect run_command("write stings.csv quick") == CommandResult {
      stdout: "Wrote 4 items in 0:00:04.000, with no dead air. The old reader agrees.\n",
    }

    expect run_command("write stings.csv slow --load 2.001") == CommandResult {
      stdout: "Wrote 4 items in 0:00:04.001, with 0:00:00.001 of dead air. The old reader agrees.\n",
      stderr: "segue: warning: 0:00:00.001 of dead air at 0:00:03.000, while item 4 loads\n",
    }
  })
}

test "each stretch of dead air gets its own warning, and the summary adds them up" with scenarios {
  with_tool(() => {
    write_file("gaps.csv", header + "link,,a,1,,,,5\n".repeat(4) + "link,,a,1,,,,7.5\n")
    expect run_command("write gaps.csv out") == CommandResult {
      stdout: "Wrote 5 items in 0:00:10.500, with 0:00:05.500 of dead air. The old reader agrees.\n",
      stderr: "segue: warning: 0:00:03.000 of dead air at 0:00:03.000, while item 4 loads\n"
        + "segue: warning: 0:00:02.500 of dead air at 0:00:07.000, while item 5 loads\n",
    }
  })
}

test "the night waits for a pinned item, with a warning" with scenarios {
  with_tool(() => {
    write_file(
      "night.csv",
      timed_header + """
        song,Harbour,music/harbour.flac,3:20,,,,,
        link,News,links/news.wav,1:00,,,,,1:00:00.001
        """,
    )
    expect run_command("write night.csv out") == CommandResult {
      stdout: "Wrote 2 items in 1:01:00.001, with 0:56:40.001 of dead air. The old reader agrees.\n",
      stderr: "segue: warning: 0:56:40.001 of dead air at 0:03:20.000, while item 2 waits for its time\n",
    }
  })
}

test "a night can begin with a wait of over an hour" with scenarios {
  with_tool(() => {
    write_file("night.csv", "{timed_header}link,,news.wav,1:00,,,,,2:00:00\n")
    expect run_command("write night.csv out").stderr
      == "segue: warning: 2:00:00.000 of dead air at 0:00:00.000, while item 1 waits for its time\n"
    expect read_file("out/hour-01.cue") is none
    expect run_command("timeline out").stdout
      .ends_with("2:00:00.000  2:01:00.000  A       news.wav\n")
  })
}

test "a pinned item that would be late is named, and no folder is made" with scenarios {
  with_tool(() => {
    write_file(
      "night.csv",
      "{timed_header}song,,a,3:20,0:15,3:15,3:10,,\n\nlink,,b,1:00,,,,,3:10\n",
    )
    expect run_command("write night.csv out")
      == refusal(1, "night.csv: line 4: would start 0:00:05.000 late")
    expect run_command("timeline out") == refusal(2, "out: no such file or folder")
  })
}

test "only the first pinned item that's really late is named, with its delay" with scenarios {
  with_tool(() => {
    write_file(
      "night.csv",
      timed_header + """
        link,Open,open.wav,0:20,,,,,
        link,News,news.wav,1:00,,,,,0:20
        song,Harbour,harbour.flac,3:20,0:15,3:10,3:05,,
        link,Weather,weather.wav,0:30,,,,,4:14
        link,Close,close.wav,0:10,,,,,4:20
        """,
    )
    expect run_command("write night.csv out")
      == refusal(1, "night.csv: line 5: would start 0:00:01.000 late")
  })
}

test "fillers are played, cut and left out to hit the news, and I'm told of each" with scenarios {
  with_tool(() => {
    write_file(
      "night.csv",
      filler_header + """
        link,Open,links/open.wav,0:20,,,,,,
        song,Harbour,music/harbour.flac,3:20,0:15,3:00,3:10,,,1:00
        song,Tram,music/tram.flac,4:00,0:08,3:45,3:50,,,1:55
        song,Bed,music/bed.flac,5:00,5:00,5:00,,,,0:00
        link,News,links/news.wav,1:00,,,,,5:10,
        song,Moons,music/moons.flac,3:00,0:10,2:50,2:55,,,
        """,
    )
    expect run_command("write night.csv out") == CommandResult {
      stdout: """
        Cut music/tram.flac (line 4) to 0:01:55.000.
        Left out music/bed.flac (line 5).
        Wrote 5 items in 0:09:00.000, with no dead air. The old reader agrees.

        """,
    }

    expect run_command("timeline out").stdout == """
            Start          End  Player  File
      0:00:00.000  0:00:20.000  A       links/open.wav
      0:00:05.000  0:03:25.000  B       music/harbour.flac
      0:03:15.000  0:05:10.000  A       music/tram.flac
      0:05:10.000  0:06:10.000  B       links/news.wav
      0:06:00.000  0:09:00.000  A       music/moons.flac

      """
    expect read_file("out/running-order.txt") == """
      Running order: 5 items in 0:09:00.000, with no dead air

      No.        Start          End  Player  Kind     Voice in    Voice out  Title    File
        1  0:00:00.000  0:00:20.000  A       link  0:00:00.000  0:00:20.000  Open     links/open.wav
        2  0:00:05.000  0:03:25.000  B       song  0:00:20.000  0:03:05.000  Harbour  music/harbour.flac
        3  0:03:15.000  0:05:10.000  A       song  0:03:23.000  0:05:10.000  Tram     music/tram.flac
        4  0:05:10.000  0:06:10.000  B       link  0:05:10.000  0:06:10.000  News     links/news.wav
        5  0:06:00.000  0:09:00.000  A       song  0:06:10.000  0:08:50.000  Moons    music/moons.flac

      Cut music/tram.flac (line 4) to 0:01:55.000.
      Left out music/bed.flac (line 5).

      """
  })
}

test "a filler that can't have its min_play makes way for the next ones" with scenarios {
  with_tool(() => {
    write_file(
      "night.csv",
      filler_header + """
        song,Harbour,music/harbour.flac,3:20,0:15,3:00,3:10,,,
        song,Tram,music/tram.flac,4:00,0:08,3:45,3:50,,,0:50.001
        song,Jingle,music/jingle.flac,0:20,,,,,,0:20
        song,Bed,music/bed.flac,5:00,5:00,5:00,,,,0:00
        link,News,links/news.wav,1:00,,,,,4:00,
        """,
    )
    expect run_command("write night.csv out") == CommandResult {
      stdout: """
        Left out music/tram.flac (line 3).
        Cut music/bed.flac (line 5) to 0:00:30.000.
        Wrote 4 items in 0:05:00.000, with no dead air. The old reader agrees.

        """,
    }
  })
}

test "a filler is left out while another plays up to a pinned song" with scenarios {
  with_tool(() => {
    write_file(
      "night.csv",
      filler_header + """
        link,Open,links/open.wav,0:10,,,,,,
        song,Harbour,music/harbour.flac,3:20,0:10,3:18,3:10,,,0:30
        song,Bed,music/bed.flac,5:00,5:00,5:00,,,,0:00
        song,Anthem,music/anthem.flac,1:40,,,,,3:15,
        """,
    )
    expect run_command("write night.csv out") == CommandResult {
      stdout: """
        Left out music/bed.flac (line 4).
        Wrote 3 items in 0:04:55.000, with no dead air. The old reader agrees.

        """,
    }
  })
}

test "a filler that would take the news's player is left out, and has no number" with scenarios {
  with_tool(() => {
    write_file(
      "night.csv",
      filler_header + """
        song,Harbour,music/harbour.flac,0:50,,,0:45,,,
        song,Jingle,music/jingle.flac,0:10,,,0:01,,,
        song,Tram,music/tram.flac,1:40,,,,,,0:00
        link,News,links/news.wav,0:30,,,,0:20,1:00,
        """,
    )
    expect run_command("write night.csv out") == CommandResult {
      stdout: """
        Left out music/tram.flac (line 4).
        Wrote 3 items in 0:01:30.000, with 0:00:05.000 of dead air. The old reader agrees.

        """,
      stderr: "segue: warning: 0:00:05.000 of dead air at 0:00:55.000, while item 3 waits for its time\n",
    }
  })
}

test "a pinned item that's late even without its fillers is refused" with scenarios {
  with_tool(() => {
    write_file(
      "night.csv",
      filler_header + """
        song,Harbour,music/harbour.flac,3:20,0:15,3:15,3:10,,,
        song,Bed,music/bed.flac,5:00,5:00,5:00,,,,0:00
        link,News,links/news.wav,1:00,,,,,3:10,
        """,
    )
    expect run_command("write night.csv out")
      == refusal(1, "night.csv: line 4: would start 0:00:05.000 late")
  })
}

test "a filler that isn't directly before a pinned item is refused" with scenarios {
  with_tool(() => {
    write_file(
      "night.csv",
      filler_header + """
        song,Harbour,music/harbour.flac,3:20,,,,,,1:00
        song,Tram,music/tram.flac,1:40,,,,,,
        link,News,links/news.wav,1:00,,,,,10:00,
        """,
    )
    expect run_command("write night.csv out") == refusal(
      1,
      "night.csv: line 2: a song with min_play has to come directly before a pinned item",
    )
  })
}

test "blank start_at and min_play columns change nothing" with scenarios {
  with_tool(() => {
    write_file("blank.csv", filler_header + "link,Sting,sting.wav,1,,,,,,\n".repeat(4))
    expect run_command("write blank.csv blank --load 5")
      == run_command("write stings.csv out --load 5")
    for name in ["hour-01.cue", "running-order.txt"] {
      expect read_file("blank/{name}") is some(text) and read_file("out/{name}") == text
    }
  })
}

const chatty_night: Str = header + """
  link,Open,links/open.wav,0:20,,,,
  song,Harbour,music/harbour.flac,3:20,0:15,3:10,3:05,
  link,Chat,links/chat.wav,0:30,,,,
  song,Moons,music/moons.flac,3:00,0:10,2:40,2:50,
  link,Close,links/close.wav,0:12,,,,
  """

test "--breath parts speech from singing, and the running order has the real voices"
    with scenarios {
  with_tool(() => {
    write_file("night.csv", chatty_night)
    expect run_command("write night.csv out --breath 1.5") == CommandResult {
      stdout: "Wrote 5 items in 0:06:41.500, with no dead air. The old reader agrees.\n",
    }

    expect run_command("timeline out").stdout == """
            Start          End  Player  File
      0:00:00.000  0:00:20.000  A       links/open.wav
      0:00:06.500  0:03:26.500  B       music/harbour.flac
      0:03:18.000  0:03:48.000  A       links/chat.wav
      0:03:39.500  0:06:39.500  B       music/moons.flac
      0:06:29.500  0:06:41.500  A       links/close.wav

      """
    expect read_file("out/running-order.txt") == """
      Running order: 5 items in 0:06:41.500, with no dead air

      No.        Start          End  Player  Kind     Voice in    Voice out  Title    File
        1  0:00:00.000  0:00:20.000  A       link  0:00:00.000  0:00:20.000  Open     links/open.wav
        2  0:00:06.500  0:03:26.500  B       song  0:00:21.500  0:03:16.500  Harbour  music/harbour.flac
        3  0:03:18.000  0:03:48.000  A       link  0:03:18.000  0:03:48.000  Chat     links/chat.wav
        4  0:03:39.500  0:06:39.500  B       song  0:03:49.500  0:06:19.500  Moons    music/moons.flac
        5  0:06:29.500  0:06:41.500  A       link  0:06:29.500  0:06:41.500  Close    links/close.wav

      """
  })
}

test "--breath 0 changes nothing" with scenarios {
  with_tool(() => {
    write_file("night.csv", chatty_night)
    expect run_command(each("write night.csv out", "write night.csv out --breath 0"))
      == CommandResult {
        stdout: "Wrote 5 items in 0:06:37.000, with no dead air. The old reader agrees.\n",
      }

    expect run_command("timeline out").stdout == """
            Start          End  Player  File
      0:00:00.000  0:00:20.000  A       links/open.wav
      0:00:05.000  0:03:25.000  B       music/harbour.flac
      0:03:15.000  0:03:45.000  A       links/chat.wav
      0:03:35.000  0:06:35.000  B       music/moons.flac
      0:06:25.000  0:06:37.000  A       links/close.wav

      """
  })
}

test "--breath doesn't come between two links or two songs" with scenarios {
  with_tool(() => {
    write_file(
      "night.csv",
      header + """
        link,Open,links/open.wav,0:10,,,,
        link,Name,links/name.wav,0:05,,,,
        song,Harbour,music/harbour.flac,3:20,0:15,3:15,3:10,
        song,Tram,music/tram.flac,4:00,0:05,3:50,3:51,
        link,Close,links/close.wav,0:20,,,,
        """,
    )
    expect run_command("write night.csv out --breath 0:02") == CommandResult {
      stdout: "Wrote 5 items in 0:07:32.000, with no dead air. The old reader agrees.\n",
    }

    expect run_command("timeline out").stdout == """
            Start          End  Player  File
      0:00:00.000  0:00:10.000  A       links/open.wav
      0:00:10.000  0:00:15.000  B       links/name.wav
      0:00:10.000  0:03:30.000  C       music/harbour.flac
      0:03:20.000  0:07:20.000  B       music/tram.flac
      0:07:12.000  0:07:32.000  C       links/close.wav

      """
  })
}

test "--breath leaves no dead air around a song that has no marks" with scenarios {
  with_tool(() => {
    write_file("night.csv", "{header}link,,a,20,,,,\nsong,,b,3:00,,,,\nlink,,c,10,,,,\n")
    expect run_command("write night.csv out --breath 2") == CommandResult {
      stdout: "Wrote 3 items in 0:03:30.000, with no dead air. The old reader agrees.\n",
    }
  })
}

test "--breath can make a pinned item late" with scenarios {
  with_tool(() => {
    write_file(
      "night.csv",
      filler_header + """
        song,Harbour,music/harbour.flac,3:20,0:15,3:00,2:55,,,
        link,News,links/news.wav,1:00,,,,,3:00.500,
        """,
    )
    expect run_command("write night.csv out --breath 2")
      == refusal(1, "night.csv: line 3: would start 0:00:01.500 late")
  })
}

test "--breath changes how much of a filler is played" with scenarios {
  with_tool(() => {
    write_file(
      "night.csv",
      filler_header + """
        link,Open,links/open.wav,0:20,,,,,,
        song,Tram,music/tram.flac,4:00,0:10,3:00,3:55,,,1:00
        link,News,links/news.wav,1:00,,,,,3:30,
        """,
    )
    expect run_command("write night.csv out --breath 2") == CommandResult {
      stdout: """
        Cut music/tram.flac (line 3) to 0:03:18.000.
        Wrote 3 items in 0:04:30.000, with no dead air. The old reader agrees.

        """,
    }
  })
}

test "a --breath that isn't a time is refused, and no folder is made" with scenarios {
  with_tool(() => {
    breath = each("soon", "-1", "1.0005", "100:00:00")
    expect run_command("write night.csv out --breath {breath}")
      == refusal(2, "--breath {timecode.expected}")
    expect run_command("timeline out") == refusal(2, "out: no such file or folder")
  })
}

test "a night is never in place without its warnings, wherever the disk fails" with scenarios {
  with_tool(() => {
    change = each(0..20)
    scenarios.main_host().edit_disk(disk => disk.failing_changes = [disk.changes_tried + change])
    result = run_command("write stings.csv out --load 5")
    if read_file("out/hour-01.cue") is not none {
      expect result.stderr.starts_with("segue: warning: 0:00:03.000 of dead air at 0:00:03.000")
    }
  })
}

test "write says what's wrong, and makes no folder" with scenarios {
  with_tool(() => {
    write_file("bad.csv", "{header}song,,a,10,11,,,\n")
    write_file("latin.csv", concat([header, "link,Zo", [0xeb], ",a,1,,,,\n"]))
    expect run_command("write bad.csv out")
      == refusal(1, "bad.csv: line 2: intro_end is past the end of the song")
    expect run_command("write latin.csv out") == refusal(1, "latin.csv: it isn't UTF-8 text")
    expect run_command("write missing.csv out") == refusal(2, "missing.csv: no such file or folder")
    expect run_command("write night.csv out --load soon")
      == refusal(2, "--load {timecode.expected}")
    expect run_command("timeline out") == refusal(2, "out: no such file or folder")
  })
}

test "ditto marks and stray quotes are refused, and don't lose an item" with scenarios {
  with_tool(() => {
    tide = "song,Tide,tide.flac,3:00,,,,,"
    tram = "song,Tram,tram.flac,4:00,,,,,"
    ann = "link,Ann,ann.wav,0:20,,,,"
    (headings, rows, line): (Text, Text, Int) = each(
      (
        ",artist,album,year",
        "{tide}The Quays,Harbour,1999\n{tram}\",\",\"\n"
          + "song,Moons,moons.flac,2:00,,,,,\",\",\"\n{ann},,,\n",
        3,
      ),
      (",notes", "{tide}new\n{tram}\"\n{ann}\"\n", 3),
      ("", "song,\"Heroes,heroes.flac,3:00,,,\nsong,Blue 12\",blue.flac,7:00,,,,\n", 2),
      (",notes", "{tide}new\n{tram}\"\r{ann},\"\n", 3),
      (",notes", "{ann},\"Hello.\nGood evening.\"\n", 2),
      (",\"my\nnotes\"", "{ann},\n", 1),
    )
    write_file("night.csv", "{header.trim()}{headings}\n{rows}")
    expect run_command("write night.csv out") == refusal(
      1,
      "night.csv: line {line}: a cell can't have a line break, so look for a stray quote",
    )
    expect run_command("timeline out") == refusal(2, "out: no such file or folder")
  })
}

test "quoted commas, doubled quotes, blank rows and CRLF are still read" with scenarios {
  with_tool(() => {
    write_file(
      "night.csv",
      "{header.trim()},notes\r\n"
        + "link,Ann,ann.wav,0:20,,,,,\"Rain, wind, fog, frost, sleet, hail, snow, ice, and sun\"\r\n"
        + ",,,,,,,,\r\n\r\n"
        + "song,\"Blue 12\"\", live\",blue.flac,3:00,0:15,,,,\"\"\"\"\r\n",
    )
    expect run_command("write night.csv out") == CommandResult {
      stdout: "Wrote 2 items in 0:03:05.000, with no dead air. The old reader agrees.\n",
    }
  })
}

test "a night that the old reader disagrees with isn't written" with scenarios {
  with_tool(() => {
    Legacy.read_timeline.answer_next([])
    expect run_command("write night.csv out")
      == refusal(4, "nothing was written, because the old reader disagrees: it found 0 of 2 items")
    expect run_command("timeline out") == refusal(2, "out: no such file or folder")
  })
}
