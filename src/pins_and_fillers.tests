// These tests run `write` on playlists that have start_at and min_play.
import server/scenarios { CommandResult, read_file, run_command, write_file }
import ./main { refusal, with_tool }
import ./samples { filler_header, timed_header }

test "the night waits for a pinned item, with a warning" with scenarios {
  with_tool(() => {
    write_file(
      "night.csv",
      timed_header + """
        song,Harbour,music/harbour.flac,3:20,,,,,
        link,News,links/news.wav,1:00,,,,,1:00:00.001
        """,
    )
    expect run_command("write night.csv out") == CommandResult {
      stdout: "Wrote 2 items in 1:01:00.001, with 0:56:40.001 of dead air. The old reader agrees.\n",
      stderr: "segue: warning: 0:56:40.001 of dead air at 0:03:20.000, while item 2 waits for its time\n",
    }
  })
}

test "a night can begin with a wait of over an hour" with scenarios {
  with_tool(() => {
    write_file("night.csv", "{timed_header}link,,news.wav,1:00,,,,,2:00:00\n")
    expect run_command("write night.csv out").stderr
      == "segue: warning: 2:00:00.000 of dead air at 0:00:00.000, while item 1 waits for its time\n"
    expect read_file("out/hour-01.cue") is none
    expect run_command("timeline out").stdout
      .ends_with("2:00:00.000  2:01:00.000  A       news.wav\n")
  })
}

test "a pinned item that would be late is named, and no folder is made" with scenarios {
  with_tool(() => {
    write_file(
      "night.csv",
      "{timed_header}song,,a,3:20,0:15,3:15,3:10,,\n\nlink,,b,1:00,,,,,3:10\n",
    )
    expect run_command("write night.csv out")
      == refusal(1, "night.csv: line 4: would start 0:00:05.000 late")
    expect run_command("timeline out") == refusal(2, "out: no such file or folder")
  })
}

test "only the first pinned item that's really late is named, with its delay" with scenarios {
  with_tool(() => {
    write_file(
      "night.csv",
      timed_header + """
        link,Open,open.wav,0:20,,,,,
        link,News,news.wav,1:00,,,,,0:20
        song,Harbour,harbour.flac,3:20,0:15,3:10,3:05,,
        link,Weather,weather.wav,0:30,,,,,4:14
        link,Close,close.wav,0:10,,,,,4:20
        """,
    )
    expect run_command("write night.csv out")
      == refusal(1, "night.csv: line 5: would start 0:00:01.000 late")
  })
}

test "fillers are played, cut and left out to hit the news, and I'm told of each" with scenarios {
  with_tool(() => {
    write_file(
      "night.csv",
      filler_header + """
        link,Open,links/open.wav,0:20,,,,,,
        song,Harbour,music/harbour.flac,3:20,0:15,3:00,3:10,,,1:00
        song,Tram,music/tram.flac,4:00,0:08,3:45,3:50,,,1:55
        song,Bed,music/bed.flac,5:00,5:00,5:00,,,,0:00
        link,News,links/news.wav,1:00,,,,,5:10,
        song,Moons,music/moons.flac,3:00,0:10,2:50,2:55,,,
        """,
    )
    expect run_command("write night.csv out") == CommandResult {
      stdout: """
        Cut music/tram.flac (line 4) to 0:01:55.000.
        Left out music/bed.flac (line 5).
        Wrote 5 items in 0:09:00.000, with no dead air. The old reader agrees.

        """,
    }

    expect run_command("timeline out").stdout == """
            Start          End  Player  File
      0:00:00.000  0:00:20.000  A       links/open.wav
      0:00:05.000  0:03:25.000  B       music/harbour.flac
      0:03:15.000  0:05:10.000  A       music/tram.flac
      0:05:10.000  0:06:10.000  B       links/news.wav
      0:06:00.000  0:09:00.000  A       music/moons.flac

      """
    expect read_file("out/running-order.txt") == """
      Running order: 5 items in 0:09:00.000, with no dead air

      No.        Start          End  Player  Kind     Voice in    Voice out  Title    File
        1  0:00:00.000  0:00:20.000  A       link  0:00:00.000  0:00:20.000  Open     links/open.wav
        2  0:00:05.000  0:03:25.000  B       song  0:00:20.000  0:03:05.000  Harbour  music/harbour.flac
        3  0:03:15.000  0:05:10.000  A       song  0:03:23.000  0:05:10.000  Tram     music/tram.flac
        4  0:05:10.000  0:06:10.000  B       link  0:05:10.000  0:06:10.000  News     links/news.wav
        5  0:06:00.000  0:09:00.000  A       song  0:06:10.000  0:08:50.000  Moons    music/moons.flac

      Cut music/tram.flac (line 4) to 0:01:55.000.
      Left out music/bed.flac (line 5).

      """
  })
}

test "a filler that can't have its min_play makes way for the next ones" with scenarios {
  with_tool(() => {
    write_file(
      "night.csv",
      filler_header + """
        song,Harbour,music/harbour.flac,3:20,0:15,3:00,3:10,,,
        song,Tram,music/tram.flac,4:00,0:08,3:45,3:50,,,0:50.001
        song,Jingle,music/jingle.flac,0:20,,,,,,0:20
        song,Bed,music/bed.flac,5:00,5:00,5:00,,,,0:00
        link,News,links/news.wav,1:00,,,,,4:00,
        """,
    )
    expect run_command("write night.csv out") == CommandResult {
      stdout: """
        Left out music/tram.flac (line 3).
        Cut music/bed.flac (line 5) to 0:00:30.000.
        Wrote 4 items in 0:05:00.000, with no dead air. The old reader agrees.

        """,
    }
  })
}

test "a filler is left out while another plays up to a pinned song" with scenarios {
  with_tool(() => {
    write_file(
      "night.csv",
      filler_header + """
        link,Open,links/open.wav,0:10,,,,,,
        song,Harbour,music/harbour.flac,3:20,0:10,3:18,3:10,,,0:30
        song,Bed,music/bed.flac,5:00,5:00,5:00,,,,0:00
        song,Anthem,music/anthem.flac,1:40,,,,,3:15,
        """,
    )
    expect run_command("write night.csv out") == CommandResult {
      stdout: """
        Left out music/bed.flac (line 4).
        Wrote 3 items in 0:04:55.000, with no dead air. The old reader agrees.

        """,
    }
  })
}

test "a filler that would take the news's player is left out, and has no number" with scenarios {
  with_tool(() => {
    write_file(
      "night.csv",
      filler_header + """
        song,Harbour,music/harbour.flac,0:50,,,0:45,,,
        song,Jingle,music/jingle.flac,0:10,,,0:01,,,
        song,Tram,music/tram.flac,1:40,,,,,,0:00
        link,News,links/news.wav,0:30,,,,0:20,1:00,
        """,
    )
    expect run_command("write night.csv out") == CommandResult {
      stdout: """
        Left out music/tram.flac (line 4).
        Wrote 3 items in 0:01:30.000, with 0:00:05.000 of dead air. The old reader agrees.

        """,
      stderr: "segue: warning: 0:00:05.000 of dead air at 0:00:55.000, while item 3 waits for its time\n",
    }
  })
}

test "a pinned item that's late even without its fillers is refused" with scenarios {
  with_tool(() => {
    write_file(
      "night.csv",
      filler_header + """
        song,Harbour,music/harbour.flac,3:20,0:15,3:15,3:10,,,
        song,Bed,music/bed.flac,5:00,5:00,5:00,,,,0:00
        link,News,links/news.wav,1:00,,,,,3:10,
        """,
    )
    expect run_command("write night.csv out")
      == refusal(1, "night.csv: line 4: would start 0:00:05.000 late")
  })
}

test "a filler that isn't directly before a pinned item is refused" with scenarios {
  with_tool(() => {
    write_file(
      "night.csv",
      filler_header + """
        song,Harbour,music/harbour.flac,3:20,,,,,,1:00
        song,Tram,music/tram.flac,1:40,,,,,,
        link,News,links/news.wav,1:00,,,,,10:00,
        """,
    )
    expect run_command("write night.csv out") == refusal(
      1,
      "night.csv: line 2: a song with min_play has to come directly before a pinned item",
    )
  })
}

test "blank start_at and min_play columns change nothing" with scenarios {
  with_tool(() => {
    write_file("blank.csv", filler_header + "link,Sting,sting.wav,1,,,,,,\n".repeat(4))
    expect run_command("write blank.csv blank --load 5")
      == run_command("write stings.csv out --load 5")
    for name in ["hour-01.cue", "running-order.txt"] {
      expect read_file("blank/{name}") is some(text) and read_file("out/{name}") == text
    }
  })
}
