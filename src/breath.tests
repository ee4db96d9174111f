// These tests run `write` with --breath.
import server/scenarios { CommandResult, read_file, run_command, write_file }
import ./main { refusal, with_tool }
import ./samples { filler_header, header }
import ./timecode

const chatty_night: Str = header + """
  link,Open,links/open.wav,0:20,,,,
  song,Harbour,music/harbour.flac,3:20,0:15,3:10,3:05,
  link,Chat,links/chat.wav,0:30,,,,
  song,Moons,music/moons.flac,3:00,0:10,2:40,2:50,
  link,Close,links/close.wav,0:12,,,,
  """

test "--breath parts speech from singing, and the running order has the real voices"
    with scenarios {
  with_tool(() => {
    write_file("night.csv", chatty_night)
    expect run_command("write night.csv out --breath 1.5") == CommandResult {
      stdout: "Wrote 5 items in 0:06:41.500, with no dead air. The old reader agrees.\n",
    }

    expect run_command("timeline out").stdout == """
            Start          End  Player  File
      0:00:00.000  0:00:20.000  A       links/open.wav
      0:00:06.500  0:03:26.500  B       music/harbour.flac
      0:03:18.000  0:03:48.000  A       links/chat.wav
      0:03:39.500  0:06:39.500  B       music/moons.flac
      0:06:29.500  0:06:41.500  A       links/close.wav

      """
    expect read_file("out/running-order.txt") == """
      Running order: 5 items in 0:06:41.500, with no dead air

      No.        Start          End  Player  Kind     Voice in    Voice out  Title    File
        1  0:00:00.000  0:00:20.000  A       link  0:00:00.000  0:00:20.000  Open     links/open.wav
        2  0:00:06.500  0:03:26.500  B       song  0:00:21.500  0:03:16.500  Harbour  music/harbour.flac
        3  0:03:18.000  0:03:48.000  A       link  0:03:18.000  0:03:48.000  Chat     links/chat.wav
        4  0:03:39.500  0:06:39.500  B       song  0:03:49.500  0:06:19.500  Moons    music/moons.flac
        5  0:06:29.500  0:06:41.500  A       link  0:06:29.500  0:06:41.500  Close    links/close.wav

      """
  })
}

test "--breath 0 changes nothing" with scenarios {
  with_tool(() => {
    write_file("night.csv", chatty_night)
    expect run_command(each("write night.csv out", "write night.csv out --breath 0"))
      == CommandResult {
        stdout: "Wrote 5 items in 0:06:37.000, with no dead air. The old reader agrees.\n",
      }

    expect run_command("timeline out").stdout == """
            Start          End  Player  File
      0:00:00.000  0:00:20.000  A       links/open.wav
      0:00:05.000  0:03:25.000  B       music/harbour.flac
      0:03:15.000  0:03:45.000  A       links/chat.wav
      0:03:35.000  0:06:35.000  B       music/moons.flac
      0:06:25.000  0:06:37.000  A       links/close.wav

      """
  })
}

test "--breath doesn't come between two links or two songs" with scenarios {
  with_tool(() => {
    write_file(
      "night.csv",
      header + """
        link,Open,links/open.wav,0:10,,,,
        link,Name,links/name.wav,0:05,,,,
        song,Harbour,music/harbour.flac,3:20,0:15,3:15,3:10,
        song,Tram,music/tram.flac,4:00,0:05,3:50,3:51,
        link,Close,links/close.wav,0:20,,,,
        """,
    )
    expect run_command("write night.csv out --breath 0:02") == CommandResult {
      stdout: "Wrote 5 items in 0:07:32.000, with no dead air. The old reader agrees.\n",
    }

    expect run_command("timeline out").stdout == """
            Start          End  Player  File
      0:00:00.000  0:00:10.000  A       links/open.wav
      0:00:10.000  0:00:15.000  B       links/name.wav
      0:00:10.000  0:03:30.000  C       music/harbour.flac
      0:03:20.000  0:07:20.000  B       music/tram.flac
      0:07:12.000  0:07:32.000  C       links/close.wav

      """
  })
}

test "--breath leaves no dead air around a song that has no marks" with scenarios {
  with_tool(() => {
    write_file("night.csv", "{header}link,,a,20,,,,\nsong,,b,3:00,,,,\nlink,,c,10,,,,\n")
    expect run_command("write night.csv out --breath 2") == CommandResult {
      stdout: "Wrote 3 items in 0:03:30.000, with no dead air. The old reader agrees.\n",
    }
  })
}

test "--breath leaves no dead air around a song whose intro and outro are shorter" with scenarios {
  with_tool(() => {
    write_file(
      "night.csv",
      header + """
        link,Ann,ann.wav,0:20,,,,
        song,Tide,tide.flac,3:00,0:01,2:59.500,2:55,
        link,Ben,ben.wav,0:10,,,,
        """,
    )
    expect run_command("write night.csv out --breath 2") == CommandResult {
      stdout: "Wrote 3 items in 0:03:30.000, with no dead air. The old reader agrees.\n",
    }
  })
}

test "--breath can make a pinned item late" with scenarios {
  with_tool(() => {
    write_file(
      "night.csv",
      filler_header + """
        song,Harbour,music/harbour.flac,3:20,0:15,3:00,2:55,,,
        link,News,links/news.wav,1:00,,,,,3:00.500,
        """,
    )
    expect run_command("write night.csv out --breath 2")
      == refusal(1, "night.csv: line 3: would start 0:00:01.500 late")
  })
}

test "--breath changes how much of a filler is played" with scenarios {
  with_tool(() => {
    write_file(
      "night.csv",
      filler_header + """
        link,Open,links/open.wav,0:20,,,,,,
        song,Tram,music/tram.flac,4:00,0:10,3:00,3:55,,,1:00
        link,News,links/news.wav,1:00,,,,,3:30,
        """,
    )
    expect run_command("write night.csv out --breath 2") == CommandResult {
      stdout: """
        Cut music/tram.flac (line 3) to 0:03:18.000.
        Wrote 3 items in 0:04:30.000, with no dead air. The old reader agrees.

        """,
    }
  })
}

test "a --breath that isn't a time is refused, and no folder is made" with scenarios {
  with_tool(() => {
    breath = each("soon", "-1", "1.0005", "100:00:00")
    expect run_command("write night.csv out --breath {breath}")
      == refusal(2, "--breath {timecode.expected}")
    expect run_command("timeline out") == refusal(2, "out: no such file or folder")
  })
}
