// These tests run the real main on a simulated machine, with the real C code. So do those in
// breath, cue_folder, pins_and_fillers, quoting and timeline.tests, which share these helpers.
import server/scenarios { CommandResult, read_file, run_command, write_file }
import ./samples { header }

pub fn with_tool(scene: fn()) {
  night = "{header}song,Mix,mix.flac,1:00:10,,59:50,1:00:00,\nlink,Ann,ann.wav,20,,,,\n"
  stings = header + "link,Sting,sting.wav,1,,,,\n".repeat(4)
  files: [(Str, [u8])] = [("other/notes", "mine"), ("night.csv", night), ("stings.csv", stings)]
  scenarios.run(main, autostart: false, files: files, scene)
}

pub fn refusal(exit_code: Int, message: Str) -> CommandResult {
  CommandResult { exit_code, stderr: "segue: {message}\n" }
}

test "write makes cue files that the old reader reads as the running order has them"
    with scenarios {
  with_tool(() => {
    expect run_command("write night.csv out") == CommandResult {
      stdout: "Wrote 2 items in 1:00:20.000, with no dead air. The old reader agrees.\n",
    }

    expect read_file("out/running-order.txt") == """
      Running order: 2 items in 1:00:20.000, with no dead air

      No.        Start          End  Player  Kind     Voice in    Voice out  Title  File
        1  0:00:00.000  1:00:10.000  A       song  0:00:00.000  0:59:50.000  Mix    mix.flac
        2  1:00:00.000  1:00:20.000  B       link  1:00:00.000  1:00:20.000  Ann    ann.wav

      """
    expect read_file("out/hour-02.cue") is some(text) and text.contains("B 3600000 20000 ann.wav\n")
    expect run_command("timeline out").stdout == """
            Start          End  Player  File
      0:00:00.000  1:00:10.000  A       mix.flac
      1:00:00.000  1:00:20.000  B       ann.wav

      """
  })
}

test "a spreadsheet's night is written, and a second run leaves it as it was" with scenarios {
  with_tool(() => {
    write_file(
      "night.csv",
      "\u{feff},,,,,,,,\nFile,Kind,Title,Length,Load,Fade_Start,Outro_Start,Intro_End,Notes\n"
        + " mix.flac ,SONG,Mix,1:00:10,,1:00:00,59:50,,live\n"
        + "ann.wav,Link,Ann,20,,,,,\nmoons.flac,song,Moons,3:00,,,,0:10,\n",
    )
    expect run_command("write night.csv out") == CommandResult {
      stdout: "Wrote 3 items in 1:03:10.000, with no dead air. The old reader agrees.\n",
    }

    expect run_command("timeline out") == CommandResult {
      stdout: """
              Start          End  Player  File
        0:00:00.000  1:00:10.000  A       mix.flac
        1:00:00.000  1:00:20.000  B       ann.wav
        1:00:10.000  1:03:10.000  C       moons.flac

        """,
    }

    names: List<Text> = ["hour-01.cue", "hour-02.cue", "running-order.txt"]
    written = names.map(name => read_file("out/{name}") else panic("{name} is missing"))
    expect run_command("write night.csv out") == refusal(3, "out: it already exists")
    for at, name in names { expect read_file("out/{name}") == written[at] }
  })
}

test "--load sets the loading time, and dead air gets a warning" with scenarios {
  with_tool(() => {
    expect run_command("write stings.csv quick") == CommandResult {
      stdout: "Wrote 4 items in 0:00:04.000, with no dead air. The old reader agrees.\n",
    }

    expect run_command("write stings.csv slow --load 2.001") == CommandResult {
      stdout: "Wrote 4 items in 0:00:04.001, with 0:00:00.001 of dead air. The old reader agrees.\n",
      stderr: "segue: warning: 0:00:00.001 of dead air at 0:00:03.000, while item 4 loads\n",
    }

    expect run_command("write stings.csv slower --load 5") == CommandResult {
      stdout: "Wrote 4 items in 0:00:07.000, with 0:00:03.000 of dead air. The old reader agrees.\n",
      stderr: "segue: warning: 0:00:03.000 of dead air at 0:00:03.000, while item 4 loads\n",
    }
  })
}

test "each stretch of dead air gets its own warning, and the summary adds them up" with scenarios {
  with_tool(() => {
    write_file("gaps.csv", header + "link,,a,1,,,,5\n".repeat(4) + "link,,a,1,,,,7.5\n")
    expect run_command("write gaps.csv out") == CommandResult {
      stdout: "Wrote 5 items in 0:00:10.500, with 0:00:05.500 of dead air. The old reader agrees.\n",
      stderr: "segue: warning: 0:00:03.000 of dead air at 0:00:03.000, while item 4 loads\n"
        + "segue: warning: 0:00:02.500 of dead air at 0:00:07.000, while item 5 loads\n",
    }
  })
}

test "a night is never in place without its warnings, wherever the disk fails" with scenarios {
  with_tool(() => {
    change = each(0..20)
    scenarios.main_host().edit_disk(disk => disk.failing_changes = [disk.changes_tried + change])
    result = run_command("write stings.csv out --load 5")
    if read_file("out/hour-01.cue") is not none {
      expect result.stderr.starts_with("segue: warning: 0:00:03.000 of dead air at 0:00:03.000")
    }
  })
}

test "write says what's wrong, and makes no folder" with scenarios {
  with_tool(() => {
    write_file("bad.csv", "{header}song,,a,10,11,,,\n")
    write_file("latin.csv", concat([header, "link,Zo", [0xeb], ",a,1,,,,\n"]))
    expect run_command("write bad.csv out")
      == refusal(1, "bad.csv: line 2: intro_end is past the end of the song")
    expect run_command("write latin.csv out") == refusal(1, "latin.csv: it isn't UTF-8 text")
    expect run_command("write missing.csv out") == refusal(2, "missing.csv: no such file or folder")
    expect run_command("write night.csv out --load soon")
      == refusal(2, "--load {timecode.expected}")
    expect run_command("timeline out") == refusal(2, "out: no such file or folder")
  })
}

test "a night that the old reader disagrees with isn't written" with scenarios {
  with_tool(() => {
    Legacy.read_timeline.answer_next([])
    expect run_command("write night.csv out")
      == refusal(4, "nothing was written, because the old reader disagrees: it found 0 of 2 items")
    expect run_command("timeline out") == refusal(2, "out: no such file or folder")
  })
}
