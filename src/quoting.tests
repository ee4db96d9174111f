// These tests run `write` on playlists that have quotes in them.
import server/scenarios { CommandResult, run_command, write_file }
import ./main { refusal, with_tool }
import ./samples { header }

test "ditto marks and stray quotes are refused, and don't lose an item" with scenarios {
  with_tool(() => {
    tide = "song,Tide,tide.flac,3:00,,,,,"
    tram = "song,Tram,tram.flac,4:00,,,,,"
    ann = "link,Ann,ann.wav,0:20,,,,"
    (headings, rows, line): (Text, Text, Int) = each(
      (
        ",artist,album,year",
        "{tide}The Quays,Harbour,1999\n{tram}\",\",\"\n"
          + "song,Moons,moons.flac,2:00,,,,,\",\",\"\n{ann},,,\n",
        3,
      ),
      (",notes", "{tide}new\n{tram}\"\n{ann}\"\n", 3),
      ("", "song,\"Heroes,heroes.flac,3:00,,,\nsong,Blue 12\",blue.flac,7:00,,,,\n", 2),
      (",notes", "{tide}new\n{tram}\"\r{ann},\"\n", 3),
      (",notes", "{ann},\"Hello.\nGood evening.\"\n", 2),
      ("", "{ann}\n\"\n\",,,,,,,\nsong,Tide,tide.flac,3:00,,,,\n", 3),
      (",\"my\nnotes\"", "{ann},\n", 1),
    )
    write_file("night.csv", "{header.trim()}{headings}\n{rows}")
    expect run_command("write night.csv out") == refusal(
      1,
      "night.csv: line {line}: a cell can't have a line break, so look for a stray quote",
    )
    expect run_command("timeline out") == refusal(2, "out: no such file or folder")
  })
}

test "quoted commas, doubled quotes, blank rows and CRLF are still read" with scenarios {
  with_tool(() => {
    write_file(
      "night.csv",
      "{header.trim()},notes\r\n"
        + "link,Ann,ann.wav,0:20,,,,,\"Rain, wind, fog, frost, sleet, hail, snow, ice, and sun\"\r\n"
        + ",,,,,,,,\r\n\r\n"
        + "song,\"Blue 12\"\", live\",blue.flac,3:00,0:15,,,,\"\"\"\"\r\n",
    )
    expect run_command("write night.csv out") == CommandResult {
      stdout: "Wrote 2 items in 0:03:05.000, with no dead air. The old reader agrees.\n",
    }
  })
}
