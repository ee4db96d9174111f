// These tests run `write` on a simulated disk, which has no ACLs. test/empty_folder.py tries those.
import sim
import server/scenarios { check_all_or_nothing, check_concurrent, read_file, run_command }
import ./main { refusal, with_tool }

// Runs file calls on the simulated machine that the command runs on.
fn on_host<R>(calls: fn() -> R fails io.Error) -> R {
  scenarios.main_host().run_function(() => calls() catch e { panic("{e}") })
}

// Makes an empty folder, as an engineer would for the playout machine's group.
fn prepare_folder(mode: Int, group: Int, folder: Path = "out") {
  on_host(() => {
    file_details.make_folder(folder, 0o700)
    file_details.chown(folder, none, group)
    file_details.chmod(folder, mode)
    io.sync(folder)
  })
}

fn mode_and_group(path: Path) -> (Int, Int)? {
  on_host(() => file_details.metadata(path, follow: false)).map(found => (found.mode, found.group))
}

fn names_in(folder: Path) -> List<Text> { on_host(() => io.list_names(folder)) }

fn make_link(target: Path, at: Path) { on_host(() => file_details.make_symlink(target, at)) }

test "a folder with anything in it is left alone" with scenarios {
  with_tool(() => {
    expect run_command("write night.csv other") == refusal(3, "other: it already exists")
    expect read_file("other/notes") == "mine" and read_file("other/hour-01.cue") is none
  })
}

type SharedBits = Int where 0 <= it <= 0o77

test "an empty folder keeps any group and permissions, and passes its group on if it's set to" (
  bits: SharedBits,
  passes_group_on: Bool,
  is_sticky: Bool,
  drawn_group: u16,
) with scenarios {
  with_tool(() => {
    drawn_mode = 0o700 + bits + 0o2000 * Int(passes_group_on) + 0o1000 * Int(is_sticky)

    // The first is how a folder is usually shared with the playout machine.
    (mode, group, files_group): (Int, Int, Int) = each(
      (0o2770, 50, 50),
      (drawn_mode, drawn_group, if passes_group_on { drawn_group } else { 0 }),
    )
    prepare_folder(mode, group)
    expect run_command("write night.csv out").exit_code == 0
    expect mode_and_group("out") == (mode, group)
    for name in ["hour-01.cue", "hour-02.cue", "running-order.txt"] {
      expect mode_and_group("out/{name}") == (0o644, files_group)
    }
  })
}

test "wherever the disk fails, it only succeeds with the folder's permissions kept" with scenarios {
  with_tool(() => {
    prepare_folder(0o750, 50)
    change = each(0..30)
    scenarios.main_host().edit_disk(disk => disk.failing_changes = [disk.changes_tried + change])
    result = run_command("write night.csv out")
    if result.exit_code == 0 {
      expect mode_and_group("out") == (0o750, 50)
    } else {
      expect result.exit_code == 3
    }
  })
}

test "however a run ends, an empty folder is as it was, or has the whole night with its access"
    with scenarios {
  with_tool(() => {
    (mode, files_group) = each((0o2750, 50), (0o775, 0))
    prepare_folder(0o2775, 77, "station")
    prepare_folder(mode, 50, "station/out")
    expect run_command("write night.csv plain").exit_code == 0

    // Kills get a search of their own, since one over every kind of fault only tries some of them.
    faults: List<sim.FaultKind> = each([:crash], sim.FaultKind.all)
    result = simulate(only: faults, () => run_command("write night.csv station/out"))

    expect mode_and_group("station/out") == (mode, 50)
    if names_in("station/out").is_empty() {
      expect result.exit_code != 0
      expect run_command("write night.csv station/out").exit_code == 0
      expect mode_and_group("station/out") == (mode, 50)
    }

    expect names_in("station/out") == names_in("plain")
    for name in names_in("plain") {
      expect mode_and_group("station/out/{name}") == (0o644, files_group)
      expect read_file("station/out/{name}") == read_file("plain/{name}")
    }
  })
}

test "an empty folder whose access can't be kept is left as it was" with scenarios {
  with_tool(() => {
    prepare_folder(0o2750, 50)
    reason = match each("refused", "ignored", "failed") {
      "refused" => {
        FileControl.chown_in.answer_next(:failed(:denied))
        FileControl.chown_in.answer_next(:failed(:denied))
        ", so check that you're in its group"
      }
      "ignored" => {
        for _ in 0..2 { FileControl.chmod_in.answer_next(:done) }
        ", so check that you're in its group"
      }
      else => {
        FileControl.chmod_in.answer_next(:failed(:read_only))
        ": the disk is read-only"
      }
    }

    expect run_command("write night.csv out")
      == refusal(3, "out: its group, permissions and ACLs can't be kept{reason}")
    expect mode_and_group("out") == (0o2750, 50) and names_in("out").is_empty()
  })
}

test "someone else's empty folder is left as it was" with scenarios {
  with_tool(() => {
    prepare_folder(0o777, 50)
    on_host(() => file_details.chown("out", 5, none))
    expect run_command("write night.csv out")
      == refusal(3, "out: an empty folder has to be yours, or its owner can't be kept")
    expect mode_and_group("out") == (0o777, 50) and names_in("out").is_empty()
  })
}

test "an empty folder that's a mount point is left as it was" with scenarios {
  with_tool(() => {
    prepare_folder(0o2750, 50)
    scenarios.main_host().edit_disk(disk => disk.mount("out"))
    expect run_command("write night.csv out")
      == refusal(3, "out: an empty folder can't be a mount point")
    expect mode_and_group("out") == (0o2750, 50) and names_in("out").is_empty()
  })
}

test "a folder that's given as . or through a link is refused, with the reason" with scenarios {
  with_tool(() => {
    prepare_folder(0o755, 0)
    make_link("out", "tonight")
    folder = each(".", "./", "out/.", "out/..", "tonight", "tonight/", "tonight/.")
    expect run_command("write night.csv {folder}") == refusal(
      3,
      "{folder}: the folder has to be given by its own name, and not as . or through a link",
    )
    expect names_in("out").is_empty()
  })
}

test "a link above the folder is followed" with scenarios {
  with_tool(() => {
    prepare_folder(0o2750, 50, "other/out")
    make_link("other", "station")
    expect run_command("write night.csv {each("station/out", "./station/out/")}").exit_code == 0
    expect mode_and_group("other/out/hour-01.cue") == (0o644, 50)
  })
}

test "a disk that has no permissions still takes a night in an empty folder" with scenarios {
  with_tool(() => {
    prepare_folder(0o755, 0)
    scenarios.main_host().edit_disk(disk => disk.fixed_mode = 0o755)
    expect run_command("write night.csv out").exit_code == 0
  })
}

test "whatever fails, the folder is whole or isn't there" with scenarios {
  with_tool(() => check_all_or_nothing("write night.csv out", reads: ["timeline out"]))
}

table Rival | arguments: Str {
  night     | "write night.csv out"
  stings    | "write stings.csv out"
  reader    | "timeline out"
}

test "two commands at once act as if one ran after the other" (first: Rival, second: Rival)
    with scenarios {
  with_tool(() => {
    is_prepared = each(false, true)
    if is_prepared { prepare_folder(0o2750, 50) }
    check_concurrent(first.arguments, second.arguments, reads: ["timeline out"], busy: [
      "it's busy",
    ])
  })
}
