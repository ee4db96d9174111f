# segue
Writes the playout files for an overnight radio stream. It overlaps songs and recorded links on three players, without talking over the singing. It replaces the old C writer in legacy/, which puts items back to back, and has the old C reader check each night before it's saved.

## Running it
Build it with `stet release -o out/segue`, which needs a C compiler. Keep the whole of out/ together.

    $ out/segue write examples/night.csv tonight
    Wrote 6 items in 0:10:32.900, with no dead air. The old reader agrees.

    $ head -6 tonight/running-order.txt
    Running order: 6 items in 0:10:32.900, with no dead air

    No.        Start          End  Player  Kind     Voice in    Voice out  Title                File
      1  0:00:00.000  0:00:21.400  A       link  0:00:00.000  0:00:21.400  Ann opens the night  links/ann-1.wav
      2  0:00:08.900  0:03:43.900  B       song  0:00:21.400  0:03:28.900  Harbour Lights       music/harbour.flac
      3  0:03:33.900  0:07:36.150  A       song  0:03:41.900  0:07:28.900  Slow Tram            music/tram.flac

    $ out/segue timeline tonight | head -3
          Start          End  Player  File
    0:00:00.000  0:00:21.400  A       links/ann-1.wav
    0:00:08.900  0:03:43.900  B       music/harbour.flac

`write` makes a folder, which has to be new or empty. Give it by its own name, and not as `.` or through a symbolic link, though the folders above it may be links. It holds the running order, and a cue file such as hour-01.cue for each hour in which an item starts. legacy/cues.h describes their format. `timeline` prints what the old reader finds in such a folder.

The exit code is 1 for a mistake in the playlist or the cue files or a pinned item that would be late, 2 for a wrong option or input that can't be read, 3 if output can't be written, and 4 if the old reader disagrees with the new writer or the running order.

## Writing into an empty folder
The folder keeps its group, mode, ACL and default ACL, and the night's files get the group, mode and ACL that any other file made there would. However a run ends, the folder is either as it was, or holds the whole night with that access.

To do that, `write` builds a folder beside it with the same access, and puts that in its place. So it exits with 3, says why and leaves the folder as it was, unless:
- The folder is yours, and you can write both in it and in the folder above it. It can't be a mount point.
- You may give a folder its group and mode, which usually means that you're in that group.
- Any ACLs are Linux's POSIX ones. Other kinds, such as NFSv4's, aren't copied.
- Its name is at most 238 bytes.

## The playlist
It's a CSV file in UTF-8, with a row for each item in the order of play, as in [examples/night.csv](examples/night.csv). It needs each of these columns once, except that start_at and min_play are optional. It may have others.

Each row is one line. A cell can't have a line break (LF or CR), in any column or heading, because a note of several lines looks just like rows that a stray quote or a ditto mark (`"`) has swallowed. A quoted cell may have commas and doubled quotes, rows may end in CRLF, and blank rows are skipped.

| Column | Holds | If it's blank |
|-|-|-|
| kind | `song`, or `link` for speech | |
| title | what the running order calls it | there's no title |
| file | the audio file's name, which isn't opened | |
| length | how long it plays | |
| intro_end | where a song's singing begins | it's sung from the start |
| outro_start | where its singing ends | it's sung to the end |
| fade_start | where the next item may come in | the next item waits for the end |
| load | how long a player takes to load it | `--load TIME`, which is 2 seconds by default |
| start_at | the time that it's pinned to, from the start of the stream | it starts as early as it can |
| min_play | the least that's worth playing of a song that's a filler | it's always played whole |

A time is written as `2.5` (seconds), `3:35` or `1:02:03.040`, and is under 100 hours. The three marks count from the start of the song, and a link has none. For an instrumental, mark as singing whatever shouldn't be talked over.

Each item that isn't pinned starts as early as it can. A link waits for the fade, the singing and any other link. A song waits for the fade, and comes in under a link so that the singing begins as the link ends, though it never starts before the link does. `--breath` parts the speech from the singing, as below. If no player is ready, the item waits. Any dead air gets a warning, and a line in the running order.

## Leaving a breath
`--breath TIME` is how much music is heard between speech and singing. It's written like any other time, and is 0 by default. Here Ann stops at 0:21.400, and the singing begins a second and a half later:

    $ out/segue write examples/night.csv relaxed --breath 1.5
    Wrote 6 items in 0:10:35.900, with no dead air. The old reader agrees.

    $ head -5 relaxed/running-order.txt | tail -3
    No.        Start          End  Player  Kind     Voice in    Voice out  Title                File
      1  0:00:00.000  0:00:21.400  A       link  0:00:00.000  0:00:21.400  Ann opens the night  links/ann-1.wav
      2  0:00:10.400  0:03:45.400  B       song  0:00:22.900  0:03:30.400  Harbour Lights       music/harbour.flac

- Out of a link, a song comes in so that this much of its intro plays after the last word. It still never starts before the link does.
- Into a link, this much of the song's outro plays first. Nothing is added if the link already waits that long, as for a later fade.
- A breath is never silence. If the intro is shorter, the song starts as the link ends. If the outro is shorter, the link starts as the song ends. That includes a filler whose outro is shortened or lost by a cut.

There's no breath between two songs or two links. "Voice in" and "Voice out" show where the voices really are.

## Filling an hour
Pin the news with start_at, and put spare songs directly before it, each with a min_play. End with a long instrumental whose min_play is 0, which can usually take up the time that's left. This is [examples/hour.csv](examples/hour.csv):

    kind,title,file,length,intro_end,outro_start,fade_start,load,start_at,min_play
    link,Ann opens the hour,links/ann-1.wav,0:20,,,,,,
    song,Live at the Union,music/union.flac,54:00,0:15,53:40,53:50,,,
    song,Harbour Lights,music/harbour.flac,3:35,0:12.500,3:20,3:25,,,3:00
    song,Slow Tram,music/tram.flac,4:02.250,0:08,3:55,3:50,,,3:30
    song,Night Drift,music/drift.flac,10:00,10:00,10:00,,,,0
    link,The news,links/news.wav,2:00,,,,,1:00:00,

Harbour Lights fits whole. That leaves less than Slow Tram's min_play, so the instrumental plays up to the news.

    $ out/segue write examples/hour.csv hour
    Left out music/tram.flac (line 5).
    Cut music/drift.flac (line 6) to 0:02:40.000.
    Wrote 5 items in 1:02:00.000, with no dead air. The old reader agrees.

A pinned song or link starts at exactly its time. If the night gets there early it waits, and any silence is dead air. If the item would be late even without its fillers, nothing is written, and you're told its line and how late it would be.

A filler is a song that isn't pinned, with a min_play from 0 to its length, and is followed by another filler or a pinned item. Fillers are taken in order. Each would start when, and on the player where, it would as an ordinary song, and the first of these that applies decides:
1. It's left out if it wouldn't start before the pinned time, or if an earlier item already plays up to that time.
2. It's played whole if the pinned item could then still start on time by all the usual rules: fades, singing, speech, the breath and a loaded player.
3. It's cut to end at exactly the pinned time, if that shortens it, leaves at least its min_play, and lets the pinned item start on time.
4. Otherwise it's left out.

That goes for the closing instrumental too. If it would take the only player that could load the news in time, it's left out, and any silence is dead air, with a warning.

A cut song's cue has the shorter length, and any marks beyond the cut move to the cut. A filler that's left out has no cue, row or number, and isn't counted. The lines about fillers are also at the end of the running order.

## What's proved, checked and tested
**Proved of the playlist** (src/playlist_rules.stet, src/timecode.stet):
- An accepted playlist has each required column once, no optional one twice, no line break in any cell and no filler out of place.
- Each row that isn't blank becomes one item, in order, with the values in its cells. A blank cell gives what the table above says.
- A playlist in UTF-8 is only refused if it's malformed CSV, a cell has a line break, a column is missing or repeated, there are no items, a row has a mistake, or a filler is out of place.
- Times are read and printed exactly, to the millisecond.

**Proved of the schedule,** for any playlist and any breath (src/schedule_rules.stet, src/start_rules.stet, src/filler_rules.stet, src/night_rules.stet):
- Speech never overlaps marked singing or another link.
- Speech stays `--breath` away from a song's singing, as far as that song's intro and outro allow. A song with no intro or outro gets no breath there.
- An item starts no sooner than its loading time after every earlier item on its player has ended.
- Every item but a filler is scheduled once, whole and in order. No item starts before an earlier song's fade, which a cut may have moved.
- A pinned item starts at its time to the millisecond, or the night is refused.
- A night is only refused for its first pinned item that these rules make late, with none of that item's fillers played, and the delay is exact. The rules allow just one answer, so a night that can be scheduled by them is never refused.
- Each filler is played whole, cut or left out as the four rules above say.
- Each item that isn't pinned starts as early as these rules allow on any player, with voices kept in the playlist's order. The items before it aren't moved to help, so the night may not be the shortest possible.
- There's silence before an item only if it's pinned, or no player could have had it ready sooner.
- Every millisecond in which nothing plays, up to the last item, is counted as dead air, and nothing else is.

**Checked on every run** (src/playout.stet, src/cues.stet, src/proofread.stet):
- The old reader decodes the cue files, and has to find the schedule's starts to the millisecond, with its players, lengths and file names.
- Each cue has to be in the file that's named for its hour. `timeline` checks that too.
- The running order's table is read back from its printed text. It has to have a row for each item that the old reader found, with the same start, end and player, a row for each stretch of dead air, and no other rows.

**Proved of `write`** (src/main.stet, src/cue_folder.stet):
- A night is only saved after passing those checks. It's the night in the playlist that you named, with your `--load` and `--breath`, and it goes to the folder that you named.
- That folder is given each of the night's files, and no other.
- If it was an empty folder, the step that copies its access has succeeded before any of the files is made. What that step does is only tested.
- Before the save, each stretch of dead air gets a warning with its start and length.
- The report and exit code 0 only come after the save. The report has the number of items, the night's length and the total of dead air.
- Each filler that's cut or left out gets a note, and no other does. The notes come in order, at the start of the report and the end of the running order.

The proofs take Stet's own libraries on trust, including how a CSV file splits into cells, and what counts as a space. They go by your marks and lengths, since the audio is never opened.

**Only tested:**
- That a good night passes the checks.
- That each line under the headings is exactly one item unless it's blank. That follows from what's proved of rows and cells, if the CSV library splits them rightly.
- That `--breath` is 0 by default, and that one that isn't a time exits with 2.
- The running order's other columns, such as "Voice in" and "Voice out", the item's number and the cause in a warning, what the notes about fillers say, the wording of mistakes, the playlist's line numbers, that a late night prints its line and delay and exits with 1, and what `timeline` prints.
- All of the C. It runs in a sandbox, with no access to your files.
- That the checked bytes reach the disk, and that the folder appears whole or not at all, whatever fails.
- That an empty folder keeps its access and passes it on to the files, from the moment that the night appears. ACLs are tested on a real disk, and kills and power cuts on a simulated one.

A million items take about 2.5 seconds and 900 MB.
