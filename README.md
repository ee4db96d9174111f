# segue
segue prepares an overnight radio stream that plays with nobody in the studio. You give it a playlist of songs and *links*, which are the spoken pieces that presenters record beforehand. It works out when each of those items should start, and on which of the station's three players, so that they overlap without anyone talking over the singing.

It writes *cue files*, which tell the station's playout machine what to play and when, and a *running order*, which is the same night as a table for people to read.

The station's older C code is in legacy/. segue replaces its writer, which could only put items back to back. It keeps the part that reads cue files, which it calls *the old reader*, and has that check each night before it's saved.

## Writing your first night
Build the program with `stet release -o out/segue`, which needs a C compiler. If you move it, keep the whole of out/ together.

A playlist has a row for each item, in the order of play. This one is [examples/night.csv](examples/night.csv):

    kind,title,file,length,intro_end,outro_start,fade_start,load
    link,Ann opens the night,links/ann-1.wav,0:21.400,,,,
    song,Harbour Lights,music/harbour.flac,3:35,0:12.500,3:20,3:25,
    song,Slow Tram,music/tram.flac,4:02.250,0:08,3:55,3:50,4
    link,Ben on the weather,links/ben-1.wav,0:09,,,,
    song,Paper Moons,music/moons.flac,2:58,0:15,2:41,2:50,
    link,Ann signs off,links/ann-2.wav,0:14,,,,

Each song has three *marks*. The singing in Harbour Lights begins at 0:12.500 and ends at 3:20, and the song starts to fade at 3:25. The music before the singing is its *intro*, and the music after it is its *outro*.

From the top of this project, `write` turns that playlist into a new folder named tonight:

    $ out/segue write examples/night.csv tonight
    Wrote 6 items in 0:10:32.900, with no dead air. The old reader agrees.

    $ head -6 tonight/running-order.txt
    Running order: 6 items in 0:10:32.900, with no dead air

    No.        Start          End  Player  Kind     Voice in    Voice out  Title                File
      1  0:00:00.000  0:00:21.400  A       link  0:00:00.000  0:00:21.400  Ann opens the night  links/ann-1.wav
      2  0:00:08.900  0:03:43.900  B       song  0:00:21.400  0:03:28.900  Harbour Lights       music/harbour.flac
      3  0:03:33.900  0:07:36.150  A       song  0:03:41.900  0:07:28.900  Slow Tram            music/tram.flac

Harbour Lights starts on player B while Ann is still talking, and its singing begins just as she stops. The night has no *dead air*, which is time when nothing is playing.

Beside the running order, the folder has a cue file such as hour-01.cue for each hour in which an item starts. legacy/cues.h describes their format. `timeline` prints what the old reader finds in them:

    $ out/segue timeline tonight | head -3
          Start          End  Player  File
    0:00:00.000  0:00:21.400  A       links/ann-1.wav
    0:00:08.900  0:03:43.900  B       music/harbour.flac

The folder has to be new or empty, so a night is never written over. To run the example again, remove tonight or choose another name.

## The playlist
A playlist is a CSV file in UTF-8, as a spreadsheet saves it. It needs each of these columns once, except that start_at and min_play are optional. It may have others, which are ignored.

| Column | Holds | If it's blank |
|-|-|-|
| kind | `song`, or `link` for speech | it's refused |
| title | what the running order calls it | there's no title |
| file | the audio file's name, which isn't opened | it's refused |
| length | how long it plays | it's refused |
| intro_end | where a song's singing begins | it's sung from the start |
| outro_start | where its singing ends | it's sung to the end |
| fade_start | where the next item may come in | the next item waits for the end |
| load | how long any player takes to load this item | it takes `--load TIME`, which is 2 seconds by default |
| start_at | a fixed time for it to start, counted from the start of the stream | it starts as early as it can |
| min_play | the least that's worth playing of a spare song | it's always played whole |

An item with a start_at, such as the news, is *pinned* to that time. A song with a min_play is a *filler*, which may be cut short or left out so that a pinned item starts on time. [Filling an hour](#filling-an-hour) shows both.

A time is written as `2.5` (seconds), `3:35` or `1:02:03.040`, and is under 100 hours. The three marks count from the start of the song, and a link has none. For an instrumental, mark as singing whatever shouldn't be talked over.

Each row is one line. A cell can't have a line break (LF or CR), in any column or heading, because a note of several lines looks just like rows that a stray quote or a ditto mark (`"`) has swallowed. A quoted cell may have commas and doubled quotes, rows may end in CRLF, and blank rows are skipped.

## When each item starts
Each item that isn't pinned starts as early as it can:
- A link waits until earlier songs have reached their fades and been sung, and until any other link has ended.
- A song waits for the fade of the song before it. It comes in under a link so that its singing begins as the link ends, though it never starts before the link does.
- Any item waits until a player has finished and had time to load it.

If that leaves any dead air, you get a warning, and the running order has a line for it.

## Leaving a breath
A *breath* is a little music between speech and singing, and `--breath TIME` says how long it is. It's written like any other time, and is 0 by default. Here Ann stops at 0:21.400, and the singing begins a second and a half later:

    $ out/segue write examples/night.csv relaxed --breath 1.5
    Wrote 6 items in 0:10:35.900, with no dead air. The old reader agrees.

    $ head -5 relaxed/running-order.txt | tail -3
    No.        Start          End  Player  Kind     Voice in    Voice out  Title                File
      1  0:00:00.000  0:00:21.400  A       link  0:00:00.000  0:00:21.400  Ann opens the night  links/ann-1.wav
      2  0:00:10.400  0:03:45.400  B       song  0:00:22.900  0:03:30.400  Harbour Lights       music/harbour.flac

- Out of a link, a song comes in so that this much of its intro plays after the last word. It still never starts before the link does.
- Into a link, this much of the song's outro plays first. Nothing is added if the link already waits that long, as for a later fade.
- A breath is never silence. If the intro is shorter, the song starts as the link ends. If the outro is shorter, the link starts as the song ends. That includes a filler whose outro is shortened or lost by a cut.

There's no breath between two songs or two links. "Voice in" and "Voice out" show where the voices really are.

## Filling an hour
Pin the news with start_at, and put spare songs directly before it, each with a min_play. End with a long instrumental whose min_play is 0, which can usually take up the time that's left. This is [examples/hour.csv](examples/hour.csv):

    kind,title,file,length,intro_end,outro_start,fade_start,load,start_at,min_play
    link,Ann opens the hour,links/ann-1.wav,0:20,,,,,,
    song,Live at the Union,music/union.flac,54:00,0:15,53:40,53:50,,,
    song,Harbour Lights,music/harbour.flac,3:35,0:12.500,3:20,3:25,,,3:00
    song,Slow Tram,music/tram.flac,4:02.250,0:08,3:55,3:50,,,3:30
    song,Night Drift,music/drift.flac,10:00,10:00,10:00,,,,0
    link,The news,links/news.wav,2:00,,,,,1:00:00,

Harbour Lights fits whole. That leaves less than Slow Tram's min_play, so the instrumental plays up to the news.

    $ out/segue write examples/hour.csv hour
    Left out music/tram.flac (line 5).
    Cut music/drift.flac (line 6) to 0:02:40.000.
    Wrote 5 items in 1:02:00.000, with no dead air. The old reader agrees.

A pinned song or link starts at exactly its time. If the night gets there early it waits, and any silence is dead air. If the item would be late even without its fillers, nothing is written, and you're told its line and how late it would be.

A filler is a song that isn't pinned, with a min_play from 0 to its length, and is followed by another filler or a pinned item. Fillers are taken in order. Each would start when, and on the player where, it would as an ordinary song, and the first of these that applies decides:
1. It's left out if it wouldn't start before the pinned time, or if an earlier item already plays up to that time.
2. It's played whole if the pinned item could then still start on time by all the usual rules: fades, singing, speech, the breath and a loaded player.
3. It's cut to end at exactly the pinned time, if that shortens it, leaves at least its min_play, and lets the pinned item start on time.
4. Otherwise it's left out.

That goes for the closing instrumental too. If it would take the only player that could load the news in time, it's left out, and any silence is dead air, with a warning.

A cut song's cue has the shorter length, and any marks beyond the cut move to the cut. A filler that's left out has no cue, row or number, and isn't counted. The lines about fillers are also at the end of the running order.

## The night's folder
Give the folder by its own name, and not as `.` or through a symbolic link, though the folders above it may be symbolic links. However a run ends, the folder is either as it was, or holds the whole night.

An engineer may have made an empty folder for you, with the access that the playout machine needs. Such a folder keeps its group, its mode and its access control lists (its ACL and default ACL). From the moment that the night appears, its files have the group, mode and ACL that any other file made there would.

To do that, `write` builds a folder beside the empty one with the same access, and puts that in its place. So it exits with 3, says why and leaves the folder as it was, unless all of these are true:
- The folder is yours, and you can write both in it and in the folder above it.
- It isn't a mount point.
- You may give a folder its group and mode, which usually means that you're in that group.
- Any ACLs are Linux's POSIX ones. Other kinds, such as NFSv4's, aren't copied.
- Its name is at most 238 bytes.

## Exit codes
| Code | Means |
|-|-|
| 0 | The command succeeded. |
| 1 | The playlist or the cue files have a mistake, or a pinned item would be late. |
| 2 | An option is wrong, or the input can't be read. |
| 3 | The output can't be written. |
| 4 | The old reader disagrees with segue's cue files or its running order, so nothing was written. |

## What's proved, checked and tested
What's *proved* has been shown by Stet's compiler to hold for every input. What's *checked* is looked at on every run, and nothing is written if it's wrong. What's *only tested* has been tried on examples and on generated inputs.

**These are proved of the playlist:**
- An accepted playlist has each required column once, no optional one twice, no line break in any cell and no filler out of place.
- Each row that isn't blank becomes one item, in order, with the values in its cells. A blank cell gives what the table above says.
- A playlist in UTF-8 is only refused if it's malformed CSV, a cell has a line break, a column is missing or repeated, there are no items, a row has a mistake, or a filler is out of place.
- Times are read and printed exactly, to the millisecond.

**These are proved of the schedule,** for any playlist and any breath:
- Speech never overlaps marked singing or another link.
- Speech stays `--breath` away from a song's singing, as far as that song's intro and outro allow. A song with no intro or outro gets no breath there.
- An item starts no sooner than its loading time after every earlier item on its player has ended.
- Every item but a filler is scheduled once, whole and in order. No item starts before an earlier song's fade, which a cut may have moved.
- A pinned item starts at its time to the millisecond, or the night is refused.
- A night is only refused for its first pinned item that these rules make late, with none of that item's fillers played, and the delay is exact. The rules allow just one answer, so a night that can be scheduled by them is never refused.
- Each filler is played whole, cut or left out as the four rules above say.
- Each item that isn't pinned starts as early as these rules allow on any player, with voices kept in the playlist's order. The items before it aren't moved to help, so the night may not be the shortest possible.
- There's silence before an item only if it's pinned, or no player could have had it ready sooner.
- Every millisecond in which nothing plays, up to the last item, is counted as dead air, and nothing else is.

**These are checked on every run** of `write`:
- The old reader decodes the cue files, and has to find the schedule's starts to the millisecond, with its players, lengths and file names.
- Each cue has to be in the file that's named for its hour. `timeline` checks that too.
- The running order's table is read back from its printed text. It has to have a row for each item that the old reader found, with the same start, end and player, a row for each stretch of dead air, and no other rows.

**These are proved of `write`:**
- A night is only saved after passing those checks. It's the night in the playlist that you named, with your `--load` and `--breath`, and it goes to the folder that you named.
- That folder is given each of the night's files, and no other.
- If it was an empty folder, the step that copies its access has succeeded before any of the files is made. What that step does is only tested.
- Before the save, each stretch of dead air gets a warning with its start and length.
- The report and exit code 0 only come after the save. The report has the number of items, the night's length and the total of dead air.
- Each filler that's cut or left out gets a note, and no other does. The notes come in order, at the start of the report and the end of the running order.

The proofs take Stet's own libraries on trust, including how a CSV file splits into cells, and what counts as a space. They go by your marks and lengths, since the audio is never opened.

**These are only tested:**
- A good night passes the checks.
- Each line under the headings is exactly one item unless it's blank. That follows from what's proved of rows and cells, if the CSV library splits them rightly.
- `--breath` is 0 by default, and one that isn't a time exits with 2.
- A late night prints its line and its delay, and exits with 1.
- The rest of what's printed is right. That's the running order's other columns, such as "Voice in" and "Voice out", the item's number and the cause in a warning, what the notes about fillers say, the wording of mistakes, the playlist's line numbers, and what `timeline` prints.
- The C code works. It runs in a sandbox, with no access to your files.
- The checked bytes reach the disk, and the folder appears whole or not at all, whatever fails.
- An empty folder keeps its access and passes it on to the files, from the moment that the night appears. ACLs are tested on a real disk, and kills and power cuts on a simulated one.

A million items take about 2.5 seconds and 900 MB.

## Changing the program
`stet prove --thorough` proves the claims, and `stet test --thorough --scripts` runs the tests. [NOTES.md](NOTES.md) has the rules that must always hold, and the finer points of what the program does.

The claims are written in terms of these files in src/, which are kept apart from the code that they judge:

| File | Says |
|-|-|
| playlist_rules.stet | what a playlist means |
| schedule_rules.stet | what every schedule has to keep to, as a listener or an engineer would check it |
| start_rules.stet | when an item starts, and on which player |
| filler_rules.stet | how much of a filler is played |
| night_rules.stet | what the whole night is, or why it's refused |
| night_lemmas.stet | why those rules allow only one answer |
| output_rules.stet | what the cue files and the running order have to show |
