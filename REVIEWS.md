# Reviews

## 2027-01-09, at c958180
One bug was found. It needs a playlist with two stray quotes and a missing comma.

### What was tried
- 3,000 random nights with pins, fillers, ties and breaths, against a separate model. The starts, players, voices, notes, lateness and `timeline` all agreed.
- Odd titles, file names, times and options; stray quotes, other line endings and encodings; a playlist twice over; and the program's output as its input.
- Links, pipes, odd folder names, a night inside a night, and cue files that were missing, doubled, mixed or cut short.
- Four runs at once into one folder, and runs that were killed or had nowhere to print. A night was always whole or absent.
- A million songs, fillers or stretches of dead air, 100,000 columns, and 10 MB cells. None took over 2.5 seconds.

### Bug: stray quotes lose an item without warning if a row is short of a comma
Here the notes have ditto marks, and the last row has one comma too few:

    kind,title,file,length,intro_end,outro_start,fade_start,load,notes
    song,Tide,tide.flac,3:00,,,,,new
    song,Tram,tram.flac,4:00,,,,,"
    link,Ann,ann.wav,0:20,,,,"

**The right answer** is exit 1, with nothing written. NOTES.md's rule 5 says that everything in the playlist is played, and README.md said that stray quotes can't lose an item. The ditto marks alone are refused, and so is the short row alone.

**What `write` did:** it exited with 0 and "Wrote 2 items in 0:07:00.000, with no dead air. The old reader agrees." Ann's link isn't in the cues or the running order, and nothing mentions it.

Titles do it too. Under the eight required headings, these two rows give one item, blue.flac:

    song,"Heroes,heroes.flac,3:00,,,
    song,Blue 12",blue.flac,7:00,,,,

### For the owner to decide
NOTES.md names each of these, so they aren't counted as bugs. Each was tried, and could hurt.
1. **A breath can be missing, with no warning.** With `--breath 1.5`, a song with blank marks is sung from the millisecond that one link ends to the millisecond that the next begins. That's so even where waiting would leave no silence: after a 0:20 link and a 1:00 instrumental that fades at 0:05, such a song is sung from 0:20. Should it wait there, and should a short breath get a warning?
2. **A filler is cut in mid-song, straight into the news.** One that's sung from 0:10 to 2:50, before a link pinned at 2:00, is sung up to 2:00 in spite of `--breath 1.5`. The cut is reported, but the lost breath isn't.
3. **The playout machine can be locked out of a saved night.** An empty folder was shared with another user by an ACL and a default ACL, and the umask was 027. `write` exited with 0, but the cue file had mode 640 and no ACL, which gives that user no access. README.md's "keeps its group and permissions" doesn't lead one to expect that.
4. **A multi-line note can be taken for a stray quote.** In a playlist of nine columns, a properly quoted script with a line break and eight commas or more is refused. Any cure for the bug above has to weigh this.

Two more were seen, which TICKET.md has already settled. A column headed `start at` is ignored, so news meant for 1:00:00 went out at 0:03:00 with no warning. And a filler that played on under its own pinned item made the next one 1:40 late, so the night was refused.

### A claim that says too little
README.md called it proved that a night is only refused for its first late item, and by exactly how much. But `arrange`'s claim about `Late` only asks for *some* placing of the earlier items that makes the pinned one that late, and lets an ordinary item start at any time. In a scratch copy, the prover agreed that one link before a pinned link meets it for any delay, if the first is placed to end that late. So a wrong refusal or a wrong delay could pass. The program's answers were right in every night tried, and README.md now calls this only tested.

## 2027-01-09, at 98aa719
A second look at the same code, in places that the review above left out. Two more bugs were found, and the one above is still open.

### What was tried
- The release build, run through a link, with no environment, and without the rest of out/. Options in every position, and playlists from a pipe.
- 2,000 random nights, with times from a millisecond to 100 hours. With no `--breath`, or 0, each came out byte for byte as it did before the option (ce31559). With a breath of up to 100 hours, the 1,169 that weren't late had no clash of voices or players, and had the right pins, "Voice in" and "Voice out".
- Every pattern of ditto marks in three rows of three extra columns, and line numbers after blank rows and multi-line cells.
- Folders inside one that has a shared group or a default ACL, or that's reached through a link.
- 273 saves, each set to have one system call fail or be killed there. The night was always whole or absent, and always whole after exit 0.
- A night of 40,000 cue files (2 seconds), and `timeline` on odd names and lengths from the old C writer.

### Bug 1: ditto marks lose songs without warning, though every row has all its commas

    kind,title,file,length,intro_end,outro_start,fade_start,load,artist,album,year
    song,Tide,tide.flac,3:00,,,,,The Quays,Harbour,1999
    song,Tram,tram.flac,4:00,,,,,",","
    song,Moons,moons.flac,2:00,,,,,",","
    link,Ann,ann.wav,0:20,,,,,,,

**The right answer** is exit 1, with nothing written. NOTES.md's rule 5 says that everything in the playlist is played, and ditto marks in one column or two are refused.

**What `write` did:** it exited with 0 and "Wrote 3 items in 0:07:20.000, with no dead air. The old reader agrees." Moons isn't in the cues or the running order, and nothing mentions it. An album of 11 tracks that was typed this way came out as 6, with 3, 5 or 7 such columns.

Unlike the last review's bug, this needs no missing comma, so try any cure on both. There's also a rarer way, with just two quotes. In that review's first playlist, give Ann's row all its commas and end Tram's row with a lone CR, and Ann is lost in the same way.

### Bug 2: a group that was shut out of an empty folder can change the cues in it
Here the station's folder is shared with group 77, and tonight's folder is taken back from them:

    mkdir station; chgrp 77 station; chmod 2775 station
    mkdir station/tonight; chgrp "$(id -g)" station/tonight; chmod 00755 station/tonight
    umask 002
    segue write examples/night.csv station/tonight

**The right answer** is files in your own group, as any other file that's made in that folder is. README.md says that the folder keeps its group and permissions, and those give group 77 no right to write.

**What `write` did:** it exited with 0, and the folder looked as before. But hour-01.cue and running-order.txt had group 77 and mode 664, so anyone in that group may rewrite or empty them.

It's the same if station has a default ACL that lets group 77 write, and tonight has had its ACLs removed, even with a umask of 022. The files let that group write, and the folder gets station's default ACL back. Both cases were judged by the files' modes and ACLs, and not by acting as another user.

### For the owner to decide
1. **A run that's killed just after the save can leave a night that the playout machine can't read.** NOTES.md says that the group is copied after the save. With an empty folder of mode 2750 in the playout group, and a umask of 027, a kill in between left a whole night in the writer's own group. `timeline` accepts it, and running `write` again only says "it already exists".
2. **The closing instrumental doesn't always "take up whatever time is left",** as README.md puts it. Say that a song and a link both end at 3:00, and the news is pinned at 3:09 and takes 0:10 to load. The instrumental would take the only player that's ready for the news, so it's left out, and there are 9 seconds of dead air. That follows the four rules, and gets a warning. Should it be cut a little early, or is the warning enough?

Under `ulimit -f 8`, a night of 5,000 items stopped with a panic and "too many open files", and not with exit 3. Nothing was written. It isn't counted, since a real user is unlikely to have that limit.
