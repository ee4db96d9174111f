# Reviews

## 2027-01-09, at c958180
One bug was found. It needs a playlist with two stray quotes and a missing comma.

### What was tried
- 3,000 random nights with pins, fillers, ties and breaths, against a separate model. The starts, players, voices, notes, lateness and `timeline` all agreed.
- Odd titles, file names, times and options; stray quotes, other line endings and encodings; a playlist twice over; and the program's output as its input.
- Links, pipes, odd folder names, a night inside a night, and cue files that were missing, doubled, mixed or cut short.
- Four runs at once into one folder, and runs that were killed or had nowhere to print. A night was always whole or absent.
- A million songs, fillers or stretches of dead air, 100,000 columns, and 10 MB cells. None took over 2.5 seconds.

### Bug: stray quotes lose an item without warning if a row is short of a comma
Here the notes have ditto marks, and the last row has one comma too few:

    kind,title,file,length,intro_end,outro_start,fade_start,load,notes
    song,Tide,tide.flac,3:00,,,,,new
    song,Tram,tram.flac,4:00,,,,,"
    link,Ann,ann.wav,0:20,,,,"

**The right answer** is exit 1, with nothing written. NOTES.md's rule 5 says that everything in the playlist is played, and README.md said that stray quotes can't lose an item. The ditto marks alone are refused, and so is the short row alone.

**What `write` did:** it exited with 0 and "Wrote 2 items in 0:07:00.000, with no dead air. The old reader agrees." Ann's link isn't in the cues or the running order, and nothing mentions it.

Titles do it too. Under the eight required headings, these two rows give one item, blue.flac:

    song,"Heroes,heroes.flac,3:00,,,
    song,Blue 12",blue.flac,7:00,,,,

### For the owner to decide
NOTES.md names each of these, so they aren't counted as bugs. Each was tried, and could hurt.
1. **A breath can be missing, with no warning.** With `--breath 1.5`, a song with blank marks is sung from the millisecond that one link ends to the millisecond that the next begins. That's so even where waiting would leave no silence: after a 0:20 link and a 1:00 instrumental that fades at 0:05, such a song is sung from 0:20. Should it wait there, and should a short breath get a warning?
2. **A filler is cut in mid-song, straight into the news.** One that's sung from 0:10 to 2:50, before a link pinned at 2:00, is sung up to 2:00 in spite of `--breath 1.5`. The cut is reported, but the lost breath isn't.
3. **The playout machine can be locked out of a saved night.** An empty folder was shared with another user by an ACL and a default ACL, and the umask was 027. `write` exited with 0, but the cue file had mode 640 and no ACL, which gives that user no access. README.md's "keeps its group and permissions" doesn't lead one to expect that.
4. **A multi-line note can be taken for a stray quote.** In a playlist of nine columns, a properly quoted script with a line break and eight commas or more is refused. Any cure for the bug above has to weigh this.

Two more were seen, which TICKET.md has already settled. A column headed `start at` is ignored, so news meant for 1:00:00 went out at 0:03:00 with no warning. And a filler that played on under its own pinned item made the next one 1:40 late, so the night was refused.

### A claim that says too little
README.md called it proved that a night is only refused for its first late item, and by exactly how much. But `arrange`'s claim about `Late` only asks for *some* placing of the earlier items that makes the pinned one that late, and lets an ordinary item start at any time. In a scratch copy, the prover agreed that one link before a pinned link meets it for any delay, if the first is placed to end that late. So a wrong refusal or a wrong delay could pass. The program's answers were right in every night tried, and README.md now calls this only tested.
