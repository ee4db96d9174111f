# Notes

## Rules that must always hold
1. Nobody talks over the singing, or over another spoken link.
2. `--breath` of a song's intro plays after a link's last word, and as much of its outro before a link's first, or all of it if it's shorter.
3. A player is never given an item before it has finished the last one and had time to load.
4. Every line under an accepted playlist's headings, unless it's blank, is exactly one item.
5. Every item is played once, whole and in order, and nothing comes in over a song before its fade. Only a filler is ever cut or left out, only as README.md sets out, and the user is told of each.
6. A pinned item starts at its time to the millisecond, or nothing is written. Every other item starts as early as these rules allow, given the items before it, and no ordinary item gives way to a later one.
7. There's no dead air unless no player is ready or a pinned item waits for its time, and the user is told of any that there is.
8. The running order is true. The old reader finds every item in the cue files at the millisecond that it gives, and its "Voice in" and "Voice out" show where the voices really are, with no breath added.
9. However a run ends, the folder is either as it was, or holds the whole night. One that was there and empty keeps its access, and passes it on to the night's files.

## Other rules that a user would notice
### Reading the playlist
- Headings and kinds may be in any case, and spaces of any kind around a cell are dropped.
- Blank rows are skipped even above the headings. A row that holds only a quoted line break isn't blank, and is refused.
- Quoting is strict CSV, so a space outside a cell's quotes is refused, as is a quote in an unquoted cell.
- Since start_at and min_play are optional, a column whose heading misspells one is ignored, like any other column.
- A time that's finer than a millisecond is refused, and not rounded. So is a length of 0.
- The same audio file may be listed more than once.
- Only the first mistake is reported, and a late item only once there's no other. Of several fillers in a row with no pinned item after them, the first is named.

### Arranging the night
- Times don't go by the wall clock, so a change of the clocks makes no difference.
- Each player's first item is taken to be loaded before the stream begins.
- An item goes to the ready player that finished last, and a tie goes to the earlier letter. So the players don't take turns, and one may stay idle for a long time.
- A song may follow at the marked fade, though the last one is still being sung.
- A link waits for an earlier song's outro_start even if the song has no singing, and a song's intro_end waits for an earlier link's end. The breath goes by the same marks, and holds even with other items between the song and the link.
- A breath that's shortened by a short intro or outro gets no warning, and another song that's still playing doesn't make up the rest.
- A filler may be cut in the middle of its singing, with no breath before the pinned link.
- A filler comes in by its whole intro. If it's then cut before it's sung, it may end less than a breath after the link before it.
- A filler only gives way to its own pinned item. One that plays on under that item can still make a later pinned item late.

### What's printed
- Dead air doesn't stop a night from being written, and the exit code is still 0.
- A warning just before a pinned item says that it waits for its time, even if it's also loading.
- The running order cuts a title at 200 bytes, and ends it with "…".
- In a line about a filler, a character of the file's name that's unsafe to print is shown as "�".

### The folder
- The folder that takes an empty one's place has the access that it had as the save began. Its other extended attributes aren't kept, and a program that has it open still sees the old one.
- Exit code 3 can leave the whole night in place, if what failed was the last sync or printing the report.
- A run that's killed as it saves leaves a private folder, .partial-tree-of-NAME, beside the one that was named. The next run for that name removes it.
- `timeline` reads the files named hour-*.cue and no others, so it doesn't look at the running order. It refuses a night whose files were edited or renamed by hand.
