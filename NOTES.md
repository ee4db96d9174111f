# Notes

## Open questions
- What if a song's intro or outro is shorter than `--breath`? Waiting out the rest would usually be dead air, which rule 6 forbids. So the breath is the whole of that intro or outro and no more, and nothing says that it was short. Another song that's still playing doesn't make up the rest.
- Should a filler be cut if that leaves less than a breath before a pinned link? It is, even in the middle of its singing, since it's then a song with a short outro or none. Leaving it out would put dead air before the link.
- Is a row blank if all that it holds is a quoted line break? It's refused, and not skipped, since its two lines have quotes on them and neither is an item (rule 13).

## Rules that must always hold
1. Nobody talks over the singing.
2. Nobody talks over another spoken link.
3. A player is never given an item before it has finished the last one and had time to load.
4. The old reader finds every item in the cue files at the millisecond that the running order gives.
5. Everything in the playlist is played once, whole and in order, except as rule 10 allows, and nothing comes in over a song before its fade.
6. There's no dead air unless no player is ready or a pinned item waits for its time, and I'm told of any that there is.
7. A run that fails or is cut short never leaves half a night's cues in the folder.
8. Each item that isn't pinned starts as early as these rules allow, given the items before it. No ordinary item gives way to a later one.
9. A pinned item starts at its time to the millisecond, or nothing is written.
10. Only a filler is ever cut or left out, only as README.md sets out, and I'm told of each.
11. `--breath` of a song's intro plays after a link's last word, and as much of its outro before a link's first, or all of it if it's shorter. With a breath of 0, nothing waits for this.
12. The running order's "Voice in" and "Voice out" show where the voices really are, with no breath added.
13. Every line under an accepted playlist's headings, unless it's blank, is exactly one item.
14. However a run ends, an empty folder is either as it was, or holds the whole night with the right access.

## Other rules that a user would notice
- Times count from the start of the stream, and not by the wall clock, so a change of the clocks makes no difference.
- A loading time belongs to the item, and not to the player. Each player's first item is taken to be loaded before the stream begins.
- A song may follow at the marked fade, though the last one is still being sung.
- An item goes to the ready player that finished last, and a tie goes to the earlier letter. So the players don't take turns, and one may stay idle for a long time.
- Dead air doesn't stop a night from being written, and the exit code is still 0. The warnings come before the save, so they appear even if that fails.
- A warning just before a pinned item says that it waits for its time, even if it's also loading.
- A filler only gives way to its own pinned item. One that plays on under that item can still make a later pinned item late.
- A filler comes in by its whole intro. If it's then cut before it's sung, it may end less than a breath after the link before it.
- Of several fillers in a row with no pinned item after them, the first is named. A late item is only reported once the playlist has no other mistake.
- Since start_at and min_play are optional, a column whose heading misspells one is ignored, like any other column.
- Voices keep the playlist's order. A link waits for an earlier song's outro_start even if the song has no singing, and a song's intro_end waits for an earlier link's end. The breath goes by the same marks, and holds even with other items between the song and the link.
- A time that's finer than a millisecond is refused, and not rounded. So is a length of 0.
- In the playlist, headings and kinds may be in any case, spaces of any kind around a cell are dropped, and blank rows are skipped, even above the headings. Only the first mistake is reported.
- Quoting is strict CSV, so a space outside a cell's quotes is refused, as is a quote in an unquoted cell.
- The running order cuts a title at 200 bytes, and ends it with "…".
- In a line about a filler, a character of the file's name that's unsafe to print is shown as "�".
- The same audio file may be listed more than once.
- An empty folder is replaced by a new one, which has the access that it had as the save began. Its other extended attributes aren't kept, and a program that has it open still sees the old one.
- Exit code 3 can leave the whole night in place, if what failed was the last sync or printing the report.
- A run that's killed as it saves leaves a private folder, .partial-tree-of-NAME, beside the one that you named. The next run for that name removes it.
- `timeline` reads the files named hour-*.cue and no others. It refuses a night whose files were edited or renamed by hand, and doesn't look at the running order.
