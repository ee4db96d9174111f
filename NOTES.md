# Notes

## Open questions
- **What is the station's format?** The spec says only that a start is relative to the previous item's, and that there are three players. The rest was made up here, and is set out in legacy/cues.h: text, with one cue file for each hour of the stream. No real playout machine has read it.
- **Does a loading time belong to the item or to the player?** Taken as the item's, with one default for the night. Each player's first item is taken to be loaded before the stream begins.
- **May one song's singing overlap the next one's?** The spec forbids only speech over singing. So a song follows a song at the marked fade, even if the first is still being sung.
- **Should an item give up some overlap to spare a later one dead air?** It doesn't now. So it may take the only idle player a second before another is ready, and leave a later item that's slow to load with many seconds of dead air. The alternative is to look ahead, which would give up rule 8.

## Rules that must always hold
1. Nobody talks over the singing.
2. Nobody talks over another spoken link.
3. A player is never given an item before it has finished the last one and had time to load.
4. The old reader finds every item in the cue files at the millisecond that the running order gives.
5. Everything in the playlist is played once, whole and in order, and nothing comes in over a song before its fade.
6. There's no dead air unless no player is ready, and I'm told of any that there is.
7. A run that fails or is cut short never leaves half a night's cues in the folder.
8. Each item starts as early as these rules allow, given the items before it.

## Other rules that a user would notice
- Times count from the start of the stream, and not by the wall clock, so a change of the clocks makes no difference.
- An item goes to the ready player that finished last, and a tie goes to the earlier letter. So the players don't take turns, and one may stay idle for a long time.
- Dead air doesn't stop a night from being written, and the exit code is still 0. The warnings come before the save, so they appear even if that fails.
- Voices keep the playlist's order. A link waits for an earlier song's outro_start even if the song has no singing, and a song's intro_end waits for an earlier link's end.
- A time that's finer than a millisecond is refused, and not rounded. So is a length of 0.
- In the playlist, headings and kinds may be in any case, spaces of any kind around a cell are dropped, and blank rows are skipped, even above the headings. Only the first mistake is reported.
- Quoting is strict CSV, so a space outside a cell's quotes is refused, as is a quote in an unquoted cell. A cell with a line break and as many commas as a row is refused too, since it's what a stray quote makes of the rows after it.
- The running order cuts a title at 200 bytes, and ends it with "…".
- The same audio file may be listed more than once.
- An empty folder is replaced by a new one, so it has to be yours, and can't be a link or be named as `.`. Its group, permissions and ACL are copied just after the save, but a default ACL isn't.
- Exit code 3 can leave the whole night in place, if what failed was the last sync, copying the permissions or printing the report.
- A run that's killed as it saves leaves a private folder, .partial-tree-of-NAME, beside the one that you named. The next run for that name removes it.
- `timeline` reads the files named hour-*.cue and no others. It refuses a night whose files were edited or renamed by hand, and doesn't look at the running order.
