# Notes

There are no open questions.

## Rules that must always hold
Cuts:

1. A cut is kept only if I said that the same crash came back. A skip never changes my text or its
   protection.
2. I'm never asked about a candidate that I've already judged.
3. It says "finished" only when every unprotected line and character has been tried for removal from
   the final text, and with `--nested` so has each item whose cut has no protected text. A skip
   doesn't count as a try.
4. What I protect survives every cut.
5. A cut by nesting takes both brackets of a pair or neither, and all of a string or none of it.

Verdicts:

6. The reducer has written this trial's candidate file before it takes my verdict on it, also when
   several keys arrive at once. A file that it finds with just those bytes counts as written.
7. Quitting, or being killed, loses no verdict or skip that the screen has shown, unless it said
   "Not saved".
8. Nothing that I type before the first screen changes my work.
9. A flagged verdict stays flagged for as long as it stands.

Files:

10. My original is never changed, in its contents or its permissions.
11. No copy of my text is ever written with a permission for the group or for others that my original
    lacks.
12. An edit that the reducer finds in the smallest file is never lost.

## Other rules
These are the ones that neither SPEC.md nor README.md gives.

### Pieces and cuts
- The original is trusted to crash, so no trial confirms it. The empty text is a candidate like any
  other.
- A piece is a line or a character. Protected text splits one, and each unprotected part is then a
  piece.
- A cut is one unbroken stretch. A block, or an aim at a line or an ordinary selection, stops at
  protected text.
- The input needn't be valid UTF-8. A byte that's no part of a character counts as one, and is shown
  as `\xff`. Characters that can't be seen are spelled out too.
- A cut can join stray bytes into a character, and each byte keeps its own protection. A character is
  drawn as protected, or as cut, if any of its bytes is, and the question says when its cut splits one.
  The cursor always takes a whole character.

### The order of cuts
- After single characters, lines and characters are rechecked until none is left untried. With
  `--nested` single items are too, ahead of them, under the heading "rechecking items". Bigger cuts
  aren't rechecked.
- After an aimed cut, the other cuts go on where they were. The heading names the cuts that are under
  way, even while an aimed or waiting trial is shown.
- Whenever the cuts start big again, they start with nesting if that's on. A new start that comes from
  setting text free, or from changing `--nested` either way, outlasts undos, and may give finished work
  more trials. A row of "same crash" counts in practice too, and protecting doesn't end it. Work from
  before that rule keeps its waiting trial, and starts big when its row next reaches a multiple of eight.

### Nesting
- Nesting is read from the current text, from its start. A string runs from `"` to the next `"` on its
  line, and in it a backslash escapes any character but a line feed. Outside strings, a closing
  bracket pairs with the latest one that's still open, if that's its kind. A quote or a bracket that
  gets no partner is plain text.
- An item ends after its separator. Separators in a list's strings or inner pairs don't count. Anything
  after the last separator is an item too, even white space.
- A cut that takes a list's last item also takes a comma that's just before it, unless it ends in a
  comma already.
- Lists are cut in the order in which they begin. Runs of items halve, as blocks of lines do.

### Skips
- A skipped candidate is passed over whichever cut leads to it, also in the rechecks and after the cuts
  start big again. When all that rule 3 still needs has been skipped, just those candidates come back,
  as new trials. The one whose last skip is oldest comes first, so `x` brings the same one back if it's
  the only one.

### Steering and undoing
- Protecting leaves the trial as it is, unless its cut is in the way.
- `i` selects the innermost item that has the cursor's character, less its separator unless that's all
  it is. A pair's brackets belong to the item around them. The cursor goes to the selection's last
  character, so moving it makes an ordinary selection from the item's start.
- An undo takes back only a verdict or a skip. Its candidate then counts as neither judged nor skipped
  by that trial, and may be asked about again.

### Keys
- Keys that arrive together are each taken after the save for the one before. A verdict or a skip is
  refused while the screen says "Not saved", and isn't kept for later.
- A notice goes at the next verdict, skip, undo or steering key, even one that was typed ahead.
- Esc with a key right behind it that isn't a letter counts as both keys, and so does Alt-? or
  Alt-Space. Alt-Shift-O is how a terminal begins an arrow, so a key right behind it is part of it.

### Saving
- Every save puts the files right, and makes a missing one again. There's no candidate file once the
  reduction is finished.
- The permissions that the copies get are the original's nine bits, as they were when the reducer
  started. Any save replaces a candidate or a smallest file that has others, so a resume does it before
  the first trial is shown. session.json has none of the text, and has the usual permissions.
- If a save fails, the screen says so and it's tried again each second. Quitting saves too, and if that
  fails, the exit code is 1. Being killed doesn't save.
- If the work folder is moved, deleted or replaced during a run, the next save makes it again, or
  takes over an up-to-date copy. A folder that has another session, even an older one, is left as it
  is, and saves fail until it's gone.

### Changed candidates and kept edits
- A candidate has been changed if the file that the screen names is missing, can't be read, is a link
  or has other bytes. Other permissions, or the same bytes written again, are no change. A change that a
  save has put right counts for as long as a candidate with just those bytes goes on waiting, in this
  run. Once another candidate has waited in between, one that comes back is new, and isn't flagged for
  an earlier change. The warning is a notice, with that trial's number, but the count of flags stays.
- An edit is anything in the smallest file but the text that belongs there now, or what this run last
  left there. If that file can't be read, an edit in it couldn't be kept, so the save fails. It fails
  too if the file is a symbolic link.
- A kept edit is never touched again. The screen names the latest one for the rest of the run. The
  closing message names each, even if the run ends in a failure.

### Resuming
- A work folder is refused, and left as it is, if another reducer is using it, if its session is
  damaged or is for other contents or another extension, or if it has a candidate or a smallest file
  but no session. The message gives the extension that the work was for, or says that it had none.
- Extensions are compared exactly, and the rest of the name doesn't count. An extension runs from the
  name's last dot, unless that's its first character.
- A session that was saved without an extension is, once resumed, for the one that it was resumed
  under. Files that it had under another extension stay as they are, permissions and all.

### Names
- In a name or a path, on the screen or in the closing message, control characters and bytes that
  aren't UTF-8 are spelled out byte by byte, as `\xe9`, or in a failure as `\x{e9}`. Direction marks and
  Unicode's line and paragraph separators count as control characters. A backslash stays as it is.

### Practice
- Practice writes no files and can't be resumed. Its verdict keys and `x` are off, and steering pauses it.
