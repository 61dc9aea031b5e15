# Notes

## Open questions
- Is it still "that same waiting candidate" after another one has waited in between? Say that a save
  puts a changed candidate right, and I then aim elsewhere and back, or skip it and undo that. It's
  taken as a new candidate, since its file has been written afresh, so its verdict isn't flagged.

## Rules that must always hold
1. A cut is kept only if I said that the same crash came back.
2. I'm never asked about a candidate that I've already judged.
3. It says "finished" only when every unprotected line and character has been tried for removal from
   the final text, and with `--nested` so has each item whose cut has no protected text. A skip
   doesn't count as a try.
4. What I protect survives every cut.
5. My original is never changed, in its contents or its permissions.
6. The reducer has written this trial's candidate file before it takes my verdict on it, also when
   several keys arrive at once. A file that it finds with just those bytes counts as written.
7. Quitting, or being killed, loses no verdict or skip that the screen has shown, unless it said
   "Not saved".
8. No copy of my text is ever written with a permission for the group or for others that my original
   lacks.
9. A cut by nesting takes both brackets of a pair or neither, and all of a string or none of it.
10. A skip never changes my text or its protection.
11. Nothing that I type before the first screen changes my work.
12. An edit that the reducer finds in the smallest file is never lost.
13. A flagged verdict stays flagged for as long as it stands.

## Other rules
- A piece is a line or a character. Protected text splits a line, and each unprotected part is then a
  piece. Bigger blocks are tried on the way down, but not again at the end.
- The original is trusted to crash, so no trial confirms it.
- A verdict that's taken back no longer counts as judged, and may be asked for again. A skip that's
  taken back is no longer passed over.
- A skip takes up a trial's number, and is followed by the cut that would have followed a pass. Every
  cut passes over a skipped candidate, also in the rechecks and after the cuts start big again, but it
  can be aimed at.
- When all that rule 3 still needs has been skipped, those candidates come back as new trials, under
  the heading "retrying skipped cuts". The one whose last skip is oldest comes first, so `x` goes round
  them, and brings the same one back if it's the only one. No other skipped candidate comes back.
  So one that can never be run has to be protected, or the work left unfinished.
- A skip is refused while the screen says "Not saved", as a verdict is. It's never flagged or warned of.
- The input needn't be valid UTF-8. A byte that's no part of a character counts as one, and is
  shown as `\xff`. Characters that can't be seen are spelled out too.
- In a name or a path, on the screen or in the closing message, control characters and bytes that
  aren't UTF-8 are spelled out byte by byte, as `\xe9`, or in a failure as `\x{e9}`. Direction marks and
  Unicode's line and paragraph separators count as control characters. A backslash stays as it is.
- A cut can join stray bytes into a character. Each byte keeps its own protection, and each
  unprotected part is a piece. A character is drawn as protected, or as cut, if any of its bytes is,
  and the question says when its cut splits one. The cursor always takes a whole character.
- A cut is one unbroken stretch. A block, or an aim at a line or an ordinary selection, stops at
  protected text. A cut by nesting is never shortened: it's passed over, or its aim is refused.
- Nesting is read from the current text, from its start. A string runs from `"` to the next `"` on its
  line, and in it a backslash escapes any character but a line feed. Outside strings, a closing
  bracket pairs with the latest one that's still open, if that's its kind. A quote or a bracket that
  gets no partner is plain text.
- The whole text is a list, whose items end after each line feed. The inside of each pair is a list,
  whose items end after each comma or semicolon. Separators in a list's strings or inner pairs don't
  count. Anything after the last separator is an item too, even white space.
- A cut by nesting takes its items with their separators. If it takes a list's last item and doesn't
  end in a comma, it also takes a comma that's just before it.
- With `--nested`, lists are cut in the order in which they begin, before any ordinary cut. A pair's
  whole inside comes first. Then runs of items halve down to single items, as blocks of lines do.
- The empty text is a candidate like any other.
- After single characters, lines and characters are rechecked until none is left untried. With
  `--nested` single items are too, ahead of them, and the heading then says "rechecking items".
- Protecting leaves the trial as it is, unless its cut is in the way. After text is set free, the
  cuts start big again, with nesting if that's on, also if verdicts are then taken back.
- A row of "same crash" starts the cuts big again in practice too, and protecting doesn't end a row.
  Older work keeps its waiting trial, and starts big when its row next reaches a multiple of eight.
- The command line decides whether work goes on with nesting. If that differs from last time, the
  verdicts, the skips, the protection and a waiting trial stay, and the cuts start big again in the
  same way. So finished work may have more trials, whichever way it changed.
- After an aimed cut, the other cuts go on where they were. An aim is refused if its candidate has a
  verdict. The heading names the cuts that are under way, even while an aimed or waiting trial is shown.
- `i` selects the innermost item that has the cursor's character, less its separator unless that's all
  it is. A pair's brackets belong to the item around them. The cursor goes to the selection's last
  character, so moving it makes an ordinary selection from the item's start.
- An undo takes back only a verdict or a skip. Protection stays as it is, and what comes back is
  unprotected, even in the middle of a passage that was protected since.
- The candidate and the smallest file have the original's extension. There's no candidate file once
  the reduction is finished.
- Both have the original's nine permission bits, as they were when the reducer started, plus read and
  write for the owner, less the umask. Any save replaces a file that has others, so a resume does it
  before the first trial is shown. session.json has none of the text, and has the usual permissions.
- An edit is anything in the smallest file but the text that belongs there now, or what this run last
  left there. If it can't be read, it can't be kept, so the save fails. A missing file is made again,
  and a symbolic link in its place makes the save fail.
- A kept edit gets the permissions of the other copies when it's made, and is never touched again. The
  screen names the latest one for the rest of the run. The closing message names each, even if the run
  ends in a failure.
- A verdict is taken even if the file that the screen names is missing, can't be read, is a link or
  has other bytes, since a program under test may do that to its input. It's then flagged, and the
  next screen warns, with that trial's number. Like any notice, the warning goes at the next verdict,
  skip, undo or steering key, even one that was typed ahead. The flag and the count of flags stay.
- Every save puts the files right. If it finds the waiting candidate changed in one of those ways, the
  verdict is flagged all the same, provided that a candidate with just those bytes has been waiting
  ever since, in this run. Other permissions, or the same bytes written again, are no change.
- Keys that arrive together are taken in order, each after the save for the one before. A verdict
  that's refused because a save failed isn't kept for later.
- Each repeat of a held key is a verdict or a skip, since it can't be told from typing ahead.
- Esc with a key right behind it that isn't a letter counts as both keys, and so does Alt-? or
  Alt-Space. Alt-Shift-O is how a terminal begins an arrow, so a key right behind it is part of it.
- If a save fails, the screen says so and it's tried again each second. If it still fails at the
  end, the exit code is 1.
- A work folder is refused, and left as it is, if another reducer is using it, if its session is
  damaged or is for other contents or another extension, or if it has a candidate or a smallest file
  but no session. The message gives the extension that the work was for, or says that it had none.
- Extensions are compared exactly, and the rest of the name doesn't count. An extension runs from the
  name's last dot, unless that's its first character.
- A session that was saved without an extension resumes under any, and from then on is for that one.
  Files that it had under another extension stay as they are, permissions and all.
- If the work folder is moved, deleted or replaced during a run, the next save makes it again, or
  takes over an up-to-date copy. Quitting saves too, but being killed doesn't. A folder that has
  another session, even an older one, is left as it is, and saves fail until it's gone.
- Practice writes no files and can't be resumed. Its verdict keys and `x` are off, and steering pauses it.
