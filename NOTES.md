# Notes

## Open questions
- **What is a "piece"?** Here it's a line or a character. Protected text splits a line, and each
  unprotected part is then a piece. Bigger blocks are tried on the way down, but not again at the end.
- **Is a verdict that was taken back still "judged"?** Here it isn't, so that its candidate can be
  asked about again. Otherwise a wrong key could never be corrected.
- **Should the first trial confirm that the original crashes?** Here the tester's word is taken.

## Rules that must always hold
1. A cut is kept only if I said that the same crash came back.
2. I'm never asked about a candidate that I've already judged.
3. It says "finished" only when every unprotected line and character has been tried for removal from
   the final text.
4. What I protect survives every cut.
5. My original file is never overwritten.
6. My verdict is about the candidate file that I was given: while that file isn't the trial on the
   screen, no verdict is taken.
7. Quitting, or being killed, loses no verdict that the screen has shown.
