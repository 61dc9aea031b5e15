# Reviews

## 2027-01-06, after `x` was added
One small bug, in the closing message. None was found in the verdicts, the cuts or the saved work.

### What was tried
All of it ran on the built program, on a pseudo-terminal.
- About 29,000 random steps against a model written apart from the code: verdicts, skips, undos, aims,
  protection, kills and changes of `--nested`, on texts with brackets, quotes and stray bytes. It
  checked "finished", the order of the retries, and that `x` leads where `p` does.
- 300 kills just as a trial was shown, signals, a closed terminal, and a save that fails and recovers.
- A candidate that's replaced by a link, a pipe or a folder. A damaged session, a changed original, two
  reducers at once, the reducer's own output as its input, and odd file names.
- Pasted text, control keys, other terminals' key codes, invisible characters, and screens from 1 by 1
  to 500 by 200. Practice with each parser, to the end.
- Texts of up to 7 MB in a dozen shapes, 200,000 pairs deep, and 3,000 skips. No step took half a second.

### Bugs
1. **The closing message garbles an unusual file name.** It's minor, since the files are right and the
   work resumes.
   - Input: `printf 'a\nb\n' > $'caf\xe9.txt'`, a name in Latin-1. Run the reducer on it, and press `q`.
   - Right answer: the path of the result, `reduced/caf\xe9.txt/smallest.txt`, as its own bytes or
     spelled out, since this line is how the tester finds it.
   - What it did: it printed `reduced/caf\xf4\x8f\xbb\xa9.txt/smallest.txt`, which doesn't exist.
   - Likewise, for `$'a\e[2Jb.txt'` it sent the name's escape code to the terminal as it is, which
     clears the screen. The full screen shows `?` in both cases.

### For the owner to decide
README.md or NOTES.md allows each of these, except where it says so. Each was seen, and could hurt.
1. **The warning about a changed candidate is easy to miss.** With `a↵b↵c↵d↵`, overwrite the candidate
   and type `sp` or `sq` at once. The warning is never drawn, and `c↵d↵` becomes the smallest text,
   though it may never have been run. Nor is there a warning if `k` comes between the change and `s`.
   Should it stay until it's been seen, or be marked in the history?
2. **The copies can be read by people who can't read the original.** An original that's 0640 for
   another group gave copies that are 0640 for the tester's own group. And one that's 0644 in a 0700
   folder gave 0644 copies in 0755 folders, which no page mentions. Should the work folder be private?
3. **An undo can break up a protected passage.** With `KEY=↵junk↵VAL↵`, aim at line 2, press `s`,
   protect all that's left, and press `u`. `junk↵` is back between the two protected lines, and the
   notice says only that the verdict was taken back.
4. **A candidate that can never be run keeps it from finishing.** With the text `a`, every `x` brings
   the same candidate back as a new trial. This is the open question in NOTES.md. Keeping it so
   agrees with SPEC.md.
5. **Deleting the work folder and then killing the reducer loses everything,** though the screen never
   said "Not saved". After `x` `x`, `rm -r reduced` and a kill, it began again at trial 1.
