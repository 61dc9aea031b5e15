# Reviews

All that these two reviews list has since been fixed, or settled by the owner as it is.

## 2027-01-06, after `x` was added
One small bug, in the closing message. None was found in the verdicts, the cuts or the saved work.

### What was tried
All of it ran on the built program, on a pseudo-terminal.
- About 29,000 random steps against a model written apart from the code: verdicts, skips, undos, aims,
  protection, kills and changes of `--nested`, on texts with brackets, quotes and stray bytes. It
  checked "finished", the order of the retries, and that `x` leads where `p` does.
- 300 kills just as a trial was shown, signals, a closed terminal, and a save that fails and recovers.
- A candidate that's replaced by a link, a pipe or a folder. A damaged session, a changed original, two
  reducers at once, the reducer's own output as its input, and odd file names.
- Pasted text, control keys, other terminals' key codes, invisible characters, and screens from 1 by 1
  to 500 by 200. Practice with each parser, to the end.
- Texts of up to 7 MB in a dozen shapes, 200,000 pairs deep, and 3,000 skips. No step took half a second.

### Bugs
1. **The closing message garbles an unusual file name.** It's minor, since the files are right and the
   work resumes.
   - Input: `printf 'a\nb\n' > $'caf\xe9.txt'`, a name in Latin-1. Run the reducer on it, and press `q`.
   - Right answer: the path of the result, `reduced/caf\xe9.txt/smallest.txt`, as its own bytes or
     spelled out, since this line is how the tester finds it.
   - What it did: it printed `reduced/caf\xf4\x8f\xbb\xa9.txt/smallest.txt`, which doesn't exist.
   - Likewise, for `$'a\e[2Jb.txt'` it sent the name's escape code to the terminal as it is, which
     clears the screen. The full screen shows `?` in both cases.

### For the owner to decide
README.md or NOTES.md allows each of these, except where it says so. Each was seen, and could hurt.
1. **The warning about a changed candidate is easy to miss.** With `a↵b↵c↵d↵`, overwrite the candidate
   and type `sp` or `sq` at once. The warning is never drawn, and `c↵d↵` becomes the smallest text,
   though it may never have been run. Nor is there a warning if `k` comes between the change and `s`.
   Should it stay until it's been seen, or be marked in the history?
2. **The copies can be read by people who can't read the original.** An original that's 0640 for
   another group gave copies that are 0640 for the tester's own group. And one that's 0644 in a 0700
   folder gave 0644 copies in 0755 folders, which no page mentions. Should the work folder be private?
3. **An undo can break up a protected passage.** With `KEY=↵junk↵VAL↵`, aim at line 2, press `s`,
   protect all that's left, and press `u`. `junk↵` is back between the two protected lines, and the
   notice says only that the verdict was taken back.
4. **A candidate that can never be run keeps it from finishing.** With the text `a`, every `x` brings
   the same candidate back as a new trial. This is the open question in NOTES.md. Keeping it so
   agrees with SPEC.md.
5. **Deleting the work folder and then killing the reducer loses everything,** though the screen never
   said "Not saved". After `x` `x`, `rm -r reduced` and a kill, it began again at trial 1.

## 2027-01-06, a second review of the same code
No new bug was found. The code hasn't changed, so all that's listed above is still open.

### What was tried
All of it ran on the built program, in tmux or on a pseudo-terminal.
- The screen against the files, after each of 2,880 random keys and resizes. The text, the highlighted
  cut and the underlined passages matched, with wide characters, flags, Indic scripts and stray bytes.
- Three builds from before `x` against today's, on 150 runs of 120 random keys. The trials were the
  same, also when today's build resumed an older one's session.
- 120 runs of 50 keys, with paging and steering, typed at once and one by one. The results were the same.
- Ctrl-Z, `bg` and `fg`, a verdict behind `q`, a terminal's color report among the keys, scrolling the
  history while trials go on, and steering and undoing in practice, also after it has finished.
- Fuzzers' file names, names of 255 bytes, odd `--work` paths, redirected input and output, linked
  folders, an empty or set-user-ID original, one that's renamed during a run, and a limit on file size.
- A session of 4,995 trials, which resumed in 0.1 seconds, and a text of 200 MB, where a step took 1.5
  seconds and the reducer used 1 GB.

### For the owner to decide
README.md or NOTES.md allows each of these. Each was seen, and could hurt.
1. **A late cut can leave thousands of tiny trials.** Take `Length: 9999↵` and then 9,999 `A`s, for a
   parser that crashes if the length is over 64 and the body is at least that long. Trial 30 cuts the
   length to 99, which frees nearly all the body, but the cuts are down to two characters by then and
   never grow. It finished after 4,995 trials, of which 4,951 were "same crash" on two bytes. Pressing
   `k` twice on the body after trial 30 starts the cuts big again, and reached the same size in 82
   trials, but nothing suggests that to the tester. Should the cuts grow after several are kept in a row?
2. **An edit to the result is overwritten without a word.** With `a↵b↵c↵d↵`, press `s`, and then `p`
   until the screen says "The result is reduced/a.txt/smallest.txt". Edit that file, as one might for
   the bug report, and press `q`. It's `c↵d↵` again, and the edit is gone. Resuming does the same to an
   edit made after quitting. NOTES.md says "Every save puts the files right", but README.md and the
   screen give no warning. Should an edited result be kept, or at least mentioned?
3. **Typing during a slow resume gives verdicts on a trial that hasn't been shown.** With 5.6 MB and
   300 passes, resuming took 4 seconds and printed nothing meanwhile. `ls` and Enter, typed in that
   time, recorded "same crash" for trial 301 and cut 22,528 bytes from the smallest text. Should keys
   that come before the first screen be dropped?
