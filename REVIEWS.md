# Reviews

## 2027-01-07, at 66b167e: no bug found

### For the owner to decide
- **`--turns` refuses most of the lengths that its ticket allows.** The ticket calls a number wrong
  if it's below 1 or more than the dance has. But `--turns 17` exits with 2, saying "--turns has to
  be from 18 to 22 for this dance, which can't be won in fewer". Only 17 of the three dances' 66
  lengths can be played. It's deliberate, and is the open question in NOTES.md. A search of my own
  agrees that none of the other 49 can earn a perfect figure. In seven of them, though, the Captain
  can still be won: `haste` at 15 to 17 turns, and `aunt` at 11 to 14. So a player who wants a
  tighter evening is refused some that could end in her wedding.

### What was tried
- 3,400 random games, 200 at each allowed length of each dance, against a separate model of the
  rules that works out who hears from the drawn floor. They mixed remarks, waits, mistakes, hints
  and going back, during the dance and in the morning. Every hint, every quotation in a letter, and
  what became of the Captain, Miss Bell and Mr. Eames agreed. No turn after the last was shown, no
  line was over 80 columns, and nothing that was taken back left a trace.
- The 16 examples and the ticket's 8 cases, whose output and exit codes match exactly.
- `--turns` at each end of its range, negative, huge, empty, missing, repeated, not a number, and
  before or after `--dance`. Each refusal is one line on standard error, with exit code 2.
- CR LF, a byte order mark, NUL, invalid UTF-8, a last line with no newline, a line of 200 MB, the
  game's own output as its input, and Ctrl-D on a terminal. No mistake cost a turn.
- Speed: a hint takes about 0.01 s, and going back 10,000 times takes 0.4 s.
