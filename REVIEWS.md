# Reviews

## 2027-01-07, at 66b167e: no bug found

### For the owner to decide
- **`--turns` refuses most of the lengths that its ticket allows.** The ticket calls a number wrong
  if it's below 1 or more than the dance has. But `--turns 17` exits with 2, saying "--turns has to
  be from 18 to 22 for this dance, which can't be won in fewer". Only 17 of the three dances' 66
  lengths can be played. It's deliberate, and is the open question in NOTES.md. A search of my own
  agrees that none of the other 49 can earn a perfect figure. In seven of them, though, the Captain
  can still be won: `haste` at 15 to 17 turns, and `aunt` at 11 to 14. So a player who wants a
  tighter evening is refused some that could end in her wedding.

### What was tried
- 3,400 random games, 200 at each allowed length of each dance, against a separate model of the
  rules that works out who hears from the drawn floor. They mixed remarks, waits, mistakes, hints
  and going back, during the dance and in the morning. Every hint, every quotation in a letter, and
  what became of the Captain, Miss Bell and Mr. Eames agreed. No turn after the last was shown, no
  line was over 80 columns, and nothing that was taken back left a trace.
- The 16 examples and the ticket's 8 cases, whose output and exit codes match exactly.
- `--turns` at each end of its range, negative, huge, empty, missing, repeated, not a number, and
  before or after `--dance`. Each refusal is one line on standard error, with exit code 2.
- CR LF, a byte order mark, NUL, invalid UTF-8, a last line with no newline, a line of 200 MB, the
  game's own output as its input, and Ctrl-D on a terminal. No mistake cost a turn.
- Speed: a hint takes about 0.01 s, and going back 10,000 times takes 0.4 s.

## 2027-01-07, a second review, at 2b17e2d: one small bug

### Bug: Lady Crewe's letter marries Mr. Dacre to two women
- **Input.** `printf 'wait 15\ndeny\nvouch\nexplain\n' | tmp/main`. With `--dance aunt`, `vouch`,
  `wait 2`, `explain`, `wait 12`, `deny` does the same.
- **The right answer.** A letter that comes to one conclusion about whom he marries, since SPEC.md
  says that the letters "reveal what they concluded". Rule 7 has her consent here, so the ending is
  as NOTES.md says. But she can't also be sending a present for his wedding to the player.
- **What it did.** Her letter has both of these, and nothing in it notices that they clash:

      “… I am to marry Mr. Dacre.” On ninety pounds a year! I shall send a very
      small teapot.

      I have sent for Mr. Dacre. He may have my niece, and the small house by the
      mill. It will be understood that the match was my idea.

### For the owner to decide
- **`people` says that Lady Crewe "never forgives a slight", but she does.** `praise`, `wait 13`,
  `explain`, `praise`, `vouch` insults her at turn 1, and she still consents. With `wait 2` for the
  second `praise`, Miss Bell goes to Caithness. That follows NOTES.md (the latest words count), and
  she murmurs "I await your amendment". But a player who trusts `people` won't try.
- **A perfect figure can leave Mr. Dacre believing that he's engaged to the player.** After
  `secret`, `wait 8`, `deny`, `wait 4`, `explain`, `love`, he writes "I do not recall asking. If I
  did, I am bound in honour, and very sorry." He then marries Miss Bell, and the verdict is "It
  could not have been better danced." It can happen in all three dances, and follows rule 7.
- The first review's question about `--turns` is still open.

### What was tried
The first review compared hints, quotations and endings, so this one took the rest of the output.
- 10,200 random games, 600 at each allowed length of each dance, against a separate model. It
  checked every row of `card`, all that `try` shows, the partners named in speaking and waiting, who
  responds and to which words, and who may touch the player. No murmur was repeated unchanged.
- In those games, the same beliefs always gave the same gesture, murmur and close of a letter. The
  murmurs, the closes and the verdicts of all 50 endings were read against the beliefs behind them.
- The 120 ways in which a guest can make sense of a single remark, each read beside its comment in
  their letter. A search of every state that Lady Crewe can reach gave the inputs for the bug.
- 1,020 more games. A shortened dance printed the same as the whole one up to its last move, but for
  the headings and the card. Going back to a random turn, from a random prompt in the morning, went
  on just as a fresh game did. No game took over 0.04 s, with a hint at its end.
- 39 odd command lines, such as `--turns=18`, `1_8`, `0x12`, and values with a newline or invalid
  UTF-8. Each refusal is one line on standard error, with exit code 2.
- A live pipe, a non-blocking one, a line that comes in two parts, a slow reader, stopping and
  resuming, and Ctrl-C or Ctrl-D at a letter's prompt. Input that's closed or a folder exits with 2.
  Output to a full device says so on standard error, and exits with 101.
