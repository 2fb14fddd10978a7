# Notes

## Open questions
None.

## Rules that must always hold
1. Every figure leaves exactly one dancer in each place. Nobody is lost or doubled.
2. People react only to words spoken within their hearing. Each gesture, murmur and letter answers
   to the words that the guest caught, and to no others.
3. The preview of upcoming partners always matches the dance that follows, whatever I say.
4. Once I begin a sentence, it goes on, a piece at each turn, to whoever arrives next.
5. Every dance can be brought to the happiest ending, and keeping silent never gets me there.
6. A typing mistake, or a look at the card, never costs me a turn.
7. Miss Bell marries just when her aunt is willing and learns the secret, whether from me or from
   Mrs. Fitch.
8. No letter wonders at a scrap of a sentence that its writer heard in full, earlier or later and
   whoever it was meant for.
9. The two lovers apart, nobody's letter betrays Miss Bell's secret unless they caught her name.
10. After going back, the evening goes on exactly as if I had never typed what was taken back. The
    turn is shown as on arriving there, what's left of a wait counts as one wait, and no gesture,
    murmur, letter or verdict shows a trace of the rest.
11. A hint never lies. Following `hint more` ends in a perfect figure, and no play can earn what a
    hint has put out of reach.
12. Up to its last turn, a dance shortened by `--turns` is the same dance, with the same floors,
    partners and hearers. Nothing is shown, heard or hinted of a later turn, even after going back.
13. When a letter or the epilogue gives Mr. Dacre to Miss Bell, it doesn't leave him promised to me.
    Just when Lady Crewe's letter consents while she believes me engaged to him, its last paragraph
    takes back him and the teapot, so a letter written before Mrs. Fitch tells her takes back
    nothing. Just when he marries while he believes it himself, Miss Bell's item in the epilogue
    ends with his release.
14. `look`, or an empty line during the dance, shows just what I saw on arriving at this turn or on
    coming back to it, from its heading to the end of its card and with any murmur. It changes
    nothing that's printed later.

## Other rules

### On the floor
- Guests respond when a sentence ends, with a gesture, and only the one who then has the player's
  hand may touch her. They don't notice a repeat, so every gesture has to read true when it's made
  again.
- A partner's murmur is for the player alone. It comes when a turn is shown or waited through, and
  isn't repeated until it changes.
- Pieces from separate sentences are never joined together. A sentence that's cut off by the end of
  the dance stays unfinished, and people make what they can of the beginning.
- A personal remark belongs to whoever has the player's hand at the words that matter: the last
  piece of `love` and `beg`, and the first of `praise` and `secret`.

### What the guests conclude
- On each subject, a guest believes the latest words that made sense, but Miss Bell's secret can't
  be unheard, so an explanation without her name never replaces one that had it.
- A letter quotes the words behind each belief, and the latest scrap on a subject that its writer
  has no belief about and never heard in full. A letter with nothing to quote reads as if its writer
  had caught nothing.
- The Captain believes a declaration only if he already has the denial and the explanation. If the
  last thing that he took to heart was a rebuff, he leaves, though even a declaration that he doubts
  undoes an earlier rebuff. Otherwise he stays a week if he was begged to, or if he was told too
  early that he's loved and has since learned the truth.
- Lady Crewe is willing if she thinks well of Mr. Dacre and isn't insulted, or if she fears for her
  own secret, even while she's insulted. If she learns Miss Bell's and is unwilling, she sends her
  to Caithness.
- Mrs. Fitch tells Lady Crewe Miss Bell's secret unless she has been promised that her own is safe.
  She does so at breakfast, since nobody passes anything on before the letters are written, though a
  letter may announce it. It changes nothing if Lady Crewe already knows. A match that it brings
  about gets the same verdict as any other, except that "A perfect figure" becomes "Two weddings,
  and Mrs. Fitch takes the credit for one."
- Mr. Eames proposes unless he believes in a rival, or that he was spurned, dismissed, insulted or
  threatened.
- While Miss Bell's secret is safe, the player goes on carrying the letters, unless Mr. Dacre
  believes that she is engaged to him or loves him. What he believes never affects the verdict.

### Commands and prompts
- A `wait` for more turns than are left is refused. `undo to 7` isn't understood, and nor is a
  number that's too large for 64 bits.
- A hint considers every way of finishing the dance, changes nothing and comes within a second. If a
  perfect figure is out of reach, it gives the latest turn that the player can go back to and still
  earn it, and says whether the Captain can still be won, or else when he last could. Among ways
  with the fewest remarks, `hint more` prefers the earliest turn, and then the lowest-numbered
  remark.
- At a letter's prompt, the whole dance counts as danced. After a hint or a refusal, the same prompt
  comes again. Going back resumes the dance, and its letters later start from the first. `quit`
  leaves the rest and the epilogue unread, and any other line, even a mistyped `back`, opens the
  letter.
- After the epilogue, "Another way?" is asked until the player goes back or quits, or the input
  ends. Any line but a hint, even `help`, just brings the question again.
- If the input ends during the dance, that's quitting. If it ends at a letter's prompt, the
  remaining letters are printed without a pause, and "Another way?" isn't asked.
- Every ending exits with 0, and a wrong option or unreadable input with 2. A wrong `--turns` prints
  only one line, on standard error, which names the option. For a number that the dance doesn't
  allow, that line gives the ones that it does.
