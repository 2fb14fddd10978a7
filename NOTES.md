# Notes

## Open questions
None.

## Rules that must always hold
1. Every figure leaves exactly one dancer in each place. Nobody is lost or doubled.
2. People react only to words spoken within their hearing, both on the floor and in their letters.
3. The preview of upcoming partners always matches the dance that follows, whatever I say.
4. Once I begin a sentence, it goes on, a piece at each turn, to whoever arrives next.
5. Every dance can be brought to the happiest ending, and keeping silent never gets me there.
6. A typing mistake, or a look at the card, never costs me a turn.
7. Miss Bell marries just when her aunt is willing and learns the secret, whether from me or from
   Mrs. Fitch.
8. No letter wonders at a scrap of a sentence that its writer heard in full.
9. The two lovers apart, nobody's letter betrays Miss Bell's secret unless they caught her name.
10. Each gesture and letter answers to the words that the guest caught, and to no others.
11. After going back, the evening goes on exactly as if I had never typed what was taken back. No
    gesture, murmur, letter or verdict shows a trace of it.
12. A hint never lies. Following `hint more` ends in a perfect figure, and no play can earn what a
    hint has put out of reach.
13. Up to its last turn, a shortened dance is the same dance, with the same floors, partners and
    hearers.
14. Nothing is shown, heard or hinted of a turn after the last, even after going back.
15. When a letter or the epilogue gives Mr. Dacre to Miss Bell, it doesn't leave him promised to me:
    Lady Crewe takes back her own word, and the epilogue releases him from his.
16. `look` shows just what I saw on arriving at this turn, and changes nothing that's printed later.

## Other rules
- Guests respond when a sentence ends, with a gesture, and only the one who then has the player's
  hand may touch her. Their murmured replies are for the player alone, come when a turn is shown or
  waited through, and aren't repeated until they change, except that `look` shows the turn's murmur
  again.
- Guests don't notice a repeat, so every gesture has to read true when it's made again.
- Pieces from separate sentences are never joined together.
- A sentence that's cut off by the end of the dance stays unfinished, and people make what they can
  of the beginning.
- Nobody passes on what they heard before the letters are written, though a letter may announce that
  its writer means to tell.
- A personal remark belongs to whoever has the player's hand at the words that matter: the last
  piece of `love` and `beg`, and the first of `praise` and `secret`.
- On each subject, a guest believes the latest words that made sense, but Miss Bell's secret can't
  be unheard, so an explanation without her name never replaces one that had it. A letter quotes
  those words, and the latest scrap that still makes no sense.
- A scrap is cleared up, for the letter, if its writer has a belief on that subject, or caught the
  remark whole, earlier or later and whoever it was meant for. A letter with nothing left to quote
  reads as if its writer had caught nothing.
- The Captain believes a declaration only if he already has the denial and the explanation. If the
  last thing that he took to heart was a rebuff, he leaves. Otherwise he stays a week if he was
  begged to, or if he was told too early that he's loved and has since learned the truth.
- A declaration that the Captain doubts still undoes an earlier rebuff.
- Lady Crewe is willing if she thinks well of Mr. Dacre and isn't insulted, or if she fears for her
  own secret. If she learns Miss Bell's and is unwilling, she sends her to Caithness. Once she
  knows, Mrs. Fitch's news changes nothing.
- If Lady Crewe's letter consents while she believes that the player is engaged to Mr. Dacre, its
  last paragraph takes back both him and the teapot, in whichever order she heard those things. A
  letter that forbids the match, or is written before Mrs. Fitch tells her, takes nothing back.
- Mrs. Fitch's news comes at breakfast, so it changes no letter. A match that it brings about gets
  the same verdict as any other, except that "A perfect figure" becomes "Two weddings, and Mrs.
  Fitch takes the credit for one."
- Mrs. Fitch tells Miss Bell's secret unless she has been promised that her own is safe.
- Mr. Eames proposes unless he believes in a rival, or that he was spurned, dismissed, insulted or
  threatened.
- While Miss Bell's secret is safe, the player goes on carrying the letters, unless Mr. Dacre
  believes that she is engaged to him or loves him. That doesn't change the epilogue's verdict.
- If Miss Bell marries while Mr. Dacre believes that he's engaged to the player, her item in the
  epilogue ends with his release, whoever told her aunt. It doesn't if he has since heard the whole
  denial, or only thinks that he's loved. His letter and the verdict are the same either way.
- With `--turns 18`, the dance ends after turn 18, even in the middle of a figure, and just as a
  whole dance ends. The headings, the card, `try`, waiting, going back and hints all go by the
  shorter dance. Giving the full length is the same as leaving the option out.
- `--turns` is a wrong option unless it's a whole number, no more than the dance has, and enough for
  a perfect figure (rule 5), even if the Captain alone could be won in fewer. The game then prints
  only one line, on standard error, which names the option. For a number that the dance doesn't
  allow, that line gives the ones that it does.
- A `wait` for more turns than are left is refused. During the dance, an empty line is a
  `look`, which shows the turn from its heading to the end of its card, with a murmur just if there
  was one on arriving. After going back, that means as it was shown on coming back.
- `back` takes back the latest remark or wait that still stands, however many turns it took.
  `back to 7` returns to the start of turn 7, or to the start of a sentence that was still running
  then. What's left of a wait that it cuts short counts as one wait. The turn reached is shown as on
  arriving there, with any murmur.
- `undo` stands only for a plain `back`, so `undo to 7` isn't understood. The number in `back to` is
  read like the one in `wait`, so one that's too large for 64 bits isn't understood either.
- A hint considers every way of finishing the dance, and takes no turn, changes nothing and comes
  within a second. It gives the fewest remarks that would earn "A perfect figure". If none would, it
  gives the latest turn that the player can go back to and still earn it, and says whether the
  Captain can still be won, or else when he last could.
- `hint more` adds the next remark of a way with the fewest. Ties go to the earliest turn, and then
  to the lowest-numbered remark.
- Going back and hints also work at each letter's prompt, where the whole dance counts as danced.
  After a hint or a refusal, the same prompt comes again. Going back resumes the dance, and its
  letters later start from the first. `quit` leaves the rest and the epilogue unread, and any other
  line, even a mistyped `back`, opens the letter.
- After the epilogue, "Another way?" is asked until the player goes back or quits, or the input
  ends. Hints work there too, and any other line, even `help`, just brings the question again.
- If the input ends during the dance, that's quitting. If it ends at a letter's prompt, the
  remaining letters are printed without a pause, and "Another way?" isn't asked. Every ending exits
  with 0, and a wrong option or unreadable input with 2.
