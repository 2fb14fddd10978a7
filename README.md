# A Word Between Figures

This is a puzzle game for the terminal, for lovers of period romance. Captain Ashby believes that
you are engaged to another man, and he leaves by the morning coach. You have one country dance in
which to put him right.

The figures move eight people around the floor, and you can say only a few words at each turn. A
sentence once begun runs on to whoever arrives next, and people believe the pieces that they catch.
In the morning, seven letters tell you what everyone concluded.

The best ending is "a perfect figure". In it the Captain proposes, your friend Miss Bell's aunt
hears of her secret romance from you and consents to it, and Mr. Eames the curate is put off.

## How to play
Build the game and start it, on a terminal that shows UTF-8 and is at least 80 columns wide:

    stet build
    tmp/main

Each turn shows the floor, with your [partner] and those who would (overhear), and then a card that
previews the next turns. You answer by typing a line. Only remarks and waits take any time.

| Type | To |
|-|-|
| `3` or `love` | begin that remark, which takes a turn for each piece |
| `try 3` | see who would catch what, without saying it |
| `wait`, `wait 4`, `wait all` | dance in silence |
| `back` or `undo` | take back your latest remark or wait |
| `back to 7` | return to the start of turn 7, or of a sentence that was still running then |
| `hint` | learn how few remarks would earn a perfect figure, or when it was last within reach |
| `hint more` | learn the same, with the next of those remarks and the turn to begin it |
| `card` | preview all the rest of the dance |
| `remarks`, `people`, `look` | see what you can say, who is who, or this turn again |
| `help` | read your aims, and the rules of hearing |
| `quit` | go home without the letters |

You can still go back, or ask for a hint, before each letter and after the epilogue.

### An example
Start `tmp/main`, and after the opening page, type `wait`. The game prints:

    You dance with Lady Crewe, and say nothing.

    ── Turn 2 of 22: Grand chain ─────────────────────────────────────────────────
    The caller: “Left hands to the next!”

        [Mr. Eames]        Mrs. Fitch        Lady Crewe        Mr. Dacre
         YOU               Captain Ashby     General Gore      Miss Bell

      Mr. Eames murmurs, “I do not credit this talk of Mr. Dacre. I shall call
      tomorrow, with a Question.”

      Turn  Figure             Band    Your partner   Overhearing
       > 2  Grand chain        loud    Mr. Eames      -
         3  Grand chain        loud    Captain Ashby  -
         4  Thread the needle  gentle  Mr. Dacre      Bell, Ashby
         5  Thread the needle  gentle  Captain Ashby  Dacre
         6  Corners            loud    Mr. Eames      -
         7  Corners            loud    Mr. Eames      -

    Say 1 deny, 2 explain, 3 love, 4 beg, 5 vouch, 6 praise, 7 secret?
    Or: try N, wait, back, hint, card, remarks, people, help, quit

Now type `deny`, to say that you aren't engaged. The sentence takes two turns, and the band is too
loud for anyone to overhear. Before it shows turn 4, the game prints:

      to Mr. Eames         “It is quite untrue that”
      to Captain Ashby     “I am to marry Mr. Dacre.”

      * Mr. Eames catches “It is quite untrue that …” and bows, in case it was a
        compliment.
      * Captain Ashby catches “… I am to marry Mr. Dacre.” and goes white, and
        dances on with dreadful correctness.

That has made matters worse, but you can type `back` and try another moment.

### Harder evenings
`--dance` chooses one of three dances, which are listed here from the easiest. `--turns N` ends the
dance after turn N, even in the middle of a figure. The card, `try`, waiting, going back and the
hints then all go by the shorter dance, and the letters follow as usual. There has to be time left
for a perfect figure, so the game refuses any length but these:

| `--dance` | Title | `--turns` |
|-|-|-|
| `haste`, the default | Haste to the Wedding | from 18 to the full 22 |
| `aunt` | My Lady's Displeasure | from 15 to the full 21 |
| `magpie` | The Magpie | from 19 to the full 23 |

## What's proved
`stet prove` shows that these hold of every game, whatever you do.

- Every step of every figure leaves exactly one dancer in each place.
- The turns that are danced are the ones in the preview, in order. A shortened dance is the start of
  the whole one, and the letters come only after its last turn.
- Who hears you follows the rules in `help`, and a guest catches just the pieces that they heard.
  Their gestures, murmurs and letter are worked out from those words and no others.
- A remark or a wait takes just its own turns. Apart from going back, no other command changes
  anything. `look` repeats the lines that ended the page that brought you to this turn.
- After going back, the turn and all that each guest has caught are just what the remaining remarks
  and waits would give.
- The search behind the hints is exact. If it finds a way, following it works, and no play takes
  fewer remarks. If it finds none, no play succeeds.
- The Captain never proposes unless he himself caught your whole denial, Miss Bell's name in your
  explanation, and after both, a declaration that ended while he had your hand.
- Miss Bell marries just when her aunt is willing and learns the secret, from you or from Mrs.
  Fitch. If Lady Crewe's letter consents while she thinks Mr. Dacre yours, it takes him back.

## What's only tested
Everything else is only tested, by `stet test --scripts`. The tests try examples and generated
games, and compare what's printed with a plain model. They have solutions in them, so play first.

- They check how the options and your lines are read and passed on to the game, and the exit codes.
- They check the printed floor, card and `try` against the dance, and that the right guests' words
  and gestures are printed. That those words suit the guests was judged by reading.
- They check what each broken sentence is taken to mean, what a letter quotes, and that no letter
  betrays Miss Bell without cause.
- They check which verdict is given, and that the epilogue bears out the letters and releases Mr.
  Dacre from any engagement to you before his wedding.
- They check that each dance can be won, and that silence never wins it.
- They check that a hint goes by your evening as it stands, words the search's answer truly, names
  the right turn to go back to, and comes within a second.

Indexes and sums that aren't proved safe are checked as the game runs.
