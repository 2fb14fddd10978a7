# A Word Between Figures

A game for the terminal. Captain Ashby believes that you are engaged to another man, and he leaves
by the morning coach. You have one country dance in which to put him right.

The figures move eight people around the floor, and you can say only a few words at each turn. A
sentence once begun runs on to whoever arrives next, and people believe the pieces that they catch:

      to Mr. Eames         “It is quite untrue that”
      to Captain Ashby     “I am to marry Mr. Dacre.”

In the morning, seven letters tell you what everyone concluded.

## Playing

    stet build
    tmp/main                  # Haste to the Wedding, the easiest dance
    tmp/main --dance aunt     # My Lady's Displeasure
    tmp/main --dance magpie   # The Magpie, in which Mrs. Fitch is never far away
    tmp/main --turns 18       # any of them, with the fiddles stopping after turn 18

Each turn shows the floor, and a preview of your next partners and of who will overhear. Type a
line, on a terminal that shows UTF-8 and is at least 80 columns wide:

| Type | To |
|-|-|
| `3` or `love` | begin that remark, which takes a turn for each piece |
| `try 3` | see who would catch what, without saying it |
| `wait`, `wait 4`, `wait all` | dance in silence |
| `back` or `undo` | take back your latest remark or wait |
| `back to 7` | return to the start of turn 7, or of a sentence that was still running then |
| `hint` | learn how few remarks would earn a perfect figure, or when it was last within reach |
| `hint more` | the same, with the next of those remarks and the turn to begin it |
| `card` | preview all the rest of the dance |
| `remarks`, `people`, `look` | see what you can say, who is who, or this turn again |
| `help` | read your aims, and the rules of hearing |
| `quit` | go home without the letters |

To see the accident above, type `wait` and then `deny`. Not every broken sentence is an accident.

You can still go back, or ask for a hint, before each letter and after the epilogue.

For a tighter evening, `--turns N` ends the dance after turn N, even in the middle of a figure. It
goes with any `--dance`. The card, `try`, waiting, going back and the hints all go by the shorter
dance, and the letters follow as usual. There has to be time left for a perfect figure, so N is from
18 to 22 for `haste`, 15 to 21 for `aunt` and 19 to 23 for `magpie`. With any other value, the game
doesn't begin, and exits with 2.

## What's proved
- **The floor.** Every step of every figure leaves exactly one dancer in each place, and nobody
  moves except by that step's pattern. The floor that's drawn is that of the turn to be danced next,
  and each guest's brackets say truly whether they're your partner, overhear or can't hear. That the
  patterns fit the caller's words, and that names are drawn in their places, are only tested.
- **The preview.** The turns that are danced are the ones in the preview, in order, whatever you
  say, and the letters come only after all of them. Each row of the card is made from that turn's
  partner and from exactly those who will overhear, with a dash just when nobody will. The rest is
  only tested: how many turns the card shows, its other columns, what `try` shows, and the partners'
  names that are printed as you speak or wait.
- **A shortened dance.** Its turns are the first ones of the whole dance, with the same floors,
  partners and hearers. No later one is danced, or is on the card that's printed with each turn,
  even after going back. A length is allowed just when the dance has that many turns, and the search
  behind the hints finds a perfect figure in them. The numbers in the headings, and the line that
  refuses a length, are only tested.
- **Hearing.** Who hears you follows the rules of hearing in `help`. A guest catches just the pieces
  that they heard, and each of their beliefs rests on words that they caught. Nobody is left
  wondering at a scrap of a remark that they also caught whole. What they take the words to mean,
  which scrap they do wonder at, and putting it in their letter, are only tested.
- **Reactions.** A guest's gesture, murmur and letter depend on no words but those that they caught.
  Nobody responds to a remark without hearing some of it, or "catches it all" without every piece.
  That every hearer's response is printed, that a quotation has the right pieces, and that it's your
  partner who murmurs as you wait, are only tested.
- **Time.** A sentence takes a turn for each piece, until it or the dance ends, and `wait` takes
  just the turns asked for. No other command takes any, and nor does a refused `wait` or a line that
  isn't understood. Only going back gives any back.
- **Looking again.** `look` changes nothing. It shows the very lines that ended the reply that
  brought you to this turn, whether you spoke, waited or went back, or that ended the opening page.
  That those lines begin with the turn's heading, and have a murmur just when it's new, is only
  tested.
- **Going back.** `back` takes back just the latest remark or wait. `back to` keeps all that came
  before that turn, or before a sentence that was running then. Afterward, the turn and all that
  each guest has caught are just what the remaining remarks and waits would give. So nothing that
  was taken back can reach a gesture, a letter, the ending or the words of a murmur. Whether a
  murmur is made or is left out as a repeat, and the reply that names the turn, are only tested.
- **Hints.** A hint changes nothing. The search behind it is exact, both for the Captain's proposal
  and for a perfect figure: he proposes, Lady Crewe hears the secret from you and consents, and Mr.
  Eames is put off. If the search finds a way, following it gets there in just the number of remarks
  promised, and no play takes fewer. Ties go to the earliest turn, and then to the lowest-numbered
  remark. If it finds no way, no play gets there. Finding the turn when a goal was last within
  reach, and putting the search's answer into words, are only tested.
- **The endings.** They follow from what the guests believe, by the rules in NOTES.md. The Captain
  never proposes unless he himself caught your whole denial, Miss Bell's name in your explanation,
  and after both, a declaration that ended while he had your hand. Miss Bell marries just when her
  aunt is willing and learns the secret, from you or from Mrs. Fitch. She comes to no harm unless
  one of those two caught her name, and nobody who has learned her secret forgets it. When Mr. Dacre
  stops sending his letters by you, which verdict is given (even "A perfect figure"), and the words
  that tell each ending, are only tested.
- **One bride for Mr. Dacre.** If Lady Crewe consents in her letter while she believes that you're
  engaged to him, its last paragraph begins by telling you to give him up. If Miss Bell marries
  while he believes it himself, her item for the epilogue ends with his release, and otherwise
  nothing is added to it. That Lady Crewe says so in no other letter, and that the item is put into
  the epilogue, are only tested.

For all of these, three things are only tested:
- Reading the options and what you type, and passing them on to the game.
- That `card`, `try` and the hints go by your evening as it stands, and look no further than the
  last turn of a shortened dance.
- Wrapping the text and printing it.

## What's only tested
These are tried in every case:
- The printed floor and card at each turn of each dance, read back and compared with the call, with
  each other and with the rules of hearing.
- What each way of catching each remark means to each guest, and how it's quoted.
- For each way of catching each remark, each guest's gesture and letter have the words that
  src/golden/ gives for what they concluded. That those words fit was judged by reading.
- No letter wonders at a remark that's caught once whole and once in part, in either order.
- No gesture touches you, unless that guest has your hand as the sentence ends.
- No gesture has a word such as "first" or "never", which a repeat would make untrue.
- The epilogue's words for each ending.
- Lady Crewe's letter never gives Mr. Dacre to two women, after any four of seven things that bear
  on the match, in any order.
- Each dance can reach the happiest ending, and silence doesn't. The solutions are in the tests,
  so don't look there before you play.
- Which lengths `--turns` allows for each dance, and that silence wins at none of them.

These are tried on examples or on generated games:
- All that's printed after the opening page agrees with a plain model, src/model.tests, that learns
  who hears from the printed card. It plays each remark at each turn of each dance, and longer
  games, with going back and hints at any prompt. At each shorter length, it plays each remark at
  the last three turns, and there are longer games of shortened dances too.
- `look` prints just what was shown on arriving, and changes nothing that's printed later.
- The epilogue releases Mr. Dacre just when it marries him and his letter says that he's bound.
- What `people` says of the General's hearing, and of what will move the Captain, Lady Crewe, Mrs.
  Fitch and Mr. Eames, agrees with what they do.
- A detour that's taken back changes nothing that's printed later.
- Typing what the hints say, including going back to the turn that one names, ends in "A perfect
  figure". Late in a dance, the search agrees with dancing every way of finishing it.
- A hint that looks back over a whole evening comes within a second.
- A guest goes by the latest words on each subject, and wonders at the latest scrap.
- The two lovers apart, a letter alludes to Miss Bell's secret just when its writer caught her name
  with more of the explanation. This goes by a list of the words that the guests use of her.
- The murmurs and the letters say what their speakers concluded, and the epilogue bears the letters
  out.
- Reading commands, and the exit codes.

Indexes and sums that aren't proved safe are checked as the game runs.
