# A Word Between Figures

A game for the terminal. Captain Ashby believes that you are engaged to another man, and he leaves
by the morning coach. You have one country dance in which to put him right.

The figures move eight people around the floor, and you can say only a few words at each turn. A
sentence once begun runs on to whoever arrives next, and people believe the pieces that they catch:

      to Mr. Eames         “It is quite untrue that”
      to Captain Ashby     “I am to marry Mr. Dacre.”

In the morning, seven letters tell you what everyone concluded.

## Playing

    stet build
    tmp/main                  # Haste to the Wedding, the easiest dance
    tmp/main --dance aunt     # My Lady's Displeasure
    tmp/main --dance magpie   # The Magpie, in which Mrs. Fitch is never far away

Each turn shows the floor, and a preview of your next partners and of who will overhear. Type a
line, on a terminal that shows UTF-8 and is at least 80 columns wide:

| Type | To |
|-|-|
| `3` or `love` | begin that remark, which takes a turn for each piece |
| `try 3` | see who would catch what, without saying it |
| `wait`, `wait 4`, `wait all` | dance in silence |
| `card` | preview all the rest of the dance |
| `remarks`, `people`, `look` | see what you can say, who is who, or this turn again |
| `help` | read your aims, and the rules of hearing |
| `quit` | go home without the letters |

To see the accident above, type `wait` and then `deny`. Not every broken sentence is an accident.

## What's proved
- Every step of every figure leaves exactly one dancer in each place, and nobody moves except as
  the step says.
- Who hears you follows the rules of hearing in `help`. A guest responds to a remark just when they
  heard some of it, and catches just the pieces that they heard. Each of their beliefs rests on
  words that they caught, and a remark that's out of their hearing never changes their letter.
- The meetings that are danced are the ones in the preview, in order, whatever you say. A sentence
  takes one for each piece, until it or the dance ends.
- No command but a remark or `wait` moves the dance on, and nor does a line that isn't understood.
- The Captain never decides to propose unless he believes your denial, your explanation and your
  declaration. Miss Bell comes to no harm unless her aunt or Mrs. Fitch has learned her secret.

## What's only tested
- Reading commands, and printing the floor, the preview, the responses and the letters.
- What each broken sentence is taken to mean, and the other rules for the endings.
- Each dance can reach the happiest ending, and silence doesn't. The solutions are in
  src/outcome.tests and test/run.sh, so don't look there before you play.

Indexes and sums that aren't proved safe are checked as the game runs.
