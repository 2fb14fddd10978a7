# Notes

## Open questions
SPEC.md is a short brief, so these were decided here. The owner may want them otherwise.

- **What if the dance ends in the middle of a sentence?** Nobody arrives next, so the rest is never
  said, and people make what they can of the beginning.
- **May dancers pass on what they heard?** Not during the dance, and not before they write. Each
  letter rests on its writer's own ears, though it may announce that its writer means to tell.

## Rules that must always hold
1. Every figure leaves exactly one dancer in each place. Nobody is lost or doubled.
2. People react only to words spoken within their hearing, both on the floor and in their letters.
3. The preview of upcoming partners always matches the dance that follows, whatever I say.
4. Once I begin a sentence, it goes on, a piece at each turn, to whoever arrives next.
5. Every dance can be brought to the happiest ending, and keeping silent never gets me there.
6. A typing mistake, or a look at the card, never costs me a turn.
