# Notes

## Open questions about the spec
- **Does a repeated sentence take less time to translate?** The spec doesn't say. Here it takes as long as any other, since her past jobs' hours already cover whatever repeats they had. So the job takes the same time for every client, and an unusually repetitive text will pay more per hour than is shown. The ranking is the same either way.
- **What is the same sentence?** Here, one with the same letters, case and punctuation. Where it's doubtful whether a sentence has ended, it goes on, so a doubt can miss a repeat but doesn't discount new text. A client's own software may find more.
- **Can offers be in different currencies?** The spec gives no exchange rates, so all are taken to be in one currency, with cents.

## Rules that must always hold
1. My text is counted by each client's own rules for spaces and hyphens.
2. A character is one that I see, however many bytes it takes.
3. The first appearance of a sentence is never discounted, and a repeat only by as much as the client requires.
4. Any figure that depends on a translation that I haven't written is labeled as an estimate.
5. No offer is ranked above one that would pay me more per hour, and none is left out.
6. If I ask for a matching rate, I don't earn less than from the offer that it matches.
