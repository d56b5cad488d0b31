# Notes

## Open questions about the spec
- **May a locked episode be fetched once it's on screen?** The spec only forbids fetching it ahead. A fetch might spend the reader's coins, so it isn't fetched at all until the program reports it unlocked.
- **Who says that a decode is over?** The spec lists only finished downloads. A desktop decoder runs on other threads and can fail, so the program reports decodes in the same way.
- **How many qualities are there?** The spec names rough and sharp, so there are those two.

## Rules that must always hold
1. **What I'm looking at comes first.** A strip on screen never waits for a guess.
2. **What I'm looking at stays.** A strip is never released while any of it is on screen.
3. **It doesn't eat my memory.** Decoded strips that are off screen stay within their byte budget.
4. **A picture never gets worse.** A sharp strip is never replaced by a rougher one.
5. **Nothing locked is fetched.** No strip of a locked episode is downloaded.
