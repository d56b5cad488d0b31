# Notes

## Open questions about the spec
None.

## Rules that must always hold
1. **What I'm looking at comes first.** A strip on screen never waits for a guess.
2. **What I'm looking at stays.** A strip is never released while any of it is on screen.
3. **It doesn't eat my memory.** Decoded strips that are off screen stay within their byte budget.
4. **A picture never gets worse.** A sharp strip is never replaced by a rougher one.
5. **Nothing locked is fetched.** No strip of a locked episode is downloaded, even on screen, until the program reports it unlocked.
6. **What I'm coming to goes before what I've left.** A rough image that's wanted for a coming strip ahead never waits for the sharp image of a strip behind, or of one that's farther ahead. "Ahead" is the side of the screen that the reader is moving toward, or last moved toward, and "behind" is the other side.
7. **No download is started over.** No report cancels the download of an image and also orders that same image. A corrected image is a new one.
8. **An old failure doesn't make me wait.** Once a picture has been shown, that image's earlier failures never cause a wait. Until then its waits grow as README.md says, to at most 8 s after a failed download and 512 s after a failed decode.
9. **Hiding the window doesn't lose my place.** While it's hidden, a picture that was on screen is never released to make room for one that wasn't.
10. **A landing never costs me the place that I'm reading.** No strip on screen, and no coming strip's rough image, waits for a landing's connection, and no coming strip loses or goes without a picture because a landing has the memory.
11. **A landing is ready when I get there.** If I rest until the orders end, and nothing fails, an unlocked landing is sharp in my first frame there, near or far, given a connection, a decoder and room.
12. **A mistake doesn't come back.** Once a strip has been corrected, nothing that was ordered or downloaded for it before is decoded or newly shown.
13. **I get the correction.** If I rest until the orders end, and nothing fails, every unlocked strip on screen is sharp and has its latest correction.

## Other rules that a user would notice

### Scrolling
- A skim is more than about 1.5 screens a second, in either direction or back and forth. One flick of a screen isn't a skim.
- A skim ends after 0.4 s of rest, or once its average speed or the last second's movement is under 0.8 screens a second, counting both directions. The estimates then forget its speed, and only new fast scrolling starts another.
- Looking back begins after 0.15 of a screen upward, and lasts until the reader goes that far down again. Both are measured from the farthest point reached, so a wobble doesn't restart them.
- One jump of more than three screens is a fresh start, and not a skim, even if the page was moving. It's taken for a drag of the scroll bar, which is a skim, if it comes in a skim or is the next move within 0.4 s of another jump.
- A move of more than one screen, up or down, that puts the window's top exactly at a landing is always a fresh start, and counts as a jump for the next move.
- Resizing strips or the window isn't scrolling. A time that's earlier than the last one counts as no time passing.
- Strips are coming on both sides of the screen. At rest that's three screens ahead, and one and a half behind, or two after looking back.

### Landings
- A landing's rows may reach past its strip, or past the page. Its strips are those that would be on screen with the window's top there, at the present sizes and window height. While the window is hidden it has none.
- Landing order is the list's order, and from the top down within a landing. A strip that's in several has its first place. One that's on screen or coming is treated as that, and one that leaves the list is an ordinary strip again, with the files and the picture that it has.

### Connections
- Free connections go to the screen, coming strips' rough images, landings' rough images, coming strips' sharp images and landings' sharp images, in that order. Coming strips go soonest first, and landings in landing order. A landing never skips its rough image.
- No sharp guess starts while a strip on screen is downloading, and none takes the last of several connections. A landing's only starts while nothing else is downloading.
- A strip with no file tries its sharp image while its rough one waits out a failure. A sharp download is a stand-in while its strip has no file and a failure of its rough image is remembered, whichever was ordered first.
- A skim cancels the sharp guesses, apart from stand-ins. A hidden window cancels every download. A guess's download is also canceled once its strip is more than twice as far off in time as a coming strip can be, unless it's a landing's.
- When a strip on screen or a coming strip's rough image has no free connection, a guess gives way, one for one and in the same report. Landings' sharp downloads go first, then other sharp guesses, and then landings' rough ones. The last in landing order goes first.
- Of those other sharp guesses, a rough image ahead takes the connection of the one that's farthest behind, or else of the farthest beyond its own strip. A rough image behind only takes a landing's.
- Nothing gives way to a landing, or to a strip that's locked, is waiting out a failure or is skipping its rough image. No guess is canceled just so that the screen has the line to itself.

### Memory and decoders
- Decoders go to the screen, then to the coming strips, and then to the landings. A landing's running decode gives way to the screen, or for its memory, but doesn't give up its decoder to a coming strip.
- Once the reader has gone a screen one way, strips behind aren't decoded until there's 0.4 s of rest.
- Pictures stay until the budget is needed, and then those that are due last go first, but only for a strip that's due in under half their time. While a landing would show a strip that's off screen, even a coming one, the pictures of other strips give way to any coming strip or landing.
- In a hidden window, the strips that were on screen keep each picture and running decode that still fits, a strip's picture before its decodes, and no longer go over the decoders' limit. The rest of the budget goes to the pictures that are due soonest from the top that's reported. Those are the nearest, except that distance ahead counts for less if the reader was moving.
- Those stay the same strips until the window is shown again, whatever is scrolled or resized meanwhile, even by the report that hides it. A window that has never been shown has none.

### Failures, corrections and tickets
- Each quality has its own count of failed decodes. Failed downloads don't add to it or start it over, and a finished download forgets no failure.
- A correction cancels the strip's jobs even on screen or in a locked episode. An outdated picture on screen stays until one that's as good is shown, however long a skim, failures or a lock make that take. So a rough one is replaced by the corrected rough one, and a sharp one only by the corrected sharp one.
- Each prefetcher's tickets rise from one report to the next, though one report may list them in another order. They needn't start at 1.
