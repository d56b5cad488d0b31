# Notes

## Open questions about the spec
None.

## Rules that must always hold
1. **What I'm looking at comes first.** A strip on screen never waits for a guess.
2. **What I'm looking at stays.** A strip is never released while any of it is on screen.
3. **It doesn't eat my memory.** Decoded strips that are off screen stay within their byte budget.
4. **A picture never gets worse.** A sharp strip is never replaced by a rougher one.
5. **Nothing locked is fetched.** No strip of a locked episode is downloaded, even on screen, until the program reports it unlocked.
6. **What I'm coming to goes before what I've left.** A rough image that's wanted for a coming strip ahead never waits for the sharp image of a strip behind, or of one that's farther ahead. "Ahead" is the side of the screen that the reader is moving toward, or last moved toward, and "behind" is the other side.
7. **No download is started over.** No report cancels the download of an image and also orders that same image. A corrected image is a new one.
8. **An old failure doesn't make me wait.** Once a picture has been shown, that image's earlier failures never cause a wait. Until one that's as good is shown, its wait still doubles. A failed download never makes me wait more than 8 s, nor a failed decode more than 512 s.
9. **Hiding the window doesn't lose my place.** While it's hidden, a picture that was on screen is never released to make room for one that wasn't.
10. **A landing never costs me the place that I'm reading.** No strip on screen, and no coming strip's rough image, waits for a landing's connection, and no coming strip loses or goes without a picture because a landing has the memory.
11. **A landing is ready when I get there.** If I rest until the orders end, and nothing fails, an unlocked landing is sharp in my first frame there, near or far, given a connection, a decoder and room.
12. **A mistake doesn't come back.** Once a strip has been corrected, nothing that was ordered or downloaded for it before is decoded or newly shown.
13. **I get the correction.** If I rest until the orders end, and nothing fails, every unlocked strip on screen is sharp and has its latest correction.

## Other rules that a user would notice
- There are two qualities, rough and sharp.
- The program reports finished and failed decodes, just as it does downloads.
- A blank strip on screen is fetched rough first, and then sharp. In a skim it stays rough, unless its sharp file is already there.
- A skim is more than about 1.5 screens a second, in either direction or back and forth. One flick of a screen isn't a skim.
- However fast a skim was, it ends once the page has moved less than 0.8 of a screen in the last second, counting both directions. It ends sooner if its average speed falls below 0.8, or after 0.4 s of rest. Whichever ends it, the estimates forget its speed, and only new fast scrolling starts another.
- Looking back begins after 0.15 of a screen upward, and lasts until the reader goes that far down again. Both are measured from the farthest point reached, so a wobble doesn't restart them.
- One jump of more than three screens is a fresh start, and not a skim, even if the page was moving. It's taken for a drag of the scroll bar, which is a skim, if it comes in a skim or is the next move within 0.4 s of another jump. But any move of more than one screen, up or down, that puts the window's top exactly at a landing is always a fresh start, and counts as a jump for the next move. Resizing strips or the window isn't scrolling.
- Strips are prepared 12 s ahead in reading, 6 s in looking back and 3 s in a skim, and those are the coming strips, on either side of the screen. A reader at rest has three screens prepared ahead. Behind, that's one and a half, or two after looking back. Once the reader has gone a screen one way, strips behind aren't decoded until there's 0.4 s of rest.
- Ahead of the reader, rough images go before sharp ones. A strip skips its rough image if the sharp one should arrive in half the time that's left.
- No sharp guess starts while a strip on screen is downloading, and none takes the last of several connections. A skim cancels those that are running, apart from stand-ins.
- A sharp download is a stand-in while its strip has no file and its rough image has failed, whichever was ordered first. A skim leaves it running until the rough image arrives. It still stops for the other reasons that any guess does.
- A blank strip on screen gets a connection at once, but doesn't cancel sharp guesses just to have the line to itself.
- When a rough image that's wanted ahead has no free connection, the sharp download that's farthest behind is canceled for it, one for one and in the same report. Otherwise such a download goes on, since the reader may look back. If there's none behind, the farthest sharp guess beyond the waiting strip gives way instead. Nothing gives way to a strip that's locked, is waiting out a failure or is skipping its rough image.
- Pictures stay until the budget is needed, and then those that are due last go first, apart from landings'. A strip that's released comes back at the best quality that was downloaded. A decode ahead may wait for the report after a release.
- Only a strip's best file is decoded, even if its picture doesn't fit the budget, so that a strip that was sharp never comes back rough to save memory.
- A failed image is tried again after 0.25 s, doubling to 8 s, without end. A blank strip tries its other quality meanwhile. A file that fails to decode, or has gone from the program's cache, is downloaded again.
- An image's seventh failed decode waits 16 s, and each later one twice as long, up to 512 s. Each quality has its own count. Failed downloads don't add to it or start it over, and wait 8 s at most, even after a longer wait.
- Showing a strip's rough picture forgets the failures of its rough image, and showing its sharp picture forgets those of both. The image is then like one that never failed, even in its count of failed decodes, and makes no stand-in. Only that and a correction forget a failure, and a finished download doesn't.
- Locking an episode also stops new decodes of it. A decode that's running finishes and is shown, and pictures that it already has aren't taken away, so covering them is the program's job.
- While the window is hidden, nothing is downloaded, and every picture counts against the budget. The strips that were on screen just before get it first, with their running decodes. They're taken from the top down, a strip's picture before its decodes, and each that still fits is kept. The rest goes to the pictures that are due soonest from the top that's reported. Those are the nearest, except that distance ahead counts for less if the reader was moving.
- Those stay the same strips until the window is shown again, whatever is scrolled or resized meanwhile, even by the report that hides it. A window that has never been shown has none. Their decodes get the decoders first too, but no longer go over that limit.
- Episodes can only be added at the bottom. To open one above, or another series, make a new prefetcher.
- A ticket that another prefetcher gave out in the same run of the program is ignored like any late report, whether or not that prefetcher still exists. Each prefetcher's tickets rise from one report to the next, though one report may list them in another order, and they needn't start at 1.
- A strip with no height is refused. A time that's earlier than the last one counts as no time passing.

### Landings
- The program names up to 8 landings, likeliest first. Each list replaces the last, and nothing else changes it, not even arriving. A longer list is refused, and so is one with a strip that isn't there or with rows below 0.
- A landing is a strip and a number of rows below its top, which may reach past that strip or past the page. Its strips are those that would be on screen with the window's top there, at the present sizes and window height.
- Landing order is the list's order, and from the top down within a landing. A strip that's in several has its first place. One that's on screen or coming is treated as that, and not as a landing's.
- Free connections go to the screen, coming strips' rough images, landings' rough images, coming strips' sharp images and landings' sharp images, in that order. Landings go in landing order, and never skip their rough images.
- A landing's sharp image, even a stand-in, only starts while nothing else is downloading. Skims, failures, waits and locks work as for any guess. No download is canceled to make room for a landing's, so its rough image may wait for a sharp guess.
- When a strip on screen, or a coming strip's rough image on either side, has no free connection, a landing's download gives way, one for one and in the same report. Landings' sharp downloads go first, then the sharp guesses that would give way anyhow, and then landings' rough ones. The last in landing order goes first.
- Landings' strips are decoded from their best files, with the decoders that the screen and the coming strips leave. A landing's running decode gives way to the screen, or for its memory, but doesn't give up its decoder to a coming strip.
- The budget goes to the coming strips, then to landings in landing order, and then to all other pictures. Each that still fits is kept. So while any landing would show a strip that's off screen, even one that's coming, those other pictures give way to any coming strip. Otherwise they stay until one is due in under half their time.
- A strip that's no longer in any landing is an ordinary strip again. Its download only goes on if any guess's would, its files are kept, and its picture stays until the budget is needed.
- Work that's running for the strips that the reader arrives at goes on.
- While the window is hidden, the list is remembered but has no effect. The estimate of when a strip will appear ignores landings.

### Corrections
- The program reports that one strip has been corrected, any number of times, and deletes its files. One that isn't there is refused.
- That report forgets the strip's files and failures at both qualities, and cancels its downloads and decodes, even on screen or in a locked episode. The corrected images are then fetched and decoded by the usual rules, starting in that report.
- The outdated picture is released in the first report that finds the strip off screen, whatever room there is. That includes a hidden window, even if the strip was on screen, so it's blank when the window comes back.
- On screen, the outdated picture stays until one that's as good is shown, however long a skim, failures or a lock make that take.
- An outdated rough picture on screen is replaced by the corrected rough one, and then sharpened. An outdated sharp picture is only replaced by the corrected sharp one, so the rough image isn't fetched meanwhile, even if the sharp one fails. As for any strip that has a picture, that download doesn't start in a skim.
- A correction isn't scrolling, and changes no size, no landing and no other strip's files.
