# Reviews

## 2027-01-07, at 2f5e638
I called the built library from C++, with a caller that keeps its own account of files, jobs and pictures. I tried:
- 40,000 random sessions with mixed strip sizes, small limits, failures, late reports, locks, resizes, a hidden window, landings and corrections, each ending in a rest. 1,000 also ran with the caller under ASan and UBSan. They found bug 1. Nothing locked was fetched, the budget held, no old image came back, and the orders always ended.
- Six ways of reading on lines of 1, 5 and 50 Mbit/s, with 0, 2 and 8 landings, against fetching on demand.
- Drags of the scroll bar over 200,000 strips, extreme sizes, positions and times, empty lists, and prefetchers passed between threads. Nothing panicked. README.md's example and demo give what it says.

Unless a case says otherwise, there are 4 connections, 2 decoders, a budget of 64,000,000, and two unlocked episodes of 80 strips. The window and the strips are 1,000 pixels high, with the demo's bytes, so a sharp picture takes 4,096,000. To "settle" is to report every job as finished, lowest ticket first. To "rest" is to tick every 100 ms and settle each time.

### Bug 1. A landing that's near is blank on arrival, though there's room for it
- **Input.** The budget is 21,000,000, which holds five sharp pictures. Open the window at 70,000, name the top of strip 80 as the only landing, and settle. Seven times, rest for 10 s, scroll down 1,000 and settle. Rest for a minute at 77,000, and then jump to 80,000. This is a reader who clicks "next episode" from near the end of one.
- **The right answer.** Strip 80 is sharp in the first frame, by rule 11. Nothing has failed, and there's the room that README.md asks for: the coming strips are 75, 76, 78, 79 and 80 itself, which take 20,480,000.
- **What it did.** After the rest, strips 74 to 79 have pictures, 80 has none, and a tick orders nothing. Strip 74 has the memory, though it's neither coming (it's due in 14 s) nor a landing's. The jump releases 74 and only then decodes 80, so the first frame is blank.
- Naming strip 10 as a second landing, which only asks for more memory, makes strip 80 sharp before the jump. The fault also shows with a window 1,440 high and a budget of 29,000,000, resting at 76,000, where strip 81 of the landing is blank.
- NOTES.md says that a landing's strip that's coming is treated as coming, and that other pictures may then stay. Those two lines together allow this, but rule 11 has no such exception.

### Bug 2 (minor). A hidden window doesn't keep the pictures nearest its top
- **Input.** Open the window at 20,000, and settle. Scroll down 16 every 16 ms as far as 44,000, settling each time. Strips 40 to 55 have pictures. Hide the window at that top, so that one has to go.
- **The right answer.** Release 55, which is 11,000 rows below the top. NOTES.md says that what the screen leaves "goes to the pictures nearest the top that's reported".
- **What it did.** It released 40, which is 3,000 rows above. That may be the better choice, and then it's NOTES.md that needs mending.
- NOTES.md is also wrong that any reader at rest has three screens prepared below, and one and a half above. Open at 40,200, scroll to 40,000 and rest for a minute, and strips 37 to 42 have pictures: three screens above and two below.

### For the owner to decide
Each of these follows the rules as they're written, and could still hurt a reader.
1. **A landing's picture can be decoded again and again.** With a budget of 32,000,000 and strip 150 as a landing, scroll down 7 every 16 ms for a minute, settling each time. Strip 150 is decoded 22 times, and the session takes 64 decodes where it takes 37 with no landing. With the demo's strips, 64 MB and 8 landings, a mouse wheel on 50 Mbit/s took 324 decodes in 90 s, against 75, and 109 were of one picture. A jump may find that picture released. Should a landing wait for lasting room?
2. **A brisk reader stays rough after one skim.** Scroll 64 every 16 ms for 0.8 s, and then 14 every 16 ms, which is 0.875 screens a second. The whole next minute is a skim, and every strip from 8 on is rough, though downloads take no time. Without the first 0.8 s that pace is reading. Should a steady pace end a skim?
3. **A mistake can stay on screen without end.** Correct the strip on screen, and fail each download of its sharp image. After 10 minutes the old picture is still drawn, and the corrected rough image was never asked for. This is NOTES.md's first open question.
4. **A corrected strip is blank after the window is hidden,** even with the budget nearly free. Correct the strip on screen, hide the window and show it again. This is NOTES.md's second open question.
5. **A drag costs far more than README.md's times for a report.** Dragging through half of 200,000 strips in 2 s, at 60 reports a second, takes 40 microseconds a report with the demo's strips, and 5 ms with strips of 20 pixels. At 144 a second, the thin strips take 12 ms, which is more than a frame. At 1,000 a second they take 18 ms, so the program falls over 20 s behind.

These gaps were settled before, and are still as described:
- The screen shares the line with sharp guesses. In the demo's reader on 1 Mbit/s, a jump to strip 4 after 3 s at the top has 40 blank frames, against 17 with no prefetching.
- The screen can take every connection. With strips of 300 pixels on 1 Mbit/s, at a screen a second, 95% of frames have a blank strip with 4 connections, and none with 6. README.md's one spare connection isn't always enough: strips of 150 pixels, nine on screen, still have 14% with 10 connections, and none with 11.
- A strip whose sharp picture is larger than the budget arrives blank on a fast line, though its rough one would fit.
- A decode that's running when its episode is locked is still shown.

## 2027-01-07, a second look, at 6015dbb
The code is the same as in the review above, so its two bugs are still open. That review tried the rules that must always hold. This one tried the rules that are only tested, and the ways in which a real program would use the library. I called a release build from C++, and tried:
- 30,000 random sessions, with each report judged by NOTES.md: which download starts first, which gives way and how many, when a sharp one holds back, which picture is released, whether room is made for a coming strip, and `decode` against `sharpen`. None broke a rule.
- 600 simulated readers, with one thing changed at a time. More memory or more decoders never added a blank frame, and a different starting time or place changed no count. More connections did add some (item 3 below).
- A line that slows down, files that come from a cache at first, slow decoders, paging with a small budget, and a window whose height wavers by a row. Only paging had blank frames, for as long as a decode takes, with 13 MB or less.
- Eight prefetchers in eight threads at once, and a caller with floating-point traps and another rounding mode. The orders were the same. Memory stayed level over 12,000 prefetchers, and reports didn't slow down in reading all of 200,000 strips. README.md's `release` command works.

The defaults are those above. "The demo's reader" has strips of 1,280 pixels, a window of 1,080 and the demo's networks.

### Bug 3 (minor). A skim goes on for seconds after the reader has slowed to a crawl
- **Input.** Open the window at the top, and settle. Scroll down 1,600 every 16 ms, 60 times, as in a drag of the scroll bar. Then scroll down 3 every 16 ms, which is 0.19 screens a second, as when auto-scroll takes over again. Settle each time.
- **The right answer.** The mode is soon `reading`, and the screen is sharpened. NOTES.md says that a skim "ends below 0.8" screens a second. A second after the drag, strip 100 is 15 s away.
- **What it did.** The mode stays `skimming` for 4.6 s, and the screen is rough all that time, though downloads take no time. A second after the drag, `seconds_until(100)` is 0.12. A reader who stops dead has a sharp screen after 0.4 s.
- The faster the skim was, the longer this lasts: 1.3 s after steps of 64, 3.2 s after steps of 400 and 5.2 s after steps of 4,000. Some delay is fair, but NOTES.md gives none. This differs from item 2 above, where the pace never falls below 0.8.

### For the owner to decide
Each of these follows the rules as they're written, and could still hurt a reader.
1. **A line that's a little too slow for the sharp images is filled with ones that are thrown away.** The demo's reader goes down at 700 pixels a second on 1 Mbit/s for two minutes. That downloads 15.0 MB, of which 13.5 MB is in downloads that are canceled. One strip of 66 gets its sharp file, and every frame is rough, though the line could carry about 85% of the sharp images. Files of 1 MB do the same on 5 Mbit/s, at 1,000 pixels a second. Should a sharp image start if it can't arrive before its strip has gone?
2. **An image that can't be decoded is downloaded for as long as the window is open.** Rest at the top for an hour on 50 Mbit/s, and fail each decode of strip 2's sharp image. That downloads 113 MB. If no sharp image decodes, as with a format that the program lacks, and there are 8 landings, it's 1.3 GB in the hour. NOTES.md says "without end", and the program has no report for a failure that will last. Should the library give up, or wait longer, when it's the decode that fails?
3. **Landings and spare connections slow the first screen.** Open the demo's reader on 1 Mbit/s, with 8 landings at 500 rows below strips 10, 25, 40 and so on. With 4 connections the screen is sharp after 4.7 s, against 2.8 s with no landings. With 16, it's also blank for 2.1 s, against 0.6 s with no landings and 0.3 s with no prefetching. Even without landings, the simulated readers on that line had 402 blank frames with 16 connections, and 53 with 4. README.md says that guesses share the bandwidth, but its only advice is to allow more connections. Should landings' rough images wait for the screen?
4. **A late report from the last series is taken for the new one's job.** NOTES.md says to make a new prefetcher for another series, and each counts its tickets from 1. Open one at 40,000 and finish ticket 1, so that ticket 5 is a decode. Replace it, open the new one at the top, and finish its ticket 1. Now report the old ticket 5, and the answer is to `show` strip 0, whose decode hasn't finished. Nothing cancels the old jobs, and README.md doesn't say that the program has to drop their reports, which are harmless everywhere else.
5. **Skimming in flicks costs six times the data if the pauses are half a second.** The demo's reader flicks 3,000 pixels in 0.2 s, again and again for a minute, on 5 Mbit/s. With pauses of 0.3 s that takes 4.6 MB and 290 requests. With pauses of 0.5 s it takes 26.8 MB and 689 requests, of which 417 are canceled, since each pause ends the skim. Every frame is rough either way. Should it take longer to end a skim that keeps coming back?
6. **A click on a near landing starts a skim.** Name the top of strip 80, rest at 77,000, jump there, and read on at 500 pixels a second on 5 Mbit/s. That's a skim for 2.1 s, and 186 frames are rough. From one row higher it's a fresh start, and 75 are. Only a move of more than three screens is a jump, but "next episode" is often clicked from nearer than that. Should any move from rest to a landing's exact row be a click?
