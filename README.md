# Comic Scroll Prefetcher

A library for a C++ comic reader. You report scrolling, strip sizes and finished work. It tells steady reading from skimming or looking back, estimates when each strip will appear, prepares the places that the reader may jump to, and answers each report with orders to fetch, decode, sharpen or release strips. You keep the network, the decoder, the screen and the clock.

## Using it
Save this as first.cpp:

```cpp
#include <cstdio>
#include "prefetcher.hpp"

int main() {
  // 64 MB for pictures that are off screen, 4 connections and 2 decoders.
  comic::Prefetcher prefetcher({64'000'000, 4, 2});
  auto now = std::chrono::steady_clock::now();

  auto obey = [](const comic::Orders& orders) {
    for (const comic::Order& order : orders) {
      if (order.action == comic::Action::fetch) std::printf("fetch strip %d\n", int(order.strip));
    }
  };

  // A strip's height, and then its file bytes and decoded bytes when rough and when sharp.
  comic::StripSize strip{1280, {15'000, 256'000}, {250'000, 4'096'000}};
  obey(prefetcher.add_episode({strip, strip}, /*is_locked=*/false, now));
  obey(prefetcher.add_episode({strip, strip}, /*is_locked=*/true, now));
  obey(prefetcher.scrolled({/*top=*/0, /*height=*/1080}, now));
}
```

```sh
stet build --lib c comicscroll.stet -o dist/c
c++ -std=c++17 -O2 -Idist/c -Ihosts/cpp first.cpp dist/c/libcomicscroll.a -pthread -o dist/first
dist/first
```

It fetches strips 0 and 1, and leaves the locked ones alone. For a build to ship, write `release` in place of `build`. hosts/cpp/reader.hpp is a whole caller, which carries out every order:

| Order | What you do |
|-|-|
| `fetch` | Download the strip at that quality, and keep the file. Report the ticket as `finished` or `failed`. |
| `decode`, `sharpen` | Decode that file into a new picture, and don't draw it yet. Report the ticket likewise. `sharpen` means that the strip has a rough picture, or is getting one, or still has a picture from before a correction. In that last case the new one may be rough too. |
| `show` | Draw the strip with that ticket's picture from now on, and free the one that it replaces. |
| `release` | Free the strip's picture, and keep its files. |
| `cancel` | Stop that ticket's job, and throw away what it made. If you report it anyway, that's ignored. |

- Call from one thread at a time, and carry out a report's orders, first to last, before the next report.
- Report `scrolled` before you draw at a new position, and `tick` about ten times a second while nothing else happens. A height of 0 means that the window is hidden. All pictures then count against the budget, so give it room for a screenful if the window should come back with no blank strip.
- Keep all 64 bits of a ticket. No two prefetchers in a run share one, so a late report from the last series is ignored too. If you bypass the C++ class, give `comicscroll_Prefetcher_new` a different serial number each time.
- Episodes and strips are numbered from 0 as they're added. Sizes may be estimates, which `resized` corrects.
- Report `locked` and `unlocked` as access changes. Time out stalled downloads yourself, and report them as `failed`.
- Report `landings` with up to 8 places that the reader may jump to, likeliest first, such as the next episode or a bookmark. Each is a strip and the rows below its top, so `prefetcher.landings({{80, 0}, {40, 500}}, now)` names two. A screenful of each is prepared with the connections, decoders and memory that reading leaves. The list stays until you replace it, even after a jump, and a move only counts as a click if it's of more than a screen, and to the exact row.
- Report `corrected` when a strip's images have changed, as in `prefetcher.corrected(40, now)`. Delete its files at both qualities before you carry out that report's orders, and see that no cache of yours serves them again. Its outdated picture is released at once, unless it's on screen. There it stays until you're told to `show` the corrected one, or it leaves the screen or the window is hidden. If its sizes changed too, report `resized` as well.
- Allow more connections than there are strips on screen at once. A download for a strip on screen, sharp or rough, never gives way to a guess. So with very few connections the screen may take them all, and strips can still arrive blank.
- Give the budget room for at least the largest strip's sharp and rough pictures together. A strip whose best file doesn't fit is only decoded once it's on screen, so it can arrive blank. A landing needs that room too, beside the coming strips and the landings before it.
- `mode()`, `seconds_until(strip)` and `offscreen_bytes()` say what the library makes of it all.

## The demo
```sh
c++ -std=c++17 -O2 -Idist/c hosts/cpp/demo.cpp dist/c/libcomicscroll.a -pthread -o dist/demo
dist/demo
```
It plays four kinds of reader on simulated networks of 1, 5 and 50 Mbit/s. After the opening second, 1% to 43% of frames have a blank strip without prefetching, and none do with it. That costs 10% to 32% more data for someone who reads, and up to twice as much for someone who skims.

It also plays a reader who clicks "next episode" six times, straight from reading or after lingering for 15 s. The landings are that episode and a bookmark that's never used.

| Network | Blank time for each jump, without and with landings | The first frame with landings | More data |
|-|-|-|-|
| 1 Mbit/s | 0.64 s and 0.22 s | rough, or sharp after lingering | 1%, or 26% with lingering |
| 5 Mbit/s | 0.18 s and none | sharp | 17% to 20% |
| 50 Mbit/s | 0.05 s and none | sharp | 12% to 14% |

Without landings, the first frame is always blank. The 0.22 s that's left is the strip below the landing, which this reader reaches in 0.4 s. Naming a second landing one screen down removes it. Landings do little for the rough frames that follow a jump, which last about a second at 5 Mbit/s either way. At 1 Mbit/s, where this reader outruns the sharp images, there are 6% to 17% more of those. Each landing's strip also takes a picture's worth of the budget from the strips that have been read.

## What's proved
These rules hold after every report, whatever the reports were (rules.stet). They use a few words:
- A *guess* is work for a strip that's off screen. *Ahead* is the side of the screen that the reader is moving toward, and *behind* is the other side.
- A strip is *coming* if it's off screen and the library expects it within 12 s, or 6 s in looking back and 3 s in a skim. It's proved that this includes what's less than three screens ahead, or half of that in a skim.
- A *landing's strips* are those that a window there would show, apart from any that are on screen or coming.
- An *outdated picture* is one from before its strip was corrected.

Three exceptions are shared. Nothing is fetched or decoded for a locked strip, even where a rule below promises that work. An image that has failed isn't downloaded until its wait is over. And the rules that keep a picture or a decode don't protect one from before a correction, except that no picture on screen is released.

### The screen
- **The screen comes first.** No guess is ordered before work for a strip on screen. When more connections or decoders are in use than their limit, no guess holds one. Guesses within the limit still share the network's bandwidth with the screen.
- **A strip on screen always has its next step under way.** Its best file is decoded or being decoded. With no file, its rough image is being downloaded, or the sharp one while the rough one waits out a failure. With just a rough file, the sharp image is being downloaded, except in a skim. The same goes for a strip with an outdated sharp picture and no file, whose rough image isn't ordered.
- **Work for a strip on screen never gives way.** Its download is only canceled if the strip is locked, is corrected or has a file that's as good. Its decode is only canceled if it's rough and the sharp picture is being shown.
- **A strip on screen is never released.**
- **A sharp picture is never replaced by a rough one,** even after a correction. A decode is always of the strip's best file.

### Memory
- **Pictures that are off screen fit their budget,** counting decodes that are still running, and `offscreen_bytes()` is their total. A picture is only released if it wouldn't fit beside those that are left.
- **A hidden window keeps your place.** The strips that were on screen get the budget first, from the top down. One of them only loses its picture or its decode if that wouldn't fit beside what's kept for itself and those above it. A decode may also be canceled if those strips have every decoder, or if it's rough and the sharp picture is being shown.

### Coming strips
- **What's coming is fetched.** A coming strip's next image is being downloaded, as for a strip on screen, unless every connection is taken. A sharp image may also wait for the screen's downloads, or leave the last of several connections free.
- **A strip only skips its rough image when there's time.** By the library's estimates, the sharp one alone must arrive in half the time that's left. The screen must have its sharp files too, and the reader mustn't be skimming.
- **A rough image ahead doesn't wait for a sharp guess that matters less.** While a sharp guess is being downloaded behind the reader, or farther ahead, a coming strip ahead that has no file has its rough image downloading too, unless it's skipping that.
- **What's coming is decoded, if there's memory to spare.** A coming strip's best file is decoded if a decoder is free and its picture fits beside all those that are already held. A strip behind may wait until the page is at rest, and any may wait while a report releases a picture or cancels a decode. Making room in a full budget is only proved while a landing would show a strip that's off screen, as below.

### Landings
- **A landing keeps no coming strip's rough image from a connection.** While a landing's strip is being downloaded, each coming strip that has no file has its rough image downloading too, unless it's skipping that.
- **A landing keeps no coming strip from the budget.** While a landing would show a strip that's off screen, the budget goes first to the coming strips, and then to the landings' strips, one by one. A picture that fits in its turn is kept, or is decoded, with the same waits as for a coming strip above. Its decode is only canceled if every decoder is taken, or if it's rough and the sharp picture is being shown.
- **Landings are fetched.** The next image of each landing's strip is being downloaded, unless every connection is taken. A sharp one may also wait for any other download, or for a skim to end.
- **A reader who rests has the landings ready, near or far.** When no job is running and a report outside a skim orders nothing, each landing's strip is drawn sharp. That takes a connection, a decoder, and room in its turn for the sharp picture beside any rough one that it has. The same goes for a coming strip that a landing would show, once the page is at rest. It only needs room beside the pictures of the coming strips.

### Locks, failures and corrections
- **A locked episode is never fetched or newly decoded,** and locking one cancels its downloads. A decode that's already running may still be shown.
- **An old failure causes no wait.** An image waits 0.25 seconds after its first failure, and twice as long after each one that follows, up to 8. Its seventh failed decode waits 16 seconds instead, and each later one twice as long, up to 512. A failed download never waits more than 8. All that starts over when the strip is shown at that quality or better, or is corrected, and at no other time.
- **Nothing from before a correction is decoded or newly shown.** That report forgets the strip's files, and cancels its downloads and decodes. An outdated picture is released by the first report that finds it off screen.
- **A reader who rests has the latest corrections.** When no job is running outside a skim, each strip on screen is drawn sharp, with a picture that was decoded since its latest correction. While its sharp image keeps failing, or it's locked, an outdated picture can stay.

### Repeated work
- **No report starts work over.** It never fetches an image that was being downloaded, or decodes one that had a picture or was being decoded, even if it cancels or releases that first. A corrected image counts as a new one. A later report may order the work again, and nothing limits how often: with a tight budget, a landing can be decoded again for each strip that's read.
- **Nothing is done twice at once.** No image has two downloads or two decodes running, and none is fetched when there's a file that's as good.

### The library's account
Those rules are about the library's own account of what you hold, which is proved to be the one that you'd keep (account.stet). So they hold on your screen as long as you carry out the orders.
- It has the sizes, episodes, locks, landings, viewport and time that you reported, and just the files that arrived and haven't failed or been corrected since. It also has which strips were on screen when the window was last shown, and which pictures are from before a correction.
- Its jobs are just those that were ordered and haven't ended or been canceled. Its pictures are just those that were shown and haven't been replaced or released. A decode is shown as soon as it finishes, and a late report of a ticket changes no job, picture or file by itself.
- Each job has a ticket of its own, and no order comes twice. Only a running job is canceled, only a picture that you have is released, and both come before any job starts.
- Prefetchers with different serial numbers never give out the same ticket, and neither takes the other's for a job of its own. That the C++ class gives each a different number is only tested.
- A report is refused just if it names a strip or an episode that isn't there, or has a strip with no height, more than 8 landings or one with rows below 0. Then it changes nothing.

## What's only tested
- The estimates that those proofs take as given: what counts as a skim or a rest, when a skim ends, which way the reader is going and how fast, and the network's speed. Also what `mode()` and `seconds_until` say of them. The constants were tried on simulated readers, and not on real ones.
- Who goes first when connections, decoders or memory are short: the soonest guesses start first, rough before sharp, and the farthest give way first, no more of them than are needed. In a hidden window, a strip's picture stays before its own decode does.
- That pictures which aren't needed are released to make room for a coming strip, when no landing would show a strip that's off screen, and that they then stay as long as NOTES.md says.
- That a sharp guess does hold back for the screen and the last connection, that a skim cancels sharp guesses but keeps a stand-in, and that a hidden window stops all downloads.
- For landings: that their strips are put in landing order, where they stand among the guesses for connections and decoders, and which download gives way first. Also that a sharp one does wait for an idle line, that nothing is canceled for one, and that a jump to one is a fresh start.
- That a correction doesn't count as scrolling, and that a skim holds back a corrected strip's sharp image.
- Whether a decode is called `decode` or `sharpen`.
- That the orders come to an end. Each proof is about one report, so generated sessions, with failures, corrections, mistakes and late reports, check that a reader who stops gets a sharp screen and sharp landings, and then no more orders.
- The C++ class, and speed. A report takes about 5 microseconds on a page of 200,000 strips, and more as more pictures are held, such as 50 with 2,000. Thin strips cost more, such as 150 if they're 20 pixels high, and that grows with the square of the strips on a screen. Eight landings about double those times, and can cost six times as much while thin strips are first prepared. A correction costs about as much as any other report. `resized` moves every strip below, which takes about 600 at the top of that page.

Five things are checked at run time, and would end the process: the page is under 2^56 pixels, a strip number that the library stored exists, the offscreen total fits in 64 bits, the counts of episodes and failed decodes don't overflow, and tickets don't run out. There are enough of those for 900 million prefetchers in a run, with 10 billion jobs each. If you bypass the C++ class, so would an unknown kind of event, or a time beyond 2^60 microseconds.
