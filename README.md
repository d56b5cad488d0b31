# Comic Scroll Prefetcher

This library helps a C++ comic reader to have each picture ready before it scrolls into view. A webcomic is one very tall page that's cut into strips, and each strip comes as a small *rough* image and a full *sharp* one. You report scrolling and finished work. The library works out when each strip will appear, and answers with orders to fetch, decode, show or release strips. You keep the network, the decoder, the screen and the clock.

## A first program
This program takes one strip from its first download to a sharp picture. It only pretends to do the jobs. Save it as first.cpp:

```cpp
#include <cstdio>
#include <set>
#include "prefetcher.hpp"

int main() {
  // 64 MB for pictures that are off screen, 4 connections and 2 decoders.
  comic::Prefetcher prefetcher({64'000'000, 4, 2});
  auto now = [] { return std::chrono::steady_clock::now(); };

  std::set<comic::Ticket> running;
  auto obey = [&](const comic::Orders& orders) {
    for (const comic::Order& order : orders) {
      const char* verb = "";
      switch (order.action) {
        case comic::Action::fetch: verb = "fetch"; running.insert(order.ticket); break;
        case comic::Action::decode: verb = "decode"; running.insert(order.ticket); break;
        case comic::Action::sharpen: verb = "sharpen"; running.insert(order.ticket); break;
        case comic::Action::cancel: verb = "cancel"; running.erase(order.ticket); break;
        case comic::Action::show: verb = "show"; break;
        case comic::Action::release: verb = "release"; break;
      }
      bool is_sharp = order.quality == comic::Quality::sharp;
      std::printf("%s strip %d %s\n", verb, int(order.strip), is_sharp ? "sharp" : "rough");
    }
  };

  // A strip's height, and then its file bytes and decoded bytes when rough and when sharp.
  comic::StripSize strip{1280, {15'000, 256'000}, {250'000, 4'096'000}};
  obey(prefetcher.add_episode({strip}, /*is_locked=*/false, now()));
  obey(prefetcher.add_episode({strip}, /*is_locked=*/true, now()));
  obey(prefetcher.scrolled({/*top=*/0, /*height=*/1080}, now()));

  // A real program reports each job when its download or its decode ends.
  while (!running.empty()) {
    comic::Ticket ticket = *running.begin();
    running.erase(ticket);
    obey(prefetcher.finished(ticket, now()));
  }
}
```

Build it and run it from this folder. For a build to ship, write `release` in place of `build`.

```sh
stet build --lib c comicscroll.stet -o dist/c
c++ -std=c++17 -O2 -Idist/c -Ihosts/cpp first.cpp dist/c/libcomicscroll.a -pthread -o dist/first
dist/first
```

Strip 0 is shown rough and then sharp. Strip 1 is in the locked episode, so it's left alone.

```text
fetch strip 0 rough
decode strip 0 rough
fetch strip 0 sharp
show strip 0 rough
sharpen strip 0 sharp
show strip 0 sharp
```

## In a real reader
Call from one thread at a time, and carry out a report's orders, first to last, before the next report. hosts/cpp/reader.hpp is a whole caller to copy from.

| Order | What you do |
|-|-|
| `fetch` | Download the strip at that quality, and keep the file. Report the ticket as `finished` or `failed`. |
| `decode`, `sharpen` | Decode that file into a new picture, don't draw it yet, and report the ticket likewise. `sharpen` means that the strip already has a picture, or is getting one. After a correction, the new one may be rough. |
| `show` | Draw the strip with that ticket's picture, and free the one that it replaces. |
| `release` | Free the strip's picture, and keep its files. |
| `cancel` | Stop that ticket's job, and throw away what it made. If you report it anyway, that's ignored. |

| Report | When you send it |
|-|-|
| `add_episode`, `resized` | Add each episode at the bottom of the page. Episodes and strips are numbered from 0. Sizes may be estimates, which `resized` replaces. |
| `scrolled`, `tick` | Send `scrolled` before you draw at a new position, and `tick` about ten times a second while nothing else happens. A height of 0 means that the window is hidden. |
| `finished`, `failed` | A job has ended. Keep all 64 bits of its ticket. Time out stalled downloads yourself. If a decode fails, or its file has gone, the image is downloaded again. |
| `locked`, `unlocked` | Access to an episode has changed. A locked strip keeps its picture, so covering it is your job. |
| `landings` | Name up to 8 places that the reader may jump to, likeliest first, and a screenful of each is prepared. `{{80, 0}, {40, 500}}` names the top of strip 80, and 500 rows below the top of strip 40. The list stays until you replace it. On a click, scroll to that exact row. |
| `corrected` | A strip's images have changed. Delete both its files, from every cache, before you carry out the orders. Its *outdated* picture stays on screen until the new one is shown. If its sizes changed, send `resized` too. |

`mode()` says whether the reader is reading, skimming or looking back, and `seconds_until(strip)` says when a strip is expected. NOTES.md has the finer rules.

To see what prefetching gains, run the demo:

```sh
c++ -std=c++17 -O2 -Idist/c hosts/cpp/demo.cpp dist/c/libcomicscroll.a -pthread -o dist/demo
dist/demo
```

It plays four kinds of reader on simulated lines of 1, 5 and 50 Mbit/s. After the opening second, 1% to 43% of frames have a blank strip without prefetching, and none do with it. That costs 10% to 32% more data in reading, and up to twice as much in skimming. A click on "next episode" always arrives blank without landings, and never with them, for 1% to 26% more data.

## What's proved
These promises hold after every report, whatever the reports were, as long as you carry out the orders. A *guess* is work for a strip that's off screen. A strip off screen is *coming* if it's expected within 12 s, or 6 s in looking back and 3 s in a skim.

### The screen
- **The screen comes first.** No guess is ordered before work for a strip on screen, or holds a connection or a decoder while more are in use than their limit.
- **A strip on screen always has its next step under way.** Its best file is decoded or being decoded, and its next image is being downloaded: first the rough one, and then the sharp one. A strip with an outdated sharp picture skips the rough one. The sharp one may wait for a skim to end, unless it's all that a blank strip can get.
- **Work for a strip on screen never gives way.** It's only canceled if the strip has something as good already, or if it's a download and the strip is locked.
- **A strip on screen is never released.**
- **A sharp picture is never replaced by a rough one,** even after a correction. A decode is always of the strip's best file.

### Memory
- **Pictures that are off screen fit their budget,** counting running decodes, and `offscreen_bytes()` is their total. A picture is only released if it wouldn't fit beside those that are left.
- **A hidden window keeps your place.** The strips that were on screen get the budget and the decoders first, from the top down. A rough decode is still canceled when the sharp picture is shown.

### Coming strips and landings
- **What's less than three screens ahead is always coming,** or half of that in a skim.
- **What's coming is fetched, and so are landings,** unless every connection is taken. A coming strip's sharp image may wait for the screen's downloads, or leave the last of several connections free. A landing's may wait for any download, and both may wait for a skim to end.
- **A coming strip's rough image doesn't wait for a landing's download.** Nor, if it's ahead, does it wait for a sharp guess that's behind the reader or farther ahead. It may be skipped outside a skim, if the screen has its sharp files and the strip's own sharp image should arrive in half the time that's left.
- **What's coming is decoded, and so are landings,** given a free decoder and room in the budget. A strip behind may wait until the page is at rest, and any may wait while a report releases a picture or cancels a decode.
- **A landing keeps no coming strip from the budget.** While a landing would show a strip that's off screen, the coming strips get the budget first, and then the landings' strips, one by one.
- **A reader who rests has the landings ready, near or far.** Once the page is at rest, outside a skim, and the jobs and orders have ended, each landing is drawn sharp. That takes a connection, a decoder, and room in its turn for each sharp picture beside any rough one.

### Locks, failures and corrections
- **A locked episode is never fetched or newly decoded,** and locking one cancels its downloads. A decode that's already running may still be shown.
- **An old failure causes no wait.** An image's failures are forgotten just when its strip is corrected, or is shown at that quality or better. Until then it waits 0.25 s after its first failure, and twice as long after each further one, up to 8 s. Its seventh failed decode waits 16 s instead, and each later one twice as long, up to 512 s.
- **Nothing from before a correction is decoded or newly shown.** That report forgets the strip's files and cancels its jobs. The outdated picture is released as soon as it's off screen, or the window is hidden.
- **A reader who rests has the latest corrections.** When no job is running outside a skim, each strip on screen is sharp and isn't outdated.

### The library's own account
- **No report starts work over, and nothing is done twice at once.** No image is fetched while it's being downloaded or has a file that's as good, or decoded while it has a picture or a decode, even if that report cancels or releases it first. A corrected image counts as a new one, and a later report may order the work again.
- **The library loses track of nothing.** It has just the page, files, jobs and pictures that your reports and its orders leave you with. It only cancels a running job or releases a picture that you have, and does so before any job starts. A decode is shown as soon as it finishes.
- **Each job has a ticket of its own,** even among prefetchers, if their serial numbers differ. So a late report is ignored, even one from the last series.
- **A refused report changes nothing.** One is refused just if it names a strip or an episode that isn't there, or has a strip with no height, more than 8 landings or one with rows below 0.

### Exceptions to all of those
No work is promised for a locked strip, or for an image that's waiting out a failure. The promises to keep a picture or a job don't cover one from before a correction, except that nothing on screen is released.

## What's only tested
- The estimates that the proofs take as given are only tested, on simulated readers. They are what counts as a skim, a jump or a rest, the reader's direction and speed, and the line's speed. So are `mode()` and `seconds_until`.
- The rest of who goes first is only tested, as NOTES.md gives it. That covers which guess starts first or gives way, when a sharp one holds back, and the order of the landings' strips. It also covers making room in a full budget when no landing has a strip off screen, and that a hidden window downloads nothing.
- Each proof is about one report, so it's only tested that the orders come to an end. Generated sessions check that a reader who stops gets a sharp screen and sharp landings, and then no more orders.
- The choice between `decode` and `sharpen`, the speed and the C++ class are only tested. That class gives each prefetcher its own serial number. If you call `comicscroll_Prefetcher_new` yourself, you have to do the same.

## Known limits
These figures are for the demo's simulated reader, with 64 MB, 4 connections and strips of 1,280 pixels, unless they say otherwise.

- **Files are never deleted to save space.** The library never orders that, so limit your cache yourself. If a decode then finds its file gone, report it as `failed`.
- **A line that's a little too slow wastes data.** Sharp downloads start, and are canceled once the reader has passed. Two minutes at 700 pixels a second on 1 Mbit/s download 15.1 MB, of which 13.5 MB is thrown away, and every frame is rough. At 600 pixels a second, nothing is thrown away.
- **Guesses share the line with the screen, so landings and spare connections slow the first screen.** On 1 Mbit/s it's sharp after 2.8 s, or 4.7 s with 8 landings. With those landings and 16 connections, it's also blank for 2.1 s in place of 0.6 s. A jump to a place that isn't a landing can be blank for longer than with no prefetching.
- **Thin strips need more connections.** The screen's downloads never give way, so allow at least two more than the most strips on screen at once. At a screen a second on 1 Mbit/s, strips of 300 pixels leave 98% of frames with a blank strip on 4 connections, and none on 6. Strips of 150 pixels need 11.
- **Skimming in flicks can cost nearly six times the data.** Each pause of 0.4 s ends the skim, and starts sharp downloads. A minute of flicks of 3,000 pixels on 5 Mbit/s takes 5.0 MB with pauses of 0.3 s, and 28.5 MB with pauses of 0.5 s.
- **A brisk reader stays rough after a skim,** for as long as the page keeps up 0.8 screens a second.
- **A drag over thin strips is slow.** A report usually takes under 5 microseconds, about 40 with 2,000 pictures held, and 130 with strips of 20 pixels. Eight landings about double that. But dragging through 100,000 strips in 2 s takes about 25 microseconds a report, and 4 ms with the thin strips. That's at 60 reports a second. At 144, the thin strips take 10 ms, which is more than a frame. `resized` moves every strip below, which takes 0.6 ms at the top of 200,000.
- **A small budget leaves strips blank.** A strip whose best file doesn't fit is only decoded once it's on screen. So allow for the largest strip's sharp and rough pictures together, for each landing beside the coming strips, and for a screenful while the window is hidden.
- **A tight budget repeats work.** With 32 MB and strips of 1,000 pixels, a minute's reading decoded one landing's strip 24 times.
- **The library never gives up on an image.** One that can't be decoded is downloaded 18 times in the first hour. While a corrected sharp image keeps failing, the outdated sharp picture stays on screen.
- **Episodes can only be added at the bottom.** To open one above, or another series, make a new prefetcher.
- **A few limits are checked at run time, and would end the process.** The page has to be under 2^56 pixels, and a run has tickets for 900 million prefetchers with 10 billion jobs each. The library also checks that its counts don't overflow, and that the strip numbers that it stored exist. If you bypass the C++ class, an unknown kind of event or a time beyond 2^60 microseconds ends the process too.
