# Comic Scroll Prefetcher

A library for a C++ comic reader. You report scrolling, strip sizes and finished work. It tells steady reading from skimming or looking back, estimates when each strip will appear, and answers each report with orders to fetch, decode, sharpen or release strips. You keep the network, the decoder, the screen and the clock.

## Using it
Save this as first.cpp:

```cpp
#include <cstdio>
#include "prefetcher.hpp"

int main() {
  // 64 MB for pictures that are off screen, 4 connections and 2 decoders.
  comic::Prefetcher prefetcher({64'000'000, 4, 2});
  auto now = std::chrono::steady_clock::now();

  auto obey = [](const comic::Orders& orders) {
    for (const comic::Order& order : orders) {
      if (order.action == comic::Action::fetch) std::printf("fetch strip %d\n", int(order.strip));
    }
  };

  // A strip's height, and then its file bytes and decoded bytes when rough and when sharp.
  comic::StripSize strip{1280, {15'000, 256'000}, {250'000, 4'096'000}};
  obey(prefetcher.add_episode({strip, strip}, /*is_locked=*/false, now));
  obey(prefetcher.add_episode({strip, strip}, /*is_locked=*/true, now));
  obey(prefetcher.scrolled({/*top=*/0, /*height=*/1080}, now));
}
```

```sh
stet build --lib c comicscroll.stet -o dist/c
c++ -std=c++17 -O2 -Idist/c -Ihosts/cpp first.cpp dist/c/libcomicscroll.a -pthread -o dist/first
dist/first
```

It fetches strips 0 and 1, and leaves the locked ones alone. For a build to ship, write `release` in place of `build`. hosts/cpp/reader.hpp is a whole caller, which carries out every order:

| Order | What you do |
|-|-|
| `fetch` | Download the strip at that quality, and keep the file. Report the ticket as `finished` or `failed`. |
| `decode`, `sharpen` | Decode that file into a new picture, and don't draw it yet. Report the ticket likewise. `sharpen` means that the strip has a rough picture, or is getting one. |
| `show` | Draw the strip with that ticket's picture from now on, and free the one that it replaces. |
| `release` | Free the strip's picture, and keep its files. |
| `cancel` | Stop that ticket's job, and throw away what it made. If you report it anyway, that's ignored. |

- Call from one thread at a time, and carry out a report's orders, first to last, before the next report.
- Report `scrolled` before you draw at a new position, and `tick` about ten times a second while nothing else happens. A height of 0 means that the window is hidden.
- Episodes and strips are numbered from 0 as they're added. Sizes may be estimates, which `resized` corrects.
- Report `locked` and `unlocked` as access changes. Time out stalled downloads yourself, and report them as `failed`.
- Allow more connections than there are strips on screen at once. A download for a strip on screen, sharp or rough, never gives way to a guess. So with very few connections the screen may take them all, and strips can still arrive blank.
- `mode()`, `seconds_until(strip)` and `offscreen_bytes()` say what the library makes of it all.

## The demo
```sh
c++ -std=c++17 -O2 -Idist/c hosts/cpp/demo.cpp dist/c/libcomicscroll.a -pthread -o dist/demo
dist/demo
```
It plays four kinds of reader on simulated networks of 1, 5 and 50 Mbit/s. After the opening second, 1% to 43% of frames have a blank strip without prefetching, and none do with it. That costs 10% to 30% more data for someone who reads, and up to twice as much for someone who skims.

## What's proved
These hold after every report, whatever the reports were (rules.stet):
- **The screen comes first.** No guess is ordered before work for a strip on screen, or holds a connection or a decoder when more are in use than the limit. An unlocked strip on screen is never left blank with nothing under way, or rough outside a skim, unless a failure is being waited out. How long that wait is, and what counts as a skim, are only tested.
- **A strip on screen is never released.**
- **Pictures that are off screen fit their budget,** counting decodes that are still running.
- **A sharp picture is never replaced by a rough one.**
- **A locked episode is never fetched,** and locking one cancels its downloads.
- **A rough image ahead never waits for a sharp one behind.** While a sharp image behind the reader is being downloaded, so is every rough image that's wanted ahead. Which images are wanted, which way the reader is going, and that the farthest give way first and no more than are needed, are only tested.
- **A download for a strip on screen never gives way.** It's only canceled if the strip is locked, or has a file that's as good.
- **No download is started over.** A report never orders an image that's being downloaded, even if it cancels that download first. That a skim leaves a sharp image running in place of a failed rough one is only tested.
- A report that's refused changes nothing.

They're about the library's own account, in which every job that's ordered is recorded, and none is dropped unless you're told or you reported its end. They hold on your screen as long as you carry out the orders.

## What's only tested
- That the sizes you report are the ones that are stored, and that the library's account matches a caller's, through generated sessions with failures and late reports.
- All the guessing: modes, estimates, the network's speed, the choice of quality, and which pictures are kept. Its constants were tried on simulated readers, and not on real ones.
- The C++ class, and speed. A report takes about 5 microseconds on a page of 200,000 strips, and more as more pictures are held, such as 35 with 2,000.

Three things are checked at run time, and would end the process: the page is under 2^56 pixels, a strip number that the library stored exists, and the offscreen total fits in 64 bits. If you bypass the C++ class, so would an unknown kind of event, or a time beyond 2^60 microseconds.
