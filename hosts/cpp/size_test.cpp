// Reads through very large comics, and checks that a report takes a small part of a frame.
#include <cstdio>
#include <ctime>
#include <set>

#include "check.hpp"
#include "prefetcher.hpp"

using namespace comic;

namespace {

// Scrolls down from the middle of the page for 3,000 frames, on a network and a decoder that take
// no time. Returns the microseconds of processor time that a report took.
double read_through(const char* name, int episodes, std::uint32_t strip_height,
                    std::uint64_t budget, int pixels_per_frame, int landing_count = 0,
                    bool has_corrections = false) {
  Prefetcher prefetcher({budget, 6, 2});
  Time now{};
  std::set<Ticket> running;
  long reports = 0, shown = 0;
  auto obey = [&](const Orders& orders) {
    reports++;
    for (const Order& order : orders) {
      if (order.action == Action::show) {
        shown++;
      } else if (order.action == Action::cancel) {
        running.erase(order.ticket);
      } else if (order.action != Action::release) {
        running.insert(order.ticket);
      }
    }
  };

  std::uint32_t pixels = 800 * strip_height;
  StripSize strip{strip_height, {pixels / 64, pixels / 4}, {pixels / 4, pixels * 4}};
  auto start = std::clock();
  for (int episode = 0; episode < episodes; episode++) {
    obey(prefetcher.add_episode(std::vector<StripSize>(200, strip), false, now));
  }

  std::vector<Landing> landings;
  for (int i = 0; i < landing_count; i++) landings.push_back({episodes * 200 / landing_count * i, 7});
  obey(prefetcher.landings(landings, now));

  std::int64_t middle = std::int64_t{episodes} * 200 * strip_height / 2;
  for (std::int64_t frame = 0; frame < 3000; frame++) {
    now += std::chrono::milliseconds(16);
    obey(prefetcher.scrolled({middle + frame * pixels_per_frame, 1080}, now));
    if (has_corrections) {
      // In turn, each strip from the top of the screen to two screens below that.
      std::int64_t row = middle + frame * pixels_per_frame + frame * strip_height % 2160;
      obey(prefetcher.corrected(row / strip_height, now));
    }
    while (!running.empty()) obey(prefetcher.finished(running.extract(running.begin()).value(), now));
    CHECK(prefetcher.offscreen_bytes() <= budget);
  }

  double micros = 1e6 * (std::clock() - start) / CLOCKS_PER_SEC / reports;
  std::printf("%-38s %6.1f microseconds a report\n", name, micros);
  CHECK(shown >= 3000 * pixels_per_frame / strip_height && micros < 2000);
  return micros;
}

}  // namespace

int main() {
  double short_page = read_through("2,000 strips, 64 MB", 10, 1280, 64'000'000, 10);
  double long_page = read_through("200,000 strips, 64 MB", 1000, 1280, 64'000'000, 10);

  // A report that looked at every strip above or below could still fit in a frame.
  CHECK(long_page < 20 * short_page);

  read_through("a long skim that keeps every picture", 1000, 1280, UINT64_MAX, 800);
  read_through("strips of 20 pixels, 16 MB", 1000, 20, 16'000'000, 20);

  read_through("200,000 strips, 8 landings", 1000, 1280, 64'000'000, 10, 8);
  read_through("the long skim, 8 landings", 1000, 1280, UINT64_MAX, 800, 8);
  read_through("strips of 20 pixels, 8 landings", 1000, 20, 16'000'000, 20, 8);

  read_through("the long skim, with corrections", 1000, 1280, UINT64_MAX, 800, 0, true);
  read_through("strips of 20 pixels, with corrections", 1000, 20, 16'000'000, 20, 0, true);
}
