// Checks that each call of the C++ class reaches the library, and that its answer comes back whole.
#include "check.hpp"
#include "prefetcher.hpp"

using namespace comic;
using namespace std::chrono_literals;

namespace {

const Time start{};
const Limits on_demand{100, 0, 1};
const StripSize strip{1000, {10'000, 100}, {200'000, 1000}};

bool is_only(const Orders& orders, Action action, std::int64_t number, Quality quality) {
  return orders.size() == 1 && orders[0].action == action && orders[0].strip == number &&
         orders[0].quality == quality;
}

template <class Call>
bool is_refused(Call call) {
  try {
    (void)call();
  } catch (const std::invalid_argument&) {
    return true;
  }
  return false;
}

void a_lock_holds_back_a_strip() {
  Prefetcher prefetcher(on_demand);
  CHECK(prefetcher.add_episode({strip}, false, start).empty());
  CHECK(prefetcher.add_episode({strip}, true, start).empty());
  CHECK(prefetcher.scrolled({1000, 1000}, start).empty());
  CHECK(is_only(prefetcher.unlocked(1, start), Action::fetch, 1, Quality::rough));
  CHECK(is_only(prefetcher.locked(1, start), Action::cancel, 1, Quality::rough));
}

void a_failure_is_tried_again_in_time() {
  Prefetcher prefetcher(on_demand);
  CHECK(prefetcher.add_episode({strip}, false, start).empty());
  auto rough = prefetcher.scrolled({0, 1000}, start);
  auto sharp = prefetcher.failed(rough.at(0).ticket, start);
  CHECK(is_only(sharp, Action::fetch, 0, Quality::sharp));
  CHECK(prefetcher.failed(sharp[0].ticket, start).empty());
  CHECK(prefetcher.tick(start + 249ms).empty());
  CHECK(is_only(prefetcher.tick(start + 250ms), Action::fetch, 0, Quality::rough));
}

void a_picture_is_shown_kept_and_released() {
  Prefetcher prefetcher(on_demand);
  CHECK(prefetcher.add_episode({strip}, false, start).empty());
  auto fetch = prefetcher.scrolled({0, 1000}, start);
  auto next = prefetcher.finished(fetch.at(0).ticket, start);
  CHECK(next.size() == 2 && next[0].action == Action::decode);
  CHECK(is_only(prefetcher.finished(next[0].ticket, start), Action::show, 0, Quality::rough));

  auto sharpen = prefetcher.finished(next[1].ticket, start);
  CHECK(is_only(sharpen, Action::sharpen, 0, Quality::sharp));
  CHECK(is_only(prefetcher.scrolled({0, 0}, start), Action::cancel, 0, Quality::sharp));
  CHECK(prefetcher.offscreen_bytes() == 100);

  StripSize larger = strip;
  larger.rough.decoded_bytes = 101;
  CHECK(is_only(prefetcher.resized(0, {larger}, {0, 0}, start), Action::release, 0, Quality::rough));
}

void scrolling_sets_the_mode() {
  Prefetcher prefetcher(on_demand);
  CHECK(prefetcher.scrolled({1000, 1000}, start).empty() && prefetcher.mode() == Mode::reading);
  CHECK(prefetcher.scrolled({500, 1000}, start + 1s).empty());
  CHECK(prefetcher.mode() == Mode::looking_back);
  CHECK(prefetcher.scrolled({3000, 1000}, start + 2s).empty());
  CHECK(prefetcher.mode() == Mode::skimming);
}

void a_strip_has_an_estimate() {
  Prefetcher prefetcher(on_demand);
  CHECK(prefetcher.add_episode({strip, strip, strip}, true, start).empty());
  CHECK(!prefetcher.seconds_until(0));
  CHECK(prefetcher.scrolled({1, 1000}, start).empty());
  CHECK(prefetcher.seconds_until(0) == 0.0 && prefetcher.seconds_until(2) == 4.0);
  CHECK(!prefetcher.seconds_until(-1) && !prefetcher.seconds_until(3));
}

void a_resize_moves_the_strips() {
  Prefetcher prefetcher(on_demand);
  CHECK(prefetcher.add_episode({strip, strip}, false, start).empty());
  StripSize thin = strip;
  thin.height = 10;
  CHECK(is_only(prefetcher.resized(0, {thin}, {10, 500}, start), Action::fetch, 1, Quality::rough));
}

void a_jump_to_a_landing_ends_a_skim() {
  Prefetcher prefetcher(on_demand);
  CHECK(prefetcher.add_episode(std::vector<StripSize>(20, strip), true, start).empty());
  CHECK(prefetcher.landings({{15, 0}, {10, 500}}, start).empty());
  CHECK(is_refused([&] { return prefetcher.landings({{20, 0}}, start); }));
  CHECK(is_refused([&] { return prefetcher.landings({{0, -1}}, start); }));
  CHECK(is_refused([&] { return prefetcher.landings(std::vector<Landing>(9), start); }));

  CHECK(prefetcher.scrolled({0, 1000}, start).empty());
  CHECK(prefetcher.scrolled({2000, 1000}, start).empty() && prefetcher.mode() == Mode::skimming);
  CHECK(prefetcher.scrolled({10'500, 1000}, start).empty() && prefetcher.mode() == Mode::reading);
  CHECK(prefetcher.landings({}, start).empty());
  CHECK(prefetcher.scrolled({15'000, 1000}, start).empty() && prefetcher.mode() == Mode::skimming);
}

void a_correction_replaces_a_download() {
  Prefetcher prefetcher(on_demand);
  CHECK(prefetcher.add_episode({strip, strip}, false, start).empty());
  auto fetch = prefetcher.scrolled({1000, 1000}, start);
  CHECK(prefetcher.corrected(0, start).empty());
  CHECK(is_refused([&] { return prefetcher.corrected(2, start); }));
  CHECK(is_refused([&] { return prefetcher.corrected(-1, start); }));

  auto again = prefetcher.corrected(1, start);
  CHECK(again.size() == 2 && again[0].action == Action::cancel && again[1].action == Action::fetch);
  CHECK(again[0].ticket == fetch.at(0).ticket && again[1].strip == 1);
  CHECK(prefetcher.finished(fetch[0].ticket, start).empty());
}

void a_mistake_throws_and_leaves_the_prefetcher_usable() {
  Prefetcher prefetcher(on_demand);
  CHECK(is_refused([&] { return prefetcher.unlocked(0, start); }));
  CHECK(is_refused([&] { return prefetcher.resized(-1, {strip}, {0, 1000}, start); }));
  CHECK(is_refused([&] { return prefetcher.add_episode({StripSize{}}, false, start); }));
  CHECK(prefetcher.finished(-7, start).empty());
  CHECK(prefetcher.add_episode({}, false, start).empty());
  CHECK(prefetcher.add_episode({strip}, false, start).empty());
  CHECK(is_only(prefetcher.scrolled({0, 1000}, start), Action::fetch, 0, Quality::rough));
}

// Opens the window at the strip, and finishes its download. Returns the ticket of its decode.
Ticket start_decoding(Prefetcher& prefetcher, std::int64_t number) {
  StripSize demo{1000, {15'000, 256'000}, {250'000, 4'096'000}};
  for (int episode = 0; episode < 2; episode++) {
    CHECK(prefetcher.add_episode(std::vector<StripSize>(80, demo), false, start).empty());
  }
  Order fetch = prefetcher.scrolled({number * 1000, 1000}, start).at(0);
  Order decode = prefetcher.finished(fetch.ticket, start).at(0);
  CHECK(decode.action == Action::decode && decode.strip == number);
  return decode.ticket;
}

void a_late_report_from_the_last_series_is_ignored() {
  Prefetcher first({64'000'000, 4, 2});
  Ticket late = start_decoding(first, 40);
  Prefetcher second({64'000'000, 4, 2});
  Ticket own = start_decoding(second, 0);
  CHECK(second.finished(late, start).empty());
  CHECK(second.failed(late, start).empty());
  CHECK(is_only(second.finished(own, start), Action::show, 0, Quality::rough));
}

}  // namespace

int main() {
  a_lock_holds_back_a_strip();
  a_failure_is_tried_again_in_time();
  a_picture_is_shown_kept_and_released();
  scrolling_sets_the_mode();
  a_strip_has_an_estimate();
  a_resize_moves_the_strips();
  a_jump_to_a_landing_ends_a_skim();
  a_correction_replaces_a_download();
  a_mistake_throws_and_leaves_the_prefetcher_usable();
  a_late_report_from_the_last_series_is_ignored();
}
