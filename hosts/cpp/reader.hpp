// A small comic reader, with a simulated network and decoder. `obey` is the part to copy.
#pragma once

#include <algorithm>
#include <map>
#include <set>

#include "check.hpp"
#include "prefetcher.hpp"

namespace comic {

struct Network {
  double bytes_per_ms;
  int round_trip_ms;
};

// Scrolling at a steady speed for a while. A negative speed is upward.
struct Gesture {
  int pixels_per_second;
  int ms;
};

// What the person saw after the first second, and what the whole session cost.
struct Tally {
  int frames = 0;
  int blank_frames = 0;
  int rough_frames = 0;
  // The jumps whose first frame had a blank strip, and those whose first frame had a rough one.
  int blank_arrivals = 0;
  int rough_arrivals = 0;
  double bytes_downloaded = 0;
};

class Reader {
 public:
  static constexpr int frame_ms = 16;

  // Strips of 800 by 1280 pixels, whose previews are a quarter as wide and high.
  static constexpr StripSize strip{1280, {15'000, 200 * 320 * 4}, {250'000, 800 * 1280 * 4}};
  static constexpr int episode_strips = 80;

  // The page has `free_episodes`, and then one that's locked.
  Reader(Limits limits, Network network, int free_episodes)
      : prefetcher_(limits), limits_(limits), network_(network),
        free_strips_(free_episodes * episode_strips) {
    for (int episode = 0; episode <= free_episodes; episode++) {
      std::vector<StripSize> strips(episode_strips, strip);
      obey(prefetcher_.add_episode(strips, episode == free_episodes, now()));
    }
    obey(prefetcher_.scrolled(view_, now()));
  }

  void play(Gesture gesture) {
    auto start = view_.top;
    for (std::int64_t ms = 1; ms <= gesture.ms; ms++) {
      ms_++;
      run_network();
      run_decoder();
      if (ms_ % frame_ms != 0) continue;

      // Reporting the viewport on every frame does the work of `tick` too.
      view_.top = start + gesture.pixels_per_second * ms / 1000;
      obey(prefetcher_.scrolled(view_, now()));
      draw();
    }
  }

  void name_landings(const std::vector<Landing>& landings) {
    obey(prefetcher_.landings(landings, now()));
  }

  void jump_to(Landing landing) {
    view_.top = landing.strip * strip.height + landing.rows;
    obey(prefetcher_.scrolled(view_, now()));

    Tally before = tally_;
    draw();
    tally_.blank_arrivals += tally_.blank_frames - before.blank_frames;
    tally_.rough_arrivals += tally_.rough_frames - before.rough_frames;
  }

  // A real reader deletes the strip's files first.
  void correct(std::int64_t number) {
    if (pictures_.count(number)) outdated_.insert(number);
    obey(prefetcher_.corrected(number, now()));
  }

  bool has_outdated_picture() const { return !outdated_.empty(); }

  void change_network(Network network) { network_ = network; }

  const Tally& tally() const { return tally_; }

 private:
  static constexpr double decoded_bytes_per_ms = 200'000;

  struct Job {
    Order order;
    double bytes_left;
    std::int64_t first_byte_ms;
  };

  void obey(const Orders& orders) {
    for (const Order& order : orders) {
      auto size = size_of(order.quality);
      switch (order.action) {
        case Action::fetch:
          CHECK(order.strip < free_strips_);
          downloads_[order.ticket] = {order, double(size.file_bytes), ms_ + network_.round_trip_ms};
          break;
        case Action::decode:
        case Action::sharpen:
          decodes_[order.ticket] = {order, double(size.decoded_bytes), ms_};
          break;
        case Action::show:
          CHECK(!pictures_.count(order.strip) || pictures_[order.strip] == Quality::rough ||
                (outdated_.count(order.strip) && order.quality == Quality::sharp));
          pictures_[order.strip] = order.quality;
          outdated_.erase(order.strip);
          break;
        case Action::release:
          CHECK(!is_visible(order.strip) && pictures_.erase(order.strip) == 1);
          outdated_.erase(order.strip);
          break;
        case Action::cancel:
          CHECK(downloads_.erase(order.ticket) + decodes_.erase(order.ticket) == 1);
          break;
      }
    }

    CHECK(offscreen_bytes() <= limits_.offscreen_bytes);
  }

  // The downloads that are past their round trip share the bandwidth equally.
  void run_network() {
    std::vector<Job*> flowing;
    for (auto& [ticket, job] : downloads_) {
      if (job.first_byte_ms <= ms_) flowing.push_back(&job);
    }
    for (Job* job : flowing) {
      double bytes = std::min(job->bytes_left, network_.bytes_per_ms / flowing.size());
      job->bytes_left -= bytes;
      tally_.bytes_downloaded += bytes;
    }
    report_finished(downloads_);
  }

  void run_decoder() {
    for (auto& [ticket, job] : decodes_) job.bytes_left -= decoded_bytes_per_ms;
    report_finished(decodes_);
  }

  // Each report can cancel other jobs, so the search starts again after it.
  void report_finished(std::map<Ticket, Job>& jobs) {
    auto is_done = [](const auto& entry) { return entry.second.bytes_left <= 0; };
    for (;;) {
      auto done = std::find_if(jobs.begin(), jobs.end(), is_done);
      if (done == jobs.end()) return;
      Ticket ticket = done->first;
      jobs.erase(done);
      obey(prefetcher_.finished(ticket, now()));
    }
  }

  // Nothing can be ready when the comic has only just been opened, so those frames don't count.
  void draw() {
    if (ms_ <= 1000) return;
    bool has_blank = false, has_rough = false;
    for (std::int64_t number = 0; number < free_strips_; number++) {
      if (!is_visible(number)) continue;
      auto picture = pictures_.find(number);
      has_blank |= picture == pictures_.end();
      has_rough |= picture != pictures_.end() && picture->second == Quality::rough;
    }
    tally_.frames++;
    tally_.blank_frames += has_blank;
    tally_.rough_frames += has_rough;
  }

  std::uint64_t offscreen_bytes() const {
    std::uint64_t bytes = 0;
    for (auto [number, quality] : pictures_) {
      if (!is_visible(number)) bytes += size_of(quality).decoded_bytes;
    }
    for (const auto& [ticket, job] : decodes_) {
      if (!is_visible(job.order.strip)) bytes += size_of(job.order.quality).decoded_bytes;
    }
    return bytes;
  }

  bool is_visible(std::int64_t number) const {
    return number * strip.height < view_.top + view_.height && view_.top < (number + 1) * strip.height;
  }

  static comicscroll_ImageSize size_of(Quality quality) {
    return quality == Quality::sharp ? strip.sharp : strip.rough;
  }

  Time now() const { return Time{std::chrono::milliseconds(ms_)}; }

  Prefetcher prefetcher_;
  Limits limits_;
  Network network_;
  std::int64_t free_strips_;
  std::int64_t ms_ = 0;
  Viewport view_{0, 1080};
  std::map<Ticket, Job> downloads_, decodes_;
  std::map<std::int64_t, Quality> pictures_;
  // The strips whose pictures are from before a correction. Only the checks need this.
  std::set<std::int64_t> outdated_;
  Tally tally_;
};

}  // namespace comic
