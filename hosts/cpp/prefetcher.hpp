// The library as a C++17 class. comicscroll.h, which the build writes, documents each event, order
// and field. Use a Prefetcher from one thread at a time.
#pragma once

#include <atomic>
#include <chrono>
#include <cstdint>
#include <optional>
#include <stdexcept>
#include <vector>

// Otherwise the C types are hidden, and GCC warns about every class that holds one.
#ifndef STET_HIDES_NOTHING
#define STET_HIDES_NOTHING
#endif
#include "comicscroll.h"

namespace comic {

using Landing = comicscroll_Landing;
using Limits = comicscroll_Limits;
using StripSize = comicscroll_StripSize;
using Viewport = comicscroll_Viewport;
using Time = std::chrono::steady_clock::time_point;
using Ticket = std::int64_t;

enum class Quality { rough = comicscroll_Quality_rough, sharp = comicscroll_Quality_sharp };

enum class Action {
  fetch = comicscroll_Action_fetch,
  decode = comicscroll_Action_decode,
  sharpen = comicscroll_Action_sharpen,
  show = comicscroll_Action_show,
  release = comicscroll_Action_release,
  cancel = comicscroll_Action_cancel,
};

enum class Mode {
  reading = comicscroll_Mode_reading,
  skimming = comicscroll_Mode_skimming,
  looking_back = comicscroll_Mode_looking_back,
};

struct Order {
  Action action;
  Ticket ticket;
  std::int64_t strip;
  Quality quality;
};

using Orders = std::vector<Order>;

// Each report returns orders, which have to be carried out, first to last, before the next report.
// One that's refused throws std::invalid_argument, and changes nothing.
class Prefetcher {
 public:
  explicit Prefetcher(const Limits& limits) {
    comicscroll_Prefetcher_new(&limits, next_serial_++, &handle_);
  }
  ~Prefetcher() { comicscroll_drop_Prefetcher(&handle_); }
  Prefetcher(const Prefetcher&) = delete;
  Prefetcher& operator=(const Prefetcher&) = delete;

  [[nodiscard]] Orders add_episode(const std::vector<StripSize>& strips, bool is_locked, Time now) {
    auto event = event_of(comicscroll_Event_added);
    event.added = {lend(strips), is_locked};
    return report(event, now);
  }

  [[nodiscard]] Orders scrolled(Viewport view, Time now) {
    auto event = event_of(comicscroll_Event_scrolled);
    event.scrolled = view;
    return report(event, now);
  }

  // `view` is where the screen is once the strips have their new sizes.
  [[nodiscard]] Orders resized(std::int64_t first_strip, const std::vector<StripSize>& sizes,
                               Viewport view, Time now) {
    auto event = event_of(comicscroll_Event_resized);
    event.resized = {first_strip, lend(sizes), view};
    return report(event, now);
  }

  [[nodiscard]] Orders locked(std::int64_t episode, Time now) {
    auto event = event_of(comicscroll_Event_locked);
    event.locked = episode;
    return report(event, now);
  }

  [[nodiscard]] Orders unlocked(std::int64_t episode, Time now) {
    auto event = event_of(comicscroll_Event_unlocked);
    event.unlocked = episode;
    return report(event, now);
  }

  // The places that the reader may jump to, likeliest first and at most 8. Replaces the last list.
  [[nodiscard]] Orders landings(const std::vector<Landing>& places, Time now) {
    auto event = event_of(comicscroll_Event_landings);
    event.landings = {const_cast<Landing*>(places.data()), places.size(), 0};  // As in `lend`.
    return report(event, now);
  }

  // The strip has new images. Delete its files, at both qualities, before carrying out the orders.
  [[nodiscard]] Orders corrected(std::int64_t strip, Time now) {
    auto event = event_of(comicscroll_Event_corrected);
    event.corrected = strip;
    return report(event, now);
  }

  [[nodiscard]] Orders finished(Ticket ticket, Time now) {
    auto event = event_of(comicscroll_Event_finished);
    event.finished = ticket;
    return report(event, now);
  }

  [[nodiscard]] Orders failed(Ticket ticket, Time now) {
    auto event = event_of(comicscroll_Event_failed);
    event.failed = ticket;
    return report(event, now);
  }

  [[nodiscard]] Orders tick(Time now) { return report(event_of(comicscroll_Event_tick), now); }

  Mode mode() const { return Mode{comicscroll_Prefetcher_mode(&handle_)}; }

  std::optional<double> seconds_until(std::int64_t strip) const {
    auto seconds = comicscroll_Prefetcher_seconds_until(&handle_, strip);
    return seconds.is_some ? std::optional(seconds.value) : std::nullopt;
  }

  std::uint64_t offscreen_bytes() const { return comicscroll_Prefetcher_offscreen_bytes(&handle_); }

 private:
  static comicscroll_Event event_of(std::uint8_t kind) {
    comicscroll_Event event{};
    event.kind = kind;
    return event;
  }

  // With a capacity of 0, the library only reads the list, and doesn't keep or free it.
  static comicscroll_StripSizeList lend(const std::vector<StripSize>& sizes) {
    return {const_cast<StripSize*>(sizes.data()), sizes.size(), 0};
  }

  static const char* describe(comicscroll_Problem problem) {
    switch (problem) {
      case comicscroll_Problem_no_such_episode: return "that episode hasn't been added";
      case comicscroll_Problem_no_such_strip: return "that strip hasn't been added";
      case comicscroll_Problem_strip_without_height: return "a strip has no height";
      case comicscroll_Problem_too_many_landings: return "there are more than 8 landings";
      case comicscroll_Problem_landing_above_strip: return "a landing's rows are below 0";
    }
    throw std::logic_error("prefetcher.hpp is older than the library");
  }

  Orders report(const comicscroll_Event& event, Time now) {
    auto micros = std::chrono::duration_cast<std::chrono::microseconds>(now.time_since_epoch());
    auto result = comicscroll_Prefetcher_report(&handle_, &event, micros.count());
    if (result.kind != comicscroll_OrderListOrProblem_ok) {
      throw std::invalid_argument(describe(result.failed));
    }

    struct Owner {
      comicscroll_OrderList list;
      ~Owner() { comicscroll_drop_OrderList(&list); }
    } owner{result.ok};

    Orders orders;
    orders.reserve(owner.list.size);
    for (std::size_t i = 0; i < owner.list.size; i++) {
      const auto& [action, job] = owner.list.data[i];
      orders.push_back({Action{action}, job.ticket, job.strip, Quality{job.quality}});
    }
    return orders;
  }

  // No serial number is used twice in a run, so no prefetcher takes another's ticket for its own.
  static inline std::atomic<std::int64_t> next_serial_{0};

  comicscroll_Prefetcher handle_;
};

}  // namespace comic
