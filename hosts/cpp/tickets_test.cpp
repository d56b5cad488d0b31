// Has several threads make, use and destroy prefetchers at once, and report each other's tickets.
#include <algorithm>
#include <memory>
#include <mutex>
#include <random>
#include <set>
#include <thread>

#include "check.hpp"
#include "prefetcher.hpp"

using namespace comic;

namespace {

// No time passes, so only a report that isn't ignored can lead to an order.
const Time start{};

// Every ticket that has been given out in this run, and by which series.
std::mutex given_mutex;
std::vector<std::pair<Ticket, int>> given;
std::set<Ticket> seen;

class Series {
 public:
  explicit Series(int id) : id_(id) {
    StripSize strip{1000, {10'000, 100}, {200'000, 1000}};
    obey(prefetcher_.add_episode(std::vector<StripSize>(100, strip), false, start));
  }

  void take_step(std::mt19937& random) {
    if (running_.empty() || random() % 8 == 0) {
      obey(prefetcher_.scrolled({std::int64_t(random() % 100'000), 1000}, start));
    } else {
      obey(prefetcher_.finished(running_.extract(running_.begin()).value(), start));
    }
  }

  void report_a_stranger(std::mt19937& random) {
    std::unique_lock lock(given_mutex);
    if (given.empty()) return;
    auto [ticket, owner] = given[random() % given.size()];
    lock.unlock();
    if (owner == id_) return;

    // Any report may use the room that the one before it made.
    while (obey(prefetcher_.tick(start))) {}
    CHECK(random() % 2 == 0 ? prefetcher_.finished(ticket, start).empty()
                            : prefetcher_.failed(ticket, start).empty());
  }

 private:
  // Returns whether there were any orders.
  bool obey(const Orders& orders) {
    std::lock_guard lock(given_mutex);
    Ticket earlier = highest_;
    for (const Order& order : orders) {
      if (order.action == Action::cancel) {
        running_.erase(order.ticket);
      } else if (order.action != Action::show && order.action != Action::release) {
        CHECK(order.ticket > earlier && seen.insert(order.ticket).second);
        highest_ = std::max(highest_, order.ticket);
        running_.insert(order.ticket);
        given.emplace_back(order.ticket, id_);
      }
    }
    return !orders.empty();
  }

  int id_;
  Prefetcher prefetcher_{{5000, 4, 2}};
  std::set<Ticket> running_;
  Ticket highest_ = 0;
};

// Keeps three series open, and now and then replaces one.
void keep_reading(int thread) {
  const int steps = 20'000;
  std::mt19937 random(thread);
  std::unique_ptr<Series> open[3];
  for (int step = 0; step < steps; step++) {
    auto& series = open[random() % 3];
    if (!series || random() % 50 == 0) series = std::make_unique<Series>(thread * steps + step);
    series->take_step(random);
    series->report_a_stranger(random);
  }
}

}  // namespace

int main() {
  std::vector<std::thread> threads;
  for (int thread = 0; thread < 4; thread++) threads.emplace_back(keep_reading, thread);
  for (auto& thread : threads) thread.join();
  CHECK(given.size() > 50'000);
}
