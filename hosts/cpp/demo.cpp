// Plays four kinds of reader on three networks, with and without prefetching, and prints what they
// saw. It fails if prefetching lets a blank strip through.
#include <cstdio>

#include "reader.hpp"

using namespace comic;

namespace {

struct Habit {
  const char* name;
  std::vector<Gesture> gestures;
  int repeats;
};

Tally watch(const Habit& habit, Network network, Limits limits) {
  Reader reader(limits, network, 2);
  reader.play({0, 1000});
  for (int i = 0; i < habit.repeats; i++) {
    for (Gesture gesture : habit.gestures) reader.play(gesture);
  }
  return reader.tally();
}

void print(const Tally& tally) {
  std::printf(" | %5.1f%% %5.1f%% %5.1f", 100.0 * tally.blank_frames / tally.frames,
              100.0 * tally.rough_frames / tally.frames, tally.bytes_downloaded / 1e6);
}

}  // namespace

int main() {
  const Limits on_demand{32'000'000, 0, 0}, prefetching{32'000'000, 4, 2};
  const std::pair<const char*, Network> networks[] = {
      {"1 Mbit/s", {125, 150}}, {"5 Mbit/s", {625, 60}}, {"50 Mbit/s", {6250, 20}}};
  const Habit habits[] = {
      {"steady", {{500, 60'000}}, 1},
      {"flicks", {{4000, 200}, {0, 1300}}, 40},
      // This one runs on into the locked episode.
      {"skims", {{400, 5000}, {6000, 5000}, {0, 2000}}, 7},
      {"looks back", {{600, 12'000}, {-1400, 4000}, {0, 2000}, {3000, 2000}}, 3},
  };

  std::printf("%-20s | %-19s | %s\n", "", "on demand", "prefetching");
  std::printf("%-20s |  blank  rough    MB |  blank  rough    MB\n", "");
  for (const auto& [name, network] : networks) {
    for (const Habit& habit : habits) {
      Tally without = watch(habit, network, on_demand), with = watch(habit, network, prefetching);
      std::printf("%-9s %-10s", name, habit.name);
      print(without);
      print(with);
      std::printf("\n");

      CHECK(without.blank_frames > 0 && with.blank_frames == 0);
      CHECK(with.rough_frames <= without.rough_frames + without.blank_frames);
    }
  }
}
