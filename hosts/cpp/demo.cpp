// Plays four kinds of reader on three networks, with and without prefetching, and prints what they
// saw. Then it plays one who jumps, with and without landings. It fails if prefetching lets a blank
// strip through in scrolling, or a landing is blank when the reader gets there.
#include <cstdio>

#include "reader.hpp"

using namespace comic;

namespace {

struct Habit {
  const char* name;
  std::vector<Gesture> gestures;
  int repeats;
};

Tally watch(const Habit& habit, Network network, Limits limits) {
  Reader reader(limits, network, 2);
  reader.play({0, 1000});
  for (int i = 0; i < habit.repeats; i++) {
    for (Gesture gesture : habit.gestures) reader.play(gesture);
  }
  return reader.tally();
}

void print(const Tally& tally) {
  std::printf(" | %5.1f%% %5.1f%% %5.1f", 100.0 * tally.blank_frames / tally.frames,
              100.0 * tally.rough_frames / tally.frames, tally.bytes_downloaded / 1e6);
}

constexpr int jumps = 6;

// Reads for 10 s, rests for `rest_ms` and clicks "next episode", again and again. The landings are
// that episode, and a bookmark that's never used.
Tally watch_jumps(int rest_ms, Network network, Limits limits, bool has_landings) {
  Reader reader(limits, network, jumps + 1);
  reader.play({0, 1000});
  for (int episode = 1; episode <= jumps; episode++) {
    Landing next{episode * Reader::episode_strips, 0}, bookmark{next.strip - 40, 500};
    if (has_landings) reader.name_landings({next, bookmark});
    reader.play({500, 10'000});
    reader.play({0, rest_ms});
    reader.jump_to(next);
  }
  reader.play({500, 10'000});
  return reader.tally();
}

// The seconds of blank and of rough frames for each jump, the data in all, and how many jumps had a
// sharp first frame.
void print_for_each_jump(const Tally& tally) {
  double seconds = Reader::frame_ms / 1000.0 / jumps;
  int sharp_arrivals = jumps - tally.blank_arrivals - tally.rough_arrivals;
  std::printf(" | %5.2fs %5.2fs %5.1f  %d of %d", tally.blank_frames * seconds,
              tally.rough_frames * seconds, tally.bytes_downloaded / 1e6, sharp_arrivals, jumps);
}

}  // namespace

int main() {
  const Limits on_demand{32'000'000, 0, 0}, prefetching{32'000'000, 4, 2};
  const std::pair<const char*, Network> networks[] = {
      {"1 Mbit/s", {125, 150}}, {"5 Mbit/s", {625, 60}}, {"50 Mbit/s", {6250, 20}}};
  const Habit habits[] = {
      {"steady", {{500, 60'000}}, 1},
      {"flicks", {{4000, 200}, {0, 1300}}, 40},
      // This one runs on into the locked episode.
      {"skims", {{400, 5000}, {6000, 5000}, {0, 2000}}, 7},
      {"looks back", {{600, 12'000}, {-1400, 4000}, {0, 2000}, {3000, 2000}}, 3},
  };

  std::printf("%-20s | %-19s | %s\n", "", "on demand", "prefetching");
  std::printf("%-20s |  blank  rough    MB |  blank  rough    MB\n", "");
  for (const auto& [name, network] : networks) {
    for (const Habit& habit : habits) {
      Tally without = watch(habit, network, on_demand), with = watch(habit, network, prefetching);
      std::printf("%-9s %-10s", name, habit.name);
      print(without);
      print(with);
      std::printf("\n");

      CHECK(without.blank_frames > 0 && with.blank_frames == 0);
      CHECK(with.rough_frames <= without.rough_frames + without.blank_frames);
    }
  }

  std::printf("\n%-20s | %-27s | %s\n", "", "no landings", "landings");
  std::printf("%-20s |  blank  rough    MB   sharp |  blank  rough    MB   sharp\n", "");
  for (const auto& [name, network] : networks) {
    for (int rest_ms : {0, 15'000}) {
      Tally without = watch_jumps(rest_ms, network, prefetching, false);
      Tally with = watch_jumps(rest_ms, network, prefetching, true);
      std::printf("%-9s %-10s", name, rest_ms == 0 ? "jumps" : "lingers");
      print_for_each_jump(without);
      print_for_each_jump(with);
      std::printf("\n");

      CHECK(without.blank_arrivals == jumps && with.blank_arrivals == 0);
      CHECK(with.blank_frames < without.blank_frames);
      if (rest_ms > 0) CHECK(with.rough_arrivals == 0);
    }
  }
}
