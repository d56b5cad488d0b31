// Reads briskly on lines that are too slow for the sharp images, and checks that no strip is blank.
#include <cstdio>

#include "reader.hpp"

using namespace comic;

namespace {

int blank_frames(int pixels_per_second, Network network) {
  Reader reader({64'000'000, 4, 2}, network, 1);
  reader.play({0, 1000});
  reader.play({pixels_per_second, 60'000});

  const Tally& tally = reader.tally();
  std::printf("%d pixels a second on %.0f Mbit/s: %d of %d frames have a blank strip\n",
              pixels_per_second, network.bytes_per_ms / 125, tally.blank_frames, tally.frames);
  CHECK(tally.frames == 3750);
  return tally.blank_frames;
}

// The sharp guesses that the fast line allowed are still running on the slow one.
int blank_frames_after_slowdown() {
  Reader reader({64'000'000, 6, 2}, {6250, 20}, 1);
  reader.play({0, 1000});
  reader.play({1000, 10'000});
  reader.change_network({40, 200});
  reader.play({1000, 60'000});

  int blank = reader.tally().blank_frames;
  std::printf("a drop from 50 to 0.32 Mbit/s: %d frames have a blank strip\n", blank);
  return blank;
}

// The sharp image takes 2 s, and the outdated picture is drawn until then.
void a_strip_on_screen_is_corrected_without_a_flicker() {
  Reader reader({64'000'000, 4, 2}, {125, 150}, 1);
  reader.play({0, 20'000});
  Tally before = reader.tally();

  reader.correct(0);
  reader.play({0, 2000});
  CHECK(reader.has_outdated_picture());
  reader.play({0, 200});
  CHECK(!reader.has_outdated_picture());
  CHECK(reader.tally().blank_frames == before.blank_frames);
  CHECK(reader.tally().rough_frames == before.rough_frames);
}

}  // namespace

int main() {
  int slower = blank_frames(1000, {125, 150}), faster = blank_frames(1400, {250, 100});
  CHECK(slower == 0 && faster == 0);
  CHECK(blank_frames_after_slowdown() == 0);
  a_strip_on_screen_is_corrected_without_a_flicker();
}
