// Tests the built library from outside, as a server would call it.

#include <algorithm>
#include <barrier>
#include <cstdio>
#include <cstdlib>
#include <thread>
#include <vector>

#include "meeting.hpp"
#include "sounds.hpp"

#define CHECK(condition)                                                        \
  do {                                                                          \
    if (!(condition)) {                                                         \
      std::fprintf(stderr, "%s:%d: %s\n", __FILE__, __LINE__, #condition);      \
      std::abort();                                                             \
    }                                                                           \
  } while (false)

using namespace meeting;
using namespace std::chrono_literals;

namespace {

constexpr Time start(1000h);

std::string refusal(auto call) {
  try {
    call();
  } catch (const std::invalid_argument& error) {
    return error.what();
  }
  return "no refusal";
}

std::vector<std::int16_t> one_second_of_talk(int rate) {
  std::vector<std::int16_t> voice(rate);
  for (int i = 0; i < rate; i++) voice[i] = 8000 * sounds::talk(double(i) / rate, 140);
  return voice;
}

void test_mistakes_throw() {
  CHECK(refusal([] { Mixer({}, start); }) == "sample_rate has to be from 8000 to 192000");

  Mixer mixer(default_options(), start);
  mixer.join(1);
  CHECK(refusal([&] { mixer.join(1); }) == "participant 1 has already joined");
  CHECK(refusal([&] { mixer.mute(2); }) == "participant 2 hasn't joined");
  CHECK(refusal([&] { (void)mixer.push(2, {}); }) == "participant 2 hasn't joined");
  CHECK(mixer.push(1, {}) == 0);
  CHECK(!mixer.pull(Time::min()) && mixer.pull(Time::max()));
}

void test_frame_outlives_mixer() {
  std::optional<Frame> frame;
  {
    Mixer mixer(default_options(), start);
    mixer.join(UINT64_MAX);
    frame = mixer.pull(start + 10ms);
    frame = mixer.pull(start + 20ms);
  }
  CHECK(frame->mixes()[0].listener == UINT64_MAX);
  CHECK(std::ranges::count(samples(frame->mixes()[0]), 0) == 480);
}

// Three threads push each frame while a fourth pulls the one before, and a fifth comes and goes.
void test_threads_share_a_mixer() {
  const auto voice = one_second_of_talk(48000);
  Mixer mixer(default_options(), start);
  for (Id id = 0; id < 3; id++) mixer.join(id);

  std::barrier pushed(4);
  std::vector<std::jthread> threads;
  for (Id id = 0; id < 3; id++) {
    threads.emplace_back([&, id] {
      for (int at = 0; at < 48000; at += 48) {
        CHECK(mixer.push(id, Samples(voice).subspan(at, 48)) == 0);
        if ((at + 48) % 480 == 0) pushed.arrive_and_wait();
      }
    });
  }
  threads.emplace_back([&] {
    for (int visit = 0; visit < 5000; visit++) {
      mixer.join(9);
      mixer.leave(9);
    }
  });

  for (int number = 0; number < 100; number++) {
    pushed.arrive_and_wait();
    auto frame = mixer.pull(start + 10ms * (number + 1));
    CHECK(frame);
    if (number < 10) continue;  // The speakers are still taking the floor.
    for (const Mix& mix : frame->mixes().first(3)) {
      for (int i = 0; i < 480; i++) CHECK(samples(mix)[i] == 2 * voice[number * 480 + i]);
    }
  }
}

// Everybody talks all the time, which is the most work for the mixer.
void test_load(Id people, int seconds, Options options) {
  const auto voice = one_second_of_talk(options.sample_rate);
  const std::size_t frame_size = options.sample_rate * options.frame_ms / 1000;
  const std::size_t packet_size = options.sample_rate / 50;
  const auto began = std::chrono::steady_clock::now();

  Mixer mixer(options, start);
  for (Id id = 0; id < people; id++) mixer.join(id);
  std::size_t frames = 0, speakers = 0;
  for (int packet = 0; packet < seconds * 50; packet++) {
    auto input = Samples(voice).subspan(packet % 50 * packet_size, packet_size);
    for (Id id = 0; id < people; id++) CHECK(mixer.push(id, input) == 0);
    while (auto frame = mixer.pull(start + 20ms * (packet + 1))) {
      CHECK(frame->mixes().size() == people && samples(frame->mixes().back()).size() == frame_size);
      speakers = frame->speakers().size();
      frames++;
    }
  }
  CHECK(frames == seconds * 1000 / options.frame_ms && speakers == options.max_speakers);

  std::chrono::duration<double> took = std::chrono::steady_clock::now() - began;
  std::printf("%d people for %d s at %u Hz took %.2f s\n", int(people), seconds,
              options.sample_rate, took.count());
}

}  // namespace

int main() {
  test_mistakes_throw();
  test_frame_outlives_mixer();
  test_threads_share_a_mixer();

  test_load(12, 15 * 60, default_options());
  test_load(1000, 5, default_options());
  test_load(100, 5, {.sample_rate = 192000, .frame_ms = 120, .max_speakers = 100,
                     .allowance_ms = 1000, .fade_ms = UINT32_MAX, .buffer_ms = UINT32_MAX});
}
