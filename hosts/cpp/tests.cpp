// Tests the built library from outside, as a server would call it.

#include <algorithm>
#include <array>
#include <barrier>
#include <cstdio>
#include <cstdlib>
#include <random>
#include <set>
#include <thread>
#include <vector>

#include "meeting.hpp"
#include "sounds.hpp"

#define CHECK(condition)                                                        \
  do {                                                                          \
    if (!(condition)) {                                                         \
      std::fprintf(stderr, "%s:%d: %s\n", __FILE__, __LINE__, #condition);      \
      std::abort();                                                             \
    }                                                                           \
  } while (false)

using namespace meeting;
using namespace std::chrono_literals;

namespace {

constexpr Time start(1000h);

std::string refusal(auto call) {
  try {
    call();
  } catch (const std::invalid_argument& error) {
    return error.what();
  }
  return "no refusal";
}

std::vector<std::int16_t> one_second_of_talk(int rate) {
  std::vector<std::int16_t> voice(rate);
  for (int i = 0; i < rate; i++) voice[i] = 8000 * sounds::talk(double(i) / rate, 140);
  return voice;
}

void test_mistakes_throw() {
  CHECK(refusal([] { Mixer({}, start); }) == "sample_rate has to be from 8000 to 192000");

  Options too_early = default_options(), too_loud = default_options();
  too_early.lead_in_ms = 301;
  too_loud.quiet_level = 32768;
  CHECK(refusal([&] { Mixer(too_early, start); }) == "lead_in_ms has to be from 0 to 300");
  CHECK(refusal([&] { Mixer(too_loud, start); }) == "quiet_level has to be from 0 to 32767");

  Mixer mixer(default_options(), start);
  mixer.join(1);
  CHECK(refusal([&] { mixer.join(1); }) == "participant 1 has already joined");
  CHECK(refusal([&] { mixer.mute(2); }) == "participant 2 hasn't joined");
  CHECK(refusal([&] { mixer.set_chair(2, true); }) == "participant 2 hasn't joined");
  CHECK(refusal([&] { (void)mixer.push(2, {}); }) == "participant 2 hasn't joined");
  CHECK(mixer.push(1, {}) == 0);
  CHECK(!mixer.pull(Time::min()) && mixer.pull(Time::max()));
}

void test_frame_outlives_mixer() {
  std::optional<Frame> frame;
  {
    Mixer mixer(default_options(), start);
    mixer.join(UINT64_MAX);
    frame = mixer.pull(start + 10ms);
    frame = mixer.pull(start + 20ms);
  }
  CHECK(frame->mixes()[0].listener == UINT64_MAX);
  CHECK(std::ranges::count(samples(frame->mixes()[0]), 0) == 480);
}

// Two people talk all the time, and the fainter is a chair for the middle second of three.
void test_chair_breaks_in() {
  const auto loud = one_second_of_talk(48000);
  auto faint = loud;
  for (auto& sample : faint) sample /= 20;

  Options options = default_options();
  options.max_speakers = 1;
  Mixer mixer(options, start);
  mixer.join(1);
  mixer.join(2);
  for (int number = 0; number < 300; number++) {
    if (number == 100 || number == 200) mixer.set_chair(2, number == 100);
    CHECK(mixer.push(1, Samples(loud).subspan(number % 100 * 480, 480)) == 0);
    CHECK(mixer.push(2, Samples(faint).subspan(number % 100 * 480, 480)) == 0);
    auto frame = mixer.pull(start + 10ms * (number + 1));
    Id speaker = 102 <= number && number < 202 ? 2 : 1;
    CHECK(number < 10 || std::ranges::equal(frame->speakers(), std::array{speaker}));
  }
}

// Three threads push each frame while a fourth pulls the one before, and a fifth comes and goes.
void test_threads_share_a_mixer() {
  const auto voice = one_second_of_talk(48000);
  Mixer mixer(default_options(), start);
  for (Id id = 0; id < 3; id++) mixer.join(id);

  std::barrier pushed(4);
  std::vector<std::jthread> threads;
  for (Id id = 0; id < 3; id++) {
    threads.emplace_back([&, id] {
      for (int at = 0; at < 48000; at += 48) {
        CHECK(mixer.push(id, Samples(voice).subspan(at, 48)) == 0);
        if ((at + 48) % 480 == 0) pushed.arrive_and_wait();
      }
    });
  }
  threads.emplace_back([&] {
    for (int visit = 0; visit < 5000; visit++) {
      mixer.join(9);
      mixer.set_chair(9, true);
      mixer.leave(9);
    }
  });

  for (int number = 0; number < 100; number++) {
    pushed.arrive_and_wait();
    auto frame = mixer.pull(start + 10ms * (number + 1));
    CHECK(frame);
    if (number < 10) continue;  // The speakers are still taking the floor.
    for (const Mix& mix : frame->mixes().first(3)) {
      for (int i = 0; i < 480; i++) CHECK(samples(mix)[i] == 2 * voice[number * 480 + i]);
    }
  }
}

// A meeting in which people join, leave, mute, stall and flood at random, with the rules checked in
// each frame. Participant n only makes sound in sample n of every twelve, and in the last of the
// twelve while muted, so each sample of a mix shows where it came from.
class RandomMeeting {
 public:
  RandomMeeting(unsigned seed, std::uint32_t lead_in_ms, bool has_chairs = false)
      : random_(seed), lead_in_ms_(lead_in_ms), has_chairs_(has_chairs) {}

  // Returns how many samples were heard.
  long run() {
    for (Time now = start; now < start + 8s; now += 1ms * below(15)) {
      for (Id id = 0; id < people_.size(); id++) act(id, now);
      while (auto frame = mixer_.pull(now)) check(*frame);

      // No frame came early, and the next isn't later than the allowance.
      Time mixed_until = start + 1ms * options_.frame_ms * frames_;
      CHECK(mixed_until <= now && now < mixer_.ready_at());
      CHECK(mixer_.ready_at() <= mixed_until + 1ms * (options_.frame_ms + options_.allowance_ms));
    }
    return heard_;
  }

 private:
  static constexpr Id lanes = 12, muted_lane = 11;

  struct Person {
    bool is_present = false, is_muted = false;
    Id samples_sent = 0;
    Time sent_until{}, next_packet{};
  };

  std::uint32_t below(std::uint32_t limit) { return random_() % limit; }

  void act(Id id, Time now) {
    Person& person = people_[id];
    if (below(person.is_present ? 600 : 40) == 0) {
      person.is_present ? mixer_.leave(id) : mixer_.join(id);
      person = {.is_present = !person.is_present, .sent_until = now};
    }
    if (!person.is_present) return;

    if (has_chairs_ && below(100) == 0) mixer_.set_chair(id, below(3) == 0);
    if (below(person.is_muted ? 40 : 200) == 0) {
      person.is_muted ? mixer_.unmute(id) : mixer_.mute(id);
      person.is_muted = !person.is_muted;
      person.samples_sent = 0;
    }
    if (now < person.next_packet) return;

    bool floods = below(300) == 0, stalls = below(60) == 0;
    bool overflowed = send(id, floods ? 30000 : (now - person.sent_until) / 1ms * 48 + below(5)) > 0;

    // An overflow has to drop whole groups of twelve, or this person's lane would shift.
    if (overflowed) send(id, lanes - person.samples_sent % lanes);
    person.sent_until = now;
    person.next_packet = now + 1ms * below(stalls ? 900 : 30);
  }

  std::int64_t send(Id id, std::size_t count) {
    Person& person = people_[id];
    std::vector<std::int16_t> packet(count);
    for (auto& sample : packet) {
      Id position = person.samples_sent++;
      if (position % lanes != (person.is_muted ? muted_lane : id)) continue;
      double time = position / 48000.0;
      if (std::fmod(time + 0.3 * id, 3) < 1.5) sample = 30000 * sounds::talk(time, 100 + 12 * id);
    }
    return mixer_.push(id, packet);
  }

  void check(const Frame& frame) {
    frames_++;
    for (const Notice& notice : frame.notices()) {
      CHECK(took_floor(notice) ? floor_.insert(notice.speaker).second : floor_.erase(notice.speaker));
      CHECK(floor_.size() <= options_.max_speakers);
    }
    CHECK(std::ranges::is_permutation(floor_, frame.speakers()));

    for (Id id = 0; id < people_.size(); id++) {
      CHECK(std::ranges::count(frame.mixes(), id, &Mix::listener) == people_[id].is_present);
    }
    for (const Mix& mix : frame.mixes()) {
      CHECK(samples(mix).size() == 48 * options_.frame_ms);
      for (std::size_t i = 0; i < samples(mix).size(); i++) {
        if (samples(mix)[i] == 0) continue;
        Id source = i % lanes;
        CHECK(source != mix.listener && source != muted_lane && floor_.contains(source));
        CHECK(people_[source].is_present && !people_[source].is_muted);
        heard_++;
      }
    }
  }

  std::mt19937 random_;
  std::uint32_t lead_in_ms_;
  bool has_chairs_;
  Options options_{.sample_rate = 48000, .frame_ms = 1 + below(40), .max_speakers = 1 + below(4),
                   .allowance_ms = 20 * below(5), .fade_ms = 25 * below(4), .buffer_ms = 400,
                   .lead_in_ms = lead_in_ms_, .quiet_level = 128};
  Mixer mixer_{options_, start};
  std::array<Person, muted_lane> people_;
  std::set<Id> floor_;
  long frames_ = 0, heard_ = 0;
};

void test_random_meetings() {
  for (unsigned seed = 0; seed < 100; seed++) {
    CHECK(RandomMeeting(seed, 0).run() > 100000);
    CHECK(RandomMeeting(seed, 3 * (seed + 1)).run() > 100000);
    CHECK(RandomMeeting(seed, 3 * seed, true).run() > 100000);
  }
}

// Everybody talks all the time, which is the most work for the mixer.
void test_load(Id people, int seconds, Options options) {
  const auto voice = one_second_of_talk(options.sample_rate);
  const std::size_t frame_size = options.sample_rate * options.frame_ms / 1000;
  const std::size_t packet_size = options.sample_rate / 50;
  const auto began = std::chrono::steady_clock::now();

  Mixer mixer(options, start);
  for (Id id = 0; id < people; id++) mixer.join(id);
  std::size_t frames = 0, speakers = 0;
  for (int packet = 0; packet < seconds * 50; packet++) {
    auto input = Samples(voice).subspan(packet % 50 * packet_size, packet_size);
    for (Id id = 0; id < people; id++) CHECK(mixer.push(id, input) == 0);
    while (auto frame = mixer.pull(start + 20ms * (packet + 1))) {
      CHECK(frame->mixes().size() == people && samples(frame->mixes().back()).size() == frame_size);
      speakers = frame->speakers().size();
      frames++;
    }
  }
  CHECK(frames == seconds * 1000 / options.frame_ms && speakers == options.max_speakers);

  std::chrono::duration<double> took = std::chrono::steady_clock::now() - began;
  std::printf("%d people for %d s at %u Hz with a %u ms lead-in took %.2f s\n", int(people),
              seconds, options.sample_rate, options.lead_in_ms, took.count());
}

}  // namespace

int main() {
  test_mistakes_throw();
  test_frame_outlives_mixer();
  test_chair_breaks_in();
  test_threads_share_a_mixer();
  test_random_meetings();

  for (std::uint32_t lead_in_ms : {0, 300}) {
    Options options = default_options();
    options.lead_in_ms = lead_in_ms;
    test_load(12, 15 * 60, options);
    test_load(1000, 5, options);
    test_load(100, 5, {.sample_rate = 192000, .frame_ms = 120, .max_speakers = 100,
                       .allowance_ms = 1000, .fade_ms = UINT32_MAX, .buffer_ms = UINT32_MAX,
                       .lead_in_ms = lead_in_ms, .quiet_level = 128});
  }
}
