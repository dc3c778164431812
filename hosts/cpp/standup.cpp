// A standup with twelve open microphones, on a simulated clock and network. It prints who has the
// floor. Given a file name, it also saves what Lee hears, as raw 16-bit mono at 48 kHz.

#include <cstdio>
#include <fstream>
#include <random>
#include <vector>

#include "meeting.hpp"
#include "sounds.hpp"

using namespace std::chrono_literals;

struct Person {
  const char* name;
  double talks_from = 0, talks_until = 0;
  long samples_sent = 0, samples_heard = 0;
};

// Stands in for a decoder. Everybody is typing, and every microphone hums.
std::vector<std::int16_t> record(Person& person, meeting::Id id, int until_ms) {
  std::vector<std::int16_t> packet;
  for (; person.samples_sent < until_ms * 48; person.samples_sent++) {
    double time = person.samples_sent / 48000.0;
    bool is_talking = person.talks_from <= time && time < person.talks_until;
    double voice = is_talking ? sounds::talk(time, 100 + 25 * id) : 0;
    packet.push_back(8000 * voice + 6000 * sounds::typing(time, 3 + id) + 500 * sounds::hum(time));
  }
  return packet;
}

int main(int argc, char** argv) {
  std::vector<Person> people = {{"Ann", 1, 4}, {"Bo", 4.5, 9}, {"Cy", 7, 10}, {"Dee", 7.5, 12},
                                {"Eli", 8, 12}, {"Fay"}, {"Gus"}, {"Hal"},
                                {"Ida"}, {"Jo"}, {"Kim"}, {"Lee"}};
  const meeting::Id dee = 3, gus = 6, lee = 11;

  std::ofstream recording;
  if (argc > 1) recording.open(argv[1], std::ios::binary);

  meeting::Options options = meeting::default_options();
  options.lead_in_ms = 200;

  const meeting::Time start = std::chrono::steady_clock::now();
  meeting::Mixer mixer(options, start);
  for (meeting::Id id = 0; id < people.size(); id++) mixer.join(id);

  std::mt19937 random(1);
  for (int ms = 0; ms <= 14000; ms++) {
    if (ms == 11000) mixer.mute(dee);

    // Packets come at random times, and Gus's connection stalls for a second.
    for (meeting::Id id = 0; id < people.size(); id++) {
      if (random() % 5 != 0 || (id == gus && 2000 <= ms && ms < 3000)) continue;
      if (long dropped = mixer.push(id, record(people[id], id, ms))) {
        std::printf("%5d ms  %s lost %ld stale samples\n", ms, people[id].name, dropped);
      }
    }

    while (auto frame = mixer.pull(start + 1ms * ms)) {
      for (const meeting::Notice& notice : frame->notices()) {
        std::printf("%5d ms  %s %s the floor\n", ms, people[notice.speaker].name,
                    meeting::took_floor(notice) ? "took" : "left");
      }

      // A server would encode and send each mix here.
      for (const meeting::Mix& mix : frame->mixes()) {
        meeting::Samples samples = meeting::samples(mix);
        people[mix.listener].samples_heard += samples.size();
        if (mix.listener == lee && recording.is_open()) {
          recording.write(reinterpret_cast<const char*>(samples.data()), samples.size_bytes());
        }
      }
    }
  }

  for (const Person& person : people) {
    std::printf("%s heard %ld samples\n", person.name, person.samples_heard);
  }
  if (argc > 1 && !recording.flush()) {
    std::fprintf(stderr, "can't write %s\n", argv[1]);
    return 1;
  }
}
