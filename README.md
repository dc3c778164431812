# Meeting audio mixer

This library mixes the audio of a meeting for a conference server that's written in C++. In a call with many open microphones, it lets through the few people who are talking, and leaves out everybody else's typing and hum.

The server keeps the network, the codecs and the clock. It pushes each participant's decoded samples in whatever sizes they arrive, as 16-bit mono at one sample rate. It then pulls a mix for each listener, which never has that listener's own voice in it.

## How a meeting works

The library cuts everybody's samples into common **frames**, which are 10 ms long by default. A frame waits a short time for late samples, which is the **allowance**. Somebody whose samples still haven't come misses that frame, and a run of missed frames is a **stall**.

Only a few people are heard at once. Each of them has a **seat**, and the seats together are the **floor**. Somebody with a seat is a **speaker**, and is said to have the floor. Their **turn** lasts from the start of their fade-in to the end of their fade-out. Each frame comes with **notices** of who took or left the floor.

A speech detector listens to each participant, and gives sustained speech a higher **score** than clicks and hum. Somebody is **speaking** until they've gone 300 ms without speech, which is a **pause**. After a second without speech they're **silent**. Their speech is **established** once they've been speaking for half a second, counting the gaps between words, and that count starts again after each pause.

Somebody who is speaking takes a free seat, or the seat of a speaker who has paused. To interrupt a speaker who is still speaking, they need established speech and a much higher score. A **chair**, such as the meeting's host, can interrupt whatever the scores. A speaker who falls silent leaves the floor.

It takes a moment to tell speech from a click, so a turn would lose its first sound. A **lead-in** prevents that, by starting the turn with the frames that have just gone by.

## Build it and run the demo

You need `stet` and a C++20 compiler. Run these commands in this folder.

    stet release --lib c mixer.stet -o dist/c
    c++ -std=c++20 -O2 -Idist/c -Ihosts/cpp hosts/cpp/standup.cpp dist/c/libmixer.a -pthread -o dist/standup
    dist/standup

The demo is a standup with twelve noisy microphones, a stall and a mute, and a lead-in of 200 ms. `test/hosts.sh` runs it and the C++ tests.

## Call it

Save this program as `dist/example.cpp`.

```cpp
#include <iostream>
#include <thread>
#include <vector>

#include "meeting.hpp"

int main() {
  using Clock = std::chrono::steady_clock;
  meeting::Options options = meeting::default_options();
  options.lead_in_ms = 200;
  meeting::Mixer mixer(options, Clock::now());
  mixer.join(1);
  mixer.join(2);
  mixer.set_chair(1, true);  // 1 runs the meeting, and can break in.

  std::vector<std::int16_t> decoded(960);
  if (mixer.push(1, decoded) > 0) std::cerr << "1's buffer overflowed\n";

  // A server pulls after each push, mute or leave, and when a timer set for ready_at() fires.
  std::this_thread::sleep_until(mixer.ready_at());
  while (auto frame = mixer.pull(Clock::now())) {
    for (const auto& mix : frame->mixes()) {
      std::cout << mix.listener << " hears " << meeting::samples(mix).size() << " samples\n";
    }
    for (const auto& notice : frame->notices()) {
      std::cout << notice.speaker << (meeting::took_floor(notice) ? " speaks\n" : " stops\n");
    }
  }
}
```

Then compile and run it. It prints `1 hears 480 samples`, and then `2 hears 480 samples`.

    c++ -std=c++20 -O2 -Idist/c -Ihosts/cpp dist/example.cpp dist/c/libmixer.a -pthread -o dist/example
    dist/example

A mixer also has `leave`, `mute` and `unmute`, which each take an id. Any thread may call a `meeting::Mixer`, but frames aren't numbered, so pull and send them from one thread at a time, or audio and notices can go out in the wrong order. A bad option or id throws `std::invalid_argument`. The library reads no clock and starts no thread. It allocates, so keep it out of a sound card's callback.

## Options

| Option | Default | Meaning |
|-|-|-|
| `sample_rate` | 48,000 | This is the number of samples in a second, from 8,000 to 192,000. |
| `frame_ms` | 10 | A frame is this long. It has to be from 1 to 120, and a whole number of samples. |
| `max_speakers` | 3 | The floor has this many seats. It needs at least one. |
| `allowance_ms` | 40 | A frame waits this long for late samples. |
| `fade_ms` | 20 | A speaker takes this long to fade in or out. |
| `buffer_ms` | 500 | This much of one person's audio can wait to be mixed. It has to cover the allowance and two frames. Leave room for the largest packet too, or one person's stall overflows the others. When a buffer is full, `push` drops the oldest samples and returns how many. |
| `lead_in_ms` | 0 | A turn is heard from this far back. It has to be from 0 to 300, and **200 is recommended**. At 0 there's no lead-in, and a speaker never catches up during a turn. |
| `quiet_level` | 128 | A frame is **quiet** if no sample in it is beyond plus or minus this. It has to be from 0 to 32,767. |

## Lead-in and catching up

With a lead-in, a new speaker is heard from up to `lead_in_ms` earlier, rounded down to whole frames, and goes on that much late. They get the floor just as soon, and nobody else is delayed.

They catch up by skipping quiet frames. Of each run of quiet frames, the first 60 ms is played, rounded up to whole frames, and the rest is skipped until the lead-in is made up. A speaker whom a stall has left behind for `buffer_ms` then goes on skipping quiet frames, until they have just the allowance to spare. If their packets are longer than the allowance, they can run dry before the next one, so set `allowance_ms` to cover a packet.

**A microphone that's never quiet stays late for its whole turn,** as the demo's do. So set `quiet_level` above your microphones' background, and below their softest speech. A turn isn't lengthened to play what's still unheard.

## Stalls and lost packets

A speaker who stalls keeps their seat as if they had stopped talking, and there's no notice of the stall. So they give way to anybody who is speaking after 300 ms without speech, and otherwise leave the floor after a second. Meanwhile they're heard from what's left of their lead-in, and then add silence. They're heard again from the first frame that they supply, and late samples are played late.

For a lost packet, push the decoder's concealment or nothing. Don't push zeros, because a hum that comes back after them sounds like a new syllable.

## Chairs

`mixer.set_chair(id, true)` makes a connected participant a chair, and `mixer.set_chair(id, false)` takes that back, from the next frame that's pulled. There can be several chairs, and nobody is one on joining. Being a chair lasts through a mute, ends with a leave, and has no notice.

A chair whose speech is established gets a seat, whatever the scores. If the floor is full, somebody who has paused gives way, and otherwise the weakest speaker who isn't a chair does. The chair is heard once that person has faded out. No lead-in reaches back that far, so the chair's first word or two are lost.

A chair who has the floor and is speaking never gives way, even to another chair, so **with one seat, a host waits for a co-host to pause.** A chair who pauses, falls silent, stalls or is muted loses the floor as anybody does. No seat is kept free for a chair, and a chair is mixed no louder.

## Speed

Mixing fifteen minutes of twelve people who are all talking takes about 2 s of one core. A thousand people take about 20% of a core. A lead-in adds about a tenth at most.

## What's proved

These rules hold for any samples and any order of calls.

**The proofs stop at the speech detector.** It decides who is speaking, who has paused, who is silent, and whose speech is established. It's proved that the count of the half second starts again after 300 ms of what the detector takes for no speech. Nothing proves that the detector is right, and it does take some noise for speech: see "Limits". A speaker who misses a frame is still judged by it. Somebody with no seat counts as silent in a frame that they miss, and until the detector hears them speak again.

### What you hear

- A mix is exactly the sum of the other speakers' faded samples, clipped to 16 bits. The listener's own samples are never in it, and a speaker with nothing to play adds silence.
- A muted participant adds nothing to any mix, and stays muted until they're unmuted or leave. None of their samples are kept for later, even as a lead-in.
- Every frame has one mix for each connected participant, and every mix is one frame long.
- No frame has more than `max_speakers` voices, counting those that are fading.
- A speaker fades in from zero, and their volume never jumps. A fade that isn't reversed ends within `fade_ms`, and is as gentle as that allows. Only a mute or a leave cuts a speaker off without a fade.
- There's one notice for each id that has taken or left the floor since the frame before. There are no others, and those who left come first.

### When you hear it

- A frame is ready at the end of its time, unless somebody who supplied the last one is late. Then it's ready when their samples come, and no later than the allowance. One stall holds only one frame, and delays don't add up.
- Each speaker is heard from their oldest unplayed frame. No sample is played twice, or out of order.
- Each frame uses up one frame of everybody's waiting samples, if they have that many. Somebody without the floor gives up a second frame, to catch up, if they've been behind for all of the last `buffer_ms`. Behind means that the allowance and a whole frame more are still waiting.
- While somebody has the floor, only quiet frames of theirs are skipped, unless their buffer overflows. They're exactly the ones that "Lead-in and catching up" describes, and none if `lead_in_ms` is 0.
- A turn's lead-in is the frames that just went by unheard, up to `lead_in_ms`. It stops at anything that a turn has played or skipped, and at a join, a mute, a missed frame or an overflow. It never grows during the turn, and counts neither toward who is late nor against `buffer_ms`.

### Who has the floor

- Somebody who is speaking gets a seat if one is free, and nobody else is given one. Somebody who is silent is faded out.
- If there are seats for all who are speaking, none of them is faded out, and they wait only for somebody else's fade. If there are none to spare, everybody who isn't speaking is faded out.
- Somebody who is speaking or has paused is faded out only when another is speaking and wants a seat. Only established speech can interrupt somebody who is speaking.
- A chair who has the floor keeps it for as long as they're speaking.
- A chair who is speaking, and whose speech is established, waits for a seat only while somebody is fading out, or while speaking chairs have every seat. Meanwhile nobody but a chair starts a turn. That sets no limit on the wait, since one fade can be reversed and another begun.

### Calls

- Only `set_chair` makes somebody a chair, and only that or a leave ends it. It's refused exactly when the id hasn't joined. Saying it twice changes nothing, and earlier speech still counts.
- Options are accepted exactly when they're within the limits in the table above, and a refusal names one that isn't. Nothing checks that `buffer_ms` has room for your packets. The frame, the allowance, the buffer, the fade and the lead-in are the sizes that were asked for.
- A refused call changes nothing, and no call panics. The process still ends if memory runs out, or if a plain C call is given a time that's out of range (see below).

## What's only tested

- The tests check that speech is told from noise, and so that anybody is heard at all, and how long a pause may last. They use made-up voices from 70 Hz up, hum that starts, beats or rumbles, and even and uneven keys, so try the library on your own recordings.
- An unchanging buzz or whine, from 45 Hz up and at any sample rate, loses a seat within two seconds, and doesn't interrupt.
- A stall costs a seat no sooner than as much silence would, and silence or noise after one isn't speech. "Limits" has the rare exceptions. Somebody with no seat has to speak again after a stall.
- A lead-in is long enough to reach a turn's first sound.
- The tests check which of several rivals wins a seat, which speaker loses it, and that a stronger voice does get to interrupt. That includes who gives way to a chair, and how soon.
- The rules for chairs don't affect a meeting with none.
- The detector hears each sample once, even in a frame that's skipped, and starts afresh after a mute or a leave.
- The C++ wrapper and its lock have tests of their own. Those also check the rules on echo, muting, sizes, delay and notices on the built library, in random meetings with and without a lead-in and chairs.

## Limits

### Telling speech from noise

**The lowest voice that the library is made for is 70 Hz.** From there up, pitch makes little difference to getting or keeping the floor.

Keys that ring for long can still pass for speech, and then hold a free seat for a second. In made-up uneven typing, that's rare when a ring falls by 1/e in 10 ms, and happens about once in ten minutes at 20 ms and once a minute at 30 ms. At 50 ms, a typist holds a seat a third of the time, and can interrupt a faint speaker. A room's echo makes it likelier. A hum that keeps cutting out, or that beats or rumbles at about 150 Hz or more, can also hold a seat and interrupt a faint speaker.

A chair needs no score to break in, so from a chair's microphone those noises can interrupt even a strong speaker. So can a hum of about 65 Hz or more that starts within 300 ms of the chair's last word, or that takes a second or two to come up, as a fan's does, for up to 0.8 s.

- A hum that starts within 300 ms of a word counts toward the half second, as a second word would. So a chair's "yes", and then a 100 Hz hum 250 ms later, breaks in.
- A sudden hum from about 62 to 90 Hz starts just as a deep voice does. About seven in ten take a free or paused seat, and lose it within two seconds.
- About one stall in 4,000 is taken for a pause where as much silence isn't. Those stalls run from the dip between two syllables to late in the next one.
- Keys over a 100 or 120 Hz hum pass for a syllable after about one in 750 of a speaker's stalls.

### Turns and timing

- A chair's remark of half a second or less isn't heard over a full floor, and only the end of a slightly longer one is.
- A fade that makes room for a chair can be reversed, so with a `fade_ms` near 1,000, a chair can wait for many seconds.
- Somebody who starts sending while a frame is held for another, or whose clock is slow, has less of the allowance left. A slight delay can then make them miss frames.
- A missed frame can spoil a short syllable, as a gap of zeros would. With the gaps on either side, that can add up to a pause, and lose the seat to a waiting rival. So push concealment if you have it.
- A server that has fallen behind should push its whole backlog before it pulls, or the audio counts as missed.
- With a microphone that's never quiet and a rival waiting, a lead-in can cost the end of a turn's last word.

The plain C functions check at run time that a time is within 2^60 microseconds of zero, and end the process if it isn't. The meeting's time stops at that limit too, so there `pull` never runs out of frames. A `steady_clock` time is always well inside it.
