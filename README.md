# Meeting audio mixer

A library for a C++ conference server. Push each participant's decoded samples (16-bit mono, all at one rate) in whatever sizes arrive. It cuts them into common frames, scores sustained speech above clicks and hum, and fades a few speakers in and out. Each frame has a mix for every listener, without their own voice, and notices of who took or left the floor.

## Build it and run the demo

    stet release --lib c mixer.stet -o dist/c
    c++ -std=c++20 -O2 -Idist/c -Ihosts/cpp hosts/cpp/standup.cpp dist/c/libmixer.a -pthread -o dist/standup
    dist/standup

The demo is a standup with twelve noisy microphones, a stall and a mute, and a lead-in of 200 ms. `test/hosts.sh` runs it and the C++ tests.

## Call it

Compile this as you did the demo. It prints `1 hears 480 samples`, and the same for 2.

```cpp
#include <iostream>
#include <thread>
#include <vector>

#include "meeting.hpp"

int main() {
  using Clock = std::chrono::steady_clock;
  meeting::Options options = meeting::default_options();
  options.lead_in_ms = 200;
  meeting::Mixer mixer(options, Clock::now());
  mixer.join(1);
  mixer.join(2);
  mixer.set_chair(1, true);  // 1 runs the meeting, and can break in.

  std::vector<std::int16_t> decoded(960);
  if (mixer.push(1, decoded) > 0) std::cerr << "1's buffer overflowed\n";

  // A server pulls after each push, mute or leave, and when a timer set for ready_at() fires.
  std::this_thread::sleep_until(mixer.ready_at());
  while (auto frame = mixer.pull(Clock::now())) {
    for (const auto& mix : frame->mixes()) {
      std::cout << mix.listener << " hears " << meeting::samples(mix).size() << " samples\n";
    }
    for (const auto& notice : frame->notices()) {
      std::cout << notice.speaker << (meeting::took_floor(notice) ? " speaks\n" : " stops\n");
    }
  }
}
```

There are also `leave`, `mute` and `unmute`. Any thread may call a `meeting::Mixer`, but frames aren't numbered, so pull and send them from one thread at a time, or audio and notices can go out in the wrong order. A bad option or id throws `std::invalid_argument`. The library reads no clock and starts no thread. It allocates, so keep it out of a sound card's callback.

| Option | Default | Meaning |
|-|-|-|
| `sample_rate` | 48,000 | From 8,000 to 192,000 |
| `frame_ms` | 10 | From 1 to 120, and a whole number of samples |
| `max_speakers` | 3 | How many can be heard at once. At least 1 |
| `allowance_ms` | 40 | How long a frame waits for late samples |
| `fade_ms` | 20 | How long a speaker takes to fade in or out |
| `buffer_ms` | 500 | How much of one person's audio can wait, which has to cover the allowance and two frames. Leave room for the largest packet too, or one person's stall overflows the others. When it's full, `push` drops the oldest and returns the count |
| `lead_in_ms` | 0 | From 0 to 300, and **200 is recommended**. How far back a turn is heard from. At 0 there's no lead-in, and a speaker never catches up during a turn |
| `quiet_level` | 128 | From 0 to 32,767. A frame is quiet if no sample in it is beyond plus or minus this |

**The lowest voice that it's made for is 70 Hz.** From there up, pitch makes little difference to getting or keeping the floor.

A speaker who misses frames keeps their place as through a pause, with no notice. They give way to anybody who is speaking after 300 ms without speech, and otherwise leave after a second. They're heard again from the first frame that they supply, and late samples are played late.

For a lost packet, push the decoder's concealment or nothing. A hum that comes back after zeros sounds like a new syllable.

Fifteen minutes of twelve people all talking takes about 2 s of one core. A thousand people take about 20% of a core. A lead-in adds about a tenth at most.

## Lead-in and catching up

It takes a moment to tell speech from a click, so without a lead-in every turn loses its start. With one, a new speaker is heard from up to `lead_in_ms` earlier, rounded down to whole frames, and goes on that much late. They get the floor just as soon, and nobody else is delayed. If they miss a frame, they go on being heard from what's left of the lead-in.

They catch up in their pauses. Of each run of quiet frames, the first 60 ms is played, rounded up to whole frames, and the rest is skipped until the lead-in is made up. A speaker whom a stall has left behind for `buffer_ms` skips pauses too, until they have just the allowance to spare. If their packets are longer than the allowance, they can then run dry before the next one, so set `allowance_ms` to cover a packet.

**A microphone that's never quiet stays late for its whole turn,** as the demo's do. So set `quiet_level` above your microphones' background, and below their softest speech. A turn isn't lengthened to play what's still unheard.

## Chairs

`mixer.set_chair(id, true)` makes a connected participant a chair, and `mixer.set_chair(id, false)` takes that back, from the next frame that's pulled. There can be several. Nobody is one on joining. It lasts through a mute, ends with a leave, and has no notice.

A chair who has spoken for half a second gets a place, whatever the scores. As for anybody, the half second starts again after each pause, which is 300 ms without speech. If the floor is full, somebody who has paused gives way, and otherwise the weakest speaker who isn't a chair. The chair is heard once that person has faded out. No lead-in reaches back that far, so their first word or two are lost.

A chair who has the floor and is speaking never gives way, even to another chair, so **with one place, a host waits for a co-host to pause.** A chair who pauses, falls silent, stalls or is muted loses the floor as anybody does. No place is kept free for a chair, and a chair is mixed no louder.

## What's proved

These rules hold for any samples and any order of calls.

**The proofs stop at the speech detector.** It decides who is *speaking*, who has *paused*, who is *silent*, and whose speech is *established*, which takes half a second, counting the gaps between words. It's proved that this count starts again after 300 ms of what the detector takes for no speech. Nothing proves that the detector is right, and it does take some noise for speech: see "Limits". A speaker who misses a frame is still judged by it. Somebody with no place counts as silent in a frame that they miss, and until the detector hears them speak again.

What you hear:

- A mix is exactly the sum of the other speakers' faded samples, clipped to 16 bits. The listener's own samples are never in it, and a speaker with nothing to play adds silence.
- A muted participant adds nothing to any mix, and stays muted until they're unmuted or leave. None of their samples are kept for later, even as a lead-in.
- Every frame has one mix for each connected participant, and every mix is one frame long.
- No frame has more than `max_speakers` voices, counting those that are fading.
- A speaker fades in from zero, and their volume never jumps. A fade that isn't reversed ends within `fade_ms`, and is as gentle as that allows. Only a mute or a leave cuts a speaker off without a fade.
- There's one notice for each id that has taken or left the floor since the frame before. There are no others, and those who left come first.

When you hear it:

- A frame is ready at the end of its time, unless somebody who supplied the last one is late. Then it's ready when their samples come, and no later than the allowance. One stall holds only one frame, and delays don't add up.
- Each speaker is heard from their oldest unplayed frame. No sample is played twice, or out of order.
- Each frame uses up one frame of everybody's waiting samples, if they have that many. Somebody without the floor who is behind gives up a second frame, to catch up. Behind means that they've had the allowance and a frame to spare for all of the last `buffer_ms`.
- While somebody has the floor, only quiet frames of theirs are skipped, unless their buffer overflows. They're exactly the ones that "Lead-in and catching up" describes, and none if `lead_in_ms` is 0.
- A turn's lead-in is the frames that just went by unheard, up to `lead_in_ms`. It stops at anything that a turn has played or skipped, and at a join, a mute, a missed frame or an overflow. It never grows during the turn, and counts neither toward who is late nor against `buffer_ms`.

Who has the floor:

- Somebody who is speaking gets a place if one is free, and nobody else is given one. Somebody who is silent is faded out.
- If there are places for all who are speaking, none of them is faded out, and they wait only for somebody else's fade. If there are none to spare, everybody who isn't speaking is faded out.
- Somebody who is speaking or has paused is faded out only when another is speaking and wants a place. Only established speech can interrupt somebody who is speaking.
- A chair who has the floor keeps it for as long as they're speaking.
- A chair who is speaking, and whose speech is established, waits for a place only while somebody is fading out, or while speaking chairs have every place. Meanwhile nobody but a chair starts a turn. That sets no limit on the wait, since one fade can be reversed and another begun.

Calls:

- Only `set_chair` makes somebody a chair, and only that or a leave ends it. It's refused exactly when the id hasn't joined. Saying it twice changes nothing, and earlier speech still counts.
- Options are accepted exactly when they're within the limits in the table above, and a refusal names one that isn't. Nothing checks that `buffer_ms` has room for your packets. The frame, the allowance, the buffer, the fade and the lead-in are the sizes that were asked for.
- A refused call changes nothing, and no call panics. The process still ends if memory runs out, or if a plain C call is given a time that's out of range (see below).

## What's only tested

- Telling speech from noise, and so that anybody is heard, and how long a pause may last. The tests use made-up voices from 70 Hz up, hum that starts, beats or rumbles, and even and uneven keys, so try it on your own recordings.
- That an unchanging buzz or whine, from 45 Hz up and at any sample rate, loses a place within two seconds, and doesn't interrupt.
- That a stall costs a place no sooner than a pause would, that silence or noise after one isn't speech, and that somebody with no place has to speak again after one. "Limits" has the rare exceptions.
- That a lead-in is long enough to reach a turn's first sound.
- Which of several rivals wins a place, which holder loses it, and that a stronger speaker does get to interrupt. That includes who gives way to a chair, and how soon.
- That the rules for chairs don't affect a meeting with none.
- That the detector hears each sample once, even in a pause that's skipped, and starts afresh after a mute or a leave.
- The C++ wrapper and its lock. Its tests also check the rules on echo, muting, sizes, delay and notices on the built library, in random meetings with and without a lead-in and chairs.

## Limits

Keys that ring for long can still pass for speech, and then hold a free place for a second. In made-up uneven typing, that's rare when a ring falls by 1/e in 10 ms, and happens about once in ten minutes at 20 ms and once a minute at 30 ms. At 50 ms, a typist holds a place a third of the time, and can interrupt a faint speaker. A room's echo makes it likelier. A hum that keeps cutting out, or that beats or rumbles at about 150 Hz or more, can also hold a place and interrupt a quiet speaker.

A chair needs no score to break in, so from a chair's microphone those noises can interrupt even a strong speaker. So can a hum of about 65 Hz or more that starts within 300 ms of the chair's last word, or that takes a second or two to come up, as a fan's does, for up to 0.8 s.

- A hum that starts within 300 ms of a word counts toward the half second, as a second word would. So a chair's "yes", and then a 100 Hz hum 250 ms later, breaks in.
- A sudden hum from about 62 to 90 Hz starts just as a deep voice does. About seven in ten take a free or paused place, and lose it within two seconds.
- About one stall in 4,000 is taken for a pause where as much silence isn't. Those stalls run from the dip between two syllables to late in the next one.
- Keys over a 100 or 120 Hz hum pass for a syllable after about one in 750 of a speaker's stalls.
- A chair's remark of half a second or less isn't heard over a full floor, and only the end of a slightly longer one is.
- A fade that makes room for a chair can be reversed, so with a `fade_ms` near 1,000, a chair can wait for many seconds.
- Somebody who starts sending while a frame is held for another, or whose clock is slow, has less of the allowance left. A slight delay can then make them miss frames.
- A missed frame can spoil a short syllable, as a gap of zeros would. With the gaps on either side, that can add up to a pause, and lose the place to a waiting rival. So push concealment if you have it.
- A server that has fallen behind should push its whole backlog before it pulls, or the audio counts as missed.
- With a microphone that's never quiet and a rival waiting, a lead-in can cost the end of a turn's last word.

The plain C functions check at run time that a time is within 2^60 microseconds of zero, and end the process if it isn't. The meeting's time stops at that limit too, so there `pull` never runs out of frames. A `steady_clock` time is always well inside it.
