# Reviews

## 2027-01-08, after "Let a chair break in"

I called the built library from C++, with made-up audio only. I found two bugs, both in rule 7 of NOTES.md: noise doesn't take the floor from somebody who is talking.

These went as they should:
- The README's example, and the ticket's cases 1 and 3.
- A chair breaking in with frames of 1 to 120 ms, at 8, 44 and 192 kHz.
- 1,500 random meetings with chairs and many ties. No talking chair lost a place, and where there was no lead-in, the settled mix was the known sum.
- A 50 or 60 Hz hum from a chair, in five shapes, with and without speech before it.
- Up to 3,000 people, also with a pull after every push. The time grew about in step with their number.

Below, the options are the defaults with `max_speakers` 1, and frames are numbered from 0. C is a chair, and B listens. Talk is `sounds::talk` times 11,362, which is −20 dBFS, at 140 Hz for A and 170 Hz for C.

### Bug 1: a chair who comes back from a short stall cuts the speaker off with silence or typing

**Input.** C talks in frames 0 to 311, and A from frame 100. C's packets for frames 312 to 391 are lost, and the server pushes nothing for them, as the README allows. From frame 392, C sends only zeros, on time.

**Right answer.** A takes the floor in frame 312 and keeps it. C says nothing after frame 311, and a stall counts as a pause. Only somebody who is speaking may interrupt, and by rule 7, typing and hum don't.

**What it did.** A takes the floor in frame 312. In frame 394, A leaves it and C takes it, until frame 424. For those 300 ms B hears only zeros, and A's words are lost. If C sends typing in place of zeros, B hears the keys.

It happened for 19 or 20 of the 25 frames of a syllable in which the stall can start. That was so for stalls of 400, 800 and 950 ms, with zeros, typing or a 50 Hz hum after them, and with `lead_in_ms` 0 or 200. It never happened after 1.1 s. With no chair, C does the same to an A who talks at −50 dBFS.

### Bug 2: a steady buzz holds a place for good, and from a chair it shuts the speaker out

**Input.** For 30 s from frame 0, C's sample at time t is 120 × the sum of sin(2π × 91 × n × t), for n from 1 to 87. That's a harsh 91 Hz buzz, which never changes or cuts out. A talks from frame 300.

**Right answer.** A is heard from about frame 304 to the end. SPEC.md scores speech above hum, and rule 7's exceptions are for a hum that cuts out or swells. NOTES.md lets a new hum pass for a vowel for only half a second.

**What it did.** C takes the floor in frame 26 and never leaves it. A isn't heard in any of their 2,700 frames.

With 180 × the sum of cos(2π × 87 × n × t), for n from 1 to 44, C cuts A off 54 times, and A is heard in 864 frames. If C isn't a chair, either buzz holds a free place for all 30 s, but A does get it, in frame 357 or 314.

It takes strong high harmonics and an unlucky pitch. Of 1,090 pitches from 45 to 250 Hz, 24 did it with equal harmonics up to 8 kHz, nearly all between 81 and 98 Hz. Six did with harmonics up to 3.9 kHz, and none as a sawtooth. No mains pitch did.

### For the owner to decide

I tried these gaps, which README.md or NOTES.md names or allows. Each could hurt a user.

1. **Should a chair's hum interrupt?** A 100 or 120 Hz hum with harmonics, 450 to 720 ms after the chair's last word, cut A off every time, for about 400 ms. That's the first open question in NOTES.md. It needs no word at all if the hum takes 0.5 to 2 s to come up, as a fan's does. A then lost 350 to 720 ms. The README's list of noises doesn't have that case.
2. **Should a chair's keys?** In ten minutes of uneven typing, keys that ring for 50 ms cut A off 25 times. At 30 ms it was once, and at 10 or 20 ms never.
3. **Should a chair's "yes … yes" count as half a second of speech?** Two words of 150 ms, 700 ms apart, cut A off for 330 ms, since the gap after a word counts as speaking.
4. **Is a short "let's move on" meant to be heard?** If it lasts 0.7 s, C gets the floor for its last 140 ms, and any lead-in. If it lasts 0.5 s, nothing is heard.
5. **Should one late packet end a turn?** With no lead-in, a chair who missed one frame in mid-word lost the only place to a co-host, and went unheard for as long as the co-host talked. The same happens between two equal voices who aren't chairs. It follows from the second open question, and from the rule on missed frames.
6. **Should a fade that makes room for a chair be reversible?** With two places and `fade_ms` 1,000, two speakers who each talked for 750 ms of every 1.4 s, by turns, kept a talking chair out for 23 s. With random pauses, the worst of 200 waits was 5.4 s at that fade, 1.1 s at 300 ms, and 0.56 s at the default.
