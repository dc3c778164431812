# Reviews

The ticket "Five ways that a speaker is wrongly cut off" dealt with both of these. Their four bugs are fixed, and README.md lists what stays as built under "Limits".

## 2027-01-08, after "Let a chair break in"

I called the built library from C++, with made-up audio only. I found two bugs, both in rule 7 of NOTES.md: noise doesn't take the floor from somebody who is talking.

These went as they should:
- The README's example, and the ticket's cases 1 and 3.
- A chair breaking in with frames of 1 to 120 ms, at 8, 44 and 192 kHz.
- 1,500 random meetings with chairs and many ties. No talking chair lost a place, and where there was no lead-in, the settled mix was the known sum.
- A 50 or 60 Hz hum from a chair, in five shapes, with and without speech before it.
- Up to 3,000 people, also with a pull after every push. The time grew about in step with their number.

Below, the options are the defaults with `max_speakers` 1, and frames are numbered from 0. C is a chair, and B listens. Talk is `sounds::talk` times 11,362, which is −20 dBFS, at 140 Hz for A and 170 Hz for C.

### Bug 1: a chair who comes back from a short stall cuts the speaker off with silence or typing

**Input.** C talks in frames 0 to 311, and A from frame 100. C's packets for frames 312 to 391 are lost, and the server pushes nothing for them, as the README allows. From frame 392, C sends only zeros, on time.

**Right answer.** A takes the floor in frame 312 and keeps it. C says nothing after frame 311, and a stall counts as a pause. Only somebody who is speaking may interrupt, and by rule 7, typing and hum don't.

**What it did.** A takes the floor in frame 312. In frame 394, A leaves it and C takes it, until frame 424. For those 300 ms B hears only zeros, and A's words are lost. If C sends typing in place of zeros, B hears the keys.

It happened for 19 or 20 of the 25 frames of a syllable in which the stall can start. That was so for stalls of 400, 800 and 950 ms, with zeros, typing or a 50 Hz hum after them, and with `lead_in_ms` 0 or 200. It never happened after 1.1 s. With no chair, C does the same to an A who talks at −50 dBFS.

### Bug 2: a steady buzz holds a place for good, and from a chair it shuts the speaker out

**Input.** For 30 s from frame 0, C's sample at time t is 120 × the sum of sin(2π × 91 × n × t), for n from 1 to 87. That's a harsh 91 Hz buzz, which never changes or cuts out. A talks from frame 300.

**Right answer.** A is heard from about frame 304 to the end. SPEC.md scores speech above hum, and rule 7's exceptions are for a hum that cuts out or swells. NOTES.md lets a new hum pass for a vowel for only half a second.

**What it did.** C takes the floor in frame 26 and never leaves it. A isn't heard in any of their 2,700 frames.

With 180 × the sum of cos(2π × 87 × n × t), for n from 1 to 44, C cuts A off 54 times, and A is heard in 864 frames. If C isn't a chair, either buzz holds a free place for all 30 s, but A does get it, in frame 357 or 314.

It takes strong high harmonics and an unlucky pitch. Of 1,090 pitches from 45 to 250 Hz, 24 did it with equal harmonics up to 8 kHz, nearly all between 81 and 98 Hz. Six did with harmonics up to 3.9 kHz, and none as a sawtooth. No mains pitch did.

### For the owner to decide

I tried these gaps, which README.md or NOTES.md names or allows. Each could hurt a user.

1. **Should a chair's hum interrupt?** A 100 or 120 Hz hum with harmonics, 450 to 720 ms after the chair's last word, cut A off every time, for about 400 ms. That's the first open question in NOTES.md. It needs no word at all if the hum takes 0.5 to 2 s to come up, as a fan's does. A then lost 350 to 720 ms. The README's list of noises doesn't have that case.
2. **Should a chair's keys?** In ten minutes of uneven typing, keys that ring for 50 ms cut A off 25 times. At 30 ms it was once, and at 10 or 20 ms never.
3. **Should a chair's "yes … yes" count as half a second of speech?** Two words of 150 ms, 700 ms apart, cut A off for 330 ms, since the gap after a word counts as speaking.
4. **Is a short "let's move on" meant to be heard?** If it lasts 0.7 s, C gets the floor for its last 140 ms, and any lead-in. If it lasts 0.5 s, nothing is heard.
5. **Should one late packet end a turn?** With no lead-in, a chair who missed one frame in mid-word lost the only place to a co-host, and went unheard for as long as the co-host talked. The same happens between two equal voices who aren't chairs. It follows from the second open question, and from the rule on missed frames.
6. **Should a fade that makes room for a chair be reversible?** With two places and `fade_ms` 1,000, two speakers who each talked for 750 ms of every 1.4 s, by turns, kept a talking chair out for 23 s. With random pauses, the worst of 200 waits was 5.4 s at that fade, 1.1 s at 300 ms, and 0.56 s at the default.

## 2027-01-08, a second look

I tried what the first review didn't: other voices, uneven arrival, and the C++ boundary. Again I called the built library from C++, with made-up audio only, so the rates below may differ for real voices. I found two more bugs, both in telling speech from noise. The code is as it was, so the two above stand.

These went as they should:
- Voices of 110 and 200 Hz with their own typing, hum, hiss or a room's echo, up to as loud as the voice.
- Two hours of steady broadband noise, and uneven keys over mains hum. Neither took a place.
- Eight hours of meeting, with a join and a leave in every frame, and frames freed on other threads. Memory stayed under 9 MB. Nor did it grow with a new thread for each frame, or over 200,000 mixers.
- The largest ids, buffer, allowance and fade, an empty push, a global mixer, floating-point traps, and 1,000 people heard at once.

The setup below is the first review's: the defaults with `max_speakers` 1, and frames from 0.

### Bug 3: a deep voice loses the floor in mid-sentence to a far fainter one, even as a chair

**Input.** At 8 kHz, A sends the tests' own `signals.vowels(30_000, 70.0, (730.0, 1090.0))`, which I wrote out in C++. That's four even syllables a second with no pause, each falling from 77 to 70 Hz, at about −26 dBFS. From frame 300, D sends `sounds::talk` at 170 Hz times 1,136, which is −40 dBFS.

**Right answer.** A keeps the floor for all 30 s, as the same voice does at 110 Hz. A never pauses, and is much the louder. If A is a chair, rule 11 and the ticket say so too. NOTES.md lets a first syllable be missed, and neither it nor README.md names a lowest pitch. A comment in speech.stet gives about 67 Hz.

**What it did.** In frame 377, A leaves the floor and D takes it. A isn't heard again in the 26 s that are left. As a chair, A is cut off 20 times, for up to 550 ms. All three of the tests' vowels lost the floor at every pitch from 66 to 73 Hz, when I tried them at 48 kHz.

It reaches higher in a more lifelike voice, with three formants and syllables of uneven length, level and pitch. I made 100 turns of 10 s at each pitch, at −20 dBFS, with no gap over 90 ms. D talked over the last 7 s.

| Pitch | Turns lost to D | With no rival, unheard for over 500 ms at the start |
|-|-|-|
| 70 Hz | 100 | 43 |
| 75 Hz | 100 | 22 |
| 80 Hz | 98 | 3 |
| 85 Hz | 35 | 0 |
| 90 to 200 Hz | 3 to 19 | 0 |

At worst a lone voice is never heard. At 48 kHz, 8,000 × |sin(4πt)| × (2 × frac(74 × (t + 0.005 sin(4πt))) − 1) is `sounds::talk` as a sawtooth, and got no place in 30 s. That takes just 74 Hz: at 73.9 Hz it waited for a second.

### Bug 4: at 44.1 kHz, a steady pure whine holds a place for good

**Input.** With `sample_rate` 44,100, the chair C sends 6,000 × sin(2π × 4,002 × t) for 30 s from frame 0. A talks from frame 300.

**Right answer.** C never gets the floor, as at 48 kHz, and A is heard from about frame 304. The tone never changes, and by NOTES.md even a held note loses the floor.

**What it did.** C takes the floor in frame 13 and never leaves it, so A is never heard. If C isn't a chair, the whine is played to everybody until A gets the floor, in frame 357.

The harm is bug 2's, but this needs no harmonics, and depends on the sample rate. It's rare: of the whole pitches from 40 to 12,000 Hz, 70 did it, in narrow bands near 4, 6, 8, 10 and 12 kHz. This one didn't at half the level. None did at 8, 16 or 48 kHz, and a coarser sweep found some at 11.025 and 22.05 kHz.

### More for the owner to decide

README.md or NOTES.md allows each of these, but a user would notice it.

7. **Should one person's stall use up another's allowance?** X stalls after frame 99. A starts sending 39 ms into the wait for frame 100, and sends every 10 ms. Three seconds later, one packet of A's is 2 ms late. A loses the floor to a waiting rival, and doesn't get it back, with `lead_in_ms` 0 or 200. Without X's stall, A keeps it. NOTES.md says only that the meeting can stay late. No stall is needed: twelve people started a second apart, with three places and under 30 ms of jitter, and a talker dropped out in 12 of 40 meetings. With a lead-in of 200 ms, none did.
8. **Should the README still say to push "concealment or nothing" for a lost packet?** With nothing pushed for one 20 ms packet in 50, a lone talker left the floor 19 times in a minute, or 18 with a lead-in. With a rival waiting, the turn was lost for good within 6 s. With the packets filled in, the lone talker never left it.
9. **Should a slow clock cost a turn?** A steady talker whose clock was 100 ppm slow, on a perfect network, left the floor for 50 ms after 500 s. As in question 5, a rival could then take it.
10. **Should a server that has fallen behind still pull after each push?** One that froze for 300 ms, and then worked through its packets that way, got 340 ms of silence and a notice that the talker had left, though it had all of the audio. The README doesn't say to push a backlog first.
11. **Should a lead-in cost the end of the last word?** With a microphone that's never quiet and a rival waiting, a final 150 ms hiss, as in "six", had its last 60 ms faded or lost at `lead_in_ms` 200, and all of it at 300.
