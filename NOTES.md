# Notes

## Rules that must always hold
1. I never hear my own input in my mix.
2. While I'm muted I contribute nothing, and what I said then is never played later.
3. While I'm connected I get the same number of samples as everybody else.
4. Somebody else's stall delays my audio by no more than the allowance, however long or often they stall.
5. I never hear more speakers at once than the limit, counting those who are fading.
6. The notices tell me exactly who has a seat, even through a stall, and nobody else is ever heard.
7. Typing and steady hum don't take the floor from somebody who is talking. The exceptions are keys that ring for long, and a hum that keeps cutting out, swells at a vowel's pitch, or starts within 300 ms of a word from the same microphone.
8. None of my samples is ever played twice, or out of order.
9. While I have the floor, only quiet frames of mine are skipped, unless my buffer overflows.
10. My lead-in never makes me later by more than `lead_in_ms`, and never delays anybody else.
11. While I'm a chair and am speaking, nobody takes my seat from me.
12. The rules for chairs don't affect a meeting that has never had one.
13. Missing frames costs me my seat no sooner than as much silence would, give or take 20 ms. The rare exception is a stall that runs from the dip between two syllables to late in the next one.
14. Silence never earns the floor, and my speech before a stall doesn't make silence or noise after it count as speech. The exceptions are the first moments of a noise after a stall so short that the syllable runs on, and, rarely, keys over a 100 or 120 Hz hum.
15. A sound of one pitch, from 45 Hz up, that starts at full level and never changes, loses any seat within two seconds, at any sample rate.

## Other rules
- Frames follow the caller's clock, and a push isn't told the time. A frame is due when its time has passed, and the allowance counts from then. So sending quickly never speeds the meeting up, and frames keep coming, as silence, when nobody sends anything. A caller who pulls late gets all that it missed, for whoever is connected then.
- Only whole frames are mixed, and part of one waits for the rest. Somebody who starts sending while a frame is held is put in that frame, so the meeting can stay up to the allowance late.
- A participant joins unmuted, and an id that's used again starts afresh.
- Somebody who is muted or leaves isn't waited for, and loses any seat in the next frame. If that id is back and earns the floor within that very frame, as it can when frames are long, they fade in again with no notice.
- A speaker's audio isn't filtered or leveled, so their own typing is heard while they have the floor.
- Speech takes a pitch, and a level that rises well above the background. So a whisper is heard only by luck, a held note loses the floor, a voice under a louder hum never gets it, and music does.
- Telling speech from a click takes 40 to 80 ms of voice, and a first syllable that's short, wavers or has keys over it can be missed whole. What the lead-in doesn't reach is lost.
- A hum that starts suddenly is like a vowel for up to half a second, or about 100 ms at a mains pitch. It can take a free or paused seat, and keep it as a speaker would.
- The floor is judged from the audio as it goes by, and not as it's played. So quiet frames that are skipped, and a stall that a lead-in covers, both count at their full length toward giving up the floor.
- The half second that establishes speech is the same for a chair as for anybody. It has to end in a syllable, which can add a frame or two to even talk. It's needed only to interrupt, and never to keep a seat.
- An interrupter who isn't a chair needs more than twice the score of the weakest speaker who isn't one either, and is heard once that speaker has faded out.
- Of two who want one seat, a chair whose speech is established comes first, and then anybody else whose speech is. After that the higher score wins, and then the one who joined first.
- A speaker has the floor until the notice that they left, so a fade-out can be reversed. A chair who speaks while fading out rises again, as does somebody who is speaking and is made a chair then. A fade that makes room for a chair is reversed if another speaker pauses, and the chair then waits for that speaker's fade.
- While a speaker has nothing to play, any fade goes on. They come back with no new fade or lead-in.
- Quiet frames of a speaker's lead-in are still skipped during a stall. An overflow in their turn drops only waiting samples, and none of the lead-in.
- A stall doesn't lower the score or count toward the half second. It ends a syllable as silence would, so speech after it takes another 40 ms to make out, and after a second the floor has to be earned again, with no missed frame in those 40 ms. But a syllable can run on across a stall or a silence of under 30 ms. So that a bad line doesn't silence a speaker, it also runs on across a stall of under 40 ms that's within 300 ms of another.
