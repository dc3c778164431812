# Notes

## Rules that must always hold
1. I never hear my own input in my mix.
2. While I'm muted I contribute nothing, and what I said then is never played later.
3. While I'm connected I get the same number of samples as everybody else.
4. Somebody else's stall delays my audio by no more than the allowance, however long or often they stall.
5. I never hear more speakers at once than the limit, counting those who are fading.
6. The notices tell me exactly who has a place, even through a stall, and nobody else is ever heard.
7. Typing and steady hum don't take the floor from somebody who is talking. The exceptions are keys that ring for long, and a hum that keeps cutting out, swells at a vowel's pitch, or starts within 300 ms of a word from the same microphone.
8. None of my samples is ever played twice, or out of order.
9. While I have the floor, only quiet frames of mine are skipped, unless my buffer overflows.
10. My lead-in never makes me later by more than `lead_in_ms`, and never delays anybody else.
11. While I'm a chair and am speaking, nobody takes my place from me.
12. The rules for chairs don't affect a meeting that has never had one.
13. Missing frames costs me my place no sooner than a pause of that length would, give or take 20 ms. The rare exception is a stall that runs from the dip between two syllables to late in the next one.
14. Silence never earns the floor, and my speech before a stall doesn't make silence or noise after it count as speech. The exceptions are the first moments of a noise after a stall so short that the syllable runs on, and, rarely, keys over a 100 or 120 Hz hum.
15. A sound of one pitch, from 45 Hz up, that starts at full level and never changes, loses any place within two seconds, at any sample rate.

## Other rules
- Frames follow the caller's clock, and a push isn't told the time. A frame is due when its time has passed, and the allowance counts from then. Sending quickly never speeds the meeting up.
- Somebody who starts sending while a frame is held is put in that frame, so the meeting can stay up to the allowance late.
- Speech takes a pitch, and a level that rises well above the background. So a whisper is heard only by luck, a held note loses the floor, a voice under a louder hum never gets it, and music does.
- Telling speech from a click takes 40 to 80 ms of voice, and a first syllable that's short, wavers or has keys over it can be missed whole. What the lead-in doesn't reach is lost.
- A speaker keeps the floor for a second after their last speech, but after 300 ms gives way to anybody who is speaking. Those 300 ms count as speaking, so somebody who is waiting can get a place in them.
- With the floor full, an interrupter who isn't a chair needs half a second of speaking and more than twice the score of the weakest speaker who isn't one either, and is heard once that speaker has faded out. Of two newcomers, one who has spoken for half a second comes first, and if they tie, the one who joined first wins.
- A chair's half second is only needed to break in. One who has the floor keeps it by speaking, however briefly they've spoken. They have it until the notice that they left, so one who speaks or is made a chair while fading out rises again.
- A chair's half second is anybody's: it has to end in a syllable, which can add a frame or two to even talk, and it starts again after each pause, which is 300 ms without speech. Shorter gaps count toward it.
- A fade that makes room for a chair can be reversed as any other can, such as when another speaker pauses. The chair then waits for that speaker's fade.
- Of two chairs who want one place, and have both spoken for half a second, the higher score gets it, and then the one who joined first.
- A hum that starts suddenly is like a vowel for up to half a second, or about 100 ms at a mains pitch. It can take a free or paused place, and keep it as a speaker would.
- A speaker's audio isn't filtered or leveled, so their own typing is heard while they have the floor.
- The floor is judged from the audio as it goes by, and not as it's played. A turn isn't lengthened for what's still unheard, so a late speaker who is interrupted loses that much.
- A lead-in is one unbroken run of input. It stops short of anything that a turn has played or skipped, and never reaches back across a join, a mute, a missed frame or an overflow. It doesn't count against `buffer_ms`, or for whom a frame waits.
- A speaker who misses a frame goes on being heard from the lead-in that they haven't made up, and its pauses are still skipped. An overflow in their turn drops only waiting samples, and none of that lead-in.
- A speaker with nothing left to play keeps their place and adds silence, and any fade goes on meanwhile. They're heard again from the first frame that they supply, with no new fade or lead-in.
- A speaker who is muted or leaves loses the floor in the next frame, with a notice and no fade. If that id is back and earns the floor within that very frame, as it can when frames are long, there's no notice.
- A stall counts as a pause in speech, even while a lead-in covers it, but it doesn't lower the score or count toward the half second. It ends a syllable as silence would, so speech after it takes another 40 ms to make out, and after a second the floor has to be earned again, with no missed frame in those 40 ms.
- Somebody with no place who misses a frame gets none until they've spoken again.
- A stall of under 40 ms, within 300 ms of another, is left out when speech is judged, so that a bad line doesn't silence a speaker. The syllable runs on across it, as it can across any stall or pause of under 30 ms, and can take in the first moments of a noise.
- Only somebody who supplied the last frame is waited for. So a newcomer, a muted person and one who has already stalled delay nobody.
- Only whole frames are mixed. Part of one waits for the rest, and late samples are played late.
- A stream that has had more than the allowance and a frame to spare for `buffer_ms` skips every other frame until it has caught up, which leaves it the allowance. While it has the floor it skips only pauses, once its lead-in is made up, and nothing if `lead_in_ms` is 0.
- Catching up leaves only the allowance, so a server with large packets should set the allowance to cover one.
- A pause that's skipped counts at its full length toward giving up the floor.
- Frames keep coming, as silence, when nobody sends anything. A caller who pulls late gets all that it missed, for whoever is connected then.
- A participant joins unmuted, and an id that's used again starts afresh.
