# Notes

## Open questions
- **What is the allowance measured from?** Samples have no timestamps, so frames follow the caller's clock. A frame is due when its time has passed, and a late participant can hold it for the allowance beyond that. Sending quickly never speeds the meeting up. Somebody who starts sending while a frame is held is put in that frame, so the meeting stays up to the allowance late, and their next small delay costs a 50 ms gap. Passing the time to `push` would avoid that.
- **May a speaker's first sound be lost?** Telling speech from a click takes 40 to 80 ms of voice. The mixer doesn't delay everybody to look ahead, so that much of a new turn is lost, along with a hiss such as "s" before it. A first syllable that's short, wavers or has keys over it can be lost whole.
- **Which is worse, a typist in a free place or a clipped first word?** A stricter test for keys also misses more real syllables. As it's set, keys that ring for long get through now and then. `min_repeated_power` in speech.stet sets the balance.
- **What else counts as speech?** It takes a pitch, and a level that rises well above the background. So a whisper is heard only by luck, a held note loses the floor, and a voice under a louder hum never gets it. Music gets it, and so does a hum that keeps cutting out or swells at a vowel's pitch, which is an exception to rule 7. Doing better needs a trained detector, or the caller's own verdicts.
- **Is half a second too long to wait to interrupt?** It applies only with the floor full of people speaking. Any less, and a hum that has just started can cut off a quiet speaker.
- **Should a speaker who is behind be hurried?** After a stall, they're heard up to `buffer_ms` late for the rest of their turn. The alternative is to skip some of their words.

## Rules that must always hold
1. I never hear my own input in my mix.
2. While I'm muted I contribute nothing, and what I said then is never played later.
3. While I'm connected I get the same number of samples as everybody else.
4. Somebody else's stall delays my audio by no more than the allowance, however long or often they stall.
5. I never hear more speakers at once than the limit, counting those who are fading.
6. The notices tell me exactly who can be heard.
7. Typing and steady hum don't take the floor from somebody who is talking.

## Other rules
- A speaker keeps the floor for a second after their last speech, but after 300 ms gives way to anybody who is speaking.
- With the floor full, an interrupter needs half a second of speaking and more than twice the weakest speaker's score, and is heard once that speaker has faded out. Of two newcomers, one who has spoken for half a second comes first, and if they tie, the one who joined first wins.
- A hum that starts suddenly is like a vowel for up to half a second, or about 100 ms at a mains pitch. It can take a free or paused place, and keep it as a speaker would.
- A speaker's audio isn't filtered or leveled, so their own typing is heard while they have the floor.
- A speaker who is muted, leaves or misses a frame loses the floor in the next frame, with a notice and no fade. If that id is back and earns the floor within that very frame, as it can when frames are long, there's no notice.
- A stall counts as a pause in speech. After a second of it, the floor has to be earned again, even in mid-word. Earning it takes 40 ms of voice with no missed frame.
- Only somebody who supplied the last frame is waited for. So a newcomer, a muted person and one who has already stalled delay nobody.
- Only whole frames are mixed. Part of one waits for the rest, and late samples are played late.
- A stream that has had more than the allowance and a frame to spare for `buffer_ms` skips every other frame until it has caught up, but never while it has the floor.
- Frames keep coming, as silence, when nobody sends anything. A caller who pulls late gets all that it missed, for whoever is connected then.
- A participant joins unmuted, and an id that's used again starts afresh.
