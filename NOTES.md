# Notes

## Open questions
- **What is the allowance measured from?** Samples have no timestamps, so frames follow the caller's clock. A frame is due when its time has passed, and a late participant can hold it for the allowance beyond that. Sending quickly never speeds the meeting up.
- **May a speaker's first sound be lost?** Telling speech from a click takes about 50 ms of voice. The mixer doesn't delay everybody to look ahead, so that much of a new turn is lost, along with a hiss such as "s" before it.

## Rules that must always hold
1. I never hear my own input in my mix.
2. While I'm muted I contribute nothing, and what I said then is never played later.
3. While I'm connected I get the same number of samples as everybody else.
4. Somebody else's stall delays my audio by no more than the allowance, however long or often they stall.
5. I never hear more speakers at once than the limit, counting those who are fading.
6. The notices tell me exactly who can be heard.
7. Typing and hum don't take the floor from somebody who is talking.
