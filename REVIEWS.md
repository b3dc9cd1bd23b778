# Reviews

Nothing below is still open. The bugs are fixed, going back from a best try now asks, and the logbook opens at its top. The other questions were settled with no change, and README.md gives them as limits.

## January 8, 2027

There's one small bug. I found no wrong ring, mark, score or cost, and no panic.

### The bug: coming back after midnight gives yesterday's evening as tonight's

- **Input.** Before midnight on January 8, open the page with no evening in its address. Place no die, or finish the evening. Go to another site in the same tab. After midnight, press the browser's Back.
- **The right answer** is "Evening 9 · tonight's harbor". README.md says that coming back to the page in the same tab counts as a reload, that a reload opens tonight's evening unless a game is under way, and that once the date has changed the old one isn't called tonight's harbor.
- **What it did.** It showed evening 8, headed "Evening 8 · tonight's harbor". A real reload then gave evening 9. A tab that's just left open keeps that heading too, even after "Go to regatta 8" and "Go to evening 8". Nothing saved is lost.

I saw this in Chromium across a real midnight with no die placed, and with the page's date moved on for the finished evening.

### For the owner to decide

1. **Should going back from a best try ask before it replaces a try that's under way?** README.md says that it doesn't, but the player may not know that there is one. Neither the best try nor its line of the logbook mentions it. In evening 1, with a best try saved and eleven dice placed since, I opened that best try from tonight's evening and went back to turn 4. The eleven dice were gone for good. So were eight that another tab placed while this one was showing the best try.
2. **Should the "Go back" buttons hold still on a phone?** At 390 wide, finish the ticket's try of 37. The chart rests on turn 4 for two seconds, and then glides away with the chimes. A tap where "Go back to turn 4" had been, some three seconds into the chimes, went back to turn 3. That can't be undone, unless the try was the best.
3. **Should a long logbook open at its top?** It opens at its foot, with the heading and the newest lines out of sight. At 360 by 740, five finished evenings are enough. At 1280 by 900, a full page of 25 does it.
4. **Is it enough that tabs don't save at the same instant?** When a script made moves in evenings 1 and 2 in the same millisecond, in two tabs, one of the two was usually lost without a word. I found no way for a player to do that, so I don't count it as a bug.

### What I tried

All but the dealing was done on the built site, in Chromium. Nobody listened to the sound.

- About 1,200 random steps in two tabs, at 1280 and 360 wide: playing evenings and regattas, going back, best tries, the logbook, reloads, Back and Forward. After each, the dots, served boats, coins, the most, the costs and where the chart rests were compared with a model and a solver written afresh. They agreed.
- Dealing all 999,999 evenings and all 999,999 regattas, in a native build of the rules. Each one ended, and none panicked.
- Double clicks on "Go back" and "Back to your latest try", a double tap on a best try's button with "Go back" beneath it, the keys alone, and Back while "Start over" is asking.
- Reloading or quitting just after a move, killing the browser twice running, and killing it after starting over. Each move came back.
- Storage that's full, or blocked altogether. The game goes on.
- Odd addresses, such as `?evening=007`, `?evening=%ff` and numbers of 23 digits.
- A logbook of 300 regattas at 100 lines a page, which turns in about 0.2 s.

## January 8, 2027, again

This review looked where the first didn't. There are two small bugs, and neither loses anything that's saved. I found no panic. The code hasn't changed since the first review, so its bug and its questions are still open.

### Bug 1: a finished evening can skip its ending, its last turn and its chimes

- **Input.** Open the page with no evening in its address, finish evening 8, and play its best try from the logbook. After midnight, press "Play tonight's", and then the browser's Back. That shows turn 1 of evening 9, with `#best` in the address. Play its twelve turns.
- **The right answer** is that swells 34 to 36 sound, the ending gives a rank, and the evening plays back. SPEC.md says that the finished evening plays back as chimes, and the player never asked for evening 9's best try.
- **What it did.** At the twelfth die, it jumped to "From your logbook. Your best try". Only swell 34 sounded, there was no rank, and nothing played back. "Back to your latest try" then gave the ending.

I saw this with the page's date moved on a day. It also happens without midnight: in a tab that's at `?evening=1` with no best try yet, paste `?evening=1#best`, which is the address of a friend's best try, and finish the evening.

### Bug 2: a regatta announces a boat after the last one has gone

- **Input.** Play `?regatta=73` to its end, with any moves. Its last boat passes on swell 33.
- **The right answer** is to announce no boat in turn 12, since none is left.
- **What it did.** It said "A boat is drawing near…" on swells 34, 35 and 36. Regattas 82, 201, 211 and 244 have no boat in turn 12 either.

### For the owner to decide

1. **Should a regatta's marks use the rolls that are showing?** README.md says that its marks are an evening's, where a boat keeps its "?" so as not to give a hidden roll away. A regatta hides none, so its count of lost boats can mislead. In regatta 8, trying the 3 on Seal in turn 1 says "This helps 1 boat and loses 1 boat", but it loses two. The skiff on swell 5 then needs a 1 in turn 2, whose roll is 2, 3 and 6, and it keeps its "?".
2. **Should the page say when a move is waiting for storage?** I froze one tab just as it opened, and opened another. In three of six tries, the second tab's click on a lane did nothing for the six seconds that I waited, with no word of why, and the game moved on only once the first tab woke. I found no way for a player to freeze a tab that early, so I don't count it as a bug.
3. **Should a phone with very large text be supported?** At 390 wide with the browser's text at 150%, "Try again" and "Copy result" run off the side, Tern and Whale are almost out of the picture, and a regatta's rolls run together, so it's hard to tell whose turn each die is. At 125%, the ending still fits the width.

### What I tried

All of it was on the built site, in Chromium. Phones and keyboards were simulated, and nobody listened to the sound.

- Screenshots at sizes from 320 by 568 to 1080 by 1500, on a phone's side, in the light scheme and with forced colors.
- A whole evening by keys in a narrow window, the number pad, Caps Lock, a French layout, a held Enter on "Start over", and a double click that closes the rules over a lane with a die in hand. On a Russian layout, the M key doesn't mute.
- Sorting a logbook of 62 lines of both kinds, and carrying over old ones of 5,000 and 9,000 evenings. The larger can't be saved, and says so, as README.md has it.
- Five tabs opened after a kill, four of them at once, a crashed tab, a tab frozen in mid-turn, clearing the site's data during a game and then a kill, and IndexedDB that's missing, refused or full. No saved move was lost, apart from those that I cleared.
- The site in a subfolder with a space in its name, at index.html, and with a tracking parameter. The best try, the way back and the copied link were right.
- The level of a whole playback at 16, 44.1 and 96 kHz. It peaks at about 0.7, so it doesn't clip. After muting and unmuting twenty times, there's still sound, and just one audio context is open.
