# Reviews

## January 8, 2027

There's one small bug. I found no wrong ring, mark, score or cost, and no panic.

### The bug: coming back after midnight gives yesterday's evening as tonight's

- **Input.** Before midnight on January 8, open the page with no evening in its address. Place no die, or finish the evening. Go to another site in the same tab. After midnight, press the browser's Back.
- **The right answer** is "Evening 9 · tonight's harbor". README.md says that coming back to the page in the same tab counts as a reload, that a reload opens tonight's evening unless a game is under way, and that once the date has changed the old one isn't called tonight's harbor.
- **What it did.** It showed evening 8, headed "Evening 8 · tonight's harbor". A real reload then gave evening 9. A tab that's just left open keeps that heading too, even after "Go to regatta 8" and "Go to evening 8". Nothing saved is lost.

I saw this in Chromium across a real midnight with no die placed, and with the page's date moved on for the finished evening.

### For the owner to decide

1. **Should going back from a best try ask before it replaces a try that's under way?** README.md says that it doesn't, but the player may not know that there is one. Neither the best try nor its line of the logbook mentions it. In evening 1, with a best try saved and eleven dice placed since, I opened that best try from tonight's evening and went back to turn 4. The eleven dice were gone for good. So were eight that another tab placed while this one was showing the best try.
2. **Should the "Go back" buttons hold still on a phone?** At 390 wide, finish the ticket's try of 37. The chart rests on turn 4 for two seconds, and then glides away with the chimes. A tap where "Go back to turn 4" had been, some three seconds into the chimes, went back to turn 3. That can't be undone, unless the try was the best.
3. **Should a long logbook open at its top?** It opens at its foot, with the heading and the newest lines out of sight. At 360 by 740, five finished evenings are enough. At 1280 by 900, a full page of 25 does it.
4. **Is it enough that tabs don't save at the same instant?** When a script made moves in evenings 1 and 2 in the same millisecond, in two tabs, one of the two was usually lost without a word. I found no way for a player to do that, so I don't count it as a bug.

### What I tried

All but the dealing was done on the built site, in Chromium. Nobody listened to the sound.

- About 1,200 random steps in two tabs, at 1280 and 360 wide: playing evenings and regattas, going back, best tries, the logbook, reloads, Back and Forward. After each, the dots, served boats, coins, the most, the costs and where the chart rests were compared with a model and a solver written afresh. They agreed.
- Dealing all 999,999 evenings and all 999,999 regattas, in a native build of the rules. Each one ended, and none panicked.
- Double clicks on "Go back" and "Back to your latest try", a double tap on a best try's button with "Go back" beneath it, the keys alone, and Back while "Start over" is asking.
- Reloading or quitting just after a move, killing the browser twice running, and killing it after starting over. Each move came back.
- Storage that's full, or blocked altogether. The game goes on.
- Odd addresses, such as `?evening=007`, `?evening=%ff` and numbers of 23 digits.
- A logbook of 300 regattas at 100 lines a page, which turns in about 0.2 s.
