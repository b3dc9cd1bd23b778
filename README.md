# Dice for Bell Buoys

A dice game of rhythms, in a web page that synthesizes its own sound. You have five silent buoys, a timetable of boats, and twelve turns before night falls. Each die sets how often a buoy rings, and boats pay when the right bells coincide. The finished evening plays back as chimes, and shows where the coins went. Each evening also has a regatta, which is a harder puzzle.

    stet run --watch    # serves it at http://127.0.0.1:8080
    stet test           # add --scripts to try the built site in Chromium
    stet prove

It's written in Stet, whose pages are experimental. It has been tried only in Chromium.

## Playing

Pick a die, point at a buoy's lane to see what it would do there, and click to place it. A finger taps once to try and again to place. The keys are 1 to 6, ↑ and ↓, and Enter, and M mutes.

In the chart, a hoop is a bell that a boat listens for, and a dot is a ring. Try to fill every hoop below a boat.

## The rules

- An evening is twelve turns of three swells. Each turn you roll three different dice, and must put one on a free buoy.
- The buoy rings at once, and then every that many swells. The die stays for four turns, and can't be moved or replaced.
- A boat pays if all of its bells ring as it passes, whatever the others do. It pays the pips on those dice.
- A boat is gold only if dice that are already placed will serve it. What the die in your hand would do is dashed, and never gold.
- As the swells pass, the page tells of the turn's latest boat. Until there's been one, it says that a boat is drawing near if any is still to come, and otherwise that the last has passed.
- An evening's rolls to come are hidden, and no mark gives them away. So a boat keeps its "?" even if the die that it needs won't be rolled.
- An evening's target is what the harbormaster takes. She has the same rolls and serves every boat, though not always for the most coins. The ranks are at 35%, 60%, 85% and 100% of her score, and above it.
- Each date has its own evening, and `?evening=N` opens any from 1 to 999,999. An evening always has the same boats and rolls, so you can try it again or send it to a friend.
- With no number in the address, a reload returns to the tab's game if that has a die placed and isn't finished, however much later. Once the date has changed, it isn't called tonight's harbor. Otherwise a reload opens tonight's evening, as a new tab and "Play tonight's" always do. Coming back to the page in the same tab, or duplicating the tab, counts as a reload.
- A tab that's left open keeps its game. Within a minute of midnight, or of the page waking, only the new date's evening is called tonight's harbor.
- The browser keeps your latest moves and your best score for each evening. Until there's a best score, the logbook names the turn on which that evening would open, or says that it's finished. It opens at its top, with the newest lines first.
- The logbook keeps the dice of each evening's best try, so "Try again" doesn't ask. A finished try becomes the best unless an earlier one took more, and a tie goes to the later.
- A best try can be shown and played from its line of the logbook. No die can be placed meanwhile, and nothing that's saved changes unless you go back to one of its turns. The page's button or a reload gives that evening's latest try, and the browser's Back gives whatever was showing before. An address with `#best` loses that if its game has no best try to show, so one that's made later shows only when it's asked for.
- A move or a best score that was made five seconds or more before the browser was killed is there when the page is next opened. It may come back a moment after the page appears, silently. A move that's made in that moment waits, and is dropped if a different game comes back.
- An older version's logbook is carried over, with every evening's moves and best score, and never replaces newer play. An older build doesn't see the new saves, and what it saves afterward isn't taken in. The old logbook is left in place, so one of over about 6,000 evenings leaves no room for its copy. It still opens, and the player is told that nothing can be saved.
- An old best score has no dice, unless the saved moves are a finished game with just those coins and boats. Without dice, its line keeps its score and rank, and offers no chimes until a try equals or beats it.
- Tabs with the same evening share one game. If one has missed another's moves, its next move is dropped and it catches up. Tabs with different games share only the logbook and the mute.
- While the browser holds the sound back, as during a phone call, the game goes on silently. Those chimes aren't played later.

### Regattas

- Each evening number also has a regatta, at `?regatta=N`, with its own rolls and boats, which never change. Placing, ringing, paying, the marks and the chimes are as in an evening.
- It has 22 to 28 boats, no two on one swell. Each can be served by some play of its rolls, but no play serves them all. The play that "Best dice" shows serves half to three quarters of them. Another that ties with it may serve more or fewer.
- All twelve rolls show from the start, in the chart, above their turns.
- The target is the most that any play can take. That's Legend of the Sound, 95% is Harbormaster, and the lower marks are an evening's. "Best dice" shows a play that takes it.
- A regatta has its own saved game, best try and line in the logbook, under the same rules for tabs and kills. The logbook lists first the kind of game that's showing. Its "Play tonight's" and "Play a new one" always open an evening.
- A link under the heading goes between evening N and regatta N. An address that names an evening opens no regatta, even if that evening doesn't exist. A bad regatta number is a broken link.

### Where the coins went

- Once the latest try is finished, and while a best try is showing, the page gives the most that the rolls allowed, and the chart marks each turn of that try that cost some. A turn's cost is the most that the game could have finished with before its move, less the most after it. If none cost anything, the try is called perfect.
- The better move isn't named. None of this shows during a try, or over the harbormaster's dice or the best dice. An old best score that has no dice offers none of it.
- "Go back to turn N" keeps the earlier dice, takes off the rest, stops the chimes and opens that turn. From an ending, it doesn't ask. It's saved as a move is, and the try that follows may become the best.
- Going back from a best try keeps that try's earlier dice. They take the latest try's place, and the best try is no longer showing. Its costs show even while the latest try is under way.
- That asks first exactly when the latest try is under way, in any tab, and its dice aren't simply the first of those being kept. The question names the turn that it's on. Declining saves nothing, and the best try and its chimes go on. If another tab has changed the game by the time the player agrees, nothing is saved and the tab catches up. The same goes for "Start over".
- A tab that has missed another's moves still asks about the try that's saved. If there's nothing to ask, it saves nothing, and shows the latest try instead. If it has missed a new best try, it saves nothing and shows that.
- A chart that's too wide for the window comes to rest on the costliest turn, or the earliest of those that tie. It does so when costs appear with no chimes playing, and when the chimes end or are stopped. That includes the two seconds before an ending's chimes begin. The player can scroll away from it, and a change in the window's width brings it back.

### These must always hold

- A try that's under way never loses a die unless the player agrees to that.
- A player who places a twelfth die always gets that try's ending and chimes, however they reached the game.
- What the page says of tonight's harbor, and of boats to come, is true, apart from the minute after the date changes.
- The dice that are played as a best try take exactly the coins and boats that the logbook shows for it.
- Neither carrying over an old logbook nor playing a best try loses a move or lowers a best score.
- The most that the page names can be taken, and no play takes more. A try's coins and its turns' costs add up to exactly that.
- The costs that show over a best try are that try's own.
- Going back never changes an earlier die, lowers a best score or loses a best try. From a best try, it gives exactly that try's earlier dice.
- Playing a regatta never changes what's saved for an evening, or the other way round.

## Limits

- A narrow chart's "Go back" buttons move while the chimes play, and hold still once those are stopped.
- If a best try's address is entered again while that try is showing, leaving it takes a second press. "Go back to turn N" then saves, but leaves the best try showing.
- A regatta's marks, and a trial's count of lost boats, take no account of the rolls to come.
- Two tabs that save in the same instant can lose one save.
- A move waits for the browser's storage, silently, for as long as that takes.
- On a phone, text at 150% doesn't fit the width.
- M doesn't mute on a keyboard layout that has no M, though the button does.

## What's proved

These hold for the code in site/src/rules, on every input. The proofs stop there, so they say nothing about what the page draws, plays or stores, or about a call that panics. That the page hands these rules the right game, and shows and saves their answers, is only tested.

Bells and boats:

- A buoy rings on exactly the swells that its die counts from where it was placed, until that die expires.
- A swell's chime has exactly those bells, once each. It has a horn exactly when a served boat passes.
- The preview marks a boat as served exactly when placed dice ring all of its bells before they expire.
- A served boat pays the sum of the pips on those dice, and any other boat pays nothing. The score adds up the boats that have passed, and the ranks change at the marks above.
- A marked boat pays just what the preview said, whatever you play afterward. One that's marked out of reach stays so, and can never be served.
- A boat isn't left waiting once it has passed, once one of its buoys will be holding a die that skips it, or once it needs more dice than there are turns left.
- Trying a die on a buoy lists exactly the boats that placing it would serve, help or lose, and what the served ones would pay. It can be tried exactly where it can be placed.
- The lookout tells of the latest boat that has passed in the turn, if one has. Otherwise it announces a boat exactly when one is still to come. Its words are only tested.
- However late a swell sounds, the wait for the next is at least three quarters of the usual one. A delay of up to a quarter is made up exactly.

Moves and dealing:

- A move is accepted exactly when its die was rolled that turn and its buoy is free. It places that one die on that buoy, and leaves the earlier ones alone. The evening ends after twelve.
- Until then, a buoy is free exactly when none of the last three dice is on it. So it's free again four turns after it takes a die. A buoy never holds two dice, and in every turn some buoy is free.
- In every evening or regatta that's dealt, each roll has three different dice, no two boats pass together, and each boat listens for some bell. The target is what some play of those rolls takes, and is never 0.
- In an evening, one or two boats pass in each turn, and the harbormaster serves them all. The target is her score.
- A regatta has 22 to 28 boats. Each is served by some play of its rolls, and every play misses at least one. No play takes more than the target. The best dice take it, and serve half to three quarters of the boats. The dealing throws away drafts until one has those numbers, and that it always finds one is only tested.

Costs and going back:

- The most and the costs are worked out for every finished try, and for no other. Some play takes the most, and none takes more.
- Each turn's cost is exactly what its move took off the most that could still be reached. The try's coins and its costs add up to the most, and no turn is listed twice or for nothing.
- The turn that's picked as the costliest cost at least as much as any other, and is the earliest that cost so much.
- Going back to a turn gives the same evening, open at that turn, with just the earlier dice.

The logbook:

- A recorded game's moves, played again, give the same game. A list of moves is followed up to the first that isn't allowed.
- A game is recorded exactly when the logbook's latest try is still the one that the tab last knew of, and either the player has agreed to give that up, or it isn't under way, or it keeps all of its dice. Otherwise nothing changes.
- So recording a game takes no die from a try that's under way, unless the logbook is told that the player agreed. That the page tells it so only after a yes is only tested.
- A recorded try becomes the best exactly when it's finished and no earlier one took more. Recording it never lowers or removes a best score, and leaves the other evenings alone.
- Whatever was saved, a best try is a finished game of that evening, and takes exactly the coins and boats of its best score. An old save's moves count as its best try exactly when they're such a game.
- Once a try becomes the best, its dice are kept until another takes its place. Recording any other try at that evening, finished or not, leaves them as they were. That holds for an old save's best try too.

The logbook's proofs are about one save at a time.

## What's checked as it runs

- The dealing panics if one of the harbormaster's moves is refused, and so does the solver if it can't find or make the move that it counted on.
- A save or a link is checked as it's read. An evening that can't be read is left out, and a save that can't be split into evenings gives a fresh logbook. The player is told of either as the page opens. A broken link counts as an address with no number.

## What's only tested

- That an evening's number still deals what it did in the first version, which saves and links rely on. The tests pin evenings 1 to 1,096, which last through 2029, and 1,001 more across the range.
- That a regatta's number keeps its rolls and boats. The tests pin regattas 1 to 200, and 100 more across the range. They depend on how the solver breaks ties.
- That regattas and evenings never change each other's saves. Each kind has a slot of its own, and choosing the slot isn't proved.
- That a save's text reads back, and that tonight's evening follows the player's own date.
- That an old logbook is carried over whole and never replaces newer play, and that playing a best try saves nothing. Waiting for what a kill took relies on Stet answering for files only once that's back. Its guides don't promise that, so killed.mjs checks it.
- That the page reviews, and goes back into, the try that's showing. What's proved of costs and of going back holds for a best try too, but handing those rules the right try isn't proved. Every page test checks that the costs and the coins of the dice on the screen add up to the most.
- That the logbook's line shows the saved score and the right turn, and which evening a reload opens.
- When the page asks before going back, that a twelfth die gets its ending, that dialogs open at their top, and which evening is called tonight's.
- All that the page does with the rules: the chart, the picture, the controls, saving, links, when the costs show, the layout on small screens, and which chimes it sends to the speaker, and when. The chart's dots, served boats and score are compared with a plain model on generated games.

The scripts in site/test drive the built site in Chromium, for what those tests can't see or hear. After `stet build`, each can be run by itself.

- colors.mjs reads the chart's boats and dots from screenshots at one window size, and checks the color of the sails in the picture.
- chimes.mjs records six turns at the output, and finds each bell and horn by its pitch. Whether it sounds good isn't tested, and nobody has listened to it.
- coming_back.mjs leaves for another site and comes back after midnight, to a page that Chromium kept alive, and compares that with a reload. It moves the page's date. It also leaves just as the page opens, when Chromium may not keep it.
- killed.mjs kills the browser five seconds after a move or after going back, in one tab or in two, and opens it again. It also holds back what the kill took, and makes a move meanwhile.
- live_sound.mjs checks that the sound stops and comes back after muting or being suspended, that the swells don't bunch up after a phone call or a frozen page, and that the beat doesn't drift. The phone is simulated.
- scrolling.mjs checks where the chart comes to rest at 360 wide, with smooth scrolling on.
- speed.mjs checks that a regatta, an ending, a best try and a page of the logbook each open in under half a second, with 1,000 evenings and 1,000 regattas saved. The first page of regattas is the slowest, at about 0.3 s, since each of its lines is dealt and solved.
- waking.mjs freezes some tabs, moves their date forward or back, and checks which are called tonight's harbor within a minute of waking.

## The code

| In site/src | |
|-|-|
| rules/ | The game, as plain values and functions, with its claims. solver.stet finds the best play, with choice.stet and ear.stet |
| state/ | The saved game, the die in hand, and the passing of the swells |
| chart/, scene/, panels/, parts/ | The views, with their styles beside them |
| audio/ | The bells, horns and water |
| words.stet | Sentences about boats, dice and results |

The page uses Stet's look, icons, dialogs, toasts, tooltips and shortcuts, and extra/data_table for the logbook. The timetable doesn't use data_table, since it's a drawing whose marks span rows and columns, with nothing to sort or filter. The keys are listed with `KeyCaps` and not the shortcuts' sheet, since that would change with each roll.
