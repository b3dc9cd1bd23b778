# Dice for Bell Buoys

This is a dice game of rhythms for one player, made for people who like number patterns. It's a web page that synthesizes its own sound.

You have a harbor of five silent buoys, and a timetable of boats. Time passes in beats called *swells*. A die on a buoy sets how many swells go by between its rings, and a boat pays you coins if the bells that it listens for ring together as it passes. One puzzle, with its boats and its rolls, is an *evening*, and each time that you play it is a *try*. When you finish, the try plays back as chimes, and the page shows where the coins went.

## Running it

    stet run --watch    # serves it at http://127.0.0.1:8080
    stet test           # add --scripts to try the built site in Chromium
    stet prove

It's written in Stet, whose pages are experimental. It has been tried only in Chromium.

## Your first move

1. Open http://127.0.0.1:8080/?evening=1. Your dice are a 1, a 4 and a 5.
2. Click the 4, and point at Whale's row of the chart. The page says "This serves 2 boats for 8 coins. Whale would ring on swells 1, 5 and 9."
3. Click to place the die. Three swells pass, and the boat on swell 1 pays 4 coins. The boat on swell 5 turns gold, and will pay 4 more in the next turn.

The chart has a column for each swell, and a row for each buoy. A hoop is a bell that a boat listens for, and a dot is a ring. A boat is *served* when every hoop below it has a dot.

With a finger, tap a row once to see what the die would do, and again to place it. With the keys, 1 to 6 pick a die, ↑ and ↓ choose a buoy, Enter places the die, and M mutes.

## The rules of play

### An evening

- An evening is twelve turns of three swells. Each turn you roll three different dice, and must put one on a free buoy.
- The buoy rings at once, and then every that many swells. The die stays for four turns, and can't be moved or replaced.
- A boat pays if all of its bells ring as it passes, whatever the others do. It pays the pips on those dice.
- A boat is gold only if dice that are already placed will serve it. What the die in your hand would do is dashed, and never gold.
- The rolls to come are hidden, and no mark gives them away. So a boat that isn't yet served or lost keeps its "?", even if the die that it needs won't be rolled.
- As the swells pass, the lookout tells of the turn's latest boat. Until there's been one, it says that a boat is drawing near if any is still to come, and otherwise that the last has passed.
- The target is what the harbormaster takes. She has the same rolls and serves every boat, though not always for the most coins. You rise a rank at 35%, 60%, 85% and 100% of her score, and again for beating it.
- While the browser holds the sound back, as during a phone call, the game goes on silently. Those chimes aren't played later.

### A regatta

Each evening also has a *regatta*, which is a harder puzzle with rolls and boats of its own. An evening's rules hold for it, including those below for the logbook and for saving, with these differences.

- It has 22 to 28 boats, and no two pass on one swell. Each can be served by some play of the rolls, but no play serves them all.
- All twelve rolls show from the start, in the chart, above their turns.
- The target is the most that any play can take. That makes you Legend of the Sound, and 95% of it makes you Harbormaster. The lower ranks are an evening's.
- Once you finish, "Best dice" shows a play that takes the target, and serves half to three quarters of the boats. Another that ties with it may serve more or fewer.

### Choosing a game

- Each date has its own evening, which is called tonight's harbor. `?evening=N` opens any from 1 to 999,999, and `?regatta=N` opens its regatta. A link under the heading goes between the two.
- A number always has the same boats and rolls, so you can try a game again or send it to a friend.
- An address that names an evening opens no regatta, even if that evening doesn't exist. A link with a bad number of either kind is broken, and counts as an address with no number.
- With no number in the address, a reload returns to the tab's evening if that's *under way*, which means that it has a die placed and isn't finished. It does so however much later. Otherwise a reload opens tonight's evening, as a new tab and "Play tonight's" always do. Coming back to the page in the same tab, or duplicating the tab, counts as a reload.
- A tab that's left open keeps its game. Within a minute of midnight, or of the page waking, only the new date's evening is called tonight's harbor.

### The logbook and your best try

- The logbook keeps your *latest try* and your *best try* at each evening, and at each regatta. A finished try becomes the best unless an earlier one took more, so a tie goes to the later. Since the best try's dice are kept, "Try again" doesn't ask before it clears the harbor.
- Each game's line shows its best score. Until there's one, the line names the turn on which the game would open, or says that it's finished.
- The logbook opens at its top. It lists first the kind of game that's showing, and each kind's newest lines first. Its "Play tonight's" and "Play a new one" always open an evening.
- A best try can be shown and played from its line. No die can be placed meanwhile, and nothing that's saved changes unless you go back to one of its turns. "Back to your latest try" or a reload gives that game's latest try, and the browser's Back gives whatever was showing before.
- A best try's address ends in `#best`. That's dropped if the game has no best try to show, so one that's made later shows only when it's asked for.

### Where the coins went

- Once the latest try is finished, the page gives the most that the rolls allowed, and the chart marks each turn that cost some of it. It does the same for a best try that's showing, even while the latest is under way.
- A turn's *cost* is the most that the game could have finished with before its move, less the most after it. The better move isn't named. If no turn cost anything, the try is called perfect.
- None of this shows over an unfinished try, the harbormaster's dice or a regatta's best dice.
- A chart that's too wide for the window comes to rest on the costliest turn, or the earliest of those that tie. It does so when costs appear with no chimes playing, and when the chimes end or are stopped. That includes the two seconds before an ending's chimes begin. You can scroll away, and a change in the window's width brings it back.

### Going back

- Each marked turn has a button, "Go back to turn N". It keeps the earlier dice of the try that's showing, takes off the rest, stops the chimes and opens that turn. Those dice become the latest try, which is saved as a move is, shows in place of any best try, and may go on to become the best.
- The page asks first exactly when the latest try is under way, in any tab, and its dice aren't simply the first of those being kept. So "Start over" asks, and going back from an ending doesn't.
- From a best try, the question names the turn that the latest try is on. Declining saves nothing, and the best try and its chimes go on.

## The rules of saving

### Several tabs

- Tabs with the same game share it. Tabs with different games share only the logbook and the mute.
- A tab that has missed another's moves doesn't save over them. Its next move, or going back, is dropped and it catches up. The same happens if another tab changes the game between a question and your yes.
- A tab that's showing a best try asks about the latest try that's saved, even if it missed those moves. If it missed some and there's nothing to ask, it saves nothing and shows the latest try. If it missed a new best try, it saves nothing and shows that.

### A killed browser

- A move or a best score that was made five seconds or more before the browser was killed is there when the page is next opened.
- It may come back a moment after the page appears, silently. A move that's made in that moment waits, and is dropped if a different game comes back.

### Damaged saves and old ones

- A save is checked as it's read. A game that can't be read is left out, and a save that can't be split into games gives a fresh logbook. The page tells you of either as it opens.
- An older version's logbook is carried over, with every evening's moves and best score, and never replaces newer play. An older version doesn't see the new saves, and what it saves afterward isn't taken in.
- The old logbook is left in place, so one of over about 6,000 evenings leaves no room for its copy. It still opens, and the page says that nothing can be saved.
- An old best score has no dice, unless the saved moves are a finished game with just those coins and boats. Without dice, its line keeps its score and rank, but offers no chimes, costs or going back until a try equals or beats it.

## These must always hold

- A try that's under way never loses a die unless the player agrees to that.
- A player who places a twelfth die always gets that try's ending and chimes, however they reached the game.
- What the page says of tonight's harbor, and of boats to come, is true, apart from the minute after the date changes.
- The dice that are played as a best try take exactly the coins and boats that the logbook shows for it.
- Neither carrying over an old logbook nor playing a best try loses a move or lowers a best score.
- The most that the page names can be taken, and no play takes more. A try's coins and its turns' costs add up to exactly that.
- The costs that show over a best try are that try's own.
- Going back never changes an earlier die, lowers a best score or loses a best try. From a best try, it gives exactly that try's earlier dice.
- Playing a regatta never changes what's saved for an evening, or the other way round.

## Limits

- A narrow chart's "Go back" buttons move while the chimes play, and hold still once those are stopped.
- If a best try's address is entered again while that try is showing, leaving it takes a second press. "Go back to turn N" then saves, but leaves the best try showing.
- A regatta's marks, and the count of boats that the die in your hand would lose, take no account of the rolls to come.
- Two tabs that save in the same instant can lose one save.
- A move waits for the browser's storage, silently, for as long as that takes.
- On a phone, text at 150% doesn't fit the width.
- The M key doesn't mute on a keyboard layout that has no M, though the button does.

## What's proved

These hold for the code in site/src/rules, on every input. The proofs say nothing about what the page draws, plays or stores, or about a call that panics.

- **Bells.** A buoy rings on exactly the swells that its die counts, until the die expires. A swell's chime has just those bells, and a horn exactly when a served boat passes. A late swell shortens the next wait by at most a quarter, and a delay up to that is made up exactly.
- **Boats.** A boat is marked as served exactly when placed dice ring all of its bells. It then pays their pips, whatever you play afterward, and no other boat pays. One that's marked as lost can never be served. None is left waiting once it has passed, once a die on one of its buoys skips it, or once it needs more dice than there are turns left.
- **The score.** It adds up the boats that have passed, and the ranks change at the marks above. The lookout chooses what to tell of as the rules say, though its words are only tested.
- **Moves.** A move is accepted exactly when its die was rolled and its buoy is free, and it changes no earlier die. A buoy is free exactly when none of the last three dice is on it, so some buoy is free in each of the twelve turns. Trying a die lists exactly the boats that placing it would serve, help or lose, and what they'd pay.
- **Dealing.** Each roll has three different dice, no two boats pass together, and each listens for some bell. Some play takes the target, which is never 0. In an evening, one or two boats pass in each turn, and the harbormaster serves them all. A regatta's boats, target and best dice are as its rules say. Drafts are thrown away until one will do, and that one is always found is only tested.
- **Costs.** They're worked out for every finished try, and no other. Some play takes the most, and none takes more. Each cost is exactly what its move took off that, the coins and the costs add up to it, and the costliest turn is picked as the rules say.
- **Going back.** It gives the same game, open at that turn, with just the earlier dice.
- **Saving a try.** Its moves give the same game again, and a list of moves is followed up to the first that isn't allowed. It's recorded exactly when the latest try is still the one that the tab knew of, and no try that's under way would lose a die without agreement. Otherwise nothing changes. These proofs are about one save at a time, and take the page's word that the player agreed.
- **The best try.** A recorded try becomes the best exactly when it's finished and no earlier one took more. No best score is ever lowered, no other evening is touched, and a best try's dice are kept until another takes its place. Whatever was saved, a best try is a finished game that takes exactly the coins and boats of its score. An old save's moves count as one exactly when they're such a game.

## What's checked as it runs

The dealing panics if one of the harbormaster's moves is refused, and so does the solver if it can't find or make the move that it counted on.

## What's only tested

All that the page does with the rules is only tested: handing them the right game, and showing and saving their answers. That covers the chart, the picture, the controls, links, tabs, the layout and the sound. The chart's dots, served boats and score are compared with a plain model on generated games. In particular, none of these is proved:

- A number keeps its rolls and boats, which saves and links rely on. The tests pin evenings 1 to 1,096, which last through 2029, and 1,001 more across the range. They also pin regattas 1 to 200 and 100 more, which depend on how the solver breaks ties.
- Tonight's evening follows the player's own date, and a reload opens the right game.
- The page shows the costs of the try that's showing, and goes back into that try. It asks just when it should, and tells the logbook of agreement only after a yes.
- A twelfth die gets its ending, and the logbook's lines show the saved scores and the right turns.
- A save's text reads back, and an old logbook is carried over whole and never replaces newer play.
- Playing a best try saves nothing, and regattas and evenings never change each other's saves.
- Nothing is saved until what a kill took is back. That relies on Stet answering for files only then, which its guides don't promise, so site/test/killed.mjs checks it.

The scripts in site/test drive the built site in Chromium, and each can be run by itself after `stet build`. They read the chart's colors, find each bell by its pitch, check the beat and the scrolling, and kill, freeze and leave the page. Phone calls, sleep and midnight are simulated, and nobody has listened to the sound. One checks that a regatta, an ending, a best try and a page of the logbook each open in under half a second, with 1,000 games of each kind saved.

## The code

| In site/src | What it has |
|-|-|
| rules/ | The game, as plain values and functions, with its claims. solver.stet finds the best play, with choice.stet and ear.stet |
| state/address.stet | What the address asks for, and the ways of changing it |
| state/saves.stet | The two logbooks in storage, with damaged and old saves |
| state/arrival.stet | The date, opening the page or coming back to it, and the evening that a tab shows by default |
| state/session.stet | The game and the try that are showing, and saving a move |
| state/going_back.stet | Going back and starting over, with their questions |
| the rest of state/ | The die in hand, the keys, the passing of the swells, and the mute |
| chart/, scene/, panels/, parts/ | The views, with their styles beside them |
| audio/ | The bells, horns and water |
| words.stet | Sentences about boats, dice and results |
| support/ | What the page tests share: helpers, the tries that they play, and planting a save |

A test goes beside the file that it's about, whether it plays an evening or a regatta. The chart's scrolling has chart/scrolling.tests. Three subjects cross the whole page, and so are at the top: app.tests has the layout and random use, best_try.tests has playing a best try, and last_die.tests has the twelfth die's ending.

The page uses Stet's look, icons, dialogs, toasts, tooltips and shortcuts, and extra/data_table for the logbook. The timetable doesn't use data_table, since it's a drawing whose marks span rows and columns, with nothing to sort or filter. The keys are listed with `KeyCaps` and not the shortcuts' sheet, since that would change with each roll.
