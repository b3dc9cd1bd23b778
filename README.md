# Dice for Bell Buoys

A dice game of rhythms, in a web page that synthesizes its own sound. You have five silent buoys, a timetable of boats, and twelve turns before night falls. Each die sets how often a buoy rings, and boats pay when the right bells coincide. The finished evening plays back as chimes.

    stet run --watch    # serves it at http://127.0.0.1:8080
    stet test
    stet prove

It's written in Stet, whose pages are experimental. It has been tried only in Chromium.

## Playing

Pick a die, point at a buoy's lane to see what it would do there, and click to place it. A finger taps once to try and again to place. The keys are 1 to 6, ↑ and ↓, and Enter, and M mutes.

In the chart, a hoop is a bell that a boat listens for, and a dot is a ring. Try to fill every hoop below a boat.

## The rules

- An evening is twelve turns of three swells. Each turn you roll three different dice, and must put one on a free buoy.
- The buoy rings at once, and then every that many swells. The die stays for four turns, and can't be moved or replaced.
- A boat pays if all of its bells ring as it passes, whatever the others do. It pays the pips on those dice.
- A boat is gold only if dice that are already placed will serve it. What the die in your hand would do is dashed, and never gold.
- The target is what the harbormaster takes. She has the same rolls and serves every boat, though not always for the most coins. The ranks are at 35%, 60%, 85% and 100% of her score, and above it.
- Each date has its own evening, and `?evening=N` opens any from 1 to 999,999. An evening always has the same boats and rolls, so you can try it again or send it to a friend.
- The browser keeps your latest moves and your best score for each evening.

## What's proved

These hold for the code in site/src/rules, on every input.

- A buoy rings on exactly the swells that its die counts from where it was placed, until that die expires. A swell's chime has exactly those bells.
- The preview marks a boat as served exactly when placed dice ring all of its bells before they expire.
- A marked boat pays just what the preview said, whatever you play afterward. One that's marked out of reach can never be served.
- No boat pays unless all of its bells ring.
- A move is accepted exactly when its die was rolled that turn and its buoy is free. It places that die on that buoy, and leaves the earlier ones alone.
- A buoy never holds two dice, and in every turn some buoy is free.
- In every evening that's dealt, some choice among the rolls serves every boat.
- Recording a game never lowers or removes a best score.

## What's only tested

- That a boat's pay is the sum of its pips, and the totals and ranks.
- The trial of a die that's still in your hand, and how soon a boat is marked out of reach. One with a "?" may still need dice that you won't roll.
- That a buoy is free again as soon as its die expires.
- That rolls have three different dice, and that one or two boats pass in each turn.
- All that the page does with the rules: the chart, the picture, the controls, saving, links, and which chimes it sends to the speaker.
- The synthesizer is tested only for running without an error. Its levels and timing were measured once in Chromium, but nobody has listened to it.

## The code

| In site/src | |
|-|-|
| rules/ | The game, as plain values and functions, with its claims |
| state/ | The saved game, the die in hand, and the passing of the swells |
| chart/, scene/, panels/, parts/ | The views, with their styles beside them |
| audio/ | The bells, horns and water |
| words.stet | Sentences about boats and dice |

The page uses Stet's look, icons, dialogs, toasts, tooltips and shortcuts, and extra/data_table for the logbook. The timetable doesn't use data_table, since it's a drawing whose marks span rows and columns, with nothing to sort or filter. The keys are listed with `KeyCaps` and not the shortcuts' sheet, since that would change with each roll.
