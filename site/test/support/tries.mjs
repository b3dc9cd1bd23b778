// The tries that the scripts play, named for the coins that they take, and ways to reach them.

function movesOf(text) {
  return text.split(", ").map((move) => ({ face: Number(move[0]), buoy: move.slice(2) }));
}

// Evening 1.
const elevenMoves = movesOf("4 whale, 3 puffin, 3 seal, 6 gull, 2 tern, 6 whale, 1 puffin, 4 gull, 4 seal, 6 whale, 6 puffin");
const tryOf37 = movesOf("4 whale, 3 puffin, 6 seal, 6 tern, 2 gull, 6 whale, 1 puffin, 3 seal, 1 gull, 6 whale, 1 tern, 3 seal");
export const tryOf95 = [...elevenMoves, ...movesOf("5 gull")];
export const tryOf106 = [...elevenMoves, ...movesOf("5 tern")];

// Evening 8.
export const tryOf107 = movesOf("5 puffin, 3 tern, 3 whale, 1 gull, 2 seal, 5 puffin, 4 whale, 5 gull, 6 seal, 2 puffin, 2 whale, 5 gull");

// Regatta 1.
export const regattaTryOf24 = movesOf("1 puffin, 2 seal, 1 gull, 6 tern, 6 whale, 6 puffin, 4 seal, 1 gull, 2 tern, 4 whale, 1 seal, 3 gull");

export async function play(page, moves) {
  for (const { face, buoy } of moves) await page.place(face, buoy);
}

// Leaves one evening where an old version kept its logbook. The page carries it over as it next opens.
export function plantOldLogbook(page, number, entry) {
  return page.run((it) => localStorage.setItem("logbook", it), JSON.stringify({ entries: [[number, entry]] }));
}

// Opens the ending of the 37, with the 95 as the best try.
export async function openAfter95And37(page) {
  const best = { taken: { boats: 15, coins: 95 }, target: { boats: 16, coins: 106 } };
  await plantOldLogbook(page, 1, { moves: tryOf37, best, best_moves: tryOf95 });
  await page.reopen();
  await page.waitForText("You took 37 coins");
}

export async function playBestTry(page) {
  await page.click("[aria-label='Logbook']");

  // The dialog may still be sliding in, so the button isn't aimed at.
  const button = "[aria-label='Play your best try at evening 1']";
  await page.waitFor(button);
  await page.run((it) => document.querySelector(it).click(), button);
  await page.waitForText("It took 95 coins");
}
