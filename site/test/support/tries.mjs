// Two tries at evening 1, for the scripts that begin with a best try and a worse one.

export function movesOf(text) {
  return text.split(", ").map((move) => ({ face: Number(move[0]), buoy: move.slice(2) }));
}

export const tryOf95 = "4 whale, 3 puffin, 3 seal, 6 gull, 2 tern, 6 whale, 1 puffin, 4 gull, 4 seal, 6 whale, 6 puffin, 5 gull";
const tryOf37 = "4 whale, 3 puffin, 6 seal, 6 tern, 2 gull, 6 whale, 1 puffin, 3 seal, 1 gull, 6 whale, 1 tern, 3 seal";

// Opens the ending of the 37, by way of a logbook that the page carries over.
export async function openAfter95And37(page) {
  const best = { taken: { boats: 15, coins: 95 }, target: { boats: 16, coins: 106 } };
  const entries = [[1, { moves: movesOf(tryOf37), best, best_moves: movesOf(tryOf95) }]];
  await page.run((it) => localStorage.setItem("logbook", it), JSON.stringify({ entries }));
  await page.reopen();
  await page.waitForText("You took 37 coins");
}

export async function playBestTry(page) {
  await page.click("[aria-label='Logbook']");

  // The dialog may still be sliding in, so the button isn't aimed at.
  const button = "[aria-label='Play your best try at evening 1']";
  await page.waitFor(button);
  await page.run((it) => document.querySelector(it).click(), button);
  await page.waitForText("It took 95 coins");
}
