// Duels as the page saves them. Most of the samples are also in site/src/rules/samples.tests.

// Reads "bump", or a carry such as "2 FG", which takes 2 from F to G.
function moveOf(text) {
  if (text === "bump") return text;
  const [count, places] = text.split(" ");
  const [from, to] = [...places].map(letter => "ABCDEFGH".indexOf(letter));
  return { carry: { count: Number(count), from, to } };
}

export const duel = (opponent, opening, moves = "", starter = "clay") =>
  ({ setup: { opponent, opening, starter }, moves: moves ? moves.trim().split(/,\s+/).map(moveOf) : [] });

export const against = (opponent, saved) => ({ ...saved, setup: { ...saved.setup, opponent } });

export const afterMoves = (count, saved) => ({ ...saved, moves: saved.moves.slice(0, count) });

export const kofiAtStart = duel("kofi", 0);

// This is the tale, newest first, once the person has pressed A and B there and Kofi has replied.
export const firstExchange = ["Kofi carried 2 from H to G, making 3.", "You carried 2 from A to B, making 3."];

export const kofisWin = duel("kofi", 3, "1 GF, 1 EF, 1 GF, 1 EF, 1 GF, 1 EF");
export const narrowWin = duel("friend", 5, "2 FG, 1 EG, 2 HG, 2 GF, 1 DE, bump, 3 EC, 2 CD, 1 ED");
export const friendsAtStart = afterMoves(0, narrowWin);
export const friendsMidway = afterMoves(5, narrowWin);

// These are newest first, as the tale has them.
export const narrowWinMarks =
  ["Gave the game away", "Gave the game away", "Missed a sure win", "Gave the game away", "Slip"];
