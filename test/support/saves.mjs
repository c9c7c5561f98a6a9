// The saves and links that scripts start from. A green here is { map, melody, words, title }, of
// which only the first two are needed.

// The ids that the page saves under.
const greenId = "The Green";
const friendId = (number) => `friend ${number}`;

// A whole map, from rows that start at its top left corner and have spaces between them. Whatever
// they leave out is grass.
export const mapOf = (rows) => rows.split(" ").map((row) => row.padEnd(11, ".")).join("").padEnd(77, ".");

// A green that Hugo, Ada, Hugo and Dov sing whole.
export const brook = (title = "The Brook") => ({ map: mapOf(". . .a+++h+d"), melody: "1 1 5 3", title });

const compositionOf = ({ melody, words = "", title }) => ({ melody, words, title });

// What follows "#green-" or "#verse-" in a link.
export function codeOf(green) {
  return Buffer.from(JSON.stringify({ map: green.map, composition: compositionOf(green) })).toString("base64url");
}

// A save that's open on this green.
export const greenSave = (green) => ({
  last_opened: greenId,
  maps: { [greenId]: green.map },
  composition: compositionOf(green),
});

// A save with these greens on its shelf, as friends' verses.
export function shelfSave(greens) {
  const codes = Object.fromEntries(greens.map((green, at) => [friendId(at + 1), codeOf(green)]));
  return { shelf: { codes, last_number: greens.length } };
}

// A prelude that stores a save before the page loads.
export const storing = (save) => `localStorage.progress = ${JSON.stringify(JSON.stringify(save))};`;
