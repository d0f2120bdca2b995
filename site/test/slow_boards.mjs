#!/usr/bin/env node
// No hint, and no check for a shorter way, freezes the page for over two seconds. A page test's
// clock stands still while the page works, so this times the built site on the slowest boards known.
import { deepStrictEqual, ok } from "node:assert";
import { crc32 } from "node:zlib";
import { playInChromium } from "./chromium.mjs";

const chessboard = Array.from({ length: 11 }, (_, y) => "ON".repeat(7).slice(y % 2).slice(0, 13));
chessboard[5] = "NONENO@ON^NON";

const thicket = [
  "AHAHATSMSHA^M",
  "HHHAAASAHAHAS",
  "AHAA*HAHAHAAM",
  "SAHTHAHAH*HAT",
  "AHAHAH*TAHAHA",
  "TAHAHA@*HAHAT",
  "AHAHAHAHAHAHA",
  "HSTAHAHAHAHAT",
  "AHAMAHAHAHAHA",
  "MAHAHAHAHAHSS",
  "ASAMAMAHASATT",
];

const thicketRoute = `west AHA, south AH, north AH, east AH, north HAT, east AHA, east AH,
  south AH, south AT, south AH, west AH, east AH, north AH, west AH,
  west AH, west AH, north AH, west HAH, south HAST, south AH`;

const bitesOf = (route) => route.split(",").map((bite) => bite.trim().split(" "));

// This follows the format that site/src/rules/link.stet describes.
function linkTo(name, rows, bites) {
  const facings = ["north", "east", "south", "west"];
  const route = bites.map(([facing, word]) => 4 * word.length + facings.indexOf(facing));
  const numbers = Buffer.from([route.length, ...route, rows[0].length, rows.length]);
  const body = "1" + Buffer.concat([numbers, Buffer.from(rows.join("") + name)]).toString("base64url");
  return body + crc32(body).toString(16).padStart(8, "0");
}

// This runs in the page, and reports what each search said and the longest wait for a frame.
async function player({ chessboardLink, thicketLink, thicketBites }) {
  let longestWait = 0;
  async function step(act = () => {}) {
    const start = performance.now();
    act();
    for (let i = 0; i < 2; i++) await new Promise(requestAnimationFrame);
    longestWait = Math.max(longestWait, performance.now() - start);
  }

  const textOf = (selector) => document.querySelector(selector)?.textContent;
  const button = (label) =>
    [...document.querySelectorAll("button")].find((found) => found.textContent.trim() === label);

  function press(key) {
    const event = new KeyboardEvent("keydown", { key, bubbles: true, cancelable: true });
    return step(() => document.querySelector("#board").dispatchEvent(event));
  }

  async function bite(facing, word) {
    const arrow = { north: "Up", east: "Right", south: "Down", west: "Left" }[facing];
    for (const key of [`Arrow${arrow}`, ...word, "Enter"]) await press(key);
  }

  async function open(name, link) {
    location.hash = link;
    while (textOf(".heading h2") !== name) await step();
  }

  async function hint() {
    await press("?");
    return textOf(".jaws [role=status]");
  }

  // The time that the page takes to load doesn't count.
  while (!document.querySelector("#board")) await step();
  await step();
  longestWait = 0;

  await open("Chessboard", chessboardLink);
  await bite("west", "NEON");
  const said = [await hint()];
  await open("Thicket", thicketLink);
  said.push(await hint());

  for (const label of ["Levels", "Edit a copy", "Try it"]) await step(() => button(label).click());
  for (const [facing, word] of thicketBites) await bite(facing, word);
  while (!textOf(".share [role=status]")) await step();
  said.push(textOf(".share [role=status]"));
  return { said, longestWait };
}

const thicketBites = bitesOf(thicketRoute);
const report = await playInChromium(player, {
  chessboardLink: linkTo("Chessboard", chessboard, bitesOf("west ONE")),
  thicketLink: linkTo("Thicket", thicket, thicketBites),
  thicketBites,
});

console.log(report);
deepStrictEqual(report.said, [
  "There's no way home from here. Undo 1 bite.",
  "I can't tell, with so many ways to try. No hint is counted.",
  "Par is 20. I can't tell whether there's a shorter way.",
]);
ok(report.longestWait < 2000);
