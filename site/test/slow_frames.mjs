#!/usr/bin/env node
// A landing is previewed before it counts, even if keys come faster than the screen is drawn.
// A page test can't try that, since it draws a frame after every step. So this serves the built
// site to Chromium, with a script that holds the frames back as a busy device would.
import { deepStrictEqual } from "node:assert";
import { playInChromium } from "./chromium.mjs";

// This runs in the page, and reports the bites that had been taken after each Enter.
async function player() {
  const requestFrame = window.requestAnimationFrame.bind(window);
  let held = null;
  window.requestAnimationFrame = (draw) =>
    requestFrame((now) => (held ? held.push(draw) : draw(now)));

  const frame = () => new Promise(requestFrame);
  const bitten = () => [...document.querySelectorAll(".bitten li")].map((li) => li.textContent);
  async function press(...keys) {
    for (const key of keys) {
      const event = new KeyboardEvent("keydown", { key, bubbles: true, cancelable: true });
      document.querySelector("#board").dispatchEvent(event);
      await frame();
    }
  }

  while (!document.querySelector("#board")) await frame();
  await press("a", "n");
  held = [];
  await press("t", "Enter");
  const unseen = bitten();

  const waiting = held;
  held = null;
  waiting.forEach(requestFrame);
  await frame();
  await press("Enter");
  return { unseen, seen: bitten() };
}

deepStrictEqual(await playInChromium(player), { unseen: [], seen: ["ANT"] });
