#!/usr/bin/env node
// A high-contrast theme replaces the page's colors, which Stet's page tests can't do. This reads
// the stars and the words back from screenshots, and knows nothing of how they're styled.
import assert from "node:assert/strict";
import { test } from "node:test";
import { withTab } from "./support/chromium.mjs";

const themes = [
  { name: "a dark high-contrast theme", forced: "active", scheme: "dark" },
  { name: "a light high-contrast theme", forced: "active", scheme: "light" },
  { name: "the usual colors", forced: "none", scheme: "dark" },
];

// These are WCAG's least contrasts.
const leastForWords = 4.5;
const leastForShapes = 3;

// Runs in the page. For each piece of text that shows in these elements, it returns how far its ink
// stands out from its ground, and whether the middle of that ink is filled in.
async function readInk(png, selector) {
  const bytes = Uint8Array.from(atob(png), (letter) => letter.charCodeAt(0));
  const bitmap = await createImageBitmap(new Blob([bytes]));
  const pen = new OffscreenCanvas(bitmap.width, bitmap.height).getContext("2d");
  pen.drawImage(bitmap, 0, 0);

  const linear = (byte) => (byte <= 10 ? byte / 3295 : ((byte / 255 + 0.055) / 1.055) ** 2.4);
  const light = ([r, g, b]) => 0.2126 * linear(r) + 0.7152 * linear(g) + 0.0722 * linear(b) + 0.05;
  const middle = (values) => Math.round((Math.min(...values) + Math.max(...values)) / 2);

  function measure(box) {
    const area = [box.x, box.y, box.width, box.height].map((side) => side * devicePixelRatio);
    const { data, width } = pen.getImageData(...area.map(Math.round));
    const lights = Array.from({ length: data.length / 4 }, (_, i) => light(data.subarray(i * 4)));
    const ground = lights.toSorted((a, b) => a - b)[lights.length >> 1];
    const contrasts = lights.map((it) => Math.max(it / ground, ground / it));
    const contrast = contrasts.reduce((a, b) => Math.max(a, b));
    const ink = contrasts.flatMap((it, i) => (it > Math.sqrt(contrast) ? [i] : []));
    const x = middle(ink.map((i) => i % width));
    const y = middle(ink.map((i) => Math.floor(i / width)));
    return { contrast, isFilled: ink.includes(y * width + x) };
  }

  return [...document.querySelectorAll(selector)].flatMap((element) =>
    [...element.childNodes].flatMap((node) => {
      if (node.nodeType !== Node.TEXT_NODE || !node.data.trim()) return [];
      const range = new Range();
      range.selectNode(node);
      const [box] = range.getClientRects();
      return box ? [{ text: node.data, ...measure(box) }] : [];
    }),
  );
}

async function ink(tab, selector) {
  await tab.run(() => {
    const ends = (animation) => animation.effect.getComputedTiming().endTime < Infinity;
    for (const animation of document.getAnimations().filter(ends)) animation.finish();
  });
  return tab.run(readInk, (await tab.send("Page.captureScreenshot")).data, selector);
}

// Returns each row of stars, with * for a full one, o for a hollow one and ? for a faint one.
async function stars(tab, within) {
  const sign = (star) => (star.contrast < leastForShapes ? "?" : star.isFilled ? "*" : "o");
  return (await ink(tab, `${within} .stars *`)).map(sign).join("").match(/.../g);
}

async function expectReadable(tab, selector) {
  const pieces = await ink(tab, selector);
  assert(pieces.length > 0, `There are no words in ${selector}.`);
  assert.deepEqual(pieces.filter((piece) => piece.contrast < leastForWords), []);
}

function withTheme({ forced, scheme }, steps) {
  return withTab(async (tab) => {
    const size = { width: 1100, height: 800, deviceScaleFactor: 2, mobile: false };
    await tab.send("Emulation.setDeviceMetricsOverride", size);
    await tab.send("Emulation.setEmulatedMedia", {
      features: [
        { name: "forced-colors", value: forced },
        { name: "prefers-color-scheme", value: scheme },
      ],
    });
    await steps(tab);
  });
}

async function openAndRide(tab, address, route) {
  await tab.visit(address);
  await tab.expectShown(address, 0);
  await tab.ride(route);
  await tab.expectShown(address, route.length);
}

async function openDialog(tab, label) {
  await tab.click(label);
  await tab.expectSoon(() => document.querySelector("dialog h2")?.textContent, label);
}

for (const theme of themes) {
  test(`in ${theme.name}, a one-star win shows one star, and its round's name can be read`, () =>
    withTheme(theme, async (tab) => {
      await openAndRide(tab, "?round=2", "vv>.v.^^.>.<..<..<<^");
      assert.deepEqual(await stars(tab, ".outcome"), ["*oo"]);
      await openDialog(tab, "Rounds");
      assert.deepEqual(await stars(tab, ".level"), ["ooo", "*oo", ...Array(10).fill("ooo")]);
      await expectReadable(tab, ".level .name");
    }));
}

for (const theme of themes.filter(({ forced }) => forced === "active")) {
  test(`in ${theme.name}, every word can be read, and each score has its own stars`, () =>
    withTheme(theme, async (tab) => {
      const words = (within) => `${within} *:not(svg *, :disabled, :disabled *, .sr-only)`;
      await openAndRide(tab, "?round=1", "..>.<<v^<<<v");
      assert.deepEqual(await stars(tab, ".outcome"), ["***"]);
      await openAndRide(tab, "?round=2&tighter=2", "vv>v.^^.>.<<.<<.^");
      assert.deepEqual(await stars(tab, ".outcome"), ["**o"]);
      await expectReadable(tab, words(".page"));

      await openAndRide(tab, "?round=1&tighter=4", ".".repeat(11));
      await expectReadable(tab, words(".page"));
      for (const label of ["Rounds", "How to play"]) {
        await openDialog(tab, label);
        await expectReadable(tab, words("dialog"));
        if (label === "Rounds") {
          assert.deepEqual((await stars(tab, ".level")).slice(0, 3), ["***", "**o", "ooo"]);
        }
        await tab.run(() => document.querySelector("dialog [aria-label=Close]").click());
        await tab.expectSoon(() => document.querySelector("dialog"), null);
      }

      // This review has each kind of mark, and each takes its turn as the current one.
      await tab.press("v");
      await tab.expectSoon(() => document.querySelector(".mark.late") !== null, true);
      await tab.press("ArrowLeft");
      for (const sign of ["✓", "+1", "×", "–"]) {
        await tab.expectSoon(() => document.querySelector(".mark[aria-current] b").textContent, sign);
        await expectReadable(tab, words(".page"));
        await tab.press("ArrowRight");
      }
    }));
}
