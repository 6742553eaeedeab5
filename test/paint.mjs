#!/usr/bin/env node
// Reads the signs on the map back from a screenshot, as a player would see them. It knows where a
// taxi's roof and hood are, but nothing of the classes, paths and styles that paint them.
import assert from "node:assert/strict";
import { test } from "node:test";
import { withTab } from "./support/chromium.mjs";

// The taxis of round 7 after `..<.`, each as the way that it's heading.
const street = [
  "...........",
  "..>.>>v....",
  ".^....v....",
  "....v<.<<<.",
  ".^..v....^.",
  "..<..<<..^.",
  "....v....^.",
  "....>>>>>^.",
  "...........",
];
const ways = { "^": [0, -1], ">": [1, 0], v: [0, 1], "<": [-1, 0] };
const taxis = street.flatMap((line, row) =>
  [...line].flatMap((way, column) => (way in ways ? [{ column, row, way }] : [])),
);

// Runs in the page. It returns the screenshot's pixels, and where the map is among them.
async function decode(png) {
  const bytes = Uint8Array.from(atob(png), (letter) => letter.charCodeAt(0));
  const bitmap = await createImageBitmap(new Blob([bytes]));
  const pen = new OffscreenCanvas(bitmap.width, bitmap.height).getContext("2d");
  pen.drawImage(bitmap, 0, 0);
  const { data, width } = pen.getImageData(0, 0, bitmap.width, bitmap.height);
  const { a: scale, e: left, f: top } = document.querySelector(".board").getScreenCTM();
  const pixels = btoa(Array.from(data, (byte) => String.fromCharCode(byte)).join(""));
  return { pixels, width, scale, left, top };
}

const picture = await withTab(async (tab) => {
  const size = { width: 1600, height: 1100, deviceScaleFactor: 1, mobile: false };
  await tab.send("Emulation.setDeviceMetricsOverride", size);
  await tab.visit("?round=7");
  await tab.expectShown("?round=7", 0);
  await tab.ride("..<.");
  await tab.expectShown("?round=7", 4);
  await tab.run(() => document.getAnimations().forEach((animation) => animation.finish()));
  return tab.run(decode, (await tab.send("Page.captureScreenshot")).data);
});
const pixels = Buffer.from(picture.pixels, "base64");

// The color at a point that's given from a square's middle, in hundredths of a square.
function colorAt({ column, row, way }, ahead, aside) {
  const [dx, dy] = ways[way];
  const x = picture.left + (column * 100 + dx * ahead - dy * aside) * picture.scale;
  const y = picture.top + (row * 100 + dy * ahead + dx * aside) * picture.scale;
  const [red, green, blue] = pixels.subarray((Math.floor(y) * picture.width + Math.floor(x)) * 4);
  return { red, green, blue };
}

const isDark = ({ red, green }) => red < 100 && green < 100;
const isGreen = ({ red, green, blue }) => green > red + 20 && green > blue;
const isBrightGreen = ({ red, green, blue }) => green > 190 && green > red + 50 && green > blue + 30;
const isLit = ({ red, green }) => red > 100 && green > 100;
const isOrange = ({ red, green, blue }) => red > 220 && green > 120 && green < 170 && blue < 90;
const isYellow = ({ red, green, blue }) => red > 220 && green > 185 && blue < 90;

// An arrow has a shaft, and on each side a barb that's near its front and slopes back from it.
// This looks for one between `back` and `front`, with barbs that are at least `reach` wide.
function hasArrow(place, isInk, { back, front, reach }) {
  const line = Array.from({ length: front - back + 1 }, (_, i) => back + i);
  const inked = (aside) => line.filter((ahead) => isInk(colorAt(place, ahead, aside)));
  const middle = (points) => (points[0] + points.at(-1)) / 2;
  const shaft = inked(0);
  return (
    shaft.length > line.length / 2 &&
    [-1, 1].every((side) => {
      const [inner, outer] = [inked(side * reach * 0.5), inked(side * reach)].map(middle);
      return inner > middle(shaft) && outer < inner;
    })
  );
}

function taxisWhere(isChosen) {
  return taxis.filter(isChosen).map(({ column, row }) => `${column},${row}`).sort();
}

test("each taxi's roof has an arrow that points the way it's heading", () => {
  const roof = { back: -22, front: 11, reach: 9 };
  assert.deepEqual(taxisWhere((taxi) => !hasArrow(taxi, isDark, roof)), []);
});

test("the empty crossing has a green arrow that points along the lane with the priority", () => {
  const middle = { back: -27, front: 27, reach: 14 };
  const arrows = Object.keys(ways).filter((way) =>
    hasArrow({ column: 6, row: 3, way }, isBrightGreen, middle),
  );
  assert.deepEqual(arrows, ["v"]);
});

test("the green round that arrow is square behind, and comes to a point in front", () => {
  const crossing = { column: 6, row: 3, way: "v" };
  const corners = (ahead) => [-35, 35].map((aside) => isGreen(colorAt(crossing, ahead, aside)));
  assert.deepEqual(corners(-42), [true, true]);
  assert.deepEqual(corners(42), [false, false]);
  assert(isGreen(colorAt(crossing, 42, 0)));
});

test("lights shine from just the taxis that will roll", () => {
  const lit = taxisWhere((taxi) => isLit(colorAt(taxi, 42, 10)));
  assert.deepEqual(lit, ["1,2", "1,4", "2,1", "2,5", "6,2"]);
});

test("the taxis that are held up are orange, and the rest are yellow", () => {
  const held = ["4,3", "4,4", "5,3", "5,5", "6,5"];
  const hood = (taxi) => colorAt(taxi, 32, 0);
  assert.deepEqual(taxisWhere((taxi) => isOrange(hood(taxi))), held);
  assert.deepEqual(taxisWhere((taxi) => !isYellow(hood(taxi))), held);
});
