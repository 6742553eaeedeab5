#!/usr/bin/env node
// On Back, a browser may wake the page that it left instead of loading it, which the tabs of
// Stet's page tests never do. That page has to catch up with the moves made since.
import assert from "node:assert/strict";
import { withTab } from "./support/chromium.mjs";

await withTab(async (tab) => {
  await tab.visit("?round=1");
  await tab.expectShown("?round=1", 0);
  await tab.ride("..>");
  await tab.expectShown("?round=1", 3);
  await tab.run(() => (window.wasLeft = true));

  await tab.visit("?round=1&from=chat");
  await tab.expectShown("?round=1&from=chat", 3);
  await tab.ride("..");
  await tab.expectShown("?round=1&from=chat", 5);

  await tab.run(() => history.back());
  await tab.expectShown("?round=1", 5);
  assert(await tab.run(() => window.wasLeft), "The page was loaded afresh, so this tried nothing.");
});

// A review of the ride that the page had would be out of date, but a shared ride's isn't.
await withTab(async (tab) => {
  const label = () => document.querySelector(".review h3")?.textContent ?? "no review";
  async function leaveAndComeBack(movesKept) {
    await tab.run(() => (window.wasLeft = true));
    await tab.visit("?round=1&from=chat");
    await tab.expectShown("?round=1&from=chat", movesKept);
    await tab.ride(".");
    await tab.expectShown("?round=1&from=chat", movesKept + 1);
    await tab.run(() => history.back());
  }

  await tab.visit("?round=1");
  await tab.expectShown("?round=1", 0);
  await tab.ride("..>");
  await tab.press("v");
  await tab.expectSoon(label, "Your ride");
  await leaveAndComeBack(3);
  await tab.expectShown("?round=1", 4);
  await tab.expectSoon(label, "no review");
  assert(await tab.run(() => window.wasLeft), "The page was loaded afresh, so this tried nothing.");

  await tab.visit("?round=1&ride=ww");
  await tab.expectSoon(label, "Shared ride");
  await leaveAndComeBack(4);
  await tab.expectShown("?round=1&ride=ww", 0);
  assert(await tab.run(() => window.wasLeft), "The page was loaded afresh, so this tried nothing.");
  await tab.click("Close");
  await tab.expectShown("?round=1", 5);
});

// Waking the page opens its jam again, perhaps on another day.
await withTab(async (tab) => {
  const caption = () => document.querySelector(".title p")?.textContent;
  function setClock() {
    const realNow = Date.now;
    window.clockShift = new Date(2027, 0, 9, 23, 50) - realNow();
    Date.now = () => realNow() + window.clockShift;
  }

  await tab.send("Page.enable");
  await tab.send("Page.addScriptToEvaluateOnNewDocument", { source: `(${setClock})()` });
  await tab.visit("?jam=20270109");
  await tab.expectSoon(caption, "Today's jam");
  await tab.run(() => {
    window.wasLeft = true;
    window.clockShift += 20 * 60_000;
  });
  await tab.visit("?round=1");
  await tab.expectShown("?round=1", 0);
  await tab.run(() => history.back());
  await tab.expectSoon(caption, "Daily jam");
  assert(await tab.run(() => window.wasLeft), "The page was loaded afresh, so this tried nothing.");
});

// "Ride from here" at the start is a restart, whose offer of Undo ends when the page is left.
await withTab(async (tab) => {
  const isOffered = () => document.querySelector(".commentary").textContent.startsWith("Restarted.");
  async function clearRide() {
    await tab.press("v");
    await tab.expectSoon(() => document.querySelector(".review h3")?.textContent, "Your ride");
    await tab.click("Ride from here");
    await tab.expectSoon(isOffered, true);
  }

  await tab.visit("?round=1");
  await tab.expectShown("?round=1", 0);
  await tab.ride("..>");
  await clearRide();
  await tab.press("z");
  await tab.expectShown("?round=1", 3);

  await clearRide();
  await tab.run(() => (window.wasLeft = true));
  await tab.visit("?round=2");
  await tab.expectShown("?round=2", 0);
  await tab.run(() => history.back());
  await tab.expectShown("?round=1", 0);
  await tab.expectSoon(isOffered, false);
  assert(await tab.run(() => document.querySelector("[aria-label=Undo]").disabled));
  assert(await tab.run(() => window.wasLeft), "The page was loaded afresh, so this tried nothing.");
});
