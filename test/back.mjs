#!/usr/bin/env node
// On Back, a browser may wake the page that it left instead of loading it, which the tabs of
// Stet's page tests never do. That page has to catch up with all that has happened since.
import assert from "node:assert/strict";
import { test } from "node:test";
import { withTab } from "./support/chromium.mjs";

// These run in the page.
const caption = () => document.querySelector(".title p")?.textContent;
const reviewLabel = () => document.querySelector(".review h3")?.textContent ?? "no review";
const isOffered = () => document.querySelector(".commentary").textContent.startsWith("Restarted.");
function setLateEvening() {
  const realNow = Date.now;
  window.clockShift = new Date(2027, 0, 9, 23, 50) - realNow();
  Date.now = () => realNow() + window.clockShift;
}

async function open(tab, address, moves) {
  await tab.visit(address);
  await tab.expectShown(address, moves);
}

// Goes Back after `elsewhere` has left the page. A page that's loaded afresh would try nothing, so
// this one is marked, and has to have its mark afterward.
async function leaveAndWake(tab, elsewhere) {
  await tab.run(() => (window.wasLeft = true));
  await elsewhere();
  await tab.run(() => history.back());
  await tab.expectSoon(() => (window.wasLeft ? "the woken page" : "another"), "the woken page");
}

// Goes on with round 1's kept ride on another page.
async function rideElsewhere(tab, movesKept, route) {
  const address = "?round=1&from=chat";
  await open(tab, address, movesKept);
  await tab.ride(route);
  await tab.expectShown(address, movesKept + route.length);
}

async function openReview(tab) {
  await tab.press("v");
  await tab.expectSoon(reviewLabel, "Your ride");
}

test("a woken page has the moves that were made since", () =>
  withTab(async (tab) => {
    await open(tab, "?round=1", 0);
    await tab.ride("..>");
    await tab.expectShown("?round=1", 3);
    await leaveAndWake(tab, () => rideElsewhere(tab, 3, ".."));
    await tab.expectShown("?round=1", 5);
  }));

test("a woken page closes the review of its own ride, but not a shared ride's", () =>
  withTab(async (tab) => {
    await open(tab, "?round=1", 0);
    await tab.ride("..>");
    await openReview(tab);
    await leaveAndWake(tab, () => rideElsewhere(tab, 3, "."));
    await tab.expectShown("?round=1", 4);
    await tab.expectSoon(reviewLabel, "no review");

    await tab.visit("?round=1&ride=ww");
    await tab.expectSoon(reviewLabel, "Shared ride");
    await leaveAndWake(tab, () => rideElsewhere(tab, 4, "."));
    await tab.expectShown("?round=1&ride=ww", 0);
    await tab.click("Close");
    await tab.expectShown("?round=1", 5);
  }));

test("a page that's woken after midnight captions its jam by the new date", () =>
  withTab(async (tab) => {
    await tab.send("Page.enable");
    await tab.send("Page.addScriptToEvaluateOnNewDocument", { source: `(${setLateEvening})()` });
    await tab.visit("?jam=20270109");
    await tab.expectSoon(caption, "Today's jam");
    await tab.run(() => (window.clockShift += 20 * 60_000));
    await leaveAndWake(tab, () => open(tab, "?round=1", 0));
    await tab.expectSoon(caption, "Daily jam");
  }));

test("a woken page no longer offers to undo Ride from here at the start", () =>
  withTab(async (tab) => {
    async function clearRide() {
      await openReview(tab);
      await tab.click("Ride from here");
      await tab.expectSoon(isOffered, true);
    }

    await open(tab, "?round=1", 0);
    await tab.ride("..>");
    await clearRide();
    await tab.press("z");
    await tab.expectShown("?round=1", 3);

    await clearRide();
    await leaveAndWake(tab, () => open(tab, "?round=2", 0));
    await tab.expectShown("?round=1", 0);
    await tab.expectSoon(isOffered, false);
    assert(await tab.run(() => document.querySelector("[aria-label=Undo]").disabled));
  }));
