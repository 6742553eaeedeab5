#!/usr/bin/env node
// On Back, a browser may wake the page that it left instead of loading it, which the tabs of
// Stet's page tests never do. That page has to catch up with the moves made since.
import assert from "node:assert/strict";
import { withTab } from "./support/chromium.mjs";

await withTab(async (tab) => {
  await tab.visit("?round=1");
  await tab.expectShown("?round=1", 0);
  await tab.ride("..>");
  await tab.expectShown("?round=1", 3);
  await tab.run(() => (window.wasLeft = true));

  await tab.visit("?round=1&from=chat");
  await tab.expectShown("?round=1&from=chat", 3);
  await tab.ride("..");
  await tab.expectShown("?round=1&from=chat", 5);

  await tab.run(() => history.back());
  await tab.expectShown("?round=1", 5);
  assert(await tab.run(() => window.wasLeft), "The page was loaded afresh, so this tried nothing.");
});
