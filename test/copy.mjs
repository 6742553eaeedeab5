#!/usr/bin/env node
// The tabs of Stet's page tests never refuse to copy, so this has a real browser do both.
import assert from "node:assert/strict";
import { withTab } from "./support/chromium.mjs";

const address = "?round=2&ride=ddrwdwuuwrwlwwlwwllu";

// These run in the page.
const isConfirmed = () => document.body.textContent.includes("Link copied.");
function selectedText() {
  const { value, selectionStart, selectionEnd } = document.activeElement;
  return value?.slice(selectionStart, selectionEnd);
}

await withTab(async (tab) => {
  const link = `${tab.origin}/${address}`;
  const grant = (permissions) => tab.send("Browser.grantPermissions", { permissions });
  await tab.visit(address);
  await tab.expectShown(address, 3);

  // Whatever isn't granted is denied.
  await grant([]);
  await tab.click("Copy link");
  await tab.expectSoon(selectedText, link);
  assert(!(await tab.run(isConfirmed)), "The page says that it copied the link.");
  await tab.send("Input.dispatchKeyEvent", { type: "keyDown", key: "Escape", windowsVirtualKeyCode: 27 });
  await tab.expectSoon(() => document.querySelector("dialog") === null, true);
  await tab.expectShown(address, 3);

  await grant(["clipboardReadWrite", "clipboardSanitizedWrite"]);
  await tab.click("Copy link");
  await tab.expectSoon(isConfirmed, true);
  assert.equal(await tab.run(() => navigator.clipboard.readText()), link);
});
