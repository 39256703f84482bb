#!/usr/bin/env node
// A link that's copied opens the same proof for someone else, wherever the site is.
import assert from "node:assert/strict";
import { withSite } from "./support/chromium.mjs";

async function copiedLink(tab) {
  await tab.click("Share");
  await tab.click("Copy a link");
  await tab.run(async () => {
    while (!document.querySelector(".toast")) await new Promise(requestAnimationFrame);
  });
  return tab.run(() => navigator.clipboard.readText());
}

for (const [home, rest] of [
  ["https://example.org/cases/", ""],
  ["https://example.org/", ""],
  ["https://example.org:8443/", ""],
  ["https://example.org:8443/math%20101/cases/", "index.html?from=class"],
]) {
  await withSite(home, async (open) => {
    const tab = await open(home + rest);
    await tab.click("Remove case 1");
    await tab.type("Reasoning for case 1.2", "100% ∎");
    const link = await copiedLink(tab);
    assert.equal(link.split("#proof=")[0], home + rest);

    const friend = await open(link);
    assert.deepEqual(await friend.texts(".case h3"), ["a < 0", "b > 0", "b < 0"]);
    assert.equal(await friend.value("Reasoning for case 1.2"), "100% ∎");
    assert.equal(await copiedLink(friend), link);
  });
}
