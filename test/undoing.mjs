#!/usr/bin/env node
// The browser has its own Undo and Redo, in its menus and on keys such as Ctrl+Y. They too bring
// back only versions of the proof that there were.
import assert from "node:assert/strict";
import { withSite } from "./support/chromium.mjs";

const home = "https://example.org/";

await withSite(home, async (open) => {
  for (const field of ["Theorem", "Reasoning for the proof", "New case"]) {
    const tab = await open(home);
    const writing = () => Promise.all([tab.value("Theorem"), tab.value("Reasoning for the proof")]);
    await tab.click("New proof");
    await tab.type("Theorem", "T");
    await tab.type("Reasoning for the proof", "one two");
    await tab.click("Undo the last change");
    await tab.click("Redo the change");
    await tab.click(field);
    for (const command of ["undo", "redo", "undo", "undo", "redo", "redo"]) {
      await tab.press({ commands: [command] });
      assert.match((await writing()).join("/"), /^(\/|T\/|T\/one two)$/);
    }
  }
});
