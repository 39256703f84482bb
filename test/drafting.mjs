#!/usr/bin/env node
// Giving up on a draft doesn't freeze the page for long. The gate runs this beside other work, so
// each time is checked against three times its limit. Set SLACK=1 on a quiet machine.
import assert from "node:assert/strict";
import { withSite } from "./support/chromium.mjs";

const home = "https://example.org/";
const slack = Number(process.env.SLACK ?? 3);
const enter = { key: "Enter", text: "\r" };
const undrafted = "The remaining case is too intricate to draft.";
const primes = [2, 3, 5, 7, 11, 13];

async function within(seconds, name, step) {
  const start = performance.now();
  const result = await step();
  const taken = (performance.now() - start) / 1000;
  console.log(`${name}: ${taken.toFixed(1)} s`);
  assert(taken < seconds * slack, `${name} should take under ${seconds} s`);
  return result;
}

async function expectGaps(tab, count) {
  assert.deepEqual(await tab.texts(".verdict h2"), ["Not yet."]);
  assert.equal((await tab.texts(".missed .math")).length, 3 * count);
  assert.deepEqual(await tab.texts(".gap > p:not(.missed)"), Array(count).fill(undrafted));
}

// These build a proof as it's saved.
let lastId = 0;
const caseOf = (clauses, cases = []) => ({ id: lastId++, condition: { clauses }, cases });
const multipleOf = (divisor) => ({ leaves: { divisor, values: [0] } });

function linkTo(root) {
  return `${home}#proof=${Buffer.from(JSON.stringify({ statement: "", root })).toString("base64url")}`;
}

await withSite(home, async (open) => {
  const tab = await open(home);
  await tab.click("New proof");
  for (const prime of primes) {
    await tab.type("New case", `${prime} | a and ${prime} | b and ${prime} | c`);
    await within(2, `adding the case for ${prime}`, () => tab.press(enter));
  }
  await expectGaps(tab, 1);

  await within(2, "reloading", () => tab.reload());
  await expectGaps(tab, 1);

  await tab.click("Mirror case 1");
  await within(2, "mirroring", () => tab.click("Swap a and b"));
  assert.equal((await tab.texts(".case h3")).length, 7);
  await expectGaps(tab, 1);

  const sixCases = () => primes.map((prime) =>
    caseOf([[..."abc"].map((variable) => ({ variable, rule: multipleOf(prime) }))]));
  const bySign = ["less", "equal", "greater"].map((sign) =>
    caseOf([[{ variable: "a", rule: { compare: [sign, 0] } }]], sixCases()));
  const link = linkTo(caseOf([[]], bySign));
  await expectGaps(await within(5, "opening three such gaps", () => open(link)), 3);
});

// The same draws are made on each run.
let seed = 1;
const draw = (choices) => choices[(seed = seed * 48271 % 2147483647) % choices.length];

const about = (variable) => (rule) => ({ variable, rule });
const difference = (rule) => ({ variable: "c", minus: { variable: "d", rule } });
const sum = (rule) => ({ variable: "b", plus: { variable: "c", rule } });

const rules = [
  multipleOf,
  (divisor) => ({ avoids: { divisor, values: [0] } }),
  (divisor) => ({ leaves: { divisor, values: [...Array(divisor >> 1).keys()] } }),
  (constant) => ({ compare: ["greater", constant] }),
];

// Each case says the same of the same subjects, but with another prime. So the pieces multiply, and
// so does the period that each is searched over. Trimming them all from "always" leaves the same.
await withSite(home, async (open) => {
  for (let count = 1; count <= 20; count++) {
    const subjects = [about("a"), about("b"), draw([about("c"), about("c"), difference, sum])];
    const parts = subjects.slice(0, draw([2, 3, 3, 3])).map((subject) => [subject, draw(rules)]);
    const clauses = primes.map((prime) => parts.map(([subject, rule]) => subject(rule(prime))));
    const isTrim = draw([false, false, true]);
    const cases = isTrim ? [caseOf(clauses), caseOf([[]])] : clauses.map((it) => caseOf([it]));
    const link = linkTo(caseOf([[]], cases));
    const tab = await within(3, `opening drawn outline ${count}`, () => open(link));
    assert.equal((await tab.texts(".paper > .cases > li")).length, cases.length);
    assert.equal(await tab.value("Theorem"), "");
    await tab.close();
  }
});
