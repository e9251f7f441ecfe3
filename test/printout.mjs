#!/usr/bin/env node
// A long chart once printed with blank rows, though it was whole under the print styles on screen.
// So this prints one to a PDF, and reads every row back from the sheets.
import assert from "node:assert/strict";
import { withPage } from "./chromium.mjs";
import { sheetsOf } from "./pdf.mjs";

const marks = [..."ABCDEFGHIJKLMNOPQRST"];
const passes = 10;
const bars = marks.map((mark) => ({ mark }));
bars.at(-1).closes_repeat = passes;
const stored = { pieces: { open: 0, pieces: [{ title: "Long Piece", bars }] } };

// A bar of 4/4 at 120 lasts two seconds.
const rows = Array.from({ length: marks.length * passes }, (_, at) => {
  const [bar, pass] = [at % marks.length, Math.floor(at / marks.length)];
  const time = `${Math.floor(at / 30)}:${String((at * 2) % 60).padStart(2, "0")}.0`;
  const reachedBy = pass > 0 && bar === 0 ? "Repeat" : "";
  return [marks[bar], time, bar + 1, pass + 1, "4/4", "=120", "1bar", reachedBy].join("");
});
const title = "LongPieceTimesarefromthefirstnote,atthewrittentempo.";
const headings = "MarkTimeBarPassMeterTempoLengthReachedby";
const total = "Endsat6:40.0,after200bars.";

for (const opensChart of [false, true]) {
  await withPage({ stored }, async (page) => {
    if (opensChart) await page.click("Chart");

    // The dialog fades in, and has no text until it has.
    await page.run(() => Promise.allSettled(document.getAnimations().map((it) => it.finished)));
    await checkPrintout(page, { landscape: false });
    await checkPrintout(page, { landscape: true });
  });
}

// An upright sheet is narrow enough for the phone's layout, and a sideways one isn't.
async function checkPrintout(page, paper) {
  const { data } = await page.send("Page.printToPDF", paper);
  const sheets = sheetsOf(Buffer.from(data, "base64"));
  assert.ok(sheets.length > 1, "the chart needs several sheets");
  for (const sheet of sheets) assert.ok(sheet.includes(headings) || sheet === total, sheet);

  // The last sheet's total is drawn before its rows, though it stands below them.
  assert.ok(sheets.at(-1).includes(total), "the last sheet has the total");
  assert.equal(sheets.join("").replaceAll(headings, "").replace(total, ""), title + rows.join(""));
}
