// Reads the text of a PDF. It knows just as much of the format as Chromium's printouts use.
import { inflateSync } from "node:zlib";

// The text of each sheet, in the order that it's drawn, with no spaces.
export function sheetsOf(pdf) {
  const found = pdf.toString("latin1").matchAll(/(\d+) 0 obj\n(.*?)\nendobj/gs);
  const objects = new Map([...found].map(([, number, body]) => [number, body]));

  function streamOf(owner, key) {
    const body = objects.get(owner.match(`/${key} (\\d+) 0 R`)[1]);
    const [, packed] = body.match(/stream\n(.*)\nendstream/s);
    return inflateSync(Buffer.from(packed, "latin1")).toString("latin1");
  }

  function textOf(sheet) {
    let text = "", letters;
    const drawing = streamOf(sheet, "Contents");
    for (const [, font, glyphs] of drawing.matchAll(/\/(F\d+) \S+ Tf|<(\w+)> Tj/g)) {
      if (font) {
        letters = lettersOf(streamOf(objects.get(sheet.match(`/${font} (\\d+)`)[1]), "ToUnicode"));
      } else {
        for (const glyph of glyphs.match(/.{2,4}/g)) text += letters.get(hex(glyph)) ?? "?";
      }
    }
    return text.replace(/\s/g, "");
  }

  return [...objects.values()].filter((body) => /^<<\/Type \/Page\s/.test(body)).map(textOf);
}

// A line of a font's table gives the letter for one glyph, or the first letter for a run of them.
function lettersOf(table) {
  const letters = new Map();
  for (const [, first, last = first, letter] of table.matchAll(/^<(\w+)> (?:<(\w+)> )?<(\w{4})>$/gm)) {
    for (let glyph = hex(first); glyph <= hex(last); glyph++) {
      letters.set(glyph, String.fromCharCode(hex(letter) + glyph - hex(first)));
    }
  }
  return letters;
}

function hex(digits) {
  return parseInt(digits, 16);
}
