#!/usr/bin/env node
// With forced colors, signs that mean different things have to look different. This compares their
// pictures in gray, so that a hue or a faint tint isn't enough.
import { withTab } from "./chromium.mjs";

const side = 24;

// The brightness of each point of a square that's centered on the first match, and is as wide as
// that element, or else as its text is high.
async function picture(tab, selector, isTextSized = false) {
  const square = await tab.run((selector, isTextSized) => {
    const element = document.querySelector(selector);
    element.scrollIntoView({ block: "center" });

    // The browser draws each edge on a whole pixel.
    const box = element.getBoundingClientRect();
    const [left, right, top, bottom] = [box.left, box.right, box.top, box.bottom].map(Math.round);
    const width = isTextSized ? parseFloat(getComputedStyle(element).fontSize) : right - left;
    return { x: scrollX + (left + right - width) / 2, y: scrollY + (top + bottom - width) / 2, width };
  }, selector, isTextSized);

  const size = Math.ceil(square.width) + 1;
  const clip = { x: Math.floor(square.x), y: Math.floor(square.y), width: size, height: size, scale: 1 };
  const { data } = await tab.send("Page.captureScreenshot", { clip });
  return tab.run(async (data, square, side) => {
    const bitmap = await createImageBitmap(new Blob([Uint8Array.from(atob(data), c => c.charCodeAt(0))]));
    const pen = new OffscreenCanvas(side, side).getContext("2d");
    const [x, y, width] = [square.x % 1, square.y % 1, square.width].map(length => length * devicePixelRatio);
    pen.filter = "grayscale(1)";
    pen.drawImage(bitmap, x, y, width, width, 0, 0, side, side);
    return [...pen.getImageData(0, 0, side, side).data].filter((_, i) => i % 4 === 0);
  }, data, square, side);
}

// The share of the points whose brightness differs by a quarter of the way from black to white.
function difference(a, b) {
  return a.filter((gray, i) => Math.abs(gray - b[i]) >= 64).length / a.length;
}

function fail(message) {
  console.error(message);
  process.exitCode = 1;
}

function expectDistinct(where, pictures) {
  const named = Object.entries(pictures);
  for (const [i, [name, a]] of named.entries()) {
    for (const [other, b] of named.slice(0, i)) {
      // Two rings that are only rounded to different pixels differ by up to a sixth.
      if (difference(a, b) < 0.25) fail(`${where}: ${other} and ${name} look alike`);
    }
  }
}

const click = (tab, text) => tab.run(text => {
  [...document.querySelectorAll("button:enabled")].findLast(it => it.textContent.includes(text)).click();
}, text);

async function dots(tab, within, kinds) {
  const pictures = {};
  for (const kind of kinds) pictures[kind] = await picture(tab, `${within} .dot.${kind}`, true);
  return pictures;
}

// In The Goose, each column is empty in one of Fog's options.
async function expectMarked(tab, where, column) {
  const cell = n => picture(tab, `#fog .conditions > :nth-child(${n}):not(:has(.dot))`);
  const marked = await cell(column);
  for (const other of [1, 2, 3, 4].filter(n => n !== column)) {
    expectDistinct(where, { "the top seal's column": marked, [`column ${other}`]: await cell(other) });
  }
}

async function check(tab, scheme, width) {
  const where = `${scheme}, ${width} px`;
  const media = { "forced-colors": "active", "prefers-color-scheme": scheme, "prefers-reduced-motion": "reduce" };
  await tab.send("Emulation.setEmulatedMedia", {
    features: Object.entries(media).map(([name, value]) => ({ name, value })),
  });
  await tab.send("Emulation.setDeviceMetricsOverride", { width, height: 800, deviceScaleFactor: 2, mobile: false });
  await tab.visit();

  // Fog's first and third options both point at Forms.
  expectDistinct(`${where}, at Fog`, {
    Forward: await picture(tab, "#fog .option:nth-of-type(1) .mark"),
    Refer: await picture(tab, "#fog .option:nth-of-type(3) .mark"),
  });

  const waxes = ["wax-red", "wax-gold", "wax-blue"];
  expectDistinct(`${where}, in the briefing`, await dots(tab, ".briefing", ["bare", ...waxes]));
  await expectMarked(tab, `${where}, with no seal`, 1);

  // Each dot is pictured while its column is unmarked, so that the mark can't set it apart.
  const onBoard = await dots(tab, "#fog", waxes);
  await click(tab, "Think ahead in pencil");
  await tab.waitFor(".sketching");
  await click(tab, "Refer to Haste");
  await tab.waitFor(".penciled");
  expectDistinct(`${where}, on the board`, { ...await dots(tab, "#fog", ["bare"]), ...onBoard });
  await expectMarked(tab, `${where}, under gold`, 3);

  await click(tab, "How to play");
  await tab.waitFor(".guide");
  expectDistinct(`${where}, in How to play`, await dots(tab, ".guide", ["bare", ...waxes]));
  expectDistinct(`${where}, in How to play`, {
    Forward: await picture(tab, ".guide li:nth-child(1) .mark"),
    Refer: await picture(tab, ".guide li:nth-child(2) .mark"),
  });

  await click(tab, "Understood");
  await click(tab, "Case files");
  await tab.waitFor(".cabinet");
  for (const folder of [".folder[aria-current]", ".folder:not([aria-current])"]) {
    const grays = await picture(tab, `${folder} strong`, true);
    if (Math.max(...grays) - Math.min(...grays) < 128) fail(`${where}: the title of ${folder} is faint`);
  }
}

await withTab(async tab => {
  for (const scheme of ["light", "dark"]) {
    for (const width of [320, 800, 1280, 1920]) await check(tab, scheme, width);
  }
});
