// Measures what Chromium really draws, which in a high-contrast theme isn't what the styles say.

// This runs in the page, which can decode a PNG. It gives each pixel's luminance, in two bytes.
async function luminancesOf(png) {
  const image = await createImageBitmap(new Blob([Uint8Array.fromBase64(png)]));
  const canvas = new OffscreenCanvas(image.width, image.height).getContext("2d");
  canvas.drawImage(image, 0, 0);
  const { data } = canvas.getImageData(0, 0, image.width, image.height);
  const linear = Array.from({ length: 256 }, (_, byte) =>
    byte <= 10 ? byte / 255 / 12.92 : ((byte / 255 + 0.055) / 1.055) ** 2.4);
  const levels = new Uint16Array(image.width * image.height);
  for (let i = 0; i < levels.length; i++) {
    const [red, green, blue] = [linear[data[4 * i]], linear[data[4 * i + 1]], linear[data[4 * i + 2]]];
    levels[i] = (0.2126 * red + 0.7152 * green + 0.0722 * blue) * 65535;
  }

  return new Uint8Array(levels.buffer).toBase64();
}

// The picture is twice life size, so that even a thin letter has pixels of its full color.
export const scale = 2;

// Takes one picture, and gives the luminances in each of the boxes, from 0 to 1.
export async function photograph(page, boxes) {
  const least = (side) => Math.floor(Math.min(...boxes.map((box) => box[side])));
  const most = (side) => Math.ceil(Math.max(...boxes.map((box) => box[side])));
  const [x, y] = [least("left"), least("top")];
  const clip = { x, y, width: most("right") - x, height: most("bottom") - y, scale: 1 };
  await page.run(() => document.getAnimations().forEach((animation) => animation.cancel()));
  const { data } = await page.send("Page.captureScreenshot", { clip, optimizeForSpeed: true });
  const bytes = Buffer.from(await page.run(luminancesOf, data), "base64");

  return boxes.map((box) => {
    const [left, right, top, bottom] = [box.left - x, box.right - x, box.top - y, box.bottom - y]
      .map((edge) => Math.round(edge * scale));
    const levels = [];
    for (let row = top; row < bottom; row++) {
      for (let column = left; column < right; column++) {
        levels.push(bytes.readUInt16LE(2 * (row * clip.width * scale + column)) / 65535);
      }
    }

    return levels;
  });
}

// As WCAG defines it, from 1 to 21.
export const contrast = (a, b) => (Math.max(a, b) + 0.05) / (Math.min(a, b) + 0.05);
