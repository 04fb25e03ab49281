// Runs in the browser, for look_at_the_pages.py. It draws a page with and without blending, and
// leaves a list of what's wrong with it as the document's body. Lengths are in millimeters.

const PAPER = { width: 210, height: 279 };
const SCALE = 10; // Pixels to the millimeter, so that the thinnest lines cover some whole ones.
const [WIDTH, HEIGHT] = [PAPER.width * SCALE, PAPER.height * SCALE];

function proofread(svg) {
  const blended = draw(svg);
  const unblended = draw(svg.replaceAll(/mix-blend-mode:\s*[a-z-]+/g, ""));
  window.onload = () => {
    const faults = lostInk(blended(), unblended());
    document.body.textContent = JSON.stringify(faults);
  };
}

// Returns a function that gives the picture's pixels, once the window has loaded.
function draw(svg) {
  const image = new Image();
  image.src = `data:image/svg+xml,${encodeURIComponent(svg)}`;
  document.body.append(image);
  return () => {
    const context = new OffscreenCanvas(WIDTH, HEIGHT).getContext("2d", { willReadFrequently: true });
    context.drawImage(image, 0, 0, WIDTH, HEIGHT);
    return new Uint32Array(context.getImageData(0, 0, WIDTH, HEIGHT).data.buffer);
  };
}

// How much of each ink makes this color, from 0 to 1. Blue takes all the red out of white and 163
// of its 255 parts of green. Pink takes no red, and 183 parts of the green that's left.
function inksOf(pixel) {
  const [red, green] = [pixel & 255, (pixel >> 8) & 255];
  const blue = 1 - red / 255;
  return { blue, pink: ((1 - green / (255 - 163 * blue)) * 255) / 183 };
}

function placeOf(index) {
  return `(${(index % WIDTH) / SCALE}, ${Math.floor(index / WIDTH) / SCALE})`;
}

// Wherever blending shows just one ink, that ink has to show without it too.
function lostInk(blended, unblended) {
  return [["pink", "blue"], ["blue", "pink"]].flatMap(([ink, other]) => {
    const lost = [];
    for (let i = 0; i < blended.length; i++) {
      if (blended[i] == unblended[i]) continue;
      const [before, after] = [inksOf(blended[i]), inksOf(unblended[i])];
      if (before[ink] > 0.15 && before[other] < 0.02 && after[ink] < before[ink] / 2) lost.push(i);
    }

    if (lost.length == 0) return [];
    return `without blending, ${lost.length / SCALE ** 2} mm² of ${ink} is lost, from ${placeOf(lost[0])}`;
  });
}
