// Runs in the browser, for look_at_the_pages.py. It draws a page with and without blending, and
// leaves a list of what's wrong with it as the document's body. Lengths are in millimeters.

const PAPER = { width: 210, height: 279 };
const MARGIN = 8; // A printer may not reach any nearer to the edge.
const SCALE = 12; // Pixels to the millimeter, so that the thinnest lines cover some whole ones.
const [WIDTH, HEIGHT] = [PAPER.width * SCALE, PAPER.height * SCALE];

// What a reader needs: how to tell each kind of mark, and the least share of it that has to show.
// A burst lies under its thing, and the lines give way to sofas, wheels and each other.
const NEEDED = [
  { name: "words", share: 0.75, has: (mark) => mark.words },
  { name: "a rider", share: 0.75, has: (mark) => mark.isInked && mark.outline == "MLMLLLLMLL" },
  { name: "a track", share: 0.6, has: (mark) => mark.isInked && mark.outline == "MC" && mark.span > 20 },
  { name: "an arrow", share: 0.6, has: (mark) => mark.isInked && mark.outline == "MLLZ" && !mark.isOutlined },
  { name: "a burst", share: 0.1, has: (mark) => mark.isInked && /^ML{23}Z$/.test(mark.outline) },
  { name: "a ruled line", share: 0.4, has: (mark) => mark.outline == "ML" && mark.span > 30 && mark.ink == "blue" },
];

function proofread(svg) {
  const marks = marksOf(svg);
  const blended = draw(svg);
  const unblended = draw(svg.replaceAll(/mix-blend-mode:\s*[a-z-]+/g, ""));
  const byKind = NEEDED.map((kind) => draw(stencil(svg, (index) => kind.has(marks[index]))));
  const together = draw(stencil(svg, () => true));
  window.onload = () => {
    const pictures = { with: blended(), without: unblended() };
    const faults = lostInk(pictures.with, pictures.without);

    function requireShown(mark, name, pixels, share) {
      for (const [blending, picture] of Object.entries(pictures)) {
        if (shareShown(mark, pixels, picture) >= share) continue;
        const where = pixels.length > 0 ? `at ${placeOf(pixels[0])}` : "anywhere";
        faults.push(`${blending} blending, ${mark.words ?? name} can't be seen ${where}`);
      }
    }

    NEEDED.forEach((kind, k) => {
      if (!marks.some(kind.has)) faults.push(`nothing looks like ${kind.name}`);
      placesOf(byKind[k](), marks.length).forEach((pixels, index) => {
        if (kind.has(marks[index])) requireShown(marks[index], kind.name, pixels, kind.share);
      });
    });

    // Any other mark has to show wherever no later one lies on it. A speck could fill a sliver.
    const everything = together();
    const places = placesOf(everything, marks.length).map((pixels) => withoutSeams(pixels, everything));
    places.forEach((pixels, index) => {
      if (pixels.length >= 50) requireShown(marks[index], "a mark", pixels, 0.7);
    });

    faults.push(...spoiledPaper(everything, pictures.with), ...lostCharacter(marks, places, pictures.with));
    document.body.textContent = JSON.stringify(faults);
  };
}

const parse = (svg) => new DOMParser().parseFromString(svg, "image/svg+xml").documentElement;
const elementsOf = (root) => [...root.querySelectorAll(":is(path, text):not(defs *)")];
const paintOf = (element) => (element.hasAttribute("stroke") ? "stroke" : "fill");

// `outline` is a path's commands without their numbers, and `span` is from its start to its end.
// `amount` is how much ink it should leave. Words are solid, unless they're white.
function marksOf(svg) {
  const elements = elementsOf(parse(svg));
  const lines = new Set(elements.filter((e) => paintOf(e) == "stroke").map((e) => e.getAttribute("d")));
  return elements.map((element) => {
    const path = element.getAttribute("d") ?? "";
    const numbers = path.match(/-?[\d.]+/g) ?? [];
    const [red, green] = element.getAttribute(paintOf(element)).match(/\w\w/g).map((hex) => parseInt(hex, 16));
    const ink = red < 255 ? "blue" : "pink";
    const tint = inksOf(red | (green << 8))[ink];
    return {
      words: element.tagName == "text" ? `"${element.textContent}"` : null,
      outline: path.replace(/[^A-Z]/g, ""),
      span: Math.hypot(numbers.at(-2) - numbers[0], numbers.at(-1) - numbers[1]),
      isOutlined: lines.has(path),
      ink,
      isInked: tint > 0,
      amount: element.tagName == "text" ? 1 : tint * (element.getAttribute(`${paintOf(element)}-opacity`) ?? 1),
    };
  });
}

// Neighbors get very different colors, so that their blurred edge is neither one's.
const colorOf = (index) => Math.imul(index + 1, 0x9e3779b1) & 0xffffff;

// Just the chosen marks, each in a flat color of its own, to show where they belong on the paper.
// It takes nothing from the page but their shapes and their places.
function stencil(svg, isChosen) {
  const marks = elementsOf(parse(svg)).map((element, index) => {
    if (!isChosen(index)) return "";
    const color = colorOf(index);
    element.setAttribute(paintOf(element), `rgb(${color & 255} ${(color >> 8) & 255} ${color >> 16})`);
    element.style.cssText = "opacity: 1; fill-opacity: 1; stroke-opacity: 1";
    return `<g transform="${element.parentNode.getAttribute("transform") ?? ""}">${element.outerHTML}</g>`;
  });

  return `<svg xmlns="http://www.w3.org/2000/svg" width="${PAPER.width}mm" height="${PAPER.height}mm"
    viewBox="0 0 ${PAPER.width} ${PAPER.height}" stroke-linecap="round" stroke-linejoin="round">
    ${marks.join("")}</svg>`;
}

// For each mark, the pixels that it covers completely in a stencil.
function placesOf(stencilPixels, count) {
  const places = Array.from({ length: count }, () => []);
  const byColor = new Map(places.map((pixels, index) => [colorOf(index), pixels]));
  stencilPixels.forEach((pixel, i) => {
    if (pixel >>> 24 == 255) byColor.get(pixel & 0xffffff)?.push(i);
  });

  return places;
}

// Where two marks meet, a line of pixels has a mix of their colors, which may be a third mark's.
function withoutSeams(pixels, stencilPixels) {
  return pixels.filter((i) => [i + 1, i + WIDTH].every((j) => stencilPixels[j] == stencilPixels[i]));
}

// The share of a mark's pixels that have its ink, or that are bare if it's white.
function shareShown(mark, pixels, picture) {
  const shown = pixels.filter((i) => {
    const inks = inksOf(picture[i]);
    return mark.isInked ? inks[mark.ink] > 0.7 * mark.amount : inks.pink + inks.blue < 0.1;
  });

  return shown.length / Math.max(pixels.length, 1);
}

// Returns a function that gives the picture's pixels, once the window has loaded.
function draw(svg) {
  const image = new Image();
  image.src = `data:image/svg+xml,${encodeURIComponent(svg)}`;
  document.body.append(image);
  return () => {
    const context = new OffscreenCanvas(WIDTH, HEIGHT).getContext("2d", { willReadFrequently: true });
    context.drawImage(image, 0, 0, WIDTH, HEIGHT);
    return new Uint32Array(context.getImageData(0, 0, WIDTH, HEIGHT).data.buffer);
  };
}

// How much of each ink makes this color, from 0 to 1. Blue takes all the red out of white and 163
// of its 255 parts of green. Pink takes no red, and 183 parts of the green that's left.
function inksOf(pixel) {
  const [red, green] = [pixel & 255, (pixel >> 8) & 255];
  const blue = 1 - red / 255;
  return { blue, pink: ((1 - green / (255 - 163 * blue)) * 255) / 183 };
}

function placeOf(index) {
  return `(${Math.round((index % WIDTH) / SCALE)}, ${Math.round(index / WIDTH / SCALE)})`;
}

// Wherever blending shows just one ink, that ink has to show without it too. Chromium smooths a
// curve a little differently in a blended layer, so an edge may move by one pixel.
function lostInk(blended, unblended) {
  return [["pink", "blue"], ["blue", "pink"]].flatMap(([ink, other]) => {
    const lost = [];
    for (let i = 0; i < blended.length; i++) {
      if (blended[i] == unblended[i]) continue;
      const before = inksOf(blended[i]);
      if (before[ink] <= 0.15 || before[other] >= 0.02) continue;
      const nearby = [i, i - 1, i + 1, i - WIDTH, i + WIDTH];
      if (nearby.every((j) => inksOf(unblended[j])[ink] < before[ink] / 2)) lost.push(i);
    }

    if (lost.length == 0) return [];
    return `without blending, ${(lost.length / SCALE ** 2).toFixed(2)} mm² of ${ink} is lost, from ${placeOf(lost[0])}`;
  });
}

// The margins have no marks, and the paper is white wherever there's no mark nearby.
function spoiledPaper(stencilPixels, picture) {
  const edge = MARGIN * SCALE;
  for (let i = 0; i < picture.length; i++) {
    const [x, y] = [i % WIDTH, Math.floor(i / WIDTH)];
    const isMargin = Math.min(x, WIDTH - 1 - x, y, HEIGHT - 1 - y) < edge;
    if (isMargin && stencilPixels[i] != 0) return [`a mark is at the edge, at ${placeOf(i)}`];
    if (picture[i] == 0xffffffff || [0, -1, 1, -WIDTH, WIDTH].some((step) => stencilPixels[i + step])) continue;
    const inks = inksOf(picture[i]);
    if (inks.pink + inks.blue > 0.1) return [`the paper isn't white at ${placeOf(i)}`];
  }

  return [];
}

// In a browser, each ink has specks in it, and the blue heading is dark where it's over the pink one.
function lostCharacter(marks, places, picture) {
  const inksUnder = (test) => places.filter((_, k) => test(marks[k])).flat().map((i) => inksOf(picture[i]));
  const faults = ["pink", "blue"].flatMap((ink) => {
    const solid = inksUnder((mark) => mark.isInked && mark.ink == ink && mark.amount == 1);
    const specks = solid.filter((inks) => inks[ink] < 0.7);
    return specks.length > 0.01 * solid.length ? [] : `the ${ink} has no grain`;
  });

  const overlap = inksUnder((mark) => mark.words).filter((inks) => inks.pink > 0.95 && inks.blue > 0.95);
  if (overlap.length < 20 * SCALE ** 2) faults.push("the heading isn't overprinted");
  return faults;
}
