// Looks at the board's pixels, to find the links and letters that can't be made out.

export const desktop = { width: 1280, height: 800, deviceScaleFactor: 1, mobile: false }
export const phone = { width: 390, height: 800, deviceScaleFactor: 2, mobile: true }

// Without motion, each position is drawn at once.
export async function useScreen(tab, screen) {
  await tab.call("Emulation.setDeviceMetricsOverride", screen)
  await tab.call("Emulation.setEmulatedMedia", { features: [{ name: "prefers-reduced-motion", value: "reduce" }] })
}

// Returns a list such as ["link BD", "letter B"].
export async function hiddenOnTheBoard(tab) {
  const picture = async () => (await tab.call("Page.captureScreenshot", { optimizeForSpeed: true })).data
  const showCreatures = visibility => tab.evaluate(`document.querySelectorAll(".arm, .mother, .raider")
    .forEach(creature => creature.style.visibility = "${visibility}")`)

  // A ledge's color still fades, and would differ between the two pictures.
  await tab.evaluate("scrollTo(0, 0); document.getAnimations().forEach(fade => fade.finish())")
  const whole = await picture()
  await showCreatures("hidden")
  const bare = await picture()
  await showCreatures("")
  return tab.evaluate(`(${findHidden})("${whole}", "${bare}")`)
}

// This runs in the page. A link has to be an unbroken pale line, which a row of suckers isn't, and a
// letter has to look just as it does with no creature on the board.
async function findHidden(wholePicture, barePicture) {
  async function pixelsOf(base64) {
    const image = await createImageBitmap(new Blob([Uint8Array.from(atob(base64), c => c.charCodeAt(0))]))
    const pen = new OffscreenCanvas(image.width, image.height).getContext("2d")
    pen.drawImage(image, 0, 0)
    const { data } = pen.getImageData(0, 0, image.width, image.height)
    return (x, y) => {
      const at = 4 * (Math.floor(y * devicePixelRatio) * image.width + Math.floor(x * devicePixelRatio))
      return data.subarray(at, at + 3)
    }
  }

  const [whole, bare] = [await pixelsOf(wholePicture), await pixelsOf(barePicture)]
  const hidden = []
  for (const { dataset: { link } } of document.querySelectorAll(".board [data-link]")) {
    const [from, to] = [...link].map(letter => document.getElementById(`ledge-${letter}`).getScreenCTM())
    const length = Math.hypot(to.e - from.e, to.f - from.f)
    const ledgeRadius = 38 * from.a
    for (let along = ledgeRadius; along < length - ledgeRadius; along++) {
      const share = along / length
      const [red, green, blue] = whole(from.e + (to.e - from.e) * share, from.f + (to.f - from.f) * share)
      if (green < 170 || blue < 160 || red > green + 5) hidden.push(`link ${link}`)
    }
  }

  for (const ledge of document.querySelectorAll(".board .ledge")) {
    const letter = ledge.id.at(-1)
    const box = ledge.textContent === letter ? ledge.querySelector("text").getBoundingClientRect() : null
    if (!box) hidden.push(`letter ${letter}`)
    else for (let x = box.left; x < box.right; x++) {
      for (let y = box.top + 0.15 * box.height; y < box.bottom - 0.15 * box.height; y++) {
        if (whole(x, y).some((level, i) => Math.abs(level - bare(x, y)[i]) > 16)) hidden.push(`letter ${letter}`)
      }
    }
  }

  return [...new Set(hidden)]
}
