#!/usr/bin/env node
// A click on Sing makes sound come out of the browser's own AudioContext, in real time.
import { withChromium } from "./support/chromium.mjs";

// Puts a meter in front of the loudspeaker, and changes nothing else.
function addMeter() {
  let meter;
  window.AudioContext = class extends AudioContext {
    get destination() {
      if (!meter) {
        meter = new AnalyserNode(this, { fftSize: 32768 });
        meter.connect(super.destination);
      }
      return meter;
    }
  };

  // The loudest sample of the last second or so.
  window.loudest = () => {
    const samples = new Float32Array(32768);
    meter?.getFloatTimeDomainData(samples);
    return Math.max(...samples);
  };
}

await withChromium(async (open) => {
  const page = await open(`(${addMeter})()`);
  await page.click(".sing");
  await page.waitFor("loudest() > 0.1");
  console.log("ok: the village can be heard");
});
