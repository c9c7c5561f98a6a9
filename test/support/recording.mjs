// Records the page in studio.js, and measures what was recorded. Times are in milliseconds.
import { readFileSync } from "node:fs";

import { greenSave, mapOf, storing } from "./saves.mjs";

const studio = readFileSync(new URL("studio.js", import.meta.url), "utf8");

// The first note is due `lead` after the click.
export const halfBeat = 220;
export const lead = 190;

// A major scale on A, from any table of pitches. High do is left out, since it's in every low one.
const scale = { do: 220, re: 246.94, mi: 277.18, fa: 293.66, sol: 329.63, la: 369.99, ti: 415.3 };

// Opens a green whose `map` is only its third row, and records while `play` uses the page.
export async function record(open, green, play) {
  const save = greenSave({ ...green, map: mapOf(`. . ${green.map}`) });
  const page = await open(`${storing(save)}\n${studio}`);
  await play({
    ...page,
    wait: (time) => page.evaluate(`studio.pass(${time})`),
    freeze: (time) => page.evaluate(`studio.pass(${time}, true)`),
  });
  const { rate, channels } = await page.evaluate("studio.finish()");
  await page.close();
  const [left, right] = channels.map((text) => new Float32Array(Uint8Array.from(Buffer.from(text, "base64")).buffer));
  return new Recording(rate, left, right);
}

class Recording {
  constructor(rate, left, right) {
    Object.assign(this, { rate, left, right, both: left.map((sample, at) => (sample + right[at]) / 2) });
  }

  cut(from, to, side = "both") {
    return this[side].subarray((from * this.rate) / 1000, (to * this.rate) / 1000);
  }

  // The root of the mean square.
  level(from, to, side = "both") {
    const samples = this.cut(from, to, side);
    return Math.sqrt(samples.reduce((sum, sample) => sum + sample * sample, 0) / samples.length);
  }

  peak() {
    return [...this.left, ...this.right].reduce((most, sample) => Math.max(most, Math.abs(sample)), 0);
  }

  // When the sound first rises above `threshold`, after `from`.
  onset(from, threshold = 0.05) {
    const at = this.cut(from, Infinity).findIndex((sample) => Math.abs(sample) > threshold);
    return at < 0 ? Infinity : from + (at * 1000) / this.rate;
  }

  // What this recording has that the other hasn't.
  minus(other) {
    const [left, right] = ["left", "right"].map((side) => this[side].map((sample, at) => sample - other[side][at]));
    return new Recording(this.rate, left, right);
  }

  // The note whose pitch is strongest, or "-" if there's no more than the walls' reverberation.
  // Bells are an octave up.
  note(from, to, octave = 0) {
    if (this.level(from, to) < 0.04) return "-";
    const samples = this.cut(from, to);
    const strength = (name) => {
      const step = (2 * Math.PI * scale[name] * 2 ** octave) / this.rate;
      const along = (wave) => samples.reduce((sum, sample, at) => sum + sample * wave(step * at), 0);
      return Math.hypot(along(Math.cos), along(Math.sin));
    };
    return Object.keys(scale).reduce((best, name) => (strength(name) > strength(best) ? name : best));
  }
}
