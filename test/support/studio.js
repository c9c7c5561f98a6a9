// Runs in the page, and records what it would send to the loudspeaker.
//
// The page's own audio nodes are rendered by the browser, but offline, and in step with a clock
// that moves only in `studio.pass`. So a recording is the same however slow the machine is.
window.studio = (() => {
  const longestSeconds = 20;
  const tick = 4; // In milliseconds, as all times here are.
  const timers = new Map();
  let now = 0;
  let lastTimer = 0;
  let tape;
  let isSoundAllowed = true;
  let timeToWake = 0;
  let timeToReadClock = 0;
  let timeSpentReading = 0;

  performance.now = () => now + (timeSpentReading += timeToReadClock);
  window.setTimeout = (run, delay = 0) => {
    timers.set(++lastTimer, { run, due: now + delay });
    return lastTimer;
  };
  window.requestAnimationFrame = (run) => setTimeout(() => run(now), 16);
  window.clearTimeout = window.cancelAnimationFrame = (id) => timers.delete(id);

  // Like the strictest browser's, it stays asleep until the page wakes it.
  window.AudioContext = class extends OfflineAudioContext {
    wokeAt = null;
    rendered = null;

    constructor({ sampleRate = 48000 } = {}) {
      super(2, longestSeconds * sampleRate, sampleRate);
      tape = this;
    }

    get state() {
      return this.wokeAt === null ? "suspended" : "running";
    }

    async resume() {
      if (isSoundAllowed) this.wokeAt ??= now + timeToWake;
    }

    async catchUp() {
      const seconds = (now - (this.wokeAt ?? now)) / 1000;
      if (seconds <= this.currentTime) return;
      const paused = this.suspend(seconds - 0.5 / this.sampleRate);
      this.roll();
      await paused;
    }

    roll() {
      if (this.rendered) super.resume();
      else this.rendered = this.startRendering();
    }
  };

  function settle() {
    const { port1, port2 } = new MessageChannel();
    port2.postMessage(null);
    return new Promise((resolve) => (port1.onmessage = resolve));
  }

  async function runTimers() {
    await settle();
    for (const [id, { run, due }] of timers) {
      if (due > now) continue;
      timers.delete(id);
      run();
      await settle();
    }
  }

  return {
    refuseSound() {
      isSoundAllowed = false;
    },

    // As with wireless headphones. Chromium says that it's running meanwhile, but its clock stands.
    wakeSlowly(time) {
      timeToWake = time;
    },

    // As on a slow phone, the clock moves on while the page is working.
    slowDown() {
      timeToReadClock = 1;
    },

    // With `isFrozen`, the sound goes on but the page is held up, as by a long pause of the machine.
    async pass(time, isFrozen = false) {
      await runTimers();
      for (const end = now + time; now < end; ) {
        now += tick;
        await tape?.catchUp();
        if (!isFrozen) await runTimers();
      }
    },

    // The left and the right channel from time 0 until now, as base64.
    async finish() {
      const rate = tape?.sampleRate ?? 32000;
      const channels = [0, 1].map(() => new Float32Array((now * rate) / 1000));
      if (tape?.rendered) {
        tape.roll();
        const buffer = await tape.rendered;
        const start = (tape.wokeAt * rate) / 1000;
        channels.forEach((samples, side) => buffer.copyFromChannel(samples.subarray(start), side));
      }
      return { rate, channels: await Promise.all(channels.map(toBase64)) };
    },
  };

  function toBase64(samples) {
    const reader = new FileReader();
    reader.readAsDataURL(new Blob([samples]));
    return new Promise((resolve) => (reader.onload = () => resolve(reader.result.split(",")[1])));
  }
})();
