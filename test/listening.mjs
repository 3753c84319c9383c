// Records what comes out of the speakers, and provokes the slot.
import { middleOf } from "./chromium.mjs";

const frameMs = 8;

// Runs in the page, and sends its sound to a tape that keeps the game's time. Like a strict browser,
// it starts the sound only while the page is handling a press, and may suspend it again.
export function recordSound() {
  const samplesPerMs = 16;
  let tape;
  let isRunning = false;
  window.suspendSound = () => (isRunning = false);

  // A finger that has only just come down may be about to scroll, so that isn't yet a press.
  function isInPress() {
    const { type, pointerType } = window.event ?? {};
    return ["click", "keydown", pointerType === "mouse" ? "pointerdown" : "pointerup"].includes(type);
  }

  window.AudioContext = class extends OfflineAudioContext {
    constructor() {
      super(1, 20_000 * samplesPerMs, 1000 * samplesPerMs);
      tape = this;
      isRunning = isInPress();
    }

    async resume() { isRunning ||= isInPress(); }
    get state() { return isRunning ? "running" : "suspended"; }
    get destination() { return isRunning ? super.destination : this.createGain(); }
    get currentTime() { return gameMs / 1000; }
  };

  // The mean square of the samples in each millisecond.
  window.playTape = async () => {
    const power = Array(20_000).fill(0);
    const samples = tape ? (await tape.startRendering()).getChannelData(0) : [];
    samples.forEach((sample, i) => (power[Math.floor(i / samplesPerMs)] += sample ** 2 / samplesPerMs));
    return power;
  };
}

// From 0 for silence to 1 for the loudest that can be played.
export function loudness(tape, from, to) {
  return Math.sqrt(tape.slice(from, to).reduce((sum, power) => sum + power) / (to - from));
}

// Plays until the caption has these words, and returns the time.
export function playUntil(tab, words) {
  return tab.run(async (words, frameMs) => {
    const deadline = gameMs + 5000;
    while (!document.querySelector(".caption").textContent.includes(words)) {
      if (gameMs > deadline) throw new Error(`the caption never said ${words}`);
      await playFrames(1, frameMs);
    }

    return gameMs;
  }, words, frameMs);
}

export async function lean(tab, action) {
  await tab.pointer(action, middleOf(await tab.box(".lean")));
}
