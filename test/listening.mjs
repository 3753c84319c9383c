// Records what comes out of the speakers.

// Runs in the page, and sends its sound to a tape that keeps the game's time. Like a strict browser,
// it starts the sound only while the page is handling a press, and may suspend it again.
export function recordSound() {
  const samplesPerMs = 16;
  let tape;
  let isRunning = false;
  window.suspendSound = () => (isRunning = false);

  // A finger that has only just come down may be about to scroll, so that isn't yet a press.
  function isInPress() {
    const { type, pointerType } = window.event ?? {};
    return ["click", "keydown", pointerType === "mouse" ? "pointerdown" : "pointerup"].includes(type);
  }

  window.AudioContext = class extends OfflineAudioContext {
    constructor() {
      super(1, 20_000 * samplesPerMs, 1000 * samplesPerMs);
      tape = this;
      isRunning = isInPress();
    }

    async resume() { isRunning ||= isInPress(); }
    get state() { return isRunning ? "running" : "suspended"; }
    get destination() { return isRunning ? super.destination : this.createGain(); }
    get currentTime() { return gameMs / 1000; }
  };

  // The mean square of the samples in each millisecond.
  window.playTape = async () => {
    const power = Array(20_000).fill(0);
    const samples = tape ? (await tape.startRendering()).getChannelData(0) : [];
    samples.forEach((sample, i) => (power[Math.floor(i / samplesPerMs)] += sample ** 2 / samplesPerMs));
    return power;
  };
}

// From 0 for silence to 1 for the loudest that can be played.
export function loudness(tape, from, to) {
  return Math.sqrt(tape.slice(from, to).reduce((sum, power) => sum + power) / (to - from));
}
