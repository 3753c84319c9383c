#!/usr/bin/env node
// What test/sight.mjs does in lit hallways, this does in dark ones. She aims while she stands back,
// leans in for each slice, and is never bitten.
import { desktop, phone, tablet, withTab } from "../test/chromium.mjs";
import { seeEveryClue } from "../test/looking.mjs";

// Each gets to close its browser, even if another fails.
const outcomes = await Promise.allSettled(
  [desktop, phone, tablet].map((device) => withTab(device, (tab) => seeEveryClue(tab, "dead_end", true))),
);
for (const { status, reason } of outcomes) if (status === "rejected") throw reason;
