#!/usr/bin/env node
// What test/sight.mjs does in lit hallways, this does in dark ones. She aims while she stands back,
// leans in for each slice, and is never bitten.
import { allFinish, desktop, phone, tablet, withTab } from "../test/chromium.mjs";
import { seeEveryClue } from "../test/looking.mjs";

await allFinish([desktop, phone, tablet].map((device) => withTab(device, (tab) => seeEveryClue(tab, "dead_end", true))));
