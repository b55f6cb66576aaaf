#!/usr/bin/env node
// Ten requests add under a second to a deal of 30 players into four teams, on the built site.
import assert from "node:assert/strict";
import { mkdtemp, rm } from "node:fs/promises";
import { tmpdir } from "node:os";
import { join } from "node:path";
import { inBrowser, serve } from "./support/browser.mjs";

// A club is a word for each player: "k" for a keeper or "o", their team, and "L" if they're locked.
// A request is two of their numbers, with "+" for together or "/" for apart.
const free = "k0 k1 k2 k3" + " o0 o1 o2 o3".repeat(6) + " o0 o1";
const crowded = "k0 k1 k2 k3" + " o0 o1L o2L o3L".repeat(4) + " o0 o1 o2 o3".repeat(2) + " o0 o1";
const cases = [
  ["ten pairs", free, "0+4 1+5 6+7 8+9 10+11 12+13 14+15 16+17 18+19 20+21", 10],
  ["too long a chain", free, "4+5 5+6 6+7 7+8 8+9 9+10 10+11 11+12 12+13 13+14", 9],
  ["five rivals", free, "4/5 4/6 4/7 4/8 5/6 5/7 5/8 6/7 6/8 7/8", 9],
  ["a goal left empty", free, "5/6 7/8 9/10 11/12 13/14 15/16 0/4 1/4 2/4 3/4", 9],
  ["too little room", crowded, "24/25 26/27 28/29 0/24 4+8 8+12 12+16 20+21 21+22 22+23", 9],
  // These two were found by a search for the lists that lead to the most dead ends.
  [
    "a group of five",
    "k0 k3 o1 o1L o0 o1 k3 k3 k3 k0 o2 o3 k0 k2 k0 k0 o1 o2 o1L k1 k3 o3 o1 o2 o3 k2 k0 o1L o2 o2",
    "11+3 11+28 10+28 10+21 4+24 1/29 22/12 2/19 16/17 5/23",
    10,
  ],
  [
    "a player in four",
    "o1 o2 o3 o2 o1 o0 k1 o2 o1 o2 k0L o2 k3L o3 o3 o0 o3 o0 k2 o0 o1 o1L o2 o0 k2L o1 o3 o0 o3 o3",
    "15+5 6/21 18+25 16/19 22/17 9/4 9/29 22/29 19/9 14/13",
    10,
  ],
];

function saveOf(club, list) {
  const seats = club.split(" ").map((word, id) => ({
    player: {
      id,
      name: `P${id}`,
      position: word[0] == "k" ? "keeper" : ["defender", "midfielder", "forward"][id % 3],
      attack: 1 + ((id * 7) % 10),
      defense: 1 + ((id * 3) % 8),
      stamina: 1 + ((id * 5) % 9),
      is_present: true,
    },
    team: Number(word[1]),
    is_locked: word[2] == "L",
  }));

  const requests = [...list.matchAll(/(\d+)([+/])(\d+)/g)].map(([, first, sign, second]) => ({
    first: Number(first),
    second: Number(second),
    kind: sign == "+" ? "together" : "apart",
  }));

  const roster = { players: seats.map((seat) => seat.player), next_id: seats.length, requests };
  return JSON.stringify({ club: { roster, team_count: 4 }, offers: [{ seats, team_count: 4 }] });
}

// The quickest of three deals, since other scripts are running beside this one.
async function millisecondsToDeal(tab, save) {
  const times = [];
  for (let deal = 0; deal < 3; deal++) {
    await tab.evaluate(`localStorage.matchday = ${JSON.stringify(save)}; window.isOld = true`);
    await tab.visit("/");
    await tab.until(`!window.isOld && document.body.innerText.includes("Deal again")`);
    const start = performance.now();
    await tab.click("Deal again");
    await tab.until(`!document.querySelector("[aria-label=Undo]").disabled`);
    times.push(performance.now() - start);
  }

  return Math.round(Math.min(...times));
}

const profile = await mkdtemp(join(tmpdir(), "deal-time-"));
const server = await serve(process.env.SITE);
try {
  await inBrowser(profile, `http://127.0.0.1:${server.address().port}`, async (tab) => {
    await tab.visit("/");
    await tab.sees("Try it with a sample club");
    for (const [name, club, list, kept] of cases) {
      const plain = await millisecondsToDeal(tab, saveOf(club, ""));
      const asked = await millisecondsToDeal(tab, saveOf(club, list));
      console.log(`${name}: ${plain} ms with no requests, and ${asked} ms with ten`);
      assert.deepEqual([...new Set(await tab.texts(".keeps"))], [`Keeps ${kept} of 10 requests`]);
      assert.ok(asked - plain < 1000);
    }
  });
} finally {
  server.close();
  await rm(profile, { recursive: true, force: true, maxRetries: 5 });
}
