#!/usr/bin/env node
// Visits the built site once, stops its server, and uses the page in a browser that's started anew.
// It's a script because a page test has no service worker. `stet test --scripts` runs it.
import assert from "node:assert/strict";
import { once } from "node:events";
import { mkdtemp, rm } from "node:fs/promises";
import { tmpdir } from "node:os";
import { join } from "node:path";
import { inBrowser, serve } from "./support/browser.mjs";

const profile = await mkdtemp(join(tmpdir(), "offline-"));
const server = await serve(process.env.SITE);
const origin = `http://127.0.0.1:${server.address().port}`;
try {
  // The first visit sees only the first screen.
  await inBrowser(profile, origin, async (tab) => {
    await tab.visit("/");
    await tab.click("Try it with a sample club");
    await tab.sees("21 of 26");
    await tab.until(
      `navigator.serviceWorker.getRegistration().then(it => it?.active?.state == "activated")`,
    );
  });

  await once(server.close(), "close");
  await assert.rejects(fetch(origin));

  await inBrowser(profile, origin, async (tab) => {
    await tab.visit("/");
    await tab.click("Deal teams");
    await tab.click("Play these teams");
    await tab.sees("Game on");
    const reds = await tab.texts(".pitch.shirt-red .name");

    await tab.visit("/display");
    await tab.sees("Copy for the group chat");
    assert.equal((await tab.texts(".lineup li")).length, 21);
    assert.deepEqual(await tab.texts(".lineup.shirt-red li"), reds);

    // The style sheet and the icon are there too.
    await tab.until(`getComputedStyle(document.querySelector(".lineups")).display == "grid"`);
    assert.match(await tab.evaluate(`fetch("/icon.svg").then(it => it.text())`), /<svg/);

    await tab.visit("/roster");
    await tab.sees("Save a backup");
    await tab.visit("/history");
    await tab.sees("Regular pairs");
  });
} finally {
  server.close();
  await rm(profile, { recursive: true, force: true, maxRetries: 5 });
}
