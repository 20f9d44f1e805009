#!/usr/bin/env node
// A screen reader is told who sent each line of a chat, and isn't given a line twice.
import assert from "node:assert/strict";
import { withTab } from "./support/chromium.mjs";

const contacts = ["Gordon", "Mom", "Jules"];

async function readChat(tab) {
  const { nodes } = await tab.send("Accessibility.getFullAXTree");
  const byId = new Map(nodes.map(node => [node.nodeId, node]));
  const treeOf = node => ({
    role: node.ignored ? "none" : node.role.value,
    name: node.name?.value,
    children: (node.childIds ?? []).filter(id => byId.has(id)).map(id => treeOf(byId.get(id))),
  });
  return treeOf(nodes.find(node => node.role?.value === "log"));
}

// All that would be read out, apart from buttons. A heading, a paragraph or a picture ends a line.
function spoken({ role, name, children }) {
  if (role === "button") return "";
  if (role === "StaticText") return name;
  if (role === "image") return `${name}\n`;
  return children.map(spoken).join("") + (role === "heading" || role === "paragraph" ? "\n" : "");
}

// Runs in the page. Returns who sent each line, going by the side of the chat that it's drawn on.
function sendersByEye(contact) {
  const chat = document.querySelector(".lines"), edges = chat.getBoundingClientRect();
  return [...chat.querySelectorAll("h3, p, [role=img]")].map(line => {
    const box = line.getBoundingClientRect();
    if (line.tagName === "H3") return "nobody";
    return box.left - edges.left < edges.right - box.right ? contact : "You";
  });
}

async function expectSenders(tab) {
  for (const contact of contacts) {
    await tab.openChat(contact);
    const lines = spoken(await readChat(tab)).trim().split("\n");
    const senders = lines.map(line => line.match(/^(You|Gordon|Mom|Jules): ?\S/)?.[1] ?? "nobody");
    assert.deepEqual(senders, await tab.run(sendersByEye, contact));
  }
}

// Runs in the page. Keeps whatever the open chat would announce from now on.
function listen() {
  window.announced = [];
  new MutationObserver(changes => {
    for (const node of changes.flatMap(change => change.type === "childList" ? [...change.addedNodes] : [change.target])) {
      const words = node.ariaLabel ?? node.textContent;
      if (words !== "" && node.ariaLive !== "off") announced.push(words);
    }
  }).observe(document.querySelector("[role=log]"), { childList: true, characterData: true, subtree: true });
}

const countButtons = tab => tab.run(() => document.querySelectorAll("[role=log] button").length);

await withTab(async tab => {
  for (const important of contacts) {
    await tab.begin(important);
    await expectSenders(tab);
    await tab.driftThroughDays(6);
    await tab.sayWhatever(important);
    await tab.sayWhatever(important);
    await tab.click("#next", "Put the phone down");
    await tab.click("button", "Reread the chats");
    await expectSenders(tab);
  }

  // Last week's message loses its button when Monday's is sent, and gets it back when that's unsent.
  await tab.begin("Mom");
  await tab.openChat("Gordon");
  await tab.run(listen);
  await tab.sayWhatever("Gordon");
  await tab.run(async () => {
    while (document.querySelector(".typing")) await new Promise(resume => setTimeout(resume, 50));
  });
  assert.equal(await countButtons(tab), 0);
  await tab.click("button", "Go back");
  await tab.click("[role=menuitem]", "To Monday morning");
  await tab.click("button", "Unsend it all");
  await tab.click(".suggestion");
  assert.equal(await countButtons(tab), 1);
  assert.deepEqual(await tab.run(() => announced), [
    "You: Sorry, I should have offered, sorry again.",
    "Gordon: Superb. It's actually fourteen.",
  ]);
});
