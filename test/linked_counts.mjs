#!/usr/bin/env node
// Times a whole that has four parts, on the sample's map and on a full one. The hardest desks are in
// slow/.
import { mixed, timeDesk } from "./support/linked_desk.mjs";

await timeDesk("sample", "aaaa", mixed, 20);
await timeDesk("full", "aaaa", mixed, 20);
await timeDesk("full", "aabb", mixed, 50);
