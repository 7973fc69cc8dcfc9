#!/usr/bin/env node
// Times a whole that has four parts, where most groups are below the minimum. A review or a page of
// the queue may take five seconds there.
import { timeDesk, tiny } from "../test/support/linked_desk.mjs";

await timeDesk("full", "aaaa", tiny, 20);
await timeDesk("full", "aaaa", tiny, 50);
await timeDesk("full", "aaaa", tiny, 80);
await timeDesk("full", "abcd", tiny, 80);
await timeDesk("sample", "aaaa", tiny, 20);
