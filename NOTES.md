# Notes

## Open questions
SPEC.md is a brief, so these are decisions that the owner may want to change.

- **Which wiki?** MediaWiki 1.35 or later, through its Action API, with an OAuth 2 token. Bot passwords aren't supported.
- **Who is a person?** Anyone but this queue. A bot that edits the wiki directly is treated as a person, so the queue never fights it.
- **What is a revert?** Any edit that brings back something that one of the queue's changes on that page would replace. Adding a fresh link to the old title counts, since it can't always be told from a revert.
- **When do rules "keep reversing each other"?** When they have redone changes that the other one undid three times between them, on any pages.

## Rules that must always hold
1. My edit is never overwritten by a save that's based on older text.
2. Everything outside the requested changes stays the same byte for byte, including quoted code.
3. A change that I reverted is never applied to that page again.
4. Every request gets exactly one outcome, applied, unnecessary or refused, and it's true, even after a crash or a lost reply.
5. The requests that are waiting for a page go into one edit, and the wiki never gets more saves a minute than it allows.
6. Rules that keep reversing each other are stopped until an operator resumes them.
