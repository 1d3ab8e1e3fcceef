# Reviews

## 2027-01-08, at c6be1ed
There are three bugs, all small. I found no leak of hidden words, no lost data and no panic.

### What I tried
- **The built server against a model of NOTES.md:** 25,000 random steps by five accounts, with claims, passages, reports, strikes, lettings-in and searches for hidden and struck words, and a kill after every 5,000. They agreed throughout. Of ten claims at once, one won.
- **Odd requests:** extreme numbers and ids, and inviting, withdrawing or joining as someone who is already invited, higher in rank or disabled.
- **Size:** with 2,000 waiting stories and 60 of the longest tales, a search took 0.2 s, a restart 0.05 s, and the lobby 2.3 s in Chromium.
- **The page:** drafts across strikes, takeovers, outages and two tabs, a moderator's question left open while the rows change, odd addresses, typing a search quickly and by an input method, downloads, and the longest text at a phone's width.

### Bugs
**1. A writer's choice of a struck thread passes to a different thread.**
- Input: in a story of 6, Ann writes 1 and opens "The key", Bo writes 2, and Eve writes 3, which resolves "The key" and opens "Buy pills". Cy claims 4, types a passage and chooses "Buy pills". He reports passage 3, and a moderator strikes it. Ann writes 3 afresh and opens "The boat". Cy claims 4 again, and presses "Pass it on".
- Right: no thread is chosen, and both stay open. NOTES.md says, "If the thread that a writer has chosen to resolve is struck, their desk drops that choice."
- Seen: his draft comes back with "The boat" chosen, which he had never seen, and the only notice is "You typed this earlier". His passage resolves it, and the next writer's desk has only "The key". The choice also comes back in a new tab two days later.

**2. A desk that was left open through a strike can refuse every passage, over a field that it no longer shows.**
- Input: in a story of 5, Ann writes 1 and opens "The key", Bo writes 2 and Eve writes 3. Cy claims 4, types a passage, chooses "The key" and types the new thread "The dog". His tab goes offline. Passage 3 is reported and struck, Ann writes 3 afresh and opens "The boat", and Cy claims 4 from another device. The tab comes back, and he presses "Pass it on" there.
- Right: the passage that the desk shows is accepted, since it resolves the oldest thread and opens none. NOTES.md says that such a desk "works again", and that refused text is explained beside its field.
- Seen: "Too few passages remain to resolve another thread." The desk has no thread field to clear, and no Discard. A reload gets him out, with an empty desk and his words to copy.

**3. Capitals matter in a search for a few accented letters.**
- Input: with a story titled "H̱alid" (H, U+0331), search for "ẖalid" (U+1E96). With "J̌ahan" (J, U+030C), search for "ǰahan", typed as U+01F0 or as j, U+030C. With "ΠΡΩΤΕΪ́ΝΗ" (U+03AA, U+0301), search for "πρωτεΐνη".
- Right: each finds its story, since the texts differ only in capitals. NOTES.md says that those don't matter, however an accent was typed.
- Seen: none of them finds anything, though "J̌ahan" with its capital does.

### For the owner to decide
I saw each of these. NOTES.md or README.md allows it, or leaves it open.
- **Extra addresses defeat the secrecy.** One person who joined as spy+0@, spy+1@ and spy+2@ read six passages in a row of an unfinished story, by claiming and handing back, and wrote nothing. Should joining be by invitation, or such addresses count as one?
- **A struck writer can still read the tale.** Someone whose only passage was struck for abuse, and kept its place, reads all of the finished tale and is in its byline.
- **A request from before a strike lands on what was written afresh.** Once the writer has claimed that number again, a report meant for Eve's spam is filed against Ann's new passage, and a passage meant to resolve the spam's thread resolves Ann's.
- **A struck thread's name stays on one screen.** A holder who had chosen it still sees it among their unsent words, even if that name was the abuse.
- **A search doesn't know Turkish capitals.** "istanbul" doesn't find "İstanbul", and "ışık" doesn't find "Işık".
- **Only some accents matter at the end of a search.** "ọkọ" doesn't find "ọkọ̀", but "ไม" finds "ไม้", and "ज" finds "ज़".
- **A straight apostrophe doesn't find a curly one.** "don't" misses "Don’t", which is how many phones type it.
