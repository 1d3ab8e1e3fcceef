# Reviews

## 2027-01-08, at c6be1ed
There are three bugs, all small. I found no leak of hidden words, no lost data and no panic.

### What I tried
- **The built server against a model of NOTES.md:** 25,000 random steps by five accounts, with claims, passages, reports, strikes, lettings-in and searches for hidden and struck words, and a kill after every 5,000. They agreed throughout. Of ten claims at once, one won.
- **Odd requests:** extreme numbers and ids, and inviting, withdrawing or joining as someone who is already invited, higher in rank or disabled.
- **Size:** with 2,000 waiting stories and 60 of the longest tales, a search took 0.2 s, a restart 0.05 s, and the lobby 2.3 s in Chromium.
- **The page:** drafts across strikes, takeovers, outages and two tabs, a moderator's question left open while the rows change, odd addresses, typing a search quickly and by an input method, downloads, and the longest text at a phone's width.

### Bugs
**1. A writer's choice of a struck thread passes to a different thread.**
- Input: in a story of 6, Ann writes 1 and opens "The key", Bo writes 2, and Eve writes 3, which resolves "The key" and opens "Buy pills". Cy claims 4, types a passage and chooses "Buy pills". He reports passage 3, and a moderator strikes it. Ann writes 3 afresh and opens "The boat". Cy claims 4 again, and presses "Pass it on".
- Right: no thread is chosen, and both stay open. NOTES.md says, "If the thread that a writer has chosen to resolve is struck, their desk drops that choice."
- Seen: his draft comes back with "The boat" chosen, which he had never seen, and the only notice is "You typed this earlier". His passage resolves it, and the next writer's desk has only "The key". The choice also comes back in a new tab two days later.

**2. A desk that was left open through a strike can refuse every passage, over a field that it no longer shows.**
- Input: in a story of 5, Ann writes 1 and opens "The key", Bo writes 2 and Eve writes 3. Cy claims 4, types a passage, chooses "The key" and types the new thread "The dog". His tab goes offline. Passage 3 is reported and struck, Ann writes 3 afresh and opens "The boat", and Cy claims 4 from another device. The tab comes back, and he presses "Pass it on" there.
- Right: the passage that the desk shows is accepted, since it resolves the oldest thread and opens none. NOTES.md says that such a desk "works again", and that refused text is explained beside its field.
- Seen: "Too few passages remain to resolve another thread." The desk has no thread field to clear, and no Discard. A reload gets him out, with an empty desk and his words to copy.

**3. Capitals matter in a search for a few accented letters.**
- Input: with a story titled "H̱alid" (H, U+0331), search for "ẖalid" (U+1E96). With "J̌ahan" (J, U+030C), search for "ǰahan", typed as U+01F0 or as j, U+030C. With "ΠΡΩΤΕΪ́ΝΗ" (U+03AA, U+0301), search for "πρωτεΐνη".
- Right: each finds its story, since the texts differ only in capitals. NOTES.md says that those don't matter, however an accent was typed.
- Seen: none of them finds anything, though "J̌ahan" with its capital does.

### For the owner to decide
I saw each of these. NOTES.md or README.md allows it, or leaves it open.
- **Extra addresses defeat the secrecy.** One person who joined as spy+0@, spy+1@ and spy+2@ read six passages in a row of an unfinished story, by claiming and handing back, and wrote nothing. Should joining be by invitation, or such addresses count as one?
- **A struck writer can still read the tale.** Someone whose only passage was struck for abuse, and kept its place, reads all of the finished tale and is in its byline.
- **A request from before a strike lands on what was written afresh.** Once the writer has claimed that number again, a report meant for Eve's spam is filed against Ann's new passage, and a passage meant to resolve the spam's thread resolves Ann's.
- **A struck thread's name stays on one screen.** A holder who had chosen it still sees it among their unsent words, even if that name was the abuse.
- **A search doesn't know Turkish capitals.** "istanbul" doesn't find "İstanbul", and "ışık" doesn't find "Işık".
- **Only some accents matter at the end of a search.** "ọkọ" doesn't find "ọkọ̀", but "ไม" finds "ไม้", and "ज" finds "ज़".
- **A straight apostrophe doesn't find a curly one.** "don't" misses "Don’t", which is how many phones type it.

## 2027-01-08, second review, at 80261d1
There are three more bugs, and the first can spoil a passage for good. I found no leak through the server or the screens, no loss of saved data and no panic. The code hasn't changed since the review above, and I didn't repeat its trials.

### What I tried
All of it was on the built server, and the page in Chromium.
- **The desk:** Enter with Shift, Ctrl and Alt, reporting by keyboard, typing before the script has come, a thread field of unusual spaces, and a tab whose draft and open question are from an earlier turn.
- **Accounts:** joining, changing a name or a password, two admins disabling or demoting each other at once, a session that ends at the desk, a moderator demoted while reading a report, a second writer at the same device, calls from another site, and restarts with other values of ADMIN_EMAIL.
- **Mail:** a relay that's down until after a kill, one refused address among good ones, and an invitation withdrawn before it's sent.
- **The data:** a file cut short, changed, emptied or missing, a linked folder, two servers on one folder, writes that run out of room, and kills while starting on an earlier release's data. The server either kept all that it had accepted or refused to start.
- **Size:** with 5,000 accounts and 1,000 reported passages, the People and Moderate screens each opened in under 0.3 s.
- **Tales:** printing, odd pen names, and odd titles as file names. Chromium on Linux saves no download once a title passes 240 bytes, as 61 emoji do, though 80 Chinese or Thai characters are fine. I didn't count that as a bug.
- **Not tried:** backups and the Dockerfile, since `stet deploy` needs a tool that this machine lacks.

### Bugs
**1. Shift+Enter in a thread field sends the unfinished passage.**
- Input: in a story of 6, Ann writes 1 and opens "The key". Bo claims 2, types "She opened the door and", types "Who knock" in "Open a thread", and presses Shift+Enter there, as people do to get a new line without sending.
- Right: nothing is sent, just as with Enter alone. site/src/thread_fields.stet says, "Enter does nothing in these fields, since a passage that's sent by accident can't be taken back."
- Seen: "Your passage is in." The half sentence is saved as passage 2, and the next writer has to deal with the thread "Who knock". Shift+Enter does the same just after choosing a thread to resolve. In a story of 2, that finished the tale with the half sentence as its ending.

**2. One writer's pen name can turn the other authors' names backward.**
- Input: Bo, Ann and Cy finish a tale, writing in that order. Bo then changes his pen name to "Bo" followed by U+202E, the right-to-left override. Ann opens the tale.
- Right: the byline reads "By Bo, Ann, and Cy". NOTES.md lets a name keep its invisible characters, but a writer may change only their own name.
- Seen: it reads "By BoyC dna ,nnA ,". His name looks like a plain "Bo" beside his passage, so nothing shows who did it.

**3. Printing a long tale cuts off the picture of its threads.**
- Input: finish a tale of 40 passages, with a thread from 1 to 4, one from 5 to 8, and so on. Open it, and print it on A4 with Chromium's default margins.
- Right: "How the threads ran" shows all 40 passages and all ten threads. The screen has a Print button, a story may have 40 passages, and paper can't be scrolled.
- Seen: the picture stops partway through passage 22, with a scroll bar printed under it, and four of the threads aren't in it at all. Tales of 22 and 24 are cut at the same place, and one of 20 is whole. The list under the picture is complete.

### For the owner to decide
I saw each of these. NOTES.md or README.md allows it, or leaves it open.
- **Nobody can remove an abusive pen name.** After a tale was finished, Bo renamed himself "Buy pills at pills.example". That stayed in its byline once he was disabled. A name can't be reported, and a moderator has no way to change one.
- **A disabled admin's invitations still work.** Mo, an admin, invited a second address as an admin, and was then disabled. The link still made that address an admin. Should disabling someone end the invitations that they sent?
- **The countdown trusts the device's clock.** With the clock an hour slow, a 15-minute turn said "It's yours for 75 more minutes", so the story can be taken over with no warning. With it an hour fast, a fresh turn said "Your time is up."
- **Signing out leaves a draft on the device.** The next writer isn't shown it, but the browser's storage still has its words and the name of the hidden thread that was chosen. That matters on a shared computer.
- **A holder can fend off "Free" by changing their pen name.** If they do so while the moderator's question is open, it's refused with "this has changed since you opened it".
- **Hebrew is laid out as left-to-right text.** A passage sits at the left, and its closing "!" is at the wrong end of the line, as is the "?" of a thread's name.
