# Notes

## Open questions about the spec
1. **When does the ending "near"?** We say: when there are as many open threads as passages left. That's the last moment at which they can all still be resolved.
2. **Who else may read a finished tale?** The spec names its authors, so nobody else may, not even the moderator who started it. Moderators therefore can't review what's written.
3. **May a writer give a story back?** We allow it, or a writer who is stuck would stall the story. They've seen its last passage by then, so a writer who has missed two turns in a story can't claim it again. A turn is missed if they claimed a passage, other than the first, and someone else wrote it. So anyone can still read two passages that they don't follow on from, and can write after one. A limit of one (`max_missed_turns`) would be stricter, but would shut out anyone who once ran out of time. A moderator can't lift the limit, so a small group may have to wait for one particular writer.
4. **What if a writer never returns?** Each story has a time for a turn. After that, another writer may take the story over.
5. **May a writer claim a story that they've just handed back?** We allow it, or a game of two would stall, but they get no more time for that passage, so anyone may take it over at once. The same goes after it was freed or taken over. A fresh turn would be kinder, but would let one writer keep a story for ever.
6. **Is a writer an account or a person?** We say an account, and anyone may join. So someone with a second address, even ann+2@…, can write twice in a row and get round the limits in 3 and 5. The alternative is to let in only invited players (share/joining.stet).
7. **Should a moderator be able to tell whose account holds a story?** They see only a pen name, which can be the same as another writer's, so they could disable the wrong person. The alternatives are unique pen names, or the holder's address in the moderators' table.

## Rules that must always hold
### Who may do what
- A visitor can join or sign in, and sees no story.
- A writer can claim a story, write its next passage or hand it back, and read the finished tales that they helped to write.
- A moderator is a writer who can also start a story, free one from its holder, delete an unfinished one, and invite or disable writers. They read no more than any other writer.
- An admin is a moderator who can also give out roles.

### Stories
- Only a moderator starts a story, and its title and number of passages never change.
- A story never has more passages than that number.
- Each turn is saved with its words, which name a thread just if the turn opens one.
- A passage is never changed, and a finished tale is never deleted.

### Turns
- Only one writer holds a story at a time, and only they can add its next passage.
- Nobody loses a story unless a moderator frees it or deletes it, or another writer takes it over once their time is up.
- A writer's first claim on a passage gives them one turn's time, and a later one gives them none. Not even the holder can move a deadline.
- Nobody writes twice in a row in one story.

### Threads
- A passage opens at most one thread, and resolves at most one that's open.
- A thread is resolved only once, by a later passage, and is never open again.
- A new thread is refused if too few passages would remain to resolve them all.
- When there are as many open threads as passages left, the next passage has to resolve the oldest.
- No tale ends with a thread open, and the threads never leave a writer without a passage that's allowed.

### Text
- Every newly saved passage, thread name, title and pen name has a character that shows. README.md says which do.
- None has a control character, except that a passage may have tabs, line feeds and carriage returns.
- Text that's already saved stays as it is, even if it breaks those two rules. The server starts on it, and its stories can be finished and read.

### Secrets
- Until the end, a writer can read only their own passages, and the last passage and open threads of the story that they hold. No reply or refusal depends on any other words.
- Nobody can claim a story in which they've missed two turns.
- A finished tale can be read by all of its authors, and by nobody else.

### Applause
- Only a finished tale's authors applaud its passages, each in their own name, and never their own passage.

## Other rules
- Everyone who is signed in sees each story's title, who wrote each passage and when, who holds it, and how many threads are open.
- A story has 2 to 40 passages, a title of up to 80 characters, and turns of 15 minutes, an hour or a day.
- A writer whose time is up can still add their passage, unless someone has taken the story over.
- Until the oldest thread is compulsory, a writer may resolve any open thread, or none. A passage can't resolve the thread that it opens.
- Disabling a writer doesn't free the story that they hold.
- A writer holds one story at a time, so that nobody can hoard them.
- A passage has up to 2,000 characters, and a thread's name up to 80.
- Invisible characters that aren't control characters are kept among visible ones.
- Refused text is explained beside its field, and the writer keeps their turn and what they typed.
- At the desk, a thread field that has only spaces opens no thread.
- What a writer has typed is kept on their device. If they lose the story, its screen offers their words to copy, and the lobby links there until they discard them.
- A finished tale is marked as new for each author until they open it.
- An author can applaud each passage once, and can take that back.
- A writer can change their pen name, which changes it on their earlier passages too. Two writers may have the same one.
