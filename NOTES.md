# Notes

## Open questions about the spec
There are none.

## The rules
Each subject is told in one place. It begins with the rules that must always hold. Any others that a user would notice follow those, unless SPEC.md or README.md gives them.

### Who may do what
These must always hold:
- A visitor can join or sign in, and sees no story.
- A writer is an account, and anyone may join. Two accounts count as two writers in every rule, even if one person has both.
- A writer can search the stories, claim one, write its next passage or hand it back, report a passage, and read the finished tales that they helped to write.
- A moderator is a writer who can also start a story, free one from its holder, let a writer back into one, delete an unfinished one, judge reports, and invite or disable writers.
- An admin is a moderator who can also give out roles.

Other rules:
- A writer can change their pen name, which changes it on their earlier passages too. Two writers may have the same one.

### Invitations
This must always hold:
- Disabling someone or lowering their role withdraws, for good, just the invitations that they sent and that haven't been accepted. An address that was invited more than once counts as invited by whoever did so last, and an invitation that was saved without its sender counts as nobody's.

### Secrets
These must always hold:
- Until the end, a writer can read only their own passages, and the last passage and open threads of the story that they hold. A moderator can read no more than that, apart from what they've been shown of an open report. No reply or refusal depends on any other words.
- A finished tale can be read by all of its authors, and by nobody else, not even the moderator who started it.
- Only moderators learn another writer's email address.

Other rules:
- Everyone who is signed in sees each story's title, who wrote each passage and when, who holds it, and how many threads are open.
- The Moderate screen gives the address beside the pen name of each holder, shut-out writer, reporter and reported author.

### Stories
These must always hold:
- Only a moderator starts a story. Its title and number of passages never change, and it never has more passages than that.
- Each turn is saved with its words, which name a thread just if the turn opens one.
- A passage that isn't struck keeps its words, its author and its place. A finished tale stays finished, and is never deleted.

Other rules:
- For its first minute, a story is said to have been passed on "just now".

### Turns
These must always hold:
- Only one writer holds a story at a time, and only they can add its next passage. Nobody writes twice in a row in one story.
- Nobody loses a story unless a moderator frees it, deletes it or strikes its last passage, or another writer takes it over once their time is up.
- A writer's first claim on a passage gives them one turn's time, and a later one gives them none. Not even the holder can move a deadline.
- A desk sends a passage only by its "Pass it on" or "Finish the tale" button, at a click, or at a key while that button has the focus.

Other rules:
- A writer holds one story at a time, so that nobody can hoard them. Disabling them doesn't free it.
- A writer whose time is up can still add their passage, unless someone has taken the story over.
- A writer may claim a passage again after they've handed it back, or it was freed or taken over. Anyone may then take it over at once.
- What a writer has typed is kept on their device. If they lose the story, its screen offers their words to copy, and the lobby links there until they discard them.

### Missed turns
These must always hold:
- A writer misses a turn if they claim a passage, other than the first, and someone else writes it. Two missed turns in a story shut them out of it.
- Nobody who is shut out of a story claims it, not even an admin, unless a moderator other than themselves has let them back in.
- Each letting-in is good for just one more missed turn, for that writer in that story. They're then shut out again, and can be let back in again.
- A letting-in is refused, and changes nothing, if the writer isn't shut out just then, or the story is finished or deleted.

Other rules:
- A shut-out writer is told that a moderator can let them back in. When one more missed turn would shut a writer out, their desk and the question "Hand this story back?" both say so.
- The Moderate screen shows who is shut out of each unfinished story, even if they're disabled, and asks before letting one back in.

### Threads
These must always hold:
- A passage opens at most one thread, and resolves at most one that's open.
- A thread is resolved only once, by a later passage, and is never open again unless that passage is taken back.
- A new thread is refused if too few passages would remain to resolve them all.
- The ending is near when there are as many open threads as passages left. The next passage then has to resolve the oldest.
- No tale ends with a thread open, and the threads never leave a writer without a passage that's allowed.

Other rules:
- Until the ending is near, a writer may resolve any open thread, or none.
- At the desk, a thread field that has only spaces opens no thread. Nor does one that the desk no longer shows.

### The chosen thread
This must always hold:
- A desk never shows a thread as chosen that its writer didn't choose, unless it's compulsory.

Other rules:
- A compulsory thread is chosen for the writer just while it's compulsory. Otherwise their own choice stands for as long as that very thread is open. If it's struck, the choice is dropped, even if another thread takes its number or its name. A passage that was sent with it is refused, and they keep their turn.

### Text
These must always hold:
- Every newly saved passage, thread name, title and pen name has a character that shows. README.md says which do. None has a control character, except that a passage may have tabs, line feeds and carriage returns.
- The server starts on text that was saved earlier and breaks that rule. It doesn't alter that text, and its stories can be finished and read.

Other rules:
- Invisible characters that aren't control characters are kept among visible ones.
- Refused text is explained beside its field, and the writer keeps their turn and what they typed.

### Finished tales
This must always hold:
- Only a finished tale's authors applaud its passages, each in their own name, and never their own passage.

Other rules:
- An author can applaud each passage once, and can take that back.
- A finished tale is marked as new for each author until they open it.
- A tale's cover shows its first passage with one space between words. If that's over 150 characters, it shows 149 and "…".
- On upright A4 or Letter, the picture of a tale's threads has every passage and thread. With more than 12 passages, it numbers the first, the last, and every fifth that isn't next to the last.

### Reports
These must always hold:
- A holder can report the last passage, or one that opened an open thread. A finished tale's authors can report any of its passages.
- Nobody reports their own passage, a struck one, or the same one twice, even after a dismissal. A passage that's written afresh is a different one.
- A report doesn't hold up the game, and only its reporter and moderators know of it.
- Moderators neither see nor decide reports on their own passages. They may decide a report that they made.
- A moderator who asks for a reported passage's words gets just those and its thread's name, until its reports are closed. That's refused while they hold the story. Once they've been shown any, they never claim that story again, and no letting-in changes that.
- Dismissing or striking closes all of a passage's open reports, including any that joined them after the screen was drawn. A decision on closed reports is refused and changes nothing, even if there are newer ones.
- Deleting a story removes its reports.

Other rules:
- A report's reason is Spam, Abuse or Nonsense. Its reporter then sees the passage and its thread marked as reported, and isn't told of a dismissal.
- The Moderate screen lists each passage with open reports, the longest waiting first, with its story, number, author, reporters and reasons. The Moderate link counts those passages.
- That screen asks before showing words from an unfinished story, and the moderator's lobby then says why they can't claim it. Nobody else is told, so if that moderator is also shut out, they're listed and can be let back in.
- If a dismissed passage is reported again, a moderator has to ask for its words again.

### Strikes
These must always hold:
- Only a moderator strikes, and only another's passage that has an open report. It can't be undone.
- No reply has a struck passage's words or its thread's name, not even to its author or a moderator. It loses its applause, and takes no more.
- A struck passage's thread is gone, whether it was open or resolved, and needs no passage to resolve it.
- An unfinished story never ends in a struck passage. Any at its end are taken back, and no longer make their writers its authors. The threads that they resolved are open again, in their old order, unless they're gone, and any hold ends.
- Taking passages back forgets just the claims beyond the passage that's then next, so claiming one of those again counts as a first claim. It doesn't shrink a letting-in, which may then be good for more than one missed turn.
- Any other struck passage keeps its place and its author. A thread that it resolved stays resolved, and any hold goes on.

Other rules:
- The Moderate screen asks before a strike.
- A struck passage that keeps its place reads "Struck by a moderator" on the story's screen, the shelf, the tale and its download.
- A claim on the passage that's next after a strike is a missed turn only once someone else has written it afresh. That goes for the struck passage's author too, and claiming it again gives no time.

### Searching
These must always hold:
- A search looks in every title, and in just the passages and threads' names that its writer may read at that moment, and not in what a report showed to a moderator. Every story that it lists has a match there, and no other words affect what's listed, shown or counted.
- Searching changes nothing: no hold, deadline, missed turn or unsent word, and a new tale stays new.

Other rules:
- The search box on the Stories screen finds stories, finished or not, as the writer types. A box that has only white space shows the lobby. Otherwise text that's too long, counted as typed, is refused beside the box, which keeps it.
- The text matches as one phrase within a title, a passage or a thread's name, even inside a word. White space at its ends is ignored, and any other run of it counts as one space.
- Capitals don't matter, letter for letter, so "ss" doesn't find "ß". Accents do, whether they were typed as part of their letter or after it. ' ‘ and ’ count as one character, and " “ and ” as another. Every other character stands for itself.
- A search lists first the story that was written in or started most recently, and says how many matched in all, or "No story matches." A passage that was taken back no longer counts as writing in it.
- Each story is listed once, with its title and the number of its earliest passage whose words or thread's name match. It shows up to 150 characters of the words, with their quotes as they were written, including the match and a "…" at each cut, or the thread's name if only that matches. If only the title matches, it shows no passage.
- Choosing a result opens the tale if it's on the writer's shelf, and otherwise the story's screen. The search is in the page's address, so Back returns to it.
