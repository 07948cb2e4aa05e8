# Reviews

## 2027-01-08, at f37dbf3
I found five bugs. None shows the public an answer for another level, and none is in the new fold.

I tried about 30 scenes with the real page: editors that meet a colleague's change, drafts after Back and a reload, a take-down or a demotion under an open page, held-up updates, and a crash during a save. On the built server I tried strangers, eight records at once, a restart, a restore, a data file cut short, odd text, and a mail relay that's slow or refuses. A visitor's replies and updates didn't change when an answer was prepared for another level. In Chromium I looked at the fold on a phone, and opened the desk with 2,000 questions. The slowest screens were the preview and a follower of all 2,000, at 12 seconds each.

### Bugs, worst first
1. **An answer that was typed under an old wording can be saved with no stop.**
   - Input: at Watch, "Is the trail open?" has an answer for Watch. On its desk page, Sam types the new answer "No." for Warning, and doesn't save. Tia rewords it to "Is the trail closed?". Eleven minutes later Sam opens the editor of the Watch answer, mends a typo and saves. He then presses "Save answer".
   - Right: that press is stopped once. NOTES.md says "Whatever a colleague had begun under the old wording is stopped, so that they read it again".
   - Seen: neither save is stopped, and only the heading has changed. Warning now answers "Is the trail closed?" with "No.". It's "Last checked by sam" and "Not due", so nothing asks anyone to look again. "Still holds" in place of the edit lets it through too. After nine minutes and not eleven, it's stopped.
2. **When two scientists both change an answer's ticks, the editor hides the colleague's, and can't keep both by saving again.**
   - Input: an answer is for Watch. Sam opens its editor and ticks Advisory. Tia ticks Warning and saves. Sam saves.
   - Right: he's stopped once with all three ticked. NOTES.md says "the editor shows both changes together. Saving again keeps both", and that nobody's answer is deleted by someone who hasn't seen it.
   - Seen: Warning is unticked in his editor, which says "This changed while you were editing", and not how. Saving again is refused too. After "Keep mine" the answer is for Advisory and Watch, and Warning has no answer. The only sign of Tia's tick was the word "answered" by Warning, outside the editor.
3. **A search doesn't ignore punctuation inside a word.**
   - Input: the board has "Is Hawai'i Belt Road open?". Search for "Hawaii".
   - Right: it's found. NOTES.md says that a search ignores punctuation.
   - Seen: no question matches. Nor does "US highway" find "U.S. Highway", "marys" "St. Mary's", "dont" "Don’t", "1000" "1,000", or "halemaumau" "Halemaʻumaʻu".
4. **After a backup is restored, an open page goes on folding the current answer away.**
   - Input: copy the stopped server's data at record 1. Make two more records with a question's page open. Restore the copy, and record Warning.
   - Right: the page shows Warning as current. NOTES.md has it warn "until it has caught up".
   - Seen: 70 seconds later it has Warning, but as the "Last known level", and its answer is folded as one that "may no longer hold".
5. **Two wordings that differ only in spacing can both be on the board.**
   - Input: ask "Is Highway 11 open?", and then "Is Highway11 open?".
   - Right: the second leads to the first. NOTES.md says that wordings are the same if they differ only in capitals, spacing and question marks.
   - Seen: there are two questions. So there are for "水は 安全ですか" and "水は安全ですか", and for "Is it open? Is it safe?" without its middle space. A taken-down question can be asked again with a space left out, or with an invisible one (U+200B) added.

### For the owner to decide
These may be deliberate, but could hurt someone. I saw each one.
- **Deleted earlier words can come back, and staff can't see that they will.** At Watch, rewrite an answer for Watch and Warning, split it, and delete the Watch part. The desk shows no trace of the first words, but once Warning is recorded the public has them in the fold. This is the second open question in NOTES.md.
- **A stray space wipes out the earlier words that mattered.** Change "school" to "harbour", and then save "harbour" with a space after it. The fold now says that "harbour" has been replaced, under an answer that reads "harbour". A follower who opens the mail never learns that the school is off.
- **A draft can go public while its save is on the way.** At Watch, Sam saves "Draft, ask the police" over Warning's "Leave now", under the hint that only staff will see it. His connection is down for 20 seconds, and Warning is recorded meanwhile. The public gets the draft, and "Leave now" is marked as replaced. This follows from the decision that a move of the level stops no save.
- **A follower can miss a new level's email for good.** The relay answered "550 Sending quota exceeded, try again later" or "552 5.2.2 Mailbox full" for five seconds. Every such letter was given up after one try, and only the server's log says so. Four other refusals were tried again, five minutes later.
- **One stranger can keep visitors from the board.** With 2,000 long answers in Japanese and 300 connections searching, a visitor's query for the board took 1.6 seconds, and the next got 503. Recording the level still worked. README.md leaves this to the proxy.
- **Deleted words stay in the server's data folder,** and not just in backups. They were still in state.1 after the delete, though in no reply.

### What README.md called proved
I planted five slips in a copy, and `stet prove` passed with all of them: an answer shown under its checker's name and time, no mail for a new level, the choice about mail read backwards, a take-down that does nothing, and the level's history in reverse. README.md now says that those jobs are only tested.
