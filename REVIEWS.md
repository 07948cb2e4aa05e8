# Reviews
Bugs 1, 2, 3, 6, 7 and 8 have since been mended. Bugs 4, 5, 9 and 10 are open.

## 2027-01-08, at f37dbf3
I found five bugs. None shows the public an answer for another level, and none is in the new fold.

I tried about 30 scenes with the real page: editors that meet a colleague's change, drafts after Back and a reload, a take-down or a demotion under an open page, held-up updates, and a crash during a save. On the built server I tried strangers, eight records at once, a restart, a restore, a data file cut short, odd text, and a mail relay that's slow or refuses. A visitor's replies and updates didn't change when an answer was prepared for another level. In Chromium I looked at the fold on a phone, and opened the desk with 2,000 questions. The slowest screens were the preview and a follower of all 2,000, at 12 seconds each.

### Bugs, worst first
1. **An answer that was typed under an old wording can be saved with no stop.**
   - Input: at Watch, "Is the trail open?" has an answer for Watch. On its desk page, Sam types the new answer "No." for Warning, and doesn't save. Tia rewords it to "Is the trail closed?". Eleven minutes later Sam opens the editor of the Watch answer, mends a typo and saves. He then presses "Save answer".
   - Right: that press is stopped once. NOTES.md says "Whatever a colleague had begun under the old wording is stopped, so that they read it again".
   - Seen: neither save is stopped, and only the heading has changed. Warning now answers "Is the trail closed?" with "No.". It's "Last checked by sam" and "Not due", so nothing asks anyone to look again. "Still holds" in place of the edit lets it through too. After nine minutes and not eleven, it's stopped.
2. **When two scientists both change an answer's ticks, the editor hides the colleague's, and can't keep both by saving again.**
   - Input: an answer is for Watch. Sam opens its editor and ticks Advisory. Tia ticks Warning and saves. Sam saves.
   - Right: he's stopped once with all three ticked. NOTES.md says "the editor shows both changes together. Saving again keeps both", and that nobody's answer is deleted by someone who hasn't seen it.
   - Seen: Warning is unticked in his editor, which says "This changed while you were editing", and not how. Saving again is refused too. After "Keep mine" the answer is for Advisory and Watch, and Warning has no answer. The only sign of Tia's tick was the word "answered" by Warning, outside the editor.
3. **A search doesn't ignore punctuation inside a word.**
   - Input: the board has "Is Hawai'i Belt Road open?". Search for "Hawaii".
   - Right: it's found. NOTES.md says that a search ignores punctuation.
   - Seen: no question matches. Nor does "US highway" find "U.S. Highway", "marys" "St. Mary's", "dont" "Don’t", "1000" "1,000", or "halemaumau" "Halemaʻumaʻu".
4. **After a backup is restored, an open page goes on folding the current answer away.**
   - Input: copy the stopped server's data at record 1. Make two more records with a question's page open. Restore the copy, and record Warning.
   - Right: the page shows Warning as current. NOTES.md has it warn "until it has caught up".
   - Seen: 70 seconds later it has Warning, but as the "Last known level", and its answer is folded as one that "may no longer hold".
5. **Two wordings that differ only in spacing can both be on the board.**
   - Input: ask "Is Highway 11 open?", and then "Is Highway11 open?".
   - Right: the second leads to the first. NOTES.md says that wordings are the same if they differ only in capitals, spacing and question marks.
   - Seen: there are two questions. So there are for "水は 安全ですか" and "水は安全ですか", and for "Is it open? Is it safe?" without its middle space. A taken-down question can be asked again with a space left out, or with an invisible one (U+200B) added.

### For the owner to decide
These may be deliberate, but could hurt someone. I saw each one.
- **Deleted earlier words can come back, and staff can't see that they will.** At Watch, rewrite an answer for Watch and Warning, split it, and delete the Watch part. The desk shows no trace of the first words, but once Warning is recorded the public has them in the fold. This is the second open question in NOTES.md.
- **A stray space wipes out the earlier words that mattered.** Change "school" to "harbour", and then save "harbour" with a space after it. The fold now says that "harbour" has been replaced, under an answer that reads "harbour". A follower who opens the mail never learns that the school is off.
- **A draft can go public while its save is on the way.** At Watch, Sam saves "Draft, ask the police" over Warning's "Leave now", under the hint that only staff will see it. His connection is down for 20 seconds, and Warning is recorded meanwhile. The public gets the draft, and "Leave now" is marked as replaced. This follows from the decision that a move of the level stops no save.
- **A follower can miss a new level's email for good.** The relay answered "550 Sending quota exceeded, try again later" or "552 5.2.2 Mailbox full" for five seconds. Every such letter was given up after one try, and only the server's log says so. Four other refusals were tried again, five minutes later.
- **One stranger can keep visitors from the board.** With 2,000 long answers in Japanese and 300 connections searching, a visitor's query for the board took 1.6 seconds, and the next got 503. Recording the level still worked. README.md leaves this to the proxy.
- **Deleted words stay in the server's data folder,** and not just in backups. They were still in state.1 after the delete, though in no reply.

### What README.md called proved
I planted five slips in a copy, and `stet prove` passed with all of them: an answer shown under its checker's name and time, no mail for a new level, the choice about mail read backwards, a take-down that does nothing, and the level's history in reverse. README.md now says that those jobs are only tested.

## 2027-01-08, a second review, at 2fc6f8b
I found five more bugs, numbered on from those above. None shows the public an answer for another level, or gives a level two answers. Bugs 6 to 8 do the same kind of harm as bug 1, by other ways in.

I tried about 60 scenes: sessions that end under an open form, a save that waits out an outage, drafts that meet another level's link or another wording, the officer's form when it's hidden or offline, the merge dialog, the preview, invitations and odd addresses. On the built server I tried two admins demoting each other at once, 30 bad addresses among 300 followers, and 10,000 accounts. I upgraded from two earlier releases as they were built, with pages open. In Chromium I answered, edited and took down questions that had markup, NULs and line breaks, and went Back after signing out. Only what's below went wrong.

### Bugs, worst first
6. **Signing in again lets through what was begun under an old wording.**
   - Input: at Watch, on the desk page of "Is the trail open?", Sam types the new answer "No." for Watch. His session ends, as it does 30 days after he signed in, or when he changes his password on another device. Tia then rewords it to "Is the trail closed?". He signs in at "Your session has ended", and presses "Save answer".
   - Right: that press is stopped once, as it is if his session lasts. NOTES.md says "Whatever a colleague had begun under the old wording is stopped, so that they read it again".
   - Seen: it's saved, and the public reads "Is the trail closed?" with "No.". I saw this in Chromium too. An open editor's save also goes through, and so does an open dialog's merge, which can't be undone. So does "Still holds", for words that Tia rewrote while he was signed out.
7. **A draft is put back in the form under a wording that it wasn't typed for.**
   - Input: at Watch, Sam opens the desk page of "Is the trail open?". Tia rewords it to "Is the trail closed?". He reads that, types "Yes." for Watch, and goes to Readiness without saving. She changes the wording back. He opens the question again, or reloads in place of leaving, and presses "Save answer".
   - Right: the form is empty. Of a rewording, NOTES.md says "A draft from before it isn't put back in the form, and is listed to copy".
   - Seen: the form has "Yes." with Watch ticked, and says only "You typed this earlier, and it hasn't been saved." One press saves it, and the public reads "Is the trail open?" with "Yes.". I saw this in Chromium too.
8. **"Delete" and "Still holds" aren't stopped by a change that came while another save was waiting.**
   - Input: at Watch, Sam's desk page shows "Old note." for Watch. His connection drops for five seconds, in which he presses "Save answer" on a new answer for Warning, and Tia rewrites the Watch answer to "Leave by the north road." Three seconds after it's back, he presses "Delete" on the Watch answer and confirms, or presses its "Still holds".
   - Right: he's stopped once, as he is after the same outage with no save waiting. NOTES.md says that "Still holds" is refused if the words or the level "changed after they read it", and that nobody's answer is deleted by someone who hasn't seen it.
   - Seen: Tia's answer is deleted, and the public has none. Or else the public has it as "Checked by sam". Her words can have been on his screen for three seconds at most. If Warning is recorded in place of her rewrite, "Still holds" isn't refused either.
   - "Due for a check" also has bug 1's trouble. Reword one row's question, and wait eleven minutes. Confirm another row, and then that one: it isn't refused, and leaves the list. Without the wait it's refused.
9. **Offline, the preview shows one level's board under another's tab.**
   - Input: a question has an answer for Warning alone. Open the preview, which starts at Watch. Lose the connection, and press "Warning".
   - Right: it stays on Watch, or shows no board. The preview is meant to be what the public would read at the chosen level.
   - Seen: Warning is selected, over "This question awaits an answer." and "Write an answer". With an answer for Watch alone, Warning's tab shows that one, labeled "Answer for Watch". There's the usual notice that the page couldn't be brought up to date, but nothing says that the board is still Watch's.
10. **An odd sign-in address makes the page panic.** This is slight, since the app makes no such link.
    - Input: while signed in, open /sign-in?question=..
    - Right: the board, or "That question isn't on the board."
    - Seen: a scene reports a panic, and Chromium shows an empty screen with "Something went wrong."

### For the owner to decide
These may be deliberate, but could hurt someone. I saw each one.
- **A new level's email leads to a sign-in form that doesn't show the level.** Its only link is to /following. A follower who isn't signed in on that device gets "Welcome", with no banner or answer, though both are public under "Questions".
- **A visitor who presses "Follow" and then joins isn't following.** They land on the question's page, and have to press it again. Nothing tells them so, and if they don't, they follow nothing and so get no level's email.
- **The answer for a level that has just come into force can be deleted as if it were only prepared.** At Watch, press "Delete" on the answer for Warning. Warning is recorded while the dialog is open. The dialog still lacks "The public can see it now", and the delete isn't stopped. The owner's decision on a move of the level speaks only of saving.
- **A new note at the same level mails nobody.** Watch was recorded again with "Evacuate the north side.", and the follower got no email. Nor did she when her question was reworded from "open" to "closed" above its answer.
- **A question can draw over other questions' answers.** One letter with 180 accents stacked on it ran up through the four cards above it, on a phone. Staff can take such a question down.
