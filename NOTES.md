# Notes

## Open questions
There are none.

## Rules that always hold
Each kind of person may also do all that's listed above them. Scientists, duty officers and admins are the staff.

| Who | May |
|-|-|
| A visitor | Read the level, its history, the questions, and the answers for the current level |
| A resident | Ask questions and follow them. Anyone can join as one |
| A scientist | Read, write and confirm the answers for every level, see what would go unanswered or is due for a check, tidy the questions, and invite or disable residents |
| A duty officer | Record the level |
| An admin | Give out roles |

- A question has at most one answer for each level, even when two scientists save at once.
- The public never sees an answer that's meant for another level, and can't tell whether one has been prepared.
- No email, or lack of one, shows that an answer is prepared for another level.
- A search never looks in another level's answer, or in earlier words.
- Earlier words are exactly what was saved, under their own author and time.
- Earlier words are never shown as the current answer.
- No visible page passes off an old level as current for more than 45 seconds.
- A question with no answer for the current level says that it awaits one.
- Only staff write answers, and every answer holds for at least one level.
- Nobody's answer is overwritten or deleted by someone who hasn't seen it.
- Nothing that was begun under one wording of a question is saved under another without a stop.
- Nobody deletes, unticks or confirms a colleague's change before they've been shown it.
- Staff's list has just the questions that would be unanswered one step up or down, with the most followed first.
- Nobody is shown as checking words, a level or a question's wording that they hadn't read.
- The list "Due for a check" has every due answer on the board, once for each level, and no other.
- Checking one level changes nothing that the public sees at another.
- Only a duty officer or an admin records the level, in their own name, and never from a screen that has missed a newer record.
- The level's history is never rewritten.
- Only staff change a question once it has been asked.
- No change gives two questions on the board the same words, even when people save at once.
- Nobody asks or follows in someone else's name, and a person counts once among a question's followers. Only a merge moves a follower, to the question that's kept. It moves them all, and loses none.
- The public can't tell who asked a question, or who follows it.

## Other rules
- Recording the same level again adds to the history, which is how its note is brought up to date. The public sees the last 100 records, each with its officer's name.
- A visible page checks the level every 20 seconds. If it's behind, or a check takes over 10 seconds, it warns and folds its answers as in an outage, until it has caught up. The staff's screens that show the level warn too.
- A page whose script hasn't started after 30 seconds, or is turned off, can't check the level. It folds its whole screen away behind a warning, and can be unfolded.
- A question has up to 200 characters, an answer up to 2,000, and a level's note up to 500.
- A resident may add 10 questions in any 24 hours. Staff have no limit.
- Two wordings are the same if they differ only in capitals, spacing and question marks. Asking what's already on the board leads to the earlier question.
- Words that lead only to a taken-down question, including those of a duplicate that was merged into it, are refused whoever asks. Nothing is saved, and it doesn't count toward the daily limit.
- A rewording to another question's words is refused, whether that one is on the board, taken down or merged away. The refusal quotes the question that those words lead to, says if it's taken down, and keeps what was typed. A question may change its own capitals, spacing or topic, or take the words of a duplicate that was merged into it. Words that a rewording gives up are free again.
- Data from an earlier release may have the same words twice. Staff can answer, merge, take down or reword either question, but can't put one back while its words lead to another on the board. Nor can a question take its duplicate's words while those also lead to another on the board.
- Whoever asks a question follows it. Lists start with the most followed, and the oldest among equals.
- The board has 20 questions to a page. A search finds those that have all of its words in the question or its public answer. It ignores punctuation, words such as "the", and any after the twelfth. Punctuation inside a word is ignored on both sides, including apostrophes, the ʻokina, and a ` or ´ that's typed for one. So "Hawaii" finds "Hawai'i", but "trailopen" doesn't find "trail open". The suggestions for someone who is asking match in the same way.
- Any scientist may edit or delete any answer. Staff see who last changed it. The author and time of writing that the public sees change only with the current level's words.
- If a colleague changes an answer's words or levels after someone has opened its editor, their next save is stopped once, and the editor shows both changes together. Saving again keeps both. Ticks are put together level by level, for unticking too: each level is as whoever switched it left it. If that leaves no level, nothing is saved until they tick one.
- If one of an answer's levels is taken, none of it is saved, and the scientist is told who has that level.
- Splitting an answer gives one of its levels a copy of its own, and changes nothing that the public sees.
- A question that's taken down leaves every list, and keeps its answers and followers in case it's put back. Nobody can change those answers meanwhile.
- A reworded question keeps its answers. Whatever a colleague had begun under the old wording is stopped, so that they read it again: an answer, a delete, a rewording, a take-down or a merge either way. A draft from before it isn't put back in the form, even if the wording has been changed back, and is listed to copy.
- A duplicate can be merged only while it has no answers. Its address and its wording then lead to the question that's kept. A merge can't be undone.
- Followers get an email when the level changes, and when a question's public answer is added, changed or withdrawn, unless they've turned that off. It has only a link, since it may be read after the level has changed again.
- Someone who follows a taken-down question still gets the level's email, once.
- If the kept question has a public answer at the moment of a merge, each follower who was moved and didn't already follow it gets the usual email about it. Otherwise a merge sends none, and nor does a take-down or a putting back.
- Staff see who asked each question, even one that's taken down, so that they can disable an account that abuses the board. Two people may have the same name, so it links to the account.

### Stops
- A colleague's change stops the next press of each form, dialog or button that rests on it, once. That press saves nothing, says what has changed, and keeps what was typed. If both have typed in the same field, the form also asks whose words to keep.
- Only that stop counts as reading the change. Time passing, saving something else, an outage, signing in again, and opening an editor and closing it never do. A screen, an editor or the Reword dialog that's opened after the change starts from it.
- Nobody is stopped by what they saved on that page. What they saved in another tab counts as a colleague's change.
- An answer that takes the place of one on the screen is stopped like a rewrite, as after a colleague's split, or their delete and new answer. So is a due row that leaves the list and comes back with other words or another wording. An answer for a level that had none isn't.
- If the question to keep is reworded after it's picked for a merge, the stop puts its new wording in the field.

### Checks
- Each level of an answer has its own last check: who, and when. Adding an answer or changing its words checks all its levels. Ticking a further level checks only that one, and a split changes no check.
- Staff can press "Still holds" for one or several of an answer's levels, due or not. That confirms just those, changes no author or time of writing, and sends no email.
- It's refused, and they're shown what's new, if the answer's words or levels, the question's wording or the level in force changed after they read it, even if that has changed back. A change of capitals stops it too, as it does any other decision. A colleague's confirming, a new topic or a repeat of the level doesn't. It's also refused for a question that's off the board.
- A level's answer is due for a check when any of these is true. "Since" goes by the order of saving, even within one millisecond.
  1. Since its check, the alert level has risen to somewhere above its level, however briefly. The first record, a repeat and a fall aren't rises.
  2. Since its check, the question has been reworded, even if it was then changed back. A change of topic, capitals, spacing or question marks doesn't count.
  3. Its check is at least 180 days old.
  4. Its level is in force, and has run without a check for at least 30 days at Advisory, 7 days at Watch or 24 hours at Warning. That counts from the check or from when the level last came into force, whichever is later. A repeat doesn't restart it.
- In data from before there were checks, a level's check is the name and time that it shows, and no rewording counts. A rise in that data is since the check unless its time is earlier.
- "Due for a check" shows each row's question, level, full answer, last check and every reason. The level in force comes first, then those one step away, then the rest. Within each group the most followed come first, then the oldest question, then the calmer level. It can be narrowed to one level, and has 20 rows to a page. An open list gains a newly due answer within a minute.
- "Still holds" can't be pressed for a second after its answer has appeared or moved in a list, since the press may have been meant for another.
- A question's desk page shows each level's last check, and why it's due if it is. The readiness totals, and the officer's choices and confirmation, count each level's due answers. A due answer still counts as answered.
- A due answer stays on show. If it has been confirmed since it was written, the public sees "Checked by Tia" and the time. A rewording that makes it due hides that, unless the question is put back exactly as she read it. If reason 1 applies, they see "The level has been higher since this answer was last checked." They're shown no other reason. The staff's preview shows the same.

### Earlier words
- An answer is on show while it's ticked for the level in force. A save that changes its words then, however slightly, keeps the words that it replaces, and drops any older ones. A rewrite while it isn't on show leaves it with none, even if that save puts it on show.
- Each level that was ticked both before and after that save keeps them, under the name and time that this level bore. A level that's ticked afresh has none, even if it had some before it was unticked. Otherwise the public could tell that the answer had lived on at another level.
- The question's own page has them under the answer, in a fold that's closed at first: "What this answer said before". It has the line "This has been replaced.", and no caution, "Checked by" or level's color. When the page folds the answer away as possibly out of date, this goes inside that fold.
- No list, preview or email has them, and a search doesn't look in them.
- Confirming, saving unchanged, ticking or unticking another level, splitting, rewording, taking down and putting back all leave a level's earlier words as they are.
- Deleting an answer deletes its earlier words. Data from before they were kept has none until the next rewrite.

### Decided by the owner
- Earlier words never show at a level that they weren't ticked for. If Tia rewrites an answer for Watch, and Warning is ticked in that save or later, then Warning has no fold.
- Staff don't see earlier words at the desk. After a split each part has its own copy, so to remove them they delete every part.
- A rewording hides "Checked by" from the public. Staff still see the check, marked as made before a rewording.
- A move of the level doesn't stop an answer from being saved, as it does "Still holds". The save counts as a check made after that move, so it gets no caution.
- Nobody needs to unfollow a taken-down question. It isn't on their page, and brings them each level's email until they turn mail off.
- It doesn't matter that a reply takes about 2 microseconds longer when long answers are prepared.
- There are four levels: Normal, Advisory, Watch and Warning. The observatory should read their descriptions in share/levels.stet before it goes live.
- A new server has no level, and shows no answer until one has been recorded. Guessing Normal could tell someone that the water is safe.
- "Would go unanswered" covers every question that lacks an answer one step up or one step down, even if it has none now either.
- The duty officer may write answers, and several people can hold the role at once.
- A page that has lost its connection can't know the level, which it may take about 40 seconds to notice. It then says so, and folds each answer away behind a warning that it may no longer hold. So does a tab that was hidden, or whose save has gone unanswered for a few seconds, until it has checked the level. Answers can still be unfolded, since someone with no signal may need their directions.
- Each level of a shared answer bears the name of whoever put those words there. If Tia ticks Warning on Sam's answer for Watch, then Watch still shows Sam, and Warning shows Tia.
- A merge may show that the duplicate had no answers, since only such a question can be merged. It shows nothing of what's prepared for the one that's kept.
- Questions aren't checked before they appear. They're public at once, and staff can take one down.
