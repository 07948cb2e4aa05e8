# Notes

## Open questions
There are none.

## Rules that always hold
Each kind of person may also do all that's listed above them, and nothing that's listed below. Scientists, duty officers and admins are the staff.

| Who | May |
|-|-|
| A visitor | Read the level, its history, the questions, and the answers for the current level |
| A resident | Ask questions and follow them. Anyone can join as one |
| A scientist | Read, write, delete and confirm anyone's answers for every level, see what would go unanswered or is due for a check, change a question once it's asked, and invite or disable residents |
| A duty officer | Record the level. Several people can hold this role at once |
| An admin | Give out roles |

- A question has at most one answer for each level, even when two scientists save at once, and every answer holds for at least one level.
- The public never sees an answer that's meant for another level. No page, search, email or lack of an email shows that one has been prepared or checked.
- A question with no answer for the current level says that it awaits one.
- No visible page passes off an old level as current for more than 45 seconds.
- Earlier words are exactly what was saved, under their own author and time. They're never shown as the current answer, and a search never looks in them.
- Nobody overwrites, deletes, unticks or confirms a colleague's answer or change before they've been shown it.
- Nothing that was begun under one wording of a question is saved under another without a stop.
- Nobody is shown as checking words, a level or a question's wording that they hadn't read.
- The readiness list has just the questions that would be unanswered one step up or down, with the most followed first.
- The list "Due for a check" has every due answer on the board, once for each level, and no other.
- The level is recorded in the officer's own name, and never from a screen that has missed a newer record. Its history is never rewritten.
- No change gives two questions on the board the same words, even when people save at once.
- Nobody asks or follows in someone else's name, and a person counts once among a question's followers. Only a merge moves a follower, to the question that's kept. It moves them all, and loses none.
- The public can't tell who asked a question, or who follows it.

## Other rules
These add to SPEC.md and README.md. The owner has ruled on those that are marked "(decided)".

### The level
- There are four levels: Normal, Advisory, Watch and Warning (decided).
- A new server has no level, and shows no answer until one has been recorded, since guessing Normal could tell someone that the water is safe (decided).
- Recording the same level again adds to the history, which is how its note is brought up to date. A note has up to 500 characters. The public sees the last 100 records, each with its officer's name.
- A visible page checks the level every 20 seconds. If it's behind, a check takes over 10 seconds or the connection is lost, it says so until it has caught up, and folds each answer away behind a warning that it may no longer hold. That may take it about 40 seconds to notice. A tab that was hidden, or whose save has gone unanswered for a few seconds, does the same until it has checked the level. The staff's screens that show the level warn too.
- A folded answer can still be unfolded, since someone with no signal may need its directions (decided).
- A page whose script hasn't started after 30 seconds, or is turned off, can't check the level. It folds its whole screen away behind a warning, and can be unfolded.

### Questions
- A question has up to 200 characters. It's public at once, without being reviewed (decided), and whoever asks it follows it.
- A resident may add 10 questions in any 24 hours. Staff have no limit.
- Staff see who asked each question, even one that's taken down, so that they can disable an account that abuses the board. Two people may have the same name, so it links to the account.
- Lists start with the most followed, and the oldest among equals. The board has 20 questions to a page. There and on the due list, asking for a page that doesn't exist gives the nearest that does.
- A search finds the questions that have all of its words, in themselves or their public answer. It ignores capitals, accents, punctuation, words such as "the", and any word after the twelfth. Punctuation inside a word is ignored on both sides, including apostrophes, the ʻokina, and a ` or ´ that's typed for one. So "Hawaii" finds "Hawai'i", but "trailopen" doesn't find "trail open".
- Someone who is asking is offered up to four questions, whose wordings are matched as in a search. Those that have the most of the typed words come first, and then the oldest.
- A question that's taken down leaves every list, including its followers' pages, so they can't unfollow it there (decided).
- A duplicate can be merged only while it has no answers, which the merge may therefore show (decided). Its address and its wording then lead to the question that's kept.
- The readiness list includes a question that has no answer now either (decided).

### Wordings
- Two wordings are the same if they differ only in capitals, question marks, or these kinds of spacing: spaces at either end, and how many spaces of what kind stand between two words. A tab, a line break, a no-break space and U+FEFF all count as spaces, and U+200B doesn't.
- Whether there's a space at all does matter, so "Highway 11" differs from "Highway11". Question marks are taken out first, so "open ?" is the same as "open", but "open? Is" differs from "open?Is".
- Asking what's already on the board leads to the earlier question.
- Words that lead only to a taken-down question, including those of a duplicate that was merged into it, are refused whoever asks. That doesn't count toward the daily limit.
- A rewording to another question's words is refused, whether that one is on the board, taken down or merged away. The refusal quotes the question that those words lead to, says if it's taken down, and keeps what was typed. A question may change its topic, be respelled in the same words, or take the words of a duplicate that was merged into it. Words that a rewording gives up are free again.
- Data from an earlier release may have the same words twice. Staff can answer, merge, take down or reword either question, but can't put one back while its words lead to another on the board. Nor can a question take its duplicate's words while those also lead to another on the board.

### Answers
- An answer has up to 2,000 characters. Staff see who last changed it.
- If one of an answer's levels is taken, none of it is saved, and the scientist is told who has that level.
- Splitting an answer gives one of its levels a copy of its own.
- Each level of a shared answer bears the name of whoever put those words there. If Tia ticks Warning on Sam's answer for Watch, then Watch still shows Sam, and Warning shows Tia (decided).

### Stops
A colleague's change stops the next press of each form, dialog or button that rests on it, once. That press saves nothing, says what has changed, and keeps what was typed.

| This press | Is stopped by a change to |
|-|-|
| Saving a new answer, rewording, taking down | The question's wording |
| Merging | Either question's wording |
| Editing, splitting or deleting an answer | The wording, or the answer's words or levels |
| "Still holds" | The wording, the answer's words or levels, or the level in force |
| Recording the level | The latest record, even by a repeat of the level |

- A change of capitals counts. A change that has been changed back stops "Still holds", and any other press whose screen has shown it. A colleague's confirming stops nothing, and a new topic stops only a rewording. A repeat of the level doesn't stop "Still holds".
- A move of the level doesn't stop an answer from being saved. The save counts as a check made after that move, so it gets no caution (decided).
- Only the stop counts as reading a change. Time passing, saving something else, an outage, signing in again, and opening an editor and closing it never do. A screen, an editor or the Reword dialog that's opened after the change starts from it.
- Nobody is stopped by what they saved on that page. What they saved in another tab counts as a colleague's change.
- An answer that takes the place of one on the screen is stopped like a rewrite, as after a colleague's split, or their delete and new answer. So is a due row that leaves the list and comes back with other words or another wording. An answer for a level that had none isn't.
- A stopped editor shows both people's changes together, and saving again keeps both. If their ticks leave no level, nothing is saved until one is ticked. If both have typed in the same field, the form asks whose words to keep.
- If the question to keep is reworded after it's picked for a merge, the stop puts its new wording in the field.
- A new answer's draft from before a rewording isn't put back in the form, even if the wording has been changed back. It's listed to copy.
- "Still holds" can't be pressed for a second after its answer has appeared or moved in a list, since the press may have been meant for another.

### Checks
- Staff can press "Still holds" for one or several of an answer's levels, due or not.
- A level's answer is due for a check when any of these is true. "Since" goes by the order of saving, even within one millisecond.
  1. Since its check, the alert level has risen to somewhere above its level, however briefly. The first record, a repeat and a fall aren't rises.
  2. Since its check, the question has been reworded, even if it was then changed back. A new topic doesn't count, and nor does a respelling that leaves the wording the same.
  3. Its check is at least 180 days old.
  4. Its level is in force, and has run without a check for at least 30 days at Advisory, 7 days at Watch or 24 hours at Warning. That counts from the check or from when the level last came into force, whichever is later. A repeat doesn't restart it.
- In data from before there were checks, a level's check is the name and time that it shows, and no rewording counts. A rise in that data is since the check unless its time is earlier.
- "Due for a check" shows each row's question, level, full answer, last check and every reason. The level in force comes first, then those one step away, then the rest. Within each group the most followed come first, then the oldest question, then the calmer level. It can be narrowed to one level. An open list gains a newly due answer within a minute.
- A question's desk page shows each level's last check, and why it's due if it is. The readiness totals, and the officer's choices and confirmation, count each level's due answers.
- A due answer stays on show, and counts as answered. The caution for reason 1 reads "The level has been higher since this answer was last checked."
- When a rewording hides "Checked by" from the public, staff still see the check, marked as made before a rewording (decided).

### Earlier words
- An answer is on show while it's ticked for the level in force. Any change to its words is a rewrite, even one space. A rewrite while it isn't on show leaves no earlier words, even if that save puts it on show.
- A level that's ticked afresh has none (decided), even if it had some before it was unticked. Otherwise the public could tell that the answer had lived on at another level.
- The question's own page has them under the answer, in a fold that's closed at first: "What this answer said before". It has the line "This has been replaced.", and no caution, "Checked by" or level's color. When the page folds the answer away as possibly out of date, this goes inside that fold.
- Staff don't see them at the desk. They go when their answer is deleted, so to remove them after a split, staff delete every part (decided).
- Data from before they were kept has none until the next rewrite.

### Mail
- Followers get an email when the level changes, and when a question's public answer is added, changed or withdrawn, unless they've turned that off. It has only a link, since it may be read after the level has changed again.
- Those whom a merge mails get the usual email about the kept question's answer. A take-down or a putting back sends none.
