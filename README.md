# Volcano Answers

This is a volcano observatory's public question board. Residents ask things such as whether the summit trail is open, and the right answer depends on the alert level. So scientists write their answers ahead of time, and tick the levels that each one holds for. When the duty officer records a new level, every open page switches to that level's answers, and those who follow a question get an email. The public never sees an answer that's meant for another level.

At the staff desk, scientists can see which questions would go unanswered if the level moved one step, preview the board at any level, and reword, merge or take down questions. The desk also lists the answers that are due for a check, such as those from before the level last rose, so that a scientist can say that each still holds. When a public answer is rewritten, its question's page keeps the earlier words in a fold.

SPEC.md is the owner's brief, and NOTES.md has the rules in full.

## Trying it
You need Stet, and Node 22.15 or later. Start the server from this folder:

    ADMIN_EMAIL=you@example.com ADMIN_PASSWORD=a-long-password stet run --watch

The board starts empty, with one admin, who may do everyone's job. These steps take it from there to an answer that changes with the level.

1. Open http://127.0.0.1:8081, and press **Sign in**. Sign in as `you@example.com`, with the password `a-long-password`.
2. Press **Staff desk**, and then **Record the level**. Pick **Normal**, press **Record this level**, and confirm with **Record Normal**.
3. Press **Questions**, and then **Ask a question**. Type `Is the summit trail open?`, and press **Ask the observatory**.
4. Press **Answers for every level**. Under **New answer**, type `Yes, all day.`, tick **Normal**, and press **Save answer**.
5. In the same form, type `No. Keep off the mountain.`, tick **Warning**, and press **Save answer**.
6. Open http://127.0.0.1:8081 in a private window, where you're a visitor. The question has the answer "Yes, all day.", and there's no sign of the other one.
7. Back in the first window, press **Record the level**. Pick **Warning**, press **Record this level**, and confirm with **Record Warning**.

The visitor's page now shows Warning and "No. Keep off the mountain.", without being reloaded. If you go on to record Watch, which has no answer, it says "This question awaits an answer."

To bring in scientists and duty officers, invite them from **People** at the staff desk. Until mail is set up, the server prints each email instead of sending it. Admins can demote or disable each other, including the first.

## What's proved
A few words have a special sense here. A level's **check** says who last vouched for its answer and when, by writing it or by pressing "Still holds". The **caution** is a line under a public answer, which says that the level has been higher since that check. A **split** gives one of an answer's levels a copy of its own. A **stop** is a press that saves nothing and shows a colleague's change instead.

`stet prove` shows that the rules below hold for every input, except for the parts that are called only tested. These limits apply to them all:
- The proofs stop at what the server saves and replies. What the page shows and sends is only tested, apart from how it puts ticks together. "Known limits" below has cases where it's wrong.
- They say what a request does if it's accepted. That a fair request is accepted is only tested.
- They trust Stet's store, and don't show that what an earlier release saved keeps the rules.
- Which wordings count as the same is only tested. So is that ids are given out in the order of asking, which is what "oldest" goes by.

### Writing answers
- **A question has at most one answer for each level.** Any change that would break that is refused. An answer can take its levels just when they're free, and leaves the other answers alone.
- **A scientist's words reach just the levels that they ticked.** A new answer replaces nobody's. An edit or a delete has to name the saved words and levels, and changes nothing that other answers show. A split changes nothing that any level shows.
- **A level's author and time of writing change only with its words.**
- **Nothing is decided under an old wording.** The proved part is that a request has to name the question's current wording to add, edit, split, confirm or delete an answer, or to take down or merge a question. That doesn't show that the person read it. That the page stops them once before it sends a new wording is only tested.
- **When two people's ticks are put together, each level is as whoever switched it left it.** That the editor does this with the right ticks, shows them and saves them is only tested.

### What the public sees
- **The level that an officer records comes into force,** and only if their request names the latest record. The page that lists the levels and their history is only tested.
- **The board, a question's page and a follower's page give only the answers for the level in force.** Each answer is under its own question, which is on the board, and never under another level's banner. A question is given no answer only if it has none for that level. The author and time that are sent with an answer are only tested, and so is which questions are picked, and in what order.
- **Those pages, and the suggestions for someone who is asking, give away nothing about other levels' answers.** Their replies and refusals are the same whatever is prepared, edited, split, confirmed or deleted for another level. So is the list of those whom a merge mails. The public's other calls, the rest of the mail and an open page's updates are only tested. A reply does take about 2 microseconds longer when long answers are prepared, which the owner has decided doesn't matter.
- **An answer has the caution just when the level has risen above its own since its check.** It has "Checked by", with the checker's name and time, just when that check was a "Still holds" and the question hasn't been reworded since, or is back exactly as it was. That the public is sent no other reason, and that the preview shows the same, are only tested.

### Earlier words
- **Earlier words are exactly what a level said before, under the name and time that it bore.** A rewrite drops any older ones. It keeps the words that it replaces just if the answer was on show, and just for the levels that were ticked both before and after. A new answer and a newly ticked level have none.
- **A level's earlier words stay for as long as its words do.** So after a split, deleting one part leaves the other part's copy.
- **A question's page is sent just the earlier words for the level in force,** apart from its answer and never without one. The board, its search and a follower's page are the same whatever an answer said before. That the preview and the mail have none is only tested.

### The staff's lists and checks
- **The readiness list has exactly the questions on the board that lack an answer one step from the level in force.** Each is there once, with its true count of followers and the levels that it lacks. The most followed come first, and then the oldest.
- **Each level's check is its checker's own.** Adding an answer or changing its words checks all its levels, a further tick checks just that one, and a split changes no check. Nobody can make a check in another's name, or for another time or wording.
- **"Still holds" confirms only what was read.** The request has to name the current wording, words and levels of a question on the board, and the level mustn't have moved since. It then changes only the chosen levels' checks, and sends followers no mail. A rewording that was changed back stops it too. That the same goes for an edit of the answer, and what a refusal says, are only tested.
- **"Due for a check" has every due answer on the board, once for each level, and no other.** NOTES.md gives the four reasons and the order, and each page is the next 20 rows. A row has the saved wording and words, and just the reasons that apply. Each level's count is the size of its list. The name and time of a row's last check, and what a question's desk page says is due, are only tested.

### Tidying
- **Tidying loses no follower and no answer.** Rewording, taking down and putting back change neither. That those three do their own jobs, such as hiding a question that's taken down, is only tested.
- **After a merge, everyone who followed either question follows the one that was picked,** and nobody stays on the duplicate. A merge is into a question on the board, and can't be undone.
- **No change gives two questions on the board the same words,** and no question is added in the words of another, even one that's taken down or merged away. Twins that an earlier release saved may stay. That a rewording can't take the words of a question that's off the board is only tested.

### Mail
Nothing proves that an email goes out. That a change sets off its mail, that each person gets one, and that their choice about mail is saved and looked up rightly, are only tested.
- **A new level's mail is meant for every follower who wants mail,** whatever has become of their questions. A merge's is meant for just the kept question's new followers who want it, and for nobody unless it has a public answer.
- **A follower's choice is looked up before each try at sending,** and nothing is sent if it's found to be off.

### Who may change what
- **Only staff write answers or change a question,** and a question's answers don't change while it's off the board.
- **Only a duty officer or an admin records the level,** in their own name, and its history only grows.
- **Nobody asks, follows, unfollows or turns off mail for someone else,** except that a merge moves followers.

The compiler also checks that only four functions in src/access.stet, and the rules on changes, can read saved answers, and that the page never uses `calls.deciding_on`, which forgets unread changes.

## What's checked at run time
On every save, the server checks that only staff set someone else's name, that a new answer's number isn't in use, that an answer has at least one level, and that no text is over its limit. It also checks the proved rules on changes again.

## What's only tested
`stet test` runs the tests, most of which are scenes that open the real page on a simulated network. `stet test --scripts` also runs the built server. That needs Python 3.9 or later, and uses Chromium if it's there.

- **The page** is tested in ordinary use, after it was hidden, when it's reached by Back, and during an outage (src/outages.tests). The example above is a scene too (src/readme.tests).
- **A colleague's change stops what rests on it just once.** The tests in src/stops try each form, dialog and button with each kind of change, through a sign-in, an outage, a hidden tab or another save, and several of them with the person's own changes. They also try each way for two people to tick and untick, and one scientist rewriting an answer while another ticks a further level.
- **No visible page passes off an old level for more than 45 seconds.** Every screen that shows the level is tried against a fake server that holds up its updates (site/src/connection.tests), and a page whose script never starts is tried in Chromium (test/unstarted_page.py).
- **The public can't tell who asked or follows a question, or a member's email address.** The tests compare the server's replies with and without each secret, as they do for each way of preparing an answer.
- **The board, the followers' pages, the staff's lists, the checks, the earlier words and the mail match a plain model.** That's tried on generated runs with several questions and people, rewordings, merges, take-downs, confirmings, months that pass, and restarts (src/model.tests).
- **Saves at the same moment end as they would in turns.** Three generated moves are made at once (src/races.tests). On the built server, eight saves race for one level, for one wording or to rewrite one answer. These try some hundreds of orders, and not all.
- **Data from an earlier release still opens,** whether it has the same words twice (src/wordings.tests), no checks (src/older_checks.tests) or no earlier words (src/older_rewrites.tests).
- **A search finds what NOTES.md says.** That's tried on generated words and punctuation, and against a plain model (src/search.tests).
- **A board of 2,000 questions works** on the built server, with all its 7,000 answers due (test/large_board.py).

Other tests cover lost replies, crashes, a failing disk, accounts, who may read the staff's screens, the daily limit, what a rewording saves, and the rest of email.

## Known limits
These are bugs:
- After a backup is restored, a page that was already open may go on folding the current answer away as out of date, until it's reloaded.
- Leaving a space out of a question, or adding an invisible one (U+200B), makes a different wording. So "Is Highway 11 open?" and "Is Highway11 open?" can both be on the board, and a question that was taken down can be asked again that way.
- If the connection is lost, picking another level in the preview leaves the previous level's board under the new level's tab.
- Opening `/sign-in?question=..` while signed in gives "Something went wrong." The app makes no such link.

These follow from how the board works, and could surprise someone:
- An answer that's saved as a draft for another level is public at once if that level comes into force while the save is on its way.
- If a level comes into force while the dialog to delete its answer is open, the dialog doesn't say that the answer is now public, and the delete goes ahead.
- An email that the relay refuses with code 550 or 552, as for a full mailbox or a spent quota, isn't tried again. Only the server's log says so.
- Nobody is mailed about a new note at the same level, or about a rewording of their question.
- The email about a new level links to the follower's own page. Someone who isn't signed in gets a sign-in form there, which doesn't show the level.
- A visitor who presses "Follow" and then joins has to press it again, and isn't told so.
- A deleted answer's words can stay in the server's data folder, as well as in backups.
- A question with many accents stacked on one letter can draw over other questions' answers, until staff take it down.

## How large a board
**Keep the board to a few hundred questions, and treat 2,000 as the most.** Every open search is run again after each save, so the cost is the number of searches times the text on the board. A larger board needs a search index. One stranger could open hundreds of searches and keep visitors out, so limit the connections for each address at the proxy.

With 2,000 questions that each have four answers of 2,000 characters, a search takes about 10 ms in English, and 80 to 100 ms in Japanese, since text that isn't ASCII is slower. A page of "Due for a check" takes 10 to 25 ms, and so do its counts. While either is open, it's also run every two seconds. If every answer has earlier words, an English search takes about 17 ms, and the due list about 28 ms.

slow/busy_board.py measures how soon a new level reaches 3,000 simulated pages, and 20 real tabs that each have a search. In the rows marked busy, someone also saves every second. These figures are from one run, and the last two rows vary a lot.

| Questions, and characters in an answer | Simulated pages with a search | Cores | Half of them have the new level | All of them do | Real tabs that warned |
|-|-|-|-|-|-|
| 300, 400 | 600 | 4 | 0.5 s | 1.0 s | 0 |
| 300, 400, busy | 600 | 4 | 0.4 s | 0.6 s | 0 |
| 2,000, 2,000 | None | 4 | 0.8 s | 1.8 s | 0 |
| 2,000, 2,000 | 600 | 4 | 0.9 s | 1.9 s | 0 |
| 2,000, 2,000, busy | 600 | 4 | 1.1 s | 2.2 s | 0 |
| 2,000, 2,000 in Japanese, busy | 600 | 4 | 0.7 s | 33 s | 17 |
| The same | 600 | 1 | 0.5 s | 46 s | 20 |

A page that's behind warns and folds its answers away. No real tab showed the old level as current after 2 seconds.

## Reading the code
The server is in src/, the page is in site/src/, and what they both use is in share/. AGENTS.md has the habits to keep when you change them.

| To learn | Read |
|-|-|
| What's saved, and the rules on every change | src/answer_sheet.stet, src/state.stet and src/rules.stet |
| Who may see and do what | src/access.stet, and src/privacy.stet for the proofs |
| How answers are written, and shown at the desk | src/answers.stet and src/workbench.stet |
| "Still holds", when an answer is due, and the list of those that are | src/checks.stet, src/due_rules.stet and src/due_list.stet |
| What a search finds, and when two wordings are the same | src/search.stet and src/wordings.stet |
| When a press is stopped | share/as_read.stet, and then site/src/stops/unread_changes.stet |
| The levels, the topics, and the time limits on a check | share/levels.stet, share/topics.stet and share/reasons.stet |

The page uses Stet's look, data table, pagination, dialogs, menus, tabs, toasts, combobox and icons. The readiness list and "Due for a check" aren't data tables, since their fixed order is the point, and a due answer has to be read in full. The desk's sections are links and not tabs, since each is a screen with an address. Similar questions are links and not a combobox, since picking one leaves the form.

## Putting it online
Stet's pages are experimental. Before the board goes live, the observatory should read the levels' descriptions in share/levels.stet.

Take a backup before you upgrade, since an earlier release may not start on data that a later one has saved. After an upgrade, a desk page that was left open may ask to be reloaded.

For a hosting service, run `stet release --verify --target x86_64-linux-gnu` and then `stet deploy docker`, which adds a Dockerfile and out/backup. Ship everything in out/, and give it these settings. `stet doc DEPLOY BACKUPS` has the rest.
- HOST=0.0.0.0 serves other machines, and PORT is 8080 by default. HOSTS lists the names that people call it by, separated by commas, such as notes.example.com or a router's nas.lan or nas.fritz.box. The server refuses any other, apart from an address or a local name such as localhost.
- STET_BEHIND_PROXY=https says that a proxy in front of it handles TLS. With no proxy, as on a local network, set it to `none`. Passwords and cookies then travel unencrypted.
- DATA is the folder that it saves in, which has to be on a disk that lasts. After the first start, set DATA_THERE=1, so that it won't start empty if that disk is missing. Back it up with `out/backup --from FOLDER --to NEW_FOLDER`, and never with cp.
- ADMIN_EMAIL and ADMIN_PASSWORD add an admin. Use an address that's yours, since its mail can reset the password. If no admin can sign in, a new address adds another.
- SMTP is the mail relay's HOST:PORT, and SMTP_LOGIN is user:password@HOST if it needs a login. MAIL_FROM is the sender's address, and SITE_URL is where a mail's links lead.
