# Volcano Answers

A volcano observatory's public question board. Residents ask questions and follow them. Scientists write answers, and tick the alert levels that each one holds for. When the duty officer records a new level, open pages switch to its answers, and followers get an email.

At the staff desk, scientists see what would go unanswered if the level moved one step, preview the board at any level, and reword, merge or take down questions. NOTES.md has the rules, and the decisions that the observatory should check.

## Starting it

    ADMIN_EMAIL=you@example.com ADMIN_PASSWORD=a-long-password stet run --watch

Open http://127.0.0.1:8081 and sign in. Under Staff desk, record the first level, and invite your colleagues from People. With no mail settings, each email is printed instead. This and `stet test` need Node 22.15 or later, and `stet test --scripts` needs Python 3.9 or later too.

Admins can demote or disable each other, including the first.

## What's proved
`stet prove` shows these, taking the word of Stet's store for what it saves.

- **A question has at most one answer for each level.** That's part of the saved type, and a panic stops any change that would break it. Putting an answer on a question's sheet is proved to succeed just when its levels are free, and to leave the other answers alone.
- **The public's three queries for answers give only those ticked for the latest level,** never send one with another level's banner, and give a question no answer only if it has none for that level. Fetching the right question's sheet, and choosing which questions to list, are only tested. The compiler checks that only three functions in src/access.stet open a saved sheet.
- **A level counts as missing just when no answer on the sheet holds for it.** Of the questions that it's given, the staff's list has exactly those that miss a level one step away, with the most followed first. Gathering the questions and counting their followers are only tested.
- **No mutation breaks these rules:** only staff write answers or change a question; only a duty officer or an admin records the level, in their own name; its history only grows; and nobody asks, follows or turns off mail for someone else, except that a merge moves followers.

## What's only tested
- Everything on the page, including a page that's offline, was hidden, or is reached by Back.
- That the public can't tell whether an answer has been prepared, or who asked or follows a question. The tests compare the server's replies with and without each secret.
- Saves at the same moment, saves from old screens, lost replies, crashes and restarts.
- Accounts, search, the daily limit, splitting, merging and email.
- That generated runs of edits leave the right answer showing, against a plain model.
- A board of 2,000 questions, on the built server. Its query reads every question, so it suits thousands and not millions. Many pages open at once haven't been measured.

## Reading the code
Start with src/answer_sheet.stet, src/state.stet, src/rules.stet and src/access.stet. The other files in src/ export what the screens in site/src/ call, and share/ has the levels and the topics.

The page uses Stet's look, data table, pagination, dialogs, menus, tabs, toasts, combobox and icons. The readiness list isn't a data table, since its fixed order is the point. The desk's sections are links and not tabs, since each is a screen with an address. Similar questions are links and not a combobox, since picking one leaves the form.

## Putting it online
Stet's pages are experimental.

For a hosting service, run `stet release --verify --target x86_64-linux-gnu` and then `stet deploy docker`, which adds a Dockerfile and out/backup. Ship everything in out/, and give it these settings. `stet doc DEPLOY BACKUPS` has the rest.
- HOST=0.0.0.0 serves other machines, and PORT is 8080 by default. HOSTS lists the names that people call it by, separated by commas, such as notes.example.com or a router's nas.lan or nas.fritz.box. The server refuses any other, apart from an address or a local name such as localhost.
- STET_BEHIND_PROXY=https says that a proxy in front of it handles TLS. With no proxy, as on a local network, set it to `none`. Passwords and cookies then travel unencrypted.
- DATA is the folder that it saves in, which has to be on a disk that lasts. After the first start, set DATA_THERE=1, so that it won't start empty if that disk is missing. Back it up with `out/backup --from FOLDER --to NEW_FOLDER`, and never with cp.
- ADMIN_EMAIL and ADMIN_PASSWORD add an admin. Use an address that's yours, since its mail can reset the password. If no admin can sign in, a new address adds another.
- SMTP is the mail relay's HOST:PORT, and SMTP_LOGIN is user:password@HOST if it needs a login. MAIL_FROM is the sender's address, and SITE_URL is where a mail's links lead.
