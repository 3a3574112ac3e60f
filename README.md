# No Employer Holds Sway

A steering council's spending votes, in which people who share an employer carry at most two votes between them. Members declare their employers, draft proposals and vote. The nonprofit's administrator closes each vote and records income. Visitors see the head count beside the capped count that decides it, with every ballot and the project's funds.

NOTES.md has the rules, and the questions that SPEC.md leaves open.

## Starting it

    stet build
    ADMIN_EMAIL=you@example.com ADMIN_PASSWORD=… SMTP=log tmp/main

Open http://127.0.0.1:8080, sign in, and invite the members on the People screen. `SMTP=log` prints each mail, with its link, in place of sending it. With no settings the server still starts, but has no administrator.

To work on it, use `stet run --watch`, `stet test` and `stet prove`. The first two need Node 22.15 or later.

## What's proved

The count, for any ballots (share/tally.stet and src/proposal.stet):

- Voters are grouped with just those who have the same employer on the roll. Deciding that two spellings are the same employer is only tested.
- When more than two of a group vote yes or no, they split two votes equally, with nothing rounded. Every other voter has one.
- A proposal passes exactly when its capped yes is more than its capped no.
- No employer carries more than two votes, and three unrelated members outvote one employer of any size.

The record, for every mutation (src/state.stet). These are also checked before each change is saved:

- A proposal opens with each seated member's latest declaration. Its voters, employers, words and amount never change, and it's never removed.
- Only a seated member on a proposal's roll casts or changes a ballot, and only their own.
- Only an administrator closes a vote, and the saved result is the capped count's. Only its proposer withdraws one. After either, it never changes.
- Only a member declares their own employer, and no declaration is erased.
- Only its author changes a draft.
- Only an administrator gives out seats or records income, and no income is erased.

The proofs trust Stet's store and its sign-in. They limit what can be saved, so that a fair request does get saved is only tested.

## What's only tested

- All that the page shows, including the head count, how fractions are written, the bars and the funds' totals.
- That drafts and email addresses stay private. The compiler also checks that only one function can look inside a draft.
- That someone's seat follows their account when they're disabled or change roles.
- Dates, mail, screens that are out of date, people acting at once, lost replies and crashes.
- 100 votes of a council of 30, on the built server, against Python's exact fractions (test/large_council.py).

## What it takes on trust

Nothing checks that a declaration is true, which is why they're public and permanent. Administrators can't alter a ballot or a result, but they choose who has a seat and when a vote closes. Each can demote or disable the others.

## The code

Start with share/tally.stet, which is the count, and src/state.stet, which has the data and its rules. src/access.stet says who may do what, and the screens are in site/src/.

The page uses Stet's look, data_table, combobox, dialog, menus and toasts. The roll call isn't a data_table, since each group has an explanation and each ballot a paragraph of reasons, which don't fit in columns. Stet has no part for charts, so the bars are plain CSS.

## Putting it online

Stet's pages are experimental.

For a hosting service, run `stet release --verify --target x86_64-linux-gnu` and then `stet deploy docker`, which adds a Dockerfile and out/backup. Ship everything in out/, and give it these settings. `stet doc DEPLOY BACKUPS` has the rest.
- HOST=0.0.0.0 serves other machines, and PORT is 8080 by default. HOSTS lists the names that people call it by, separated by commas, such as notes.example.com or a router's nas.lan or nas.fritz.box. The server refuses any other, apart from an address or a local name such as localhost.
- STET_BEHIND_PROXY=https says that a proxy in front of it handles TLS. With no proxy, as on a local network, set it to `none`. Passwords and cookies then travel unencrypted.
- DATA is the folder that it saves in, which has to be on a disk that lasts. After the first start, set DATA_THERE=1, so that it won't start empty if that disk is missing. Back it up with `out/backup --from FOLDER --to NEW_FOLDER`, and never with cp.
- ADMIN_EMAIL and ADMIN_PASSWORD add an admin. Use an address that's yours, since its mail can reset the password. If no admin can sign in, a new address adds another.
- SMTP is the mail relay's HOST:PORT, and SMTP_LOGIN is user:password@HOST if it needs a login. MAIL_FROM is the sender's address, and SITE_URL is where a mail's links lead.
