# No Employer Holds Sway

This is a web app in which a software project's steering council votes on how to spend its money. It keeps any one employer from controlling those votes: however many members an employer has on the council, they carry at most two votes between them.

Members say who employs them, propose spending and vote. An administrator from the nonprofit that holds the money invites them, records income and closes each vote. Anyone can see every ballot without signing in.

Each vote is counted twice. The **head count** gives every voter one vote. The **capped count** decides the result, and in it, more than two voters from one employer split two votes equally. Someone who abstains or stays away takes no share. A proposal passes if enough members took part and its capped yes is more than its capped no.

## Holding a vote

In this example, three colleagues vote for a proposal, and two other members vote against it.

Build the server and start it, from the top of this project:

    stet build
    DATA=tmp/example ADMIN_EMAIL=admin@example.com ADMIN_PASSWORD=a-long-password SMTP=log tmp/main

That adds an administrator, and saves the data in tmp/example. `SMTP=log` prints each mail in the terminal in place of sending it. Leave the server running, and open http://127.0.0.1:8080.

You'll play the administrator and these five members. To change from one person to the next, choose **Sign out** in the menu at the top right, and then **Sign in**.

| Name | Email | Employer | Ballot |
|-|-|-|-|
| Ana | ana@example.com | Acme | Yes |
| Ben | ben@example.com | Acme | Yes |
| Cy | cy@example.com | Acme | Yes |
| Di | di@example.com | Birch | No |
| Eve | eve@example.com | Cedar | No |

1. Sign in as admin@example.com, with the password `a-long-password`. On the **People** screen, enter each member's name and email, and press **Invite**. The terminal prints a link for each of them.
2. For each member, open their link, set a password and sign in. On the **Council** screen, enter their employer and press **Declare**.
3. As Ana, press **Propose spending**. Enter the title `Sprint` and the amount `500`, and press **Save and review**. Then press **Open the vote**.
4. As each member, open **Sprint** from the **Votes** screen, choose their ballot and press **Cast your ballot**.
5. As the administrator, open **Sprint**. Press **Close the vote**, and then **Close it for good**.

The proposal's page now shows both counts:

| | Yes | No |
|-|-|-|
| Head count | 3 | 2 |
| Capped count | 2 | 2 |

Under them it says "It tied, and so failed. The cap makes the difference: by head count it would pass." Ana, Ben and Cy each carried 2/3 of a vote.

Press Ctrl-C to stop the server. To start the example again, delete tmp/example.

Three more things can affect a vote. The app's Rules screen explains them, and NOTES.md has the fine points.

- A proposal can name who gets the money. A member is **recused**, and can't vote, if it pays them, or pays anyone who was their declared employer in the 365 days before it opened.
- A vote needs a **quorum**. More than half of those who could vote when it opened have to cast a ballot, counting two at most from any employer, and the ballots can't all come from one employer or one member.
- An administrator can **link** two names, such as "Cal" and "UC Berkeley", so that they count as one employer.

## What's proved and what's only tested

Stet proves these for every input:

- No employer carries more than two votes, and a vote's result follows exactly from its capped count and its quorum.
- Nobody votes on a proposal whose named payee is themselves, or was their declared employer in the 365 days before it opened. Nobody can cast or change another's ballot.
- A proposal's voters and their employers never change once it has opened, and nothing about it changes once it has ended.
- The figures that the server gives for a vote come from its ballots, and the funds add up.

These are only tested:

- Which spellings count as the same employer, and which names are refused.
- What the screens draw, and what the mail says.
- Dates, crashes, people acting at once, and data from earlier releases.

Nothing can check that a declaration, a payee or a link is true, as the next section explains. "The checks in detail", at the end, has the full lists.

## What it takes on trust

The app can't know that a payee was left out or misnamed. A proposal that names none, or names a subsidiary, an abbreviation or a member as if they were an organization, doesn't recuse the people that it should. Its page shows what was named, so that voters can object.

The app can't know whether a link is true, or that one is missing. A false link caps or recuses people who aren't colleagues, and a missing one lets colleagues escape both. So an administrator can sway a vote by making or removing a link before it opens, which is why each is on the public record for good. Mending a link only helps the proposals that open afterward.

Nothing checks that a declaration is true, which is why they're public and permanent. Administrators can't alter a ballot or a saved result. But they choose who has a seat, even during a vote, and when it closes, which can decide it. That's why both are on the public record, though an invitation leaves no entry. Each administrator can demote or disable the others. Nothing checks that two accounts are two people, so an administrator on a roll could invite another address of their own to close that vote.

Names can still mislead:

- Some look-alikes can still get a cap of their own, and recuse nobody as a payee. Examples are "lntel" with a small L, a word that's wholly in Greek or Cyrillic, a letter from some other alphabet, and a linked group's heading with its spaces left out. An administrator who notices can link the names for later votes.
- People's names that only look alike are still accepted, such as "Olga" and "0lga", or one with a hidden character. So the record can seem to name someone else.
- A declaration that was saved before its name was refused keeps any cap of its own, and that name can't be given in a link. Its member can declare again.
- Unrelated employers whose names match, such as "Merck KGaA" and "Merck & Co., Inc.", can't be parted. Their people share a cap, and a payment to one recuses both.
- "Studio A S.A." is the employer "Studio", since its last three letters spell the company ending "ASA". So it doesn't match "Studio A" until the two are linked. The same goes for any single letter that makes a longer ending, as in "Fund L L.P.". "Studio A, S.A." and "Studio A SA" do match "Studio A".
- Some ways of saying "no employer", such as "Not affiliated" or "Sole trader", are taken as an employer, so those who type the same one share a cap.

These can change a result too, and are allowed:

- The cap uses the declarations as a proposal opens, and doesn't look back as recusal does. So colleagues can escape it by declaring something else just for an opening.
- An administrator can take seats away, or make or remove a link, just for an opening. The Council screen lists that, but the proposal's page has no entry for it.
- A no or an abstention can supply the quorum that passes a proposal, and a ballot can't be withdrawn from the turnout.
- A vote can be closed as soon as it has a quorum, however long before its date. Its page then no longer shows that date.

The funds have two limits. Open votes that would only overspend together carry no warning, and the ledger doesn't say who struck out an income, or when.

## Putting it online

Stet's pages are experimental.

For a hosting service, run `stet release --verify --target x86_64-linux-gnu` and then `stet deploy docker`, which adds a Dockerfile and out/backup. Ship everything in out/, and give it these settings. `stet doc DEPLOY BACKUPS` has the rest.
- HOST=0.0.0.0 serves other machines, and PORT is 8080 by default. HOSTS lists the names that people call it by, separated by commas, such as notes.example.com or a router's nas.lan or nas.fritz.box. The server refuses any other, apart from an address or a local name such as localhost.
- STET_BEHIND_PROXY=https says that a proxy in front of it handles TLS. With no proxy, as on a local network, set it to `none`. Passwords and cookies then travel unencrypted.
- DATA is the folder that it saves in, which has to be on a disk that lasts. After the first start, set DATA_THERE=1, so that it won't start empty if that disk is missing. Back it up with `out/backup --from FOLDER --to NEW_FOLDER`, and never with cp.
- ADMIN_EMAIL and ADMIN_PASSWORD add an admin, and without them a new server has none. Use an address that's yours, since its mail can reset the password. If no admin can sign in, a new address adds another, under the first free name of "Administrator", "Administrator 2" and so on.
- SMTP is the mail relay's HOST:PORT, and SMTP_LOGIN is user:password@HOST if it needs a login. MAIL_FROM is the sender's address, and SITE_URL is where a mail's links lead.

## Working on the code

Use `stet run --watch`, `stet test` and `stet prove`. The first two need Node 22.15 or later. AGENTS.md has the habits to keep.

| To find | Read |
|-|-|
| The count and the quorum | share/tally.stet and share/quorum.stet |
| Who is recused | src/conflicts.stet |
| Which names are one employer | src/matching.stet for spellings, and src/chains.stet for links |
| Which names are refused | src/objections.stet |
| Who may do what | src/access.stet |
| The saved data, and the rules for changing it | src/state.stet and src/rules.stet |
| The screens | site/src/ |
| The helpers that tests share | src/helpers/ |

The page uses Stet's look, data_table, combobox, dialog, menus and toasts. The roll call isn't a data_table, since each group has an explanation and each ballot a paragraph of reasons, which don't fit in columns. Nor are the links or the changes of seat, which are sentences in a fixed order, like the declarations. Stet has no part for charts, so the bars are plain CSS.

## The checks in detail

### What's proved

Here, people share an employer if the names that they declared match in spelling or are linked. Colleagues whose names do neither count as unrelated. A group is one employer's people, or one member who has none. A proposal's roll is the members who had a seat and a declaration when it opened.

The count, for any ballots (share/tally.stet and src/proposal.stet):

- Two voters are in one group just if they shared an employer when the proposal opened. Each yes or no is counted once.
- When more than two of a group vote yes or no, they split two votes equally, with nothing rounded. Every other voter has one.
- A proposal passes exactly when its capped yes is more than its capped no, and it has a quorum or opened before one was required.
- No employer carries more than two votes, and three unrelated members outvote one employer of any size.

The quorum, for any ballots (share/quorum.stet and src/proposal.stet):

- The votes in play are those on the roll who aren't recused, and turnout is those who have cast a ballot. Both count two at most from one group. No ballot or ending changes the votes in play.
- A vote that needs a quorum ends as "No quorum" exactly when it's closed with a turnout of half the votes in play or less, or with ballots from fewer than two groups. So one employer's ballots alone never pass it.

Links (src/chains.stet, src/conflicts.stet, src/changes.stet and src/links.stet):

- Two names are one employer just if their spellings match, or a chain of the links that stand leads from one to the other.
- A proposal's cap and quorum use the links that stand as it opens.
- Someone who would be recused with no links is recused whatever is linked. A recusal that rests on a link needs that link to stand at the opening.
- Making or removing a link changes no declaration, proposal or other link.

The record, for every mutation (src/rules.stet). These are also checked before each change is saved:

- A proposal opens with each seated member's latest declaration. Its voters, employers, groups, words, amount, payee and recusals never change, and it's never removed.
- Every proposal that opens needs a quorum, and a member that it pays is on its roll.
- Someone on the roll is recused just if they are the named payee, or it was their declared employer at the opening or at any moment in the 365 days before. A linked name counts too.
- Two voters who declared exactly the same name share one cap. Names that only look alike may not, as "What it takes on trust" says.
- Only a seated member who is on a proposal's roll and isn't recused casts or changes a ballot, and only their own.
- An administrator doesn't declare, start a draft, open a proposal or vote, even if they were left with a seat.
- Only an administrator who isn't on its roll closes a vote, and the saved result is the one that its quorum and capped count give. Only its proposer withdraws one, and only while it has nobody else's ballot. After either, it never changes.
- Only a member declares their own employer, and no declaration is erased.
- Only an administrator makes or removes a link, and never without a new entry that has its names, the administrator and the time. No entry is ever changed or removed.
- Only its author changes a draft.
- Only an administrator gives out seats or records income, and no income is erased.
- No account is given a name that another has, even an invited or disabled one. This says nothing of two that an earlier release gave one name. Which names are the same, ignoring case and extra spaces, is only tested.
- Once someone has joined, their seat is never taken away or given without a new entry. An invitation needs none, so each one is checked at run time, below, to be for someone who hasn't joined.
- Each such entry says truly whose seat it was, whether it was lost or given, by which administrator and when. It lists just the open votes that had that member on their roll. None is ever changed or removed.
- No member goes over their allowance of drafts, or of declarations or openings in a day. That the day is the last 24 hours, and which declarations and openings count toward it, is only tested.

Fair requests (src/voting.stet, src/drafts.stet, src/council.stet, src/funds.stet, src/links.stet and src/people.stet):

- A declaration, a draft, an opening, a ballot, a closing, a withdrawal or an income is accepted whenever its sender may make it and their screen is up to date. These are the only exceptions:
  - a ballot with no choice
  - a request that's over its sender's allowance
  - a payment to a member who has no seat or no declaration
  - an employer's or a payee's name that NOTES.md refuses
  - opening a draft whose date has passed
- An administrator's link is accepted unless a name is one that NOTES.md refuses, or the two already count as one. They can remove any link that stands.
- A closing is refused unless the count and the presence of a quorum are as its sender saw them.
- What's accepted is saved as it was sent, apart from any spaces around an employer's name.
- Disabling, enabling or a change of role that changes a seat adds an entry, even for someone who is only invited. That these requests are accepted, and that an invitation adds no entry, is only tested.

What a visitor is given (src/proposals.stet, src/seats.stet, src/links.stet and share/figures.stet):

- Every proposal is listed, with its own title, amount, result, turnout, votes in play and each group's yes and no. Who opened and ended it, its dates and its closing note are only tested.
- The roll call has each voter under their group with their own ballot or recusal, and adds up to the same counts. A group is headed by just the names that its voters declared, in one spelling each.
- The head count, the capped count and each voter's weight are written as exactly what they're worth. That a fraction is in its lowest terms is only tested.
- A closed vote's result agrees with the turnout and the capped count that come with it. For a vote that another build closed, this rests on the check at each new build's start, below.
- The Council screen is given every link that stands, and every entry about a link or a seat. Their order is only tested, and so are that screen's groups and its list of declarations.
- A proposal's page is given just the entries about its roll's seats that were made while it was open.

What an administrator is given (src/proposals.stet):

- An open vote is marked "Ready to close" just when its date has passed, or everyone who can still vote has done so. It's never marked for an administrator who is on its roll.
- An open vote's roll call marks just those who have no seat now. The closing form's sentences about them are only tested.

The funds (src/funds.stet):

- "Received" is the income that isn't struck out, "approved" is the proposals that passed, "asked for" is the open ones, and "left" is received less approved.
- Recording income, striking it out and passing a proposal each move what's left by just that amount. Opening, voting, failing, closing without a quorum and withdrawing don't move it.
- The ledger has each income and each passed proposal, and nothing else. Without what's struck out, it adds up to what's left.

Where the proofs stop:

- They end at the server's replies and the functions that turn those into figures. That a screen passes those functions the right reply, and draws each figure in its place, is only tested.
- They trust Stet's store and its sign-in, including who a call is made as.
- They say nothing of a call that panics, which saves nothing.
- Which spellings match, which names are refused, and when a date has passed are only tested. So is the reason that's given for a recusal or a refusal.

### What's checked at run time

- Each account has a seat just if it's a member's and isn't disabled. This is checked before each change is saved, since a proof can't follow edits to Stet's accounts. That a withdrawn invitation takes its seat with it is only tested.
- An invitation or its withdrawal only touches the seat of someone who has neither accepted nor declared. Stet refuses any other, and src/people.stet checks again on every call.
- Each proposal's ballots are from those on its roll who aren't recused, and its result is the one that its quorum and capped count give. Every mutation is proved to keep that true. A new build checks it of the proposals that other builds saved, and won't start if it's false.

### What's only tested

- What the page draws, including the bars, the wording and the Council screen. Generated histories of five members are compared with a plain model, down to each weight, recusal, turnout, link and change of seat on a visitor's screen (src/model.tests).
- The payee's name on the page and in the ledger, what a proposer is told before opening, and that no screen says a vote would pass while it has no quorum.
- That no prompt or mail asks a recused member to vote.
- Which spellings are one employer, and which are refused, on examples, on generated mixes of case, accents, alphabets, punctuation and endings, and on every mark and hidden character in Unicode. Each ending is tried with every mix of periods and spaces, and each Latin, Greek and Cyrillic letter in a word of each alphabet.
- That copying a group's heading from the page never starts another group (src/spellings.tests).
- That an invitation is accepted under a free name or its own, and which name ADMIN_EMAIL's administrator gets.
- That links lead a member or an administrator to all of their own drafts, and that an administrator is offered no way to start or open one.
- That no query holds every proposal's words in memory at once (src/size.tests).
- That drafts and email addresses stay private. The compiler also checks that only one function can look inside a draft.
- That a vote which an earlier release let someone withdraw late, or close from its roll, still loads and is shown as it was, and that earlier votes need no quorum while earlier drafts do (src/upgrade.tests).
- That saved names which would now be refused still stand, and that earlier proposals keep their groups and recusals when the matching changes (src/saved_names.tests).
- That the steps in "Holding a vote" lead to the counts that it shows (src/walkthrough.tests).
- Dates, mail, people acting at once, lost replies and crashes.
- 100 votes of a council of 30, with payees, absences and a chain of 300 links, on the built server, against Python's exact fractions (test/large_council.py).
