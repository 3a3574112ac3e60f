# Reviews

## 2027-01-08, at eea2160

Two bugs were found, and neither loses data. The examples use the ticket's council: Ana and Ben declare "UC Berkeley", Cy and Di "University of California, Berkeley", Eve "Cedar", and Fay and Gus no employer. Olga, the administrator, has linked the two Berkeley names.

### Bugs

1. **A linked group's own heading is taken as another employer, which escapes the cap and recusal.** The Council screen heads the four colleagues "UC Berkeley / University of California, Berkeley".
   - **Input:** Di enters that heading as her employer. Ana opens a proposal. The four vote yes, Eve and Fay vote no, and Olga closes it.
   - **Right answer:** Di's entry is refused, or she stays in the group, so that it ties 2 to 2 and fails. SPEC.md gives one employer two votes, and NOTES.md says that voters whose employers have the same name on the roll are one group. NOTES.md does let an unlinked name have its own cap, but this one is the app's own name for the group.
   - **What happened:** it was accepted with no suggestion or warning. The Council screen and the roll call each showed two groups under the very same heading. The vote **passed, 3 to 2**.
   - **As a payee:** with the original declarations, Ana names that heading as the payee. All four should be recused, as they are for either name alone. Nobody was. Their ballots **passed it, 2 to 1** over Eve, on a page where the payee and their group's heading read the same.

2. **A member who is made an administrator can't find their old drafts.** This one is minor.
   - **Input:** Ben saves a draft, and Olga makes him an administrator. He signs in to edit or delete it.
   - **Right answer:** he can, as NOTES.md says.
   - **What happened:** the Drafts link is gone, and /drafts says "Only steering members can do that." The draft only opens from its own address, if he kept that. Deleting it there ends on the same refusal, as if that had failed.

### Gaps for the owner to decide

README.md or NOTES.md allows each of these. Each was tried, and the proposal passed.

1. **A link is removed just for an opening** (the open question in NOTES.md). Olga removed the Berkeley link, Ana opened a payment to "UC Berkeley", and Olga made the link again. Cy and Di passed it 2 to 1 over Eve. The proposal's page says nothing of the link.
2. **A false link recuses an opponent.** Olga linked "Cedar" with "Oak" while a payment to Oak opened, and then removed the link. Eve's no was refused, and a tie became 2 to 1.
3. **Seats are taken away just for an opening.** Olga disabled Fay and Gus, Ana opened a proposal, and Olga enabled them. They weren't on its roll, and a 2 to 3 loss became 2 to 1. The entries are on the Council screen, but the proposal's page shows none.
4. **Members change their declarations just for an opening.** Cy and Di declared no employer, and changed back once Ana had opened a proposal. A 2 to 3 loss became 4 to 3. Recusal looks back 365 days, but the cap doesn't.
5. **The payee is left out or misnamed.** "Pay UC Berkeley" with no payee passed on Berkeley's ballots. Eve voted for a payment to the organization "Eve".
6. **An administrator invites themselves.** Eve was a vote's payee and then became an administrator, so she couldn't close it. She invited a second address, and closed it from there. An invitation leaves no public entry.

### What else was tried

All of this behaved as the documents say. It was run on the built server, with the page in Chromium, apart from the 365 days, which were simulated.

- 900 random steps for 16 members, against a separate model with exact fractions. They had 186 links made or removed, 166 closed votes, ballots cast at once, and six kills and restarts.
- Recusal through a link an hour either side of 365 days, and about 90 spellings in eight scripts.
- A visitor and a member calling what isn't theirs, repeated invitations, and restarts with another ADMIN_EMAIL.
- The longest texts, the edges of amounts and dates, a German browser's numbers, and a phone's width.
- Closing a vote, removing a link and striking out income while someone else changed the data. A ballot changed from two tabs, and a draft's form after a reload or Back.
- 1,490 proposals and 500 links of very long names. The list took 0.04 s, an opening 0.4 s, and each screen under 2 s.
- A data file cut in half. The server started with what was left, and said so only in its log, which is the store's way.

Not tried: a real mail relay, backups, and data from an earlier build.

## 2027-01-08, second review, at 2a1e9b4

The code is the same as in the first review, so its two bugs stand. Two more were found, both in which names match. Neither loses data, and an administrator who notices can link the names for later votes. In the examples, Ana, Ben, Cy and Di declare "Acme", Eve "Cedar", and Fay and Gus no employer. Olga is the administrator.

### Bugs

1. **Some Greek and Cyrillic letters that are drawn like Latin ones escape the cap and recusal.**
   - **Input:** Di declares "Aϲme", whose second letter is the Greek U+03F2. Ana opens a proposal. The four vote yes, Eve and Fay vote no, and Olga closes it.
   - **Right answer:** Di stays in the group, so it ties 2 to 2 and fails. NOTES.md says "A Cyrillic or Greek letter counts as the Latin one that it's drawn like."
   - **What happened:** the Council screen showed two groups that both read "Acme", and the entry "Di changed from Acme to Acme". The vote **passed, 3 to 2**.
   - **As a payee:** on a fresh council, Ana names "Aϲme". All four should be recused. Nobody was, and their ballots **passed it, 2 to 1** over Eve.
   - **Others that didn't match:** Ϲ (U+03F9) in "Cedar", ν (U+03BD) in "Nvidia", υ (U+03C5) in "Quansight", Ϝ (U+03DC) in "Fermilab", Ϻ (U+03FA) in "Meta", Ԍ (U+050C) in "Google", and ӏ (U+04CF) as the last letter of "Intel".

2. **The company ending "S.à r.l." isn't dropped, though that's how SARL is usually written in Luxembourg.** This one needs no ill will.
   - **Input:** the four declare "Amazon EU S.à r.l.". Ana opens a payment to "Amazon EU". The four vote yes, and Eve no.
   - **Right answer:** all four are recused, so it has no quorum. NOTES.md ignores accents, reads single letters in a row as one word, and drops the listed endings, which include "sarl". "S.à.r.l.", "S. à r. l." and "Sàrl" are all dropped.
   - **What happened:** nobody was recused, and it **passed, 2 to 1**.
   - **For the cap:** Ana and Ben declare "Amazon EU", and Cy and Di "Amazon EU S.à r.l.". Against three noes, the four should lose 2 to 3. They **won, 4 to 3**.

### Gaps for the owner to decide

Each was tried. The documents allow it, or don't settle it.

1. **Voting no can pass a proposal.** With just Acme's four yeses, a vote closed as "No quorum". With Eve's no as well, it passed 2 to 1, and with her abstention, 2 to 0. She'd have done better to stay away, and a ballot can't be taken back.
2. **A vote can be closed as soon as it has a quorum.** Seven weeks before its date, Olga closed one on Ana's and Ben's yeses and Eve's no, with four members yet to vote. It passed. Its page no longer shows the date, so a visitor can't tell that it was cut short.
3. **Unrelated employers whose names match can't be parted.** "Merck KGaA" and "Merck & Co., Inc." are different companies. Their people shared a cap under the heading "Merck KGaA", and a 4 to 3 win became a 2 to 3 loss. A payment to one recused both. The only way out is to declare some other name.
4. **Some ways of saying "no employer" are taken as an employer.** "Not affiliated", "Freelancing", "Sole trader" and "Nil" were accepted. Four members who typed the first shared a cap, and lost 2 to 3.
5. **The public record can't always say which administrator acted.** Each one that ADMIN_EMAIL adds is called "Administrator". One also invited a second address under the name "Olga", and from there made a link and took a seat, which were both listed as Olga's. Nobody's name can be changed once they've joined.
6. **Votes that only overspend together give voters no warning.** With $1,000 left, two open votes for $600 showed none. It appeared on the second only once the first had closed, after everyone had voted.
7. **Striking out income doesn't record who did it, or when.** The entry keeps only its first date.

### What else was tried

All of this was run on the built server, with the page in Chromium, and behaved as the documents say.

- Data from five earlier builds (e2058a0, 9ceaeee, c6fbd71, 80cf326 and 4879f0c), with open and ended votes, drafts, sessions and an unused invitation. Nothing was lost, and no count changed. Going back to each build was refused, and harmed nothing.
- An SMTP relay on the same machine that refused one address, deferred one, or was down across a kill. Nobody else's mail was held up, and the rest came later. A member who had voted in the meantime was still mailed "needs your vote".
- Invitation and reset links that were used twice, replaced, withdrawn or disabled. Accepting while an invitation is withdrawn, and two administrators demoting each other at once.
- Two people sharing a browser, ten tabs, a draft edited in two tabs, double clicks, and Back with a dialog open. A draft's typing outlasted a kill and an ended session.
- A ballot that changed and changed back around the closing dialog.
- Amounts and dates in nine locales, the tables' sorting, search and filter, and odd addresses.
- 1,200 invited members, and 5,000 incomes of nearly the largest amount.
- Two servers on one data folder, a folder reached through a link, and DATA_THERE with none.

Not tried: out/backup, since the tool that `stet deploy` needs isn't installed here, and a relay with TLS or a login.
