# Reviews

## 2027-01-08, at eea2160

Two bugs were found, and neither loses data. The examples use the ticket's council: Ana and Ben declare "UC Berkeley", Cy and Di "University of California, Berkeley", Eve "Cedar", and Fay and Gus no employer. Olga, the administrator, has linked the two Berkeley names.

### Bugs

1. **A linked group's own heading is taken as another employer, which escapes the cap and recusal.** The Council screen heads the four colleagues "UC Berkeley / University of California, Berkeley".
   - **Input:** Di enters that heading as her employer. Ana opens a proposal. The four vote yes, Eve and Fay vote no, and Olga closes it.
   - **Right answer:** Di's entry is refused, or she stays in the group, so that it ties 2 to 2 and fails. SPEC.md gives one employer two votes, and NOTES.md says that voters whose employers have the same name on the roll are one group. NOTES.md does let an unlinked name have its own cap, but this one is the app's own name for the group.
   - **What happened:** it was accepted with no suggestion or warning. The Council screen and the roll call each showed two groups under the very same heading. The vote **passed, 3 to 2**.
   - **As a payee:** with the original declarations, Ana names that heading as the payee. All four should be recused, as they are for either name alone. Nobody was. Their ballots **passed it, 2 to 1** over Eve, on a page where the payee and their group's heading read the same.

2. **A member who is made an administrator can't find their old drafts.** This one is minor.
   - **Input:** Ben saves a draft, and Olga makes him an administrator. He signs in to edit or delete it.
   - **Right answer:** he can, as NOTES.md says.
   - **What happened:** the Drafts link is gone, and /drafts says "Only steering members can do that." The draft only opens from its own address, if he kept that. Deleting it there ends on the same refusal, as if that had failed.

### Gaps for the owner to decide

README.md or NOTES.md allows each of these. Each was tried, and the proposal passed.

1. **A link is removed just for an opening** (the open question in NOTES.md). Olga removed the Berkeley link, Ana opened a payment to "UC Berkeley", and Olga made the link again. Cy and Di passed it 2 to 1 over Eve. The proposal's page says nothing of the link.
2. **A false link recuses an opponent.** Olga linked "Cedar" with "Oak" while a payment to Oak opened, and then removed the link. Eve's no was refused, and a tie became 2 to 1.
3. **Seats are taken away just for an opening.** Olga disabled Fay and Gus, Ana opened a proposal, and Olga enabled them. They weren't on its roll, and a 2 to 3 loss became 2 to 1. The entries are on the Council screen, but the proposal's page shows none.
4. **Members change their declarations just for an opening.** Cy and Di declared no employer, and changed back once Ana had opened a proposal. A 2 to 3 loss became 4 to 3. Recusal looks back 365 days, but the cap doesn't.
5. **The payee is left out or misnamed.** "Pay UC Berkeley" with no payee passed on Berkeley's ballots. Eve voted for a payment to the organization "Eve".
6. **An administrator invites themselves.** Eve was a vote's payee and then became an administrator, so she couldn't close it. She invited a second address, and closed it from there. An invitation leaves no public entry.

### What else was tried

All of this behaved as the documents say. It was run on the built server, with the page in Chromium, apart from the 365 days, which were simulated.

- 900 random steps for 16 members, against a separate model with exact fractions. They had 186 links made or removed, 166 closed votes, ballots cast at once, and six kills and restarts.
- Recusal through a link an hour either side of 365 days, and about 90 spellings in eight scripts.
- A visitor and a member calling what isn't theirs, repeated invitations, and restarts with another ADMIN_EMAIL.
- The longest texts, the edges of amounts and dates, a German browser's numbers, and a phone's width.
- Closing a vote, removing a link and striking out income while someone else changed the data. A ballot changed from two tabs, and a draft's form after a reload or Back.
- 1,490 proposals and 500 links of very long names. The list took 0.04 s, an opening 0.4 s, and each screen under 2 s.
- A data file cut in half. The server started with what was left, and said so only in its log, which is the store's way.

Not tried: a real mail relay, backups, and data from an earlier build.
