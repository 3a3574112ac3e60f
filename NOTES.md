# Notes

## Open questions about the spec

1. **Is "Studio A S.A." the employer "Studio A", or "Studio"?** Today it's "Studio", since its last three letters spell the ending "ASA", which has to be dropped however periods and spaces part it. So it doesn't match "Studio A" until the two are linked. The same goes for any single letter that makes a longer ending, as in "Fund L L.P.".

## Rules that must always hold

Who may see and do what:

- A **visitor** sees every opened proposal, ballot and count, the council's declarations, links and changes of seat, and the funds. They change nothing.
- A **steering member** also declares their own employer, writes drafts, opens them for a vote, votes, and withdraws their own proposals.
- An **administrator** closes votes, records income, links employers' names and looks after accounts. They don't declare, propose or vote.
- Only its author can read or change a draft. Only administrators see email addresses.

The count:

- People who share an employer never carry more than two votes between them.
- When more than two voters share an employer, they split two votes equally. Every other voter has one.
- Voters whose employers have the same name on a proposal's roll are in one group, and so are those whose employers' names were linked when it opened.
- Unless it runs on from initials, a listed company ending is dropped however periods and spaces part its single letters.
- The counts and weights that a visitor sees come from that proposal's ballots, and agree with its result.
- A proposal passes only if its capped yes is more than its capped no. Fractions are compared exactly, and a tie fails.
- No proposal passes without a quorum, so none passes on one employer's ballots alone. The only exceptions opened before quorums were required.
- Nobody has a ballot on a proposal that pays them, or pays an employer that they had declared when it opened or in the 365 days before. Names that were linked when it opened are one employer.

The record:

- No account is given a name that another has.
- Only a member can declare their own employer, and every declaration stays on the record.
- Only an administrator makes or removes a link, and never without a public entry that stays for good.
- No link changes or erases a declaration.
- A proposal opens with the council's declarations and links as they are at that moment. Its voters, their employers, their groups, its words, its amount, its payee, its recusals and its votes in play never change afterward.
- Only someone on a proposal's roll can vote on it. They have one ballot, and nobody else can cast or change it.
- Only an administrator closes a vote, and the result that's saved is the capped count's, or "No quorum" if it lacks one.
- Nobody closes a vote whose roll they're on, whether or not they voted.
- Only its proposer can withdraw a proposal. Once another member has cast a ballot, even an abstention, only a closing ends the vote.
- A vote that has ended never changes, and no proposal is ever removed.
- Nobody loses a seat or gets it back by disabling, enabling or a change of role without a public entry: whose seat, lost or given, by which administrator, and when. No entry is ever changed or removed.
- A proposal shows just the entries that were made while it was open, about people on its roll, whether or not they voted.
- No member adds more drafts, declarations or proposals than their allowance.
- Only an administrator records income. A mistaken entry is struck out, and never erased.
- What's left is the income that isn't struck out, less the proposals that passed. The ledger adds up to it.

## Other rules

- Nobody joins by themselves. An administrator invites each person. An invited member is on the public Council screen at once, before they've accepted.
- An invitation is refused under a name that another account has, even an invited or disabled one, ignoring case and extra spaces. The message suggests adding something to tell them apart, and no mail goes out. An invitation can always be sent again under its own name, and withdrawing it frees the name.
- An administrator who is added through ADMIN_EMAIL takes the first free name of "Administrator", "Administrator 2", and so on.
- Each member declares one employer, or that they have none.
- An employer's two votes are split among those who vote yes or no. If five people work for one employer and three of them vote, each carries 2/3. Someone who abstains or stays away takes no share.
- Members who have no employer are never grouped with one another. They say so with a button, and the usual English ways of typing it, such as "None" or "Self-employed", are refused as names.
- Two names are one employer if they have the same letters and digits, ignoring case and accents, once a leading "The", any "and" after the first word, and any company endings are dropped. src/employers.stet lists the endings.
- "The", "and" or an ending is only dropped if a space or punctuation sets it apart. So "Acme Co.Ltd." and "Acme S. A." are "Acme", but "AcmeInc" isn't, just as "Cisco" isn't "Cis". Single letters in a row are read as one word, so "U.S.A." has no ending, and nor does "AT&T S. A.", though "AT&T S.A." and "AT&T S.à r.l." do.
- If the letters that are spelled out at a name's end could be either of two endings, the longer is dropped. "Studio A, S.A." and "Studio A SA" have just one, and are "Studio A".
- A name is refused, with the reason, if one word mixes letters from two of the Latin, Greek and Cyrillic alphabets. A space or punctuation ends a word, but a digit, a mark or a hidden character doesn't. A bold or wide letter counts as its plain one, and the micro sign as Greek.
- In the names that remain, the Cyrillic and Greek letters that src/employers.stet lists count as the Latin ones that they're drawn like. A name with a hidden character that sets the direction of text is refused.
- A name with a line break inside it, or a space next to a slash, is refused, and the message asks for one name alone. So a linked group's heading can't be a name, though "Novo Nordisk A/S" can. Any kind of space or slash counts, even with a hidden character between them, but what's trimmed from the name's ends doesn't.
- Only their spelling or a link settles that two names are one employer. Until it's linked, "IntelCorp", an abbreviation, a subsidiary or "lntel" with a small L each gets a cap of its own beside "Intel", so the form suggests the names in use. Nobody but that member can correct the declaration, and never on an open vote.
- On the Council screen, an administrator can link two names as one employer. Each is suggested, refused and matched as an employer's is, and nobody needs to have declared it. Only the names that members now declare are suggested.
- Linked names, in any spelling that matches, are one employer for the cap, the quorum and recusal. Links chain: if A is linked with B, and B with C, all three are one employer. A link between two names that already count as one is refused, with the reason.
- An administrator can remove a link, and the others remain. Removing one that's already gone is refused, and adds no entry.
- A link that has been removed recuses nobody on later proposals, even within 365 days, so that removing a mistake undoes it.
- A proposal uses the links that stand as it opens, for all of recusal's 365 days too. Making or removing one never alters a vote that's underway or finished.
- The Council screen and the roll call show linked colleagues as one group, headed by each linked name that they declared, in one spelling each. Declarations stay in their members' own words.
- The Council screen shows everyone the links that stand. It also lists each one that was made or removed, newest first, with both names, the administrator and the time.
- Names are matched as a proposal opens. If the matching is improved later, earlier proposals keep their groups. Later ones use the new matching.
- A saved declaration, link or person's name that would now be refused stands as it is, and still counts. But such a name can't be given in a new link, and a draft that has one as its payee has to be edited before it opens.
- A member who hasn't declared when a proposal opens isn't on its roll, and nor is one who joins later.
- A member who is disabled or made an administrator leaves the council and can't vote any more. The ballots that they've cast still count. One who is now an administrator can still withdraw a proposal that they opened, if nobody else has voted on it, and edit or delete an old draft, but can't open it.
- An administrator has the Drafts link while they have drafts, and is offered no way to start or open one. Their list is never refused, so deleting the last leaves them on an empty one.
- Administrators may change seats at any time. The Council screen and a proposal's page list the entries newest first, with the names as they were then. A change that leaves a seat as it was has no entry, and nor has an invitation, its withdrawal, or a change from before the record was kept.
- An invitation that's sent again is an invitation, and adds no entry, even if it has another role.
- A draft may name one payee, who gets the whole amount: an organization, or a council member who has declared. An organization's name is suggested, refused and matched as an employer's is. The payee is checked as the draft is saved, and again as it opens.
- A draft can't open while the member that it pays is off the council.
- A proposal's page names its payee, or says that none was named. The ledger names it too.
- As a proposal opens, someone on its roll is recused if they are the payee, or the payee is their declared employer, or was at any moment in the 365 days before. One who left it exactly 365 days before is still recused. Paying a member doesn't recuse their colleagues, and nothing that happens later adds or lifts a recusal.
- A recused member can't cast any ballot, even an abstention, and is told why. The roll call shows everyone that they're recused, and why. If that rests on a link, it says so.
- A recused member stays on the roll, so they can't close the vote, and changes to their seat appear on it. They may be its proposer, and withdraw it. No prompt asks them to vote, and they're never counted or listed as missing.
- When a proposal opens, the others on its roll are mailed a link to it, unless they're recused.
- Ballots are public, by name, and while the vote is open too.
- A voter can change their ballot until the vote ends. To take one back, they abstain.
- A proposal's "vote by" date is a request: voting goes on until the administrator closes it. The date has passed once it's over everywhere on Earth, and a draft can't be opened after that.
- A vote is marked "Ready to close" for administrators once everyone on its roll who still has a seat and isn't recused has voted, or its date has passed. The closing form and its confirmation name those who lost their seat without voting, apart from those who are yet to vote.
- The votes in play count each member of the roll who isn't recused, but two at most from one employer, even if they later lose their seat. Turnout counts, in the same way, those who have cast a ballot. An abstention is a ballot.
- There's a quorum when turnout is more than half of the votes in play, and the ballots come from at least two groups. A group is one employer's people, or one member who has none.
- A vote that's closed without a quorum ends as "No quorum", whatever the count. That's final, spends nothing, and is shown apart from "Failed".
- Before opening, the proposer sees who would be recused and what turnout is needed. If no quorum would be possible they're warned, but may still open it.
- A proposal's page shows everyone the turnout, the votes in play and what a quorum still lacks. Nothing says that a vote would pass while it has no quorum, and that includes the example on the Rules screen.
- The closing form and its confirmation warn when there's no quorum. A closing is refused if a quorum has been reached, or the count has changed, since the administrator's screen was drawn.
- There's no shortest voting period. The administrator is told who hasn't voted before they close a vote.
- A proposal that opened before quorums were required, ended or not, has no payee or recusals, and needs no quorum. A draft from then has no payee until it's edited, and opens under today's rules.
- An administrator who is on a proposal's roll is told that another has to close it, and it's never marked "Ready to close" for them.
- An administrator who isn't on a vote's roll may close it, whatever employer they once declared.
- A proposer's own ballot doesn't stop them from withdrawing. Once someone else's does, the page tells them why in place of the button.
- A withdrawn proposal keeps its ballots, has no result and spends nothing.
- A proposal that an earlier release let someone close or withdraw stays as it ended, even if that would now be refused.
- The council can approve more than the nonprofit holds. Everyone is warned when a proposal asks for more than is left.
- A member can keep 100 drafts, and in any 24 hours make 20 declarations and open 100 votes, counting any that they withdraw.
- Amounts are in US dollars, from $0.01 to $1,000,000,000.
