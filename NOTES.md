# Notes

## Open questions about the spec

1. **Who counts as a voter when an employer's two votes are split?** Today it's those who vote yes or no. If five people work for one employer and three of them vote, each carries 2/3. Someone who abstains or stays away takes no share. The other reading would give each of the five 2/5, and let the unused shares lapse.
2. **Can a member have two employers?** Today each declares one, or that they have none. The spec doesn't say how overlapping groups would split their votes.
3. **Is there a quorum, or a shortest voting period?** The spec gives neither, so there's none. The administrator is told who hasn't voted before they close a vote. So the first member to declare can open a proposal with a roll of one, and it passes on their ballot alone if it's closed.
4. **Can the council approve more than the nonprofit holds?** Today it can, since the capped count alone decides. Everyone is warned when a proposal asks for more than is left.
5. **Are ballots public?** Today they are, by name, and while the vote is open too. Otherwise a visitor couldn't check the capped count.
6. **Who settles that two names are one employer?** Today only their spelling does, so "IntelCorp", an abbreviation, a subsidiary or "lntel" with a small L each gets a cap of its own beside "Intel". Nobody but that member can correct it, and never on an open vote. Members could instead pick from a list that the administrator keeps, which would give the administrator a say in the groups.
7. **May an administrator unseat a voter while a vote is open?** Today they may, so they can disable a proposal's opponents, close it and enable them again. Visitors see only "Not voted". Also, a vote isn't marked "Ready to close" while it lacks the ballot of someone who has left. Changes of seat could instead be on the public record, or wait until the open votes end.
8. **May someone close a vote that they took part in?** Today a member who is made an administrator can close a proposal that they opened or voted on, or withdraw their own. Another administrator could be required instead.
9. **May a proposer withdraw once others have voted?** The spec has only the administrator end a vote. Today a proposer can withdraw at any time, and so avoid a recorded defeat, or stop a proposal that the council is passing. It could instead be allowed only until someone else votes.
10. **Are the allowances high enough?** The spec has none. Today a member can keep 100 drafts, and in any 24 hours make 20 declarations and open 100 votes, counting any that they withdraw. The numbers are in src/allowances.stet.

## Rules that must always hold

Who may see and do what:

- A **visitor** sees every opened proposal, ballot and count, the council's declarations and the funds. They change nothing.
- A **steering member** also declares their own employer, writes drafts, opens them for a vote, votes, and withdraws their own proposals.
- An **administrator** closes votes, records income and looks after accounts. They don't declare, propose or vote.
- Only its author can read or change a draft. Only administrators see email addresses.

The count:

- People who share an employer never carry more than two votes between them.
- When more than two voters share an employer, they split two votes equally. Every other voter has one.
- Voters whose employers have the same name on a proposal's roll are in one group.
- The counts and weights that a visitor sees come from that proposal's ballots, and agree with its result.
- A proposal passes only if its capped yes is more than its capped no. Fractions are compared exactly, and a tie fails.

The record:

- Only a member can declare their own employer, and every declaration stays on the record.
- A proposal opens with the council's declarations as they are at that moment. Its voters, their employers, its words and its amount never change afterward.
- Only someone on a proposal's roll can vote on it. They have one ballot, and nobody else can cast or change it.
- Only an administrator closes a vote, and the result that's saved is the capped count's.
- Only its proposer can withdraw a proposal.
- A vote that has ended never changes, and no proposal is ever removed.
- No member adds more drafts, declarations or proposals than their allowance.
- Only an administrator records income. A mistaken entry is struck out, and never erased.
- What's left is the income that isn't struck out, less the proposals that passed. The ledger adds up to it.

## Other rules

- Nobody joins by themselves. An administrator invites each person. An invited member is on the public Council screen at once, before they've accepted.
- Members who have no employer are never grouped with one another. They say so with a button, and the usual English ways of typing it, such as "None" or "Self-employed", are refused as names.
- Two names are one employer if they have the same letters and digits, ignoring case and accents, once a leading "The", any "and" after the first word, and any company endings are dropped. src/employers.stet lists the endings.
- "The", "and" or an ending is only dropped if a space or punctuation sets it apart. So "Acme Co.Ltd." and "Acme S. A." are "Acme", but "AcmeInc" isn't, just as "Cisco" isn't "Cis". Single letters in a row are read as one word, so "U.S.A." has no ending, and nor does "AT&T S. A.", though "AT&T S.A." does.
- A Cyrillic or Greek letter counts as the Latin one that it's drawn like. A name with a hidden character that sets the direction of text is refused.
- An abbreviation, a subsidiary or any other look-alike isn't recognized, so the form suggests the names in use.
- Names are matched as a proposal opens. If the matching is improved later, earlier proposals keep their groups. A saved name that would now be refused stands until its member changes it.
- A member who hasn't declared when a proposal opens isn't on its roll, and nor is one who joins later.
- A member who is disabled or made an administrator leaves the council and can't vote any more. The ballots that they've cast still count. One who is now an administrator can still withdraw a proposal that they opened, and edit or delete an old draft, but can't open it.
- When a proposal opens, the others on its roll are mailed a link to it.
- A voter can change their ballot until the vote ends. To take one back, they abstain.
- A proposal's "vote by" date is a request: voting goes on until the administrator closes it. The date has passed once it's over everywhere on Earth, and a draft can't be opened after that.
- A vote is marked "Ready to close" for administrators once everyone has voted, or its date has passed.
- A withdrawn proposal keeps its ballots, has no result and spends nothing.
- Amounts are in US dollars, from $0.01 to $1,000,000,000.
