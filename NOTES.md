# Notes

## Open questions about the spec

There are none.

## Rules that must always hold

### Roles

- A **visitor** sees every opened proposal, ballot and count, the council's declarations, links and changes of seat, and the funds. They change nothing.
- A **steering member** also declares an employer, starts drafts, opens them and votes. An **administrator** does none of those, and only administrators see email addresses.
- Only its author can read or change a draft.

### People and seats

- A **seat** is a place on the council. Each member has one unless they're disabled, and only an administrator gives or takes one.
- No account is given a name that another has.
- Nobody loses a seat or gets it back by disabling, enabling or a change of role without a public entry: whose seat, lost or given, by which administrator, and when. No entry is ever changed or removed.
- A proposal shows just the entries that were made while it was open, about people on its roll, whether or not they voted.

### Declarations

- Only a member can declare their own employer, and every declaration stays on the record.
- Unless it runs on from initials, a listed company ending is dropped from a name, however periods and spaces part its single letters.

### Links

- Two names are one employer if their spellings match, or a chain of links joins them. That goes for the cap, the quorum and recusal.
- Only an administrator makes or removes a link, and never without a public entry that stays for good. No link changes or erases a declaration.

### Opening a proposal

- A proposal opens with the declarations and links as they are at that moment. Its **roll** is the members who then have a seat and a declaration. A **group** is one employer's people, or one member who has none.
- Someone on the roll is **recused** just if it pays them, or pays an employer that they had declared when it opened or at any moment in the 365 days before. The rest of the roll are **eligible**.
- Its roll, their employers, their groups, its words, its amount, its payee, its recusals and its votes in play never change afterward, and it's never removed.

### Ballots and the count

- Only someone who is eligible and still has a seat can vote. They have one ballot, and nobody else can cast or change it.
- People who share an employer never carry more than two votes between them. When more than two of them vote yes or no, they split two votes equally. Every other voter has one.
- A proposal passes only if its capped yes is more than its capped no. Fractions are compared exactly, and a tie fails.
- No proposal passes without a quorum, so none passes on one employer's ballots alone. The only exceptions opened before quorums were required.
- The counts and weights that a visitor sees come from that proposal's ballots, and agree with its result.

### Ending a vote

- Only an administrator closes a vote, and the result that's saved is the capped count's, or "No quorum" if it lacks one.
- Nobody closes a vote whose roll they're on, whether or not they voted.
- Only its proposer can withdraw a proposal. Once another member has cast a ballot, even an abstention, only a closing ends the vote.
- A vote that has ended never changes.

### Allowances

- A member can keep 100 drafts, and in any 24 hours make 20 declarations and open 100 votes, counting any that they withdraw. Nobody adds more.

### Funds

- Only an administrator records income. A mistaken entry is struck out, and never erased.
- What's left is the income that isn't struck out, less the proposals that passed. The ledger adds up to it.

## Other rules

### People and seats

- Nobody joins without an invitation, and an invited member is on the public Council screen at once. An invitation adds no entry, even if it's withdrawn, or sent again with another role.
- An invitation under a name that's taken is refused with no mail, and the message suggests adding something to tell them apart. One can always be sent again under its own name, and withdrawing it frees the name.
- Seats may be changed at any time, and the ballots that were cast still count. The entries about seats and links are listed newest first, with the names as they were then. There are none for a change that leaves a seat as it was, or from before the record was kept.
- A member who is made an administrator can still withdraw their proposal as a member could, and edit or delete their drafts. They have the Drafts link while they have any, and their list is never refused.

### Employers' names

- A member declares one employer, or presses a button to say that they have none. Only they can correct that.
- Two spellings match if they have the same letters and digits, ignoring case and accents, once a leading "The", any "and" after the first word, and any company endings are dropped. The Cyrillic and Greek letters that are drawn like Latin ones count as those. src/matching.stet lists the endings and the letters.
- "The", "and" or an ending is only dropped if a space or punctuation sets it apart, so "Acme Co.Ltd." is "Acme", but "AcmeInc" isn't. Single letters in a row are one word, so "U.S.A." and "AT&T S. A." have no ending, though "AT&T S.A." and "AT&T S.à r.l." do. Of two endings that are spelled out, the longer is dropped.
- A name in a declaration, a payee or a link is refused for the first of these faults that it has:
  1. It has no letter or digit.
  2. It has a hidden character that sets the direction of text.
  3. It's a usual English way to say "no employer", such as "None" or "Self-employed".
  4. It has a line break inside it, or any kind of space next to any kind of slash, even with a hidden character between. What's trimmed from its ends doesn't count.
  5. One word mixes two of the Latin, Greek and Cyrillic alphabets. A space or punctuation ends a word, but a digit, a mark or a hidden character doesn't. A bold or wide letter counts as its plain one, and the micro sign as Greek.
- A saved name that would now be refused stands as it is, and still counts. A draft that has one as its payee has to be edited before it opens.
- If the matching is improved, it applies to every declaration and link, but only for proposals that open afterward.
- The Council screen heads a group as the roll call does, and shows each declaration in its member's own words. Removing a link that's already gone is refused, and adds no entry.
- Each field for an employer, a payee or a link suggests just the names that members now declare. A payee's or a link's needn't be one of them.

### Proposals

- An amount is in US dollars, from $0.01 to $1,000,000,000. It may be more than is left, and everyone is then warned.
- A draft may name one payee, who gets the whole amount: an organization, or a member who has a seat and has declared. That's checked as it's saved, and again as it opens. The ledger and the proposal's page name the payee, and the page says if there's none.
- Before opening, the proposer sees who would be recused and what turnout is needed. If no quorum would be possible they're warned, but may still open it.
- As it opens, the other eligible members are mailed a link to it.
- Someone who left the payee exactly 365 days before is still recused. The links that stand at the opening apply to all of those days, so one that has been removed recuses nobody. Paying a member doesn't recuse their colleagues.
- A recused member is told why, and so is everyone who reads the roll call, including any link that it rests on. They stay on the roll and may be the proposer, but are never counted or listed as missing.
- A "vote by" date is a request, and voting goes on until the vote is closed. The date has passed once it's over everywhere on Earth.
- A proposal from before quorums were required has no payee or recusals. A draft from then opens under today's rules.

### Voting and ending

- Ballots are public, by name, even while the vote is open. A voter can change theirs until it ends, and takes one back by abstaining.
- A proposal's page shows the turnout, the votes in play and what a quorum still lacks. Nothing says that a vote would pass while it has no quorum, even the example on the Rules screen.
- The closing form and its confirmation warn when there's no quorum. They name those who are yet to vote, apart from those who lost their seat without voting.
- An administrator who is on the roll, or a proposer whom another's ballot stops from withdrawing, is told of that **obstacle** in place of their button. An employer that an administrator once declared is no obstacle.
- A withdrawn proposal keeps its ballots, and has no result. "No quorum" is shown apart from "Failed".
