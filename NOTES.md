# Notes

## Open questions about the spec
- **What happens to open questions when a claimant lowers their limit?** They stay open and keep their reply dates, and nothing new comes until there's room. The page folds away those beyond the limit. Putting them back in line would let anyone wipe out a reply date.
- **When has a question "reached" the claimant?** When it leaves the line and appears on their page, which they're emailed about. It doesn't wait for them to look. But nothing leaves the line until they've signed in once and chosen a limit.
- **What follows from a late reply?** Nothing, in this app. The question stays open, can still be answered, and is shown to staff as overdue. It still takes up a place.
- **Where is the office?** In the UK. A day ends at midnight in London, and weekends and holidays count like other days.

## Rules that must always hold
1. A question that's still waiting in line has no reply date, so it can never be overdue.
2. A question gets its reply date on the day that it reaches the claimant, with all the time that was promised. That date never moves earlier.
3. No new question is shown while the claimant is at their limit, whichever team is asking.
4. No question is kept waiting while the claimant has room for it. So answering one brings up the next.
5. Only the claimant chooses their limit and names their helper.
6. A reply comes from the claimant or their current helper, and a helper's always carries the helper's name.
7. A helper who has been removed can see and do nothing more, from that moment.
8. No question is lost: it's waiting, open, replied to or withdrawn. A reply or a withdrawal is never changed afterward.
9. Claimants and helpers can't read a question that hasn't reached them.

### Who may see and do what
| Person | Sees | Does |
|-|-|-|
| A claimant | Their own open questions, and the past ones that reached them | Replies, asks for more time, sets their limit, and names or removes their helper |
| Their helper | The same questions | Replies, asks for more time, and steps down |
| Staff, of any team | Every claimant's whole line, with its replies | Add claimants, and add, reword, move up and withdraw questions. They give more time, and never reply |
| An admin | What staff see, and everyone's account | What staff do. They also invite staff, give roles and disable accounts |
| Anyone else | Only an invitation to help that was sent to their address | Accepts or declines it |
