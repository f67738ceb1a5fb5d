# Notes
README.md explains the words that are used here. Its known limits say where the program falls short of these rules.

## Open questions about the spec
There are none.

## Rules that must always hold
1. A question that's still waiting in line has no reply date, so it can never be overdue.
2. A question gets its reply date on the day that it reaches the claimant, with all the time that was promised. Nothing makes that date earlier, not even starting, lengthening or ending a break.
3. A question reaches the claimant as soon as they have room, and never when they haven't, whichever team is asking. They have none while they're at their limit or on a break, or while their account is disabled.
4. During a break none of the claimant's questions is overdue, and nobody else can cut short a break that the claimant started.
5. Only the claimant chooses their limit and names their helper. Nobody becomes their helper while the claimant's account is disabled.
6. A reply comes from the claimant or their current helper. A helper's always shows their name, which can be seen, and then "(helper)".
7. No character in a name, of a person or a team, disturbs the words around it.
8. A helper who has been removed can see and do nothing more, from that moment.
9. No question is lost: it's waiting, open, replied to or withdrawn. A reply or a withdrawal is never changed afterward, and nor is its signature.
10. Claimants and helpers can't read a question that hasn't reached them.
11. A team that relies on a question gets the reply to the words that it relied on, or hears that it was withdrawn.
12. Only the team that asked can ask again, only after "I don't understand this", and only once for each reply.
13. A half-written reply never comes back without its files unless the card says so.

### Who may see and do what
| Person | Sees | Does |
|-|-|-|
| A claimant | Their own open questions, and the past ones that reached them | Replies, asks for more time, sets their limit, and names or removes their helper. Starts or lengthens a break, and ends any |
| Their helper | The same questions | Replies, asks for more time, and steps down. Starts or lengthens a break, and ends one that they started |
| Staff, of any team | Every claimant's whole line, with its replies, and the list of accounts | Add claimants, and add, reword, move up and withdraw questions. They ask their own team's again, give more time, can disable a claimant's or a helper's account, and never reply. They start or lengthen a break, and end one that staff started |
| An admin | What staff see | What staff do. They also invite staff, give roles and disable any account but their own |
| Anyone else | Only an open invitation to help that was sent to their address | Accepts or declines it |

## Other rules
### Limits and reply dates
- The office is in the UK. A day ends at midnight in London, and weekends and holidays count like other days.
- A limit is from 1 to 5. A question gives from 7 to 28 days, and a reply on the last day is in time.
- A question has reached the claimant when it appears on their page, whether or not they look. None does until they've chosen a limit.
- When a claimant lowers their limit, open questions stay open. The page folds away those beyond the limit, and keeps the soonest due in front, so "I need more time" can swap the question that's shown. By the heading it says how many are folded away, and how many of those are late. The table says "3 (limit 1)" while more are open than the limit, and otherwise "1 of 3".
- A late question stays open, can still be answered, still takes up a place, and is shown to staff as overdue. Nothing else follows from it in this app.
- The claimant's side can add a week to a reply date twice, and staff any number of times. If the date has passed, the week runs from today.
- A claimant is only told how many questions are waiting if they switch that on. It's switched off if the line moves to another account. Even so, their browser is sent each question's number, and a gap in those tells someone who looks how many others were asked.

### Asking
- A question has up to 300 characters, and its reason up to 600. It's shown on the lines that it was typed on, everywhere but in the menu of questions that another may repeat. The board shows its kind of answer.
- Staff choose their own team, and can't ask until they have. If they move, their questions and the replies stay with the old team.
- Only the team that asked can reword a question, and only while it waits. While another team needs it, any change to its words, even of a capital, or to its kind of answer is refused, naming those teams. Its reason and days can still change.
- The same words can't be asked again while they're open or waiting. Two questions, or two teams' names, are the same if they differ only in capitals, accents, invisible characters or the size of a gap between words, which may be a line break.
- A question can only be withdrawn as a repeat of one that has an answer or may yet get one. The teams that needed the repeat then get that answer. Only staff are told which question it repeats.
- "We need this too", or a withdrawal as a repeat, is refused if the words or kind of the question relied on aren't those that the page showed.
- A team's inbox keeps each reply, and each withdrawal by another team, until someone there presses Done. A team that everyone has left can still be chosen until then.

### Replying
- An answer has up to 5,000 characters, and three photos or PDFs of up to 10 MB each. If a file's name doesn't end in its type, that's added, as in "rent.bat.pdf".
- A reply keeps the name that it was sent under. If a claimant's name has "helper" in it, their own replies add "(claimant)", though staff could get round that with look-alike letters. Replies from before claimants' names were saved are signed "the claimant".
- A name is saved as it's typed. It's shown without any characters that override the direction of text, on one line, and with at most four accents on a letter. One in Arabic or Hebrew reads from right to left, in its place in the sentence.
- A half-written reply outlasts a sign-out, on that device, for the same account's next sign-in. A removed helper can still read what they'd typed themselves.
- Its files aren't kept on the device. The card's warning is above the button that sends it, and stays until files are chosen again. The reply can still be sent without them. Discarding it drops its files too.

### Asking again
- "I don't understand this" is a reply, so it frees the place. By it, the inbox and the board offer "Ask again" to the team that asked, even after Done. The form shows the reply, and starts with the old words, reason, kind of answer and days.
- The clearer question's words can't be the same as those of the question that it clarifies, even by rewording it while it waits.
- A second try for one reply is told the clearer question's number, even if that has been withdrawn. A clearer question that isn't understood can be asked again in its turn.
- A clearer question has a new number, and its own reply date and two extra weeks. It goes ahead of all that's waiting, including other clearer ones, though staff can then move another in front. The form says when it will have to wait for room.
- Its card says that it's a clearer way of asking an earlier question, and gives that one's words. On the board, each of the two names the other's number.
- The reply leaves the inbox of the team that asked. Any other team that has it in its inbox at that moment keeps it there, and needs the clearer question too.

### Helpers
- A claimant has one helper, whom they can name once they've chosen a limit. One person can help several claimants.
- A claimant can send five invitations to help in any 24 hours, whatever the addresses and however they end. The next is refused, with the minute at which they can try again. Removing a helper is never refused.
- A helper types their name as they accept. It goes on their replies for that claimant, and becomes their account's name. It needs a visible letter, of any alphabet, and is otherwise unchecked, so the board shows their address beside it.
- A helper who accepted without such a letter, under an earlier release, can't reply or start a break until they've been invited again and given a name. Their replies from back then read just "(helper)".

### Getting a claimant started
- Anyone can create an account, but only staff can make it a claimant's. A staff account can't be a claimant's or a helper's, so staff use a personal address for that.
- A reference has up to 30 characters, and no two claimants share one, whatever its case and spaces.
- When a claim is put on an account that can already sign in, by adding it or correcting its address, that address is mailed once to sign in and choose a limit, unless they have by then. The mail gives no name, reference or question. If the account is disabled, it waits until that's enabled.
- Any other claimant is mailed a password link, which lasts a week from when staff send it. If it's unused by then, the board and the table say "Invitation expired", and the board offers to send another, which gives a new week. Pressing that while they have a link that works sends nothing.
- Until a claimant has chosen a password, saving their details also renames their account, ends their link and mails another, unless the account is disabled. After that, it leaves the account's name alone.
- Staff can change a claimant's address only until the claimant has chosen a limit. If the wrong person starts a line, or the claimant loses their mailbox, staff disable that account and any helper's, change the old line's reference, and add the claimant again, without their past answers.
- Staff can delete an account that has no password yet, unless it's a claimant's. Correcting a claim's address deletes such an account at the wrong one. Nothing else is ever deleted, so to end a claim, they withdraw its questions and disable the account.

### Disabled accounts
- Disabling an account ends its password link. A claimant is mailed a new one when they're enabled, and staff aren't offered one to send until then. Anyone else has to be invited again under People.
- While a claimant is disabled, staff can still ask, and their helper can still answer what's open, whose reply date runs on. The board and the table say "Can't sign in". The table shows that beside any "Overdue" or "On a break", and sorts and filters such a row as overdue or on a break.
- Their invitation to help isn't listed meanwhile, and accepting or declining it is refused as for one that's no longer open. Enabling them opens it again, with no new mail.
- When they're enabled, each open question that's late or has under seven days left becomes due seven days from that day, without using their own extra weeks. The mail about questions goes if anything is then open.

### Mail about questions
- It goes ten minutes after the first new question, to the claimant and the helper, unless nothing is open by then. Whoever brought a question up isn't mailed about it, and nor is anyone whose account is disabled. It never says what was asked.
- If the mail server refuses such a mail or the one that asks for a limit, or it's given up after three days of trying, the board says whose it was (the claimant's or the current helper's) and on what day, until a later one to them goes. The reply dates still run.

### Breaks
- Once a claimant has chosen a limit, a break can be started with no reason asked. It begins at once, and there's one at a time. The day back is from tomorrow to 28 days ahead, or 90 for staff.
- The claimant and their helpers can start three between them in any 365 days, however those end. A fourth is refused, with the day on which they can start another, and that the office can give one sooner. Breaks that staff start don't count.
- As it starts, each open question's reply date moves later by the days from today to the day back, and to at least seven days after the day back. That includes late and folded-away questions, and uses none of the claimant's extra weeks.
- The new reply dates are shown before it's confirmed, and the claimant or helper is told how many breaks are left. If midnight has passed since, they're shown the dates again first.
- During it, neither the claimant nor their helper is mailed about questions, even by a mail that was about to go. An invitation to help still goes, and open questions can be answered or given more time.
- The claimant or helper can move the day back later, up to 28 days from the break's start, and staff up to 90 days from today. Open questions move by the days added. That isn't a new break, and doesn't change who started it. Asking for the day that it already has changes nothing.
- A break ends by itself as the day back begins in London, or when the server next starts. However it ends, the mail about questions goes if anything is then open, though not to whoever ended it.
- A break outlasts the helper who started it, and their successor can't end it. Nor does disabling or enabling the claimant end it.
- During it, the page of questions leads with the day back and who started it, and folds the open questions away. The board says the same, and that a new question will wait. The claimant or a helper is named as on a reply, and staff as "NAME at the office", with the name that they had then.
- The table and a helper's list of people say who is on a break, with the day back, and the table can be filtered by that. A team's inbox lists each claimant on a break who has an open or waiting question that the team needs, with the soonest back first.
