# Notes

## Open questions about the spec
There are none.

## Rules that must always hold
1. A question that's still waiting in line has no reply date, so it can never be overdue.
2. A question gets its reply date on the day that it reaches the claimant, with all the time that was promised. That date never moves earlier.
3. No new question is shown while the claimant is at their limit, whichever team is asking.
4. No question is kept waiting while the claimant has room for it. So answering one brings up the next. A claimant who is on a break, or whose account is disabled, has no room.
5. Only the claimant chooses their limit and names their helper.
6. A reply comes from the claimant or their current helper, and a helper's always carries the helper's name, which can be seen.
7. A helper who has been removed can see and do nothing more, from that moment.
8. No question is lost: it's waiting, open, replied to or withdrawn. A reply or a withdrawal is never changed afterward, and nor is its signature.
9. Claimants and helpers can't read a question that hasn't reached them.
10. A team that relies on a question gets the reply to the words that it relied on, or hears that it was withdrawn.
11. No question reaches a claimant whose account is disabled.
12. During a break, no question reaches the claimant and none of theirs is overdue.
13. Nobody but the claimant can cut short a break that they started.
14. Starting, lengthening or ending a break never makes a reply date earlier.
15. Only the team that asked can ask again, and only after "I don't understand this".
16. One reply never leads to two clearer questions.
17. Nobody becomes a claimant's helper while that claimant's account is disabled.
18. A half-written reply never comes back without its files unless the card says so.
19. On the screen, a helper's reply always shows their name and then "(helper)". No character in a name, of a person or a team, disturbs the words around it.

### Who may see and do what
| Person | Sees | Does |
|-|-|-|
| A claimant | Their own open questions, and the past ones that reached them | Replies, asks for more time, sets their limit, and names or removes their helper. Starts or lengthens a break, and ends any |
| Their helper | The same questions | Replies, asks for more time, and steps down. Starts or lengthens a break, and ends one that they started |
| Staff, of any team | Every claimant's whole line, with its replies, and the list of accounts | Add claimants, and add, reword, move up and withdraw questions. They ask their own team's again, give more time, can disable a claimant's or a helper's account, and never reply. They start or lengthen a break, and end one that staff started |
| An admin | What staff see | What staff do. They also invite staff, give roles and disable any account but their own |
| Anyone else | Only an open invitation to help that was sent to their address | Accepts or declines it |

## Other rules
- A limit is from 1 to 5. A question gives from 7 to 28 days, and a reply on the last day is in time.
- The office is in the UK. A day ends at midnight in London, and weekends and holidays count like other days.
- A question has reached the claimant when it leaves the line and appears on their page, whether or not they look. Nothing leaves the line until they've signed in once and chosen a limit.
- When a claimant lowers their limit, open questions stay open and keep their reply dates, and nothing new comes until there's room. The page folds away those beyond the limit, and keeps the soonest due in front, so "I need more time" can swap the question that's shown. By the heading it says how many are folded away, and how many of those are late. The office's table says "3 (limit 1)" while more are open than the limit, and otherwise "1 of 3".
- A late question stays open, can still be answered, still takes up a place, and is shown to staff as overdue. Nothing else follows from it in this app.
- The claimant's side can add a week to a reply date twice, and staff any number of times. If the date has passed, the week runs from today.
- "I don't understand this" is a reply. It frees the place, and the team can ask again, as below.
- A reply keeps the name that it was sent under, even if the claim's name is corrected later. If a claimant's name has "helper" in it, their own replies add "(claimant)". Those from before their names were saved are signed "the claimant".
- A reply can have three photos or PDFs, of up to 10 MB each. If a file's name doesn't end in its type, that's added, as in "rent.bat.pdf".
- A claimant is only told how many questions are waiting if they switch that on. It's switched off if the line moves to another account.
- A claimant's browser is sent each question's number. A gap in those tells someone who looks how many others were asked, even with the count off, but not what they say.
- A half-written reply outlasts a sign-out, on that device, for the same account's next sign-in. A removed helper can still read what they'd typed themselves.
- Its files aren't kept on the device. If any had been chosen when it comes back, the card says to choose them again, above the button that sends it, until some are chosen. It can still be sent without them. Discarding it drops its files too.
- A claimant has one helper, whom they can name once they've chosen a limit. One person can help several claimants.
- A claimant can send five invitations in any 24 hours, whatever the addresses and however they end. The next is refused, with the minute at which they can try again. Removing a helper is never refused.
- A helper types their name as they accept. It goes on their replies for that claimant, and becomes their account's name. It needs a visible letter, of any alphabet, and is otherwise unchecked, so the board shows their address beside it.
- A helper who accepted without such a letter, under an earlier release, can't reply or start a break until they've been invited again and given a name. A reply that they sent back then isn't signed again, and still reads just "(helper)".
- A name is saved as it's typed. It's shown without any characters that override the direction of text, on one line, and with at most four accents on a letter. One in Arabic or Hebrew reads from right to left, in its place in the sentence.
- Nobody checks a claimant's name either, so staff could spell "helper" in it with look-alike letters. Correcting a claim's name doesn't change the name of its account.
- A staff account can't be a claimant's or a helper's, so staff use a personal address for that.
- Anyone can create an account, but only staff can make it a claimant's. No two claimants share a reference, whatever its case and spaces.
- When a claim is put on an account that can already sign in, by adding it or correcting its address, that address is mailed once to sign in and choose a limit, unless they have by then. The mail gives no name, reference or question. If the account is disabled, it waits until that's enabled. Someone who was added before there was such a mail isn't sent it: the table calls them "Not started", and staff have to tell them.
- Staff can change a claimant's address only until the claimant has chosen a limit. Until then, saving their details sends a new invitation if they can't sign in yet.
- A new claimant's invitation lasts a week from when staff send it. If it's unused by then, the board and the table say "Invitation expired", and the board offers to send another, which gives a new week. Pressing that while they have a link that works sends nothing.
- Disabling an account ends its invitation. A claimant then shows as "Can't sign in", with no such offer, and is mailed a new one when they're enabled. Anyone else has to be invited again under People.
- A line that has started never moves. If the wrong person starts it, or the claimant loses their mailbox, staff disable that account and any helper's, change the old line's reference, and add the claimant again, without their past answers.
- Staff can delete an account whose invitation hasn't been used, unless it's a claimant's.
- While a claimant is disabled, staff can still ask, and their helper can still answer what's open, which keeps its reply date. The board and the table say "Can't sign in". The table shows that beside any "Overdue" or "On a break", and sorts and filters such a row as overdue or on a break.
- While they're disabled, their invitation to help isn't listed, and accepting or declining it is refused as for one that's no longer open. Enabling them opens it again, with no new mail.
- When they're enabled again, each open question that's late or has under seven days left becomes due seven days from that day, without using their own extra weeks. Then the line moves up, and the usual mail goes if anything is open.
- To end a claim, staff withdraw its questions and disable the account. Nothing is ever deleted.
- A question is shown on the lines that it was typed on, everywhere but in the menu of questions that another may repeat.
- The board shows each question's kind of answer.
- Staff choose their own team. Only the team that asked can reword a question, and only while it waits.
- While another team needs a question, any change to its words, even of a capital, or to its kind of answer is refused, naming those teams. Its reason and days can still change.
- "We need this too", or a withdrawal as a repeat, is refused if the words or kind of the question relied on aren't those that the page showed.
- The same words can't be asked again while they're open or waiting.
- Two questions, or two teams' names, are the same if they differ only in capitals, accents, spacing, line breaks or invisible characters.
- A question can only be withdrawn as a repeat of one that has an answer or may yet get one. The teams that needed the repeat then get that answer.
- Only staff are told which question a withdrawn one repeats.
- A team's inbox keeps each reply, and each withdrawal by another team, until someone there presses Done. A team that everyone has left can still be chosen until then.
- Mail about new questions goes ten minutes after the first of them, to the claimant and the helper, unless nothing is open by then. Whoever brought a question up isn't mailed about it, and nor is anyone whose account is disabled. It never says what was asked.
- If the relay refuses such a mail or the one that asks for a limit, or it's given up after three days of trying, the board says whose it was (the claimant's or the current helper's) and on what day, until a later one to them goes. Reply dates don't change.

### Asking again
- By a reply of "I don't understand this", the inbox and the board offer "Ask again" to anyone in the team that asked, even after Done. The form shows the reply, and starts with the old words, reason, kind of answer and days.
- The usual checks on a question apply, and its words can't be the same as those of the question that it clarifies. Nor can it be reworded to them while it waits.
- Each reply can be followed up once, even if the clearer question is then withdrawn. A second try is told that question's number. A clearer question that isn't understood can be asked again in its turn.
- The clearer question has a new number, and goes ahead of all that's waiting, including other clearer ones. It opens at once if the claimant has room, and the form says when they haven't. It never goes past their limit, into a break or to a disabled account. While it waits it's like any other: it has no reply date, the claimant can't see it, and staff can move another in front of it.
- As it opens it gets its own reply date and two extra weeks, and the usual mail goes.
- Its card says that it's a clearer way of asking an earlier question, and gives that one's words. On the board, each of the two names the other's number.
- The reply leaves the inbox of the team that asked. Any other team that has it in its inbox at that moment keeps it there, and needs the clearer question too.

### Breaks
- Once a claimant has chosen a limit, they, their helper or staff can start a break, with no reason asked. It begins at once, and there's one at a time. The day back is from tomorrow to 28 days ahead, or 90 for staff.
- The claimant and their helpers can start three between them in any 365 days, however those end. A fourth is refused, with the day on which they can start another, and that the office can give one sooner. Breaks that staff start don't count.
- As it starts, each open question's reply date moves later by the days from today to the day back, and to at least seven days after the day back. That includes late and folded-away questions, and uses none of the claimant's extra weeks.
- The new reply dates are shown before it's confirmed, and the claimant or helper is told how many breaks are left. If midnight has passed since, they're shown the dates again first.
- During it, neither the claimant nor their helper is mailed about questions, even by a mail that was about to go. An invitation to help still goes. Open questions can be answered or given more time, and staff can do all that they could before.
- The claimant or helper can move the day back later, up to 28 days from the break's start, and staff up to 90 days from today. Open questions move by the days added. That isn't a new break, and doesn't change who started it. Asking for the day that it already has changes nothing.
- A break ends by itself as the day back begins in London, or when the server next starts. If it's ended early, reply dates stay where they are. Either way the line moves up, and the usual mail goes if anything is open, though not to whoever ended it.
- A break outlasts the helper who started it, and their successor can't end it. Disabling or enabling the claimant doesn't end it, and a disabled claimant's line still waits after it.
- During it, the page of questions leads with the day back and who started it, and folds the open questions away. The board says the same, and that a new question will wait. The claimant or a helper is named as on a reply, and staff as "NAME at the office", with the name that they had then.
- A helper's list of the people whom they help says who is on a break, with the day back.
- The table says "On a break" with the day back, and can be filtered by that status. A team's inbox lists each claimant on a break who has an open or waiting question that the team needs, with the soonest back first.
