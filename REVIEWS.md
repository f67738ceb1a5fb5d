# Reviews
Since these were written, bugs 1 to 3 of the first review and 1 and 3 of the second have been fixed, and staff are shown when an invitation has expired. The owner has also settled that a clearer question waits for room. The rest stand.

## 9 January 2027, at ed01d72

### What was tried
- **On the built server:** strangers and other claimants, 30 rounds each of six replies and six "Ask again"s at once, a kill and restart, odd words, addresses and files, and a relay that defers or refuses some addresses among good ones. With 20,000 claimants and 60,000 waiting questions, each list took under 0.1 s.
- **On the pages, in scenes:** drafts across reloads, screens and two claimants, lost and late requests, a helper removed with a page open, dialogs left open during a change or past midnight, a break that ends while the server is down, and disabling at each stage.

Nothing went past a limit, made a waiting question overdue, let a removed helper in or gave one reply two clearer questions.

### Bugs, worst first
Sam is staff, and Ann is a claimant.

1. **Someone can still get into a line that staff have shut off.**
   - Input: Ann Lee's claim goes to the wrong address, and question 1 is waiting. Whoever has that address chooses a limit, and invites mal@example.com to help. Before Mal accepts, Sam does what NOTES.md says: he disables the account, changes the old reference and adds Ann again. Neither the board nor the table shows Mal, so he sees no helper to disable. Two days later, Mal accepts.
   - Right: Mal gets nothing, or Sam is shown the invitation and can stop it. Those steps are there to keep the wrong person out of Ann's claim.
   - Seen: Mal became the helper, read question 1 and answered it. The answer came to Payments' inbox under "Ann Lee", signed "Mal (helper)".
2. **A reply goes without the file that was chosen for it, and nobody is warned.**
   - Input: Ann types "See attached" and chooses a PDF. She looks at Past answers, comes back to Questions and presses "Send reply". It also happens without leaving the page: when staff start a break meanwhile, or when "I need more time" folds that question away.
   - Right: the file goes too, or she's told to choose it again. A reply can't be changed or added to, and she can't write to the office herself.
   - Seen: her words came back, with "You typed this earlier" and nothing about the file, and "Add a photo or a document" was closed again. The reply was saved with no file, and she was thanked for it.
3. **A helper can scramble the "(helper)" on their replies.**
   - Input: Bo accepts under the name "Ann Lee" followed by U+202E (right-to-left override), and replies.
   - Right: "Sent by Ann Lee (helper) on 1 Mar 2027", or the name is refused. That word is all that tells this reply from Ann's own.
   - Seen, in Chromium: the inbox reads "Sent by Ann Lee7202 raM 1 no (repleh)".
4. **Adding a space makes the same words count as new.**
   - Input: after "What are your eligible housing costs?" isn't understood, Sam asks again with "What are your eligible housing costs ?".
   - Right: it's refused. NOTES.md says that questions, and teams' names, are the same if they differ only in spacing.
   - Seen: Ann got it as "a clearer way of asking", which used up that reply's one follow-up. "Rent ?" was also taken while "Rent?" was open, and "Healthcare" and "Health care" became two teams.
5. **A claim can't be corrected if its account was disabled before the invitation was used.**
   - Input: Sam adds Dee, and disables her account under People. Under "Correct details" he changes only her name, or only her reference.
   - Right: it's saved, as it is for a disabled claimant who has started.
   - Seen: nothing was saved, and he was told "That name or email address already has an account."
6. **One invitation to help can be mailed twice.**
   - Input: Ann invites a mistyped address, which the relay defers with 450. Five minutes later she removes it, and invites the right one.
   - Right: one mail, as README.md says of each invitation.
   - Seen: the right address got the invitation at once, and again five minutes later.

### For the owner to decide
Each of these was seen, follows the notes or looks deliberate, and could hurt someone.
- **A clearer question often doesn't arrive straight away,** though the ticket says that it does. With a limit of 1 and anything waiting, the unclear reply brings up the next question, and the clearer one waits behind that. This is the open question in NOTES.md.
- **A disabled claimant can't remove their helper,** who can still read all their past answers. The notes' way to end a claim leaves it so for good.
- **A disabled helper still looks active.** The board says "Helped by", and Ann's page says that he is her helper. She may be counting on him while her reply dates run.
- **A helper's address leaves with them.** One who accepts as "Dr Patel", replies and steps down leaves only "Dr Patel (helper)" on the board.
- **A helper or staff can end a break that the claimant made longer,** if they started it. Bo started one of a day, Ann made it 28 days, and Bo ended it. A helper can also use up the year's three breaks in a minute.
- **Any member of staff can ask another team's question again,** by choosing that team for a moment.
- **Staff aren't told if the relay refuses a new claimant's invitation.** The board has no warning, so a mistyped address looks like someone who hasn't got round to it.

## 9 January 2027, a second look, at 6d0b572
The code is the same as above, so those findings stand and aren't repeated.

### What was tried
- **In Chromium, against the built server:** double clicks, a card that moves under the pointer or while it's typed in, jumping through history between two claimants, Back after signing out, a helper and a claimant sharing one browser, a session that ends under a dialog, another time zone, the tables' search, and a phone's width. Also files of the wrong size, type or number, 30 MB sent at 1 Mbit/s, a line of 600 questions, and tables of 20,000.
- **On the built server and in scenes:** upgrading data from the first release (4361811), invitations that expire or are interrupted, NOTES.md's steps for a wrong claimant, inviting someone of a higher rank, ADMIN_EMAIL set to a claimant's, a stranger's refused uploads, and two servers on one folder.
- **Not tried:** backups and the Dockerfile, since `stet deploy` lacked a tool here, and hearing "Read aloud", since the browser had no voice.

None of SPEC.md's four promises was broken. At 360 pixels wide, a very long name pushes the "Help NAME" button or a question's card off the side, but both can be scrolled to.

### Bugs, worst first
1. **A new claimant who is disabled and enabled again is left with no way in, and staff can't tell.**
   - Input: Sam adds Dee. Before she uses her invitation, he presses Disable on her row under People, and a minute later Enable. She opens her link the same day.
   - Right: the link works, or she's sent another, or Sam is told to send one. Her mail gives her a week, and someone who already had an account is mailed once it's enabled.
   - Seen: "This link has been used or has expired." Enabling mailed nothing, and nor did "Forgot your password?". "Create an account" told her to open the link, or ask to be invited again. The table said "Not started", and the board that nothing reaches her until she signs in. Saving "Correct details" does send a new link, but nothing prompts that.
2. **After an upgrade, "Ask again" can take a reply from the team that asked, which then never gets the answer.**
   - Input: under the first release, Sam's team is "Housing Support", and Uma types hers with two spaces, which made a second team. Ann doesn't understand Sam's question 3. After the upgrade, Uma presses "Ask again" on the board, and Ann answers question 4.
   - Right: the answer reaches Sam's inbox, whether they count as one team or as two (rule 10). If they're two, Uma should have been refused (rule 15).
   - Seen: the reply to 3 left Sam's inbox, though nobody there had pressed Done. The answer to 4 went only to Uma's.
3. **A question's line breaks are dropped, so a list runs together.**
   - Input: in the Question box, which takes several lines, Sam types "Which of these do you pay, and how much?", and then "Rent", "Service charge" and "Council tax", each on a line of its own.
   - Right: Ann sees three items, as she does when there are lines in "Why we're asking". Or else the box takes only one line. An open question can't be reworded.
   - Seen, in Chromium: her card reads "Which of these do you pay, and how much? Rent Service charge Council tax".

### For the owner to decide
Each of these was seen, follows the notes or looks deliberate, and could hurt someone.
- **The notes' steps for a wrong claimant leave three things stuck.**
  - If Dee's claim was started at the address of Cy, who also claims, Cy can never be added there: "Another claimant has that address."
  - Questions stay on the old line. Health's inbox went on counting one as waiting, though it will never reach Dee, and nobody in Health was told.
  - Disabling the helper shuts them out of everyone else whom they help. Enabling them gives the old line back too.
- **A question that's sent to the wrong claimant can't be taken back.** Sam withdrew "Is your epilepsy, Mr Ng, any worse?" from Eve's line within seconds. It stays in her Past answers, word for word.
- **An invitation expires after a week, and staff aren't shown that.** Dee can then neither get a new link nor create an account. Her board looks as it did on the first day, and People still says "Invited".
- **"I don't understand this" sounds finished before anything is sent.** The card says "That's fine. We'll send it back to Payments". If Ann leaves without pressing "Send it back", the question stays open and its date runs on.
- **A claimant isn't told when their helper steps down.** There's no mail, and nothing on the page of questions, while the reply dates run on.
- **The inbox leaves out what staff need to judge an item.** Replies from two claimants called John Smith have no reference to tell them apart. A disabled claimant is listed as "2 days overdue", without "Can't sign in".
- **Words that weren't understood can come back as the clearer ones.** After two unclear replies, Sam asked again in the first question's exact words, and Ann's card gave them as a clearer way of asking.
- **"Has this been asked already?" can miss an exact repeat.** It shows the first three that are at all alike, open ones first. Three of those hid an answered question that had the very same words.
