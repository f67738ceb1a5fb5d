// Follows the example in README.md, step by step.
import test_tabs { css, open_tab }
import server/scenarios { becomes_true, checkpoint }
import ./mailbox { mailed_code }
import ./main { play }
import ./pages { sign_in_by_form }

test "two teams ask, and answering the first gives the second its date" with scenarios, test_tabs {
  play(() => {
    (staff, since) = (open_tab("/"), checkpoint())
    sign_in_by_form(staff, "admin", "a-password")
    staff.type("Your team", "Payments")
    staff.click("Save team")

    staff.click("Claimants")
    staff.click("Add a claimant")
    staff.type("Full name", "Ann Lee")
    staff.type("Claim reference", "A1")
    staff.type("Email", "ann@example.com")
    staff.click("Add claimant")

    ann = open_tab("/reset#{mailed_code("ann", since)}", browser: "private")
    ann.type("Password", "a-password")
    ann.click("Set password")
    ann.click("Sign in with it")
    sign_in_by_form(ann, "ann", "a-password")
    ann.click("1")
    ann.click("Start")

    staff.type("Question", "How much rent do you pay?")
    staff.click("Add to the line")

    staff.click("Your account")
    staff.type("Your team", "Health")
    staff.click("Save team")
    staff.click("Claimants")
    staff.click("Ann Lee")
    staff.type("Question", "Who is your doctor?")
    staff.click("Add to the line")
    expect staff.texts(css(".entry .badge")) == ["Payments", "Health"]
    expect staff.texts(css(".entry .status"))
      == ["Reply by 15 Mar 2027, 14 days left", "Next in line, then 14 days to reply"]

    expect becomes_true(10s, () => ann.texts(css(".question h2")) == ["How much rent do you pay?"])
    ann.type("Your answer", "£540")
    ann.click("Send reply")
    expect ann.texts(css(".question h2")) == ["Who is your doctor?"]
    expect ann.is_visible("Please reply by Monday 15 March (14 days left).")
  })
}
