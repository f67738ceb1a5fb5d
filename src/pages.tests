// What many scenes do in a browser.
import test_tabs { BrowserTab, css }
import server/scenarios { TestClient, checkpoint }
import ./mailbox { mailed_code }

// Opens a page, and returns the text of each element that matches. A tab that was left open would
// go on asking for changes while the scene waits.
pub fn texts_at(client: TestClient, path: Str, selector: Str) -> List<Text> {
  tab = client.open_tab(path)
  texts = tab.texts(css(selector))
  tab.close()
  texts
}

pub fn join_by_form(tab: BrowserTab, name: Str) {
  tab.click("Create an account")
  tab.type("Email", "{name}@example.com")
  tab.type("Full name", name)
  tab.type("Password", "a-password")
  since = checkpoint()
  tab.click("Join")
  tab.type("Code", mailed_code(name, since))
  tab.click("Join")
}

pub fn sign_in_by_form(tab: BrowserTab, name: Str, password: Str) {
  tab.type("Email", "{name}@example.com")
  tab.type("Password", password)
  tab.click("Sign in")
}
