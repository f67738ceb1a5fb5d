// Who a reply or a break is from. That's saved with it as it's signed, and put into words whenever
// it's shown.
import calls
import server/backend { User }
import ../share/names { isolated }
import ./access
import ./account
import ./line { Line, Starter }
import ./question { Author }
import ./shown
import ./spelling
import ./state { State }

// ## Signing

// For the claimant or their helper, who have already been let in to this line.
pub fn sign(user: User, line: Line) -> Author {
  signer = author(user, line)

  // An earlier release let a helper accept under a name that can't be seen.
  if signer is :helper(helper) and not spelling.has_visible_letter(helper.name) {
    fail calls.invalid(
      "What you send has to carry your name, and the one that you gave has no letters. Stop helping, and ask to be invited again."
    )
  }

  signer
}

// Staff never reply, but they can start a break.
pub fn sign_break(db: State, user: User, line: Line) -> Starter {
  if access.is_claimants_side(user, line) {
    :claimants_side(sign(user, line))
  } else {
    :staff(account.name_of(db, user.id))
  }
}

fn author(user: User, line: Line) -> Author {
  claim match result {
    :helper(helper) => helper.id == user.id and line.helper?.account == helper
    :named_claimant(name) => name == line.details.name and line.helper?.account?.id != user.id
    :unnamed_claimant => false
  }

  if line.helper?.account is some(helper) and helper.id == user.id {
    :helper(helper)
  } else {
    :named_claimant(line.details.name)
  }
}

// ## In words

pub fn of_author(signer: Author) -> Text {
  claim shown.is_signature_of(result, signer)

  match signer {
    :unnamed_claimant => "the claimant"

    // Staff type this name, and it mustn't pass for a helper's signature.
    :named_claimant(name) if spelling.key(isolated(name)).contains("helper") =>
      "{isolated(name)} (claimant)"
    :named_claimant(name) => isolated(name)
    :helper(helper) => "{isolated(helper.name)} (helper)"
  }
}

pub fn of_starter(starter: Starter) -> Text {
  match starter {
    :claimants_side(signer) => of_author(signer)
    :staff(name) => "{isolated(name)} at the office"
  }
}

// How this user's replies will be signed, or none unless they're the line's helper.
pub fn as_helper(user: User, line: Line) -> Text? {
  signer = author(user, line)
  if signer is :helper(_) { of_author(signer) } else { none }
}
