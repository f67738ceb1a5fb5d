import random { Rng }
import unicode
import server/scenarios
import ../share/wording { Wording }
import ./asking
import ./main { play }
import ./office { Office }
import ./onboarding
import ./samples { details }
import ./teams

with scenarios

test "a pasted no-break space doesn't make a second claim for one reference" {
  play(() => {
    expect Office().sam.send(Server.onboarding.add(details("Ann", "A\u{a0}1", "bo"))) fails e
      and e.message == "Another claimant has that reference."
  })
}

test "a line break doesn't make a question new" {
  play(() => {
    office = Office()
    office.ask(["Do you pay rent?"])
    asking_again = Server.asking.ask(office.line_id, Wording { text: "Do you\npay rent?" })
    expect office.tia.send(asking_again) fails e and e.message.contains("already asked")
  })
}

test "a doubled space doesn't make a second team" {
  play(() => {
    office = Office()
    office.sam.send(Server.teams.choose("Housing Benefit"))
    office.tia.send(Server.teams.choose("Housing  Benefit"))
    expect office.sam.send(Server.teams.list()) == ["Housing Benefit"]
  })
}

const spaces: List<Text> = [" ", "  ", "\t", "\r\n", "\u{a0}", "\u{202f}", "\u{3000}"]
const unseen: List<Text> = ["\u{ad}", "\u{200b}", "\u{200e}", "\u{2060}", "\u{feff}"]

// Returns the same words as someone else might type or paste them.
fn retyped(edit dice: Rng, words: Str) -> Text {
  var typed = ""
  for char in (if dice.below(2) == 0 { unicode.nfd(words) } else { " {words} " }).chars {
    letter: Text = "{char}"
    typed.add(match dice.below(2) {
      _ if char == ' ' => spaces[dice.below(spaces.size)]
      0 => unicode.upper(letter)
      else => unicode.lower(letter)
    })

    if dice.below(5) == 0 { typed.add(unseen[dice.below(unseen.size)]) }
  }

  typed
}

test "the same words are known however they're typed, and other words aren't" (seed: u64) {
  play(() => {
    var dice = random.new(seed)
    office = Office(limit: 1)
    for i, (words, is_new) in [("Tŷ 12", true), ("Tŷ 12", false), ("Tŷ 13", true)] {
      adding = Server.onboarding.add(details("Bo", retyped(edit dice, words), "bo{i}"))
      asking_it = Server.asking.ask(office.line_id, Wording { text: retyped(edit dice, words) })
      expect office.sam.post_call(adding).status() == if is_new { 200 } else { 400 }
      expect office.sam.post_call(asking_it).status() == if is_new { 200 } else { 400 }

      (if i == 0 { office.sam } else { office.tia }).send(
        Server.teams.choose(retyped(edit dice, words))
      )

      // Payments is listed too, since Sam's first question was theirs.
      expect office.sam.send(Server.teams.list()).size == if is_new { 3 } else { 2 }
    }

    office.rename("Bo ({retyped(edit dice, "helper")})")
    office.ann.send(office.reply(1))
    expect office.signatures()[0].ends_with(" (claimant)")
  })
}

const no_letters: List<Text> = [
  "\u{3164}", "\u{115f}", "\u{1160}", "\u{ffa0}", "\u{13441}", "\u{13442}", "\u{2800}", "\u{301}",
  "\u{fe0f}", "\u{e0041}", "\u{202e}", ".", "-", "7", "🙂",
]

const letters: List<Text> = ["B", "é", "ŵ", "李", "한", "ش", "Ж", "ব", "א", "ก"]

test "it takes one letter of any alphabet to be seen, and nothing else will do" (seed: u64) {
  var dice = random.new(seed)
  padding = no_letters + spaces + unseen
  var parts = List.filled_by(dice.below(6), _ => copy padding[dice.below(padding.size)])
  expect not has_visible_letter(parts.join(""))
  parts.insert(dice.below(parts.size + 1), letters[dice.below(letters.size)])
  expect has_visible_letter(parts.join(""))
}
