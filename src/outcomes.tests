import ./claimants { Claimant }
import ./helpers { character, merge_date }
import ./merge { Merge }

// Returns the explanation for the first of the claimants.
fn explanation(claimant: Claimant, others: [Claimant]) -> Text? {
  request = Merge { date: merge_date(), claimants: [claimant] + others, reserved: ["Admin"] }
  outcomes = merge.settle(request).outcomes
  (try outcomes.first_where(outcome => outcome.claimant == claimant.identity())).explanation
}

test "a keeper needs no explanation" {
  expect explanation(character("1"), [character("2")]) is none
}

test "a loser is told what happened to each alternative, up to the one that they got" {
  loser = character("2", "Bob", alternatives: ["admin", "Ann", "Rob", "Tom"])
  expect explanation(loser, [character("1", "BOB", age: 2000), character("3", "Ann")]) == """
    Your character "Bob" from north couldn't keep its name, because another with the same name, or one like it, was created earlier.
    Your alternative "admin" is reserved, or looks like a reserved name.
    Your alternative "Ann" isn't available, because it or a name like it is in use or set aside.
    It's now called "Rob", one of your alternatives.
    You receive 101 credits and 1 free rename.
    """
}

test "an absent player is told of the temporary name and the hold" {
  loser = Claimant { ..character("2", "Bob", played: [], alternatives: ["Rob"]), kind: :guild }
  expect explanation(loser, [character("1", "Bob")]) == """
    Your guild "Bob" from north couldn't keep its name, because another with the same name, or one like it, had the more recent activity, or its player did.
    It has the temporary name "Bob2" until you choose another.
    Since you were away, "Rob" is held for you through 2027-07-07.
    You receive 100 credits and 1 free rename.
    """
}

test "the rule that decided is named" {
  expect explanation(character("2"), [character("1", played: [1, 2])])?.contains("on more days")
    == true
  expect explanation(character("2"), [character("1")])?.contains("won the tie-break") == true
}

test "an invalid name can't add lines or commands to the message" {
  expect explanation(character("1", "A\nB\u{1b}\u{202e}"), []) == """
    Your character "A\u{fffd}B\u{fffd}\u{fffd}" from north couldn't keep its name, because that name has a character that names can't have.
    It has the temporary name "Player2" until you choose another.
    You receive 101 credits and 1 free rename.
    """
}

test "an explanation is the same whoever won, and by however much" {
  loser = character("1", "Bob", alternatives: ["Rob"])
  winner = character("2", "Bob", played: [1, 2])
  another = Claimant {
    ..character("secret", "BOB", played: [5, 6, 7, 800], age: 900),
    world: "south",
    kind: :guild,
  }

  expect explanation(loser, [winner]) == explanation(loser, [another])
}
