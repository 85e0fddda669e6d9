import ./models { common_length }

// Makes a beat of each letter.
fn beats(letters: Str) -> List<Beat> {
  List.filled_by(letters.size, at => Beat { cycle: at, payload: letters[at..at + 1] })
}

// Shows both sides, with the beats that aren't matched in capitals.
fn shown(sent: Str, received: Str) -> Text {
  found = match_beats(beats(sent), beats(received))
  "{shown_side(found.sent)}/{shown_side(found.received)}"
}

fn shown_side(fates: [any Fate]) -> Text {
  letters = fates.map(fate => match fate.view() {
    :matched(it) => copy it.payload
    :unmatched(it) => it.payload.upper_ascii()
  })

  letters.join("")
}

test "a lost beat is dropped, and a repeated one is duplicated" {
  expect shown("abc", "abc") == "abc/abc"
  expect shown("abc", "ac") == "aBc/ac"
  expect shown("abc", "abbc") == "abc/abBc"
  expect shown("abcd", "aacd") == "aBcd/aAcd"
}

test "a side may have no beats" {
  expect shown("", "") == "/" and shown("ab", "") == "AB/" and shown("", "ab") == "/AB"
}

test "a drop is found where it happened, though its payload comes again" {
  expect shown("abcabcabc", "acabcabc") == "aBcabcabc/acabcabc"
}

test "a drop and a later duplicate of the same payload don't cancel out" {
  expect shown("abcdab", "bcdaab") == "Abcdab/bcdaAb"
}

test "the later of equal beats is the one that's blamed" {
  expect shown("aaab", "aab") == "aaAb/aab"
  expect shown("abcd", "ababcd") == "abcd/abABcd"
}

test "the earlier of equal beats is blamed if matching it would cost another match" {
  expect shown("aba", "ba") == "Aba/ba"
  expect shown("ba", "aba") == "ba/Aba"
}

test "a corrupted or overtaken beat is both a drop and a duplicate" {
  expect shown("abc", "axc") == "aBc/aXc"
  expect shown("abcd", "bcda") == "Abcd/bcdA"
}

type Letter = a | b | c

fn spelled(letters: [Letter]) -> Text { letters.map(it => "{it}").join("") }

test "as many beats are matched as can be" (sent: List<Letter>, received: List<Letter>) {
  found = match_beats(beats(spelled(sent)), beats(spelled(received)))
  most = common_length(sent.map(it => "{it}"), received.map(it => "{it}"))
  expect found.sent.count(fate => fate is :matched(_)) == most
}

test "a link that only drops or only repeats isn't accused of the other" (
  plan: List<(Letter, Bool)>,
) {
  sent = spelled(plan.map(step => step.0))
  faults = plan.count(step => step.1)

  lossy = spelled(plan.filter(step => not step.1).map(step => step.0))
  losses = match_beats(beats(sent), beats(lossy))
  expect losses.sent.count(fate => fate is :dropped(_)) == faults
  expect losses.received.all(fate => fate is :matched(_))

  stuttering = plan.map(((letter, repeats)) => "{letter}".repeat(1 + Int(repeats))).join("")
  repeats = match_beats(beats(sent), beats(stuttering))
  expect repeats.received.count(fate => fate is :duplicated(_)) == faults
  expect repeats.sent.all(fate => fate is :matched(_))
}
