import ./samples { Tweak, copy_of, grans_street, tweaked }

// If this fails, links that people have sent, and their results, no longer mean what they did.
test "a code keeps its meaning" {
  var draft = copy_of(12)
  draft.apply(:remove(:landmark(2)))
  draft.apply(:add_landmark(:church))
  draft.apply(:move(:landmark(2), 868, 0))
  code = "008b1bec7e38WyJDdXAgRmluYWwgV2F5IixbWzEwNDE2LDExNTM5MiwxMjI0MDQsMTEzOTIsMjQxNiwx"
    + "MTMzOTJdLFsxNDAxMDAsMTA3MTAwODBdLFszMTgyMjQsMzA0NzAxMTIsMjA4NjgxNzZdXV0"
  expect draft_from(code) == draft
  expect fingerprint(draft)
    == "[[10416,115392,122404,11392,2416,113392],[140100,10710080],[318224,20868176,30470112]]"
}

test "any draft is read back from its code, which an address can hold as it is" (
  tweaks: List<Tweak>,
) {
  draft = tweaked(tweaks)
  code = code_of(draft)
  expect draft_from(code) == draft
  expect code.bytes.all(c => c is 'a'..='z' | 'A'..='Z' | '0'..='9' | '-' | '_')
}

test "the largest draft has a code of under 400 characters" {
  var draft = copy_of(12)
  draft.apply(:rename(each("🏠", `"`).repeat(30)))
  expect code_of(draft).size < 400 and draft_from(code_of(draft)) == draft
}

test "a code that's cut short anywhere, or has any one character changed, is refused" {
  code = code_of(grans_street())
  for at in 0..code.size {
    expect draft_from(code.first_bytes(at)) is none
    for other in "abcdefghijklmnopqrstuvwxyzABCDEFGHIJKLMNOPQRSTUVWXYZ0123456789".bytes {
      var bytes: List<u8> = copy code.bytes
      bytes[at] = other
      expect (draft_from(bytes.utf8_lossy()) is none) == (other != code[at])
    }
  }
}

fn forged(contents: Str) -> Text { seal.sealed(codec.base64_url(contents)) }

test "a code with a good seal is still refused if it breaks a limit" {
  expect draft_from(forged(`["A",[[13404],[10170070],[10146176,30080240]]]`)) is not none
  contents = each(
    `["A",[[],[10170070],[]]]`,
    `["A",[[13404,13404,13404,13404,13404,13404,13404],[10170070],[]]]`,
    `["A",[[13400],[10170070],[]]]`,
    `["A",[[18404],[10170070],[]]]`,
    `["A",[[33404],[10170070],[]]]`,
    `["A",[[13404],[],[]]]`,
    `["A",[[13404],[10170070,10060070],[]]]`,
    `["A",[[13404],[60070,10170070,10100070],[]]]`,
    `["A",[[13404],[10171070],[]]]`,
    `["A",[[13404],[10170069],[]]]`,
    `["A",[[13404],[10170181],[]]]`,
    `["A",[[13404],[10170070],[10147176]]]`,
    `["A",[[13404],[10170070],[10146175]]]`,
    `["A",[[13404],[10170070],[30080241]]]`,
    `["A",[[13404],[10170070],[224,224,224,224]]]`,
    `["A",[[13404],[10170070],[]],1]`,
    `["A\n",[[13404],[10170070],[]]]`,
    `["1234567890123456789012345678901",[[13404],[10170070],[]]]`,
  )

  expect draft_from(forged(contents)) is none
}

test "whatever numbers a code has, it's refused or is read as just those" (a: Number, b: Number) {
  choices: List<Numbers> = [([a], [b], []), ([13404], [a], [b]), ([13404], [140100], [a, b])]
  for numbers in choices {
    draft = draft_from(wrapped(("A", numbers)))
    expect draft is none or (draft is some(read) and numbers_of(read.street) == numbers)
  }
}

test "a fingerprint goes by the houses and sky, and not by the name or the landmarks' order" {
  var draft = copy_of(12)
  draft.apply(:rename("Another"))
  draft.apply(:remove(:landmark(0)))
  draft.apply(:add_landmark(:gasholder))
  draft.apply(:move(:landmark(2), 318, 0))
  expect fingerprint(draft) == fingerprint(copy_of(12))
  draft.apply(:move(:landmark(2), 319, 0))
  expect fingerprint(draft) != fingerprint(copy_of(12))
}
