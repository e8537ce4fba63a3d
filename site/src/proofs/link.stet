// A link opens the very street that was built, or is refused.
part of link

pub proof fn reads_back(draft: Draft) {
  claim if code_of(draft) returns code and draft_from(code) returns read { read == draft }

  numbers_read_back(draft.street)
  prove Draft.of(draft.name, draft.street) == draft
}

pub proof fn refuses_a_cut(draft: Draft, cut: Str) {
  spec code = code_of(draft)

  require cut.size < code.size and cut.bytes == code.bytes[..cut.size]

  claim draft_from(cut) is none

  seal.refuses_a_cut(code, cut.size)
}

pub proof fn refuses_a_slip(draft: Draft, mistyped: Str, at: Int) {
  require seal.differ_only_at(code_of(draft), mistyped, at)

  claim draft_from(mistyped) is none

  seal.refuses_a_slip(code_of(draft), mistyped, at)
}

// The order in which the landmarks were added makes no difference to a street.
pub spec fn is_same_street(a: Street, b: Street) -> Bool {
  a.houses == b.houses
    and a.transmitters == b.transmitters
    and is_permutation(a.obstacles, b.obstacles)
}

pub proof fn fingerprints_differ(a: Draft, b: Draft) {
  spec (x, y) = (numbers_of(a.street), numbers_of(b.street))

  require fingerprint(a) == fingerprint(b)

  claim is_same_street(a.street, b.street)

  prove json.means(fingerprint(a), in_order(x)) and json.means(fingerprint(a), in_order(y))
  prove in_order(x) == in_order(y)
  prove x.0 == y.0 and x.1 == y.1 and is_permutation(x.2, y.2)
  prove is_permutation(x.2.map(landmark_from), y.2.map(landmark_from))
  numbers_read_back(a.street)
  numbers_read_back(b.street)
}

proof fn numbers_read_back(street: Street) {
  require is_within_limits(street)

  claim street_from(numbers_of(street)) == street

  // Each house, transmitter and landmark is read back from its own number.
  prove every house in street.houses { house_from(house_number(house)) == house }
  prove every mast in street.transmitters { transmitter_from(transmitter_number(mast)) == mast }
  prove every obstacle in street.obstacles { landmark_from(landmark_number(obstacle)) == obstacle }
}
