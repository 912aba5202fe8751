// The terms that the claims about campaigns use.
part of campaigns

spec fn is_user(all: [Campaign], at: Int, phrase: Phrase) -> Bool {
  0 <= at < all.size and phrases.list(all[at].letter).has(phrase)
}

spec fn lists_users(users: [Size], phrase: Phrase, all: [Campaign]) -> Bool {
  every at: Size { users.count_of(at) == Int(is_user(all, at, phrase)) }
}

spec fn carries(text: Str, campaign: Campaign, share: Int) -> Bool {
  shared = phrases.in_both(text, campaign.letter)
  shared > 0 and 100 * shared >= share * phrases.list(campaign.letter).size
}

spec fn beats(text: Str, a: Campaign, b: Campaign) -> Bool {
  (a_shared, b_shared) = (phrases.in_both(text, a.letter), phrases.in_both(text, b.letter))
  (a_size, b_size) = (phrases.list(a.letter).size, phrases.list(b.letter).size)
  if a_shared != b_shared { return a_shared > b_shared }
  if a_size != b_size { a_size < b_size } else { a.name < b.name }
}

// It's what comparing the text with every letter would give.
spec fn is_right(found: Membership?, text: Str, all: [Campaign], share: Int) -> Bool {
  if found is not some(membership) {
    return every each in all { not carries(text, each, share) }
  }

  chosen = all.get(membership.campaign) else return false
  carries(text, chosen, share)
    and membership.shared == phrases.in_both(text, chosen.letter)
    and every other in all {
      not (carries(text, other, share) and beats(text, other, chosen))
    }
}

// Each sentence is in a passage, or has the words and signs of one of the campaign letter's.
spec fn hides_nothing(finding: Finding, text: Str, all: [Campaign]) -> Bool {
  every sentence in sentences.of(text) {
    finding.own.passages.flat_map(passage => passage).has(sentence)
      or (finding.membership is some(membership)
        and all.get(membership.campaign) is some(campaign)
        and any each in sentences.of(campaign.letter) {
          own_text.terms_of(each) == own_text.terms_of(sentence)
        })
  }
}

spec fn is_in(finding: Finding, campaign: Int?) -> Bool {
  if finding.membership is some(membership) {
    campaign == membership.campaign
  } else {
    campaign is none
  }
}

spec fn counts(tally: Tally, findings: [Finding], campaign: Int?) -> Bool {
  tally.responses == findings.count(finding => is_in(finding, campaign))
    and tally.with_own_text
      == findings.count(finding => is_in(finding, campaign) and finding.own.printed() != "")
}
