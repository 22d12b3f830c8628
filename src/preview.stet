// Reads a preview's list of revisions, such as "4.1,2.3".
import error

const max_revisions = 20

pub data Named { campaign: Int, revision: Int }

pub fn parse(list: Str) -> List<Named> {
  var all = List<Named>()
  for entry in list.split(',') {
    if all.size == max_revisions { fail refusal("can have at most {max_revisions} revisions") }
    named = parse_entry(entry) else fail refusal("has to be a list such as 4.1,2.3")
    if all.any(earlier => earlier.campaign == named.campaign) {
      fail refusal("can't name a campaign twice")
    }

    all.push(named)
  }

  all
}

fn parse_entry(entry: Str) -> Named? {
  (campaign, revision) = entry.cut('.')
  Named { campaign: try parse_number(campaign), revision: try parse_number(try revision) }
}

fn parse_number(digits: Str) -> Int? { Int.of(try digits.to_u64()) }

fn refusal(why: error.Sentence) -> error.Error {
  error.with_field(error.bad_request(why), "preview")
}
