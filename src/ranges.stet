// The range of time that a timeline or an impact is asked for.
import error
import server/http
import ./dates { Dates }

pub data RangeQuery is http.Query { starts_at: Moment? = none, ends_at: Moment? = none }

pub spec fn RangeQuery.asks_for(self, range: Dates) -> Bool {
  (@starts_at is none or @starts_at == range.starts_at) and @ends_at == range.ends_at
}

// By default it's from now on. `refusal` is the error's message if it would be empty.
pub fn RangeQuery.range(
  self,
  refusal: error.Sentence = "the range has to end after it starts",
) -> Dates {
  starts_at = @starts_at else Clock.now()
  if @ends_at is some(end) and end <= starts_at { fail error.bad_request(refusal) }
  Dates { starts_at, ends_at: @ends_at }
}
