// The moisture meter, which is an HTTP service.
import error
import json { Json }
import web
import ./pots { Percent, PotId }

pub type Meter { api: web.Client }

data Request is Json { pot: PotId }
data Answer is Json { pot: Text, moisture_percent: Percent }

pub fn Meter.new(url: Url) -> Meter {
  Meter { api: web.Client { site: web.site(url), timeout: 5m } }
}

pub fn Meter.measure(self, pot: PotId) -> Percent {
  answer = @api.post_json<Answer>("/checks", json.encode(Request { pot }), effect: :reads)
  if answer.pot != pot { fail error.other("the meter answered for pot {answer.pot}") }
  answer.moisture_percent
}
