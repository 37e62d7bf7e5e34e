fn measured(status: u16, body: Str) -> Percent? {
  with Http = web.FakeHttp { replies: [web.reply(status, body)] } {
    Meter("http://meter.example").measure("a") catch _ { none }
  }
}

test "a reading isn't rounded" {
  expect measured(200, `{"pot":"a","moisture_percent":2.0000001}`) == 2.0000001
}

test "nothing but a sensible reading of this pot counts" {
  expect measured(200, `{"pot":"b","moisture_percent":1}`) is none
  expect measured(200, `{"pot":"a","moisture_percent":-1}`) is none
  expect measured(200, `{"pot":"a","moisture_percent":null}`) is none
  expect measured(200, `{"pot":"a"}`) is none
  expect measured(500, `{"pot":"a","moisture_percent":1}`) is none
}
