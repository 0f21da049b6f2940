// Spans and runs as JSON.

import coverage { Demand, Line, Run, Span, whole_line }
import json { Json }
import ./helpers { desk_demand, desk_rota }

test "shortfalls are written as spans with depths, and read back equal" {
  shortfalls = desk_rota().shortfalls(desk_demand())
  text = json.encode(shortfalls)
  expect text == `[{"span":{"start":17,"end":18},"depth":1}]`
  expect json.decode<List<Run>>(text) == shortfalls
}

test "the whole line and an empty span are written exactly, and read back equal" {
  expect json.encode(whole_line) == `{"start":-9223372036854775808,"end":9223372036854775807}`
  expect json.encode(Span(7, 7)) == `{"start":7,"end":7}`
  span = each(whole_line, Span(7, 7))
  expect json.decode<Span>(json.encode(span)) == span
}

test "reading fails if a span's ends are reversed, missing or not integers" {
  text = each(
    `{"start":9,"end":3}`,
    `{"end":3,"start":9}`,
    `{"start":1,"end":3,"start":9}`,
    `{"start":9223372036854775807,"end":-9223372036854775808}`,
    `{"start":9}`,
    `{"start":-9}`,
    `{"end":9}`,
    `{}`,
    `{"start":1.5,"end":3}`,
    `{"start":1,"end":3.5}`,
    `{"start":"1","end":3}`,
    `{"start":null,"end":3}`,
    `{"start":0,"end":9223372036854775808}`,
  )

  expect json.decode<Span>(text) fails json.Error { .. }
  expect json.decode<Run>(`{"depth":1,"span":` + text + `}`) fails json.Error { .. }
}

test "a span is read with its fields in any order, a 1.0 for 1, or an unknown field" {
  text = each(`{"end":3,"start":1}`, `{"start":1.0,"end":3}`, `{"start":1,"name":"Ann","end":3}`)
  span = json.decode<Span>(text)
  expect span == Span(1, 3)
  expect json.encode(span) == `{"start":1,"end":3}`
}

test "reading fails at an exponent, a span that's a list, or a run that lacks a field" {
  expect json.decode<Span>(`{"start":1,"end":1e2}`) fails json.Error { .. }
  expect json.decode<Span>(`[1,3]`) fails json.Error { .. }
  expect json.decode<Run>(`{"span":{"start":1,"end":3}}`) fails json.Error { .. }
  expect json.decode<Run>(`{"depth":1}`) fails json.Error { .. }
}

test "any two integers read as a span just when they're in order" (a: Int, b: Int) {
  (start, end) = each((a, b), (b, a), (a, a))
  text = json.object().put("start", start).put("end", end).finish()
  expect json.try_decode<Span>(text) == Span.checked(start, end)
}

data Shift { span: Span, is_pinned: Bool }
data Plan is Json { shifts: List<Shift>, stretches: List<Run> }

test "a rota that's saved and read back trims as the original would" {
  rota = desk_rota()
  shifts = rota.handles().map(handle => Shift {
    span: rota.get(handle) else panic("it's live"),
    is_pinned: rota.is_pinned(handle),
  })

  plan = json.decode<Plan>(json.encode(Plan { shifts, stretches: desk_demand().profile() }))

  var restored = Line()
  for shift in plan.shifts {
    handle = restored.add(shift.span)
    if shift.is_pinned { restored.pin(handle) }
  }

  untrimmed = copy restored
  gone = restored.trim(Demand(plan.stretches))
  expect gone == [untrimmed.handles()[2], untrimmed.handles()[4]]
  expect gone.filter_map(handle => untrimmed.get(handle)) == [Span(8, 11), Span(11, 15)]
}
