fn verdict(
  shape: Shape,
  lead: Lead,
  header: HeaderStrength,
  length: LengthEvidence,
  order: DateOrder,
) -> Verdict {
  weigh(Evidence { shape, lead, header, length, order })
}

test verdict {
  :dated, :blank_line, :typed, :undeclared, :later            => :start
  :dated, :blank_line, :typed, :undeclared, :earlier          => :doubtful_start
  :dated, :blank_line, :typed, :undeclared, :earlier_again    => :start
  :dated, :line_end, :machine_made, :undeclared, :close       => :doubtful_start
  :dated, :line_end, :machine_made, :ends_here, :earlier      => :start
  :dated, :blank_line, :sparse, :undeclared, :close           => :doubtful_start
  :dated, :line_end, :sparse, :undeclared, :close             => :doubtful_text
  :dated, :blank_line, :absent, :undeclared, :close           => :doubtful_text
  :dated, :blank_line, :absent, :ends_here, :close            => :doubtful_start
  :dated, :blank_line, :machine_made, :covers, :close         => :doubtful_text
  :dated, :blank_line, :machine_made, :covers, :later         => :doubtful_start
  :dated, :blank_line, :machine_made, :overshoots, :earlier   => :doubtful_start
  :misdated, :blank_line, :typed, :undeclared, :unknown       => :doubtful_start
  :bare, :blank_line, :machine_made, :undeclared, :unknown    => :start
  :bare, :blank_line, :typed, :undeclared, :unknown           => :doubtful_text
  :partial, :blank_line, :machine_made, :undeclared, :unknown => :doubtful_start
  :partial, :blank_line, :absent, :ends_here, :unknown        => :text
  :sentence, :blank_line, :typed, :undeclared, :unknown       => :text
  :sentence, :blank_line, :machine_made, :ends_here, :unknown => :doubtful_text
}

test "dates are compared with an allowance for time zones" {
  noon = Moment.epoch() + 12h
  var timeline = Timeline.new()
  expect timeline.order_of(noon) == :unknown

  timeline.add(noon)
  expect timeline.order_of(none) == :unknown
  expect timeline.order_of(noon + each(-26h, 0h, 26h)) == :close
  expect timeline.order_of(noon + 27h) == :later
  expect timeline.order_of(noon - 27h) == :earlier

  timeline.add(noon - 1h)
  expect timeline.order_of(noon - 100h) == :earlier

  timeline.add(noon - 28h)
  expect timeline.order_of(noon - 100h) == :earlier_again
}

test "a step back is only excused once the mailbox has clearly run backward" (steps: List<i8>) {
  var timeline = Timeline.new(), date = Moment.epoch(), has_run_backward = false
  timeline.add(date)
  for hours in steps {
    date += 1h * Int(hours)
    timeline.add(date)
    if hours < -26 { has_run_backward = true }
    if hours > 0 { has_run_backward = false }
    expect timeline.order_of(date - 100h)
      == if has_run_backward { :earlier_again } else { :earlier }
  }
}
