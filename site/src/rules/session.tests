import ./fixtures { restored }

test "a session goes from the opening window to a finer one across its mistakes" {
  var session = Session(7)
  expect session.number() == 1 and session.current.design.grade == :bold

  session.let_sun_in()
  expect not session.is_lit

  for pane in frame.sockets { session.move(pane, :socket(pane)) }
  session.move(18, :socket(19))
  session.let_sun_in()
  session.let_sun_in()
  expect session.is_lit and session.finished.size == 1 and session.number() == 1

  session.begin_next(8)
  session.begin_next(9)
  expect session.number() == 2 and session.reason == :follow_up(0, 2)
  expect session.current.design.spans(180) and session.current.design.spans(210)
  expect session.current.board == Board.deal(8)
}

test "a window can be rearranged until the sun has shown it, and not afterward" {
  var session = Session(7)
  session.move(1, :socket(2))
  expect session.current.board.pane_at(:socket(2)) == 1

  session.rearrange(session.current.as_made())
  session.let_sun_in()
  session.move(1, :socket(2))
  session.rearrange(Session(7).current)
  expect session.is_lit and session.current.board == Board.solved()
}

test "an arrangement of other glass is refused" {
  var session = Session(7)
  session.rearrange(restored(:gentle, 0))
  expect session == Session(7)
}

test "a pane slides only when it may, and never in a window that the sun has shown" {
  var session = Session(7)
  session.rearrange(session.current.as_made())
  may_slide = each(false, true)
  session.move(2, :socket(6), may_slide: may_slide)
  expect session.current.mistakes().size == if may_slide { 5 } else { 2 }

  session.let_sun_in()
  judged = copy session
  session.move(2, :socket(2), may_slide: may_slide)
  expect session == judged
}
