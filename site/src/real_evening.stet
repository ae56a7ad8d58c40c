// A real evening, which goes by the device's clock and what the organizer reports.
part of evening

data Desk {
  // When each team is due.
  due: List<Minute> = List.filled(team_count, 0),
  in_message: List<MatchId> = [],
  // These two are for the journal.
  lines: List<Line> = [],
  deed_count: Int = 0,
}

fn Source.desk(self) -> edit Desk {
  :real(desk) = edit self else panic("only a real evening has a desk")
  desk
}

// The matches in the message of calls: those that the clock has called, until the message is
// dismissed. A simulated evening has none.
pub fn Evening.in_message(self) -> [MatchId] {
  claim every id in result { @today.under_way(id) is not none }

  if @source is :real(desk) { desk.in_message } else { [] }
}

pub fn Evening.real(own: Sheet) -> Evening {
  claim result.kind == :real(own)
  claim every arrival in result.today.arrivals { arrival is none }
  claim every entry in result.today.bouts { entry is none }

  today = Day(own.rest, now: own.set_up)
  Evening { kind: :real(own), needs: needs.of_all(today), today, source: :real(Desk {}) }
}

// Brings a real evening up to the device's clock. Nothing is called in the minutes between, since
// nobody was there to see it.
pub fn Evening.catch_up(edit self, minute: Minute) {
  require @kind is :real(_)
  claim @today.now == max(old @today.now, minute)
  claim only_adds_calls(old @today, @today)

  // Each new call brings a message, and time passing takes none away.
  claim every id in 0..match_count {
    @in_message().has(id)
      == ((old @in_message()).has(id) or @today.bouts[id] != old @today.bouts[id])
  }

  before = copy @today
  @today.advance_to(minute)
  @make_calls()
  ids = List<MatchId>.filled_by(match_count, id => id)
  @source.desk().in_message += ids.filter(id => @today.bouts[id] != before.bouts[id])
}

// This is a deed, so that it outlasts another tab's clock, but it's nothing for Undo to take back.
pub fn Evening.dismiss(edit self, seen: [MatchId]) {
  require @kind is :real(_)
  claim every id in 0..match_count {
    @in_message().has(id) == ((old @in_message()).has(id) and not seen.has(id))
  }

  claim @today == old @today

  edit desk = @source.desk()
  desk.in_message.retain(id => not seen.has(id))
  desk.deed_count += 1
}

pub fn Evening.due(self, team: TeamId) -> Minute {
  require @kind is :real(_)

  @source.desk().due[team]
}

pub const overdue_minutes = 10

pub fn Evening.is_overdue(self, team: TeamId) -> Bool { @due(team) < @today.now }

// When a team that's absent from a real evening is planned for.
pub fn Evening.expected_at(self, team: TeamId) -> Minute {
  if @is_overdue(team) { @today.now + overdue_minutes } else { max(@due(team), @today.now + 1) }
}

spec fn fits(report: Report, today: Day) -> Bool {
  match report {
    :arrived(teams) => any team in teams { today.arrivals[team] is none }
    :due(team, _) => today.arrivals[team] is none
    :score(id, _) => today.under_way(id) is some(bout) and today.now - bout.called >= 3
  }
}

// The record has gained just the arrivals or the score that were reported, as of this minute.
spec fn only_adds(report: Report, before: Day, after: Day) -> Bool {
  after.now == before.now
    and (every team in 0..team_count {
      if report is :arrived(teams) and teams.has(team) and before.arrivals[team] is none {
        after.arrivals[team] == before.now
      } else {
        after.arrivals[team] == before.arrivals[team]
      }
    })
    and every id in 0..match_count {
      if report is :score(scored, score) and scored == id {
        after.bouts[id]?.finish == day.Finish { at: before.now, score }
      } else {
        after.bouts[id]?.finish == before.bouts[id]?.finish
      }
    }
}

// Fails with a BadReport if the report doesn't fit the record.
pub fn Evening.reported(self, report: Report) -> Evening {
  require @kind is :real(_)
  claim succeeds == fits(report, @today)
  claim if succeeds {
    carries_on(self, result) and only_adds(report, @today, result.today)
  }

  @after(it => it.take_down(report))
}

fn Evening.take_down(edit self, report: Report) {
  require @kind is :real(_)
  claim succeeds == fits(report, old @today)
  claim if succeeds { only_adds(report, old @today, @today) }

  match report {
    :arrived(teams) => {
      absent = teams.filter(team => @today.arrivals[team] is none)
      if absent.is_empty() { fail BadReport.already_here }
      for team in absent {
        @today.check_in(team)
        @announce(:arrived(team))
      }
    }
    :due(team, minute) => {
      if @today.arrivals[team] is not none { fail BadReport.already_here }
      @source.desk().due[team] = minute
      @announce(:due(team, minute))
    }
    :score(id, score) => {
      if @today.is_finished(id) { fail BadReport.already_scored }
      if @today.bouts[id] is none or @today.can_withdraw(id) { fail BadReport.not_started }
      @record_result(id, score)
    }
  }

  @write_down(:reported(report))
}

// Puts a finished match's score right. Fails with a Refusal if the record won't take the score.
pub fn Evening.corrected(self, id: MatchId, score: Score) -> Evening {
  require @kind is :real(_)
  claim succeeds == @today.can_correct(id, score)
  claim if succeeds {
    carries_on(self, result) and day.only_rescores(@today, result.today, id, score)
  }

  @after(it => it.correct(id, score))
}

fn Evening.correct(edit self, id: MatchId, score: Score) {
  require @kind is :real(_)
  claim succeeds == (old @today).can_correct(id, score)
  claim if succeeds { day.only_rescores(old @today, @today, id, score) }

  before = copy @today
  @today.correct(id, score)
  @source.keep_under_way(@today)
  @needs = needs.of_all(@today)

  // As in `carry_out`, no mat may wait for a match that isn't settled.
  @orders.lined_up.retain((_, kept) => @today.teams(kept) is not none)

  was = before.bouts[id]?.finish?.score else panic("a match that's corrected had a score")
  @announce(:corrected(id, @today.bouts[id] else panic("it's still on the record"), was))
  @announce_places(before)
  for other, entry in before.bouts {
    if entry is not none and @today.bouts[other] is none { @announce(:withdrawn(other)) }
  }

  @write_down(:corrected(id, score))
}

pub fn Evening.journal(self) -> Journal? {
  :real(own) = @kind else return none
  Desk { lines, deed_count, in_message, .. } = @source.desk()
  Journal { sheet: own, lines, now: @today.now, deed_count, in_message }
}

// Brings a real evening back, and makes no call of its own. Each line goes through Day again, and
// one that's refused is passed over, as in `replay`.
pub fn restore(kept: Journal) -> Evening {
  claim result.kind == :real(kept.sheet) and result.today.now >= kept.now
  claim if kept.sheet.set_up <= kept.now and kept.lines.all(line => line.at <= kept.now) {
    result.today.now == kept.now
  }

  var evening = Evening.real(kept.sheet)
  for line in kept.lines {
    evening.today.advance_to(line.at)
    var next = copy evening
    next.enter(line.event) catch _ { continue }
    evening = next
  }

  evening.today.advance_to(kept.now)
  evening.source.desk().deed_count = kept.deed_count
  evening.source.desk().in_message = kept.in_message
  evening.source.keep_under_way(evening.today)
  evening
}

// Does again what a line of the journal says was done.
fn Evening.enter(edit self, event: Event) {
  require @kind is :real(_)
  claim @today.now == old @today.now
  claim event is :corrected(_, _) or day.keeps_results(old @today.bouts, @today.bouts)

  match event {
    :called(mat, id) => @call_by_plan(id, mat)
    :changed(change) => @carry_out(change)
    :reported(report) => @take_down(report)
    :corrected(id, score) => @correct(id, score)
  }
}
