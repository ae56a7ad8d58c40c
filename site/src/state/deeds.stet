// What the organizer can do to the evening. What's said after each deed is in `announcer.after`.
import widgets/dialog
import widgets/toasts
import ../announcer { Outcome }
import ../day { Refusal, Score }
import ../diary { Change }
import ../draw { MatchId }
import ../evening { Evening }
import ../journal { BadReport, Report }
import ../kind { Kind }
import ../take_back
import ../warm_up
import ../words
import ./clocks
import ./dialogs
import ./keeping
import ./playback
import ./session { full_clock }
import ./shifts

pub fn skip_to_next_call() {
  playback.pause()
  if clocks.bring_up_to_date() { keeping.do_deed(it => it.run_to_next_call()) }
}

pub fn skip_to_end() {
  if clocks.bring_up_to_date() { keeping.do_deed(it => it.run_to_end()) }
}

pub action start(wanted: Kind) {
  skip if running

  _ = clocks.bring_up_to_date()
  if session.is_real and not session.tonight.is_over() {
    is_agreed = await dialog.confirm(
      "Replace your real evening?",
      detail: "It isn't finished. Its arrivals, calls and scores will be lost for good.",
      accept: "Replace it",
      decline: "Keep it",
      is_destructive: true,
    )
    if not is_agreed { return }
  }

  playback.pause()
  dialogs.close()
  keeping.begin(match wanted {
    :simulated(setup) => Evening(setup)
    :real(own) => Evening.real(own)
  })
}

// Returns false, having said why, if the organizer's deed is refused.
fn attempt(deed: pure fn(Evening) -> Evening fails Refusal | BadReport) -> Bool {
  if not clocks.bring_up_to_date() { return false }
  changed = deed(session.tonight) catch failure {
    why: Text = match failure {
      Refusal(reason) => words.refusal(session.kind, reason)
      BadReport(reason) => words.bad_report(reason)
    }

    toasts.show("{why}.", kind: :error)
    return false
  }

  (earlier, notices_before) = (copy session.today, copy session.notices)
  keeping.do_deed(it => it = copy changed)
  shifts.show(warm_up.shifts(earlier, notices_before, session.today, session.notices))
  dialogs.close()
  true
}

// `before` is the evening that the organizer last heard of.
fn tell(deed: announcer.Deed, before: Evening) {
  for message in announcer.after(deed, before, session.tonight) {
    toasts.show(message.text, duration: message.duration)
  }
}

pub fn make(change: Change) {
  (before, finish_before) = (copy session.tonight, session.spread.likely())
  if not attempt(it => it.changed(change)) { return }
  (finish_after, warm_ups_moved) = (session.spread.likely(), shifts.by_team.size)
  tell(:changed(change, Outcome { finish_before, finish_after, warm_ups_moved }), before)
}

pub fn report(what: Report) {
  before = copy session.tonight
  if attempt(it => it.reported(what)) { tell(:reported, before) }
}

// `recorded` is the score that the form opened with. Saving that does nothing, even if another tab
// has corrected it since.
pub fn correct(id: MatchId, recorded: Score, score: Score) {
  if score == recorded {
    dialogs.close()
    return toasts.show("You didn't change {draw.code(id)}'s score, so nothing was corrected.")
  }

  if not clocks.bring_up_to_date() {
    return toasts.show(
      "Another tab has replaced that evening, so nothing was corrected.",
      kind: :error,
    )
  }

  before = copy session.tonight
  if attempt(it => it.corrected(id, score)) { tell(:corrected, before) }
}

pub fn undo() {
  if not clocks.bring_up_to_date() { return }
  before = copy session.tonight
  if session.is_real {
    undone = take_back.latest(before) catch obstacle {
      return toasts.show(words.obstacle(obstacle), kind: :error)
    }

    keeping.do_deed(it => it = copy undone.evening)
    tell(:taken_back(undone.report, undone.withdrawn), before)
  } else {
    earlier = before.diary().undone() else return
    playback.pause()
    keeping.do_deed(it => it = evening.replay(earlier))
    tell(:rewound, before)
  }
}

pub action go_back() {
  skip if running

  if not clocks.bring_up_to_date() { return }
  offered = clocks.way_back else return
  (asked_of, dropped) = (copy session.kind, announcer.later_than(session.tonight, offered))
  is_agreed = await dialog.confirm(
    "Go back to {full_clock(offered)}?",
    detail: announcer.going_back(dropped),
    accept: "Go back",
    decline: "Keep waiting",
    is_destructive: true,
  )
  if not is_agreed { return }

  // The device and other tabs have gone on meanwhile, and nothing is dropped that wasn't named.
  _ = clocks.bring_up_to_date()
  if clocks.way_back is some(minute)
      and session.kind == asked_of
      and announcer.later_than(session.tonight, offered) == dropped {
    earlier = take_back.to_minute(session.tonight, max(minute, offered))
    keeping.do_deed(it => it = copy earlier)
  } else {
    toasts.show(
      "The evening has changed since you were asked, so it hasn't gone back.",
      kind: :error,
    )
  }
}

pub fn dismiss(seen: [MatchId]) {
  if clocks.bring_up_to_date() { keeping.dismiss(seen) }
}
