// The likely finish, and the spread of futures that it comes from.
import ../forecast { Spread, bar_minutes }
import ../state/session { clock, full_clock }
import ../words

pub view Finish() {
  live is_over = session.tonight.is_over()
  live printed = forecast.programme(session.kind).finish()
  live likely = session.spread.likely()
  live late_by = @likely - @printed

  <section class="finish panel" aria-label="Finish">
    <header>
      <div>
        <h2>
          {if @is_over { "Finished" } else { "Likely finish" }}
        </h2>
        <strong id="finish" class.danger={@likely > session.hall_closes}>
          {full_clock(@likely)}
        </strong>
      </div>
      <p id="lateness">
        <span class="badge warning">
          {if @is_over { words.lateness(@late_by) } else { words.likely_lateness(@late_by) }}
        </span>
        <small>" The programme said {clock(@printed)}"</small>
      </p>
    </header>
    if not @is_over {
      <Histogram spread={session.spread}/>
      <Odds spread={session.spread}/>
    }
  </section>
}

view Odds(spread: Spread) {
  (earliest, latest) = spread.range()

  <p id="odds">
    "8 in 10 futures end from {clock(earliest)} to {clock(latest)}. "
    <b>"{spread.percent_by(session.hall_closes)}%"</b>
    " end by {clock(session.hall_closes)}, when the hall closes."
  </p>
}

const width = 360
const bar_height = 38
const longest_reach = 360
const most_labels = 11

view Histogram(spread: Spread) {
  bars = spread.bars()
  tallest = bars.map(bar => bar.count).max() else return

  // The axis is in whole half hours, so that it seldom moves. It reaches the hall's closing, unless
  // that's so far off that the bars would vanish.
  (first, last) = (spread.finishes[0], spread.finishes[forecast.future_count - 1])
  reach = session.hall_closes.clamp(first - longest_reach, last + longest_reach)
  from = min(reach - 45, (first - bar_minutes) / 30 * 30)
  to = max(reach + 45, (last + 1).ceil_div(30) * 30)
  step = 30 * (to - from).ceil_div(30 * most_labels)
  scale = F64(width) / F64(to - from)
  closing = F64(session.hall_closes - from) * scale

  <svg viewBox="0 -12 {width} {bar_height + 28}" role="group" aria-label="When the futures end">
    for bar in bars {
      height = (bar_height * bar.count).ceil_div(tallest)
      summary =
        "{bar.count} of 100 end from {clock(bar.until - bar_minutes + 1)} to {clock(bar.until)}"
      <rect
        tabindex="0"
        role="img"
        aria-label={summary}
        class.late={bar.until > session.hall_closes}
        x={F64(bar.until - bar_minutes - from) * scale + 1.0}
        y={bar_height - height}
        width={F64(bar_minutes) * scale * 0.88}
        height={height}
        rx="1.5"
        data-tip={summary}
      />
    }
    <path class="axis" d="M0 {bar_height}h{width}"/>
    if reach == session.hall_closes {
      <path class="closing" d="M{closing} -11V{bar_height}"/>
      <text class="closing-label" x={closing + (if closing > 300.0 { -58.0 } else { 4.0 })} y="-3">
        "Hall closes"
      </text>
    }
    for minute in from + step..to by step {
      <text x={F64(minute - from) * scale} y={bar_height + 13} text-anchor="middle">
        {clock(minute)}
      </text>
    }
  </svg>
}
