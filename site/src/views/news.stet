// The announcements: the latest along the top, and all of them in the log.
import icons { Icon }
import ../announcer
import ../evening { Happening, News }
import ../state/dialogs
import ../state/session { clock }

const ticker_size = 3

pub view Ticker() {
  <div class="ticker">
    if session.is_real and session.tonight.news.is_empty() {
      <p class="welcome">
        <b>"This is a real evening. "</b>
        "Mark each team under Arrivals, and keep this page in sight for the calls."
      </p>
    } else if not session.is_real and session.today.now == 0 {
      <p class="welcome">
        <b>"You're the organizer. "</b>
        "Press Play, and the console calls each match as a mat comes free. "
        "Overrule it when you like, and try to finish before the hall closes. "
        <button class="link" on.click={dialogs.open(:help)}>"Tell me more"</button>
      </p>
    } else {
      for i, news in announcer.headlines(session.tonight.news) key i {
        if i < ticker_size { <Line news={news}/> }
      }
    }
  </div>
}

pub view Announcements() {
  <div class="log" role="group" aria-label="Announcements, latest first" tabindex="0">
    for i, news in session.tonight.news.reversed() key i { <Line news={news}/> }
  </div>
}

view Line(news: News) {
  <p class="line">
    <time>"{clock(news.at)} "</time>
    <Symbol what={news.what}/>
    <span>{announcer.say(session.kind, news.what)}</span>
  </p>
}

view Symbol(what: Happening) {
  match what {
    :called(_, _, _) => <Icon name={icons.megaphone}/>
    :withdrawn(_) => <Icon name={icons.undo_2}/>
    :halted(_, _) | :tied(_, _) => <Icon class="warning" name={icons.timer}/>
    :finished(_, _) => <Icon name={icons.flag}/>
    :corrected(_, _, _) => <Icon name={icons.pencil}/>
    :settled(_, _) => <Icon class="success" name={icons.lock}/>
    :reopened(_) => <Icon class="warning" name={icons.lock_open}/>
    :bus_late(_, _) | :due(_, _) => <Icon class="danger" name={icons.bus}/>
    :bus_arrived(_) | :arrived(_) => <Icon class="success" name={icons.bus}/>
  }
}
