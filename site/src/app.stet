import widgets/dialog
import widgets/shortcuts
import widgets/tooltips
import ./evening { Evening }
import ./review
import ./state/deeds
import ./state/dialogs
import ./state/keeping
import ./state/session
import ./take_back
import ./views/arrivals { Arrivals, DueTime }
import ./views/boards { Boards }
import ./views/choices { Chooser, MatchDetails }
import ./views/finish { Finish }
import ./views/help { Help }
import ./views/mats { Mats }
import ./views/messages { Messages }
import ./views/new_evening { NewEvening }
import ./views/news { Ticker }
import ./views/score_form { ScoreForm }
import ./views/summary { Summary }
import ./views/timeline { Timeline }
import ./views/top_bar { TopBar }
import ./views/warm_ups { WarmUps }

// An evening keeps its results, so losing one takes another evening. The page makes one only to
// load what's saved, for Undo, to go back, to start again, and to work out the summary's finish
// without any changes.
claim never uses evening.replay except [keeping.load, deeds.undo]

claim never uses Evening.new except [keeping.load, deeds.undo, deeds.start, review.unaided_finish]

claim never uses Evening.real except [keeping.load, deeds.undo, deeds.go_back, deeds.start]

// A real evening goes back only when the organizer has agreed.
claim before take_back.to_minute(_, _) { dialog.confirm returned true }

// A score changes only when the organizer corrects it.
claim never uses Evening.corrected except [deeds.correct]

view Page() {
  var keys = shortcuts.Listener()

  <div
    class="console"
    on.keydown={if @keys.press(event, help.offered) is some(shortcut) { help.run(shortcut) }}
  >
    <TopBar/>
    <main>
      <Ticker/>
      <div class="floor">
        if session.tonight.is_over() { <Summary/> } else { <Mats/> }
        if session.is_real { <Arrivals/> }
        <Timeline/>
        <Boards/>
      </div>
      <div class="outlook"><Finish/><WarmUps/></div>
    </main>
    match dialogs.current {
      some(:change_call(mat)) => <Chooser mat={mat} replaces_call={true}/>
      some(:choose_next(mat)) => <Chooser mat={mat} replaces_call={false}/>
      some(:match_details(id)) => <MatchDetails id={id}/>
      some(:due_time(team)) => <DueTime team={team}/>
      some(:score(id)) => <ScoreForm id={id}/>
      some(:correction(id, recorded)) => <ScoreForm id={id} recorded={recorded}/>
      some(:new_evening) => <NewEvening/>
      some(:help) => <Help/>
      none => {}
    }
    <dialog.ConfirmDialog/>
    <Messages/>
    <tooltips.Tooltips/>
  </div>
}
