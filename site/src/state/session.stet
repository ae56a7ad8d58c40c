// The evening as the views read it, and the figures that follow from it.
import ../day { Minute }
import ../forecast
import ../warm_up
import ../words
import ./keeping

pub live tonight = keeping.tonight
pub live kind = @tonight.kind
pub live is_real = @kind is :real(_)
pub live hall_closes = @kind.hall_closes()
pub live today = @tonight.today
pub live spread = forecast.spread(@tonight)
pub live likely_plan = forecast.likely_plan(@tonight, @spread.likely())
pub live queue = @likely_plan.waiting(@today)
pub live settled_queue = @queue.filter(it => @tonight.needs[it.id].feeders.is_empty())
pub live notices = warm_up.notices(@tonight, @likely_plan)

pub fn clock(minute: Minute) -> Text { words.clock(@kind, minute) }

pub fn full_clock(minute: Minute) -> Text { words.full_clock(@kind, minute) }
